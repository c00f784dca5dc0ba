// Counts a file's recent downloads.
import time { Date }

// A download is recent on the day that it begins, and for the six days after.
const recent_days = 7

pub data DailyCount { day: Date, count: Size }
pub data Tally { days: List<DailyCount> = [] }

fn DailyCount.is_recent(self, today: Date) -> Bool { time.days_between(@day, today) < recent_days }

pub fn Tally.add_one(edit self, today: Date) {
  @days.retain(entry => entry.is_recent(today))
  match @days.find_where(entry => entry.day == today) {
    some(at) => @days[at].count += 1
    none => @days.push(DailyCount { day: today, count: 1 })
  }
}

pub fn Tally.recent(self, today: Date) -> Size {
  @days.sum(entry => if entry.is_recent(today) { Int(entry.count) } else { 0 })
}
