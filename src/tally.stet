// Counts a file's recent downloads.
import time { Date }

// A download is recent on the day that it begins, and for the six days after.
const recent_days = 7

pub data DailyCount { day: Date, count: Size }
pub data Tally { days: List<DailyCount> = [] }

// The downloads from six days before `today` on. A clock that's set back can leave later ones.
pub spec fn in_last_week(tally: Tally, today: Date) -> Int {
  tally.days.sum(entry => if today.day_number() - 6 <= entry.day.day_number() {
    entry.count
  } else {
    0
  })
}

fn DailyCount.is_recent(self, today: Date) -> Bool { time.days_between(@day, today) < recent_days }

pub fn Tally.add_one(edit self, today: Date) {
  // It adds one for today and the six days after, and loses none that could still count.
  claim every day: Date {
    if day.day_number() >= today.day_number() {
      in_last_week(self, day)
        == in_last_week(old self, day)
          + if day.day_number() <= today.day_number() + 6 { 1 } else { 0 }
    }
  }

  @days.retain(entry => entry.is_recent(today))
  match @days.find_where(entry => entry.day == today) {
    some(at) => @days[at].count += 1
    none => @days.push(DailyCount { day: today, count: 1 })
  }
}

// Undoes an `add_one` of that day, unless it has since been dropped as too old.
pub fn Tally.remove_one(edit self, day: Date) {
  if @days.find_where(entry => entry.day == day and entry.count > 0) is some(at) {
    @days[at].count -= 1
  }
}

pub fn Tally.recent(self, today: Date) -> Size {
  claim result == in_last_week(self, today)

  @days.sum(entry => if entry.is_recent(today) { Int(entry.count) } else { 0 })
}
