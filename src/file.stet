// A file's life: it's offered a lifetime, its bytes arrive, it's guaranteed, and then it lingers.
import time { Date }
import server/attachments
import ./units { ByteCount, Name }

// An offer holds room that others could use, so it lapses if it isn't taken up.
const time_to_begin_upload = 1h
const time_to_finish_upload = 24h

// The pool of the files that draw on no reservation.
pub const ordinary_pool = ""

pub type Stage = offered(deadline: Moment) | uploading(deadline: Moment) | stored(attachments.File)

pub data File {
  owner: Text,
  name: Name,
  size: ByteCount,
  guaranteed_through: Date,
  pool: Text,  // a reservation's id, or `ordinary_pool`
  stage: Stage,
  upload_attempts: Int = 0,  // Only the latest may finish.
}

// No room is held after a guarantee ends, so no upload may go on past that.
fn deadline_within(guaranteed_through: Date, wanted: Moment) -> Moment {
  min(wanted, guaranteed_through.start_of_day() + 24h)
}

pub fn Stage.new_offer(now: Moment, guaranteed_through: Date) -> Stage {
  :offered(deadline_within(guaranteed_through, now + time_to_begin_upload))
}

// Trying again doesn't move the deadline.
pub fn File.begin_upload(edit self, now: Moment) {
  @upload_attempts += 1
  if @stage is :offered(_) {
    @stage = :uploading(deadline_within(@guaranteed_through, now + time_to_finish_upload))
  }
}

pub fn File.is_stored(self) -> Bool { @stage is :stored(_) }

// An upload counts in full from its first byte.
pub fn File.is_on_disk(self) -> Bool { @stage is not :offered(_) }

pub fn File.lingers(self, today: Date) -> Bool { @is_on_disk() and @guaranteed_through < today }

// The first day that an extension would add, or none if the calendar has no more.
pub fn File.first_day_to_gain(self, today: Date) -> Date? {
  if @guaranteed_through < today { today } else { @guaranteed_through.plus_days(1) }
}

// When its offer lapses, or none once it's stored.
pub fn File.deadline(self) -> Moment? {
  match @stage {
    :offered(deadline) | :uploading(deadline) => deadline
    :stored(_) => none
  }
}

pub fn File.has_lapsed(self, now: Moment) -> Bool {
  @deadline() is some(deadline) and now >= deadline
}
