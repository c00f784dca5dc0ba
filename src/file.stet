// A file's life: it's offered a lifetime, its bytes arrive, it's guaranteed, and then it lingers.
import time { Date }
import ./units { ByteCount, Name }

// An offer holds room that others could use, so it lapses if it isn't taken up.
const time_to_begin_upload = 1h

// The pool of the files that draw on no reservation.
pub const ordinary_pool = ""

pub type Stage = offered(deadline: Moment)

pub data File {
  owner: Text,
  name: Name,
  size: ByteCount,
  guaranteed_through: Date,
  pool: Text,  // a reservation's id, or `ordinary_pool`
  stage: Stage,
}

// No room is held after a guarantee ends, so no upload may go on past that.
fn deadline_within(guaranteed_through: Date, wanted: Moment) -> Moment {
  min(wanted, guaranteed_through.start_of_day() + 24h)
}

pub fn Stage.new_offer(now: Moment, guaranteed_through: Date) -> Stage {
  :offered(deadline_within(guaranteed_through, now + time_to_begin_upload))
}

// When its offer lapses, or none once it's stored.
pub fn File.deadline(self) -> Moment? {
  match @stage {
    :offered(deadline) => deadline
  }
}

pub fn File.has_lapsed(self, now: Moment) -> Bool {
  @deadline() is some(deadline) and now >= deadline
}
