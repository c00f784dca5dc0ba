// Dates and files for the tests to work with.
import time { Date }
import server/attachments
import ./file { File, ordinary_pool, Stage }
import ./units { ByteCount }

pub fn march(day: Int) -> Date { Date.of(2027, 3, day) else panic("March has that day") }

pub fn noon_on(day: Int) -> Moment { march(day).start_of_day() + 12h }

// An offer that Ann was made at noon on March 10. `last_day` is a day of March.
pub fn offered(size: ByteCount, last_day: Int) -> File {
  File {
    owner: "ann",
    name: "q1.csv",
    size,
    guaranteed_through: march(last_day),
    pool: ordinary_pool,
    stage: Stage.new_offer(noon_on(10), march(last_day)),
  }
}

pub fn stored(size: ByteCount, last_day: Int) -> File {
  File { ..offered(size, last_day), stage: :stored(attachments.fake_file("x".repeat(size))) }
}
