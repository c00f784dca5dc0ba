// The amounts that the server deals in.
import time { Date }

// A size, up to a pebibyte. Thousands of these can be added up in an Int.
pub type ByteCount = Int where 1 <= it <= 1 << 50

pub type Name = Text where 1 <= it.size <= 255

pub const end_of_time = Date { year: 9999, month: 12, day: 31 }
