// The amounts that the server deals in.
import time { Date }

// A pebibyte. Thousands of these can be added up in an Int.
pub const max_byte_count = 1 << 50

pub type ByteCount = Int where 1 <= it <= max_byte_count

pub type Name = Text where 1 <= it.size <= 255

pub const end_of_time = Date { year: 9999, month: 12, day: 31 }
