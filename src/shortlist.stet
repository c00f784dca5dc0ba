// Keeps the largest of a day's holders, and adds up the rest. Any number of members may each have
// 10,000 files, which could be too many to sort in one request's memory.
import json { Json }
import time { Date }

pub type Kind = reservation | file

pub data Holder { kind: Kind, id: Text? = none, name: Text? = none, bytes: Int, last_day: Date }
pub Holder is Json { writes_null = true }

pub type Limit = Int where 1 <= it <= 1_000

pub type Shortlist {
  pub readonly limit: Limit,
  pub readonly shown: List<Holder> = [],
  pub readonly other_bytes: Int = 0,
}

pub fn Shortlist.new(limit: Limit) -> Shortlist { Shortlist { limit } }

// A holder whose id is hidden comes after any that it ties with. If they stayed in the order of
// their ids, that would hint at the hidden one.
fn comes_before(a: Holder, b: Holder) -> Bool {
  if a.bytes != b.bytes { return a.bytes > b.bytes }
  (a.last_day, a.kind == :file, a.id is none) < (b.last_day, b.kind == :file, b.id is none)
}

pub fn Shortlist.add(edit self, take holder: Holder) {
  at = @shown.partition_point(each => not comes_before(holder, each))
  @shown.insert(at, holder)
  if @shown.size > @limit { @other_bytes += @shown.remove(@limit).bytes }
}
