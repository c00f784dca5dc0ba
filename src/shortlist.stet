// Keeps the largest of a day's holders, and adds up the rest. Any number of members may each have
// 10,000 files, which could be too many to sort in one request's memory.
import json { Json }
import time { Date }

pub type Kind = reservation | file

pub data Holder { kind: Kind, id: Text? = none, name: Text? = none, bytes: Int, last_day: Date }
pub Holder is Json { writes_null = true }

pub type Limit = Int where 1 <= it <= 1_000

pub type Shortlist {
  pub readonly limit: Limit,
  pub readonly shown: List<Holder> = [],
  pub readonly other_bytes: Int = 0,
  pub readonly left_off: ProofOnly<List<Holder>> = proof_only([]),
}
  claim @shown.size <= @limit and @shown.sorted(ranks_higher)
  claim @other_bytes == @left_off.sum(holder => holder.bytes)

  // A holder is left off only if the list is full, of holders that have at least as many bytes.
  claim every other in @left_off {
    @shown.size == @limit and every holder in @shown { other.bytes <= holder.bytes }
  }

// The claims' own definition of the order.
pub spec fn ranks_higher(a: Holder, b: Holder) -> Bool {
  if a.bytes != b.bytes { return a.bytes > b.bytes }
  if a.last_day != b.last_day { return a.last_day < b.last_day }
  if a.kind != b.kind { a.kind == :reservation } else { a.id is not none and b.id is none }
}

pub spec fn Shortlist.added(self) -> [Holder] { @shown + @left_off }

pub spec fn Shortlist.total(self) -> Int { @shown.sum(holder => holder.bytes) + @other_bytes }

pub fn Shortlist.new(limit: Limit) -> Shortlist { Shortlist { limit } }

// A holder whose id is hidden comes after any that it ties with. If they stayed in the order of
// their ids, that would hint at the hidden one.
fn comes_before(a: Holder, b: Holder) -> Bool {
  if a.bytes != b.bytes { return a.bytes > b.bytes }
  (a.last_day, a.kind == :file, a.id is none) < (b.last_day, b.kind == :file, b.id is none)
}

pub fn Shortlist.add(edit self, take holder: Holder) {
  claim is_permutation(@added(), (old self).added() + [old holder])
  claim @total() == (old self).total() + (old holder).bytes
  claim @limit == old @limit

  at = @shown.partition_point(each => not comes_before(holder, each))
  @shown.insert(at, holder)
  if @shown.size > @limit {
    last = @shown.remove(@limit)
    @other_bytes += last.bytes
    @left_off = proof_only(@left_off + [last])
  }
}
