// Shows what holds the room on a day.
part proofs/holders

import error
import json { Json }
import time { Date }
import server/http { Request, SignedIn }
import server/verbs { Verbs }
import ./access
import ./file { File }
import ./plan { needed, Pool, promised }
import ./shortlist { Holder, Limit, ranks_higher, Shortlist }
import ./state {
  database, has_own_totals, key_of, matches_rows, Reservation, sizes_with_key, State,
}

pub fn add_routes(edit router: http.Router<Text>) { router.read("GET /holders", show_holders) }

data Question is http.Query { day: Date?, limit: Limit = 10 }
data Holders is Json { day: Date, holders: List<Holder>, other_bytes: Int }

fn show_holders(caller: SignedIn<Text>, request: Request, question: Question) -> Holders {
  now = Clock.now()
  day = question.day else time.date(now)
  error.check(day >= time.date(now), "day has passed", code: "bad_days")
  database.read(request, state => {
    Inquiry { state, member: caller.id, now, day }.largest_holders(question.limit)
  })
}

// A member who is asking, at the moment `now`, what holds the room on `day`.
type Inquiry { state: read State, member: Text, now: Moment, day: Date }

// The claims' own definitions, which go by the stored rows.
spec fn Inquiry.shows_only_own(self, holder: Holder) -> Bool {
  if holder.kind == :reservation { return true }
  id = holder.id else return holder.name is none
  @state.files.row(id) is some(file) and file.owner == @member and holder.name == file.name
}

spec fn Inquiry.stands_for_file(self, holder: Holder, id: Text) -> Bool {
  @state.files.row(id) is some(file)
    and @day.day_number() <= file.guaranteed_through.day_number()
    and (holder.kind, holder.bytes, holder.last_day) == (:file, file.size, file.guaranteed_through)
    and (holder.id is none or holder.id == id)
}

spec fn Inquiry.stands_for_reservation(self, holder: Holder, id: Text) -> Bool {
  @state.reservations.row(id) is some(row)
    and holder.kind == :reservation
    and holder.id == id
    and holder.name == row.name
    and holder.last_day == row.last_day
    and holder.bytes == @state.unused_in(id, @day.day_number())
    and holder.bytes > 0
}

spec fn Inquiry.is_real(self, holder: Holder) -> Bool {
  any id: Text {
    @stands_for_file(holder, id) or @stands_for_reservation(holder, id)
  }
}

spec fn is_full_above(holders: [Holder], limit: Int, bytes: Int) -> Bool {
  holders.size == limit and every holder in holders { bytes <= holder.bytes }
}

fn Inquiry.largest_holders(self, limit: Limit) -> Holders {
  claim result.day == @day and result.holders.size <= limit and result.holders.sorted(ranks_higher)
  claim every holder in result.holders { @shows_only_own(holder) }
  claim if @state.has_true_totals() {
    every holder in result.holders { @is_real(holder) }
  }

  // `load` is what the forecast's `guaranteed` and `reserved` add up to.
  claim if @state.has_true_totals() {
    result.holders.sum(holder => holder.bytes) + result.other_bytes
      == @state.load(@day.day_number())
  }

  // Each file and reservation is listed, unless the list is full of those with at least as much.
  claim every id: Text {
    if @state.files.row(id) is some(file)
        and @day.day_number() <= file.guaranteed_through.day_number() {
      (any holder in result.holders { @stands_for_file(holder, id) })
        or is_full_above(result.holders, limit, file.size)
    }
  }

  claim every id: Text {
    if @state.has_true_totals() and @state.unused_in(id, @day.day_number()) > 0 {
      (any holder in result.holders { @stands_for_reservation(holder, id) })
        or is_full_above(result.holders, limit, @state.unused_in(id, @day.day_number()))
    }
  }

  // This is the plan that the forecast adds up.
  plan = @state.plan(@day)
  var list = Shortlist(limit)
  for done, pool in plan.pools {
    invariant list.limit == limit and @has_only_real(list)
    invariant if @state.has_true_totals() {
      list.total() == plan.pools[..done].sum(each => needed(each, @day.day_number()))
    }

    invariant every i in 0..done { @has_pool(list, plan.pools[i]) }

    @add_pool(edit list, pool)
  }

  Holders { day: @day, holders: list.shown, other_bytes: list.other_bytes }
}

// Adds the pool's files, and what's unused of its reservation.
fn Inquiry.add_pool(self, edit list: Shortlist, pool: Pool) {
  proved require has_own_totals(@state, pool, @day.day_number())
  proved require if @state.has_true_totals() { matches_rows(@state, pool, @day.day_number()) }
  proved require @has_only_real(list)
  claim extends(list, old list) and @has_only_real(list)
  claim @has_pool(list, pool)
  claim if @state.has_true_totals() {
    list.total() == (old list).total() + needed(pool, @day.day_number())
  }

  for done, guarantee in pool.guarantees {
    invariant extends(list, old list) and @has_only_real(list)
    invariant every i in 0..done { @has_files(list, (pool.guarantees[i].last_day, pool.id)) }

    invariant if @state.has_true_totals() {
      list.total() == (old list).total() + promised(pool.guarantees[..done], @day.day_number())
    }

    @add_files(edit list, (guarantee.last_day, pool.id))
  }

  bytes = pool.usage_on(@day.day_number()).reserved
  if bytes == 0 { return }
  Reservation { name, last_day, .. } =
    @state.reservations.get(pool.id) else panic("only a reservation has unused room")
  list.add(Holder { kind: :reservation, id: pool.id, name, bytes, last_day })
}

// Adds the files that have this last day and pool.
fn Inquiry.add_files(self, edit list: Shortlist, key: (Int, Text)) {
  proved require @day.day_number() <= key.0 and @has_only_real(list)
  claim extends(list, old list) and @has_only_real(list)
  claim @has_files(list, key)
  claim list.total() == (old list).total() + sizes_with_key(@state, key)

  for row in @state.files.all_with_key(it => it.guarantee, key) {
    invariant extends(list, old list) and @has_only_real(list)
    invariant list.total()
        + @state.files.entries()
          .sum(((id, file)) => if _rest.rows_left().has(id) { file.size } else { 0 })
      == (old list).total() + sizes_with_key(@state, key)
    invariant every id: Text {
      if @state.files.row(id) is some(file) and key_of(file) == key {
        _rest.rows_left().has(id) or any holder in list.added() { @stands_for_file(holder, id) }
      }
    }

    list.add(@file_holder(row.key(), row.value()))
  }
}

// Whoever has a file's id may download it, so only its owner is given its id and name.
fn Inquiry.file_holder(self, id: Text, file: File) -> Holder {
  holder = Holder { kind: :file, bytes: file.size, last_day: file.guaranteed_through }
  if access.is_own(file, @member, @now) { Holder { ..holder, id, name: file.name } } else { holder }
}
