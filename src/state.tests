// These tests break each rule in `State.rules` on purpose. The routes never do, so nothing else
// would notice if a rule were weakened or removed.
import server/attachments
import ./samples { march, noon_on, offered, stored }

// Returns whether the rules let `user_id` make this edit at noon on March 10.
fn is_allowed(before: State, user_id: Str, make_edit: fn(edit State)) -> Bool {
  role = if user_id == "admin" { admin_role } else { 0 }
  var after = copy before, tx = saved_state.fake_tx(user_id, noon_on(10), role)
  make_edit(edit after)
  saved_state.run_rules(before, after, edit tx)
  tx.broken_rule is none
}

fn reserve(edit state: State, bytes: ByteCount, first: Int, last: Int) {
  reservation = Reservation { name: "Q1", bytes, first_day: march(first), last_day: march(last) }
  state.reservations.put("from {first}", reservation)
}

fn empty() -> State { State { capacity: 100 } }

test "only an administrator manages room" {
  expect is_allowed(empty(), "admin", state => reserve(edit state, 10, 20, 25))
  expect not is_allowed(empty(), "ann", state => reserve(edit state, 10, 20, 25))
  expect not is_allowed(empty(), "ann", state => state.capacity = 200)
}

test "reservations fit on every day" {
  var before = empty()
  reserve(edit before, 60, 20, 25)
  expect is_allowed(before, "admin", state => reserve(edit state, 40, 15, 20))
  expect not is_allowed(before, "admin", state => reserve(edit state, 41, 15, 20))
  expect is_allowed(before, "admin", state => state.capacity = 60)
  expect not is_allowed(before, "admin", state => state.capacity = 59)
}

test "a guarantee fits on each of its days" {
  var before = empty()
  reserve(edit before, 60, 20, 25)
  before.files.put("a", offered(41, 19))
  expect is_allowed(before, "ann", state => state.files.put("b", offered(40, 31)))
  expect not is_allowed(before, "ann", state => state.files.put("b", offered(60, 10)))
  expect not is_allowed(before, "ann", state => state.files.put("a", offered(41, 20)))
}

test "a member has at most 10,000 files that aren't lingering" {
  var before = State { capacity: 20_000 }
  for i in 0..9_999 { before.files.put("{i}", offered(1, 10)) }
  expect is_allowed(before, "ann", state => state.files.put("a", offered(1, 10)))
  before.files.put("a", offered(1, 10))
  expect not is_allowed(before, "ann", state => state.files.put("b", offered(1, 10)))
}

test "a member's own files count toward the 10,000 just until their last day has ended" {
  set_time_limit(120s)
  var nearly_full = State { capacity: 50_000 }
  for i in 0..9_999 { nearly_full.files.put("{i}", offered(1, 10 + i % 20)) }
  for i in 0..10_001 { nearly_full.files.put("old {i}", stored(1, 1 + i % 9)) }

  for last_day in [1, 9, 10, 11, 31] {
    var uploading = offered(1, last_day)
    uploading.begin_upload(march(last_day).start_of_day())
    for file in [offered(1, last_day), uploading, stored(1, last_day)] {
      for owner in ["an", "ann", "anna"] {
        var before = copy nearly_full
        before.files.put("last", File { ..file, owner })
        is_refused = not is_allowed(before, "ann", state => state.files.put("a", offered(1, 10)))
        expect (last_day, owner, is_refused) == (last_day, owner, owner == "ann" and last_day >= 10)
      }
    }
  }
}

test "only its owner ends a file's guarantee" {
  var before = empty()
  before.files.put("a", stored(5, 10))
  expect is_allowed(before, "ann", state => state.files.remove("a"))
  expect not is_allowed(before, each("bob", "admin", ""), state => state.files.remove("a"))
  expect not is_allowed(before, "ann", state => state.files.put("a", stored(5, 9)))
  expect not is_allowed(before, "ann", state => state.files.put("a", offered(5, 10)))
}

fn is_allowed_to_become(before: State, user_id: Str, file: File) -> Bool {
  is_allowed(before, user_id, state => state.files.put("a", file))
}

test "only its owner extends a guarantee, and changes nothing else in doing so" {
  var before = empty()
  before.files.put("a", stored(5, 10))
  later = File { ..stored(5, 10), guaranteed_through: march(11) }
  expect is_allowed_to_become(before, "ann", later)
  expect not is_allowed_to_become(before, each("bob", "admin", ""), later)
  for changed in [
    File { ..later, owner: "bob" },
    File { ..later, name: "q2.csv" },
    File { ..later, size: 4 },
    File { ..later, stage: :stored(attachments.fake_file("other")) },
    File { ..later, upload_attempts: 2 },
  ] {
    expect not is_allowed_to_become(before, "ann", changed)
  }
}

test "a guaranteed file takes up a reservation only with a later date, and leaves no open one" {
  var before = empty()
  reserve(edit before, 10, 1, 9)
  reserve(edit before, 10, 2, 10)
  reserve(edit before, 10, 3, 20)
  for (from, to, last_day, is_fine) in [
    (ordinary_pool, "from 3", 13, true),
    (ordinary_pool, "from 3", 12, false),
    (ordinary_pool, "unknown", 13, false),
    ("from 1", "from 3", 13, true),
    ("canceled", "from 3", 13, true),
    ("from 1", ordinary_pool, 13, false),
    ("from 2", "from 3", 13, false),
  ] {
    before.files.put("a", File { ..stored(5, 12), pool: from })
    moved = File { ..stored(5, last_day), pool: to }
    expect (from, to, is_allowed_to_become(before, "ann", moved)) == (from, to, is_fine)
  }
}

test "an extension fits on each day that it adds" {
  var before = empty()
  reserve(edit before, 60, 10, 10)
  reserve(edit before, 60, 20, 25)
  before.files.put("a", stored(41, 9))
  expect not is_allowed_to_become(before, "ann", stored(41, 10))

  // Today is over capacity, as after a clock was set back.
  before.files.put("a", stored(41, each(10, 18)))
  expect is_allowed_to_become(before, "ann", stored(41, 19))
  expect not is_allowed_to_become(before, "ann", stored(41, 20))
}

test "at the limit of 10,000, a guaranteed file can be extended and a lingering one can't" {
  var before = State { capacity: 20_000 }
  for i in 0..9_999 { before.files.put("{i}", offered(1, 10)) }
  before.files.put("a", stored(1, 9))
  expect is_allowed_to_become(before, "ann", stored(1, 10))

  before.files.put("b", offered(1, 10))
  expect not is_allowed_to_become(before, "ann", stored(1, 10))

  // She's over the limit, as after a clock was set back.
  before.files.put("a", stored(1, 10))
  expect is_allowed_to_become(before, "ann", stored(1, 11))
}

test "lingering files have to make way" {
  var before = empty()
  before.files.put("a", stored(60, 9))
  expect is_allowed(before, "ann", state => state.files.put("b", offered(41, 10)))
  expect not is_allowed(before, "ann", state => state.files.put("b", stored(41, 10)))
  expect is_allowed(before, "bob", state => state.files.remove("a"))
}

type Small = Int where 1 <= it <= 3

type FileEdit =
  | put(id: Small, size: ByteCount, last_day: Small, pool: Small, has_begun: Bool)
  | remove(id: Small)

// The proofs about capacity suppose that these totals are right.
test "the indexes' totals are those of the rows, after any edits" (edits: List<FileEdit>) {
  var state = empty()
  for change in edits {
    match change {
      :put(id, size, last_day, pool, has_begun) => {
        var file = File { ..offered(size, last_day), pool: "{pool}" }
        if has_begun { file.begin_upload(march(1).start_of_day()) }
        state.files.put("{id}", file)
      }
      :remove(id) => state.remove_file("{id}")
    }

    files = state.files.all().values()
    expect state.bytes_on_disk()
      == files.filter(file => file.stage is not :offered(_)).sum(file => file.size)
    expect state.bytes_uploading()
      == files.filter(file => file.stage is :uploading(_)).sum(file => file.size)
    for day in 1..=3 {
      for pool in ["1", "2", "3"] {
        ending = files.filter(file => file.guaranteed_through == march(day) and file.pool == pool)
        expect state.indexed_total((march(day).day_number(), pool)) == ending.sum(file => file.size)
      }
    }
  }
}
