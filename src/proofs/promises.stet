// The lemmas behind promises.stet's claims.
part of state

spec fn promised_in(pools: Map<Text, Pool>, id: Text, day: Int) -> Int {
  if pools.get(id) is some(pool) { promised(pool.guarantees, day) } else { 0 }
}

spec fn is_before(file: File, end: (Int, Text)?) -> Bool {
  not (end is some(key) and key <= key_of(file))
}

// A pool's guarantees for a day, among the files that come before `end` in the index.
spec fn guaranteed_before(state: State, end: (Int, Text)?, pool: Text, day: Int) -> Int {
  state.files.entries().sum(((_, file)) => if file.pool == pool and is_before(file, end) {
    kept_on(file, day)
  } else {
    0
  })
}

proof fn one_hop(state: State, key: (Int, Text), following: (Int, Text)?, pool: Text, day: Int) {
  require if following is some(next) { key < next }
  require every (_, file) in state.files.entries() {
    if key < key_of(file) { following is some(next) and next <= key_of(file) }
  }

  claim guaranteed_before(state, following, pool, day)
    == guaranteed_before(state, some(key), pool, day)
      + if pool == key.1 and day <= key.0 { sizes_with_key(state, key) } else { 0 }
}

// Two lists of ids give the same sum if each has every id that adds anything.
proof fn same_ids_count(a: [Text], b: [Text], amount: fn(Text) -> Int) {
  require a.all_distinct(id => id), b.all_distinct(id => id)
  require every id in a { amount(id) == 0 or b.has(id) }
  require every id in b { amount(id) == 0 or a.has(id) }
  claim a.sum(amount) == b.sum(amount)

  sum_by_rows_or_columns(a, b, (x, y) => if x == y { amount(x) } else { 0 }, amount, amount)
}

proof fn each_file_has_one_pool(state: State, ids: [Text], day: Int) {
  require ids.all_distinct(id => id)
  require every id: Text { state.guaranteed_in(id, day) == 0 or ids.has(id) }
  claim ids.sum(id => state.guaranteed_in(id, day)) == state.guaranteed(day)

  rows = state.files.entries()
  prove every (_, file) in rows { kept_on(file, day) <= state.guaranteed_in(file.pool, day) }

  sum_by_rows_or_columns(
    ids,
    rows,
    (id, (_, file)) => if file.pool == id { kept_on(file, day) } else { 0 },
    id => state.guaranteed_in(id, day),
    ((_, file)) => kept_on(file, day),
  )
}

proof fn each_reservation_has_one_pool(state: State, ids: [Text], day: Int) {
  require ids.all_distinct(id => id)
  require every id: Text { state.unused_in(id, day) == 0 or ids.has(id) }
  claim ids.sum(id => state.unused_in(id, day))
    == state.reservations.entries().sum(((id, _)) => state.unused_in(id, day))

  stored = state.reservations.entries().map(((id, _)) => id)
  same_ids_count(ids, stored, id => state.unused_in(id, day))
}

proof fn pools_add_up(state: State, pools: Map<Text, Pool>, day: Int) {
  require every id, pool in pools { pool.id == id }
  require every id: Text {
    set_aside(pools.get(id)?.reserved, day) == state.reserved_for(id, day)
  }

  require every id: Text { promised_in(pools, id, day) == state.guaranteed_in(id, day) }
  claim is_true_on(state, Plan { capacity: state.capacity, pools: pools.values() }, day)

  (list, ids) = (pools.values(), pools.values().map(pool => pool.id))
  prove ids.all_distinct(id => id)
  prove every id: Text { pools.has(id) == ids.has(id) }
  prove every pool in list { matches_rows(state, pool, day) }
  prove every id: Text { state.guaranteed_in(id, day) >= 0 }
  each_file_has_one_pool(state, ids, day)
  each_reservation_has_one_pool(state, ids, day)
  prove list.sum(pool => promised(pool.guarantees, day))
    == ids.sum(id => state.guaranteed_in(id, day))
  prove list.sum(pool => needed(pool, day))
    == list.sum(pool => promised(pool.guarantees, day))
      + list.sum(pool => state.unused_in(pool.id, day))
}

spec fn all_unused(state: State, day: Int) -> Int {
  state.reservations.entries().sum(((id, _)) => state.unused_in(id, day))
}

// If only one pool's unused room has changed, the total has changed by as much.
proof fn one_pool_differs(before: State, after: State, pool: Text, day: Int) {
  require every id: Text {
    id == pool or after.unused_in(id, day) == before.unused_in(id, day)
  }

  claim all_unused(after, day) - all_unused(before, day)
    == after.unused_in(pool, day) - before.unused_in(pool, day)

  stored = before.reservations.entries().map(((id, _)) => id)
  ids = if stored.has(pool) { stored } else { stored + [pool] }
  each_reservation_has_one_pool(before, ids, day)
  each_reservation_has_one_pool(after, ids, day)
  at = ids.find_where(id => id == pool) else 0
  sum_differs_at(ids, at, id => after.unused_in(id, day), id => before.unused_in(id, day))
}

proof fn file_added(before: State, after: State, id: Text, day: Int) {
  require identical(after.reservations, before.reservations) and before.files.row(id) is none
  require after.files.differs_only_at(before.files, id)
    or before.files.differs_only_at(after.files, id)
  claim after.load(day)
    == before.load(day)
      + if after.files.row(id) is some(file) {
        max(kept_on(file, day) - before.unused_in(file.pool, day), 0)
      } else {
        0
      }

  if after.files.row(id) is some(file) {
    prove after.guaranteed(day) == before.guaranteed(day) + kept_on(file, day)
    prove every pool: Text {
      after.guaranteed_in(pool, day)
        == before.guaranteed_in(pool, day) + if pool == file.pool { kept_on(file, day) } else { 0 }
    }

    one_pool_differs(before, after, file.pool, day)
  }
}

proof fn file_updated(before: State, after: State, id: Text, day: Int) {
  require identical(after.reservations, before.reservations)
    and after.files.differs_only_at(before.files, id)
  require before.files.row(id) is some(was)
    and after.files.row(id) is some(file)
    and key_of(was) == key_of(file)
    and was.size == file.size
  claim after.load(day) == before.load(day)

  prove after.guaranteed(day) == before.guaranteed(day)
  prove every pool: Text {
    after.guaranteed_in(pool, day) == before.guaranteed_in(pool, day)
  }
}

proof fn file_extended(before: State, after: State, id: Text, day: Int) {
  require identical(after.reservations, before.reservations)
    and after.files.differs_only_at(before.files, id)
  require before.files.row(id) is some(was)
    and after.files.row(id) is some(file)
    and was.size == file.size
    and was.guaranteed_through < file.guaranteed_through
  claim loads_as_extended(before, after, id, day)

  if before.files.row(id) is some(was)
      and after.files.row(id) is some(file)
      and (file.pool == was.pool or before.reserved_for(was.pool, day) == 0) {
    prove after.guaranteed(day) == before.guaranteed(day) + kept_on(file, day) - kept_on(was, day)
    prove every pool: Text {
      after.guaranteed_in(pool, day)
        == before.guaranteed_in(pool, day)
          + (if pool == file.pool { kept_on(file, day) } else { 0 })
          - (if pool == was.pool { kept_on(was, day) } else { 0 })
    }

    one_pool_differs(before, after, file.pool, day)
  }
}

proof fn reservation_added(before: State, after: State, id: Text, day: Int) {
  require identical(after.files, before.files) and before.reservations.row(id) is none
  require every other: Text {
    other == id or identical(after.reservations.row(other), before.reservations.row(other))
  }

  claim after.load(day) == before.load(day) + after.unused_in(id, day)

  one_pool_differs(before, after, id, day)
}
