// What the stored files and reservations promise for each day, and the plan that's made from them.
part of state

// The claims' own definitions, which go by the stored rows and use no index.
pub spec fn State.guaranteed(self, day: Int) -> Int {
  @files.entries().sum(((_, file)) => kept_on(file, day))
}

spec fn kept_on(file: File, day: Int) -> Int {
  if day <= file.guaranteed_through.day_number() { file.size } else { 0 }
}

pub spec fn State.guaranteed_in(self, pool: Text, day: Int) -> Int {
  @files.entries().sum(((_, file)) => if file.pool == pool { kept_on(file, day) } else { 0 })
}

pub spec fn State.reserved_for(self, pool: Text, day: Int) -> Int {
  reservation = @reservations.row(pool) else return 0
  is_open = reservation.first_day.day_number() <= day <= reservation.last_day.day_number()
  if is_open { reservation.bytes } else { 0 }
}

pub spec fn State.is_open(self, reservation_id: Text, day: Date) -> Bool {
  @reserved_for(reservation_id, day.day_number()) > 0
}

pub spec fn State.unused_in(self, pool: Text, day: Int) -> Int {
  max(@reserved_for(pool, day) - @guaranteed_in(pool, day), 0)
}

// Guarantees and reservations together. A file that draws on a reservation counts once.
pub spec fn State.load(self, day: Int) -> Int {
  @guaranteed(day) + @reservations.entries().sum(((id, _)) => @unused_in(id, day))
}

pub spec fn State.fits_on(self, day: Int) -> Bool { @load(day) <= @capacity }

// Whether each day from `today` on that was within capacity still is.
pub spec fn State.overfills_no_day(self, before: State, today: Date) -> Bool {
  every day in today.day_number()..=end_of_time.day_number() {
    @fits_on(day) or not before.fits_on(day)
  }
}

pub spec fn State.promises_no_more(self, before: State) -> Bool {
  @capacity == before.capacity and every day: Int { @load(day) <= before.load(day) }
}

// Whether `day` would fit with one more file. The reservation that it names takes what it can.
pub spec fn State.has_room(self, pool: Text, bytes: Int, day: Int) -> Bool {
  @load(day) + max(bytes - @unused_in(pool, day), 0) <= @capacity
}

// On a day that the file `id` has gained, it needs room as a new file would. On any other it needs
// no more than it did, unless it has left a reservation that's open then. No other reservation
// loses any room.
spec fn loads_as_extended(before: State, after: State, id: Text, day: Int) -> Bool {
  was = before.files.row(id) else return false
  file = after.files.row(id) else return false
  if file.pool != was.pool and before.reserved_for(was.pool, day) > 0 { return true }

  added = after.load(day) - before.load(day)
  as_new_file = max(kept_on(file, day) - before.unused_in(file.pool, day), 0)
  others_keep_room = every other: Text {
    other == file.pool or after.unused_in(other, day) == before.unused_in(other, day)
  }

  others_keep_room and if kept_on(was, day) == 0 { added == as_new_file } else { added <= 0 }
}

pub spec fn key_of(file: File) -> (Int, Text) { (file.guaranteed_through.day_number(), file.pool) }

pub spec fn sizes_with_key(state: State, key: (Int, Text)) -> Int {
  state.files.entries().sum(((_, file)) => if key_of(file) == key { file.size } else { 0 })
}

// The store adds up the sizes under each key of an index, and a proof can't see that it does. So
// the claims here suppose it, and state.tests tests it.
pub spec fn State.has_true_totals(self) -> Bool {
  every key: (Int, Text) {
    if @indexed_total(key) returns total { total == sizes_with_key(self, key) }
  }
}

fn State.indexed_total(self, key: (Int, Text)) -> Size { @files.sum_by(it => it.guarantee, key) }

// Those that are open on the day `from` or come after it, with their ids.
pub fn State.reservations_from(self, from: Date) -> List<(Text, Reservation)> {
  claim every (id, reservation) in result { identical(@reservations.row(id), some(reservation)) }
  claim every id: Text {
    if @reservations.row(id) is some(row) and row.last_day.day_number() >= from.day_number() {
      any (found, _) in result { found == id }
    }
  }

  @reservations.all_by(it => it.last_day).from(from.day_number()).to_list()
}

// A pool for each of those reservations and the one that's named, with no guarantees yet.
fn State.empty_pools(self, from: Date, named: Text) -> Map<Text, Pool> {
  claim every id, pool in result { pool.id == id and pool.guarantees.is_empty() }
  claim every id: Text, day: Int {
    if day >= from.day_number() {
      set_aside(result.get(id)?.reserved, day) == @reserved_for(id, day)
    }
  }

  var pools = Map<Text, Pool>()
  pools[named] = Pool { id: named }
  current = @reservations_from(from)
  for done, (id, Reservation { bytes, first_day, last_day, .. }) in current {
    invariant every key: Text, day: Int {
      set_aside(pools.get(key)?.reserved, day)
        == if any (found, _) in current[..done] { found == key } {
          @reserved_for(key, day)
        } else {
          0
        }
    }

    reserved = Reserved {
      bytes,
      first_day: first_day.day_number(),
      last_day: last_day.day_number(),
    }

    pools[id] = Pool { id, reserved }
  }

  pools
}

// These two step through the keys of the index of guarantees, and skip none.
fn State.first_key_from(self, from: Date) -> (Int, Text)? {
  claim if result is some(first) { first.0 >= from.day_number() }
  claim every id: Text {
    if @files.row(id) is some(file) and key_of(file).0 >= from.day_number() {
      result is some(first) and first <= key_of(file)
    }
  }

  files = @files.all_by(it => it.guarantee).from(from.day_number()).limit(1).values()
  if files.is_empty() { none } else { (files[0].guaranteed_through.day_number(), files[0].pool) }
}

fn State.key_after(self, key: (Int, Text)) -> (Int, Text)? {
  claim if result is some(next) { key < next }
  claim every id: Text {
    if @files.row(id) is some(file) and key < key_of(file) {
      result is some(next) and next <= key_of(file)
    }
  }

  files = @files.all_by(it => it.guarantee).after(key).limit(1).values()
  if files.is_empty() { none } else { (files[0].guaranteed_through.day_number(), files[0].pool) }
}

// Whether the plan has just what the stored rows promise for that day.
pub spec fn is_true_on(state: State, plan: Plan, day: Int) -> Bool {
  load(plan, day) == state.load(day)
    and plan.pools.sum(pool => promised(pool.guarantees, day)) == state.guaranteed(day)
    and every pool in plan.pools { matches_rows(state, pool, day) }
}

pub spec fn matches_rows(state: State, pool: Pool, day: Int) -> Bool {
  promised(pool.guarantees, day) == state.guaranteed_in(pool.id, day)
    and set_aside(pool.reserved, day) == state.reserved_for(pool.id, day)
}

// Whether each of a pool's guarantees stands for its files that end on one day, `from` or later.
pub spec fn has_own_totals(state: State, pool: Pool, from: Int) -> Bool {
  every each in pool.guarantees {
    from <= each.last_day
      and (not state.has_true_totals()
        or each.bytes == sizes_with_key(state, (each.last_day, pool.id)))
  }
}

pub spec fn has_guarantee_for(pool: Pool, file: File) -> Bool {
  pool.id == file.pool and any each in pool.guarantees { each.last_day == key_of(file).0 }
}

// All that's promised for the day `from` or later. It says nothing true of earlier days. It has the
// pool `including`, even if nothing is promised in that one.
pub fn State.plan(self, from: Date, including: Text = ordinary_pool) -> Plan {
  claim result.capacity == @capacity
  claim if @has_true_totals() {
    every day: Int {
      if day >= from.day_number() { is_true_on(self, result, day) }
    }
  }

  claim every pool in result.pools { has_own_totals(self, pool, from.day_number()) }
  claim every id: Text {
    if @files.row(id) is some(file) and key_of(file).0 >= from.day_number() {
      any pool in result.pools { has_guarantee_for(pool, file) }
    }
  }

  claim every id: Text {
    if @reserved_for(id, from.day_number()) > 0 {
      any pool in result.pools { pool.id == id }
    }
  }

  var pools = @empty_pools(from, including)

  // This hops from one of the index's totals to the next, so a flood of files doesn't slow it.
  var next = @first_key_from(from)
  while next is some(key) {
    invariant every id, pool in pools { pool.id == id }
    invariant every id: Text, day: Int {
      if day >= from.day_number() {
        set_aside(pools.get(id)?.reserved, day) == @reserved_for(id, day)
      }
    }

    invariant if @has_true_totals() {
      every id: Text, day: Int {
        if day >= from.day_number() {
          promised_in(pools, id, day) == guaranteed_before(self, next, id, day)
        }
      }
    }

    invariant if next is some(first) { first.0 >= from.day_number() }
    invariant every _, pool in pools { has_own_totals(self, pool, from.day_number()) }
    invariant every id: Text {
      if @files.row(id) is some(file)
          and key_of(file).0 >= from.day_number()
          and is_before(file, next) {
        pools.get(file.pool) is some(pool) and has_guarantee_for(pool, file)
      }
    }

    (last_day, id) = copy key
    bytes = @indexed_total(key)
    following = @key_after(key)
    prove every other: Text, day: Int {
      guaranteed_before(self, following, other, day)
        == guaranteed_before(self, some(key), other, day)
          + if other == id and day <= last_day { sizes_with_key(self, key) } else { 0 }
    } by {
      one_hop(self, key, following, other, day)
    }

    edit pool = pools.get_or_insert(id, Pool { id })
    pool.guarantees.push(Guarantee { bytes, last_day })
    next = following
  }

  plan = Plan { capacity: @capacity, pools: pools.values() }
  prove every day: Int {
    if @has_true_totals() and day >= from.day_number() { is_true_on(self, plan, day) }
  } by {
    if @has_true_totals() and day >= from.day_number() { pools_add_up(self, pools, day) }
  }

  plan
}

pub data Lifetime { guaranteed_through: Date, first_unfit_day: Date? }

// Whether a lifetime fits on each of its days, and is all that was wanted or else names the next
// day, which wouldn't fit.
pub spec fn State.is_longest(
  self,
  pool: Text,
  bytes: Int,
  from: Int,
  last_wanted: Int,
  lifetime: Lifetime,
) -> Bool {
  last = lifetime.guaranteed_through.day_number()
  from <= last <= last_wanted
    and (every day in from..=last { @has_room(pool, bytes, day) })
    and match lifetime.first_unfit_day {
      none => last == last_wanted
      some(unfit) => unfit.day_number() == last + 1
        and last < last_wanted
        and not @has_room(pool, bytes, last + 1)
    }
}

// The longest that `bytes` more can be kept in `pool`, beginning on the day `from`.
pub fn State.offer(self, pool: Text, bytes: ByteCount, from: Date, last_wanted: Date) -> Lifetime? {
  claim if @has_true_totals() {
    match result {
      none => not @has_room(pool, bytes, from.day_number())
      some(lifetime) =>
        @is_longest(pool, bytes, from.day_number(), last_wanted.day_number(), lifetime)
    }
  }

  plan = @plan(from, including: pool)
  position = plan.pools.find_where(each => each.id == pool) else panic("the plan has that pool")
  prove every day: Int {
    if @has_true_totals() and day >= from.day_number() {
      has_room(plan, plan.pools[position], bytes, day) == @has_room(pool, bytes, day)
    }
  }

  offer = try plan.offer(position, from.day_number(), Guarantee {
    bytes,
    last_day: last_wanted.day_number(),
  })

  Lifetime {
    guaranteed_through: Date.from_day_number(offer.last_day),
    first_unfit_day: offer.first_unfit_day.map(day => Date.from_day_number(day)),
  }
}

// The first of these days on which guarantees and reservations exceed capacity.
pub fn State.first_overfull_day(self, from: Date, through: Date) -> Date? {
  claim if @has_true_totals() {
    match result {
      none => every day in from.day_number()..=through.day_number() { @fits_on(day) }
      some(first) => from.day_number() <= first.day_number() <= through.day_number()
        and not @fits_on(first.day_number())
        and every day in from.day_number()..first.day_number() { @fits_on(day) }
    }
  }

  day = try @plan(from).first_overfull_day(from.day_number(), through.day_number())
  Date.from_day_number(day)
}

fn State.fits(self, from: Date, through: Date) -> Bool {
  claim if @has_true_totals() and result {
    every day in from.day_number()..=through.day_number() { @fits_on(day) }
  }

  through < from or @first_overfull_day(from, through) is none
}
