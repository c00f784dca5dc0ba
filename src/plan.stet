// Projects disk use over time, and works out the longest lifetime that fits.
import time

pub type Day = time.DayNumber

// Bytes that have to be kept from the plan's first day until the end of `last_day`.
pub data Guarantee { bytes: Size, last_day: Day }

pub data Reserved { bytes: Size, first_day: Day, last_day: Day }

// A reservation, and the guarantees that draw on it. They're inside its room, so on each day the
// pool needs only the larger of the two. Ordinary guarantees are a pool with nothing reserved.
pub data Pool { id: Text, reserved: Reserved? = none, guarantees: List<Guarantee> = [] }

pub data Plan { capacity: Size, pools: List<Pool> }

// The claims' own definitions. Keep them apart from the code, so that one slip can't change both.
pub spec fn promised(guarantees: [Guarantee], day: Int) -> Int {
  guarantees.sum(guarantee => if day <= guarantee.last_day { guarantee.bytes } else { 0 })
}

pub spec fn set_aside(reserved: Reserved?, day: Int) -> Int {
  if reserved is some(room) and room.first_day <= day <= room.last_day { room.bytes } else { 0 }
}

pub spec fn needed(pool: Pool, day: Int) -> Int {
  max(promised(pool.guarantees, day), set_aside(pool.reserved, day))
}

pub spec fn load(plan: Plan, day: Int) -> Int { plan.pools.sum(pool => needed(pool, day)) }

spec fn fits(plan: Plan, day: Int) -> Bool { load(plan, day) <= plan.capacity }

fn Pool.guaranteed_on(self, day: Day) -> Int {
  claim result == promised(@guarantees, day)

  @guarantees.sum(guarantee => if guarantee.last_day < day { 0 } else { Int(guarantee.bytes) })
}

// `reserved` is the reserved room that no guarantee is using.
pub data Usage { guaranteed: Int = 0, reserved: Int = 0 }

pub fn Pool.usage_on(self, day: Day) -> Usage {
  claim result.guaranteed == promised(@guarantees, day)
  claim result.guaranteed + result.reserved == needed(self, day)

  guaranteed = @guaranteed_on(day)
  if @reserved is some(room) and room.first_day <= day <= room.last_day {
    Usage { guaranteed, reserved: max(room.bytes - guaranteed, 0) }
  } else {
    Usage { guaranteed }
  }
}

pub fn Plan.usage_on(self, day: Day) -> Usage {
  claim result.guaranteed == @pools.sum(pool => promised(pool.guarantees, day))
  claim result.guaranteed + result.reserved == load(self, day)

  var usage = Usage {}
  for pool in @pools {
    Usage { guaranteed, reserved } = pool.usage_on(day)
    usage.guaranteed += guaranteed
    usage.reserved += reserved
  }

  usage
}

fn Plan.is_overfull_on(self, day: Day) -> Bool {
  claim result == not fits(self, day)

  usage = @usage_on(day)
  usage.guaranteed + usage.reserved > @capacity
}

// Guarantees only ever end, so use rises only when a reservation opens. After `from`, those are
// the only days to try, however far off `through` is.
pub fn Plan.first_overfull_day(self, from: Day, through: Day) -> Day? {
  require from <= through
  claim if result is some(first) {
    from <= first <= through
      and not fits(self, first)
      and every day in from..first { fits(self, day) }
  }

  claim if result is none {
    every day in from..=through { fits(self, day) }
  }

  if @is_overfull_on(from) { return from }
  var limit: Int = through + 1
  for pool in @pools {
    if pool.reserved is some(room)
        and from < room.first_day < limit
        and @is_overfull_on(room.first_day) {
      limit = room.first_day
    }
  }

  prove every day in from..limit { fits(self, day) } by { openings_suffice(self, from, limit, day) }
  if limit <= through { limit } else { none }
}

spec fn opening_fits(plan: Plan, pool: Pool, from: Int, limit: Int) -> Bool {
  room = pool.reserved else return true
  not (from < room.first_day < limit) or fits(plan, room.first_day)
}

spec fn opens_on(pool: Pool, day: Int) -> Bool {
  pool.reserved is some(room) and room.first_day == day
}

proof fn openings_suffice(plan: Plan, from: Int, limit: Int, day: Int) {
  require from <= day < limit and fits(plan, from)
  require every pool in plan.pools { opening_fits(plan, pool, from, limit) }
  claim fits(plan, day)
  decreases day - from

  if day > from and every pool in plan.pools { not opens_on(pool, day) } {
    openings_suffice(plan, from, limit, day - 1)
    prove every pool in plan.pools { needed(pool, day) <= needed(pool, day - 1) }
  }
}

// However reservations are counted, the disk is never promised to more bytes than it holds.
pub proof fn guaranteed_files_fit_on_the_disk(plan: Plan, day: Int) {
  require fits(plan, day)
  claim plan.pools.sum(pool => promised(pool.guarantees, day)) <= plan.capacity
}

pub data Offer { last_day: Day, first_unfit_day: Day? = none }

// Whether `day` would still fit if one pool's guarantees for that day grew by `bytes`.
pub spec fn has_room(plan: Plan, pool: Pool, bytes: Int, day: Int) -> Bool {
  grown = max(promised(pool.guarantees, day) + bytes, set_aside(pool.reserved, day))
  load(plan, day) - needed(pool, day) + grown <= plan.capacity
}

fn Plan.with_guarantee(self, pool: Size, guarantee: Guarantee) -> Plan {
  require pool < @pools.size
  claim every day: Int {
    if day <= guarantee.last_day {
      fits(result, day) == has_room(self, @pools[pool], guarantee.bytes, day)
    } else {
      fits(result, day) == fits(self, day)
    }
  }

  var plan = copy self
  plan.pools[pool].guarantees.push(guarantee)
  plan
}

// Finds how much of `wanted` the pool at that position can promise, beginning on the day `from`.
pub fn Plan.offer(self, pool: Size, from: Day, wanted: Guarantee) -> Offer? {
  require pool < @pools.size and from <= wanted.last_day
  claim (result is none) == not has_room(self, @pools[pool], wanted.bytes, from)
  claim if result is some(offer) {
    from <= offer.last_day <= wanted.last_day
      and every day in from..=offer.last_day { has_room(self, @pools[pool], wanted.bytes, day) }
  }

  // It's all that was wanted, or else it names the next day, which wouldn't fit.
  claim if result is some(offer) {
    match offer.first_unfit_day {
      none => offer.last_day == wanted.last_day
      some(unfit) => unfit == offer.last_day + 1
        and unfit <= wanted.last_day
        and not has_room(self, @pools[pool], wanted.bytes, unfit)
    }
  }

  // A flood is never turned away from its own room, whatever else has been promised.
  claim if is_inside_reservation(@pools[pool], from, wanted)
      and every day in from..=wanted.last_day { fits(self, day) } {
    result is some(offer) and offer.last_day == wanted.last_day
  }

  unfit = @with_guarantee(pool, wanted).first_overfull_day(from, wanted.last_day)
    else return Offer { last_day: wanted.last_day }
  if unfit == from { none } else { Offer { last_day: unfit - 1, first_unfit_day: unfit } }
}

spec fn is_inside_reservation(pool: Pool, from: Int, wanted: Guarantee) -> Bool {
  pool.reserved is some(room)
    and room.first_day <= from
    and wanted.last_day <= room.last_day
    and promised(pool.guarantees, from) + wanted.bytes <= room.bytes
}
