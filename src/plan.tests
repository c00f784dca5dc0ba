fn ordinary(bytes: Size, last_day: Day) -> Pool {
  Pool { id: "", guarantees: [Guarantee { bytes, last_day }] }
}

fn flood(bytes: Size, first_day: Day, last_day: Day) -> Pool {
  Pool { id: "flood", reserved: Reserved { bytes, first_day, last_day } }
}

fn plan_of(take pools: List<Pool>) -> Plan { Plan { capacity: 100, pools } }

test "a guarantee and a reservation clash only if they share a day" {
  expect plan_of([ordinary(60, 9), flood(50, 10, 20)]).first_overfull_day(0, 99) is none
  expect plan_of([ordinary(60, 10), flood(50, 10, 20)]).first_overfull_day(0, 99) == 10
  expect plan_of([ordinary(50, 10), flood(50, 10, 20)]).first_overfull_day(0, 99) is none
  expect plan_of([]).first_overfull_day(0, 0) is none
}

test "the first overfull day is found among unsorted and distant reservations" {
  plan = plan_of([flood(60, 2_000_000, 2_000_000), flood(60, 30, 40), flood(60, 5, 2_932_896)])
  expect plan.first_overfull_day(0, 2_932_896) == 30
  expect plan.first_overfull_day(35, 2_932_896) == 35
  expect plan.first_overfull_day(41, 2_932_896) == 2_000_000
  expect plan.first_overfull_day(0, 29) is none
}

test "a file inside a reservation counts once, and gives the room back when its guarantee ends" {
  guarantees: List<Guarantee> = [
    Guarantee { bytes: 30, last_day: 12 },
    Guarantee { bytes: 5, last_day: 25 },
  ]
  plan = plan_of([Pool { ..flood(50, 10, 20), guarantees }])
  expect plan.usage_on(12) == Usage { guaranteed: 35, reserved: 15 }
  expect plan.usage_on(13) == Usage { guaranteed: 5, reserved: 45 }
  expect plan.usage_on(21) == Usage { guaranteed: 5, reserved: 0 }
}

test "an offer stops the day before a reservation that it can't share the disk with" {
  plan = plan_of([ordinary(20, 15), flood(50, 10, 20)])
  expect plan.offer(0, 0, Guarantee { bytes: 30, last_day: 30 }) == Offer { last_day: 30 }
  expect plan.offer(0, 0, Guarantee { bytes: 31, last_day: 30 })
    == Offer { last_day: 9, first_unfit_day: 10 }
  expect plan.offer(0, 0, Guarantee { bytes: 31, last_day: 10 })
    == Offer { last_day: 9, first_unfit_day: 10 }
  expect plan.offer(0, 0, Guarantee { bytes: 80, last_day: 9 }) == Offer { last_day: 9 }
  expect plan.offer(0, 0, Guarantee { bytes: 81, last_day: 9 }) is none
}

test "a file that draws on a reservation may also use room that's free" {
  plan = plan_of([ordinary(20, 15), flood(50, 10, 20), flood(90, 21, 30)])
  expect plan.offer(0, 10, Guarantee { bytes: 80, last_day: 20 }) is none
  expect plan.offer(1, 10, Guarantee { bytes: 80, last_day: 20 }) == Offer { last_day: 20 }
  expect plan.offer(1, 10, Guarantee { bytes: 81, last_day: 20 }) is none
  expect plan.offer(1, 10, Guarantee { bytes: 11, last_day: 25 })
    == Offer { last_day: 20, first_unfit_day: 21 }
}
