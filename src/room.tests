import server/scenarios
import ./samples { march }
import ./scenes {
  ask, has_no_room, log_in, new_member, reserve, resize, with_new_server, with_server,
}

with scenarios

test "only an administrator reserves room, and only for days to come" {
  with_server(() => {
    boss = log_in("boss")
    expect reserve(boss, 10, 1, 31).text_at("last_day") == "{march(31)}"
    expect reserve(new_member("ann"), 10, 25, 31).status() == 403
    expect reserve(boss, 10, 26, 25).status() == 400
    expect reserve(boss, 0, 25, 31).status() == 400

    scenarios.move_clock(24h)
    expect reserve(boss, 10, 1, 31).status() == 400
  })
}

test "a reservation that doesn't fit names the day, and fits once another is canceled" {
  with_server(() => {
    boss = log_in("boss")
    id = reserve(boss, 60, 25, 31).text_at("id")
    expect has_no_room(reserve(boss, 41, 20, 28), 25)
    expect boss.get("/reservations").int_at("reservations.size") == 1

    expect boss.delete("/reservations/{id}").status() == 204
    expect boss.delete("/reservations/{id}").status() == 404
    expect reserve(boss, 41, 20, 28).status() == 201
  })
}

test "capacity can't go below what's reserved, until the reservation has ended" {
  with_server(() => {
    boss = log_in("boss")
    _ = reserve(boss, 60, 2, 3)
    expect has_no_room(resize(boss, 59), 2)
    expect boss.get("/forecast").int_at("capacity") == 100
    expect resize(boss, 60).status() == 200

    scenarios.move_clock(72h)
    expect resize(boss, 1).status() == 200
    expect boss.get("/reservations").int_at("reservations.size") == 0
  })
}

test "a new server has no room until its capacity is set to at least 1" {
  with_new_server(() => {
    (boss, ann) = (log_in("boss"), new_member("ann"))
    forecast = ann.get("/forecast")
    expect forecast.int_at("capacity") == 0 and forecast.int_at("days.0.free") == 0
    refusal = ask(ann, size: 1, days: 1)
    expect has_no_room(refusal, 1) and refusal.text_at("error") == "no_room"

    expect resize(boss, 0).status() == 400
    expect resize(boss, 1).status() == 200
    expect ask(ann, size: 1, days: 1).status() == 201
  })
}

test "a forecast is of 1 to 366 days" {
  with_server(() => {
    ann = new_member("ann")
    for days in [0, 367] { expect ann.get("/forecast?days={days}").status() == 400 }
    longest = ann.get("/forecast?days=366")
    expect longest.int_at("days.size") == 366 and longest.text_at("days.365.day") == "2028-02-29"
  })
}

test "any member sees the forecast" {
  with_server(() => {
    ann = new_member("ann")
    _ = reserve(log_in("boss"), 60, 3, 3)
    days = ann.get("/forecast?from={march(2)}&days=3")
    expect days.json_at("days.1") == `{"day":"2027-03-03","guaranteed":0,"reserved":60,"free":40}`
    expect days.int_at("days.0.free") == 100 and days.int_at("days.2.free") == 100
    expect ann.get("/forecast").int_at("days.size") == 120
    expect ann.get("/forecast?from=2027-02-28").status() == 400
    expect ann.get("/forecast?from=9999-12-31&days=2").status() == 400
  })
}

test "at most 100 reservations are open or to come" {
  with_server(() => {
    boss = log_in("boss")
    for _ in 0..100 { expect reserve(boss, 1, 1, 1).status() == 201 }
    expect reserve(boss, 1, 9, 9).text_at("error") == "too_many_reservations"
    scenarios.move_clock(24h)
    expect reserve(boss, 1, 9, 9).status() == 201
  })
}
