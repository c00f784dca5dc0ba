import tasks
import server/attachments
import server/saved_state
import server/scenarios
import ./samples { march, noon_on }
import ./scenes { ask, has_no_room, log_in, new_member, reserve, resize, with_server }

with scenarios

test "an offer that's shorter than requested names the first day that wouldn't fit" {
  with_server(() => {
    ann = new_member("ann")
    _ = reserve(log_in("boss"), 70, 25, 31)

    full = ask(ann, size: 30, days: 28)
    expect full.text_at("guaranteed_through") == "{march(29)}"
      and not full.contains("first_unfit_day")

    short = ask(ann, size: 1, days: 28)
    expect short.status() == 201 and short.text_at("guaranteed_through") == "{march(24)}"
    expect short.text_at("first_unfit_day") == "{march(25)}"

    expect has_no_room(ask(ann, size: 70, days: 1), 1)
  })
}

test "a file has 1 byte to 1 PiB, a name of 1 to 255 bytes, and a lifetime of 1 to 3,650 days" {
  with_server(() => {
    ann = new_member("ann")
    for size in [0, (1 << 50) + 1] { expect ask(ann, size, days: 1).status() == 400 }
    for days in [0, 3_651] { expect ask(ann, size: 1, days: days).status() == 400 }
    for length in [0, 128] {
      expect ask(ann, size: 1, days: 1, name: "é".repeat(length)).status() == 400
    }

    expect ann.get("/files").int_at("files.size") == 0

    largest = ask(ann, size: 1 << 50, days: 1)
    expect has_no_room(largest, 1) and largest.text_at("error") == "no_room"
    longest = ask(ann, size: 1, days: 3_650, name: "x".repeat(255))
    expect longest.status() == 201 and longest.text_at("guaranteed_through") == "2037-02-26"
  })
}

test "an administrator can't take back room that was offered" {
  with_server(() => {
    (boss, ann) = (log_in("boss"), new_member("ann"))
    for _ in 0..2 { _ = ask(ann, size: 30, days: 9) }
    expect has_no_room(reserve(boss, 41, 10, 20), 10)
    expect has_no_room(resize(boss, 59), 1)
    expect reserve(boss, 100, 11, 20).status() == 201
  })
}

test "a reservation's room goes only to files that name it while it's open" {
  with_server(() => {
    (boss, ann) = (log_in("boss"), new_member("ann"))
    flood = reserve(boss, 80, 3, 9).text_at("id")
    expect ask(ann, 80, 2, reservation: flood).text_at("error") == "reservation_not_open"
    expect ask(ann, 80, 2, reservation: "unknown").status() == 404

    scenarios.move_clock(48h)
    expect has_no_room(ask(ann, 21, 2), 3)
    expect ask(ann, 20, 2).status() == 201
    expect ask(ann, 80, 2, reservation: flood).text_at("guaranteed_through") == "{march(5)}"

    // The guarantee outlives the reservation that it drew on.
    expect boss.delete("/reservations/{flood}").status() == 204
    expect has_no_room(ask(ann, 1, 2), 3)
  })
}

test "an offer holds its room until it's declined or an hour has passed" {
  with_server(() => {
    ann = new_member("ann")
    declined = ask(ann, size: 100, days: 5).text_at("id")
    expect ann.delete("/files/{declined}").status() == 204

    ignored = ask(ann, size: 100, days: 5).text_at("id")
    scenarios.wait(59m, jumps: 2)
    expect has_no_room(ask(ann, size: 1, days: 5), 1)
    scenarios.wait(61s)
    expect ann.get("/files/{ignored}").status() == 404
    expect ask(ann, size: 100, days: 5).status() == 201
  })
}

test "when several callers want the same room at once, one gets it" {
  with_server(() => {
    (boss, ann, bob) = (log_in("boss"), new_member("ann"), new_member("bob"))
    replies = simulate(only: [], () => tasks.map_index(4, i => match i {
      0 => ask(ann, size: 60, days: 5)
      1 => ask(bob, size: 60, days: 5)
      2 => reserve(boss, 60, 1, 5)
      else => resize(boss, 50)
    }))

    expect replies.count(reply => has_no_room(reply, 1)) == 3
    expect replies.count(reply => reply.status() is 200 | 201) == 1
  })
}

test "if only today fits, the offer is for today, and lapses at midnight" {
  with_server(() => {
    ann = new_member("ann")
    _ = reserve(log_in("boss"), 100, 2, 2)
    scenarios.move_clock(14h + 30m)
    offer = ask(ann, size: 1, days: 5)
    expect offer.text_at("guaranteed_through") == "{march(1)}"
    expect offer.text_at("upload_by").starts_with("{march(2)}T00:00:00")
  })
}

// Makes the changes that store 10 bytes for Ann at noon on a day of March, and returns whether the
// rules allow the offer. A scene would take minutes to store 10,000 files.
fn try_to_store(edit state: State, id: Str, day: Int, days: Days) -> Bool {
  noon = noon_on(day)
  var offered = copy state, tx = saved_state.fake_tx("ann", noon)
  _ = add_offer(edit offered, id, "ann", noon, Wanted {
    name: "q1.csv",
    size: 10,
    days,
    reservation: none,
  })

  saved_state.run_rules(state, offered, edit tx)
  if tx.broken_rule is not none { return false }

  state = copy offered
  file = state.files.get(id) else panic("it was offered")
  state.update_file(id, File { ..file, stage: :stored(attachments.fake_file("0123456789")) })
  saved_state.run_rules(offered, state, edit tx)
  expect tx.broken_rule is none
  true
}

test "a lingering file doesn't count toward its owner's 10,000, and doesn't go to make way" {
  var state = State { capacity: 1_000_000 }
  expect try_to_store(edit state, "brief", day: 1, days: 1)
  expect try_to_store(edit state, "long", day: 1, days: 30)
  long = copy (state.files.get("long") else panic("it was stored"))
  for i in 0..9_998 { state.files.put("copy {i}", long) }

  for day in 1..=2 { expect not try_to_store(edit state, "next", day, days: 1) }

  expect try_to_store(edit state, "next", day: 3, days: 1)
  expect state.files.size() == 10_001 and state.files.has("brief")
  expect not try_to_store(edit state, "one more", day: 3, days: 1)
}
