import json
import tasks
import server/scenarios { move_clock, TestClient }
import ./samples { march, stored }
import ./scenes {
  ask, has_no_room, log_in, new_member, reserve, resize, send, set_free_bytes, store, with_server,
}

with scenarios

fn is_kept(owner: TestClient, id: Str) -> Bool { owner.get("/files/{id}").status() == 200 }

fn queued_ids(owner: TestClient) -> List<Text> {
  page = json.parse(owner.get("/next-to-go?limit=10000").body)
  var ids = List<Text>()
  for place in page.at("yours").items() { ids.push(place.at("file").at("id").text()) }
  ids
}

test "a file is safe through its last day, and lingers until an upload that needs its room begins" {
  with_server(() => {
    (ann, bob) = (new_member("ann"), new_member("bob"))
    id = store(ann, size: 100, days: 1)
    move_clock(38h + 59m)
    expect ann.get("/files/{id}").text_at("status") == "guaranteed"
    expect ann.get("/next-to-go").int_at("queue_length") == 0
    expect has_no_room(ask(bob, size: 1, days: 1), 2)

    move_clock(1m)
    expect reserve(log_in("boss"), 99, 3, 5).status() == 201
    offer = ask(bob, size: 1, days: 1).text_at("id")
    expect send(bob, offer, "too long").status() == 400
    expect ann.get("/files/{id}").text_at("status") == "lingering"
    expect bob.get("/files/{id}/content").status() == 200

    expect send(bob, offer, "x").status() == 200
    expect not is_kept(ann, id) and scenarios.stored_rows("downloads").is_empty()
  })
}

test "files go in the order that their owners are shown, and no more than have to" {
  with_server(() => {
    (ann, bob) = (new_member("ann"), new_member("bob"))
    (small, big, stale) = (store(ann, 10, 1), store(ann, 50, 1), store(bob, 30, 1))
    for _ in 0..9 { _ = ann.get("/files/{stale}/content") }
    move_clock(24h * 7)
    for id in [small, big, big, big] { _ = bob.get("/files/{id}/content") }

    shown = ann.get("/next-to-go")
    expect shown.int_at("queue_length") == 3 and not shown.contains(stale)
    expect shown.text_at("yours.0.file.id") == big and shown.text_at("yours.1.file.id") == small
    expect shown.int_at("yours.0.position") == 2 and shown.int_at("yours.0.headroom") == 40
    expect ann.get("/next-to-go?limit=1").int_at("yours.size") == 1

    _ = store(bob, size: 40, days: 1)
    expect not is_kept(bob, stale) and is_kept(ann, big)
    _ = store(bob, size: 1, days: 1)
    expect not is_kept(ann, big) and is_kept(ann, small)

    expect resize(log_in("boss"), 50).status() == 200
    expect not is_kept(ann, small)
  })
}

// The races below start from as little as they can, so that each is tried in many orders. They have
// one member, and the disk is filled by lingering files of these sizes.
fn with_lingerers(sizes: [Int], scene: fn(TestClient, List<Text>)) {
  with_server(() => {
    boss = log_in("boss")
    ids = sizes.map(size => store(boss, size, days: 1))
    move_clock(48h)
    scene(boss, ids)
  })
}

fn on_disk(member: TestClient) -> Int { member.get("/forecast?days=1").int_at("on_disk") }

test "uploads that overlap each make their own room" {
  head_start = each(0ms, 4ms, 8ms, 16ms)
  with_lingerers([40, 40, 20], (boss, ids) => {
    _ = simulate(only: [], () => tasks.map_index(2, i => {
      scenarios.wait(head_start * i)
      store(boss, size: 40, days: 1)
    }))

    expect ids.map(id => is_kept(boss, id)) == [false, false, true]
  })
}

test "two uploads that begin together don't count on the same empty room" {
  with_lingerers([60], (boss, ids) => {
    offers = List.filled_by(2, _ => ask(boss, size: 40, days: 1).text_at("id"))
    replies = simulate(only: [], () => tasks.map(offers, id => send(boss, id, "x".repeat(40))))
    expect replies.all(reply => reply.status() == 200)
    expect not is_kept(boss, ids[0]) and on_disk(boss) == 80
  })
}

test "two uploads for one offer make its room once, and one of them is kept whole" {
  with_lingerers([40, 40], (boss, ids) => {
    id = ask(boss, size: 60, days: 1).text_at("id")
    bodies = ["a".repeat(60), "b".repeat(60)]
    replies = simulate(only: [], () => tasks.map(bodies, body => send(boss, id, body)))
    expect replies.map(reply => reply.status()).sorted() == [200, 409]

    winner = if replies[0].status() == 200 { 0 } else { 1 }
    expect boss.get("/files/{id}/content").body == bodies[winner]
    expect queued_ids(boss) == ids[1..] and on_disk(boss) == 100
  })
}

test "an upload that races the deletion of its offer leaves nothing behind" {
  head_start = each(0ms, 4ms, 8ms, 16ms)
  with_lingerers([], (boss, _) => {
    id = ask(boss, size: 9, days: 1).text_at("id")
    (sent, deleted) = simulate(only: [], () => {
      tasks.all(
        () => send(boss, id, "north,123"),
        () => {
          scenarios.wait(head_start)
          boss.delete("/files/{id}")
        },
      )
    })

    expect deleted.status() == 204
    expect sent.status() is 200 | 404 or sent.text_at("error") == "abandoned"
    expect not is_kept(boss, id) and on_disk(boss) == 0
    scenarios.wait(2s)
    expect scenarios.count_files_containing("north,123") == 0
  })
}

test "an upload isn't refused because the files that made way for it are still being freed" {
  with_server(() => {
    boss = log_in("boss")
    _ = resize(boss, 4_000_000)
    ann = new_member("ann")
    for _ in 0..20 { _ = store(ann, size: 200_000, days: 1) }
    move_clock(48h)

    // The capacity is well below what the disk holds.
    set_free_bytes(2_000_000)
    id = ask(boss, size: 4_000_000, days: 1).text_at("id")
    expect send(boss, id, "x".repeat(4_000_000)).status() == 200
  })
}

test "a guarantee that a corrected clock revives is honored" {
  with_server(() => {
    (ann, bob) = (new_member("ann"), new_member("bob"))
    id = store(ann, size: 100, days: 1)
    move_clock(48h)
    offer = ask(bob, size: 1, days: 1).text_at("id")
    move_clock(-48h)

    expect send(bob, offer, "x").text_at("error") == "room_in_use" and is_kept(ann, id)
    expect resize(log_in("boss"), 101).status() == 200
    expect send(bob, offer, "x").status() == 200 and is_kept(ann, id)
  })
}

test "room is made a batch at a time, in the queue's order" {
  today = march(2)
  var state = State { capacity: 5 }
  for id in ["a", "b", "c", "d", "e"] { state.files.put(id, stored(1, last_day: 1)) }

  for id in ["a", "a", "c"] { state.count_download(id, today) }

  expect not make_room(edit state, today, incoming: 4, max_removals: 2)
  expect state.files.all().keys() == ["a", "c", "e"]
  expect make_room(edit state, today, incoming: 4, max_removals: 2)
  expect state.files.all().keys() == ["a"]
}

// Stores `count` files of one byte, which fill the disk and then linger.
fn fill_with_lingerers(owner: TestClient, count: Size) -> List<Text> {
  expect resize(log_in("boss"), count).status() == 200
  ids = List.filled_by(count, _ => store(owner, size: 1, days: 1))
  move_clock(48h)
  ids
}

test "one change of capacity removes up to 1,000 files, and a steeper one removes none" {
  set_time_limit(120s)
  with_server(() => {
    (boss, ann) = (log_in("boss"), new_member("ann"))
    ids = fill_with_lingerers(ann, 1_002)

    refusal = resize(boss, 1)
    expect refusal.status() == 409 and refusal.text_at("error") == "too_steep"
    forecast = ann.get("/forecast?days=1")
    expect forecast.int_at("capacity") == 1_002 and forecast.int_at("on_disk") == 1_002

    expect resize(boss, 2).status() == 200
    expect queued_ids(ann) == ids[1_000..]
    expect resize(boss, 1).status() == 200
    expect queued_ids(ann) == ids[1_001..]
  })
}

test "an upload that needs two batches of removals takes just what it needs, in the order shown" {
  set_time_limit(120s)
  with_server(() => {
    (ann, bob) = (new_member("ann"), new_member("bob"))
    ids = fill_with_lingerers(ann, 1_005)
    for id in [ids[0], ids[0], ids[1], ids[1_000]] { _ = bob.get("/files/{id}/content") }
    shown = queued_ids(ann)
    expect shown.size == 1_005 and shown[1_002..] == [ids[1], ids[1_000], ids[0]]

    id = store(bob, size: 1_003, days: 1)
    expect queued_ids(ann) == shown[1_003..]
    expect bob.get("/files/{id}/content").body == "x".repeat(1_003)
    expect bob.get("/forecast?days=1").int_at("on_disk") == 1_005
  })
}

test "an upload isn't refused because its owner's removed files are slow to free" {
  set_time_limit(120s)
  with_server(() => {
    ann = new_member("ann")
    _ = fill_with_lingerers(ann, 1_000)
    id = ask(ann, size: 1_000, days: 1).text_at("id")
    scenarios.set_disk_fault(:slow(2s))
    expect send(ann.with_timeout(1h), id, "x".repeat(1_000)).status() == 200
  })
}

test "an upload that begins in time isn't refused because its offer ran out while files made way" {
  set_time_limit(120s)
  with_server(() => {
    (ann, bob) = (new_member("ann"), new_member("bob"))
    _ = fill_with_lingerers(ann, 1_001)
    id = ask(bob, size: 1_001, days: 1).text_at("id")
    move_clock(59m + 59s)
    scenarios.set_disk_fault(:slow(2s))
    expect send(bob.with_timeout(1h), id, "x".repeat(1_001)).status() == 200
  })
}
