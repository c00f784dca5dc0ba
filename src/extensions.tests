import tasks
import server/scenarios { move_clock, Reply, TestClient }
import ./connections { stall_upload }
import ./samples { march }
import ./scenes {
  ask, extend, has_no_room, log_in, new_member, reserve, resize, send, store, with_members,
  with_server,
}

with scenarios

// Whether the reply guarantees the file through that day of March.
fn is_through(reply: Reply, day: Int) -> Bool {
  reply.status() == 200
    and reply.text_at("status") == "guaranteed"
    and reply.text_at("guaranteed_through") == "{march(day)}"
}

fn is_granted(reply: Reply, through: Int) -> Bool {
  is_through(reply, through) and not reply.contains("first_unfit_day")
}

fn is_cut_short(reply: Reply, through: Int) -> Bool {
  is_through(reply, through) and reply.text_at("first_unfit_day") == "{march(through + 1)}"
}

fn is_conflict(reply: Reply, code: Str) -> Bool {
  reply.status() == 409 and reply.text_at("error") == code
}

// The bytes that are guaranteed, reserved and free on that day of March.
fn usage(member: TestClient, day: Int) -> List<Int> {
  forecast = member.get("/forecast?from={march(day)}&days=1")
  ["guaranteed", "reserved", "free"].map(part => forecast.int_at("days.0.{part}"))
}

test "an extension counts from today, is saved, and leaves the rest of the file as it was" {
  with_members((_, ann, bob) => {
    id = store(ann, size: 600, days: 5)
    tag = bob.get("/files/{id}/content").header("etag")
    before = ann.get("/files/{id}")
    move_clock(72h)

    reply = extend(ann, id, days: 10)
    expect is_granted(reply, through: 14)
    for day in 4..=14 { expect usage(ann, day) == [600, 0, 400] }
    expect usage(ann, 15) == [0, 0, 1_000]
    for days in [10, 2] {
      again = extend(ann, id, days)
      expect again.status() == 200 and again.body == reply.body
    }

    scenarios.kill()
    scenarios.start([])
    after = ann.get("/files/{id}")
    expect after.body == before.body.replace("{march(6)}", "{march(14)}")
      and after.body == reply.body
    expect after.int_at("recent_downloads") == 1
    download = bob.get("/files/{id}/content")
    expect download.header("etag") == tag and download.body == "x".repeat(600)
  })
}

test "a file that was cut short gains the days that have come free" {
  with_members((boss, ann, _) => {
    flood = reserve(boss, 700, 10, 20).text_at("id")
    id = store(ann, size: 600, days: 30)
    expect is_cut_short(extend(ann, id, days: 30), through: 9)

    expect boss.delete("/reservations/{flood}").status() == 204
    expect reserve(boss, 500, 25, 26).status() == 201
    expect is_cut_short(extend(ann, id, days: 30), through: 24)
  })
}

fn place_of(owner: TestClient, id: Str) -> (Int, Int)? {
  page = owner.get("/next-to-go")
  for i in 0..page.int_at("yours.size") {
    if page.text_at("yours.{i}.file.id") == id {
      return (page.int_at("yours.{i}.position"), page.int_at("yours.{i}.headroom"))
    }
  }

  none
}

test "a lingering file that's guaranteed again leaves the queue" {
  with_members((_, ann, bob) => {
    (a, b) = (store(ann, size: 400, days: 1), store(ann, size: 300, days: 1))
    _ = bob.get("/files/{b}/content")
    move_clock(48h)
    expect place_of(ann, a) == (1, 300) and place_of(ann, b) == (2, 700)

    expect is_granted(extend(ann, a, days: 5), through: 8)
    expect ann.get("/next-to-go").int_at("queue_length") == 1 and place_of(ann, b) == (1, 300)

    _ = store(new_member("cy"), size: 600, days: 5)
    expect bob.get("/files/{a}/content").body == "x".repeat(400)
    expect extend(ann, b, days: 5).status() == 404
  })
}

test "room that's offered or reserved isn't free because a lingering file is lying in it" {
  with_members((boss, ann, bob) => {
    id = store(ann, size: 600, days: 1)
    move_clock(48h)
    offer = ask(bob, size: 500, days: 2).text_at("id")
    refusal = extend(ann, id, days: 5)
    expect is_conflict(refusal, "no_room") and has_no_room(refusal, 3)
    expect ann.get("/files/{id}").text_at("status") == "lingering" and place_of(ann, id) == (1, 400)

    expect bob.delete("/files/{offer}").status() == 204
    expect reserve(boss, 500, 4, 4).status() == 201
    expect is_cut_short(extend(ann, id, days: 5), through: 3)
  })
}

test "a file that was sent before a flood is kept through it by naming its reservation" {
  with_members((boss, ann, _) => {
    q = reserve(boss, 900, 10, 20).text_at("id")
    id = store(ann, size: 200, days: 30)
    expect is_through(ann.get("/files/{id}"), 9)
    move_clock(24h * 8)
    expect is_conflict(extend(ann, id, days: 15, reservation: q), "reservation_not_open")

    move_clock(24h)
    expect has_no_room(extend(ann, id, days: 15), 10)
    reply = extend(ann, id, days: 15, reservation: q)
    expect is_granted(reply, through: 25) and reply.text_at("reservation") == q
    expect usage(ann, 10) == [200, 700, 100] and usage(ann, 21) == [200, 0, 800]

    r = reserve(boss, 100, 10, 12).text_at("id")
    expect is_conflict(extend(ann, id, days: 20, reservation: r), "already_reserved")
    kept = extend(ann, id, days: 20)
    expect is_granted(kept, through: 30) and kept.text_at("reservation") == q
    expect is_granted(extend(ann, id, days: 21, reservation: q), through: 31)
  })
}

test "a file takes up a reservation only if it gains a day, and gives back the free room" {
  with_members((boss, ann, _) => {
    (q, r) = (reserve(boss, 500, 1, 5).text_at("id"), reserve(boss, 900, 10, 20).text_at("id"))
    id = store(ann, size: 400, days: 7)
    same = extend(ann, id, days: 7, reservation: q)
    expect is_granted(same, through: 8) and not same.contains("reservation")
    expect usage(ann, 1) == [400, 500, 100]

    longer = extend(ann, id, days: 30, reservation: q)
    expect is_cut_short(longer, through: 9) and longer.text_at("reservation") == q
    expect usage(ann, 1) == [400, 100, 500]

    move_clock(24h * 9)
    moved = extend(ann, id, days: 5, reservation: r)
    expect is_granted(moved, through: 15) and moved.text_at("reservation") == r
    expect usage(ann, 10) == [400, 500, 100]
  })
}

test "a file that can't gain a day, even in the reservation that it names, stays out of it" {
  with_members((boss, ann, _) => {
    q = reserve(boss, 500, 1, 5).text_at("id")
    _ = reserve(boss, 900, 10, 20)
    id = store(ann, size: 400, days: 30)
    reply = extend(ann, id, days: 30, reservation: q)
    expect is_cut_short(reply, through: 9) and not reply.contains("reservation")
    expect usage(ann, 1) == [400, 500, 100]
  })
}

test "a reservation is refused even if no day would be gained" {
  days = each(1, 20)
  with_members((boss, ann, _) => {
    (own, open) = (reserve(boss, 100, 1, 5).text_at("id"), reserve(boss, 100, 1, 5).text_at("id"))
    later = reserve(boss, 100, 2, 5).text_at("id")
    id = ask(ann, size: 10, days: 9, reservation: own).text_at("id")
    before = send(ann, id, "0123456789")

    for unknown in ["unknown", ""] { expect extend(ann, id, days, unknown).status() == 404 }
    expect is_conflict(extend(ann, id, days, reservation: later), "reservation_not_open")
    expect is_conflict(extend(ann, id, days, reservation: open), "already_reserved")
    expect ann.get("/files/{id}").body == before.body
  })
}

test "a file whose reservation has ended or was canceled is extended in free room, or moves" {
  (is_canceled, days_stored) = (each(false, true), each(1, 4))
  with_members((boss, ann, _) => {
    own = reserve(boss, 500, 1, if is_canceled { 20 } else { 2 }).text_at("id")
    id = store(ann, size: 400, days: days_stored, reservation: own)
    if is_canceled { expect boss.delete("/reservations/{own}").status() == 204 }
    next = reserve(boss, 700, 9, 12).text_at("id")
    move_clock(48h)

    kept = extend(ann, id, days: 20)
    expect is_cut_short(kept, through: 8) and kept.text_at("reservation") == own

    move_clock(24h * 6)
    expect is_granted(extend(ann, id, days: 20, reservation: next), through: 29)
    expect usage(ann, 9) == [400, 300, 300]
  })
}

test "only its owner extends a file, by 1 to 3,650 days, and only once it's uploaded" {
  with_members((boss, ann, bob) => {
    id = store(ann, size: 10, days: 1)
    unknown = extend(ann, "unknown", days: 5)
    for other in [bob, boss] {
      refusal = extend(other, id, days: 5)
      expect refusal.status() == 404 and refusal.body == unknown.body
    }

    for days in [0, 3_651] { expect extend(ann, id, days).status() == 400 }
    expect is_through(ann.get("/files/{id}"), 2)
    expect extend(ann, id, days: 3_650).text_at("guaranteed_through") == "2037-02-26"

    offer = ask(ann, size: 10, days: 5).text_at("id")
    for days in [1, 9] { expect is_conflict(extend(ann, offer, days), "not_uploaded") }
    stall_upload("upload", ann, offer, size: 10, unsent: 9)
    expect ann.get("/files/{offer}").text_at("status") == "uploading"
    expect is_conflict(extend(ann, offer, days: 9), "not_uploaded")
  })
}

test "of an extension and an upload that want the same room at once, just one gets it" {
  set_time_limit(120s)
  head_start = each(-4ms, 0ms, 4ms, 16ms)
  with_members((_, ann, bob) => {
    id = store(ann, size: 600, days: 1)
    move_clock(48h)
    (extended, uploaded) = simulate(only: [], () => {
      tasks.all(
        () => {
          scenarios.wait(max(head_start, 0ms))
          extend(ann, id, days: 5)
        },
        () => {
          scenarios.wait(max(0ms - head_start, 0ms))
          offer = ask(bob, size: 600, days: 5)
          if offer.status() == 201 {
            send(bob, offer.text_at("id"), "n".repeat(600))
          } else {
            offer
          }
        },
      )
    })

    if uploaded.status() == 200 {
      expect extended.status() == 404 or has_no_room(extended, 3)
    } else {
      expect is_granted(extended, through: 8) and has_no_room(uploaded, 3)
      expect bob.get("/files/{id}/content").body == "x".repeat(600)
    }
  })
}

test "extensions that race each other share no room, and the later date stands" {
  with_members((boss, ann, bob) => {
    (a, b) = (store(ann, size: 400, days: 1), store(bob, size: 400, days: 1))
    _ = reserve(boss, 500, 5, 5)
    _ = simulate(only: [], () => tasks.map_index(3, i => match i {
      0 => extend(ann, a, days: 9)
      1 => extend(ann, a, days: 2)
      else => extend(bob, b, days: 9)
    }))

    dates =
      [ann.get("/files/{a}"), bob.get("/files/{b}")].map(file => file.text_at("guaranteed_through"))
    expect dates.sorted() == ["{march(4)}", "{march(10)}"]
  })
}

// All but two of the 10,000 are offers, which count the same and take a scene far less time.
test "at her limit of 10,000, Ann can extend a guaranteed file and not a lingering one" {
  set_time_limit(120s)
  with_members((boss, ann, _) => {
    _ = resize(boss, 1_000_000)
    lingering = store(ann, size: 10, days: 1)
    move_clock(48h)
    (kept, deleted) = (store(ann, size: 10, days: 30), store(ann, size: 10, days: 30))
    for _ in 0..9_998 { expect ask(ann, size: 10, days: 30).status() == 201 }

    refusal = extend(ann, lingering, days: 5)
    expect refusal.status() == 409 and refusal.text_at("message") == "You have too many files."
    expect refusal.body == ask(ann, size: 10, days: 30).body
    expect ann.get("/files/{lingering}").text_at("status") == "lingering"
    expect extend(ann, kept, days: 40).text_at("guaranteed_through") == "2027-04-12"

    expect ann.delete("/files/{deleted}").status() == 204
    expect is_granted(extend(ann, lingering, days: 5), through: 8)
  })
}

test "after a clock is set back, no date moves earlier, and only the days to gain need room" {
  with_members((_, ann, bob) => {
    (brief, long) = (store(ann, size: 600, days: 3), store(ann, size: 100, days: 5))
    move_clock(24h * 4)
    _ = ask(bob, size: 500, days: 1)
    move_clock(-48h)
    expect usage(ann, 3) == [1_200, 0, -200]

    expect is_cut_short(extend(ann, brief, days: 9), through: 4)
    expect is_granted(extend(ann, long, days: 9), through: 12)
  })
}
