import tasks
import server/scenarios { anonymous, move_clock, TestClient }
import ./connections { stall_upload }
import ./samples { march, noon_on, offered }
import ./scenes { ask, extend, reserve, resize, store, with_members }

with scenarios

// The name that `reserve` gives a reservation.
const q = "quarter's end"

// Each holder's name and bytes, as in "a.csv 300, ? 200", and then any other bytes.
fn listed(member: TestClient, query: Str = "") -> Text {
  reply = json.parse(member.get("/holders{query}").body)
  var parts = List<Text>()
  for holder in reply.at("holders").items() {
    parts.push("{holder.at("name").opt_text() else "?"} {holder.at("bytes").int()}")
  }

  other_bytes = reply.at("other_bytes").int()
  if other_bytes != 0 { parts.push("and {other_bytes}") }
  parts.join(", ")
}

fn in_march(day: Int) -> Text { "?day={march(day)}" }

fn holder_json(kind: Str, id: Str, name: Str, bytes: Int, last_day: Int) -> Text {
  json.object()
    .put("kind", kind)
    .put("id", id)
    .put("name", name)
    .put("bytes", bytes)
    .put("last_day", march(last_day))
    .finish()
}

test "the holders of the day that wouldn't fit are what's in the way" {
  with_members((boss, ann, _) => {
    flood = reserve(boss, 700, 10, 20).text_at("id")
    a = store(ann, size: 200, days: 30, name: "a.csv")
    offer = ask(ann, size: 300, days: 30)
    expect offer.text_at("first_unfit_day") == "{march(10)}"
    expect ann.delete("/files/{offer.text_at("id")}").status() == 204

    reply = ann.get("/holders{in_march(10)}")
    expect reply.status() == 200 and reply.text_at("day") == "{march(10)}"
    expect reply.json_at("holders.0") == holder_json("reservation", flood, q, 700, last_day: 20)
    expect reply.json_at("holders.1") == holder_json("file", a, "a.csv", 200, last_day: 31)
    for day in [10, 20] { expect listed(ann, in_march(day)) == "{q} 700, a.csv 200" }
    for day in [9, 21, 31] { expect listed(ann, in_march(day)) == "a.csv 200" }
    expect listed(ann) == "a.csv 200" and ann.get("/holders").text_at("day") == "{march(1)}"
    expect listed(ann, "?day=2027-04-01") == ""
  })
}

test "a reservation holds just what's unused of it on that day" {
  with_members((boss, ann, _) => {
    flood = reserve(boss, 500, 1, 5).text_at("id")
    _ = store(ann, size: 300, days: 2, reservation: flood, name: "a.csv")
    expect listed(ann) == "a.csv 300, {q} 200"

    _ = store(ann, size: 250, days: 1, reservation: flood, name: "b.csv")
    expect listed(ann) == "a.csv 300, b.csv 250"
    expect listed(ann, in_march(3)) == "a.csv 300, {q} 200"
    expect listed(ann, in_march(4)) == "{q} 500"

    expect boss.delete("/reservations/{flood}").status() == 204
    expect listed(ann, in_march(3)) == "a.csv 300"
  })
}

test "the most bytes come first, then the earlier last day, and then a reservation" {
  with_members((boss, ann, _) => {
    _ = reserve(boss, 100, 1, 6)
    _ = store(ann, size: 100, days: 5, name: "a.csv")
    _ = store(ann, size: 100, days: 2, name: "b.csv")
    _ = store(ann, size: 400, days: 9, name: "c.csv")
    expect listed(ann) == "c.csv 400, b.csv 100, {q} 100, a.csv 100"
    expect listed(ann, "?limit=4") == listed(ann)
    expect listed(ann, "?limit=2") == "c.csv 400, b.csv 100, and 200"
  })
}

test "an offer holds room, a lingering file holds none, and asking isn't a download" {
  with_members((_, ann, _) => {
    a = store(ann, size: 400, days: 1, name: "a.csv")
    move_clock(48h)
    b = ask(ann, size: 100, days: 2, name: "b.csv").text_at("id")
    expect listed(ann) == "b.csv 100"
    expect ann.get("/holders").text_at("holders.0.last_day") == "{march(5)}"

    expect extend(ann, a, days: 5).status() == 200
    expect listed(ann) == "a.csv 400, b.csv 100"
    expect ann.get("/holders").text_at("holders.0.last_day") == "{march(8)}"
    expect ann.get("/files/{a}").int_at("recent_downloads") == 0

    expect ann.delete("/files/{b}").status() == 204
    expect listed(ann) == "a.csv 400"
  })
}

test "an empty server has no holders, and a bad question is refused" {
  with_members((_, ann, _) => {
    expect ann.get("/holders").body == `{"day":"2027-03-01","holders":[],"other_bytes":0}`
    expect listed(ann, "?day=9999-12-31&limit=1000") == ""

    passed = ann.get("/holders?day=2027-02-28")
    expect passed.status() == 400 and passed.text_at("error") == "bad_days"
    for query in ["day=soon", "limit=0", "limit=1001"] {
      expect ann.get("/holders?{query}").status() == 400
    }

    expect anonymous().get("/holders").status() == 401
  })
}

test "of 10,000 holders, the largest are listed and the rest are added up" {
  set_time_limit(120s)
  with_members((boss, ann, _) => {
    _ = resize(boss, 1_000_000)
    for i in 0..10_000 {
      expect ask(ann, size: if i == 5_000 { 500 } else { 10 }, days: 30).status() == 201
    }

    expect listed(ann) == "ann.csv 500, {"ann.csv 10, ".repeat(9)}and 99900"
    expect listed(ann, "?limit=1000") == "ann.csv 500, {"ann.csv 10, ".repeat(999)}and 90000"
  })
}

test "another member's file is listed without its id or name, even to an administrator" {
  with_members((boss, ann, bob) => {
    _ = store(bob, size: 300, days: 4, name: "layoffs.csv")
    _ = store(ann, size: 200, days: 4, name: "a.csv")
    expect ask(bob, size: 200, days: 4, name: "bonuses.csv").status() == 201
    expect listed(ann) == "? 300, a.csv 200, ? 200"
    expect listed(bob) == "layoffs.csv 300, bonuses.csv 200, ? 200"
    expect listed(boss) == "? 300, ? 200, ? 200"
    for outsider in [ann, boss] {
      expect outsider.get("/holders").json_at("holders.0")
        == `{"kind":"file","id":null,"name":null,"bytes":300,"last_day":"2027-03-05"}`
    }
  })
}

test "an upload under way holds its room until it lapses, as in the forecast" {
  with_members((_, ann, _) => {
    id = ask(ann, size: 10, days: 5, name: "a.csv").text_at("id")
    stall_upload("upload", ann, id, size: 10, unsent: 9)
    expect ann.get("/files/{id}").text_at("status") == "uploading" and listed(ann) == "a.csv 10"

    scenarios.close("upload")
    move_clock(25h)
    scenarios.wait(3s)  // for the job that withdraws offers
    expect listed(ann) == "" and ann.get("/forecast").int_at("days.0.guaranteed") == 0
  })
}

test "an offer that has lapsed but isn't withdrawn yet still holds its room, as nobody's" {
  (now, day) = (noon_on(10), march(12))
  var state = State { capacity: 100 }
  state.add_file("a", offered(10, last_day: 12))

  hidden = Holder { kind: :file, bytes: 10, last_day: day }
  inquiry = Inquiry { state, member: "ann", now, day }
  expect inquiry.largest_holders(1).holders == [Holder { ..hidden, id: "a", name: "q1.csv" }]
  expect Inquiry { ..inquiry, now: now + 1h }.largest_holders(1).holders == [hidden]
}

test "while others draw on a reservation, each list of holders is of one moment" {
  with_members((boss, ann, bob) => {
    flood = reserve(boss, 500, 1, 5).text_at("id")
    (_, _, lists) = simulate(
      only: [],
      () => tasks.all(
        () => ask(ann, size: 300, days: 2, reservation: flood, name: "a.csv").text_at("id"),
        () => ask(bob, size: 150, days: 2, reservation: flood, name: "b.csv").text_at("id"),
        () => List.filled_by(3, _ => listed(ann)),
      ),
    )

    moments: List<Text> = [
      "{q} 500",
      "a.csv 300, {q} 200",
      "{q} 350, ? 150",
      "a.csv 300, ? 150, {q} 50",
    ]
    for list in lists { expect moments.has(list) }
    expect listed(ann) == moments[3]
  })
}
