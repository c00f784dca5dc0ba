// Tests of the whole server, which find each route by themselves.
import json
import server/access_test { Customer }
import server/request_search
import server/scenarios
import ./scenes { ask, extend, log_in, new_member, reserve, resize, send, store, with_server }

with scenarios

// Creates one member, and sends the requests that the tests below couldn't make up.
fn set_up_customer(name: Str) -> Customer {
  password = "{name} password"
  change = json.object().put("old_password", password).put("new_password", password).finish()
  _ = new_member(name).post("/password", change)

  (boss, owner, spare) = (log_in("boss"), log_in(name), log_in(name))

  // The generated requests that came before this may have taken all the room.
  _ = resize(boss, boss.get("/forecast?days=1").int_at("capacity") + 50)
  flood = reserve(boss, 10, 1, 5).text_at("id")
  _ = ask(owner, size: 5, days: 2, reservation: flood)
  id = ask(owner, size: name.size, days: 1).text_at("id")
  _ = send(owner, id, name)
  _ = owner.get("/files/{id}/content")
  _ = extend(owner, id, days: 2, reservation: flood)

  // Make a lingering file in the past, since moving forward would end the other member's offer.
  scenarios.move_clock(-48h)
  _ = store(owner, size: 5, days: 1)
  scenarios.move_clock(48h)

  Customer {
    people: [owner],
    staff: [boss],
    staff_only: ["/members/*", "/capacity", "POST DELETE /reservations/*"],
    leavers: [(spare, spare.new_request("POST", "/logout", ""))],
  }
}

test "each route keeps members apart" {
  set_time_limit(5m)
  access_test.run(with_server, set_up_customer, [
    :shared_input("POST /files", "reservation"),
    :shared_input("POST /files/:id/extend", "reservation"),
    :shared_input("GET /files/:id/content", "id"),
    :shared_table("downloads"),
    :shared_reply("GET /forecast"),
    :shared_reply("GET /reservations"),
    // These two count everyone's files. privacy.tests checks that they give nothing else away.
    :shared_reply("GET /holders"),
    :shared_reply("GET /next-to-go"),
  ])
}

test "no sequence of requests breaks a rule" (seed: request_search.Seed) {
  set_time_limit(5m)
  request_search.run(with_server, seed, set_up_customer)
}
