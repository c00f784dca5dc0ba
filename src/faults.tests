// These run many times, with a crash, a power loss, a full disk or a failed sync at each write.
import server/scenarios { TestClient }
import ./samples { march }
import ./scenes { ask, extend, has_no_room, new_member, send, store, with_server }

with scenarios

fn keyed(member: TestClient, key: Str) -> TestClient { member.with_header("idempotency-key", key) }

test "whatever fails in an upload that needs room, guaranteed files stay and a retry works" {
  set_time_limit(120s)
  with_server(() => {
    ann = new_member("ann")
    (guaranteed, lingering) = (store(ann, size: 50, days: 9), store(ann, size: 50, days: 1))
    scenarios.move_clock(48h)
    (id, contents) = (ask(ann, size: 30, days: 1).text_at("id"), "n".repeat(30))

    reply = simulate(() => send(keyed(ann, "upload"), id, contents))
    if reply.end is :status(200) { expect ann.get("/files/{id}/content").body == contents }

    expect send(keyed(ann, "upload"), id, contents).status() == 200
    expect ann.get("/files/{id}/content").body == contents
    expect ann.get("/files/{guaranteed}/content").body == "x".repeat(50)
    expect ann.get("/files/{lingering}").status() == 404
    expect ann.get("/forecast?days=1").int_at("on_disk") == 80
  })
}

test "whatever fails, an offer that was made is kept, and a retry doesn't hold its room twice" {
  set_time_limit(120s)
  with_server(() => {
    ann = new_member("ann")
    reply = simulate(() => ask(keyed(ann, "offer"), size: 40, days: 1))
    if reply.end is :status(201) { expect has_no_room(ask(ann, size: 61, days: 1), 1) }

    expect ask(keyed(ann, "offer"), size: 40, days: 1).status() == 201
    expect ann.get("/forecast?days=1").int_at("days.0.guaranteed") == 40
  })
}

test "whatever fails, an extension that was granted is kept, and the file stays whole" {
  set_time_limit(120s)
  with_server(() => {
    ann = new_member("ann")
    id = store(ann, size: 60, days: 1)
    scenarios.move_clock(48h)

    reply = simulate(() => extend(ann, id, days: 5))
    if reply.end is :status(200) {
      expect ann.get("/files/{id}").text_at("guaranteed_through") == "{march(8)}"
    }

    expect extend(ann, id, days: 5).text_at("guaranteed_through") == "{march(8)}"
    expect ann.get("/files/{id}/content").body == "x".repeat(60)
    expect ann.get("/forecast?days=1").int_at("days.0.guaranteed") == 60
  })
}
