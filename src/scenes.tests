// Helpers for the tests that run the real server on a simulated network, disk and clock. Each
// scene begins on 2027-03-01, just after 09:00 UTC.
import json
import server/scenarios { Reply, TestClient, anonymous, as_user }
import ./main
import ./samples { march }

// The server's capacity has never been set.
pub fn with_new_server(scene: fn()) {
  scenarios.run(main.main, settings: ["ADMIN_NAME=boss", "ADMIN_PASSWORD=boss password"], scene)
}

// The server's capacity is 100 bytes.
pub fn with_server(scene: fn()) {
  with_new_server(() => {
    expect resize(log_in("boss"), 100).status() == 200
    scene()
  })
}

// The capacity is 1,000, and the scene is given the administrator, Ann and Bob.
pub fn with_members(scene: fn(TestClient, TestClient, TestClient)) {
  with_server(() => {
    boss = log_in("boss")
    expect resize(boss, 1_000).status() == 200
    scene(boss, new_member("ann"), new_member("bob"))
  })
}

pub fn resize(admin: TestClient, bytes: Int) -> Reply {
  admin.put("/capacity", json.object().put("bytes", bytes).finish())
}

pub fn login_of(name: Str) -> Text {
  json.object().put("name", name).put("password", "{name} password").finish()
}

pub fn log_in(name: Str) -> TestClient {
  as_user(name).with_login(anonymous().post("/login", login_of(name)))
}

pub fn new_member(name: Str) -> TestClient {
  expect log_in("boss").post("/members", login_of(name)).status() == 201
  log_in(name)
}

// `first` and `last` are days of March.
pub fn reserve(admin: TestClient, bytes: Int, first: Int, last: Int) -> Reply {
  body = json.object()
    .put("name", "quarter's end")
    .put("bytes", bytes)
    .put("first_day", march(first))
    .put("last_day", march(last))
  admin.post("/reservations", body.finish())
}

pub fn has_no_room(reply: Reply, day: Int) -> Bool {
  reply.status() == 409 and reply.text_at("first_unfit_day") == "{march(day)}"
}

// Unless it's given a name, the file is named for the member, as in ann.csv.
pub fn ask(
  member: TestClient,
  size: Int,
  days: Int,
  reservation: Str? = none,
  name: Text? = none,
) -> Reply {
  var body =
    json.object().put("name", name else "{member.name}.csv").put("size", size).put("days", days)
  if reservation is some(id) { body = body.put("reservation", id) }
  member.post("/files", body.finish())
}

pub fn send(member: TestClient, id: Str, contents: Str) -> Reply {
  member.call_with_bytes("PUT", "/files/{id}/content", contents)
}

// Uploads a file, and returns its id. Unless it's given contents, each of its bytes is an x.
pub fn store(
  member: TestClient,
  size: Int,
  days: Int,
  reservation: Str? = none,
  name: Text? = none,
  contents: Text? = none,
) -> Text {
  id = ask(member, size, days, reservation, name).text_at("id")
  expect send(member, id, contents else "x".repeat(size)).status() == 200
  id
}

pub fn extend(member: TestClient, id: Str, days: Int, reservation: Str? = none) -> Reply {
  var body = json.object().put("days", days)
  if reservation is some(flood) { body = body.put("reservation", flood) }
  member.post("/files/{id}/extend", body.finish())
}

// Sends the file's ETag in If-Range, having got it as README.md does.
pub fn resuming(member: TestClient, path: Str) -> TestClient {
  member.with_header("if-range", member.with_header("if-none-match", "*").get(path).header("etag"))
}

pub fn free_bytes() -> Int { scenarios.main_host().edit_disk(disk => disk.free_bytes) }

pub fn set_free_bytes(bytes: Int) {
  scenarios.main_host().edit_disk(disk => { disk.free_bytes = bytes })
}
