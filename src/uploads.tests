import tasks
import server/saved_state
import server/scenarios { move_clock, TestClient, wait }
import ./connections { finish_request, raw_head, send_large, send_last_byte, stall_upload }
import ./queue { Place }
import ./samples { noon_on, offered, stored }
import ./scenes { ask, log_in, new_member, resize, send, store, with_server }

with scenarios

test "an offer takes one upload, from its owner and of its size" {
  with_server(() => {
    ann = new_member("ann")
    id = ask(ann, size: 3, days: 3).text_at("id")
    expect send(new_member("bob"), id, "abc").status() == 404
    for body in ["", "ab", "abcd"] { expect send(ann, id, body).text_at("error") == "wrong_size" }

    for _ in 0..2 {
      expect send(ann.with_header("idempotency-key", "k"), id, "abc").status() == 200
    }

    expect send(ann, id, "xyz").text_at("error") == "already_uploaded"
    expect ann.get("/files/{id}/content").body == "abc"
  })
}

test "a later upload takes over from one that has stalled" {
  with_server(() => {
    ann = new_member("ann")
    id = ask(ann, size: 40, days: 3).text_at("id")
    (first, second) = tasks.all(
      () => send(ann.with_slow_body(40s), id, "a".repeat(40)),
      () => {
        wait(2s)
        send(ann, id, "b".repeat(40))
      },
    )

    expect first.text_at("error") == "abandoned" and second.status() == 200
    expect ann.get("/files/{id}/content").body == "b".repeat(40)
  })
}

test "an upload that's refused for its headers removes no file, and stops no other upload" {
  (header, value, status) =
    each(("content-encoding", "gzip", 415), ("idempotency-key", "used", 409))

  with_server(() => {
    ann = new_member("ann")
    old_id = store(ann, size: 100, days: 1)
    move_clock(48h)

    id = ask(ann.with_header("idempotency-key", "used"), size: 3, days: 1).text_at("id")
    mistaken = ann.with_header(header, value)
    expect send(mistaken, id, "abc").status() == status
    expect ann.get("/files/{old_id}").status() == 200

    (first, second) = tasks.all(
      () => send(ann.with_slow_body(9s), id, "abc"),
      () => {
        wait(1s)
        send(mistaken, id, "xyz")
      },
    )

    expect (first.status(), second.status()) == (200, status)
  })
}

// Sends an upload with these lines in place of its Content-Length.
fn send_framed(member: TestClient, id: Str, framing: Str, body: Str) -> Text {
  head = raw_head(member, "PUT /files/{id}/content", size: 0)
  request = head.replace("content-length: 0\r\n", framing) + body
  finish_request("framed", request).bytes().utf8_lossy()
}

fn is_wrong_size(reply: Str) -> Bool {
  reply.starts_with("HTTP/1.1 400") and reply.contains(`"error":"wrong_size"`)
}

test "an upload with no body leaves the one under way alone" {
  with_server(() => {
    ann = new_member("ann")
    id = ask(ann, size: 50, days: 1).text_at("id")
    stall_upload("upload", ann, id, size: 50)
    expect is_wrong_size(send_framed(ann, id, framing: "", body: ""))
    expect send_last_byte("upload") == "HTTP/1.1 200 OK"
  })
}

test "an upload with no body doesn't begin its offer, and a chunked one does" {
  with_server(() => {
    (ann, bob) = (new_member("ann"), new_member("bob"))
    old_id = store(bob, size: 100, days: 1)
    move_clock(48h)
    offer = ask(ann, size: 100, days: 1)
    id = offer.text_at("id")

    expect is_wrong_size(send_framed(ann, id, framing: "", body: ""))
    shown = ann.get("/files/{id}")
    expect shown.text_at("status") == "offered"
    expect shown.text_at("upload_by") == offer.text_at("upload_by")
    expect bob.get("/files/{old_id}").text_at("status") == "lingering"

    expect send_large(ann, id, is_chunked: true, size: 100) == "HTTP/1.1 200 OK"
    expect bob.get("/files/{old_id}").status() == 404
  })
}

const upload_headers: List<Text> = [
  "content-digest", "content-encoding", "content-range", "content-type", "idempotency-key",
  "if-match", "range", "tus-resumable", "upload-complete", "upload-draft-interop-version",
  "upload-incomplete", "upload-length", "upload-offset",
]

const upload_header_values: List<Text> = [
  "",
  "used",
  "two words",
  "0",
  "1",
  "?0",
  "?1",
  "gzip",
  "identity",
  "IDENTITY",
  "identity, gzip",
  "bytes 0-0/1",
  "text/csv",
  "multipart/mixed",
  "Multipart/Form-Data; boundary=x",
]

// The body is always right, so only the headers can be at fault.
test "whatever its headers, an upload either is stored or changes no file" {
  set_time_limit(120s)
  header = each(upload_headers)
  with_server(() => {
    boss = log_in("boss")
    _ = resize(boss, upload_header_values.size)
    for _ in upload_header_values { _ = store(boss, size: 1, days: 1) }
    move_clock(48h)
    _ = resize(boss.with_header("idempotency-key", "used"), upload_header_values.size)

    for value in upload_header_values {
      id = ask(boss, size: 1, days: 1).text_at("id")
      before = scenarios.stored_rows("files")
      status = send(boss.with_header(header, value), id, "x").status()
      is_unchanged = scenarios.stored_rows("files") == before
      expect (value, status, is_unchanged) == (value, status, status != 200)
    }
  })
}

// Ways to say how long a body is, each with what follows the head. Where that's a body, it's "x".
const framings: List<(Text, Text)> = [
  ("", ""),
  ("connection: close\r\n", ""),
  ("content-type: text/csv\r\n", ""),
  ("content-length:\r\n", ""),
  ("content-length: 0\r\n", ""),
  ("content-length: 00\r\n", ""),
  ("content-length: -1\r\n", ""),
  ("content-length: 2\r\n", ""),
  ("content-length: 99999999999999999999\r\n", ""),
  ("content-length: 1\r\n", "x"),
  ("content-length: 01\r\n", "x"),
  ("content-length: 1\r\ncontent-length: 0\r\n", "x"),
  ("transfer-encoding:\r\n", ""),
  ("transfer-encoding: identity\r\n", ""),
  ("transfer-encoding: chunked\r\n", "1\r\nx\r\n0\r\n\r\n"),
  ("transfer-encoding: gzip, chunked\r\n", "1\r\nx\r\n0\r\n\r\n"),
  ("transfer-encoding: chunked\r\ncontent-length: 0\r\n", "1\r\nx\r\n0\r\n\r\n"),
]

test "however its body is framed, an upload either is stored or changes no file" {
  (framing, body) = each(framings)
  has_begun = each(false, true)
  with_server(() => {
    boss = log_in("boss")
    _ = store(boss, size: 100, days: 1)
    move_clock(48h)
    id = ask(boss, size: 1, days: 1).text_at("id")
    if has_begun { stall_upload("upload", boss, id, size: 1) }

    before = scenarios.stored_rows("files")
    is_stored = send_framed(boss, id, framing, body).starts_with("HTTP/1.1 200")
    expect (scenarios.stored_rows("files") != before) == is_stored
  })
}

test "an upload that has begun has a day to finish" {
  with_server(() => {
    ann = new_member("ann")
    (delay, status) = each((23h, 200), (25h, 404))
    id = ask(ann, size: 3, days: 3).text_at("id")
    (reply, _) = tasks.all(
      () => send(ann.with_slow_body(3s), id, "abc"),
      () => {
        wait(1500ms)
        move_clock(delay)
      },
    )

    expect reply.status() == status
  })
}

test "a slow upload outlasts the usual time limit on a request" {
  with_server(() => {
    ann = new_member("ann")
    id = ask(ann, size: 90, days: 1).text_at("id")
    expect send(ann.with_timeout(10m).with_slow_body(3m), id, "x".repeat(90)).status() == 200
  })
}

// A scene tries only a few dozen orders. But the store makes one change at a time, so a race
// between uploads is just an order of their changes, and what follows tries every one.
type Progress = waiting | sending(File) | saved | refused(Int)
data Upload { id: Text, body: Text, progress: Progress = :waiting }

const noon = noon_on(10)

fn Upload.is_over(self) -> Bool { @progress is :saved | :refused(_) }

// Makes the upload's next change, which removes at most two files.
fn Upload.advance(edit self, edit state: State) {
  var tx = saved_state.fake_tx("ann", noon), after = copy state
  progress = @next_progress(edit after, tx) catch e {
    @progress = :refused(e.status)
    return
  }

  saved_state.run_rules(state, after, edit tx)
  expect tx.broken_rule is none
  @progress = progress
  state = after
}

fn Upload.next_progress(self, edit state: State, tx: Tx) -> Progress {
  if @progress is :sending(begun) {
    _ = finish(edit state, tx, @id, begun, attachments.fake_file(@body))
    return :saved
  }

  :sending(try_to_begin(edit state, tx, @id, max_removals: 2) else return :waiting)
}

// Calls `check` at the end of each order, and returns how many there were.
fn try_every_order(state: State, uploads: [Upload], check: fn(State, [Upload])) -> Int {
  if uploads.all(each => each.is_over()) {
    check(state, uploads)
    return 1
  }

  var orders = 0
  for i in 0..uploads.size {
    if uploads[i].is_over() { continue }
    var next_state = copy state, next_uploads = copy uploads[..]
    next_uploads[i].advance(edit next_state)
    orders += try_every_order(next_state, next_uploads, check)
  }

  orders
}

test "in every order, overlapping uploads take just the room that they need, and one copy is kept" {
  set_time_limit(120s)
  var start = State { capacity: 11 }
  start.files.put("guaranteed", stored(1, last_day: 10))
  for i in 0..10 { start.files.put("old {i}", stored(1, last_day: 9)) }

  start.count_download("old 0", time.date(noon))
  start.files.put("a", offered(3, last_day: 11))
  start.files.put("b", offered(5, last_day: 11))

  uploads = [("a", "111"), ("a", "222"), ("b", "33333")].map(((id, body)) => Upload { id, body })
  orders = try_every_order(start, uploads[..], (state, ended) => {
    expect state.files.all().keys() == ["a", "b", "guaranteed", "old 0", "old 9"]
    expect ended.filter(each => each.progress is :saved).map(each => copy each.id) == ["a", "b"]
    for Upload { id, body, progress } in ended {
      is_kept = state.files.get(id)?.stage is some(:stored(contents))
        and contents.sha256 == attachments.fake_file(body).sha256
      expect progress == if is_kept { :saved } else { :refused(409) }
    }
  })

  expect orders > 1_000
}

test "an upload that begins by its deadline goes ahead, however long making its room takes" {
  (wait_to_begin, time_per_change) = (each(0s, 30m, 1h - 1ms), each(1ms, 1m, 59m))
  batch_count = each(1, 2, 20)
  var state = State { capacity: batch_count }
  for i in 0..batch_count { state.files.put("old {i}", stored(1, last_day: 9)) }

  state.files.put("a", offered(batch_count, last_day: 11))
  for batch in 1..=batch_count {
    tx = saved_state.fake_tx("ann", noon + wait_to_begin + time_per_change * (batch - 1))
    begun = try_to_begin(edit state, tx, "a", max_removals: 1)
    expect (begun is not none) == (batch == batch_count)
  }
}

test "an offer whose upload stops while making room lapses in an hour, or as its guarantee ends" {
  midnight = noon + 12h
  (now, deadline) = each((noon, noon + 1h), (midnight - 1m, midnight))
  var state = State { capacity: 2 }
  for id in ["old 1", "old 2"] { state.files.put(id, stored(1, last_day: 9)) }

  state.files.put("a", File { ..offered(2, last_day: 10), stage: :offered(now + 1s) })
  expect try_to_begin(edit state, saved_state.fake_tx("ann", now), "a", max_removals: 1) is none
  expect state.files.get("a")?.stage == some(:offered(deadline))
}

// How the files in a long queue have been downloaded, in the order that their guarantees ended.
type Popularity = none_at_all | all_once | uneven | first_half | last_half | nearly_all | long_ago

fn Popularity.downloads(self, i: Int, count: Int) -> Int {
  match self {
    :none_at_all => 0
    :all_once | :long_ago => 1
    :uneven => i * 7 % 5
    :first_half => if i < count / 2 { 1 } else { 0 }
    :last_half => if i < count / 2 { 0 } else { 1 }
    :nearly_all => if i % 100 == 99 { 0 } else { 1 }
  }
}

// Replaces the only file with `count` lingering ones that share its contents, and adds an offer of
// nine tenths of their room, under the id "wanted".
fn fill_queue(edit state: State, now: Moment, count: Size, popularity: Popularity) {
  (today, long_ago) = (time.date(now), time.date(now - 24h * 8))
  [(only_id, only)] = state.files.all().to_list() else panic("there's one file")
  state.files.remove(only_id)
  for i in 0..count {
    id = i.zero_pad(9)
    state.files.put(id, File { ..only, size: 1 + i % 4, guaranteed_through: long_ago })
    for _ in 0..popularity.downloads(i, count) {
      state.count_download(id, if popularity == :long_ago { long_ago } else { today })
    }
  }

  offer = offered(state.capacity * 9 / 10, last_day: today.day)
  state.files.put("wanted", File { ..offer, owner: "", stage: Stage.new_offer(now, today) })
}

fn queue_now() -> List<Place> {
  lingering.removal_queue(database.state(), time.date(Clock.now()))
}

// A test counts CPU time in calls and loop passes, so it's the same on every machine. In batches of
// 2, these queues take as many changes as 250,000 and 2,000,000 files would.
test "however a queue was downloaded, making room takes a fixed time a file, in the order shown" {
  set_time_limit(120s)
  (popularity, count) = (each(Popularity.all), each(500, 4_000))
  with_server(() => {
    boss = log_in("boss")
    _ = resize(boss, count * 10 / 4)
    _ = store(boss, size: 1, days: 1)
    scenarios.kill()
    move_clock(48h)

    scenarios.main_host().run_function(() => with saved_state.Store = database.open() {
      nobody = rules.no_caller()
      database.change(nobody, (state, tx) => fill_queue(edit state, tx.now, count, popularity))
      shown = queue_now()

      limits = tasks.Limits { cpu: :total(250us * count) }
      begun = tasks.isolated(limits, () => begin_upload(nobody, "wanted", first_batch: 2))
      spared = shown.filter(place => place.headroom >= begun.size)
      expect queue_now().map(place => copy place.id) == spared.map(place => copy place.id)
    })
  })
}
