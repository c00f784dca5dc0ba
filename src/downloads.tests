// Who can download a file, what becomes of a download when its file goes, and which ones count.
import server/scenarios { Reply, anonymous, move_clock, TestClient, wait }
import ./connections { large_size, stall_download }
import ./scenes {
  ask, extend, free_bytes, log_in, new_member, resize, resuming, send, set_free_bytes, store,
  with_server,
}

with scenarios

test "any member who has its id can download a file, until its owner deletes it" {
  with_server(() => {
    (ann, bob) = (new_member("ann"), new_member("bob"))
    id = ask(ann, size: 11, days: 3).text_at("id")
    expect bob.get("/files/{id}/content").status() == 404
    expect send(ann, id, "north,12345").text_at("status") == "guaranteed"

    scenarios.power_loss()
    scenarios.start([])
    got = bob.get("/files/{id}/content")
    expect got.body == "north,12345" and got.header("content-disposition").contains("ann.csv")
    expect anonymous().get("/files/{id}/content").status() == 401
    expect scenarios.count_files_containing("north,12345") == 1

    expect ann.delete("/files/{id}").status() == 204
    expect bob.get("/files/{id}/content").status() == 404
    expect scenarios.becomes_true(10s, () => scenarios.count_files_containing("north,12345") == 0)
  })
}

test "a file can be downloaded while the disk is full" {
  with_server(() => {
    ann = new_member("ann")
    id = store(ann, size: 5, days: 3)
    scenarios.set_disk_fault(:full)
    expect ann.get("/files/{id}/content").body == "xxxxx"
  })
}

test "no name keeps a file from being downloaded" {
  with_server(() => {
    ann = new_member("ann")
    for name in ["a\r\nset-cookie: x", `"; q=`, "../../etc", " ", "売".repeat(85)] {
      id = store(ann, size: 1, days: 1, name: name)
      expect ann.get("/files/{id}/content").body == "x"
    }
  })
}

type Ending = whole | broken_off

// Reads the rest of a stalled download of a file that `store` made.
fn finish_reading(connection: Str) -> Ending {
  reply = scenarios.write_bytes_until(connection, [], 10s, _ => false)
  if reply.end is :truncated { return :broken_off }  // The connection was reset.

  (head, body) = reply.bytes().cut_bytes("\r\n\r\n")
  length =
    scenarios.header_in(head.utf8_lossy(), "content-length").to_int() else panic("it has one")
  expect head.starts_with("HTTP/1.1 20") and body == "x".repeat(length).bytes
  :whole
}

test "deleting a file breaks off its stalled download, and frees its bytes" {
  with_server(() => {
    (ann, bob) = (new_member("ann"), new_member("bob"))
    _ = resize(log_in("boss"), large_size)
    id = store(ann, large_size, days: 1)
    stall_download("bob", bob, id)

    free_before = free_bytes()
    expect ann.with_timeout(1s).delete("/files/{id}").status() == 204
    wait(4s)
    expect free_bytes() - free_before > large_size * 9 / 10
    expect finish_reading("bob") == :broken_off
  })
}

test "an upload that was offered a lingering file's room gets it from a stalled download" {
  with_server(() => {
    (ann, bob, cy) = (new_member("ann"), new_member("bob"), new_member("cy"))
    _ = resize(log_in("boss"), large_size)
    set_free_bytes(large_size * 3 / 2)
    id = store(ann, large_size, days: 1)
    move_clock(48h)
    stall_download("bob", bob, id)

    offer = ask(cy, large_size, days: 5).text_at("id")
    expect send(cy.with_timeout(1m), offer, "n".repeat(large_size)).status() == 200
    expect finish_reading("bob") == :broken_off
    expect bob.get("/files/{id}/content").status() == 404
  })
}

type Removal = deletion | upload | lower_capacity

// Removes the file that's first in the queue, on a disk that's at its capacity.
fn remove(owner: TestClient, boss: TestClient, id: Str, removal: Removal) {
  match removal {
    :deletion => expect owner.delete("/files/{id}").status() == 204
    :upload => _ = store(boss, size: 1, days: 1)
    :lower_capacity => {
      capacity = boss.get("/forecast?days=1").int_at("capacity")
      expect resize(boss, capacity - 1).status() == 200
    }
  }
}

test "however a file goes, each download of it ends in 5 s, and no other download does" {
  set_time_limit(120s)
  removal = each(Removal.all)
  with_server(() => {
    (boss, ann) = (log_in("boss"), new_member("ann"))
    _ = resize(boss, 2 * large_size)
    (going, staying) = (store(ann, large_size, days: 1), store(ann, large_size, days: 1))
    move_clock(48h)

    // The first has fewer downloads, so it's the first to go.
    for _ in 0..2 { _ = ann.get("/files/{staying}/content") }
    for id in [going, staying] {
      tag = ann.get("/files/{id}/content").header("etag")
      stall_download("0 {id}", ann, id)
      stall_download("1 {id}", boss.with_header("if-match", tag), id)
      stall_download(
        "2 {id}",
        boss.with_header("if-range", tag).with_header("range", "bytes=9-"),
        id,
      )
    }

    free_before = free_bytes()
    remove(ann, boss, going, removal)
    wait(4s)
    expect free_bytes() - free_before > large_size * 9 / 10
    for i in 0..3 { expect finish_reading("{i} {going}") == :broken_off }
    for i in 0..3 { expect finish_reading("{i} {staying}") == :whole }
  })
}

test "a download outlasts its file's guarantee, and an upload that doesn't need its room" {
  with_server(() => {
    (ann, bob, cy) = (new_member("ann"), new_member("bob"), new_member("cy"))
    _ = resize(log_in("boss"), 3 * large_size)
    id = store(ann, large_size, days: 1)
    move_clock(38h + 59m + 45s)
    stall_download("bob", bob, id)
    expect ann.get("/files/{id}").text_at("status") == "guaranteed"

    wait(20s)
    _ = store(cy, large_size, days: 1)
    wait(10s)
    expect finish_reading("bob") == :whole
    expect ann.get("/files/{id}").text_at("status") == "lingering"
  })
}

test "a download outlasts 100 more logins, but not its own session" {
  with_server(() => {
    _ = resize(log_in("boss"), large_size)
    (ann, leaver) = (new_member("ann"), log_in("ann"))
    id = store(ann, large_size, days: 1)
    stall_download("ann", ann, id)
    stall_download("leaver", leaver, id)

    expect leaver.post("/logout", "").status() == 204
    for _ in 0..100 { _ = log_in("ann") }
    wait(31s)  // Sessions are looked at again every 30 s.
    expect finish_reading("ann") == :whole
    expect finish_reading("leaver") == :broken_off
  })
}

test "a download goes on while its file is extended" {
  with_server(() => {
    (ann, bob) = (new_member("ann"), new_member("bob"))
    _ = resize(log_in("boss"), large_size)
    id = store(ann, large_size, days: 1)
    stall_download("bob", bob, id)

    expect extend(ann, id, days: 5).int_at("recent_downloads") == 1
    wait(10s)
    expect finish_reading("bob") == :whole
  })
}

fn recent_downloads(owner: TestClient, id: Str) -> Int {
  owner.get("/files/{id}").int_at("recent_downloads")
}

// Whether a download that got this reply should count.
fn has_first_byte(reply: Reply) -> Bool {
  reply.status() == 200
    or reply.status() == 206 and reply.header("content-range").starts_with("bytes 0-")
}

test "each download counts once, even if it's resumed or they come together" {
  with_server(() => {
    (ann, bob) = (new_member("ann"), new_member("bob"))
    id = store(ann, size: 5, days: 3)
    path = "/files/{id}/content"
    replies = simulate(only: [], () => tasks.map_index(3, _ => bob.get(path)))

    resuming =
      bob.with_header("if-range", replies[0].header("etag")).with_header("range", "bytes=3-")
    expect resuming.get(path).body == "xx"
    expect bob.call("HEAD", path, "").status() == 405  // A route that writes takes no HEAD.
    expect recent_downloads(ann, id) == 3
  })
}

test "a download counts only if the file is sent, and it isn't being resumed" {
  with_server(() => {
    ann = new_member("ann")
    id = store(ann, size: 5, days: 3)
    path = "/files/{id}/content"
    tag = ann.get(path).header("etag")
    (long_ago, far_off) = ("Mon, 01 Jan 2001 00:00:00 GMT", "Fri, 01 Jan 2100 00:00:00 GMT")

    // Each case has the request's headers, the reply's status, and what it adds to the count.
    cases: List<(List<(Text, Text)>, Int, Int)> = [
      ([], 200, 1),
      ([("if-none-match", tag)], 304, 0),
      ([("if-none-match", "W/{tag}")], 304, 0),
      ([("if-none-match", "*")], 304, 0),
      ([("if-none-match", `"other"`)], 200, 1),
      ([("if-match", tag)], 200, 1),
      ([("if-match", "*")], 200, 1),
      ([("if-match", `"other"`)], 412, 0),
      ([("if-match", tag), ("if-none-match", tag)], 304, 0),
      ([("if-modified-since", far_off)], 200, 1),
      ([("if-unmodified-since", long_ago)], 200, 1),
      ([("range", "bytes=3-")], 200, 1),
      ([("range", "bytes=9-")], 200, 1),
      ([("range", "bytes=3-"), ("if-range", tag)], 206, 0),
      ([("range", "bytes=9-"), ("if-range", tag)], 416, 0),
      ([("range", "bytes=0-"), ("if-match", tag)], 206, 1),
      ([("range", "bytes=3-"), ("if-match", tag)], 206, 0),
      ([("range", "bytes=3-"), ("if-match", "*")], 200, 1),
      ([("range", "bytes=3-"), ("if-range", `"other"`)], 200, 1),
    ]

    var count = 1
    for (headers, status, added) in cases {
      var client = copy ann
      for (name, value) in headers { client = client.with_header(name, value) }
      got = client.get(path).status()
      count += added
      wait(1s)  // A count may be saved after the reply.
      shown = recent_downloads(ann, id)
      expect (headers, got, shown) == (headers, status, count)
    }
  })
}

test "whatever its headers and however it ends, a download counts just if it has the first byte" {
  set_time_limit(120s)
  with_server(() => {
    ann = new_member("ann")
    _ = resize(log_in("boss"), 1_000_001)
    (id, neighbor) = (store(ann, size: 1_000_000, days: 3), store(ann, size: 1, days: 3))
    path = "/files/{id}/content"
    tags: List<Text> = [
      ann.get(path).header("etag"),
      ann.get("/files/{neighbor}/content").header("etag"),
      `"other"`,
    ]

    var clients: List<TestClient> = [
      ann,
      ann.with_header("range", "bytes=9-"),
      ann.with_header("range", "bytes=0-"),
    ]
    for name in ["if-match", "if-none-match", "if-range"] {
      clients += clients.flat_map(client => tags.map(tag => client.with_header(name, tag)))
    }

    var count = 1
    for client in clients {
      // Each downloads twice, and hangs up on the second.
      if has_first_byte(client.get(path)) { count += 2 }
      stall_download("broken", client, id, pause: 1s)
      scenarios.close("broken")

      wait(1s)  // A count may be saved after the reply.
      shown = recent_downloads(ann, id)
      expect (client.headers, shown) == (client.headers, count)
    }
  })
}

test "a download counts while it's still being sent" {
  with_server(() => {
    ann = new_member("ann")
    _ = resize(log_in("boss"), 1_000_000)
    id = store(ann, size: 1_000_000, days: 3)
    stall_download("stalled", ann, id, pause: 1s)
    expect recent_downloads(ann, id) == 1
  })
}

test "a download with a precondition counts even if it's broken off and then resumed" {
  with_server(() => {
    ann = new_member("ann")
    _ = resize(log_in("boss"), 1_000_000)
    id = store(ann, size: 1_000_000, days: 3)
    path = "/files/{id}/content"
    tag = ann.with_header("if-none-match", "*").get(path).header("etag")

    stall_download("broken", ann.with_header("if-match", tag), id, pause: 1s)
    scenarios.close("broken")
    expect ann.with_header("if-range", tag).with_header("range", "bytes=9-").get(path).status()
      == 206
    wait(1s)
    expect recent_downloads(ann, id) == 1
  })
}

// No two stretches of it are alike.
fn hundred_bytes() -> Text { List.filled_by(50, i => i.zero_pad(2)).join("") }

// A scene loses what a broken connection had buffered, so slow/paused_download.sh joins the parts.
test "a download that isn't read for 90 s is broken off, and resumes without counting again" {
  with_server(() => {
    (ann, bob) = (new_member("ann"), new_member("bob"))
    _ = resize(log_in("boss"), large_size)
    id = store(ann, large_size, days: 1)
    stall_download("bob", bob, id)
    wait(90s)
    expect finish_reading("bob") == :broken_off

    path = "/files/{id}/content"
    rest = resuming(bob, path).with_header("range", "bytes=1000-").get(path)
    expect rest.status() == 206 and rest.body == "x".repeat(large_size - 1_000)
    expect recent_downloads(ann, id) == 1
  })
}

test "a range counts only from the first byte" {
  with_server(() => {
    (ann, bob, contents) = (new_member("ann"), new_member("bob"), hundred_bytes())
    _ = resize(log_in("boss"), 1_000)
    id = store(ann, size: 100, days: 1, contents: contents)
    path = "/files/{id}/content"

    // Each case has the range, the first byte that's sent, and the count afterward.
    cases: List<(Text, Size?, Int)> = [
      ("50-", 50, 0),
      ("-10", 90, 0),
      ("100-", none, 0),
      ("0-", 0, 1),
      ("-500", 0, 2),
    ]
    for (range, first, count) in cases {
      reply = resuming(bob, path).with_header("range", "bytes={range}").get(path)
      if first is some(at) {
        expect reply.status() == 206 and reply.body == contents[at..]
        expect reply.header("content-range") == "bytes {at}-99/100"
      } else {
        expect reply.status() == 416
      }

      expect (range, recent_downloads(ann, id)) == (range, count)
    }

    whole = bob.with_header("range", "bytes=50-").with_header("if-range", `"other"`).get(path)
    expect whole.status() == 200 and whole.body == contents and recent_downloads(ann, id) == 3
  })
}

test "a whole file counts when it's fetched as a range with If-Range" {
  with_server(() => {
    ann = new_member("ann")
    id = store(ann, size: 100, days: 1)
    path = "/files/{id}/content"
    ranged =
      ann.with_header("if-range", ann.get(path).header("etag")).with_header("range", "bytes=0-")
    expect ranged.get(path).status() == 206
    wait(1s)
    expect recent_downloads(ann, id) == 2
  })
}

// Every pair of ends that's near one of the file's, and some ranges that are oddly spelled.
fn many_ranges() -> List<Text> {
  ends: List<Text> = ["", "0", "00", "1", "99", "100", "101", "9".repeat(30)]
  odd: List<Text> = [
    "", "bytes", "lines=0-", "BYTES=5-", "bytes= 0-5", "bytes=0-1,5-6", "bytes=200-,0-",
    "bytes=5-,",
  ]
  ends.flat_map(first => ends.map(last => "bytes={first}-{last}")) + odd
}

test "any range gets the bytes that its reply names, or without If-Range the whole file" {
  with_server(() => {
    (ann, contents) = (new_member("ann"), hundred_bytes())
    id = store(ann, size: 100, days: 1, contents: contents)
    path = "/files/{id}/content"
    tag = ann.get(path).header("etag")

    var count = 1
    for range in many_ranges() {
      asking = ann.with_header("range", range)
      (plain, guarded) = (asking.get(path), asking.with_header("if-range", tag).get(path))
      expect (range, plain.status(), plain.body) == (range, 200, contents)
      match guarded.status() {
        200 => expect guarded.body == contents
        206 => {
          span = guarded.header("content-range")
          first = span.trim_prefix("bytes ").cut('-').0.to_int() else panic("it's a number")
          end = first + guarded.body.size
          expect span == "bytes {first}-{end - 1}/100" and guarded.body == contents[first..end]
        }
        else => expect guarded.status() == 416
      }

      count += if has_first_byte(guarded) { 2 } else { 1 }
      expect (range, recent_downloads(ann, id)) == (range, count)
    }
  })
}

test "a download from the first byte counts while it's running, and a crash doesn't undo that" {
  with_server(() => {
    ann = new_member("ann")
    _ = resize(log_in("boss"), large_size)
    id = store(ann, large_size, days: 1)
    ranged = ann.with_header("range", "bytes=0-")
    stall_download("plain", ranged, id)
    stall_download(
      "guarded",
      ranged.with_header("if-range", ann.get("/files/{id}/content").header("etag")),
      id,
    )

    scenarios.kill()
    scenarios.start([])
    expect recent_downloads(ann, id) == 3
  })
}

type Damage = lost | cut_short | forbidden

test "a stored file that can't be read is a server error, and doesn't count" {
  damage = each(Damage.all)
  with_server(() => {
    ann = new_member("ann")
    id = store(ann, size: 11, days: 1, contents: "north,12345")
    ranged = resuming(ann, "/files/{id}/content").with_header("range", "bytes=0-0")
    expect ann.get("/files/{id}/content").status() == 200
    scenarios.main_host().edit_disk(disk => {
      path = disk.files.keys().first_where(each => disk.files[each].contains("north,12345"))
        else panic("it's on the disk")
      match damage {
        :lost => _ = disk.files.swap_remove(path)
        :cut_short => _ = disk.files[path].pop()
        :forbidden => disk.denied.push(path)
      }
    })

    for client in [ann, ranged] { expect client.get("/files/{id}/content").status() == 503 }

    expect recent_downloads(ann, id) == 1
  })
}

test "downloads that race their file's deletion get the file or 404" {
  head_start = each(0ms, 2ms, 4ms, 8ms)
  with_server(() => {
    (ann, bob) = (new_member("ann"), new_member("bob"))
    id = store(ann, size: 100, days: 1)
    (replies, deleted) = simulate(
      only: [],
      () => tasks.all(
        () => tasks.map_index(12, _ => bob.get("/files/{id}/content")),
        () => {
          wait(head_start)
          ann.delete("/files/{id}")
        },
      ),
    )

    expect deleted.status() == 204
    for reply in replies {
      expect reply.status() == 404 or reply.body == "x".repeat(100)
    }
  })
}

test "whatever removes its file and whenever, a download gets its usual answer or 404" {
  set_time_limit(120s)
  removal = each(Removal.all)
  with_server(() => {
    boss = log_in("boss")
    id = store(boss, size: 100, days: 1)
    path = "/files/{id}/content"
    tag = boss.get(path).header("etag")
    clients = [
      boss,
      boss.with_header("if-range", tag).with_header("range", "bytes=9-"),
      boss.with_header("if-match", tag),
      boss.with_header("if-none-match", tag),
    ]

    usual = clients.map(client => client.get(path))
    move_clock(48h)

    // One of each kind begins every 2 ms while the file is being removed.
    (replies, _) = simulate(
      only: [],
      () => tasks.all(
        () => tasks.map_index(48, i => {
          wait(2ms * (i / 4))
          clients[i % 4].get(path)
        }),
        () => remove(boss, boss, id, removal),
      ),
    )

    for client in clients { expect client.get(path).status() == 404 }
    for i, reply in replies {
      expect reply.status() == 404
        or (reply.end, reply.body) == (usual[i % 4].end, usual[i % 4].body)
    }
  })
}
