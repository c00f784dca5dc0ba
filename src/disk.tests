// Uploads to a disk that has little more room than the capacity.
import server/scenarios { move_clock, TestClient }
import ./connections { large_size, send_large, stall_download, stall_upload }
import ./scenes { ask, log_in, new_member, resize, send, set_free_bytes, store, with_server }

with scenarios

// A file of `large_size` fills the capacity, and the disk has room for one and a half.
fn with_small_disk(scene: fn(TestClient, Text)) {
  with_server(() => {
    ann = new_member("ann")
    _ = resize(log_in("boss"), large_size)
    set_free_bytes(large_size * 3 / 2)
    scene(ann, ask(ann, large_size, days: 1).text_at("id"))
  })
}

// The ways in which bytes stop counting against the capacity before they've left the disk.
type Leftover = lingering_file | deleted_file | earlier_attempt | declined_attempt

test "an offered upload fits on a disk that holds the capacity, whatever has just made way" {
  set_time_limit(120s)
  (leftover, is_chunked) = (each(Leftover.all), each(false, true))
  with_small_disk((ann, first) => {
    if leftover is :lingering_file | :deleted_file {
      expect send(ann, first, "x".repeat(large_size)).status() == 200
    } else {
      stall_upload("stalled", ann, first, large_size)
    }

    match leftover {
      :lingering_file => move_clock(48h)
      :deleted_file | :declined_attempt => expect ann.delete("/files/{first}").status() == 204
      :earlier_attempt => {}
    }

    id = if leftover == :earlier_attempt { first } else { ask(ann, large_size, 1).text_at("id") }
    expect send_large(ann, id, is_chunked) == "HTTP/1.1 200 OK"
    expect ann.get("/files/{id}/content").body == "n".repeat(large_size)
  })
}

test "an upload also waits if what's left on the disk only crowds the store" {
  with_small_disk((ann, id) => {
    stall_upload("stalled", ann, id, large_size, unsent: 2_500_000)
    expect send_large(ann, id, is_chunked: false) == "HTTP/1.1 200 OK"
  })
}

// Stores a file, begins a download of it that's never read, and deletes it.
fn leave_on_disk(member: TestClient, size: Int) {
  id = store(member, size, days: 1)
  stall_download("stalled", member, id, pause: 10ms)
  expect member.delete("/files/{id}").status() == 204
}

test "two uploads that each fit beside a removed file's bytes don't run out of room together" {
  with_small_disk((ann, first) => {
    _ = ann.delete("/files/{first}")
    leave_on_disk(ann, size: 2_400_000)
    offers = List.filled_by(2, _ => ask(ann, size: 2_000_000, days: 1).text_at("id"))
    replies = tasks.map(offers, id => send(ann, id, "n".repeat(2_000_000)))
    expect replies.map(reply => reply.status()) == [200, 200]
  })
}

test "a chunked upload waits too, if a removed file's bytes only crowd the store" {
  with_small_disk((ann, first) => {
    _ = ann.delete("/files/{first}")
    leave_on_disk(ann, size: 1_800_000)
    id = ask(ann, large_size, days: 1).text_at("id")
    expect send_large(ann, id, is_chunked: true) == "HTTP/1.1 200 OK"
  })
}

test "uploads that fill the capacity all fit, however much a removed file has left on the disk" {
  set_time_limit(120s)
  (left, upload_count, is_chunked) =
    (each(1..=8) * large_size / 8, each(1, 2, 4), each(false, true))
  with_small_disk((ann, first) => {
    _ = ann.delete("/files/{first}")
    leave_on_disk(ann, left)
    size = large_size / upload_count
    offers = List.filled_by(upload_count, _ => ask(ann, size, days: 1).text_at("id"))
    statuses = tasks.map(offers, id => send_large(ann, id, is_chunked, size))
    for status in statuses { expect status == "HTTP/1.1 200 OK" }
  })
}

test "an upload waits for as long as removed files are being freed, whoever's they were" {
  set_time_limit(120s)
  (is_own, is_chunked) = (each(false, true), each(false, true))
  with_server(() => {
    (boss, ann) = (log_in("boss"), new_member("ann"))
    _ = resize(boss, large_size)
    for _ in 0..800 {
      _ = store(if is_own { ann } else { boss }, large_size / 800, days: 1)
    }

    move_clock(48h)

    // Most of this is kept back for the store, which has grown.
    set_free_bytes(large_size * 7 / 8)
    id = ask(ann, large_size, days: 1).text_at("id")
    scenarios.set_disk_fault(:slow(3s))
    expect send_large(ann.with_header("expect", "100-continue"), id, is_chunked)
      == "HTTP/1.1 200 OK"
  })
}

test "an upload that the disk really has no room for gets 507, and can be sent again" {
  set_time_limit(120s)

  // The store needs some free space too.
  (free_bytes, is_chunked) = (each(large_size / 2, large_size), each(false, true))
  with_small_disk((ann, id) => {
    set_free_bytes(free_bytes)
    expect send_large(ann, id, is_chunked) == "HTTP/1.1 507 Insufficient Storage"
    set_free_bytes(large_size * 3 / 2)
    expect send_large(ann, id, is_chunked) == "HTTP/1.1 200 OK"
  })
}
