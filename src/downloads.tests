// What becomes of a download when its file goes, and when it's resumed.
import server/scenarios { move_clock, TestClient, wait }
import ./scenes { ask, log_in, new_member, raw_head, resize, send, store, with_server }

with scenarios

// This is far more than a connection can buffer.
const large_size = 4_000_000

// Begins a download on a connection of this name, and reads none of it.
fn stall(connection: Str, member: TestClient, id: Str) {
  _ = scenarios.write(connection, raw_head(member, "GET /files/{id}/content", size: 0), 0s)
  wait(100ms)
}

type Ending = whole | broken_off

// Reads the rest of a stalled download of a file that `store` made.
fn finish_reading(connection: Str) -> Ending {
  reply = scenarios.write_bytes_until(connection, [], 10s, _ => false)
  (head, rest) = reply.bytes().cut_bytes("\r\n\r\n")
  body = rest else panic("the download was answered")
  length =
    scenarios.header_in(head.utf8_lossy(), "content-length").to_int() else panic("it has one")
  expect head.starts_with("HTTP/1.1 20") and body.all(byte => byte == 'x')
  if body.size == length { return :whole }

  expect body.size < length and reply.is_closed()
  :broken_off
}

fn free_bytes() -> Int { scenarios.main_host().edit_disk(disk => disk.free_bytes) }

test "deleting a file breaks off its stalled download, and frees its bytes" {
  with_server(() => {
    (ann, bob) = (new_member("ann"), new_member("bob"))
    _ = resize(log_in("boss"), large_size)
    id = store(ann, large_size, days: 1)
    stall("bob", bob, id)

    free_before = free_bytes()
    expect ann.with_timeout(1s).delete("/files/{id}").status() == 204
    wait(4s)
    expect free_bytes() - free_before > large_size * 9 / 10
    expect finish_reading("bob") == :broken_off
  })
}

test "an upload that was offered a lingering file's room gets it from a stalled download" {
  with_server(() => {
    (ann, bob, cy) = (new_member("ann"), new_member("bob"), new_member("cy"))
    _ = resize(log_in("boss"), large_size)
    scenarios.main_host().edit_disk(disk => { disk.free_bytes = large_size * 3 / 2 })
    id = store(ann, large_size, days: 1)
    move_clock(48h)
    stall("bob", bob, id)

    offer = ask(cy, large_size, days: 5).text_at("id")
    expect send(cy.with_timeout(1m), offer, "n".repeat(large_size)).status() == 200
    expect finish_reading("bob") == :broken_off
    expect bob.get("/files/{id}/content").status() == 404
  })
}
