// Helpers for the scenes that work a connection themselves, as when a transfer has to stall.
import server/scenarios { Reply, TestClient }

// This is far more than a connection can buffer.
pub const large_size = 4_000_000

// The head of a request whose body has `size` bytes.
pub fn raw_head(member: TestClient, route: Str, size: Int) -> Text {
  headers = member.headers.map(((name, value)) => "{name}: {value}\r\n").join("")
  "{route} HTTP/1.1\r\nhost: 127.0.0.1\r\ncontent-length: {size}\r\n{headers}\r\n"
}

fn status_line(reply: Reply) -> Text { reply.bytes().cut('\r').0.utf8_lossy() }

// Sends the rest of a request, waits for a reply in JSON, and hangs up.
pub fn finish_request(connection: Str, rest: Str, timeout: Duration = 1m) -> Reply {
  reply = scenarios.write_bytes_until(connection, rest, timeout, got => got.bytes().contains("}"))
  scenarios.close(connection)
  reply
}

// Begins a download on a connection of this name, reads none of it, and waits for `pause`.
pub fn stall_download(connection: Str, member: TestClient, id: Str, pause: Duration = 100ms) {
  _ = scenarios.write(connection, raw_head(member, "GET /files/{id}/content", size: 0), 0s)
  scenarios.wait(pause)
}

// Begins an upload on a connection of this name, and holds back its last `unsent` bytes.
pub fn stall_upload(connection: Str, member: TestClient, id: Str, size: Int, unsent: Int = 1) {
  head = raw_head(member, "PUT /files/{id}/content", size)
  _ = scenarios.write(connection, head + "x".repeat(size - unsent), 1s)
}

// Ends an upload that has stalled one byte short, and returns the reply's status line.
pub fn send_last_byte(connection: Str) -> Text { status_line(finish_request(connection, "x")) }

// Returns the reply's status line. A chunked body doesn't declare its size.
pub fn send_large(member: TestClient, id: Str, is_chunked: Bool, size: Size = large_size) -> Text {
  var head = raw_head(member, "PUT /files/{id}/content", size), body = "n".repeat(size)
  if is_chunked {
    head = head.replace("content-length: {size}", "transfer-encoding: chunked")
    body = "{size.hex(1)}\r\n{body}\r\n0\r\n\r\n"
  }

  // A scene's connection gives up on a write that's blocked for long, so a long wait needs this.
  if head.contains("expect: 100-continue") {
    answer = scenarios.write_bytes_until(id, head, 10m, got => got.bytes().contains("\r\n\r\n"))
    if not answer.bytes().starts_with("HTTP/1.1 100") { return status_line(answer) }
    head = ""
  }

  status_line(finish_request(id, head + body, timeout: 10m))
}
