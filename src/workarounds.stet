// What uploads and downloads need to know, and the server library has no direct way to ask. Each of
// these leans on how the library behaves, so look at them again when it's upgraded.
import error
import tasks
import server/attachments
import server/http { ConditionalResult, Request, SignedIn }
import server/rules
import ./state { database }

// Sends the first reply again if this request repeats one, and fails if its idempotency key is
// malformed or was used for another. `attachments.receive` looks at the key before it asks for the
// file's owner, so this fails on purpose at that point, before any of the body is read.
pub fn answer_if_repeat(
  caller: SignedIn<Text>,
  edit out: http.Stream,
  request: Request,
  size: Int,
) -> Bool {
  attachments.receive(
    request,
    rules.caller(caller),
    database.upload_folder(),
    size,
    edit out,
    database,
    (_, _) => fail error.conflict(code: "not_a_repeat"),
    (_, _, _) => panic("an upload with no owner isn't stored"),
  ) catch e {
    if e.client_code() == "not_a_repeat" { return false }
    fail e
  }

  true
}

// These copy the checks of `attachments.receive`, which can't make them without going on to read
// the body.
pub fn check_body_is_whole_file(request: Request) {
  encodings = (request.header("content-encoding") else "").lower_ascii()
  is_encoded = encodings.split(',').any(each => each.trim() is not "" | "identity")
  if is_encoded or (request.media_type() else "").starts_with("multipart/form-data") {
    fail error.new(415, "Send the unencoded file as the whole body.", code: "bad_type")
  }

  is_partial = request.header("content-range") is not none
    or (request.header("upload-complete") else "?1") != "?1"
    or (request.header("upload-incomplete") else "?0") != "?0"
  if is_partial { fail error.bad_request("Partial uploads aren't supported.") }
}

// `attachments.receive` waits 20 s for the owner's removed files to be freed, and then gives up.
// Only the wording tells that 503 from any other.
pub fn is_behind_with_freeing(e: error.Error) -> Bool {
  "{e.reason}" == "this owner's old files are still being freed" and not tasks.is_canceled()
}

// A stream only says so by failing.
pub fn is_body_unread(out: http.Stream) -> Bool {
  out.require_unread_body() catch _ { return false }
  true
}

// Whether `Stream.abort_unless` stopped the work because its test returned false. It reports that
// as a 401 or a 504, which would mislead a client, and only the log tag tells those from real ones.
pub fn is_aborted_by_test(e: error.Error) -> Bool { e.log_tag() == "lapsed" }

// The library doesn't tell a file's ETag, but each is this long without its quotes.
const tag_size = 24

// The answer if the file's ETag is none of those that the request names, and if it's each of them.
pub fn possible_answers(request: Request, size: Int) -> List<ConditionalResult> {
  // `attachments.send` serves a range only if the ETag is named. With no size, a range is ignored.
  var versions: List<http.Version> = [http.Version {}]
  for value in [
    request.header("if-match"),
    request.header("if-none-match"),
    request.header("if-range"),
  ] {
    for tag in (value else "").split('"') {
      if tag.size == tag_size { versions.push(http.Version { tag, size }) }
    }
  }

  versions.map(version => request.check_preconditions(version))
}
