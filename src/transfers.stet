// The routes that move a file's bytes.
import error
import logging
import tasks
import time
import server/attachments
import server/http { Request, SignedIn }
import server/rules
import server/saved_state { Tx }
import server/verbs { Verbs }
import ./access
import ./file { File }
import ./lingering
import ./state { database, State }
import ./units { max_byte_count }
import ./views { FileView }

pub fn add_routes(edit router: http.Router<Text>) {
  // Making room can take many changes, whose CPU time adds up.
  router.with(http.Options { max_body: max_byte_count, stream_body: true, cpu: 60s }, group => {
    group.write_stream("PUT /files/:id/content", upload)
  })

  router.write_stream("GET /files/:id/content", download)
}

fn wrong_size() -> error.Error {
  error.bad_request("The body isn't the size that the offer was for.", code: "wrong_size")
}

fn abandoned() -> error.Error {
  error.conflict("The offer has ended, or a later upload took it over.", code: "abandoned")
}

data BodySize is http.Header { content_length: Int? }

fn upload(
  caller: SignedIn<Text>,
  edit out: http.Stream,
  id: Str,
  request: Request,
  body: BodySize,
) {
  begun = begin_upload(caller, id, body.content_length)

  // Room is held for one copy of the file, so bytes that nobody wants any more mustn't keep coming.
  out.abort_unless(
    5s,
    () => database.state().files.get(id)?.upload_attempts == begun.upload_attempts,
    stream => receive(caller, edit stream, request, id, begun),
  ) catch e {
    fail if e.log_tag() == "lapsed" { abandoned() } else { e }
  }
}

fn begin_upload(caller: SignedIn<Text>, id: Str, declared_size: Int?) -> File {
  loop {
    begun = database.change(caller, (state, tx) => try_to_begin(edit state, tx, id, declared_size))
    if begun is some(file) { return file }
  }
}

// Returns none if it has only made some of the room that the file needs.
fn try_to_begin(
  edit state: State,
  tx: Tx,
  id: Str,
  declared_size: Int?,
  max_removals: Size = lingering.max_removals_per_change,
) -> File? {
  claim state.promises_no_more(old state)

  // Other files go only for an offer's first upload, and as the queue says for its size.
  claim if lingering.removal_queue(old state, time.date(tx.now)) returns shown {
    every other: Text {
      other == id
        or identical(state.files.row(other), (old state).files.row(other))
        or (old state).files.row(id) is some(offer)
          and offer.stage is :offered(_)
          and offer.owner == tx.user_id
          and lingering.went_as_shown(
            old state,
            state,
            other,
            shown.first_items(max_removals),
            offer.size,
          )
    }
  }

  var file = access.own_file(state, tx.user_id, id, tx.now)
  if declared_size is some(size) and size != file.size { fail wrong_size() }

  // `receive` refuses this, unless it's a repeat under the same idempotency key.
  if file.is_stored() { return file }

  today = time.date(tx.now)
  if not file.is_on_disk() and not lingering.make_room(edit state, today, file.size, max_removals) {
    return none
  }

  file.begin_upload(tx.now)
  state.update_file(id, file)
  file
}

fn receive(caller: SignedIn<Text>, edit out: http.Stream, request: Request, id: Str, begun: File) {
  attachments.receive(
    request,
    rules.caller(caller),
    database.upload_folder(),
    begun.size,
    edit out,
    database,
    (state, tx) => awaited_file(state, tx, id, begun).owner,
    (state, tx, contents) => http.json_of(200, finish(edit state, tx, id, begun, contents)),
  )
}

fn finish(edit state: State, tx: Tx, id: Str, begun: File, contents: attachments.File) -> FileView {
  var file = awaited_file(state, tx, id, begun)
  if contents.blob.size != file.size { fail wrong_size() }
  file.stage = :stored(contents)
  state.update_file(id, file)
  FileView(state, id, file, tx.now)
}

// Fails unless the file is still waiting for the upload that left it as `begun`.
fn awaited_file(state: State, tx: Tx, id: Str, begun: File) -> File {
  file = access.own_file(state, tx.user_id, id, tx.now)
  if file.is_stored() {
    fail error.conflict("It has been uploaded.", code: "already_uploaded")
  }

  if file.upload_attempts != begun.upload_attempts { fail abandoned() }
  file
}

fn has_precondition(request: Request) -> Bool {
  request.header("if-match") is not none or request.header("if-none-match") is not none
}

fn download(caller: SignedIn<Text>, edit out: http.Stream, id: Str, request: Request) {
  (name, contents) = access.shared_file(database.state(), id)
  is_resuming = request.header("if-range") is not none

  // A long download should protect its file from the start. But one with a precondition may be sent
  // none of the file, and only `attachments.send` can tell, so that one is counted afterward.
  is_conditional = has_precondition(request)
  if not is_resuming and not is_conditional { count_download(caller, id) }
  attachments.send(
    request,
    database.upload_folder(),
    contents,
    "application/octet-stream",
    name,
    edit out,
  )

  if not is_resuming and is_conditional and out.status() == 200 {
    tasks.uncanceled(5s, () => count_download(caller, id))  // The client may have hung up by now.
  }
}

// A file has to stay readable when nothing can be saved, as on a full disk.
fn count_download(caller: SignedIn<Text>, id: Str) {
  database.change(caller, (state, tx) => {
    if state.files.has(id) { state.count_download(id, time.date(tx.now)) }
  }) catch e {
    logging.warn("a download wasn't counted", [("reason", "{e}")])
  }
}
