// Taking up an offer. An upload begins by making its room, and then its bytes are received.
import error
import system
import time
import server/attachments
import server/http { Request, SignedIn }
import server/rules
import server/saved_state { Tx }
import server/verbs { Verbs }
import ./access
import ./batches
import ./disk
import ./file { File, Stage }
import ./lingering
import ./state { database, State }
import ./units { max_byte_count }
import ./views { FileView }
import ./workarounds

pub fn add_routes(edit router: http.Router<Text>) {
  // Making room takes time and memory for each lingering file, and any number may linger. Other
  // requests get their turns during a change, and between changes.
  options = http.Options { max_body: max_byte_count, stream_body: true, memory: system.no_limit }
  router.any_cpu(unlimited => {
    unlimited.with(options, group => group.write_stream("PUT /files/:id/content", upload))
  })
}

fn check_size(file: File, size: Int?) {
  if size is some(bytes) and bytes != file.size {
    fail error.bad_request("The body isn't the size that the offer was for.", code: "wrong_size")
  }
}

fn abandoned() -> error.Error {
  error.conflict("The offer has ended, or a later upload took it over.", code: "abandoned")
}

data BodySize is http.Header { content_length: Int? }

fn upload(
  caller: SignedIn<Text>,
  edit out: http.Stream,
  id: Str,
  request: Request,
  body: BodySize,
) {
  // Beginning removes files and takes over from an earlier attempt. So what `attachments.receive`
  // would refuse for its headers has to be refused first.
  file = access.own_file(database.state(), caller.id, id, Clock.now())
  check_size(file, if request.has_body() { body.content_length } else { 0 })
  if workarounds.answer_if_repeat(caller, edit out, request, file.size) { return }
  workarounds.check_body_is_whole_file(request)

  begun = begin_upload(caller, id)

  // Room is held for one copy of the file, so bytes that nobody wants any more mustn't keep coming.
  out.abort_unless(
    5s,
    () => database.state().files.get(id)?.upload_attempts == begun.upload_attempts,
    stream => receive_once_freed(caller, edit stream, request, body, id, begun),
  ) catch e {
    fail if workarounds.is_aborted_by_test(e) { abandoned() } else { e }
  }
}

fn begin_upload(
  caller: any saved_state.Author,
  id: Str,
  first_batch: Size = batches.first_for_upload,
) -> File {
  var batch = first_batch
  loop {
    begun = database.change(caller, (state, tx) => try_to_begin(edit state, tx, id, batch))
    if begun is some(file) { return file }
    batch = batches.later_for_upload(first_batch, database.state().downloads.size())
  }
}

// Whether other files went only for the first upload of the caller's own offer, and then just those
// that the queue says for its size.
spec fn made_just_its_room(before: State, after: State, tx: Tx, id: Text, batch: Size) -> Bool {
  file = before.files.row(id) else return false
  file.owner == tx.user_id and every other: Text {
    other == id
      or if file.stage is :offered(_) {
        lingering.followed_queue(before, after, other, time.date(tx.now), file.size, batch)
      } else {
        identical(after.files.row(other), before.files.row(other))
      }
  }
}

// Returns none if it has only made some of the room that the file needs.
fn try_to_begin(edit state: State, tx: Tx, id: Str, max_removals: Size) -> File? {
  claim state.promises_no_more(old state)
  claim fails and identical(state, old state)
    or made_just_its_room(old state, state, tx, id, max_removals)

  var file = access.own_file(state, tx.user_id, id, tx.now)

  // `receive` refuses this, unless it's a repeat under the same idempotency key.
  if file.is_stored() { return file }

  today = time.date(tx.now)
  if not file.is_on_disk() and not lingering.make_room(edit state, today, file.size, max_removals) {
    // The upload came in time, so its offer mustn't lapse before the next batch.
    file.stage = Stage.new_offer(tx.now, file.guaranteed_through)
    state.update_file(id, file)
    return none
  }

  file.begin_upload(tx.now)
  state.update_file(id, file)
  file
}

// Waits for removed bytes to leave the disk before it lets them refuse the upload.
fn receive_once_freed(
  caller: SignedIn<Text>,
  edit out: http.Stream,
  request: Request,
  body: BodySize,
  id: Str,
  begun: File,
) {
  var wait = disk.Wait()
  if not begun.is_stored() {
    wait.for_upload(begun.size, is_chunked: body.content_length is none)
  }

  loop {
    return receive(caller, edit out, request, id, begun) catch e {
      if not workarounds.is_body_unread(out) { fail e }
      if workarounds.is_behind_with_freeing(e) { continue }
      if e.status == 507 and wait.for_more_room() { continue }
      fail e
    }
  }
}

fn receive(caller: SignedIn<Text>, edit out: http.Stream, request: Request, id: Str, begun: File) {
  attachments.receive(
    request,
    rules.caller(caller),
    database.upload_folder(),
    begun.size,
    edit out,
    database,
    (state, tx) => awaited_file(state, tx, id, begun).owner,
    (state, tx, contents) => http.json_of(200, finish(edit state, tx, id, begun, contents)),
  )
}

fn finish(edit state: State, tx: Tx, id: Str, begun: File, contents: attachments.File) -> FileView {
  var file = awaited_file(state, tx, id, begun)
  check_size(file, contents.blob.size)
  file.stage = :stored(contents)
  state.update_file(id, file)
  FileView(state, id, file, tx.now)
}

// Fails unless the file is still waiting for the upload that left it as `begun`.
fn awaited_file(state: State, tx: Tx, id: Str, begun: File) -> File {
  file = access.own_file(state, tx.user_id, id, tx.now)
  if file.is_stored() {
    fail error.conflict("It has been uploaded.", code: "already_uploaded")
  }

  if file.upload_attempts != begun.upload_attempts { fail abandoned() }
  file
}
