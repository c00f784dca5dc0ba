// Sending a file's bytes, and counting that as a download.
import error
import logging
import tasks
import time { Date }
import server/attachments
import server/http { ConditionalResult, Request, SignedIn }
import server/verbs { Verbs }
import ./access
import ./state { database }
import ./workarounds

pub fn add_routes(edit router: http.Router<Text>) {
  router.write_stream("GET /files/:id/content", download)
}

fn download(caller: SignedIn<Text>, edit out: http.Stream, id: Str, request: Request) {
  // An open file keeps its bytes on the disk, and a removed file's room may have been offered.
  out.abort_unless(
    1s,
    () => database.state().files.has(id),
    stream => send_and_count(caller, edit stream, id, request),
  ) catch e {
    // The file can go at any point, even between finding its row and opening it.
    fail if database.state().files.has(id) { e } else { error.not_found() }
  }
}

fn send_and_count(caller: SignedIn<Text>, edit out: http.Stream, id: Str, request: Request) {
  (name, contents) = access.shared_file(database.state(), id)

  // A long download should protect its file from the start, so it's counted now unless its headers
  // leave a doubt. The reply's status has the last word, since the file may be unreadable.
  answers = workarounds.possible_answers(request, contents.blob.size)
  count: CountAttempt = if answers.all(counts_as_download) {
    count_download(caller, id)
  } else {
    :not_tried
  }

  attachments.send(
    request,
    database.upload_folder(),
    contents,
    "application/octet-stream",
    name,
    edit out,
  ) catch e {
    settle_count(caller, id, count, answers, out.status())
    fail e
  }

  settle_count(caller, id, count, answers, out.status())
}

// Only an answer with the first byte does, so that resuming a download adds nothing.
fn counts_as_download(answer: ConditionalResult) -> Bool { answer is :full | :partial(0, _) }

type CountAttempt = not_tried | failed | counted_on(Date)

fn settle_count(
  caller: SignedIn<Text>,
  id: Str,
  early: CountAttempt,
  answers: [ConditionalResult],
  status: u16,
) {
  counts = answers.any(answer => answer.status() == status and counts_as_download(answer))

  // The client may have hung up by now.
  tasks.uncanceled(5s, () => match early {
    :not_tried if counts => _ = count_download(caller, id)
    :counted_on(day) if not counts => take_back_download(caller, id, day)
    else => {}
  })
}

// A file has to stay readable when nothing can be saved, as on a full disk.
fn count_download(caller: SignedIn<Text>, id: Str) -> CountAttempt {
  day = database.change(caller, (state, tx) => {
    today = time.date(tx.now)
    if state.files.has(id) { state.count_download(id, today) }
    today
  }) catch e {
    logging.warn("a download wasn't counted", [("reason", "{e}")])
    return :failed
  }

  :counted_on(day)
}

fn take_back_download(caller: SignedIn<Text>, id: Str, day: Date) {
  database.change(caller, (state, _) => state.take_back_download(id, day)) catch e {
    logging.warn("a download that failed was counted", [("reason", "{e}")])
  }
}
