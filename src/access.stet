// Who may reach a file. A handler goes through these functions before it shows, sends or changes
// the file that a request names. A transfer also reads its file's row directly, but only to learn
// whether the file has gone or another upload has taken over.
import error
import server/attachments
import ./file { File }
import ./state { State }

// An offer that has lapsed is nobody's, even before it's withdrawn.
pub fn is_own(file: File, member: Str, now: Moment) -> Bool {
  file.owner == member and not file.has_lapsed(now)
}

// Someone else's file gets 404, as if it didn't exist.
pub fn own_file(state: State, member: Str, id: Str, now: Moment) -> File {
  claim if succeeds {
    result.owner == member and identical(state.files.row(id), some(result))
  }

  claim if state.files.row(id) is some(own) and own.owner == member and own.is_stored() { succeeds }

  file = error.found(state.files.get(id))
  if not is_own(file, member, now) { fail error.not_found() }
  file
}

// An id can't be guessed, so any member who has one may have the file's name and contents.
pub fn shared_file(state: State, id: Str) -> (Text, attachments.File) {
  file = error.found(state.files.get(id))
  :stored(contents) = file.stage else fail error.not_found()
  (file.name, contents)
}
