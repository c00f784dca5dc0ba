// Asking for more days for a file that's stored. They're granted at once, with nothing to accept.
import error
import json { Json }
import time
import server/http { Request, Response, SignedIn }
import server/verbs { Verbs }
import ./access
import ./file { File }
import ./offers { Days }
import ./refusals
import ./state { database, State }
import ./views { FileView }

pub fn add_routes(edit router: http.Router<Text>) {
  router.write("POST /files/:id/extend", extend_guarantee)
}

data Wanted is Json { days: Days, reservation: Text? }

fn extend_guarantee(caller: SignedIn<Text>, request: Request, id: Str, wanted: Wanted) -> Response {
  database.write(request, caller, (state, tx) => {
    reply = try_to_extend(edit state, id, tx.user_id, tx.now, wanted)
      else return refusals.no_room(time.date(tx.now))
    http.json_of(200, reply)
  })
}

// Returns the reply, or none if the file is lingering and doesn't fit even today.
fn try_to_extend(
  edit state: State,
  id: Text,
  member: Text,
  now: Moment,
  wanted: Wanted,
) -> FileView? {
  today = time.date(now)
  file = access.own_file(state, member, id, now)
  if not file.is_stored() {
    fail error.conflict("It hasn't been uploaded.", code: "not_uploaded")
  }

  last_wanted = offers.last_day_wanted(today, wanted.days)
  pool = offers.pool_for(state, wanted.reservation, today) else file.pool
  if not state.may_draw_on(file, pool, today) {
    fail error.conflict("Its own reservation is still open.", code: "already_reserved")
  }

  if last_wanted <= file.guaranteed_through { return FileView(state, id, file, now) }

  // The plan doesn't have this file on the days that it would gain, so its bytes count once.
  first = file.first_day_to_gain(today) else panic("a later day was asked for")
  gained = state.offer(pool, file.size, first, last_wanted) else {
    if file.lingers(today) { return none }
    return FileView { ..FileView(state, id, file, now), first_unfit_day: first }
  }

  extended = File { ..file, guaranteed_through: gained.guaranteed_through, pool }
  state.extend_file(id, extended)
  FileView { ..FileView(state, id, extended, now), first_unfit_day: gained.first_unfit_day }
}
