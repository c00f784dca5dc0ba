// Asking for more days for a file that's stored. They're granted at once, with nothing to accept.
import error
import json { Json }
import time { Date }
import server/http { Request, Response, SignedIn }
import server/verbs { Verbs }
import ./access
import ./file { File }
import ./lifetimes { Days }
import ./refusals
import ./state { database, Lifetime, State }
import ./units { end_of_time }
import ./views { FileView }

pub fn add_routes(edit router: http.Router<Text>) {
  router.write("POST /files/:id/extend", extend_guarantee)
}

data Wanted is Json { days: Days, reservation: Text? }

fn extend_guarantee(caller: SignedIn<Text>, request: Request, id: Str, wanted: Wanted) -> Response {
  database.write(request, caller, (state, tx) => {
    reply = try_to_extend(edit state, id, tx.user_id, tx.now, wanted)
      else return refusals.no_room(time.date(tx.now))
    http.json_of(200, reply)
  })
}

// Whether the reservation, if one is named, is open and the file is free to draw on it.
spec fn may_name(state: State, file: File, reservation: Text?, today: Date) -> Bool {
  named = reservation else return true
  has_own = state.reservations.row(file.pool) is some(own) and today <= own.last_day
  state.is_open(named, today) and (named == file.pool or not has_own)
}

// Whether the reply adds to `was` the longest run of days that the stored rows leave room for.
spec fn is_longest_extension(
  state: State,
  was: File,
  wanted: Wanted,
  today: Int,
  reply: FileView?,
) -> Bool {
  pool = wanted.reservation else was.pool
  (had, last_wanted) = (was.guaranteed_through.day_number(), today + wanted.days)
  first = max(today, had + 1)
  FileView { guaranteed_through, first_unfit_day, .. } =
    reply else return had < today and not state.has_room(pool, was.size, today)

  if last_wanted <= had {
    guaranteed_through == was.guaranteed_through and first_unfit_day is none
  } else if guaranteed_through == was.guaranteed_through {
    today <= had
      and first_unfit_day is some(unfit)
      and unfit.day_number() == first
      and not state.has_room(pool, was.size, first)
  } else {
    state.is_longest(pool, was.size, first, last_wanted, Lifetime {
      guaranteed_through,
      first_unfit_day,
    })
  }
}

// Returns the reply, or none if the file is lingering and doesn't fit even today.
fn try_to_extend(
  edit state: State,
  id: Text,
  member: Text,
  now: Moment,
  wanted: Wanted,
) -> FileView? {
  spec day_asked = time.date(now).day_number()

  claim succeeds
    == ((old state).files.row(id) is some(was)
      and was.owner == member
      and was.is_stored()
      and day_asked + wanted.days <= end_of_time.day_number()
      and may_name(old state, was, wanted.reservation, time.date(now)))

  claim if succeeds and (old state).has_true_totals() and (old state).files.row(id) is some(was) {
    is_longest_extension(old state, was, wanted, day_asked, result)
  }

  // What the reply promises is what's saved, and is never less than before. A request that gains no
  // day changes nothing.
  claim if succeeds and result is some(reply) and (old state).files.row(id) is some(was) {
    if reply.guaranteed_through == was.guaranteed_through {
      identical(state, old state)
    } else {
      was.guaranteed_through < reply.guaranteed_through
        and identical(
          state.files.row(id),
          some(File {
            ..was,
            guaranteed_through: reply.guaranteed_through,
            pool: wanted.reservation else was.pool,
          }),
        )
    }
  }

  claim if fails or result is none { identical(state, old state) }

  // It takes nothing from another file, or from a reservation that this one doesn't name.
  claim identical(state, State { ..old state, files: state.files })
  claim every other: Text {
    other == id or identical(state.files.row(other), (old state).files.row(other))
  }

  claim if (old state).has_true_totals() { state.overfills_no_day(old state, time.date(now)) }
  claim every flood: Text, day: Int {
    if day >= day_asked and state.files.row(id)?.pool != flood {
      state.unused_in(flood, day) == (old state).unused_in(flood, day)
    }
  }

  today = time.date(now)
  file = access.own_file(state, member, id, now)
  if not file.is_stored() {
    fail error.conflict("It hasn't been uploaded.", code: "not_uploaded")
  }

  last_wanted = lifetimes.last_day_wanted(today, wanted.days)
  pool = lifetimes.pool_for(state, wanted.reservation, today) else file.pool
  if not state.may_draw_on(file, pool, today) {
    fail error.conflict("Its own reservation is still open.", code: "already_reserved")
  }

  if last_wanted <= file.guaranteed_through { return FileView(state, id, file, now) }

  // The plan doesn't have this file on the days that it would gain, so its bytes count once.
  first = file.first_day_to_gain(today) else panic("a later day was asked for")
  gained = state.offer(pool, file.size, first, last_wanted) else {
    if file.lingers(today) { return none }
    return FileView { ..FileView(state, id, file, now), first_unfit_day: first }
  }

  extended = File { ..file, guaranteed_through: gained.guaranteed_through, pool }
  state.extend_file(id, extended)
  FileView { ..FileView(state, id, extended, now), first_unfit_day: gained.first_unfit_day }
}
