// Shows what holds the room on a day.
import error
import json { Json }
import time { Date }
import server/http { Request, SignedIn }
import server/verbs { Verbs }
import ./access
import ./file { File }
import ./shortlist { Holder, Limit, Shortlist }
import ./state { database, Reservation, State }

pub fn add_routes(edit router: http.Router<Text>) { router.read("GET /holders", show_holders) }

data Question is http.Query { day: Date?, limit: Limit = 10 }
data Holders is Json { day: Date, holders: List<Holder>, other_bytes: Int }

fn show_holders(caller: SignedIn<Text>, request: Request, question: Question) -> Holders {
  now = Clock.now()
  day = question.day else time.date(now)
  error.check(day >= time.date(now), "day has passed", code: "bad_days")
  database.read(request, state => largest_holders(state, caller.id, now, day, question.limit))
}

fn largest_holders(state: State, member: Text, now: Moment, day: Date, limit: Limit) -> Holders {
  var list = Shortlist(limit)
  add_reservations(edit list, state, day)
  add_files(edit list, state, member, now, day)
  Holders { day, holders: list.shown, other_bytes: list.other_bytes }
}

fn add_reservations(edit list: Shortlist, state: State, day: Date) {
  for pool in state.plan(day).pools {
    bytes = pool.unused_on(day.day_number())
    if bytes == 0 { continue }
    Reservation { name, last_day, .. } =
      state.reservations.get(pool.id) else panic("only a reservation has unused room")
    list.add(Holder { kind: :reservation, id: pool.id, name, bytes, last_day })
  }
}

fn add_files(edit list: Shortlist, state: State, member: Text, now: Moment, day: Date) {
  for row in state.files.all_by(it => it.guarantee).from(day.day_number()) {
    list.add(file_holder(row.key(), row.value(), member, now))
  }
}

// Whoever has a file's id may download it, so only its owner is given its id and name.
fn file_holder(id: Text, file: File, member: Text, now: Moment) -> Holder {
  holder = Holder { kind: :file, bytes: file.size, last_day: file.guaranteed_through }
  if access.is_own(file, member, now) { Holder { ..holder, id, name: file.name } } else { holder }
}
