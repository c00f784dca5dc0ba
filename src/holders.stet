// Shows what holds the room on a day.
import error
import json { Json }
import time { Date }
import server/http { Request, SignedIn }
import server/verbs { Verbs }
import ./access
import ./state { database, State }

pub fn add_routes(edit router: http.Router<Text>) { router.read("GET /holders", show_holders) }

type Limit = Int where 1 <= it <= 1_000
data Question is http.Query { day: Date?, limit: Limit = 10 }

type Kind = reservation | file

// Whoever has a file's id may download it, so only its owner is given its id and name.
data Holder { kind: Kind, id: Text? = none, name: Text? = none, bytes: Int, last_day: Date }
Holder is Json { writes_null = true }

data Holders is Json { day: Date, holders: List<Holder>, other_bytes: Int }

fn show_holders(caller: SignedIn<Text>, request: Request, question: Question) -> Holders {
  now = Clock.now()
  day = question.day else time.date(now)
  error.check(day >= time.date(now), "day has passed", code: "bad_days")
  database.read(request, state => largest_holders(state, caller.id, now, day, question.limit))
}

fn largest_holders(state: State, member: Text, now: Moment, day: Date, limit: Limit) -> Holders {
  var holders = file_holders(state, member, now, day) + reservation_holders(state, day)
  holders.sort_with(comes_before)
  others = holders.split_off(min(limit, holders.size))
  Holders { day, holders, other_bytes: others.sum(holder => holder.bytes) }
}

// The caller's file comes before another's that it ties with. If they stayed in the order of their
// ids, that would hint at the hidden one.
fn comes_before(a: Holder, b: Holder) -> Bool {
  if a.bytes != b.bytes { return a.bytes > b.bytes }
  (a.last_day, a.kind == :file, a.id is none) < (b.last_day, b.kind == :file, b.id is none)
}

fn file_holders(state: State, member: Text, now: Moment, day: Date) -> List<Holder> {
  state.files.all_by(it => it.guarantee).from(day.day_number()).keys().map(id => {
    file = state.files.get(id) else panic("an indexed file exists")
    holder = Holder { kind: :file, bytes: file.size, last_day: file.guaranteed_through }
    if access.is_own(file, member, now) { Holder { ..holder, id, name: file.name } } else { holder }
  })
}

fn reservation_holders(state: State, day: Date) -> List<Holder> {
  var holders = List<Holder>()
  for pool in state.plan(day).pools {
    bytes = pool.unused_on(day.day_number())
    if bytes == 0 { continue }
    room = state.reservations.get(pool.id) else panic("only a reservation has unused room")
    holders.push(Holder {
      kind: :reservation,
      id: pool.id,
      name: room.name,
      bytes,
      last_day: room.last_day,
    })
  }

  holders
}
