// Asking for a lifetime. The answer comes before any bytes are sent, and holds their room.
import error
import json { Json }
import time { Date }
import server/http { Created, Reply, Request, Response, SignedIn }
import server/jobs
import server/saved_state { Tx }
import server/verbs { Verbs }
import ./file { File, ordinary_pool, Stage }
import ./refusals
import ./state { database, State }
import ./units { ByteCount, Name }
import ./views { FileView }

pub fn add_routes(edit router: http.Router<Text>) {
  router.write("POST /files", make_offer)
  router.background(() => {
    jobs.when_due(database, state => state.files.times(it => it.deadline), withdraw_offer)
  })
}

type Lifetime = Int where 1 <= it <= 3_650
data Wanted is Json { name: Name, size: ByteCount, days: Lifetime, reservation: Text? }

fn make_offer(caller: SignedIn<Text>, request: Request, wanted: Wanted) -> Response {
  database.write(request, caller, (state, tx) => {
    today = time.date(tx.now)
    last_wanted = error.check_field("days", today.plus_days(wanted.days), "goes past the year 9999")
    pool = pool_for(state, wanted.reservation, today)
    offer = state.offer(pool, wanted.size, today, last_wanted) else return refusals.no_room(today)
    guaranteed_through = Date.from_day_number(offer.last_day)
    first_unfit_day = offer.first_unfit_day.map(day => Date.from_day_number(day))

    id = tx.new_id()
    stage = Stage.new_offer(tx.now, guaranteed_through)
    file = File {
      owner: tx.user_id,
      name: wanted.name,
      size: wanted.size,
      guaranteed_through,
      pool,
      stage,
    }

    state.files.insert(id, file)
    Created(FileView { ..FileView(state, id, file, tx.now), first_unfit_day }).respond()
  })
}

fn pool_for(state: State, reservation_id: Text?, today: Date) -> Text {
  id = reservation_id else return ordinary_pool
  reservation = state.reservations.get(id) else fail error.not_found("There's no such reservation.")
  if not (reservation.first_day <= today <= reservation.last_day) {
    fail error.conflict("That reservation isn't open today.", code: "reservation_not_open")
  }

  id
}

fn withdraw_offer(edit state: State, edit tx: Tx, id: Text) {
  if state.files.get(id)?.deadline() is none { panic("only an offer falls due") }
  tx.allow_when_full()
  state.remove_file(id)
}
