// Asking for a lifetime. The answer comes before any bytes are sent, and holds their room.
import json { Json }
import time
import server/http { Created, Reply, Request, Response, SignedIn }
import server/jobs
import server/saved_state { Tx }
import server/verbs { Verbs }
import ./file { File, ordinary_pool, Stage }
import ./lifetimes { Days }
import ./refusals
import ./state { database, Lifetime, State }
import ./units { ByteCount, end_of_time, Name }
import ./views { FileView }

pub fn add_routes(edit router: http.Router<Text>) {
  router.write("POST /files", make_offer)
  router.background(() => {
    jobs.when_due(database, state => state.files.times(it => it.deadline), withdraw_offer)
  })
}

data Wanted is Json { name: Name, size: ByteCount, days: Days, reservation: Text? }

fn make_offer(caller: SignedIn<Text>, request: Request, wanted: Wanted) -> Response {
  database.write(request, caller, (state, tx) => {
    id = tx.new_id()
    offer = add_offer(edit state, id, tx.user_id, tx.now, wanted)
      else return refusals.no_room(time.date(tx.now))
    Created(offer).respond()
  })
}

// Returns the reply, or none if the file doesn't fit even today.
fn add_offer(edit state: State, id: Text, owner: Text, now: Moment, wanted: Wanted) -> FileView? {
  spec first = time.date(now).day_number()
  spec last = first + wanted.days
  spec named_pool = wanted.reservation else ordinary_pool

  claim succeeds
    == (last <= end_of_time.day_number()
      and if wanted.reservation is some(flood) {
        (old state).is_open(flood, time.date(now))
      } else {
        true
      })

  // The dates in the reply are the longest lifetime that the stored rows leave room for.
  claim if succeeds and (old state).has_true_totals() {
    match result {
      none => not (old state).has_room(named_pool, wanted.size, first)
      some(FileView { guaranteed_through, first_unfit_day, .. }) => (old state).is_longest(
        named_pool,
        wanted.size,
        first,
        last,
        Lifetime { guaranteed_through, first_unfit_day },
      )
    }
  }

  claim if (old state).has_true_totals() { state.overfills_no_day(old state, time.date(now)) }

  // What the reply promises is what's saved.
  claim if succeeds and result is some(reply) {
    reply.id == id
      and state.files.row(id) is some(file)
      and (file.owner, file.size, file.pool) == (owner, wanted.size, named_pool)
      and file.guaranteed_through == reply.guaranteed_through
  }

  // A flood is never turned away from its own room, whatever else has been promised.
  claim if succeeds and (old state).has_true_totals() and every day in first..=last {
    (old state).fits_on(day) and wanted.size <= (old state).unused_in(named_pool, day)
  } {
    result is some(reply) and reply.guaranteed_through.day_number() == last
  }

  today = time.date(now)
  last_wanted = lifetimes.last_day_wanted(today, wanted.days)
  pool = lifetimes.pool_for(state, wanted.reservation, today) else ordinary_pool
  Lifetime { guaranteed_through, first_unfit_day } =
    try state.offer(pool, wanted.size, today, last_wanted)
  stage = Stage.new_offer(now, guaranteed_through)
  file = File { owner, name: wanted.name, size: wanted.size, guaranteed_through, pool, stage }
  state.add_file(id, file)
  FileView { ..FileView(state, id, file, now), first_unfit_day }
}

fn withdraw_offer(edit state: State, edit tx: Tx, id: Text) {
  if state.files.get(id)?.deadline() is none { panic("only an offer falls due") }
  tx.allow_when_full()
  state.remove_file(id)
}
