// The routes about room. An administrator sets the capacity and reserves parts of it, and any
// member can see what that leaves.
import error
import json { Json }
import system
import time { Date }
import server/http { Created, Reply, Request, Response, SignedIn, Staff }
import server/verbs { Verbs }
import ./batches
import ./lingering
import ./refusals
import ./state { database, Reservation, State }
import ./units { ByteCount, end_of_time, Name }

// Each one is a day that every offer may have to try. This is 25 years of quarters.
const max_current_reservations = 100

pub fn add_routes(edit router: http.Router<Text>) {
  // A lower capacity may have to rank every lingering file.
  router.with(http.Options { cpu: 60s, memory: system.no_limit }, group => {
    group.write("PUT /capacity", set_capacity)
  })

  router.write("POST /reservations", add_reservation)
  router.read("GET /reservations", list_reservations)
  router.write("DELETE /reservations/:id", cancel_reservation)
  router.read("GET /forecast", forecast)
}

data Capacity is Json { bytes: ByteCount }

fn set_capacity(admin: Staff<Text>, request: Request, capacity: Capacity) -> Response {
  database.write(request, admin, (state, tx) => {
    match try_capacity(edit state, time.date(tx.now), capacity.bytes) {
      some(unfit_day) => refusals.no_room(unfit_day)
      none => http.json_of(200, capacity)
    }
  })
}

// If promises would no longer fit, this changes nothing and returns the first such day.
fn try_capacity(edit state: State, today: Date, bytes: ByteCount) -> Date? {
  claim if (old state).has_true_totals() { state.overfills_no_day(old state, today) }
  claim if succeeds and (old state).has_true_totals() {
    match result {
      some(day) =>
        today.day_number() <= day.day_number() and (old state).load(day.day_number()) > bytes
      none => state.capacity == bytes
    }
  }

  // Unless a day wouldn't fit, just those files go that the queue says for the new capacity.
  claim if succeeds and result is not none {
    identical(state, old state)
  } else {
    every id: Text {
      lingering.followed_queue(
        State { ..old state, capacity: bytes },
        state,
        id,
        today,
        0,
        batches.for_capacity,
      )
    }
  }

  if bytes < state.capacity {
    var trial = copy state
    trial.capacity = bytes
    if trial.first_overfull_day(today, end_of_time) is some(day) { return day }
  }

  state.capacity = bytes
  if not lingering.make_room(edit state, today, incoming: 0, max_removals: batches.for_capacity) {
    fail error.conflict("Too many files would go at once. Lower it in steps.", code: "too_steep")
  }

  none
}

data NewReservation is Json { name: Name, bytes: ByteCount, first_day: Date, last_day: Date }
data ReservationView is Json { id: Text, name: Text, bytes: Int, first_day: Date, last_day: Date }

fn view(id: Str, reservation: Reservation) -> ReservationView {
  Reservation { name, bytes, first_day, last_day } = reservation
  ReservationView { id, name, bytes, first_day, last_day }
}

fn add_reservation(admin: Staff<Text>, request: Request, new: NewReservation) -> Response {
  NewReservation { name, bytes, first_day, last_day } = new
  error.check(first_day <= last_day, "last_day is before first_day", code: "bad_days")
  database.write(request, admin, (state, tx) => {
    today = time.date(tx.now)
    error.check(first_day >= today, "first_day has passed", code: "bad_days")
    if state.reservations_from(today).size >= max_current_reservations {
      fail error.conflict("There are too many reservations.", code: "too_many_reservations")
    }

    id = tx.new_id()
    reservation = Reservation { name, bytes, first_day, last_day }
    if try_reservation(edit state, id, reservation) is some(day) { return refusals.no_room(day) }
    Created(view(id, reservation)).respond()
  })
}

// If it doesn't fit, this changes nothing and returns the first day that wouldn't.
fn try_reservation(edit state: State, id: Text, reservation: Reservation) -> Date? {
  claim if (old state).has_true_totals() {
    every today: Date { state.overfills_no_day(old state, today) }
  }

  claim if result is none { identical(state.reservations.row(id), some(reservation)) }
  claim if (old state).has_true_totals() and result is some(day) {
    reservation.first_day.day_number() <= day.day_number() <= reservation.last_day.day_number()
      and (old state).load(day.day_number()) + reservation.bytes > (old state).capacity
  }

  var trial = copy state
  trial.add_reservation(id, reservation)
  unfit_day = trial.first_overfull_day(reservation.first_day, reservation.last_day)
  if unfit_day is none { state = trial }
  unfit_day
}

data Reservations is Json { reservations: List<ReservationView> }

fn list_reservations(_: SignedIn<Text>, request: Request) -> Reservations {
  today = time.date(Clock.now())
  current = database.read(request, state => state.reservations_from(today))
  Reservations { reservations: current.map(((id, reservation)) => view(id, reservation)) }
}

fn cancel_reservation(admin: Staff<Text>, request: Request, id: Str) -> Response {
  database.write(request, admin, (state, _) => {
    _ = error.found(state.reservations.get(id))
    state.remove_reservation(id)
    http.empty(204)
  })
}

type ForecastLength = Int where 1 <= it <= 366
data Period is http.Query { from: Date?, days: ForecastLength = 120 }

data DayView { day: Date, guaranteed: Int, reserved: Int, free: Int }
data Forecast is Json { capacity: Int, on_disk: Int, days: List<DayView> }

fn forecast(_: SignedIn<Text>, request: Request, period: Period) -> Forecast {
  today = time.date(Clock.now())
  first = period.from else today
  error.check(first >= today, "from has passed", code: "bad_days")
  last = error.check_field("days", first.plus_days(period.days - 1), "goes past the year 9999")
  database.read(request, state => {
    plan = state.plan(first)
    days = first.through(last).map(day => {
      usage = plan.usage_on(day.day_number())
      free = plan.capacity - usage.guaranteed - usage.reserved
      DayView { day, guaranteed: usage.guaranteed, reserved: usage.reserved, free }
    })

    Forecast { capacity: plan.capacity, on_disk: state.bytes_on_disk(), days }
  })
}
