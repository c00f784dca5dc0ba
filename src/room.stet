// The routes about room. An administrator sets the capacity and reserves parts of it, and any
// member can see what that leaves.
import error
import json { Json }
import time { Date }
import server/http { Created, Reply, Request, Response, SignedIn, Staff }
import server/verbs { Verbs }
import ./lingering
import ./refusals
import ./state { database, Reservation }
import ./units { ByteCount, end_of_time, Name }

// Each one is a day that every offer may have to try. This is 25 years of quarters.
const max_current_reservations = 100

pub fn add_routes(edit router: http.Router<Text>) {
  router.write("PUT /capacity", set_capacity)
  router.write("POST /reservations", add_reservation)
  router.read("GET /reservations", list_reservations)
  router.write("DELETE /reservations/:id", cancel_reservation)
  router.read("GET /forecast", forecast)
}

data Capacity is Json { bytes: ByteCount }

fn set_capacity(admin: Staff<Text>, request: Request, capacity: Capacity) -> Response {
  database.write(request, admin, (state, tx) => {
    today = time.date(tx.now)
    is_lower = capacity.bytes < state.capacity
    state.capacity = capacity.bytes
    if is_lower and state.first_overfull_day(today, end_of_time) is some(day) {
      return refusals.no_room(day)
    }

    if not lingering.make_room(edit state, today, incoming: 0) {
      fail error.conflict("Too many files would go at once. Lower it in steps.", code: "too_steep")
    }

    http.json_of(200, capacity)
  })
}

data NewReservation is Json { name: Name, bytes: ByteCount, first_day: Date, last_day: Date }
data ReservationView is Json { id: Text, name: Text, bytes: Int, first_day: Date, last_day: Date }

fn view(id: Str, reservation: Reservation) -> ReservationView {
  Reservation { name, bytes, first_day, last_day } = reservation
  ReservationView { id, name, bytes, first_day, last_day }
}

fn add_reservation(admin: Staff<Text>, request: Request, new: NewReservation) -> Response {
  NewReservation { name, bytes, first_day, last_day } = new
  error.check(first_day <= last_day, "last_day is before first_day", code: "bad_days")
  database.write(request, admin, (state, tx) => {
    today = time.date(tx.now)
    error.check(first_day >= today, "first_day has passed", code: "bad_days")
    if state.current_reservations(today).size >= max_current_reservations {
      fail error.conflict("There are too many reservations.", code: "too_many_reservations")
    }

    id = tx.new_id()
    reservation = Reservation { name, bytes, first_day, last_day }
    state.reservations.insert(id, reservation)
    if state.first_overfull_day(first_day, last_day) is some(day) { return refusals.no_room(day) }
    Created(view(id, reservation)).respond()
  })
}

data Reservations is Json { reservations: List<ReservationView> }

fn list_reservations(_: SignedIn<Text>, request: Request) -> Reservations {
  today = time.date(Clock.now())
  current = database.read(request, state => state.current_reservations(today))
  Reservations { reservations: current.map(((id, reservation)) => view(id, reservation)) }
}

fn cancel_reservation(admin: Staff<Text>, request: Request, id: Str) -> Response {
  database.write(request, admin, (state, _) => {
    _ = error.found(state.reservations.get(id))
    state.reservations.remove(id)
    http.empty(204)
  })
}

type ForecastLength = Int where 1 <= it <= 366
data Period is http.Query { from: Date?, days: ForecastLength = 120 }

data DayView { day: Date, guaranteed: Int, reserved: Int, free: Int }
data Forecast is Json { capacity: Int, on_disk: Int, days: List<DayView> }

fn forecast(_: SignedIn<Text>, request: Request, period: Period) -> Forecast {
  today = time.date(Clock.now())
  first = period.from else today
  error.check(first >= today, "from has passed", code: "bad_days")
  last = error.check_field("days", first.plus_days(period.days - 1), "goes past the year 9999")
  database.read(request, state => {
    plan = state.plan(first)
    days = first.through(last).map(day => {
      usage = plan.usage_on(day.day_number())
      free = plan.capacity - usage.guaranteed - usage.reserved
      DayView { day, guaranteed: usage.guaranteed, reserved: usage.reserved, free }
    })

    Forecast { capacity: plan.capacity, on_disk: state.bytes_on_disk(), days }
  })
}
