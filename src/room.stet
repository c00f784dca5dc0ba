// The routes by which an administrator manages room.
import error
import json { Json }
import time { Date }
import server/http { Created, Reply, Request, Response, Staff }
import server/verbs { Verbs }
import ./state { database, Reservation }
import ./units { ByteCount, Name }

pub fn add_routes(edit router: http.Router<Text>) {
  router.write("POST /reservations", add_reservation)
}

data NewReservation is Json { name: Name, bytes: ByteCount, first_day: Date, last_day: Date }
data ReservationView is Json { id: Text, name: Text, bytes: Int, first_day: Date, last_day: Date }

fn view(id: Str, reservation: Reservation) -> ReservationView {
  Reservation { name, bytes, first_day, last_day } = reservation
  ReservationView { id, name, bytes, first_day, last_day }
}

fn add_reservation(admin: Staff<Text>, request: Request, new: NewReservation) -> Response {
  NewReservation { name, bytes, first_day, last_day } = new
  error.check(first_day <= last_day, "last_day is before first_day", code: "bad_days")
  database.write(request, admin, (state, tx) => {
    error.check(first_day >= time.date(tx.now), "first_day has passed", code: "bad_days")
    id = tx.new_id()
    reservation = Reservation { name, bytes, first_day, last_day }
    state.reservations.insert(id, reservation)
    Created(view(id, reservation)).respond()
  })
}
