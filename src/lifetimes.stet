// What offers and extensions both ask for: a number of days, and perhaps a reservation to draw on.
import error
import time { Date }
import ./state { State }

pub type Days = Int where 1 <= it <= 3_650

pub fn last_day_wanted(today: Date, days: Days) -> Date {
  error.check_field("days", today.plus_days(days), "goes past the year 9999")
}

// The pool of the reservation that a request names, if it names one.
pub fn pool_for(state: State, reservation_id: Text?, today: Date) -> Text? {
  id = try reservation_id
  reservation = state.reservations.get(id) else fail error.not_found("There's no such reservation.")
  if not (reservation.first_day <= today <= reservation.last_day) {
    fail error.conflict("That reservation isn't open today.", code: "reservation_not_open")
  }

  id
}
