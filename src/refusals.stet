// The refusal that has more to say than an error's code and message.
import json { Json }
import time { Date }
import server/http

data NoRoom is Json { error: Text, message: Text, first_unfit_day: Date }

pub fn no_room(day: Date) -> http.Response {
  message = "Guarantees and reservations would exceed capacity on {day}."
  http.json(409, json.encode(NoRoom { error: "no_room", message, first_unfit_day: day }))
}
