// Files past their guarantee stay until their room is needed. Owners see the same queue that
// removals follow.
import error
import json { Json }
import time { Date }
import server/http { Request, SignedIn }
import server/verbs { Verbs }
import ./access
import ./queue { Lingerer, Place }
import ./state { database, State }
import ./views { FileView }

pub fn add_routes(edit router: http.Router<Text>) { router.read("GET /next-to-go", next_to_go) }

spec fn is_past_guarantee(state: State, id: Text, today: Date) -> Bool {
  state.files.row(id) is some(file) and file.guaranteed_through < today
}

// In the order that their guarantees ended, which settles ties in the queue. So once it has found
// `wanted` files with no recent downloads, no later file could go before those, and it stops.
fn lingerers(state: State, today: Date, wanted: Size) -> List<Lingerer> {
  claim every file in result { is_past_guarantee(state, file.id, today) }

  var files = List<Lingerer>(), idle_count = 0
  for row in state.files.all_by(it => it.guarantee).before(today) {
    if idle_count == wanted { break }
    (id, file) = (row.key(), row.value())
    if file.lingers(today) {
      recent_downloads = state.recent_downloads(id, today)
      if recent_downloads == 0 { idle_count += 1 }
      files.push(Lingerer { id, size: file.size, recent_downloads })
    }
  }

  files
}

// The first `length` places in the queue.
fn removal_queue(state: State, today: Date, length: Size) -> List<Place> {
  claim every place in result { is_past_guarantee(state, place.id, today) }

  var files = lingerers(state, today, length)
  queue.rank(edit files)
  queue.places(files.first_items(length), state.empty_bytes())
}

spec fn only_lingerers_went(before: State, after: State, today: Date) -> Bool {
  every id: Text {
    is_past_guarantee(before, id, today) or identical(after.files.row(id), before.files.row(id))
  }
}

// Other writers wait for a change, and it has a limit on CPU time.
pub const max_removals_per_change = 1_000

// Removes lingering files until `incoming` more bytes fit. Returns false if it stopped at
// `max_removals`, and so has to be called again in another change.
pub fn make_room(
  edit state: State,
  today: Date,
  incoming: Size,
  max_removals: Size = max_removals_per_change,
) -> Bool {
  claim only_lingerers_went(old state, state, today)

  if incoming <= state.empty_bytes() { return true }
  places = removal_queue(state, today, max_removals)
  for place in places {
    if incoming <= place.headroom { break }
    state.remove_file(place.id)
  }

  if incoming <= state.empty_bytes() { return true }
  if places.size == max_removals { return false }

  // This takes a clock that was set back, and so revived guarantees whose room had been offered.
  fail error.conflict("Guaranteed files are using that room.", code: "room_in_use")
}

type Limit = Int where 1 <= it
data HowMany is http.Query { limit: Limit = 100 }

// `position` is among everyone's lingering files, and 1 goes first.
data PlaceView { position: Int, headroom: Int, file: FileView }
data NextToGo is Json { queue_length: Int, yours: List<PlaceView> }

fn next_to_go(caller: SignedIn<Text>, request: Request, wanted: HowMany) -> NextToGo {
  now = Clock.now()
  database.read(request, state => {
    places = removal_queue(state, time.date(now), state.files.size())
    var yours = List<PlaceView>()
    for ahead, Place { id, headroom } in places {
      if yours.size == wanted.limit { break }
      file = state.files.get(id) else panic("a queued file exists")
      if access.is_own(file, caller.id, now) {
        yours.push(PlaceView {
          position: ahead + 1,
          headroom,
          file: FileView(state, id, file, now),
        })
      }
    }

    NextToGo { queue_length: places.size, yours }
  })
}
