// Files past their guarantee stay until their room is needed. Owners see the same queue that
// removals follow.
import error
import json { Json }
import time { Date }
import server/http { Request, SignedIn }
import server/verbs { Verbs }
import ./access
import ./queue { Lingerer, Place }
import ./state { database, State }
import ./views { FileView }

pub fn add_routes(edit router: http.Router<Text>) { router.read("GET /next-to-go", next_to_go) }

spec fn is_past_guarantee(state: State, id: Text, today: Date) -> Bool {
  state.files.row(id) is some(file) and file.guaranteed_through < today
}

// In the order that their guarantees ended, which settles ties in the queue.
fn lingerers(state: State, today: Date) -> List<Lingerer> {
  claim every file in result { is_past_guarantee(state, file.id, today) }

  var files = List<Lingerer>()
  for row in state.files.all_by(it => it.guarantee).before(today) {
    invariant every file in files { is_past_guarantee(state, file.id, today) }

    (id, file) = (row.key(), row.value())
    if file.lingers(today) {
      recent_downloads = state.recent_downloads(id, today)
      files.push(Lingerer { id, size: file.size, recent_downloads })
    }
  }

  files
}

fn removal_queue(state: State, today: Date) -> List<Place> {
  claim every place in result { is_past_guarantee(state, place.id, today) }

  var files = lingerers(state, today)
  queue.rank(edit files)
  queue.places(files, state.capacity - state.bytes_on_disk())
}

spec fn only_lingerers_went(before: State, after: State, today: Date) -> Bool {
  every id: Text {
    is_past_guarantee(before, id, today) or identical(after.files.row(id), before.files.row(id))
  }
}

// Call this in any change that adds bytes or lowers the capacity.
pub fn make_room(edit state: State, today: Date) {
  claim only_lingerers_went(old state, state, today)

  if state.bytes_on_disk() <= state.capacity { return }
  for place in removal_queue(state, today) {
    invariant only_lingerers_went(old state, state, today)

    if place.headroom >= 0 { break }
    state.remove_file(place.id)
  }

  // This takes a clock that was set back, and so revived guarantees whose room had been offered.
  if state.bytes_on_disk() > state.capacity {
    fail error.conflict("Guaranteed files are using that room.", code: "room_in_use")
  }
}

type Limit = Int where 1 <= it
data HowMany is http.Query { limit: Limit = 100 }

// `position` is among everyone's lingering files, and 1 goes first.
data PlaceView { position: Int, headroom: Int, file: FileView }
data NextToGo is Json { queue_length: Int, yours: List<PlaceView> }

fn next_to_go(caller: SignedIn<Text>, request: Request, wanted: HowMany) -> NextToGo {
  now = Clock.now()
  database.read(request, state => {
    places = removal_queue(state, time.date(now))
    var yours = List<PlaceView>()
    for ahead, Place { id, headroom } in places {
      if yours.size == wanted.limit { break }
      file = state.files.get(id) else panic("a queued file exists")
      if access.is_own(file, caller.id, now) {
        yours.push(PlaceView {
          position: ahead + 1,
          headroom,
          file: FileView(state, id, file, now),
        })
      }
    }

    NextToGo { queue_length: places.size, yours }
  })
}
