// The routes by which owners see and delete their files.
import json { Json }
import time
import server/http { Request, Response, SignedIn }
import server/verbs { Verbs }
import ./access
import ./lingering
import ./queue { Place }
import ./state { database, State }
import ./views { FileView }

pub fn add_routes(edit router: http.Router<Text>) {
  router.read("GET /files", list)
  router.read("GET /files/:id", show)
  router.read("GET /next-to-go", next_to_go)
  router.write("DELETE /files/:id", delete)
}

// Whether a view has the id and name of a file of this member's.
spec fn shows_own(state: State, member: Text, view: FileView) -> Bool {
  state.files.row(view.id) is some(file) and file.owner == member and file.name == view.name
}

type PageSize = Int where 1 <= it <= 1_000
data Paging is http.Query { from: Text = "", limit: PageSize = 100 }
data FilePage is Json { files: List<FileView>, next: Text? }

fn list(caller: SignedIn<Text>, request: Request, paging: Paging) -> FilePage {
  now = Clock.now()
  database.read(request, state => own_files(state, caller.id, now, paging))
}

fn own_files(state: State, member: Text, now: Moment, paging: Paging) -> FilePage {
  claim if succeeds {
    every view in result.files { shows_own(state, member, view) }
  }

  own = state.files.all_with_key(it => it.owner, member)
  page = own.page(paging.from, paging.limit, (id, file) => {
    if access.is_own(file, member, now) { some((id, file)) } else { none }
  })

  FilePage {
    files: page.items.map(((id, file)) => FileView(state, id, file, now)),
    next: page.next,
  }
}

fn show(caller: SignedIn<Text>, request: Request, id: Str) -> FileView {
  now = Clock.now()
  database.read(
    request,
    state => FileView(state, id, access.own_file(state, caller.id, id, now), now),
  )
}

type Limit = Int where 1 <= it
data HowMany is http.Query { limit: Limit = 100 }

// `position` is among everyone's lingering files, and 1 goes first.
data PlaceView { position: Int, headroom: Int, file: FileView }
data NextToGo is Json { queue_length: Int, yours: List<PlaceView> }

fn next_to_go(caller: SignedIn<Text>, request: Request, wanted: HowMany) -> NextToGo {
  now = Clock.now()
  database.read(request, state => own_places(state, caller.id, now, wanted.limit))
}

spec fn is_own_upload(state: State, member: Text, id: Text) -> Bool {
  state.files.row(id) is some(file) and file.owner == member and file.is_stored()
}

fn own_places(state: State, member: Text, now: Moment, limit: Limit) -> NextToGo {
  claim every shown in result.yours { shows_own(state, member, shown.file) }

  // Each is shown at its place in the queue that removals follow.
  claim if lingering.removal_queue(state, time.date(now)) returns queue {
    result.queue_length == queue.size and every shown in result.yours {
      queue.get(shown.position - 1) is some(place)
        and place.id == shown.file.id
        and place.headroom == shown.headroom
    }
  }

  // None is left out, unless the page is full of files that go before it.
  claim if lingering.removal_queue(state, time.date(now)) returns queue {
    every i, place in queue {
      if is_own_upload(state, member, place.id) {
        (any shown in result.yours { shown.position == i + 1 })
          or result.yours.size == limit and every shown in result.yours { shown.position <= i }
      }
    }
  }

  places = lingering.removal_queue(state, time.date(now))
  var yours = List<PlaceView>()
  for ahead, Place { id, headroom } in places {
    if yours.size == limit { break }
    file = state.files.get(id) else panic("a queued file exists")
    if access.is_own(file, member, now) {
      yours.push(PlaceView { position: ahead + 1, headroom, file: FileView(state, id, file, now) })
    }
  }

  NextToGo { queue_length: places.size, yours }
}

// This is also how an offer is declined.
fn delete(caller: SignedIn<Text>, request: Request, id: Str) -> Response {
  database.write(request, caller, (state, tx) => {
    _ = access.own_file(state, tx.user_id, id, tx.now)
    state.remove_file(id)
    http.empty(204)
  })
}
