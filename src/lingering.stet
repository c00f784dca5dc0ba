// Files past their guarantee stay until their room is needed. Owners see the same queue that
// removals follow.
part removal_candidates

import error
import time { Date }
import ./queue { Lingerer, Place }
import ./state { State }
import ./tally

spec fn is_lingering(state: State, id: Text, today: Date) -> Bool {
  state.files.row(id) is some(file)
    and file.guaranteed_through < today
    and file.stage is not :offered(_)
}

spec fn size_of(state: State, id: Text) -> Int { state.files.row(id)?.size else 0 }

spec fn downloads_of(state: State, id: Text, today: Date) -> Int {
  if state.downloads.row(id) is some(counts) { tally.in_last_week(counts, today) } else { 0 }
}

// A file's headroom is the empty room, and that of the files ahead of it.
spec fn are_headrooms_right(state: State, places: [Place]) -> Bool {
  every i, place in places {
    place.headroom
      == if i == 0 {
        state.empty_bytes()
      } else {
        places[i - 1].headroom + size_of(state, places[i - 1].id)
      }
  }
}

// Fewer recent downloads per byte come first.
spec fn is_in_order(state: State, places: [Place], today: Date) -> Bool {
  every j in 0..places.size {
    every i in 0..j {
      downloads_of(state, places[i].id, today) * size_of(state, places[j].id)
        <= downloads_of(state, places[j].id, today) * size_of(state, places[i].id)
    }
  }
}

// The queue that owners are shown.
pub fn removal_queue(state: State, today: Date) -> List<Place> {
  claim every place in result { is_lingering(state, place.id, today) }
  claim every id: Text {
    if is_lingering(state, id, today) {
      any place in result { place.id == id }
    }
  }

  claim is_in_order(state, result, today)
  claim are_headrooms_right(state, result)
  claim every place in result { place.headroom >= state.empty_bytes() }

  files = queue.ranked(all_lingerers(state, today))
  prove every file in files {
    is_lingering(state, file.id, today) and is_described(state, file, today)
  }

  prove every id: Text {
    if is_lingering(state, id, today) { files.has(described(state, id, today)) }
  }

  queue.places(files, state.empty_bytes())
}

// The first `length` places in that queue, which can usually be found without ranking all of it.
fn front_of_queue(state: State, today: Date, length: Size) -> List<Place> {
  claim every place in result { is_lingering(state, place.id, today) }
  claim if removal_queue(state, today) returns whole { result == whole.first_items(length) }

  files = first_lingerers(state, today, length)
  prove if all_lingerers(state, today) returns all {
    files.is_prefix_of(all) and (files == all or queue.idle(files).size >= length)
  }

  queue.places(queue.ranked(files).first_items(length), state.empty_bytes())
}

spec fn only_lingerers_went(before: State, after: State, today: Date) -> Bool {
  every id: Text {
    is_lingering(before, id, today) or identical(after.files.row(id), before.files.row(id))
  }
}

// Whether a file has gone if these places say that `incoming` bytes need its room, and is otherwise
// as it was.
spec fn went_as_shown(
  before: State,
  after: State,
  id: Text,
  shown: [Place],
  incoming: Int,
) -> Bool {
  if any place in shown { place.id == id and place.headroom < incoming } {
    after.files.row(id) is none
  } else {
    identical(after.files.row(id), before.files.row(id))
  }
}

// The same, by the first `batch` places in the queue that owners were shown.
pub spec fn followed_queue(
  before: State,
  after: State,
  id: Text,
  today: Date,
  incoming: Int,
  batch: Size,
) -> Bool {
  if removal_queue(before, today) returns shown {
    went_as_shown(before, after, id, shown.first_items(batch), incoming)
  }
}

// Removes lingering files until `incoming` more bytes fit. Returns false if it stopped at
// `max_removals`, and so has to be called again in another change.
pub fn make_room(edit state: State, today: Date, incoming: Size, max_removals: Size) -> Bool {
  claim only_lingerers_went(old state, state, today)

  // Just those files go whose room is needed, by the queue that their owners are shown.
  claim every id: Text {
    followed_queue(old state, state, id, today, incoming, max_removals)
  }

  claim state.promises_no_more(old state)
  claim if succeeds { result == (incoming <= state.empty_bytes()) }

  if incoming <= state.empty_bytes() { return true }
  places = front_of_queue(state, today, max_removals)
  for done, place in places {
    invariant every id: Text {
      went_as_shown(old state, state, id, places[..done], incoming)
    }

    invariant state.promises_no_more(old state)

    if incoming > place.headroom { state.remove_file(place.id) }
  }

  if incoming <= state.empty_bytes() { return true }
  if places.size == max_removals { return false }

  // This takes a clock that was set back, and so revived guarantees whose room had been offered.
  fail error.conflict("Guaranteed files are using that room.", code: "room_in_use")
}
