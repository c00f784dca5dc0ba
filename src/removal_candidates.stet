// Finds the lingering files in the store, for lingering.stet to rank.
part of lingering

spec fn described(state: State, id: Text, today: Date) -> Lingerer {
  Lingerer {
    id,
    size: state.files.row(id)?.size else 1,
    recent_downloads: Size.of(downloads_of(state, id, today)) else 0,
  }
}

spec fn lingerers_among(state: State, ids: [Text], today: Date) -> [Lingerer] {
  ids.filter(id => is_lingering(state, id, today)).map(id => described(state, id, today))
}

spec fn is_described(state: State, file: Lingerer, today: Date) -> Bool {
  file.size == size_of(state, file.id)
    and file.recent_downloads == downloads_of(state, file.id, today)
}

// The first `count` files whose guarantees have ended, in the order that they did, which settles
// ties in the queue.
fn past_ids(state: State, today: Date, count: Int = Int.max_value()) -> List<Text> {
  state.files.all_by(it => it.guarantee).before(today.day_number()).limit(count).keys()
}

proof fn past_ids_agree(state: State, today: Date, count: Size) {
  claim if past_ids(state, today) returns all {
    if past_ids(state, today, count) returns first { first == all.first_items(count) }
  }
}

fn lingerers(state: State, ids: [Text], today: Date) -> List<Lingerer> {
  claim result == lingerers_among(state, ids, today)
  claim every file in result {
    is_lingering(state, file.id, today) and is_described(state, file, today)
  }

  var files = List<Lingerer>()
  for id in ids {
    file = state.files.get(id) else panic("an indexed file exists")
    if file.lingers(today) {
      files.push(Lingerer {
        id,
        size: file.size,
        recent_downloads: state.recent_downloads(id, today),
      })
    }
  }

  files
}

fn all_lingerers(state: State, today: Date) -> List<Lingerer> {
  claim every file in result {
    is_lingering(state, file.id, today) and is_described(state, file, today)
  }

  claim every id: Text {
    if is_lingering(state, id, today) { result.has(described(state, id, today)) }
  }

  ids = past_ids(state, today)
  prove every id: Text {
    if is_lingering(state, id, today) { ids.has(id) }
  }

  lingerers(state, ids, today)
}

// In the order that their guarantees ended. Once it has found `wanted` files with no recent
// downloads, no later file could go before those, and it stops. It takes ever longer lists of ids,
// since a proof doesn't know the order of a loop over an index.
fn first_lingerers(state: State, today: Date, wanted: Size) -> List<Lingerer> {
  claim every file in result { is_lingering(state, file.id, today) }
  claim if past_ids(state, today) returns all {
    result.is_prefix_of(lingerers_among(state, all, today))
      and (result == lingerers_among(state, all, today) or queue.idle(result).size >= wanted)
  }

  var files = List<Lingerer>(), seen: Size = 0, count: Size = wanted
  loop {
    invariant seen <= count
    invariant every file in files { is_lingering(state, file.id, today) }
    invariant if past_ids(state, today) returns all {
      seen <= all.size and files == lingerers_among(state, all[..seen], today)
    }

    ids = past_ids(state, today, count)
    proof past_ids_agree(state, today, count)
    prove if past_ids(state, today) returns all {
      all[..ids.size] == all[..seen] + ids[seen..] and all == all[..ids.size] + all[ids.size..]
    }

    files.append(lingerers(state, ids[seen..], today))
    seen = ids.size
    if seen < count or files.count(file => file.recent_downloads == 0) >= wanted { return files }
    count *= 2
  }
}
