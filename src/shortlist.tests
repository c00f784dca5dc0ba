import ./samples { march }

type Small = Int where 1 <= it <= 3

data Drawn { kind: Kind, is_hidden: Bool, bytes: Small, last_day: Small }

test "a shortlist is the start of all the holders, sorted" (drawn: List<Drawn>, limit: Small) {
  var list = Shortlist(limit), all = List<Holder>()
  for i, Drawn { kind, is_hidden, bytes, last_day } in drawn {
    id: Text? = if is_hidden { none } else { "{i}" }
    holder = Holder { kind, id, bytes, last_day: march(last_day) }
    list.add(holder)
    all.push(holder)
  }

  all.sort_by(each => (-each.bytes, each.last_day, each.kind != :reservation, each.id is none))
  expect list.shown == all.first_items(limit)
  expect list.other_bytes == all[list.shown.size..].sum(each => each.bytes)
}
