// What's true of the shortlist as holders.stet fills it.
part of holders

spec fn has_only_real(list: Shortlist, state: State, member: Text, day: Date) -> Bool {
  every holder in list.added() {
    shows_only_own(state, member, holder)
      and if state.has_true_totals() { is_real(state, day, holder) } else { true }
  }
}

spec fn has_files(list: Shortlist, state: State, day: Date, key: (Int, Text)) -> Bool {
  every id: Text {
    if state.files.row(id) is some(file) and key_of(file) == key {
      any holder in list.added() { stands_for_file(state, day, holder, id) }
    }
  }
}

spec fn has_pool(list: Shortlist, state: State, day: Date, pool: Pool) -> Bool {
  (every each in pool.guarantees { has_files(list, state, day, (each.last_day, pool.id)) })
    and if state.has_true_totals() and state.unused_in(pool.id, day.day_number()) > 0 {
      any holder in list.added() { stands_for_reservation(state, day, holder, pool.id) }
    } else {
      true
    }
}

spec fn extends(list: Shortlist, before: Shortlist) -> Bool {
  list.limit == before.limit and every holder in before.added() { list.added().has(holder) }
}
