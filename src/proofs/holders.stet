// What's true of the shortlist as holders.stet fills it.
part of holders

spec fn Inquiry.has_only_real(self, list: Shortlist) -> Bool {
  every holder in list.added() {
    @shows_only_own(holder) and if @state.has_true_totals() { @is_real(holder) } else { true }
  }
}

spec fn Inquiry.has_files(self, list: Shortlist, key: (Int, Text)) -> Bool {
  every id: Text {
    if @state.files.row(id) is some(file) and key_of(file) == key {
      any holder in list.added() { @stands_for_file(holder, id) }
    }
  }
}

spec fn Inquiry.has_pool(self, list: Shortlist, pool: Pool) -> Bool {
  (every each in pool.guarantees { @has_files(list, (each.last_day, pool.id)) })
    and if @state.has_true_totals() and @state.unused_in(pool.id, @day.day_number()) > 0 {
      any holder in list.added() { @stands_for_reservation(holder, pool.id) }
    } else {
      true
    }
}

spec fn extends(list: Shortlist, before: Shortlist) -> Bool {
  list.limit == before.limit and every holder in before.added() { list.added().has(holder) }
}
