// The rules that every change to the stored data has to pass. state.tests breaks each on purpose.
part of state

const max_promised_files_per_member = 10_000

pub State is saved_state.Stored {
  keeps_members = true
  keeps_files = true

  // Each `proved require` is proved of every route and job. That only works in this function.
  fn rules(before: State, after: State, edit tx: Tx) {
    // A new field won't compile until it's listed here.
    State { capacity, files: _, downloads: _, reservations: _ } = after
    today = time.date(tx.now)

    kept_guarantees = tx.keeps_rule(
      "only its owner ends or extends a file's guarantee",
      guarantees_stand(before, after, tx.user_id, today),
    )
    proved require kept_guarantees

    kept_room = tx.keeps_rule(
      "only an administrator manages room",
      is_room_unchanged(before, after) or tx.role >= admin_role,
    )
    proved require kept_room

    tx.guard_rule(
      "guarantees and reservations fit on every day",
      changed_days_fit(before, after, today),
    )
    if not tx.skips_proof {
      proved require if before.has_true_totals() { after.overfills_no_day(before, today) }
    }

    tx.guard_rule("the files fit on the disk", after.bytes_on_disk() <= capacity)

    tx.guard_rule(
      "a member's files are within quota",
      are_within_quota(before, after, today),
      message: "You have too many files.",
    )
  }
}

// Whether each uploaded file that's still guaranteed is as it was, unless `user` owns it and has
// deleted or extended it.
fn guarantees_stand(before: State, after: State, user: Str, today: Date) -> Bool {
  after.files.all_changes(before.files, (_, old_file, new_file) => {
    was = old_file else return true
    if not was.is_stored() or was.guaranteed_through < today { return true }
    file = new_file else return was.owner == user
    file == was or was.owner == user and after.is_extension(was, file, today)
  })
}

// Whether `file` is `was` with a later date, and perhaps a reservation, and is otherwise the same.
fn State.is_extension(self, was: File, file: File, today: Date) -> Bool {
  was.guaranteed_through < file.guaranteed_through
    and @may_draw_on(was, file.pool, today)
    and file == File { ..was, guaranteed_through: file.guaranteed_through, pool: file.pool }
}

fn is_room_unchanged(before: State, after: State) -> Bool {
  after.capacity == before.capacity
    and after.reservations.all_changes(before.reservations, (_, _, _) => false)
}

// A clock that's set back revives guarantees, and that mustn't block every other change. So a
// change answers only for these days, which are the ones that it could overfill:
// - A lower capacity answers for every day from today on.
// - A reservation answers for its own days, from today on.
// - A file answers for the days that it gains.
fn changed_days_fit(before: State, after: State, today: Date) -> Bool {
  capacity_suffices = after.capacity >= before.capacity or after.fits(today, end_of_time)
  reservations_fit = after.reservations.all_changes(before.reservations, (_, _, new) => {
    reservation = new else return true
    after.fits(max(today, reservation.first_day), reservation.last_day)
  })

  files_fit = after.files.all_changes(before.files, (_, old_file, new_file) => {
    file = new_file else return true
    first = after.first_day_gained(old_file, file, today) else return true
    after.fits(first, file.guaranteed_through)
  })

  capacity_suffices and reservations_fit and files_fit
}

// A file keeps the days that it had, unless its size changes or it moves to a pool that it may not
// draw on. Then it gains all of its days, as a new one does. It's none if the calendar has no more.
fn State.first_day_gained(self, old_file: File?, file: File, today: Date) -> Date? {
  was = old_file else return today
  keeps_its_days = was.size == file.size and @may_draw_on(was, file.pool, today)
  if keeps_its_days { was.first_day_to_gain(today) } else { today }
}

// A file begins to count when it's offered, and when it stops lingering.
fn are_within_quota(before: State, after: State, today: Date) -> Bool {
  after.files.all_new_values(
    before.files,
    file => (file.owner, file.lingers(today)),
    ((owner, _)) => after.promised_file_count(owner, today) <= max_promised_files_per_member,
  )
}

// A member's offers, uploads under way and guaranteed files.
fn State.promised_file_count(self, owner: Text, today: Date) -> Size {
  @files.all_by(it => it.owner_and_last_day).under(owner).from((owner, today.day_number())).count()
}
