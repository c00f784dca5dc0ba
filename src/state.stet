// The stored data, and the ways to edit it.
part promises, proofs/promises, rules

import time { Date }
import server/saved_state { Tx }
import server/store
import ./file { File, ordinary_pool }
import ./plan { Guarantee, Plan, Pool, Reserved, has_room, load, needed, promised, set_aside }
import ./tally { Tally }
import ./units { ByteCount, end_of_time, Name }

pub const admin_role = 1

// Room that's set aside for a flood of uploads, on each day from the first to the last.
pub data Reservation { name: Name, bytes: ByteCount, first_day: Date, last_day: Date }

// Indexes hold days by number, since a proof can't follow a range of Dates.
pub data ReservationIndexes { last_day: store.Index<Int> }

pub ReservationIndexes is store.Indexes<Text, Reservation> {
  fn add_keys(edit self, _id: Text, reservation: Reservation) {
    @last_day.add(reservation.last_day.day_number())
  }
}

pub data FileIndexes {
  owner: store.Index<Text>,
  owner_and_last_day: store.Index<(Text, Int)>,
  guarantee: store.Index<(Int, Text)>,  // the bytes that end on each day, in each pool
  on_disk: store.Index<Text>,           // one total, under the key ""
  uploading: store.Index<Text>,         // the same
  deadline: store.Due,
}

pub FileIndexes is store.Indexes<Text, File> {
  fn add_keys(edit self, _id: Text, file: File) {
    @owner.add(file.owner)
    @owner_and_last_day.add((file.owner, file.guaranteed_through.day_number()))
    @guarantee.add_amount((file.guaranteed_through.day_number(), file.pool), file.size)
    @deadline.add(file.deadline())
    if file.is_on_disk() { @on_disk.add_amount("", file.size) }
    if file.stage is :uploading(_) { @uploading.add_amount("", file.size) }
  }
}

pub type State {
  pub capacity: Size = 0,
  pub files: store.Table<Text, File, store.InMemory, FileIndexes> = store.Table(),
  pub downloads: store.Table<Text, Tally> = store.Table(),  // by file id
  pub reservations: store.Table<Text, Reservation, store.InMemory, ReservationIndexes> =
    store.Table(),
}

pub State is store.Tables

pub const database = saved_state.Database<State>.new()

pub fn State.bytes_on_disk(self) -> Size { @files.sum_by(it => it.on_disk, "") }

pub fn State.bytes_uploading(self) -> Size { @files.sum_by(it => it.uploading, "") }

pub fn State.empty_bytes(self) -> Int { @capacity - @bytes_on_disk() }

// A file may take up a reservation, but not leave one that could still be holding its room.
pub fn State.may_draw_on(self, file: File, pool: Text, today: Date) -> Bool {
  if pool == file.pool { return true }
  @reservations.has(pool)
    and not (@reservations.get(file.pool) is some(own) and today <= own.last_day)
}

pub fn State.add_file(edit self, id: Text, take file: File) {
  claim every day: Int {
    @load(day)
      == (old self).load(day)
        + max(kept_on(old file, day) - (old self).unused_in((old file).pool, day), 0)
  } by {
    file_added(old self, self, id, day)
  }

  @files.insert(id, file)
}

// Saves a file whose upload has moved on.
pub fn State.update_file(edit self, id: Text, take file: File) {
  proved require @files.row(id) is some(was)
    and key_of(was) == key_of(file)
    and was.size == file.size
  claim @promises_no_more(old self)

  spec before = self
  @files.put(id, file)
  prove every day: Int { @load(day) == before.load(day) } by { file_updated(before, self, id, day) }
}

// Saves a file whose guarantee has been extended.
pub fn State.extend_file(edit self, id: Text, take file: File) {
  proved require @files.row(id) is some(was)
    and was.size == file.size
    and was.guaranteed_through < file.guaranteed_through
  claim every day: Int { loads_as_extended(old self, self, id, day) } by {
    file_extended(old self, self, id, day)
  }

  @files.put(id, file)
}

pub fn State.remove_file(edit self, id: Text) {
  claim @promises_no_more(old self)

  spec before = self
  @files.remove(id)
  @downloads.remove(id)
  prove every day: Int { @load(day) <= before.load(day) } by { file_added(self, before, id, day) }
}

pub fn State.add_reservation(edit self, id: Text, take reservation: Reservation) {
  claim every day: Int { @load(day) == (old self).load(day) + @unused_in(id, day) } by {
    reservation_added(old self, self, id, day)
  }

  @reservations.insert(id, reservation)
}

pub fn State.remove_reservation(edit self, id: Text) {
  claim @promises_no_more(old self)

  spec before = self
  @reservations.remove(id)
  prove every day: Int { @load(day) <= before.load(day) } by {
    reservation_added(self, before, id, day)
  }
}

pub fn State.count_download(edit self, id: Str, today: Date) {
  var tally = @downloads.get(id) else Tally {}
  tally.add_one(today)
  @downloads.put(id, tally)
}

pub fn State.take_back_download(edit self, id: Str, day: Date) {
  _ = @downloads.update(id, tally => tally.remove_one(day))
}

pub fn State.recent_downloads(self, id: Str, today: Date) -> Size {
  @downloads.get(id)?.recent(today) else 0
}
