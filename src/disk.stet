// Removed files and abandoned attempts stop counting at once, and take a while to leave the disk.
// An upload waits for that. If the disk can't say how full it is, the upload just goes ahead.
import io
import tasks
import unix { FileInfo }
import ./state { database }

// A disk that gains no room for this long really is full.
const time_to_free_room = 30s

// By this time, downloads and abandoned attempts have let go of their bytes.
const time_to_start_freeing = 7s

fn free_bytes() -> Int {
  if FileInfo.disk_space("{database.upload_folder().path}/blobs") is :ok(space)
      and space.total > 0 {
    space.available
  } else {
    Int.max_value()
  }
}

// No less than an upload has to leave free, which is twice the store's size and 1 MiB.
fn bytes_kept_for_store() -> Int {
  entries = io.list(database.upload_folder().path) catch _ { return 0 }

  // That file only holds spare room.
  2 * entries.filter(entry => entry.name != "state.room").sum(entry => entry.stat.size) + (1 << 20)
}

// A wait that goes on for as long as room is being freed.
pub type Wait { most_free: Int, last_gain: MonotonicTime }

pub fn Wait.new() -> Wait {
  Wait { most_free: free_bytes(), last_gain: Clock.monotonic() }
}

// Returns false if no room has been gained for as long as `patience`, or the request was canceled.
fn Wait.pause(edit self, patience: Duration) -> Bool {
  free = free_bytes()
  if free > @most_free {
    self = Wait { most_free: free, last_gain: Clock.monotonic() }
  }

  Clock.monotonic() < @last_gain + patience and tasks.sleep(200ms) is :woke
}

fn Wait.for_room(edit self, bytes: Int, patience: Duration) {
  while free_bytes() < bytes and @pause(patience) {}
}

// A body can't be read twice, so it mustn't run out of room partway. `attachments.receive` would
// start on a chunked one whatever its size, and doesn't allow for other uploads.
pub fn Wait.for_upload(edit self, size: Int, is_chunked: Bool) {
  margin = if is_chunked { bytes_kept_for_store() } else { 0 }
  @for_room(size + margin, time_to_free_room)

  // Some of their bytes may be written already, so this much room may never come.
  all_uploads = database.state().bytes_uploading()
  if all_uploads > size {
    @for_room(all_uploads + bytes_kept_for_store(), time_to_start_freeing)
  }
}

// Pauses after the disk has refused an upload, and returns whether to try it again.
pub fn Wait.for_more_room(edit self) -> Bool { @pause(time_to_free_room) }
