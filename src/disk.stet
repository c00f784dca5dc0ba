// Removed files and abandoned attempts stop counting at once, and take a while to leave the disk.
// An upload waits for that. If the disk can't say how full it is, the upload just goes ahead.
import io
import tasks
import unix { FileInfo }
import ./state { database }

fn free_bytes() -> Int {
  if FileInfo.disk_space("{database.upload_folder().path}/blobs") is :ok(space)
      and space.total > 0 {
    space.available
  } else {
    Int.max_value()
  }
}

// No less than an upload has to leave free, which is twice the store's size and 1 MiB.
pub fn bytes_kept_for_store() -> Int {
  entries = io.list(database.upload_folder().path) catch _ { return 0 }

  // That file only holds spare room.
  2 * entries.filter(entry => entry.name != "state.room").sum(entry => entry.stat.size) + (1 << 20)
}

// A wait that goes on for as long as room is being freed.
pub type Wait { most_free: Int, last_gain: MonotonicTime }

pub fn Wait.new() -> Wait {
  Wait { most_free: free_bytes(), last_gain: Clock.monotonic() }
}

// Returns false if no room has been gained for as long as `patience`, or the request was canceled.
pub fn Wait.pause(edit self, patience: Duration) -> Bool {
  free = free_bytes()
  if free > @most_free {
    self = Wait { most_free: free, last_gain: Clock.monotonic() }
  }

  Clock.monotonic() < @last_gain + patience and tasks.sleep(200ms) is :woke
}

pub fn Wait.for_room(edit self, bytes: Int, patience: Duration) {
  while free_bytes() < bytes and @pause(patience) {}
}
