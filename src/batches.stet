// How many lingering files one change removes. Other writers wait for a change, so it's kept short.

// A change of capacity has just the one batch, and is refused if it would need more.
pub const for_capacity = 1_000

// An upload takes as many batches as it needs.
pub const first_for_upload = 1_000

// Each batch may have to rank every downloaded file again, because a new download can change their
// order. Removing a fixed share of them keeps the whole job's time in proportion to the queue.
const batches_per_queue = 32

// This keeps a batch well within what one change may write.
const largest = 50_000

pub fn later_for_upload(first: Size, downloaded_files: Size) -> Size {
  max(first, min(downloaded_files / batches_per_queue, largest))
}

expect [0, 32_031, 64_000, 2_500_000].map(count => later_for_upload(first_for_upload, count))
  == [1_000, 1_000, 2_000, 50_000]
