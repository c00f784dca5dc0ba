// Ranks the files that are past their guarantee, and says how soon each will have to go.
import ./units { ByteCount }

pub data Lingerer { id: Text, size: ByteCount, recent_downloads: Size }

// The file goes once more than `headroom` bytes arrive, so a negative one means now.
pub data Place { id: Text, headroom: Int }

spec fn is_no_more_wanted_per_byte(a: Lingerer, b: Lingerer) -> Bool {
  a.recent_downloads * b.size <= b.recent_downloads * a.size
}

// Multiplying out keeps it exact, where a float could round two huge files into a tie.
fn goes_before(a: Lingerer, b: Lingerer) -> Bool {
  i128(a.recent_downloads) * i128(b.size) < i128(b.recent_downloads) * i128(a.size)
}

// Puts the first to go first. Ties stay in the order that they came in.
pub fn rank(edit files: List<Lingerer>) {
  claim is_permutation(files, old files)
  claim every i in 1..files.size { is_no_more_wanted_per_byte(files[i - 1], files[i]) }

  files.sort_with(goes_before)
}

// `free` is the room that holds no bytes, which is negative if the disk is over capacity.
pub fn places(ranked: [Lingerer], free: Int) -> List<Place> {
  claim result.size == ranked.size
  claim every i in 0..ranked.size {
    result[i].id == ranked[i].id and result[i].headroom == free + ranked[..i].sum(file => file.size)
  }

  // Nothing has to go while there's room for everything.
  claim if free >= 0 {
    every place in result { place.headroom >= 0 }
  }

  var queue = List<Place>(), headroom = free
  for file in ranked {
    queue.push(Place { id: file.id, headroom })
    headroom += file.size
  }

  queue
}
