// Ranks the files that are past their guarantee, and says how soon each will have to go.
import ./units { ByteCount }

pub data Lingerer { id: Text, size: ByteCount, recent_downloads: Size }

// The file goes once uploads of more than `headroom` bytes have begun, so a negative one means now.
pub data Place { id: Text, headroom: Int }

spec fn is_no_more_wanted_per_byte(a: Lingerer, b: Lingerer) -> Bool {
  a.recent_downloads * b.size <= b.recent_downloads * a.size
}

// Multiplying out keeps it exact, where a float could round two huge files into a tie.
fn goes_before(a: Lingerer, b: Lingerer) -> Bool {
  i128(a.recent_downloads) * i128(b.size) < i128(b.recent_downloads) * i128(a.size)
}

// Those with no recent downloads. They all tie, and go before any other.
pub spec fn idle(files: [Lingerer]) -> [Lingerer] {
  files.filter(file => file.recent_downloads == 0)
}

// Puts the first to go first. Ties stay in the order that they came in.
pub fn ranked(files: [Lingerer]) -> List<Lingerer> {
  claim is_permutation(result, files)
  claim every j in 0..result.size {
    every i in 0..j { is_no_more_wanted_per_byte(result[i], result[j]) }
  }

  claim idle(files).is_prefix_of(result)

  var downloaded = files.filter(file => file.recent_downloads != 0)
  downloaded.sort_with(goes_before)
  files.filter(file => file.recent_downloads == 0) + downloaded
}

// `free` is the room that holds no bytes, which is negative if the disk is over capacity.
pub fn places(files: [Lingerer], free: Int) -> List<Place> {
  claim result.size == files.size
  claim every i in 0..files.size {
    result[i].id == files[i].id and result[i].headroom == free + files[..i].sum(file => file.size)
  }

  claim every i in 1..files.size {
    result[i].headroom == result[i - 1].headroom + files[i - 1].size
  }

  // Nothing has to go while there's room for everything.
  claim every place in result { place.headroom >= free }

  var queue = List<Place>(), headroom = free
  for file in files {
    queue.push(Place { id: file.id, headroom })
    headroom += file.size
  }

  queue
}
