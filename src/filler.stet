// Recognizes idle filler, which dumps from any two times can have in common.
import ./lengths { Lengths }
import ./overlap { repeats_of }

// Two dumps that share filler also fit with one pattern less of it. So it can only be their one way
// if it's shorter than this.
pub fn filler_limit(min_overlap: Size) -> Int { 2 * min_overlap }

// Returns each length at which the start of `bytes` is one pattern that comes at least twice.
pub fn filler_lengths(bytes: [u8]) -> Lengths {
  // `reach[n]` is the longest start that repeats a pattern of at most n bytes.
  repeats = repeats_of(bytes)
  var reach = List.filled(bytes.size / 2 + 1, u32(0))
  for period in 1..reach.size {
    reach[period] = max(reach[period - 1], u32(period + repeats[period]))
  }

  var lengths = Lengths.empty()
  for length in reverse 2..bytes.size + 1 {
    if reach[length / 2] >= length { lengths.add(length) }
  }

  lengths
}
