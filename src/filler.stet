// Recognizes idle filler, which dumps from any two times can have in common.
import ./fits { Fits, fits_only_at }
import ./lengths { Lengths }
import ./overlap { is_overlap, repeats_of }

part proofs/filler

// Among the first `length` bytes, each one after the first `period` equals the byte that far
// before.
spec fn has_period(bytes: [u8], length: Int, period: Int) -> Bool {
  0 <= period
    and length <= bytes.size
    and every i in period..length { bytes[i] == bytes[i - period] }
}

// The first `length` bytes are one pattern that comes at least twice.
pub spec fn is_filler(bytes: [u8], length: Int) -> Bool {
  any period in 1..length / 2 + 1 { has_period(bytes, length, period) }
}

// All that two dumps share is filler, if `second` starts `offset` bytes after `first`.
pub spec fn share_filler(first: [u8], second: [u8], offset: Int) -> Bool {
  length = min(first.size, offset + second.size) - max(0, offset)
  if offset < 0 { is_filler(first, length) } else { is_filler(second, length) }
}

// These are the lengths at which the dump's start is filler, as far as `filler_limit`.
pub spec fn lists_filler(lengths: Lengths, recorded: [u8], min_overlap: Int) -> Bool {
  opaque
  every n: Int {
    lengths.has(n) == (n <= 2 * min_overlap and is_filler(recorded, n))
  }
}

// Two dumps that share filler also fit with one pattern less of it. So it can only be their one way
// if it's shorter than this.
pub fn filler_limit(min_overlap: Size) -> Int { 2 * min_overlap }

// Returns each length at which the start of `bytes` is filler.
pub fn filler_lengths(bytes: [u8]) -> Lengths {
  claim every n: Int { result.has(n) == is_filler(bytes, n) }

  // `reach[n]` is the longest start that repeats a pattern of at most n bytes.
  repeats = repeats_of(bytes)
  var reach = List.filled(bytes.size / 2 + 1, u32(0))
  for period in 1..reach.size {
    invariant every i in 0..period { is_reach(bytes, i, reach[i]) }

    reach[period] = max(reach[period - 1], u32(period + repeats[period]))
  }

  var lengths = Lengths.empty()
  for length in reverse 2..bytes.size + 1 {
    invariant every n: Int { lengths.has(n) == (n >= length and is_filler(bytes, n)) }

    if reach[length / 2] >= length { lengths.add(length) }
  }

  lengths
}
