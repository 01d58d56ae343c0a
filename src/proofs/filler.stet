part of filler

// `reach` is the longest start of `bytes` that has a period of at most `longest`.
spec fn is_reach(bytes: [u8], longest: Int, reach: Int) -> Bool {
  opaque
  every n: Int {
    n < 1 or (n <= reach) == any period in 1..longest + 1 { has_period(bytes, n, period) }
  }
}

// The bytes as far as `filler_limit` are enough to list a dump's filler.
pub proof fn start_is_enough(lengths: Lengths, recorded: [u8], min_overlap: Size) {
  spec start = recorded[..min(2 * min_overlap, recorded.size)]

  require every n: Int { lengths.has(n) == is_filler(start, n) }

  claim lists_filler(lengths, recorded, min_overlap)
}

// Two dumps that overlap by filler of `filler_limit` bytes or more have a shorter overlap too.
proof fn long_filler_fits_again(earlier: [u8], later: [u8], length: Int, min_overlap: Int) {
  require is_overlap(earlier, later, length), is_filler(later, length), length >= 2 * min_overlap
  claim any n in min_overlap..length { is_overlap(earlier, later, n) }

  // It's shorter by one pattern, which is at most half of it.
  prove every period in 1..length / 2 + 1 {
    if has_period(later, length, period) { is_overlap(earlier, later, length - period) }
  }
}

// So filler that long is never their only fit.
pub proof fn only_filler_is_short(
  fits: Fits,
  first: [u8],
  second: [u8],
  offset: Int,
  min_overlap: Int,
) {
  require fits.describes(first, second, min_overlap)
  require fits_only_at(first, second, offset, min_overlap), share_filler(first, second, offset)
  claim fits.shared_at(offset) < 2 * min_overlap

  length = min(first.size, offset + second.size) - max(0, offset)
  if length >= 2 * min_overlap {
    if length == first.size - offset and is_overlap(first, second, length) {
      long_filler_fits_again(first, second, length, min_overlap)
    } else {
      long_filler_fits_again(second, first, length, min_overlap)
    }
  }
}
