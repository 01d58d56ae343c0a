const text = "The quick brown fox jumps over the lazy dog, 0123456789 TIMES."

test "an overlap of any length is within its limit, and the limit is less than twice that" {
  (min_overlap, length) = (each(3, 4), each(4..=30))
  (earlier, later) = (text[..30], text[30 - length..60 - length])
  forward = overlap_limits([Fingerprints.of(earlier, min_overlap)], later, min_overlap)[0].forward
  backward = overlap_limits([Fingerprints.of(later, min_overlap)], earlier, min_overlap)[0].backward
  expect length <= forward < 2 * length and length <= backward < 2 * length
}

test "dumps that share nothing needn't be read" {
  expect overlap_limits([Fingerprints.of(text[..30], 4)], text[30..60], 4) == [Limits {}]
}

test "a stored fingerprint keeps its meaning" {
  expect Fingerprints.of([1, 2, 3], 2) == Fingerprints {
    heads: [0x9e37_79b9_7f4a_7c17],
    tails: [0x3c6e_f372_fe94_f82d],
    filler: Lengths.empty(),
  }

  expect Fingerprints.of("0000000", 3).filler == filler_lengths("000000")
}
