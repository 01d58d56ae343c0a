test "a stored fingerprint keeps its meaning" {
  expect Fingerprints.of([1, 2, 3], 2) == Fingerprints {
    heads: [0x9e37_79b9_7f4a_7c17],
    tails: [0x3c6e_f372_fe94_f82d],
    filler: Lengths.empty(),
    size: 3,
  }

  expect Fingerprints.of("0000000", 3).filler == filler_lengths("000000")
}
