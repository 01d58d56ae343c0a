fn listed(earlier: [u8], later: [u8], min_overlap: Size) -> List<Int> {
  lengths = overlap_lengths(earlier, later, min_overlap)
  List.filled_by(earlier.size + later.size + 2, n => Int(n)).filter(n => lengths.has(n))
}

test listed {
  "abcdef", "defghi", 3   => [3]
  "abcdef", "defghi", 4   => []
  "defghi", "abcdef", 1   => []
  "abcdef", "dXfghi", 1   => []
  "abc", "abcdef", 3      => [3]
  "ab0000", "00000c", 2   => [2, 3, 4]
  "xabaaba", "abaabay", 1 => [1, 3, 6]
  "", "abc", 1            => []
}

test "the only overlap is given just when there's one" (earlier: List<Bool>, later: List<Bool>) {
  a = earlier.map(bit => if bit { u8(1) } else { u8(0) })
  b = later.map(bit => if bit { u8(1) } else { u8(0) })
  var plain = List<Int>()
  for n in 2..=min(a.size, b.size) {
    if a.ends_with(b[..n]) { plain.push(n) }
  }

  lengths = overlap_lengths(a, b, 2)
  expect listed(a, b, 2) == plain
  expect lengths.is_empty() == plain.is_empty()
  expect (lengths.only() is not none) == (plain.size == 1)
}

// Comparing each length afresh would take hours here.
test "long filler takes linear time" {
  filler = List.filled(500_000, u8(0))
  lengths = overlap_lengths(filler, filler, 64)
  expect lengths.has(64) and lengths.has(500_000) and not lengths.has(63)
}
