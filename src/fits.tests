import ./helpers { fits_of, plain_offsets, spelled }

fn only_offset_of(first: Str, second: Str) -> Int? { fits_of(first, second, 3).only_offset() }

test only_offset_of {
  "abcdef", "defghi" => 3
  "defghi", "abcdef" => -3
  "abcdef", "abcdef" => 0
  "abc", "abcdef"    => 0
  "abcdef", "efghij" => none
  "ab0000", "0000cd" => none
  "abcdef", "defabc" => none
  "000000", "000000" => none
}

test "every pair of small dumps fits as the plain model says" {
  (first_size, second_size) = (each(1..=6), each(1..=6))
  for a in 0..1 << first_size {
    for b in 0..1 << second_size {
      (first, second) = (spelled(a, first_size), spelled(b, second_size))
      (fits, plain) = (fits_of(first, second, 2), plain_offsets(first, second, 2))
      expect fits.is_empty() == plain.is_empty()
      expect fits.only_offset() == if plain.size == 1 { plain.first() } else { none }
      for offset in -7..=7 { expect fits.allows(offset) == plain.has(offset) }
    }
  }
}
