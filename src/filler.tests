import ./helpers { shares_filler, spelled }

fn is_all_filler(bytes: Str) -> Bool { filler_lengths(bytes).has(bytes.size) }

test is_all_filler {
  ""       => false
  "0"      => false
  "00"     => true
  "001"    => false
  "xyx"    => false
  "xyxyx"  => true
  "001001" => true
  "000100" => false
}

test "every start of every short dump is filler just if the plain model says so" {
  size = each(1..=11)
  for number in 0..1 << size {
    bytes = spelled(number, size)
    lengths = filler_lengths(bytes)
    for n in 0..=size { expect lengths.has(n) == shares_filler(bytes[..n], bytes, 0) }
  }
}
