fn unrolled(dump: Str, write_position: Size, has_wrapped: Bool) -> Text {
  Ring { size: dump.size, write_position, has_wrapped }.unroll(dump).utf8_lossy()
}

test unrolled {
  "abcde", 0, true  => "abcde"
  "fgcde", 2, true  => "cdefg"
  "fghie", 4, true  => "efghi"
  "ab...", 2, false => "ab"
}

test "a located range is that part of the unrolled dump" {
  dump = "abcde".bytes
  ring = Ring { size: 5, write_position: each(1..5), has_wrapped: each(true, false) }
  for start in 0..=ring.recorded_size() {
    for end in start..=ring.recorded_size() {
      (a, b) = ring.locate(start, end)
      expect concat([dump[a.start..a.end], dump[b.start..b.end]]) == ring.unroll(dump)[start..end]
    }
  }
}
