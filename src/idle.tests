fn idles(bytes: Str, end: End) -> List<Idle> { survey(bytes, end, 4).idles }

test "idle is found from either end, with its whole extent" {
  dump = "ab.........cdefxyxyxyxyx"
  expect idles(dump, :tail)[0] == Idle { near: 0, far: 9, period: 2 }
  expect idles(dump, :head)[0] == Idle { near: 2, far: 11, period: 1 }
  expect idles("abcabcabcabcabcabc", :head).is_empty()
}

test "the depths past an idle double from its far side" {
  expect survey("..........abcdefghijklmnopqrstuvwxyz", :head, 4).depths == [11, 12, 14, 18]
  expect survey("abcdefghijklmnopqrstuvwxyz", :head, 4) == Survey {}
}

test "a truck that pauses after every record has few idles listed" {
  dump = List.filled_by(1000, i => ".".repeat(100) + "{i}").join("")
  expect idles(dump, each(End.all)).size == 5
}
