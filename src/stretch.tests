fn stretch_of(spans: [(Size, Size)]) -> Stretch? {
  Stretch.of(List.filled_by(spans.size, i => Place {
    dump: i + 1,
    start: spans[i].0,
    end: spans[i].1,
  }))
}

test "a stretch has no hole" {
  expect stretch_of([(0, 8), (7, 15)])?.size() == 15
  expect stretch_of([(0, 8), (8, 16)]) is none
  expect stretch_of([(1, 8)]) is none
  expect stretch_of([]) is none
}

test "shared bytes are read from one dump" {
  stretch = stretch_of([(0, 8), (0, 8), (2, 10), (7, 15)]) else panic("these form a stretch")
  parts = stretch.parts(3, 12).map(part => (part.place.dump, part.start, part.end))
  expect parts == [(1, 3, 8), (3, 8, 10), (4, 10, 12)]
}
