test "evenly spaced lengths take one run" {
  var lengths = Lengths.empty()
  for count in reverse 1..1000 { lengths.add(count * 16) }
  lengths.add(5)
  expect lengths.runs.size == 2
  expect lengths.summary() == Summary { ways: 1000, shortest: 5, longest: 15_984 }
  expect lengths.has(5) and lengths.has(32) and not lengths.has(33)
}
