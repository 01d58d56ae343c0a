import random
import ./helpers { plain_offsets, spelled }
import ./samples { Sample, add_sample, sample_of, stored }
import ./state { Truck }

// Takes steps until every one of the truck's dumps has been compared.
pub fn caught_up(
  take so_far: Comparison,
  state: State,
  truck: Str,
  recorded: [u8],
  budget: Size = step_bytes,
) -> Comparison {
  var comparison = so_far
  while not comparison.is_complete(state, truck) {
    comparison = comparison.advanced(state, truck, recorded, budget)
  }

  comparison
}

test "the links have every fit that sliding the whole dumps finds" (seed: u64) {
  var rng = random.new(seed), earlier = List<List<u8>>()
  min_overlap = 1 + rng.below(4)
  var state = stored(Truck { recorder_bytes: 12, min_overlap }, [])
  for number in 1..=12 {
    // Few b's make long overlaps, and many of them.
    memory = spelled(rng.below(4096) & rng.below(4096), 12)
    sample = sample_of(memory, 1 + rng.below(11), has_wrapped: rng.below(4) > 0)
    recorded = sample.recorded

    after = rng.below(2) * rng.below(number)
    budget = 1 + rng.below(4 * page_bytes)
    links = caught_up(Comparison { count: after }, state, "T1", recorded, budget).links
    for index, other in earlier {
      link = links.first_where(link => link.dump == index + 1)
      expected = if index < after { [] } else { plain_offsets(other, recorded, min_overlap) }
      expect (link is none) == expected.is_empty()
      for offset in -12..=12 {
        expect (link?.fits.allows(offset) else false) == expected.has(offset)
      }
    }

    // The same dump may be drawn twice, and the store would refuse it under the same SHA-256.
    add_sample(edit state, Sample { ..sample, sha256: "{number}" })
    earlier.push(recorded)
  }
}

test "a comparison catches up with the dumps that were saved meanwhile" {
  var state = stored(Truck { recorder_bytes: 4, min_overlap: 2 }, [])
  var comparison = Comparison.empty()
  for bytes in ["abcd", "WXYZ", "efgh"] {
    add_sample(edit state, sample_of(bytes))
    for _ in 0..each(0, 1, 2) { comparison = caught_up(comparison, state, "T1", "cdef") }
  }

  comparison = caught_up(comparison, state, "T1", "cdef")
  expect comparison.count == 3 and comparison.links.map(link => link.dump) == [1, 3]
}

test "a step compares only its budget, and dumps that are saved between steps aren't missed" {
  samples = ["abcd", "WXYZ", "bcde", "defg", "efgh"].map(bytes => sample_of(bytes))
  var state = stored(Truck { recorder_bytes: 4, min_overlap: 2 }, samples)

  var comparison = Comparison.empty(), progress = List<Text>()
  for step in 0..5 {
    if step == 2 { add_sample(edit state, sample_of("xxcd")) }
    comparison = comparison.advanced(state, "T1", "cdef", budget: 2 * page_bytes)
    progress.push("{comparison.links.map(link => link.dump)} {comparison.candidates.size}")
  }

  expect progress == ["[] 4", "[1, 3] 2", "[1, 3, 4, 5] 0", "[1, 3, 4, 5] 1", "[1, 3, 4, 5, 6] 0"]
}
