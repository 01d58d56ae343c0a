import random
import ./fingerprints { Fingerprints }
import ./helpers { plain_offsets, spelled }
import ./ring { Ring }
import ./state { Dump, Truck }

// Takes steps until every one of the truck's dumps has been compared.
fn Comparison.caught_up(
  self,
  state: State,
  truck: Str,
  recorded: [u8],
  budget: Size = step_bytes,
) -> Comparison {
  var comparison = self
  while not comparison.is_complete(state, truck) {
    comparison = comparison.advanced(state, truck, recorded, budget)
  }

  comparison
}

test "the links have every fit that sliding the whole dumps finds" (seed: u64) {
  var rng = random.new(seed), state = State.empty(), earlier = List<Text>()
  min_overlap = 1 + rng.below(4)
  state.trucks.insert("T1", Truck { recorder_bytes: 12, min_overlap })
  for number in 1..=12 {
    // Few b's make long overlaps, and many of them.
    memory = spelled(rng.below(4096) & rng.below(4096), 12)
    ring = Ring { size: 12, write_position: 1 + rng.below(11), has_wrapped: rng.below(4) > 0 }
    (newest, oldest) = (memory[..ring.write_position], memory[ring.write_position..])
    recorded = if ring.has_wrapped { oldest + newest } else { copy newest }

    after = rng.below(2) * rng.below(number)
    budget = 1 + rng.below(4 * page_bytes)
    links = Comparison { count: after }.caught_up(state, "T1", recorded, budget).links
    for index, other in earlier {
      link = links.first_where(link => link.dump == index + 1)
      expected = if index < after { [] } else { plain_offsets(other, recorded, min_overlap) }
      expect (link is none) == expected.is_empty()
      for offset in -12..=12 {
        expect (link?.fits.allows(offset) else false) == expected.has(offset)
      }
    }

    dump = Dump { ring, sha256: "{number}", received_at: Moment.epoch() }
    comparison = Comparison.empty().caught_up(state, "T1", recorded)
    state.add_dump("T1", dump, memory, Fingerprints.of(recorded, min_overlap), comparison)
    earlier.push(recorded)
  }
}

fn add_unrolled(edit state: State, bytes: Str) {
  ring = Ring { size: bytes.size, write_position: 0, has_wrapped: true }
  dump = Dump { ring, sha256: bytes, received_at: Moment.epoch() }
  comparison = Comparison.empty().caught_up(state, "T1", bytes)
  state.add_dump("T1", dump, bytes, Fingerprints.of(bytes, 2), comparison)
}

test "a comparison catches up with the dumps that were saved meanwhile" {
  var state = State.empty(), comparison = Comparison.empty()
  state.trucks.insert("T1", Truck { recorder_bytes: 4, min_overlap: 2 })
  for bytes in ["abcd", "WXYZ", "efgh"] {
    add_unrolled(edit state, bytes)
    for _ in 0..each(0, 1, 2) { comparison = comparison.caught_up(state, "T1", "cdef") }
  }

  comparison = comparison.caught_up(state, "T1", "cdef")
  expect comparison.count == 3 and comparison.links.map(link => link.dump) == [1, 3]
}

test "a step compares only its budget, and dumps that are saved between steps aren't missed" {
  var state = State.empty()
  state.trucks.insert("T1", Truck { recorder_bytes: 4, min_overlap: 2 })
  for bytes in ["abcd", "WXYZ", "bcde", "defg", "efgh"] { add_unrolled(edit state, bytes) }

  var comparison = Comparison.empty(), progress = List<Text>()
  for step in 0..5 {
    if step == 2 { add_unrolled(edit state, "xxcd") }
    comparison = comparison.advanced(state, "T1", "cdef", budget: 2 * page_bytes)
    progress.push("{comparison.links.map(link => link.dump)} {comparison.candidates.size}")
  }

  expect progress == ["[] 4", "[1, 3] 2", "[1, 3, 4, 5] 0", "[1, 3, 4, 5] 1", "[1, 3, 4, 5, 6] 0"]
}
