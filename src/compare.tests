import random
import ./fingerprints { Fingerprints }
import ./helpers { plain_offsets, spelled }
import ./ring { Ring }
import ./state { Dump, Truck }

test "the links have every fit that sliding the whole dumps finds" (seed: u64) {
  var rng = random.new(seed), state = State {}, earlier = List<Text>()
  min_overlap = 1 + rng.below(4)
  state.trucks.insert("T1", Truck { recorder_bytes: 12, min_overlap })
  for number in 1..=12 {
    // Few b's make long overlaps, and many of them.
    memory = spelled(rng.below(4096) & rng.below(4096), 12)
    ring = Ring { size: 12, write_position: 1 + rng.below(11), has_wrapped: rng.below(4) > 0 }
    (newest, oldest) = (memory[..ring.write_position], memory[ring.write_position..])
    recorded = if ring.has_wrapped { oldest + newest } else { copy newest }

    after = rng.below(2) * rng.below(number)
    links = find_links(state, "T1", after, recorded)
    for index, other in earlier {
      link = links.first_where(link => link.dump == index + 1)
      expected = if index < after { [] } else { plain_offsets(other, recorded, min_overlap) }
      expect (link is none) == expected.is_empty()
      for offset in -12..=12 {
        expect (link?.fits.allows(offset) else false) == expected.has(offset)
      }
    }

    dump = Dump { ring, sha256: "{number}", received_at: Moment.epoch() }
    state.add_dump("T1", dump, memory, Fingerprints.of(recorded, min_overlap), links)
    earlier.push(recorded)
  }
}
