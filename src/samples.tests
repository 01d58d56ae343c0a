// Makes dumps for several modules' tests, and stores them as an upload would.
import codec
import sha256
import ./compare { Comparison, caught_up }
import ./fingerprints { Fingerprints }
import ./ring { Ring }
import ./state { Dump, State, Truck }

// What a recorder of `size` bytes holds once `written` has been written to it.
pub fn memory_after(written: [u8], size: Size, unwritten: u8 = 0) -> List<u8> {
  var memory = List.filled(size, unwritten)
  for at in max(written.size - size, 0)..written.size { memory[at % size] = written[at] }
  memory
}

// An upload, and what it says was recorded, oldest byte first.
pub data Sample { memory: List<u8>, sha256: Text, ring: Ring, recorded: List<u8> }

pub fn sample_of(memory: [u8], write_position: Size = 0, has_wrapped: Bool = true) -> Sample {
  (newest, oldest) = (memory[..write_position], memory[write_position..])
  Sample {
    memory: copy memory,
    sha256: codec.hex(sha256.sha256(memory)),
    ring: Ring { size: memory.size, write_position, has_wrapped },
    recorded: if has_wrapped { concat([oldest, newest]) } else { copy newest },
  }
}

// Saves truck T1's next dump. An old one is stored as it was before filler was refused.
pub fn add_sample(edit state: State, sample: Sample, is_old: Bool = false) {
  dump = Dump { ring: sample.ring, sha256: sample.sha256, received_at: Moment.epoch() }
  var fingerprints = Fingerprints.of(sample.recorded, state.truck("T1").min_overlap)
  if is_old {
    fingerprints = Fingerprints { heads: fingerprints.heads, tails: fingerprints.tails }
  }

  comparison = caught_up(Comparison.empty(), state, "T1", sample.recorded)
  state.add_dump("T1", dump, sample.memory, fingerprints, comparison)
}

// A store with just truck T1 and these dumps, of which the first `old_count` are old.
pub fn stored(truck: Truck, samples: [Sample], old_count: Int = 0) -> State {
  var state = State.empty()
  state.trucks.insert("T1", truck)
  for index, sample in samples { add_sample(edit state, sample, is_old: index < old_count) }
  state
}
