// Finds one of a truck's stretches, by its number or by a dump that it holds, and reads its bytes.
import codec
import error
import sha256
import ./evidence { are_fits_of, are_pieces_of, evidence_at }
import ./fits { allows_each_fit }
import ./roster { Roster }
import ./state { State }
import ./stitch { Evidence }
import ./stretch { Place, Stretch }

part proofs/locate

// The stored byte that the dump at `place` has for an offset in its stretch.
spec fn byte_of(state: State, truck: Str, place: Place, offset: Int) -> u8? {
  opaque
  state.recorded(truck, place.dump).get(offset - place.start)
}

spec fn agree(state: State, truck: Str, a: Place, b: Place) -> Bool {
  every offset in max(a.start, b.start)..min(a.end, b.end) {
    byte_of(state, truck, a, offset) == byte_of(state, truck, b, offset)
  }
}

// Any two of the stretch's dumps have the same bytes wherever both lie.
spec fn all_agree(state: State, truck: Str, stretch: Stretch) -> Bool {
  every a in stretch.places {
    every b in stretch.places { agree(state, truck, a, b) }
  }
}

// `bytes` is the stretch from `start` on, according to each of its dumps.
spec fn shows(bytes: [u8], start: Int, state: State, truck: Str, stretch: Stretch) -> Bool {
  every place in stretch.places {
    every offset in max(start, place.start)..min(start + bytes.size, place.end) {
      byte_of(state, truck, place, offset) == bytes[offset - start]
    }
  }
}

// A stretch to download, which is the one with this `number` in `version`. `tag` is for its etag.
pub data Located { version: Int, number: Int, stretch: Stretch, tag: Text }

// Fails with 404 if there's no such stretch.
pub fn stretch_at(state: State, truck: Str, version: Int, number: Int) -> Located {
  claim if succeeds and state.is_accurate(truck) { all_agree(state, truck, result.stretch) }

  stitched = stitch_roster(state, truck, state.roster_at(truck, version))
  if not (1 <= number <= stitched.stretches.size) { fail error.not_found() }
  stitched.located(version, number)
}

// Returns the stretch that holds a dump in the truck's latest version. Fails with 404 if there's no
// such dump, and with 409 if it's withdrawn.
pub fn stretch_holding(state: State, truck: Str, dump: Int) -> Located {
  spec latest = state.version_of(truck)
  claim succeeds == (state.trucks.row(truck) is not none and state.is_in_use(truck, latest, dump))
  claim if succeeds {
    result.version == latest and any place in result.stretch.places { place.dump == dump }
  }

  claim if succeeds and state.is_accurate(truck) { all_agree(state, truck, result.stretch) }

  version = state.latest_version(truck)
  roster = state.roster_at(truck, version)
  if not roster.has_arrived(dump) { fail error.not_found() }
  if roster.withdrawn.has(dump) {
    fail error.conflict("the dump is withdrawn", code: "withdrawn")
  }

  stitched = stitch_roster(state, truck, roster)
  index = stitched.stretches.find_where(stretch => stretch.holds(dump))
    else panic("each dump in use is in a stretch")
  stitched.located(version, index + 1)
}

// The stretches of the dumps in use, and the evidence that they came from.
data Stitched { evidence: Evidence, stretches: List<Stretch> }

fn stitch_roster(state: State, truck: Str, roster: Roster) -> Stitched {
  claim succeeds == (state.trucks.row(truck) is not none)
  claim if succeeds and state.is_accurate(truck) {
    every stretch in result.stretches { all_agree(state, truck, stretch) }
  }

  evidence = evidence_at(state, truck, roster)
  stretches = evidence.stitch()
  prove every stretch in stretches {
    if state.is_accurate(truck) { all_agree(state, truck, stretch) }
  } by {
    chained_dumps_agree(state, truck, roster, evidence, stretch)
  }

  Stitched { evidence, stretches }
}

fn Stitched.located(self, version: Int, number: Int) -> Located {
  stretch = @stretches[number - 1]
  Located { version, number, stretch, tag: tag_of(@evidence, stretch) }
}

// Identifies a stretch's bytes by the dumps that it's made of, and where each one is.
fn tag_of(evidence: Evidence, stretch: Stretch) -> Text {
  layout = stretch.places.map(place => "{place.start} {evidence.pieces[place.dump].identity}")
  codec.hex(sha256.sha256(layout.join("\n")))
}

pub fn read_stretch(
  state: State,
  truck: Str,
  stretch: Stretch,
  start: Size,
  end: Size,
) -> List<u8> {
  // There's one byte for each offset, and it's what every dump at that offset recorded.
  claim result.size == end - start
  claim if all_agree(state, truck, stretch) { shows(result, start, state, truck, stretch) }

  parts = stretch.parts(start, end)
  var bytes = List<u8>()
  for index, part in parts {
    invariant start + bytes.size == if index == 0 { start } else { parts[index - 1].end }
    invariant if all_agree(state, truck, stretch) { shows(bytes, start, state, truck, stretch) }

    origin = part.place.start
    more = state.read_recorded(truck, part.place.dump, part.start - origin, part.end - origin)
    prove every offset in part.start..part.end {
      byte_of(state, truck, part.place, offset) == more[offset - part.start]
    }

    bytes.append(more)
  }

  bytes
}
