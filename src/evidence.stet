// Gathers from the store all that stitch.stet needs to know about the dumps in use.
import ./filler {
  filler_lengths, filler_limit, lists_filler, only_filler_is_short, share_filler, start_is_enough,
}
import ./fits { Fits, finds_the_only_fit, fits_only_at, later_of, never_fit }
import ./lengths { Lengths }
import ./roster { Roster }
import ./state { Link, State }
import ./stitch { Evidence, Piece }

part proofs/evidence

// There's a piece for each dump that's in use, and for no others.
pub spec fn are_pieces_of(
  pieces: Map<Int, Piece>,
  state: State,
  truck: Str,
  roster: Roster,
) -> Bool {
  (every dump: Int { pieces.has(dump) == roster.is_in_use(dump) })
    and every dump, piece in pieces { is_piece_of(piece, state, truck, dump) }
}

spec fn is_piece_of(piece: Piece, state: State, truck: Str, number: Int) -> Bool {
  state.dumps.row((truck, number)) is some(dump)
    and piece.size == state.recorded(truck, number).size
    and piece.sha256 == dump.sha256
    and piece.is_first == not dump.ring.has_wrapped
}

// The fits are true of the stored bytes. They're of each pair of dumps in use that fits, and of no
// other dumps.
pub spec fn are_fits_of(
  pairs: Map<(Int, Int), Fits>,
  state: State,
  truck: Str,
  roster: Roster,
) -> Bool {
  (every pair, fits in pairs { is_fit_of(fits, state, truck, pair.0, pair.1) })
    and (every pair, _ in pairs { roster.is_in_use(pair.0) and roster.is_in_use(pair.1) })
    and every first: Int {
      every second: Int {
        if first < second
            and roster.is_in_use(first)
            and roster.is_in_use(second)
            and not pairs.has((first, second)) {
          never_fit(
            state.recorded(truck, first),
            state.recorded(truck, second),
            state.min_overlap_of(truck),
          )
        }
      }
    }
}

spec fn is_fit_of(fits: Fits, state: State, truck: Str, first: Int, second: Int) -> Bool {
  opaque
  fits.describes(
    state.recorded(truck, first),
    state.recorded(truck, second),
    state.min_overlap_of(truck),
  )
}

// A dump is disputed if, and only if, another arrived with the same bytes.
spec fn are_disputed_of(disputed: Set<Int>, pieces: Map<Int, Piece>) -> Bool {
  every dump: Int {
    disputed.has(dump)
      == (pieces.get(dump) is some(piece)
        and any other, twin in pieces { other != dump and twin.sha256 == piece.sha256 })
  }
}

// The lengths are true of the stored bytes, and none is left out that a pair's only fit could need.
spec fn is_filler_of(
  found: Map<Int, Lengths>,
  pairs: Map<(Int, Int), Fits>,
  state: State,
  truck: Str,
) -> Bool {
  required = state.min_overlap_of(truck)
  (every dump, lengths in found { lists_filler(lengths, state.recorded(truck, dump), required) })
    and every pair, fits in pairs { is_covered(found, pair, fits, required) }
}

pub fn evidence_at(state: State, truck: Str, roster: Roster) -> Evidence {
  claim succeeds == (state.trucks.row(truck) is not none)
  claim if succeeds and state.is_accurate(truck) {
    are_pieces_of(result.pieces, state, truck, roster)
      and are_fits_of(result.fits, state, truck, roster)
      and are_disputed_of(result.disputed, result.pieces)
      and is_filler_of(result.filler, result.fits, state, truck)
  }

  (pieces, fits) = (pieces_at(state, truck, roster), pairs_at(state, truck, roster))
  (disputed, filler) = (disputed_among(pieces), filler_among(state, truck, fits))
  Evidence { pieces, fits, disputed, filler }
}

fn pieces_at(state: State, truck: Str, roster: Roster) -> Map<Int, Piece> {
  claim if state.has_true_fingerprints(truck) { are_pieces_of(result, state, truck, roster) }
  claim every dump, piece in result { is_piece_of(piece, state, truck, dump) }
  claim every dump: Int {
    result.has(dump) == (roster.is_in_use(dump) and state.dumps.row((truck, dump)) is not none)
  }

  if roster.arrivals.size > state.dump_count(truck) { panic("a dump is never removed") }
  prove if state.has_true_fingerprints(truck) {
    every number: Int {
      not roster.is_in_use(number) or state.dumps.row((truck, number)) is not none
    }
  }

  var pieces = Map<Int, Piece>()
  for row in state.dumps.all().under(truck).through((truck, roster.arrivals.size)) {
    invariant every number, piece in pieces {
      roster.is_in_use(number) and is_piece_of(piece, state, truck, number)
    }

    invariant every number: Int {
      if roster.is_in_use(number) and state.dumps.row((truck, number)) is not none {
        pieces.has(number) or _rest.rows_left().has((truck, number))
      }
    }

    if not roster.is_in_use(row.key().1) { continue }
    dump = row.value()
    pieces[row.key().1] = Piece {
      size: dump.ring.recorded_size(),
      sha256: dump.sha256,
      identity: dump.identity(),
      is_first: not dump.ring.has_wrapped,
    }
  }

  pieces
}

// Returns the dumps that arrived with the same bytes as another. A repeat isn't stored, so those
// two differ in their write positions or in `wrapped`, and nothing says which is right.
fn disputed_among(pieces: Map<Int, Piece>) -> Set<Int> {
  claim are_disputed_of(result, pieces)

  var firsts = Map<Text, Int>(), disputed = Set<Int>()
  for dump, piece in pieces {
    invariant every digest, first in firsts {
      not _rest.has(first) and pieces.get(first) is some(each) and each.sha256 == digest
    }

    invariant every number, each in pieces {
      _rest.has(number)
        or (firsts.get(each.sha256) is some(first)
          and (first == number or (disputed.has(first) and disputed.has(number))))
    }

    invariant every number in disputed {
      pieces.get(number) is some(each)
        and any other, twin in pieces { other != number and twin.sha256 == each.sha256 }
    }

    if firsts.get(piece.sha256) is some(first) {
      disputed.add(first)
      disputed.add(dump)
    } else {
      firsts[piece.sha256] = dump
    }
  }

  disputed
}

// Returns the stored fits of each pair of dumps that are both in use.
fn pairs_at(state: State, truck: Str, roster: Roster) -> Map<(Int, Int), Fits> {
  claim every pair, fits in result {
    roster.is_in_use(pair.0) and roster.is_in_use(pair.1) and is_linked(state, truck, pair, fits)
  }

  claim every dump: Int {
    not roster.is_in_use(dump) or has_links_of(result, state, truck, roster, dump)
  }

  var pairs = Map<(Int, Int), Fits>()
  for row in state.links.all().under(truck).through((truck, roster.arrivals.size)) {
    invariant every pair, fits in pairs {
      roster.is_in_use(pair.0) and roster.is_in_use(pair.1) and is_linked(state, truck, pair, fits)
    }

    invariant every dump: Int {
      not roster.is_in_use(dump)
        or has_links_of(pairs, state, truck, roster, dump)
        or _rest.rows_left().has((truck, dump))
    }

    if roster.is_in_use(row.key().1) { add_links(edit pairs, roster, row.key().1, row.value()) }
  }

  pairs
}

// A dump has links to withdrawn dumps too, since those may be restored.
fn add_links(edit pairs: Map<(Int, Int), Fits>, roster: Roster, dump: Int, links: [Link]) {
  claim every link in links {
    not roster.is_in_use(link.dump) or pairs.has((link.dump, dump))
  }

  claim every pair, _ in old pairs { pairs.has(pair) }
  claim every pair, fits in pairs {
    identical((old pairs).get(pair), some(fits))
      or (pair.1 == dump
        and roster.is_in_use(pair.0)
        and any link in links { link.dump == pair.0 and identical(link.fits, fits) })
  }

  for link in links {
    if roster.is_in_use(link.dump) { pairs[(link.dump, dump)] = link.fits }
  }
}

// Looks up just the dumps that start with some pair's only fit, if that's short enough to be
// filler.
fn filler_among(state: State, truck: Str, pairs: Map<(Int, Int), Fits>) -> Map<Int, Lengths> {
  claim if succeeds and state.has_true_fingerprints(truck) {
    is_filler_of(result, pairs, state, truck)
  }

  claim succeeds == (state.trucks.row(truck) is not none)

  min_overlap = state.truck(truck).min_overlap
  var found = Map<Int, Lengths>()
  for (first, second), fits in pairs {
    invariant if state.has_true_fingerprints(truck) {
      every dump, lengths in found {
        lists_filler(lengths, state.recorded(truck, dump), state.min_overlap_of(truck))
      }
    }

    invariant every pair, each in pairs {
      _rest.has(pair) or is_covered(found, pair, each, state.min_overlap_of(truck))
    }

    offset = fits.only_offset() else continue
    later = later_of(first, second, offset)
    if fits.shared_at(offset) >= filler_limit(min_overlap) or found.has(later) { continue }
    found[later] = filler_of(state, truck, later, min_overlap)
  }

  found
}

// A dump that was stored before filler was refused has no list of it, so its start is read.
fn filler_of(state: State, truck: Str, dump: Int, min_overlap: Size) -> Lengths {
  claim if state.has_true_fingerprints(truck) and min_overlap == state.min_overlap_of(truck) {
    lists_filler(result, state.recorded(truck, dump), min_overlap)
  }

  if state.fingerprints.get((truck, dump))?.filler is some(stored) { return stored }
  size = min(filler_limit(min_overlap), state.ring(truck, dump).recorded_size())
  lengths = filler_lengths(state.read_recorded(truck, dump, 0, size))
  proof start_is_enough(lengths, state.recorded(truck, dump), min_overlap)
  lengths
}
