part of evidence

// The later dump of the pair has a stored link to the earlier, with these fits.
spec fn is_linked(state: State, truck: Str, pair: (Int, Int), fits: Fits) -> Bool {
  opaque
  state.links.row((truck, pair.1)) is some(links)
    and any link in links { link.dump == pair.0 and identical(link.fits, fits) }
}

// `pairs` has each of the dump's stored links to a dump in use.
spec fn has_links_of(
  pairs: Map<(Int, Int), Fits>,
  state: State,
  truck: Str,
  roster: Roster,
  dump: Int,
) -> Bool {
  if state.links.row((truck, dump)) is some(links) {
    every link in links {
      not roster.is_in_use(link.dump) or pairs.has((link.dump, dump))
    }
  } else {
    true
  }
}

// `found` has the pair's later dump, if their only fit is short enough to be filler.
spec fn is_covered(
  found: Map<Int, Lengths>,
  pair: (Int, Int),
  fits: Fits,
  min_overlap: Int,
) -> Bool {
  offset = fits.only_offset() else return true
  fits.shared_at(offset) >= 2 * min_overlap or found.has(if offset < 0 { pair.0 } else { pair.1 })
}

// A pair's only fit is refused as filler if, and only if, the stored bytes that they share are.
pub proof fn finds_just_the_filler(
  state: State,
  truck: Str,
  roster: Roster,
  evidence: Evidence,
  a: Int,
  b: Int,
  offset: Int,
) {
  require are_fits_of(evidence.fits, state, truck, roster)
  require is_filler_of(evidence.filler, evidence.fits, state, truck)
  require evidence.fits.has((a, b))

  spec first = state.recorded(truck, a)
  spec second = state.recorded(truck, b)
  spec required = state.min_overlap_of(truck)
  claim evidence.is_only_fit_and_not_filler(a, b, offset)
    == (fits_only_at(first, second, offset, required) and not share_filler(first, second, offset))

  fits = evidence.fits[(a, b)]
  prove is_covered(evidence.filler, (a, b), fits, required)
  finds_the_only_fit(fits, first, second, required, offset)
  prove if fits_only_at(first, second, offset, required) and share_filler(first, second, offset) {
    fits.shared_at(offset) < 2 * required
  } by {
    only_filler_is_short(fits, first, second, offset, required)
  }
}

spec fn may_be_joined(state: State, truck: Str, a: Int, b: Int, offset: Int) -> Bool {
  (first, second) = (state.recorded(truck, a), state.recorded(truck, b))
  fits_only_at(first, second, offset, state.min_overlap_of(truck))
    and not share_filler(first, second, offset)
}

// No other dump in use arrived with the same bytes.
spec fn is_undisputed(state: State, truck: Str, roster: Roster, dump: Int) -> Bool {
  every other: Int {
    other == dump
      or not roster.is_in_use(other)
      or state.dumps.row((truck, other))?.sha256 != state.dumps.row((truck, dump))?.sha256
  }
}

// By what's stored, the pairs that hold a stretch together fit in just one way, share more than
// filler, and weren't also uploaded with another write position or `wrapped`.
pub proof fn joins_are_sound(
  state: State,
  truck: Str,
  roster: Roster,
  evidence: Evidence,
  a: Int,
  b: Int,
  offset: Int,
) {
  require are_pieces_of(evidence.pieces, state, truck, roster)
  require are_fits_of(evidence.fits, state, truck, roster)
  require are_disputed_of(evidence.disputed, evidence.pieces)
  require is_filler_of(evidence.filler, evidence.fits, state, truck)
  require evidence.pieces.has(a), evidence.pieces.has(b), evidence.may_join(a, b, offset)
  claim may_be_joined(state, truck, a, b, offset) or may_be_joined(state, truck, b, a, -offset)
  claim is_undisputed(state, truck, roster, a) and is_undisputed(state, truck, roster, b)

  if evidence.fits.has((a, b)) {
    finds_just_the_filler(state, truck, roster, evidence, a, b, offset)
  }

  // The pair may be stored either way round.
  if evidence.fits.has((b, a)) {
    finds_just_the_filler(state, truck, roster, evidence, b, a, -offset)
  }
}
