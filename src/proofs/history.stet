part of history

// The later dump of the pair has a stored link to the earlier, with these fits.
spec fn is_linked(state: State, truck: Str, pair: (Int, Int), fits: Fits) -> Bool {
  opaque
  state.links.row((truck, pair.1)) is some(links)
    and any link in links { link.dump == pair.0 and identical(link.fits, fits) }
}

// `pairs` has each of the dump's stored links.
spec fn has_links_of(pairs: Map<(Int, Int), Fits>, state: State, truck: Str, dump: Int) -> Bool {
  if state.links.row((truck, dump)) is some(links) {
    every link in links { pairs.has((link.dump, dump)) }
  } else {
    true
  }
}
