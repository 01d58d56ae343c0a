part of locate

proof fn fitting_dumps_agree(
  state: State,
  truck: Str,
  roster: Roster,
  evidence: Evidence,
  a: Place,
  b: Place,
) {
  require are_fits_of(evidence.fits, state, truck, roster)
  require evidence.is_fit(a.dump, b.dump, b.start - a.start)
  require state.recorded(truck, a.dump).size == a.end - a.start
  require state.recorded(truck, b.dump).size == b.end - b.start
  claim agree(state, truck, a, b)

  (first, second) = (state.recorded(truck, a.dump), state.recorded(truck, b.dump))
  required = state.min_overlap_of(truck)
  if evidence.fits.get((a.dump, b.dump)) is some(ab) {
    allows_each_fit(ab, first, second, required)
  }

  if evidence.fits.get((b.dump, a.dump)) is some(ba) {
    allows_each_fit(ba, second, first, required)
  }
}

// What two dumps share is in every dump between them, so it's enough that neighbors agree.
proof fn agreement_carries(state: State, truck: Str, stretch: Stretch, i: Int, j: Int) {
  spec places = stretch.places

  require 0 <= i <= j < places.size
  require every k in 1..places.size { agree(state, truck, places[k - 1], places[k]) }

  claim places[i].start <= places[j].start and places[i].end <= places[j].end
  claim agree(state, truck, places[i], places[j])

  if i < j { agreement_carries(state, truck, stretch, i, j - 1) }
}

pub proof fn chained_dumps_agree(
  state: State,
  truck: Str,
  roster: Roster,
  evidence: Evidence,
  stretch: Stretch,
) {
  spec is_from_store = are_pieces_of(evidence.pieces, state, truck, roster)
    and are_fits_of(evidence.fits, state, truck, roster)
  claim if is_from_store and evidence.is_chain(stretch.places) { all_agree(state, truck, stretch) }

  places = stretch.places
  if is_from_store and evidence.is_chain(places) {
    prove every place in places {
      state.recorded(truck, place.dump).size == place.end - place.start
    }

    prove every k in 1..places.size { agree(state, truck, places[k - 1], places[k]) } by {
      fitting_dumps_agree(state, truck, roster, evidence, places[k - 1], places[k])
    }

    prove every i in 0..places.size {
      every j in 0..places.size { agree(state, truck, places[i], places[j]) }
    } by {
      agreement_carries(state, truck, stretch, min(i, j), max(i, j))
    }
  }
}
