part of breaks

// Each home is a place that its dump has.
spec fn are_real(homes: Map<Int, Home>, stretches: [Stretch]) -> Bool {
  every dump, home in homes {
    home.place.dump == dump
      and home.index < stretches.size
      and stretches[home.index].places.has(home.place)
      and home.is_at_end == (home.place.end == stretches[home.index].size())
  }
}

// Each place is also its dump's home.
spec fn are_homes(homes: Map<Int, Home>, stretches: [Stretch]) -> Bool {
  are_real(homes, stretches) and every index, stretch in stretches {
    every place in stretch.places {
      homes.get(place.dump) is some(home) and home.index == index and home.place == place
    }
  }
}

proof fn two_stretches_count_twice(stretches: [Stretch], dump: Int, i: Int, j: Int) {
  require 0 <= i < j < stretches.size
  require not is_outside(stretches[i], dump), not is_outside(stretches[j], dump)
  claim times_placed(stretches, dump) >= 2
}

proof fn two_places_count_twice(places: [Place], a: Place, b: Place, dump: Int) {
  require places.has(a), places.has(b), a != b, a.dump == dump, b.dump == dump
  claim places.count(place => place.dump == dump) >= 2
}

proof fn each_has_one_home(stretches: [Stretch], homes: Map<Int, Home>) {
  require are_real(homes, stretches)
  require every stretch in stretches {
    every place in stretch.places { homes.has(place.dump) }
  }

  claim if every dump: Int { times_placed(stretches, dump) <= 1 } {
    are_homes(homes, stretches)
  } by {
    prove every index, stretch in stretches {
      every place in stretch.places {
        homes[place.dump].index == index and homes[place.dump].place == place
      }
    } by {
      home = homes[place.dump]
      if home.index != index {
        two_stretches_count_twice(
          stretches,
          place.dump,
          min(index, home.index),
          max(index, home.index),
        )
      } else if home.place != place {
        two_places_count_twice(stretch.places, place, home.place, place.dump)
      }
    }
  }
}

// An end is only uncertain with cause, and is otherwise as it would be without any joins.
spec fn are_justified(ends: [Ends], evidence: Evidence, stretches: [Stretch]) -> Bool {
  opaque
  ends.size == stretches.size and every i, stretch in stretches {
    before = match ends[i].before {
      :uncertain => may_go_back(evidence, stretch)
      :recorder_start => starts_unwrapped(evidence, stretch)
      :gap => not starts_unwrapped(evidence, stretch)
    }

    before
      and (ends[i].after == :gap or (ends[i].after == :uncertain and may_go_on(evidence, stretch)))
  }
}

// Any end of a stretch that's at this overlap is uncertain.
spec fn is_marked(ends: [Ends], homes: Map<Int, Home>, earlier: Int, later: Int) -> Bool {
  a = homes.get(earlier) else return false
  b = homes.get(later) else return false
  if a.index == b.index { return true }
  a.index < ends.size
    and b.index < ends.size
    and (b.place.start != 0 or ends[b.index].before == :uncertain)
    and (not a.is_at_end or ends[a.index].after == :uncertain)
}

spec fn is_pair_marked(
  ends: [Ends],
  evidence: Evidence,
  homes: Map<Int, Home>,
  pair: (Int, Int),
  fits: Fits,
) -> Bool {
  opaque
  (not may_precede(evidence, pair.0, pair.1, fits.forward)
      or is_marked(ends, homes, pair.0, pair.1))
    and (not may_precede(evidence, pair.1, pair.0, fits.backward)
      or is_marked(ends, homes, pair.1, pair.0))
}

proof fn join_justifies(
  evidence: Evidence,
  stretches: [Stretch],
  homes: Map<Int, Home>,
  earlier: Int,
  later: Int,
) {
  require are_homes(homes, stretches), homes.has(earlier), homes.has(later)
  require runs_into(evidence, earlier, later), homes[earlier].index != homes[later].index
  claim if homes[later].place.start == 0 { may_go_back(evidence, stretches[homes[later].index]) }
  claim if homes[earlier].is_at_end { may_go_on(evidence, stretches[homes[earlier].index]) }
}

// `now` is `was`, except that any end at an overlap of these two dumps is uncertain.
spec fn marks_just(
  was: [Ends],
  now: [Ends],
  evidence: Evidence,
  a: Home,
  b: Home,
  fits: Fits,
) -> Bool {
  opaque
  forward = a.index != b.index and may_precede(evidence, a.place.dump, b.place.dump, fits.forward)
  backward = a.index != b.index and may_precede(evidence, b.place.dump, a.place.dump, fits.backward)
  now.size == was.size and every i, ends in was {
    at_start = (forward and i == b.index and b.place.start == 0)
      or (backward and i == a.index and a.place.start == 0)
    at_end =
      (forward and i == a.index and a.is_at_end) or (backward and i == b.index and b.is_at_end)
    now[i].before == (if at_start { :uncertain } else { ends.before })
      and now[i].after == (if at_end { :uncertain } else { ends.after })
  }
}

proof fn marks_stay(
  evidence: Evidence,
  homes: Map<Int, Home>,
  pair: (Int, Int),
  fits: Fits,
  was: [Ends],
  now: [Ends],
) {
  require homes.has(pair.0),
    homes.has(pair.1),
    every dump, home in homes { home.place.dump == dump and home.index < was.size }
  require marks_just(was, now, evidence, homes[pair.0], homes[pair.1], fits)
  claim now.size == was.size and is_pair_marked(now, evidence, homes, pair, fits)
  claim every key: (Int, Int) {
    every each: Fits {
      if is_pair_marked(was, evidence, homes, key, each) {
        is_pair_marked(now, evidence, homes, key, each)
      }
    }
  }
}

proof fn marking_is_justified(
  evidence: Evidence,
  stretches: [Stretch],
  homes: Map<Int, Home>,
  pair: (Int, Int),
  was: [Ends],
  now: [Ends],
) {
  require are_homes(homes, stretches), homes.has(pair.0), homes.has(pair.1), evidence.fits.has(pair)
  require marks_just(was, now, evidence, homes[pair.0], homes[pair.1], evidence.fits[pair])
  require are_justified(was, evidence, stretches)
  claim are_justified(now, evidence, stretches)

  if homes[pair.0].index != homes[pair.1].index {
    fits = evidence.fits[pair]
    if may_precede(evidence, pair.0, pair.1, fits.forward) {
      join_justifies(evidence, stretches, homes, pair.0, pair.1)
    }

    if may_precede(evidence, pair.1, pair.0, fits.backward) {
      join_justifies(evidence, stretches, homes, pair.1, pair.0)
    }
  }
}

proof fn no_end_is_missed(
  evidence: Evidence,
  stretches: [Stretch],
  homes: Map<Int, Home>,
  ends: [Ends],
) {
  require are_homes(homes, stretches), ends.size == stretches.size
  require every pair, fits in evidence.fits { is_pair_marked(ends, evidence, homes, pair, fits) }
  claim every i, stretch in stretches {
    if may_go_back(evidence, stretch) { ends[i].before == :uncertain }
  }

  claim every i, stretch in stretches {
    if may_go_on(evidence, stretch) { ends[i].after == :uncertain }
  }

  prove every earlier: Int {
    every later: Int {
      if runs_into(evidence, earlier, later) { is_marked(ends, homes, earlier, later) }
    }
  }
}
