// Says what's known about the breaks between a truck's stretches.
import ./fits { Fits }
import ./lengths { Lengths, Summary }
import ./stitch { Evidence, times_placed }
import ./stretch { Place, Stretch }

part proofs/breaks

// Why two dumps that fit weren't joined.
pub type Doubt =
  | ambiguous  // The two dumps fit in several ways.
  | filler     // They fit in one way, and all that they share is a repeated pattern.
  | conflict   // They fit in one way, but other dumps contradict it or dispute one of them.

// An offset in a stretch, where one of its dumps starts or ends. Stretches are numbered from 1.
pub data Spot { dump: Int, stretch: Int, offset: Int }

// One dump's end overlaps another's start, and yet they're in different stretches.
pub data UncertainJoin { earlier_end: Spot, later_start: Spot, reason: Doubt, overlaps: Summary }

// What lies beyond one end of a stretch. A gap may be data that was lost or isn't yet uploaded, but
// an overlap that's too short gives one too, and so does a dump that's damaged or mistyped.
pub type Beyond =
  | uncertain       // Another stretch may go on from here.
  | gap             // No other stretch is known to go on from here.
  | recorder_start  // The recorder hadn't wrapped, so nothing came before.

pub data Ends { before: Beyond, after: Beyond }

// `ends` has an item for each stretch.
pub data Breaks { ends: List<Ends>, uncertain_join_count: Int }

// One of these overlaps of `earlier` with `later` puts no bytes before a dump that hadn't wrapped.
spec fn may_precede(evidence: Evidence, earlier: Int, later: Int, lengths: Lengths) -> Bool {
  if evidence.pieces.get(later)?.is_first == true {
    evidence.pieces.get(earlier) is some(piece) and lengths.has(piece.size)
  } else {
    not lengths.is_empty()
  }
}

// The end of `earlier` overlaps the start of `later` like that, in one way or several.
spec fn runs_into(evidence: Evidence, earlier: Int, later: Int) -> Bool {
  opaque
  (evidence.fits.get((earlier, later)) is some(ahead)
      and may_precede(evidence, earlier, later, ahead.forward))
    or (evidence.fits.get((later, earlier)) is some(behind)
      and may_precede(evidence, earlier, later, behind.backward))
}

spec fn is_outside(stretch: Stretch, dump: Int) -> Bool {
  every place in stretch.places { place.dump != dump }
}

// A dump outside the stretch runs into one at its start.
spec fn may_go_back(evidence: Evidence, stretch: Stretch) -> Bool {
  opaque
  any place in stretch.places {
    place.start == 0 and any other: Int {
      runs_into(evidence, other, place.dump) and is_outside(stretch, other)
    }
  }
}

// A dump at the stretch's end runs into one outside it.
spec fn may_go_on(evidence: Evidence, stretch: Stretch) -> Bool {
  opaque
  any place in stretch.places {
    place.end == stretch.size() and any other: Int {
      runs_into(evidence, place.dump, other) and is_outside(stretch, other)
    }
  }
}

spec fn starts_unwrapped(evidence: Evidence, stretch: Stretch) -> Bool {
  any place in stretch.places {
    place.start == 0 and evidence.pieces.get(place.dump)?.is_first == true
  }
}

pub fn find(evidence: Evidence, stretches: [Stretch]) -> Breaks {
  proved require every dump: Int { times_placed(stretches, dump) <= 1 }
  claim result.ends.size == stretches.size
  claim every i, stretch in stretches {
    result.ends[i].before
      == if may_go_back(evidence, stretch) {
        :uncertain
      } else if starts_unwrapped(evidence, stretch) {
        :recorder_start
      } else {
        :gap
      }
  }

  claim every i, stretch in stretches {
    result.ends[i].after == if may_go_on(evidence, stretch) { :uncertain } else { :gap }
  }

  homes = homes_of(stretches)
  var ends = stretches.map(stretch => ends_without_joins(evidence, stretch)), count = 0
  for pair, fits in evidence.fits {
    invariant ends.size == stretches.size and are_justified(ends, evidence, stretches)
    invariant every key, each in evidence.fits {
      _rest.has(key) or is_pair_marked(ends, evidence, homes, key, each)
    }

    spec was = ends
    count += mark_pair(edit ends, evidence, homes[pair.0], homes[pair.1], fits)
    proof marking_is_justified(evidence, stretches, homes, pair, was, ends)
    proof marks_stay(evidence, homes, pair, fits, was, ends)
  }

  proof no_end_is_missed(evidence, stretches, homes, ends)
  Breaks { ends, uncertain_join_count: count }
}

fn ends_without_joins(evidence: Evidence, stretch: Stretch) -> Ends {
  claim result.before == if starts_unwrapped(evidence, stretch) { :recorder_start } else { :gap }
  claim result.after == :gap

  is_first = stretch.places.any(place => place.start == 0 and evidence.pieces[place.dump].is_first)
  Ends { before: if is_first { :recorder_start } else { :gap }, after: :gap }
}

// Marks the ends that two dumps leave uncertain, and returns how many uncertain joins they have.
fn mark_pair(
  edit ends: List<Ends>,
  evidence: Evidence,
  first: Home,
  second: Home,
  fits: Fits,
) -> Int {
  claim marks_just(old ends, ends, evidence, first, second, fits)

  var count = 0
  fits.each_direction(first, second, (earlier, later, lengths) => {
    count += mark(edit ends, evidence, earlier, later, lengths)
  })

  count
}

fn mark(
  edit ends: List<Ends>,
  evidence: Evidence,
  earlier: Home,
  later: Home,
  lengths: Lengths,
) -> Int {
  if not is_reported(earlier, later) { return 0 }
  if evidence.possible_overlaps(earlier.place.dump, later.place.dump, lengths) is none { return 0 }
  if later.place.start == 0 { ends[later.index].before = :uncertain }
  if earlier.is_at_end { ends[earlier.index].after = :uncertain }
  1
}

// `joins` are the first few of `total`.
pub data Likeliest { total: Int, joins: List<UncertainJoin> }

// Returns up to `count` uncertain joins, of one stretch or of all, with the longest overlaps first.
pub fn likeliest_joins(
  evidence: Evidence,
  stretches: [Stretch],
  stretch: Int?,
  count: Size,
) -> Likeliest {
  var total = 0, joins = List<UncertainJoin>()
  each_uncertain_join(evidence, stretches, join => {
    if stretch is some(n) and n != join.earlier_end.stretch and n != join.later_start.stretch {
      return
    }

    total += 1
    joins.push(join)

    // There may be millions, so they aren't all kept.
    if joins.size > 2 * count { keep_longest(edit joins, count) }
  })

  keep_longest(edit joins, count)
  Likeliest { total, joins }
}

fn keep_longest(edit joins: List<UncertainJoin>, count: Size) {
  joins.sort_by(join => -join.overlaps.longest)
  joins.truncate(count)
}

// Where a dump is: the index of its stretch, its place there, and whether the stretch ends with it.
data Home { index: Size, place: Place, is_at_end: Bool }

fn Home.spot(self, offset: Int) -> Spot { Spot { dump: @place.dump, stretch: @index + 1, offset } }

fn homes_of(stretches: [Stretch]) -> Map<Int, Home> {
  claim if every dump: Int { times_placed(stretches, dump) <= 1 } { are_homes(result, stretches) }

  var homes = Map<Int, Home>()
  for index, stretch in stretches {
    for done, place in stretch.places {
      invariant every i in 0..index {
        every each in stretches[i].places { homes.has(each.dump) }
      }

      invariant every i in 0..done { homes.has(stretch.places[i].dump) }

      homes[place.dump] = Home { index, place, is_at_end: place.end == stretch.size() }
    }
  }

  proof each_has_one_home(stretches, homes)
  homes
}

// Whether an overlap of one dump's end with another's start is an uncertain join.
//
// If they're in one stretch, other joins have settled where they are. And a fit between the middles
// of two stretches adds nothing. If the stretches really overlap, then the first dump of one fits a
// dump of the other too.
fn is_reported(earlier: Home, later: Home) -> Bool {
  earlier.index != later.index and (earlier.is_at_end or later.place.start == 0)
}

fn reason_for(evidence: Evidence, first: Int, second: Int, fits: Fits) -> Doubt {
  offset = fits.only_offset() else return :ambiguous
  if evidence.is_filler(first, second, fits, offset) { :filler } else { :conflict }
}

fn each_uncertain_join(evidence: Evidence, stretches: [Stretch], visit: fn(UncertainJoin)) {
  homes = homes_of(stretches)
  for (first, second), fits in evidence.fits {
    reason = reason_for(evidence, first, second, fits)
    fits.each_direction(homes[first], homes[second], (earlier, later, lengths) => {
      if not is_reported(earlier, later) { return }
      overlaps =
        evidence.possible_overlaps(earlier.place.dump, later.place.dump, lengths) else return
      visit(UncertainJoin {
        earlier_end: earlier.spot(earlier.place.end),
        later_start: later.spot(later.place.start),
        reason,
        overlaps,
      })
    })
  }
}
