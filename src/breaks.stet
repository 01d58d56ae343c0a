// Says what's known about the breaks between a truck's stretches.
import ./lengths { Summary }
import ./stitch { Evidence }
import ./stretch { Place, Stretch }

pub type Reason =
  | ambiguous  // The two dumps fit in several ways.
  | conflict   // They fit in one way, but other dumps contradict it.

// An offset in a stretch, where one of its dumps starts or ends. Stretches are numbered from 1.
pub data Spot { dump: Int, stretch: Int, offset: Int }

// One dump's end overlaps another's start, and yet they're in different stretches.
pub data UncertainJoin { earlier_end: Spot, later_start: Spot, reason: Reason, overlaps: Summary }

fn UncertainJoin.is_at_start(self) -> Bool { @later_start.offset == 0 }

fn UncertainJoin.is_at_end(self, stretches: [Stretch]) -> Bool {
  @earlier_end.offset == stretches[@earlier_end.stretch - 1].size()
}

// What lies beyond one end of a stretch.
pub type Beyond =
  | uncertain       // Another stretch may go on from here.
  | gap             // No other stretch does, so whatever was recorded next to it is missing.
  | recorder_start  // The recorder hadn't wrapped, so nothing came before.

pub data Ends { before: Beyond, after: Beyond }

// `ends` has an item for each stretch.
pub data Breaks { ends: List<Ends>, uncertain_join_count: Int }

pub fn find(evidence: Evidence, stretches: [Stretch]) -> Breaks {
  var ends = stretches.map(stretch => {
    is_first =
      stretch.places.any(place => place.start == 0 and evidence.pieces[place.dump].is_first)
    Ends { before: if is_first { :recorder_start } else { :gap }, after: :gap }
  })

  var count = 0
  each_uncertain_join(evidence, stretches, join => {
    count += 1
    if join.is_at_start() { ends[join.later_start.stretch - 1].before = :uncertain }
    if join.is_at_end(stretches) { ends[join.earlier_end.stretch - 1].after = :uncertain }
  })

  Breaks { ends, uncertain_join_count: count }
}

// `joins` are the first few of `total`.
pub data Likeliest { total: Int, joins: List<UncertainJoin> }

// Returns up to `count` uncertain joins, of one stretch or of all, with the longest overlaps first.
pub fn likeliest_joins(
  evidence: Evidence,
  stretches: [Stretch],
  stretch: Int?,
  count: Size,
) -> Likeliest {
  var total = 0, joins = List<UncertainJoin>()
  each_uncertain_join(evidence, stretches, join => {
    if stretch is some(n) and n != join.earlier_end.stretch and n != join.later_start.stretch {
      return
    }

    total += 1
    joins.push(join)

    // There may be millions, so they aren't all kept.
    if joins.size > 2 * count { keep_longest(edit joins, count) }
  })

  keep_longest(edit joins, count)
  Likeliest { total, joins }
}

fn keep_longest(edit joins: List<UncertainJoin>, count: Size) {
  joins.sort_by(join => -join.overlaps.longest)
  joins.truncate(count)
}

data Home { stretch: Int, place: Place }

fn Home.spot(self, offset: Int) -> Spot { Spot { dump: @place.dump, stretch: @stretch, offset } }

fn each_uncertain_join(evidence: Evidence, stretches: [Stretch], visit: fn(UncertainJoin)) {
  var homes = Map<Int, Home>()
  for index, stretch in stretches {
    for place in stretch.places { homes[place.dump] = Home { stretch: index + 1, place } }
  }

  for (first, second), fits in evidence.fits {
    (a, b) = (homes[first], homes[second])

    // Other joins have settled where these two are, however else they might fit.
    if a.stretch == b.stretch { continue }
    reason: Reason = if fits.only_offset() is none { :ambiguous } else { :conflict }
    for (earlier, later, summary) in [
      (a, b, fits.forward.summary()),
      (b, a, fits.backward.summary()),
    ] {
      join = UncertainJoin {
        earlier_end: earlier.spot(earlier.place.end),
        later_start: later.spot(later.place.start),
        reason,
        overlaps: summary else continue,
      }

      // A fit between the middles of two stretches adds nothing. If the stretches really overlap,
      // then the first dump of one fits a dump of the other too.
      if join.is_at_start() or join.is_at_end(stretches) { visit(join) }
    }
  }
}
