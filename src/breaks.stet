// Says what's known about the breaks between a truck's stretches.
import ./lengths { Summary }
import ./stitch { Evidence }
import ./stretch { Place, Stretch }

pub type Reason =
  | ambiguous  // The two dumps fit in several ways.
  | conflict   // They fit in one way, but other dumps contradict it.

// An offset in a stretch, where one of its dumps starts or ends. Stretches are numbered from 1.
pub data Spot { dump: Int, stretch: Int, offset: Int }

// One dump's end overlaps another's start, and yet they're in different stretches.
pub data UncertainJoin { earlier_end: Spot, later_start: Spot, reason: Reason, overlaps: Summary }

// What lies beyond one end of a stretch.
pub type Beyond =
  | uncertain       // Another stretch may go on from here.
  | gap             // No other stretch does, so whatever was recorded next to it is missing.
  | recorder_start  // The recorder hadn't wrapped, so nothing came before.

pub data Ends { before: Beyond, after: Beyond }

// `ends` has an item for each stretch.
pub data Breaks { ends: List<Ends>, uncertain_joins: List<UncertainJoin> }

pub fn find(evidence: Evidence, stretches: [Stretch]) -> Breaks {
  var ends = stretches.map(stretch => {
    is_first =
      stretch.places.any(place => place.start == 0 and evidence.pieces[place.dump].is_first)
    Ends { before: if is_first { :recorder_start } else { :gap }, after: :gap }
  })

  uncertain_joins = find_uncertain_joins(evidence, stretches)
  for UncertainJoin { earlier_end, later_start, .. } in uncertain_joins {
    if later_start.offset == 0 { ends[later_start.stretch - 1].before = :uncertain }
    if earlier_end.offset == stretches[earlier_end.stretch - 1].size() {
      ends[earlier_end.stretch - 1].after = :uncertain
    }
  }

  Breaks { ends, uncertain_joins }
}

data Home { stretch: Int, place: Place }

fn Home.spot(self, offset: Int) -> Spot { Spot { dump: @place.dump, stretch: @stretch, offset } }

fn find_uncertain_joins(evidence: Evidence, stretches: [Stretch]) -> List<UncertainJoin> {
  var homes = Map<Int, Home>(), joins = List<UncertainJoin>()
  for index, stretch in stretches {
    for place in stretch.places { homes[place.dump] = Home { stretch: index + 1, place } }
  }

  for (first, second), fits in evidence.fits {
    (a, b) = (homes[first], homes[second])

    // Other joins have settled where these two are, however else they might fit.
    if a.stretch == b.stretch { continue }
    reason: Reason = if fits.only_offset() is none { :ambiguous } else { :conflict }
    for (earlier, later, summary) in [
      (a, b, fits.forward.summary()),
      (b, a, fits.backward.summary()),
    ] {
      joins.push(UncertainJoin {
        earlier_end: earlier.spot(earlier.place.end),
        later_start: later.spot(later.place.start),
        reason,
        overlaps: summary else continue,
      })
    }
  }

  joins
}
