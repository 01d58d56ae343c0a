import random
import ./helpers { evidence_of, plain_offsets, spelled }

// Takes the dumps as words. A join needs two bytes.
fn breaks_of(words: Str) -> Breaks {
  evidence = evidence_of(words.words().map(word => "{word}"), 2)
  find(evidence, evidence.stitch())
}

fn ends_of(words: Str) -> Text {
  breaks_of(words).ends.map(ends => "{ends.before.name}..{ends.after.name}").join(" ")
}

test ends_of {
  "abcd cdef"         => "gap..gap"
  "abcd defg"         => "gap..gap gap..gap"
  "ab000 000cd"       => "uncertain..gap gap..uncertain"
  "ab000 000cd b000c" => "gap..gap"
  "abcd cdef cdXY"    => "gap..uncertain uncertain..gap uncertain..gap"
  "abcd cdab"         => "uncertain..uncertain uncertain..uncertain"
  // Filler in the middle of a stretch leaves no doubt about that stretch's ends.
  "ab000 b000c 000XY" => "gap..gap uncertain..gap"
}

test "an uncertain join says where it is, and why" {
  expect breaks_of("XYab0 ab000 000cd").uncertain_joins == [
    UncertainJoin {
      earlier_end: Spot { dump: 2, stretch: 1, offset: 7 },
      later_start: Spot { dump: 3, stretch: 2, offset: 0 },
      reason: :ambiguous,
      overlaps: Summary { ways: 2, shortest: 2, longest: 3 },
    },
  ]

  expect breaks_of("abcd cdef cdXY").uncertain_joins.map(join => join.reason)
    == [:conflict, :conflict]
}

test "two dumps that fit are in one stretch, or else are reported" (seed: u64) {
  var rng = random.new(seed), dumps = List<Text>()
  for _ in 0..8 { dumps.push_unique(spelled(rng.below(256), 8)) }
  evidence = evidence_of(dumps, 3)
  stretches = evidence.stitch()
  joins = find(evidence, stretches).uncertain_joins
  for a in 1..=dumps.size {
    for b in 1..=dumps.size {
      are_together = stretches.any(
        stretch => [a, b].all(dump => stretch.places.any(place => place.dump == dump))
      )
      offsets = plain_offsets(dumps[a - 1], dumps[b - 1], 3).filter(offset => offset >= 0)
      ways = joins
        .filter(join => join.earlier_end.dump == a and join.later_start.dump == b)
        .sum(join => join.overlaps.ways)
      expect ways == if are_together { 0 } else { offsets.size }
    }
  }
}
