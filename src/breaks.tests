import random
import ./helpers { evidence_of, plain_offsets, spelled }

// Takes the dumps as words, with ^ before one that hadn't wrapped. A join needs two bytes.
fn evidence_from(words: Str) -> Evidence {
  var evidence = evidence_of(words.words().map(word => "{word.trim_prefix("^")}"), 2)
  for index, word in words.words().list() {
    evidence.pieces[index + 1].is_first = word.starts_with("^")
  }

  evidence
}

fn breaks_of(words: Str) -> Breaks {
  evidence = evidence_from(words)
  find(evidence, evidence.stitch())
}

fn joins_of(words: Str, stretch: Int? = none, count: Size = 100) -> List<UncertainJoin> {
  evidence = evidence_from(words)
  likeliest_joins(evidence, evidence.stitch(), stretch, count).joins
}

fn ends_of(words: Str) -> Text {
  breaks_of(words).ends.map(ends => "{ends.before.name}..{ends.after.name}").join(" ")
}

test ends_of {
  "abcd cdef"         => "gap..gap"
  "abcd defg"         => "gap..gap gap..gap"
  "ab000 000cd"       => "uncertain..gap gap..uncertain"
  "ab000 000cd b000c" => "gap..gap"
  "abcd cdef cdXY"    => "gap..uncertain uncertain..gap uncertain..gap"
  "abcd cdab"         => "uncertain..uncertain uncertain..uncertain"
  // Filler in the middle of a stretch leaves no doubt about that stretch's ends.
  "ab000 b000c 000XY" => "gap..gap uncertain..gap"
}

test "a stretch starts at the recorder's start if a dump there hadn't wrapped" {
  expect ends_of("^abc") == "recorder_start..gap"
  expect ends_of("abcd ^abc cdef") == "recorder_start..gap"
  expect ends_of("^abc WXYZ") == "gap..gap recorder_start..gap"
  expect ends_of("^a000 000cd") == "uncertain..gap recorder_start..uncertain"
}

test "an overlap that would put bytes before a dump that hadn't wrapped leaves no doubt" {
  expect ends_of("XYab ^abc") == "gap..gap recorder_start..gap"
  expect ends_of("ab000 ^000c") == "gap..gap recorder_start..gap"

  // Nor does it contradict the dump that does go on from there.
  expect ends_of("WXYab abcde ^YabZ") == "gap..gap recorder_start..gap"
}

test "such an overlap still makes a pair ambiguous, but only the others are listed" {
  [join] = joins_of("^abcd cdXab") else panic("there's one uncertain join")
  expect join.earlier_end.dump == 1 and join.reason == :ambiguous

  [inner] = joins_of("^abab ^ababc") else panic("there's one uncertain join")
  expect inner.reason == :ambiguous
  expect inner.overlaps == Summary { ways: 1, shortest: 4, longest: 4 }
}

test "an uncertain join says where it is, and why" {
  expect joins_of("XYab0 ab000 000cd") == [
    UncertainJoin {
      earlier_end: Spot { dump: 2, stretch: 1, offset: 7 },
      later_start: Spot { dump: 3, stretch: 2, offset: 0 },
      reason: :ambiguous,
      overlaps: Summary { ways: 2, shortest: 2, longest: 3 },
    },
  ]

  expect joins_of("abcd cdef cdXY").map(join => join.reason) == [:conflict, :conflict]
  expect joins_of("ab00 00cd 00XY").map(join => join.reason) == [:filler, :filler]
}

test "the longest overlaps come first, of all stretches or of one" {
  words = "ab00000 000cdef 00000gh 0000ijk"
  for count in 1..=3 {
    expect joins_of(words, count: count).map(join => join.overlaps.longest) == [5, 4, 3][..count]
  }

  stretch = joins_of(words)[2].later_start.stretch
  expect joins_of(words, stretch).map(join => join.later_start.dump) == [2]
}

test "a fit is reported if it's between two stretches, and at an end of either" (seed: u64) {
  var rng = random.new(seed), dumps = List<Text>()
  for _ in 0..8 { dumps.push_unique(spelled(rng.below(256), 8)) }
  evidence = evidence_of(dumps, 3)
  stretches = evidence.stitch()
  joins = likeliest_joins(evidence, stretches, none, 100).joins
  for a in 1..=dumps.size {
    for b in 1..=dumps.size {
      are_together = stretches.any(
        stretch => [a, b].all(dump => stretch.places.any(place => place.dump == dump))
      )
      is_at_an_end = stretches.any(stretch => {
        stretch.places.any(
          at => (at.dump == a and at.end == stretch.size()) or (at.dump == b and at.start == 0)
        )
      })

      offsets = plain_offsets(dumps[a - 1], dumps[b - 1], 3).filter(offset => offset >= 0)
      ways = joins
        .filter(join => join.earlier_end.dump == a and join.later_start.dump == b)
        .sum(join => join.overlaps.ways)
      expect ways == if are_together or not is_at_an_end { 0 } else { offsets.size }
    }
  }
}
