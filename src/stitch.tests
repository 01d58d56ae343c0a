import random
import tasks
import ./helpers { Unrolled, evidence_of, has_rival, plain_offsets, shares_filler, spelled }

fn text_of(stretch: Stretch, dumps: [Text]) -> Text {
  var text = ""
  for part in stretch.parts(0, stretch.size()) {
    text.add(dumps[part.place.dump - 1][part.start - part.place.start..part.end - part.place.start])
  }

  text
}

// Takes the dumps and gives the stretches as words. A join needs two bytes.
fn stitched(words: Str) -> Text {
  dumps = words.words().map(word => "{word}")
  evidence_of(dumps, 2).stitch().map(stretch => text_of(stretch, dumps)).join(" ")
}

test stitched {
  ""                 => ""
  "efgh abcd cdef"   => "abcdefgh"
  "abcd defg"        => "abcd defg"
  "ab abc abcd cdef" => "abcdef"
}

test "an ambiguous pair stays apart until another dump spans it" {
  expect stitched("ab000 000cd") == "000cd ab000"
  expect stitched("ab000 000cd b000c") == "ab000cd"
}

test "neither branch of a fork is chosen, and the rest stays joined" {
  expect stitched("abcd cdef efgh efXY ghij") == "abcdef efghij efXY"
  expect stitched("abcd cdef XYef efgh ghij") == "abcdef efghij XYef"
}

test "filler doesn't join a dump to a stranger while another dump fits there better" {
  expect stitched("ab000 000cd 00XYZ") == "000cd 00XYZ ab000"
  expect stitched("ab000 000cd XYZ00") == "000cd XYZ00 ab000"
}

test "filler joins nothing, but other joins can place both dumps" {
  expect stitched("abc00 00xyz") == "00xyz abc00"
  expect stitched("abc00 00xyz bc00x") == "abc00xyz"
}

test "a fit by filler is a rival, but only to overlaps that are no longer" {
  expect stitched("abc00 c00de 00xyz") == "abc00de 00xyz"
  expect evidence_of(["abcxyxy", "xyxydef", "yxyGHIJ"], 3).stitch().size == 3
}

test "a damaged copy of a dump makes only its own neighbors uncertain" {
  expect stitched("abcde defgh ghijk ghXjk jklmn mnopq") == "abcdefgh jklmnopq ghXjk ghijk"
}

test "a loop isn't cut at a guess" {
  expect stitched("abcd cdef efgh ghab") == "abcd cdef efgh ghab"
}

// "defgbc" fits "bcdefg" in two ways, so it's joined to "abcdef" alone.
test "a dump that fits in several ways is a rival, but only to overlaps that are no longer" {
  expect stitched("abcdef bcdefg fgXYZW defgbc") == "abcdefgbc fgXYZW"
  expect stitched("abc000 c000de 000XYZ") == "abc000de 000XYZ"
}

test "a disputed dump is a rival too, but only to overlaps that are no longer" {
  for (disputed, stretches) in [("efXYZW", 2), ("defXYZ", 3), ("cdefXY", 3), ("cdefgh", 2)] {
    var evidence = evidence_of(["abcdef", "defghi", disputed], 2)
    evidence.disputed.add(3)
    expect evidence.stitch().size == stretches
  }
}

test "dumps that clash are left out even if they're joined to different dumps" {
  expect stitched("abcdef cdefgh ghijkl cde") == "cdefghijkl abcdef cde"

  // Most dumps with different bytes at one offset are found as a fork first, so this skips that
  // step.
  evidence = evidence_of(["abcdef", "bcdefg", "fgXYZW", "defgbc"], 2)
  joins = evidence.possible_joins()
  expect evidence.contradicted(evidence.groups(joins)[0], joins).sorted() == [3, 4]
}

// Stitches dumps of an 8-byte recorder, so those that are shorter hadn't wrapped.
fn stitch_eights(dumps: [Text], min_overlap: Size) -> List<Stretch> {
  var evidence = evidence_of(dumps, min_overlap)
  for _, edit piece in evidence.pieces { piece.is_first = piece.size < 8 }
  evidence.stitch()
}

// What must hold of any dumps at all, judged by the plain model.
fn check_rules(dumps: [Text], min_overlap: Size) {
  stretches = stitch_eights(dumps, min_overlap)
  all = dumps.map(dump => Unrolled { bytes: copy dump.bytes, is_first: dump.size < 8 })
  placed = stretches.flat_map(stretch => stretch.places.map(place => place.dump))
  expect placed.sorted() == List.filled_by(dumps.size, i => i + 1)

  for stretch in stretches {
    text = text_of(stretch, dumps)
    for place in stretch.places {
      expect text[place.start..place.end] == dumps[place.dump - 1]
      expect place.start == 0 or not all[place.dump - 1].is_first
    }

    // Every dump is reached from the first through pairs that fit there and nowhere else, by more
    // than filler, and that have no rival.
    var reached: List<Place> = [stretch.places[0]]
    for _ in stretch.places {
      for b in stretch.places {
        is_joined = reached.any(a => {
          (first, second) = (all[a.dump - 1], all[b.dump - 1])
          plain_offsets(first.bytes, second.bytes, min_overlap) == [b.start - a.start]
            and not shares_filler(first.bytes, second.bytes, b.start - a.start)
            and not has_rival(first, second, all, min_overlap)
        })

        if is_joined { reached.push_unique(b) }
      }
    }

    expect reached.size == stretch.places.size
  }
}

// Each stretch's dumps by their bytes, which don't depend on how the dumps are numbered.
fn layout(dumps: [Text], min_overlap: Size) -> List<List<(Int, Text)>> {
  stitch_eights(dumps, min_overlap).map(stretch => {
    stretch.places.map(place => (Int(place.start), copy dumps[place.dump - 1]))
  })
}

test "dumps that overlap by chance follow the rules, in any order" (seed: u64) {
  var rng = random.new(seed)
  for _ in 0..30 {
    var dumps = List<Text>()
    for _ in 0..2 + rng.below(7) {
      size = if rng.below(5) == 0 { 1 + rng.below(8) } else { 8 }
      dumps.push_unique(spelled(rng.below(256), size))
    }

    min_overlap = 2 + rng.below(4)
    check_rules(dumps, min_overlap)
    expected = layout(dumps, min_overlap)
    rng.shuffle(edit dumps)
    expect layout(dumps, min_overlap) == expected
  }
}

test "the dumps of bytes that never repeat give just what was recorded" (seed: u64) {
  recorded = "abcdefghijklmnopqrstuvwxyzABCDEFGHIJKLMNOPQRSTUVWXYZ0123456789"
  var rng = random.new(seed), dumps = List<Text>(), expected = List<Text>()
  var stretch_start = 0, last_end = 0, end = 3 + rng.below(8)
  while end <= recorded.size {
    start = max(end - 8, 0)
    dumps.push(recorded[start..end])
    if last_end - start < 3 { stretch_start = start } else { _ = expected.pop() }
    expected.push(recorded[stretch_start..end])
    last_end = end
    end += 1 + rng.below(9)
  }

  rng.shuffle(edit dumps)
  expect evidence_of(dumps, 3).stitch().map(stretch => text_of(stretch, dumps)).sorted()
    == expected.sorted()
}

// The dumps have any size, so that some lie inside others.
test "a fork's rivals are the branches that comparing every pair finds" (seed: u64) {
  var rng = random.new(seed), dumps = List<Text>()
  recorded = spelled(rng.below(1 << 30), 30)
  for _ in 0..20 {
    start = rng.below(18)
    dump = recorded[start..start + 3 + rng.below(10)]
    dumps.push_unique(if rng.below(8) == 0 { damaged(dump, rng.below(dump.size)) } else { dump })
  }

  evidence = evidence_of(dumps, 3)
  joins = evidence.possible_joins()
  refused = evidence.refused_fits(joins)
  for dump, others in joins {
    for side in Side.all {
      branches = evidence.branches(dump, side, joined: others, refused: refused[dump])
      expected = branches.filter(
        a => a.is_join and branches.any(b => {
          offsets = plain_offsets(dumps[a.at.dump - 1], dumps[b.at.dump - 1], 3)
          (b.is_join or b.shared >= a.shared) and not offsets.has(b.at.offset - a.at.offset)
        })
      )

      expect evidence.rivals(branches).sorted_by(rival => rival.at.dump)
        == expected.sorted_by(rival => rival.at.dump)
    }
  }
}

// Stitches the dumps, and fails if that takes more than a fixed amount of work for each dump and
// each pair that fits. A test's CPU time is a count of its steps, so the machine doesn't matter.
fn stitch_in_time(dumps: [Text]) -> List<Stretch> {
  evidence = evidence_of(dumps, 8)
  cpu = 4us * (evidence.fits.size + 20 * dumps.size)
  tasks.isolated(limits: tasks.Limits { cpu: :total(cpu) }, () => evidence.stitch())
}

// 400 dumps of 200 letters, each a byte later than the one before.
fn frequent_dumps(edit rng: random.Rng) -> List<Text> {
  recording = List.filled_by(600, _ => u8(u8('a') + u8(rng.below(26)))).utf8_lossy()
  List.filled_by(400, start => copy recording[start..start + 200])
}

fn damaged(dump: Str, at: Size) -> Text { "{dump[..at]}!{dump[at + 1..]}" }

test "one damaged dump doesn't hold up a history whose dumps each overlap hundreds" {
  var rng = random.new(1), dumps = frequent_dumps(edit rng)
  expect stitch_in_time(dumps).size == 1
  dumps.push(damaged(dumps[200], 100))
  expect stitch_in_time(dumps).map(stretch => stretch.places.size) == [400, 1]
}

type Fault =
  | damaged_dumps    // Some dumps have one wrong byte.
  | flaky_cell       // One cell of the recorder reads differently from dump to dump.
  | changed_byte     // A byte changes in the recorder, between two dumps.
  | wrong_positions  // Some dumps are unrolled from the wrong place.
  | said_unwrapped   // Some full dumps are said not to have wrapped.
  | idle_filler      // The truck stands idle now and then, so some pairs fit in several ways.

// A version that a bad dump makes too slow can never be read. Withdrawing the dump only helps later
// versions, and it's the history that shows which dump is bad.
test "whatever is wrong with the dumps, the work grows only with the pairs that fit" {
  set_time_limit(120s)
  var rng = random.new(1), dumps = frequent_dumps(edit rng)
  (fault, rarity) = (each(Fault.all), each(2, 10, 100))
  for start, edit dump in dumps {
    (is_picked, at) = (rng.below(rarity) == 0, 1 + rng.below(199))
    match fault {
      :damaged_dumps => if is_picked { dump = damaged(dump, at) }
      :flaky_cell => if is_picked { dump = damaged(dump, (-start).floor_mod(200)) }
      :changed_byte => if 200 <= start <= 300 { dump = damaged(dump, 300 - start) }
      :wrong_positions => if is_picked { dump = dump[at..] + dump[..at] }
      :said_unwrapped => if is_picked { dump = copy dump[at..] }
      :idle_filler => {
        is_idle = List.filled_by(200, i => (start + i) % (20 + rarity) < 15)
        dump = List.filled_by(200, i => if is_idle[i] { u8('0') } else { dump[i] }).utf8_lossy()
      }
    }
  }

  expect stitch_in_time(dumps).sum(stretch => stretch.places.size) == dumps.size
}
