// Takes drawn dumps of up to 200 bytes from the store to their history, and judges that by plain
// models which look only at the bytes.
import error
import random
import tasks
import ./breaks { Beyond, UncertainJoin }
import ./evidence { evidence_at }
import ./helpers { Unrolled, has_rival, is_before_first, plain_offsets, ruling_of, shares_filler }
import ./report { PlaceJson, StretchJson, describe }
import ./samples { Sample, add_sample, memory_after, sample_of, stored }
import ./state { State, Truck }

fn Sample.unrolled(self) -> Unrolled {
  Unrolled { bytes: @recorded, is_first: not @ring.has_wrapped }
}

// The same memory, with a write position that's a little off, or with the wrong `wrapped`.
fn Sample.mistyped(self, edit rng: random.Rng) -> Sample {
  position = (@ring.write_position + rng.below(5) - 2).floor_mod(@ring.size)
  sample_of(@memory, position, position == 0 or @ring.has_wrapped != (rng.below(3) == 0))
}

// Fresh bytes, with some idle filler and some passages that come again.
fn draw_recording(edit rng: random.Rng, truck: Truck) -> List<u8> {
  var bytes = List<u8>()
  (size, filler) = (truck.recorder_bytes, List.filled_by(1 + rng.below(3), i => u8(i)))
  while bytes.size < 6 * size {
    count = 1 + rng.below(size)
    match rng.below(5) {
      0 => for i in 0..count { bytes.push(filler[i % filler.size]) }
      1 if bytes.size > 0 => {
        start = rng.below(bytes.size)
        for i in 0..2 * count { bytes.push(bytes[start + i]) }
      }
      else => for _ in 0..count { bytes.push(u8(rng.below(256))) }
    }
  }

  bytes
}

// The first few may come before the recorder wraps, and one in ten has a damaged byte. Many overlap
// the one before by just the required length, or by a byte more or less. Some trucks are dumped so
// often that each dump overlaps many. One in ten is uploaded again, mistyped. And one in ten is
// followed by a dump that hadn't wrapped, which starts with some passage of the same recording.
fn draw_samples(edit rng: random.Rng, truck: Truck) -> List<Sample> {
  (size, recording) = (truck.recorder_bytes, draw_recording(edit rng, truck))
  var samples = List<Sample>(), written = 1 + rng.below(size)
  longest_step = if rng.below(3) == 0 { size / 8 } else { size * 2 / 3 }
  while written <= recording.size and samples.size < 12 {
    var memory = memory_after(recording[..written], size)
    if rng.below(10) == 0 { memory[rng.below(min(written, size))] ^= 1 }
    sample = sample_of(memory, written % size, written >= size)
    samples.push_unique(sample)
    if rng.below(10) == 0 { samples.push_unique(sample.mistyped(edit rng)) }
    if rng.below(10) == 0 {
      start = rng.below(min(written, recording.size - size + 1))
      samples.push_unique(sample_of(recording[start..start + size], 1 + rng.below(size - 1), false))
    }

    written += if rng.below(4) == 0 {
      max(size - truck.min_overlap - 1 + rng.below(3), 1)
    } else {
      1 + rng.below(longest_step)
    }
  }

  samples
}

// `offsets[(a, b)]` is each way that dump b fits dump a, as found by sliding it along. `joins` has
// the pairs that may be joined if nothing contradicts them, and `rivaled` has those of them that
// fit no better than some other dump that does.
type Model {
  samples: Map<Int, Sample> = Map(),
  offsets: Map<(Int, Int), List<Int>> = Map(),
  joins: Map<(Int, Int), Int> = Map(),
  rivaled: Set<(Int, Int)> = Set(),
}

// Whether the same memory was also uploaded with another write position or `wrapped`.
fn Sample.is_disputed(self, samples: [Sample]) -> Bool {
  samples.any(other => other.memory == @memory and other.ring != @ring)
}

fn Model.new(truck: Truck, samples: [Sample]) -> Model {
  var model = Model {}
  all = samples.map(sample => sample.unrolled())
  for a, first in samples {
    model.samples[a + 1] = first
    for b, second in samples {
      offsets = plain_offsets(first.recorded, second.recorded, truck.min_overlap)
      model.offsets[(a + 1, b + 1)] = offsets
      [offset] = offsets else continue
      if first.is_disputed(samples) or second.is_disputed(samples) { continue }
      if shares_filler(first.recorded, second.recorded, offset) { continue }
      if is_before_first(all[a], all[b], offset) { continue }
      model.joins[(a + 1, b + 1)] = offset
      if has_rival(all[a], all[b], all, truck.min_overlap) { model.rivaled.add((a + 1, b + 1)) }
    }
  }

  model
}

fn Model.size(self, dump: Int) -> Int { @samples[dump].recorded.size }

// Follows the pairs that may be joined from `root`, and returns where each dump starts. It only
// goes from one dump to another, and puts that at an offset, where `may_place` allows.
fn Model.reach(self, root: Int, may_place: fn(Int, Int, Int) -> Bool) -> Map<Int, Int> {
  var starts = Map.of_pairs([(root, 0)])
  for _ in 0..@samples.size {
    for (a, b), offset in @joins {
      if starts.get(a) is some(start) and not starts.has(b) and may_place(a, b, start + offset) {
        starts[b] = start + offset
      }
    }
  }

  starts
}

// Whether these dumps form a loop, or a pair has a rival, or one lies inside another, or two differ
// at an offset, or one comes before a dump that hadn't wrapped.
fn Model.is_in_doubt(self, starts: Map<Int, Int>) -> Bool {
  var line = Map<Int, u8>()
  for a, start in starts {
    for b, other in starts {
      if @joins.get((a, b)) is some(offset) and other != start + offset { return true }
      if @rivaled.has((a, b)) { return true }
      if other < start and not @samples[a].ring.has_wrapped { return true }
      if start < other and other + @size(b) < start + @size(a) { return true }
    }

    for i, byte in @samples[a].recorded {
      if line.get_or_insert(start + i, byte) != byte { return true }
    }
  }

  false
}

// The lengths by which a's end overlaps b's start, if that puts nothing before a first byte.
fn Model.overlaps(self, a: Int, b: Int) -> List<Int> {
  @offsets[(a, b)]
    .filter(offset => offset == 0 or (offset > 0 and @samples[b].ring.has_wrapped))
    .filter(offset => offset + @size(b) >= @size(a))
    .map(offset => @size(a) - offset)
}

fn Model.runs_into(self, a: Int, b: Int) -> Bool { not @overlaps(a, b).is_empty() }

fn Model.reason(self, a: Int, b: Int) -> Str {
  [offset] = @offsets[(a, b)] else return "ambiguous"
  if shares_filler(@samples[a].recorded, @samples[b].recorded, offset) {
    "filler"
  } else {
    "conflict"
  }
}

fn Model.check_joins(self, stretch: StretchJson) {
  for at in stretch.dumps { expect at.start == 0 or @samples[at.dump].ring.has_wrapped }

  // Nothing is joined without a pair that may be joined there, and has no rival.
  root = stretch.dumps[0].dump
  held = @reach(root, (from, dump, start) => {
    not @rivaled.has((from, dump))
      and stretch.dumps.any(at => at.dump == dump and at.start == start)
  })

  expect held.size == stretch.dumps.size

  // And no such pair is left apart without cause.
  linked = @reach(root, (_, _, _) => true)
  expect linked.size == stretch.dumps.size or @is_in_doubt(linked)
}

fn Model.check_ends(self, stretch: StretchJson) {
  outside = @samples.keys().filter(dump => not stretch.dumps.any(at => at.dump == dump))
  firsts = stretch.dumps.filter(at => at.start == 0)
  lasts = stretch.dumps.filter(at => at.end == stretch.size)
  if firsts.any(at => outside.any(other => @runs_into(other, at.dump))) {
    expect stretch.before == :uncertain
  } else if firsts.any(at => not @samples[at.dump].ring.has_wrapped) {
    expect stretch.before == :recorder_start
  } else {
    expect stretch.before == :gap
  }

  if lasts.any(at => outside.any(other => @runs_into(at.dump, other))) {
    expect stretch.after == :uncertain
  } else {
    expect stretch.after == :gap
  }
}

// Each overlap is listed once if it's between two stretches and at an end of either, and else not.
fn Model.check_list(self, stretches: [StretchJson], listed: [UncertainJoin]) {
  var expected = List<(Int, Int, Text, List<Int>)>()
  for earlier in stretches {
    for later in stretches.filter(other => other.stretch != earlier.stretch) {
      for a in earlier.dumps {
        for b in later.dumps.filter(b => a.end == earlier.size or b.start == 0) {
          lengths = @overlaps(a.dump, b.dump)
          summary = [lengths.size, lengths.min() else continue, lengths[0]]
          expected.push((a.dump, b.dump, @reason(a.dump, b.dump), summary))
        }
      }
    }
  }

  found = listed.map(join => {
    summary: List<Int> = [join.overlaps.ways, join.overlaps.shortest, join.overlaps.longest]
    (join.earlier_end.dump, join.later_start.dump, "{join.reason.name}", summary)
  })

  expect found.sorted() == expected.sorted()
}

// Checks the history of these dumps, and returns the parts that don't depend on their numbers.
fn checked_history(truck: Truck, samples: [Sample]) -> (Int, List<(Beyond, List<u8>, Beyond)>) {
  (state, model, version) = (stored(truck, samples), Model(truck, samples), samples.size)
  history = describe(state, "T1", version)
  placed = history.stretches.flat_map(stretch => stretch.dumps.map(at => at.dump))
  expect placed.sorted() == model.samples.keys()
  expect history.stretches.map(stretch => -stretch.size).is_sorted()

  evidence = evidence_at(state, "T1", state.roster("T1"))
  listed = breaks.likeliest_joins(evidence, evidence.stitch(), none, 1000).joins
  expect listed.size == history.uncertain_join_count
  model.check_list(history.stretches, listed)

  stretches = history.stretches.map(shown => {
    stretch = stretch_at(state, "T1", version, shown.stretch).stretch
    bytes = read_stretch(state, "T1", stretch, 0, shown.size)
    for at in shown.dumps {
      expect bytes[at.start..at.end] == model.samples[at.dump].recorded
    }

    model.check_joins(shown)
    model.check_ends(shown)
    (shown.before, bytes, shown.after)
  })

  (history.uncertain_join_count, stretches)
}

test "a history follows the rules, in any order, and its old versions stay" (seed: u64) {
  var rng = random.new(seed)
  size = 9 + rng.below(192)
  truck = Truck { recorder_bytes: size, min_overlap: 1 + rng.below(size / 3) }
  var samples = draw_samples(edit rng, truck)
  expected = checked_history(truck, samples)
  rng.shuffle(edit samples)
  expect checked_history(truck, samples) == expected

  version = rng.below(samples.size)
  expect describe(stored(truck, samples), "T1", version)
    == describe(stored(truck, samples[..version]), "T1", version)
}

// All that a version shows of its stretches and uncertain joins, without URLs. Each dump goes by
// its position in `numbers`.
fn renumbered(
  state: State,
  version: Int,
  numbers: [Int],
) -> (List<(StretchJson, Text, List<u8>)>, List<UncertainJoin>) {
  positions = Map.of_pairs(List.filled_by(numbers.size, i => (numbers[i], i)))
  history = describe(state, "T1", version)
  stretches = history.stretches.map(shown => {
    Located { stretch, tag, .. } = stretch_at(state, "T1", version, shown.stretch)
    dumps = shown.dumps.map(at => PlaceJson { ..at, dump: positions[at.dump] })
    (
      StretchJson { ..shown, url: none, dumps },
      tag,
      read_stretch(state, "T1", stretch, 0, shown.size),
    )
  })

  evidence = evidence_at(state, "T1", state.roster_at("T1", version))
  var joins = breaks.likeliest_joins(evidence, evidence.stitch(), none, 1000).joins
  expect joins.size == history.uncertain_join_count
  for edit join in joins {
    join.earlier_end.dump = positions[join.earlier_end.dump]
    join.later_start.dump = positions[join.later_start.dump]
  }

  (stretches, joins)
}

// Every version is read at the end, so a later dump or ruling that changed one would show.
test "each version is that of a truck that was sent only the dumps then in use" (seed: u64) {
  var rng = random.new(seed)
  size = 9 + rng.below(24)
  truck = Truck { recorder_bytes: size, min_overlap: 1 + rng.below(size / 3) }
  samples = draw_samples(edit rng, truck)

  var state = stored(truck, []), in_use = List<Int>(), withdrawn = List<Int>()
  var versions: List<(List<Int>, List<Int>)> = [([], [])]
  for index, sample in samples {
    add_sample(edit state, sample, is_old: index < 2)
    in_use.push(index + 1)
    versions.push((in_use, withdrawn))
    while rng.below(3) == 0 {
      withdraw = in_use.filter(_ => rng.below(3) == 0)
      restore = withdrawn.filter(_ => rng.below(2) == 0)
      if withdraw.is_empty() and restore.is_empty() { continue }
      expect state.add_ruling("T1", ruling_of(withdraw, restore)) == versions.size
      in_use = (in_use.filter(dump => not withdraw.has(dump)) + restore).sorted()
      withdrawn = (withdrawn.filter(dump => not restore.has(dump)) + withdraw).sorted()
      versions.push((in_use, withdrawn))
    }
  }

  for version, (used, set_aside) in versions {
    expect describe(state, "T1", version).withdrawn == set_aside
    other = stored(truck, used.map(dump => copy samples[dump - 1]))
    expect renumbered(state, version, used)
      == renumbered(other, used.size, List.filled_by(used.size, i => i + 1))
  }
}

test "a dump's link finds the latest stretch that holds it, unless it's withdrawn" (seed: u64) {
  var rng = random.new(seed)
  size = 9 + rng.below(24)
  truck = Truck { recorder_bytes: size, min_overlap: 1 + rng.below(size / 3) }
  samples = draw_samples(edit rng, truck)
  var state = stored(truck, samples), version = samples.size
  withdrawn = List.filled_by(samples.size, i => i + 1).filter(_ => rng.below(4) == 0)
  if not withdrawn.is_empty() { version = state.add_ruling("T1", ruling_of(withdrawn)) }

  for dump in withdrawn {
    expect stretch_holding(state, "T1", dump) fails error.Error { status: 409, .. }
  }

  for dump in [0, samples.size + 1] {
    expect stretch_holding(state, "T1", dump) fails error.Error { status: 404, .. }
  }

  for shown in describe(state, "T1", version).stretches {
    for at in shown.dumps {
      found = stretch_holding(state, "T1", at.dump)
      expect found == stretch_at(state, "T1", version, shown.stretch)
      expect read_stretch(state, "T1", found.stretch, at.start, at.end)
        == samples[at.dump - 1].recorded
    }
  }
}

test "dumps that an earlier release stored have their filler refused too" {
  words = ["abcxyxyx", "xyxyxfgh", "xfghijkl", "mnop0000", "0000qrst"]
  var samples = words.map(word => sample_of(word))
  if each(false, true) { samples.reverse() }
  state = stored(Truck { recorder_bytes: 8, min_overlap: 4 }, samples, old_count: each(0..=5))
  history = describe(state, "T1", 5)
  expect history.stretches.map(stretch => stretch.size) == [12, 8, 8, 8]
  expect history.uncertain_join_count == 2
}

// A test's CPU time is a count of its steps, so the machine doesn't matter.
test "a long required overlap doesn't make a history slower" {
  var rng = random.new(1)
  recording = List.filled_by(200_000, _ => u8(rng.below(256)))
  samples = [0, 40_000, 80_000].map(start => sample_of(recording[start..start + 120_000]))
  state = stored(Truck { recorder_bytes: 120_000, min_overlap: 60_000 }, samples)
  history =
    tasks.isolated(limits: tasks.Limits { cpu: :total(100us) }, () => describe(state, "T1", 3))
  expect history.stretches.size == 1
}
