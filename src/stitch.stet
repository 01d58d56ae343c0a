// Chains a truck's dumps into stretches.
//
// Two dumps that fit in just one way are joined, unless that fit is refused or other dumps
// contradict it. The evidence is weighed all at once, and no tie is settled by a dump's number, so
// the order in which the dumps arrived makes no difference.
import ./fits { Fits, later_of, shared_size }
import ./lengths { Lengths, Summary }
import ./stretch { Place, Stretch }

part forks, proofs/stitch

// `size` counts a dump's recorded bytes, and `sha256` is of its bytes as they arrived. `identity`
// comes from its content, and only breaks ties. `is_first` says that it starts with the first byte
// that its recorder ever wrote.
pub data Piece { size: Size, sha256: Text, identity: Text, is_first: Bool = false }

// A truck's dumps by number, and the fits of each pair that has any, with the lower number first.
pub data Evidence {
  pieces: Map<Int, Piece> = Map(),
  fits: Map<(Int, Int), Fits> = Map(),
  disputed: Set<Int> = Set(),  // These were also uploaded with another position or `wrapped`.

  // The lengths at which each dump's start is filler, as far as a pair's only fit could need them.
  filler: Map<Int, Lengths> = Map(),
}

// A dump, and how far it starts after some other point.
data Position { dump: Int, offset: Int }

// The dumps that are joined to each dump, with their offsets from its start.
type Joins = Map<Int, List<Position>>

// The two dumps fit in just one way, in which `second` starts `offset` bytes after `first`, and
// what they share isn't filler.
pub spec fn Evidence.is_only_fit_and_not_filler(
  self,
  first: Int,
  second: Int,
  offset: Int,
) -> Bool {
  @fits.get((first, second)) is some(fits)
    and fits.only_offset() is some(only)
    and only == offset
    and not @is_filler(first, second, fits, only)
}

// The same for a pair that's either way round, and in which neither dump is disputed.
pub spec fn Evidence.may_join(self, a: Int, b: Int, offset: Int) -> Bool {
  opaque
  (@is_only_fit_and_not_filler(a, b, offset) or @is_only_fit_and_not_filler(b, a, -offset))
    and not @disputed.has(a)
    and not @disputed.has(b)
}

// They fit with `b` starting `offset` bytes after `a`, and perhaps in other ways too.
pub spec fn Evidence.is_fit(self, a: Int, b: Int, offset: Int) -> Bool {
  opaque
  -(1 << 56) <= offset <= 1 << 56
    and ((@fits.get((a, b)) is some(ab) and ab.allows(offset))
      or (@fits.get((b, a)) is some(ba) and ba.allows(-offset)))
}

// However the dumps are split in two, some pair across the split may be joined where it's placed.
pub spec fn Evidence.holds_together(self, places: [Place]) -> Bool {
  opaque
  every side: Set<Int> {
    if (any a in places { side.has(a.dump) }) and (any b in places { not side.has(b.dump) }) {
      any a in places {
        any b in places {
          side.has(a.dump) != side.has(b.dump) and @may_join(a.dump, b.dump, b.start - a.start)
        }
      }
    }
  }
}

// Each place is the size of its dump, which fits the one before it there.
pub spec fn Evidence.is_chain(self, places: [Place]) -> Bool {
  opaque
  (every place in places {
    @pieces.get(place.dump) is some(piece) and piece.size == place.end - place.start
  })
    and every i in 1..places.size {
      @is_fit(places[i - 1].dump, places[i].dump, places[i].start - places[i - 1].start)
    }
}

// Nothing comes before a dump that hadn't wrapped.
pub spec fn Evidence.has_firsts_at_start(self, places: [Place]) -> Bool {
  opaque
  every place in places {
    place.start == 0 or @pieces.get(place.dump)?.is_first != true
  }
}

pub spec fn times_placed(stretches: [Stretch], dump: Int) -> Int {
  stretches.sum(stretch => stretch.places.count(place => place.dump == dump))
}

// Returns the stretches, longest first.
pub fn Evidence.stitch(self) -> List<Stretch> {
  // Each dump is in exactly one stretch, once, and nothing else is in any.
  claim every dump: Int {
    times_placed(result, dump) == if @pieces.has(dump) { 1 } else { 0 }
  }

  claim every stretch in result { @holds_together(stretch.places) }
  claim every stretch in result { @is_chain(stretch.places) }
  claim every stretch in result { @has_firsts_at_start(stretch.places) }

  var joins = @possible_joins()
  @drop_forks(edit joins)

  // Each round that finds a contradiction drops some joins, so this ends.
  loop {
    var stretches = List<Stretch>(), suspects = Set<Int>()
    groups = @groups(joins)
    for done, group in groups {
      invariant every stretch in stretches {
        @holds_together(stretch.places)
          and @is_chain(stretch.places)
          and @has_firsts_at_start(stretch.places)
      }

      invariant if suspects.is_empty() {
        every dump: Int {
          times_placed(stretches, dump) == times_grouped(groups[..done], dump)
        }
      }

      contradicted = @contradicted(group, joins)
      if contradicted.is_empty() { stretches.push(@stretch_of(group)) }
      suspects.extend(contradicted)
      prove contradicted.is_empty() or suspects.has(contradicted[0])
    }

    if suspects.is_empty() {
      stretches.sort_by(stretch => (-stretch.size(), @pieces[stretch.places[0].dump].identity))
      return stretches
    }

    @drop_joins(edit joins, (dump, _) => suspects.has(dump))
  }
}

// Whether all that two dumps share is filler, if `offset` is their only fit.
pub fn Evidence.is_filler(self, first: Int, second: Int, fits: Fits, offset: Int) -> Bool {
  later = later_of(first, second, offset)
  @filler.get(later) is some(lengths) and lengths.has(fits.shared_at(offset))
}

// Returns how far `second` starts after `first`, if they're to be joined unless other dumps
// contradict that.
fn Evidence.join_offset(self, first: Int, second: Int, fits: Fits) -> Int? {
  offset = try fits.only_offset()
  if @disputed.has(first) or @disputed.has(second) { return none }
  if @is_filler(first, second, fits, offset) { return none }
  if offset != 0 and @pieces[later_of(first, second, offset)].is_first { return none }
  offset
}

// Sums up the overlaps of one dump's end with another's start, which have these `lengths`. It
// leaves out any that would put bytes before the recorder's first.
pub fn Evidence.possible_overlaps(self, earlier: Int, later: Int, lengths: Lengths) -> Summary? {
  all = try lengths.summary()
  if not @pieces[later].is_first { return all }

  // Only a dump that starts at the same byte can run into this one.
  whole = @pieces[earlier].size
  if lengths.has(whole) { Summary { ways: 1, shortest: whole, longest: whole } } else { none }
}

fn Evidence.possible_joins(self) -> Joins {
  claim @may_join_all(result)

  var joins: Joins = Map()
  for dump, _ in @pieces {
    invariant every each, others in joins { @pieces.has(each) and others.is_empty() }

    joins[dump] = []
  }

  for (first, second), fits in @fits {
    invariant @may_join_all(joins)

    offset = @join_offset(first, second, fits) else continue
    prove @may_join(first, second, offset) and @may_join(second, first, -offset)
    joins[first].push(Position { dump: second, offset })
    joins[second].push(Position { dump: first, offset: -offset })
  }

  joins
}

// Drops each join that `is_dropped` picks, whichever way round it's given the two dumps.
fn Evidence.drop_joins(self, edit joins: Joins, is_dropped: fn(Int, Int) -> Bool) {
  claim if @may_join_all(old joins) { @may_join_all(joins) }

  for dump, edit others in joins {
    others.retain(other => not is_dropped(dump, other.dump) and not is_dropped(other.dump, dump))
  }
}

fn Evidence.end_of(self, at: Position) -> Int { at.offset + @pieces[at.dump].size }

// Whether two dumps at these positions overlap exactly, and by the required length.
fn Evidence.fit_as_placed(self, a: Position, b: Position) -> Bool {
  claim if result { @is_fit(a.dump, b.dump, b.offset - a.offset) }

  (first, second) = if a.dump < b.dump { (a, b) } else { (b, a) }
  @fits.get((first.dump, second.dump)) is some(fits) and fits.allows(second.offset - first.offset)
}

fn Evidence.in_order(self, take positions: List<Position>) -> List<Position> {
  claim is_permutation(result, old positions)

  positions.sort_by(at => (at.offset, @end_of(at), @pieces[at.dump].identity[..]))
  positions
}

// Returns the dumps in an ordered list that don't fit a neighbor as they're placed.
fn Evidence.clashes(self, ordered: [Position]) -> List<Int> {
  claim if result.is_empty() { @neighbors_fit(ordered, ordered.size) }

  var dumps = List<Int>()
  for i in 1..ordered.size {
    if not @fit_as_placed(ordered[i - 1], ordered[i]) {
      dumps.extend([ordered[i - 1].dump, ordered[i].dump])
    }
  }

  dumps
}

// Returns each set of dumps that are connected by joins, in the order of their positions.
fn Evidence.groups(self, joins: Joins) -> List<List<Position>> {
  proved require @may_join_all(joins)
  claim every dump: Int {
    times_grouped(result, dump) == if @pieces.has(dump) { 1 } else { 0 }
  }

  claim every group in result { @is_connected(group) }

  var groups = List<List<Position>>(), seen = Set<Int>()
  for root, _ in @pieces {
    invariant every dump: Int {
      times_grouped(groups, dump) == if seen.has(dump) { 1 } else { 0 }
    }

    invariant every dump: Int {
      if seen.has(dump) { @pieces.has(dump) } else { _rest.has(dump) or not @pieces.has(dump) }
    }

    if seen.has(root) { continue }
    group = @group_of(root, joins, edit seen)
    spec unordered = group
    ordered = @in_order(group)
    proof sorting_keeps_group(self, unordered, ordered)
    groups.push(ordered)
  }

  groups
}

// Returns `root` and the unseen dumps that its joins lead to, and adds them all to `seen`.
fn Evidence.group_of(self, root: Int, joins: Joins, edit seen: Set<Int>) -> List<Position> {
  proved require @may_join_all(joins), @pieces.has(root), not seen.has(root)
  claim seen.has(root) and @adds_once(result, old seen, seen)
  claim @is_connected(result)

  seen.add(root)
  var group: List<Position> = [Position { dump: root, offset: 0 }], next = 0
  while next < group.size {
    invariant seen.has(root) and @adds_once(group, old seen, seen)

    at = group[next]
    next += 1
    for other in joins[at.dump] {
      if seen.has(other.dump) { continue }
      seen.add(other.dump)
      found = Position { dump: other.dump, offset: at.offset + other.offset }
      proof joining_keeps_connected(self, group, at, found)
      group.push(found)
    }
  }

  group
}

// Returns the dumps whose joins can't stand, if the group can't be laid along one line of bytes
// that has nothing before the recorder's first.
fn Evidence.contradicted(self, group: [Position], joins: Joins) -> List<Int> {
  claim if result.is_empty() { @neighbors_fit(group, group.size) and @firsts_lead(group) }

  offsets = Map.of(group, at => (at.dump, at.offset))
  has_loop =
    group.any(at => joins[at.dump].any(other => offsets[other.dump] != at.offset + other.offset))

  // A loop puts a dump in two places, and any of the joins could be the wrong one.
  if has_loop { return group.map(at => at.dump) }
  clashes = @clashes(group)
  if not clashes.is_empty() { return clashes }

  // This comes last, since only the joins that survive every other rule count against such a dump.
  group.filter(at => at.offset != group[0].offset and @pieces[at.dump].is_first).map(at => at.dump)
}

fn Evidence.stretch_of(self, group: [Position]) -> Stretch {
  claim if @is_connected(group) { @holds_together(result.places) }
  claim if @neighbors_fit(group, group.size) { @is_chain(result.places) }
  claim if @firsts_lead(group) { @has_firsts_at_start(result.places) }
  claim every dump: Int {
    result.places.count(place => place.dump == dump) == times_in(group, dump)
  }

  origin = group[0].offset
  places =
    group.map(at => Place { dump: at.dump, start: at.offset - origin, end: @end_of(at) - origin })
  proof placing_keeps_connected(self, group, places, origin)
  Stretch.of(places) else panic("dumps that agree with their neighbors leave no hole")
}
