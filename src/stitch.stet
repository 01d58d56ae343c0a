// Chains a truck's dumps into stretches.
//
// Two dumps that fit in just one way are joined, unless other dumps contradict that. The evidence
// is weighed all at once, and no tie is settled by a dump's number, so the order in which the dumps
// arrived makes no difference.
import ./fits { Fits }
import ./stretch { Place, Stretch }

// `size` counts a dump's recorded bytes. `identity` comes from its content, and only breaks ties.
// `is_first` says that it starts with the first byte that its recorder ever wrote.
pub data Piece { size: Size, identity: Text, is_first: Bool = false }

// A truck's dumps by number, and the fits of each pair that has any, with the lower number first.
pub data Evidence { pieces: Map<Int, Piece> = Map(), fits: Map<(Int, Int), Fits> = Map() }

// A dump, and how far it starts after some other point.
data Position { dump: Int, offset: Int }

// The dumps that are joined to each dump, with their offsets from its start.
type Joins = Map<Int, List<Position>>

// Returns the stretches, longest first. Each dump is in exactly one.
pub fn Evidence.stitch(self) -> List<Stretch> {
  var joins = @unique_fits()
  @drop_forks(edit joins)

  // Each round that finds a contradiction drops some joins, so this ends.
  loop {
    var stretches = List<Stretch>(), suspects = Set<Int>()
    for group in @groups(joins) {
      contradicted = @contradicted(group, joins)
      if contradicted.is_empty() { stretches.push(@stretch_of(group)) }
      suspects.extend(contradicted)
    }

    if suspects.is_empty() {
      stretches.sort_by(stretch => (-stretch.size(), @pieces[stretch.places[0].dump].identity))
      return stretches
    }

    drop_joins(edit joins, (dump, _) => suspects.has(dump))
  }
}

fn Evidence.unique_fits(self) -> Joins {
  var joins: Joins = Map()
  for dump, _ in @pieces { joins[dump] = [] }
  for (first, second), fits in @fits {
    offset = fits.only_offset() else continue
    joins[first].push(Position { dump: second, offset })
    joins[second].push(Position { dump: first, offset: -offset })
  }

  joins
}

// Drops each join that `is_dropped` picks, whichever way round it's given the two dumps.
fn drop_joins(edit joins: Joins, is_dropped: fn(Int, Int) -> Bool) {
  for dump, edit others in joins {
    others.retain(other => not is_dropped(dump, other.dump) and not is_dropped(other.dump, dump))
  }
}

fn Evidence.end_of(self, at: Position) -> Int { at.offset + @pieces[at.dump].size }

// Whether two dumps at these positions overlap exactly, and by the required length.
fn Evidence.agree(self, a: Position, b: Position) -> Bool {
  (first, second) = if a.dump < b.dump { (a, b) } else { (b, a) }
  @fits.get((first.dump, second.dump)) is some(fits) and fits.allows(second.offset - first.offset)
}

fn Evidence.in_order(self, take positions: List<Position>) -> List<Position> {
  positions.sort_by(at => (at.offset, @end_of(at), @pieces[at.dump].identity[..]))
  positions
}

// Returns the dumps in an ordered list that don't agree with a neighbor.
fn Evidence.clashes(self, ordered: [Position]) -> List<Int> {
  var dumps = List<Int>()
  for i in 1..ordered.size {
    if not @agree(ordered[i - 1], ordered[i]) {
      dumps.extend([ordered[i - 1].dump, ordered[i].dump])
    }
  }

  dumps
}

// If two dumps go on from the same end of a third with different bytes, at least one of those joins
// is wrong, and nothing says which. So both are dropped.
fn Evidence.drop_forks(self, edit joins: Joins) {
  var forks = Set<(Int, Int)>()
  for dump, others in joins {
    before = others.filter(other => other.offset < 0)
    after = others.filter(other => @end_of(other) > @pieces[dump].size)
    for rival in @rivals(before) + @rivals(after) { forks.add((dump, rival.dump)) }
  }

  drop_joins(edit joins, (dump, other) => forks.has((dump, other)))
}

// Of the dumps that go on from one end of another, returns those that some other one contradicts.
fn Evidence.rivals(self, side: List<Position>) -> List<Position> {
  // If each agrees with its neighbor then they all agree, which saves comparing every pair.
  if @clashes(@in_order(side)).is_empty() { return [] }
  side.filter(a => side.any(b => a.dump != b.dump and not @agree(a, b)))
}

// Returns each set of dumps that are connected by joins, in the order of their positions.
fn Evidence.groups(self, joins: Joins) -> List<List<Position>> {
  var groups = List<List<Position>>(), seen = Set<Int>()
  for root, _ in @pieces {
    if seen.has(root) { continue }
    seen.add(root)
    var group: List<Position> = [Position { dump: root, offset: 0 }], next = 0
    while next < group.size {
      at = group[next]
      next += 1
      for other in joins[at.dump] {
        if seen.has(other.dump) { continue }
        seen.add(other.dump)
        group.push(Position { dump: other.dump, offset: at.offset + other.offset })
      }
    }

    groups.push(@in_order(group))
  }

  groups
}

// Returns the dumps whose joins can't stand, if the group can't be laid along one line of bytes.
fn Evidence.contradicted(self, group: [Position], joins: Joins) -> List<Int> {
  offsets = Map.of(group, at => (at.dump, at.offset))
  has_loop =
    group.any(at => joins[at.dump].any(other => offsets[other.dump] != at.offset + other.offset))

  // A loop puts a dump in two places, and any of the joins could be the wrong one.
  if has_loop { group.map(at => at.dump) } else { @clashes(group) }
}

fn Evidence.stretch_of(self, group: [Position]) -> Stretch {
  origin = group[0].offset
  places =
    group.map(at => Place { dump: at.dump, start: at.offset - origin, end: @end_of(at) - origin })
  Stretch.of(places) else panic("dumps that agree with their neighbors leave no hole")
}
