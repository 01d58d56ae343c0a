// Finds the joins that some other dump could take the place of.
part of stitch

// A dump that goes on from one end of another. The two share `shared` bytes, and it adds `added`.
// If it isn't a join, then this is their longest overlap at that end.
data Branch { at: Position, shared: Int, added: Int, is_join: Bool }

type Side = before | after

// If two dumps go on from the same end of a third with different bytes, at least one of them
// doesn't belong there, and nothing says which. So neither is joined to it.
fn Evidence.drop_forks(self, edit joins: Joins) {
  claim if @may_join_all(old joins) { @may_join_all(joins) }

  refused = @refused_fits(joins)
  var forks = Set<(Int, Int)>()
  for dump, others in joins {
    for side in Side.all {
      branches = @branches(dump, side, joined: others, refused: refused[dump])
      for rival in @rivals(branches) { forks.add((dump, rival.at.dump)) }
    }
  }

  @drop_joins(edit joins, (dump, other) => forks.has((dump, other)))
}

fn Evidence.shared(self, dump: Int, other: Position) -> Int {
  shared_size(@pieces[dump].size, @pieces[other.dump].size, other.offset)
}

// Returns the dumps that fit each dump but can't be joined to it, at their longest overlap with
// each end. Filler makes millions of those, so it leaves out any that are too short to contradict a
// join.
fn Evidence.refused_fits(self, joins: Joins) -> Map<Int, List<Position>> {
  var found = Map<Int, List<Position>>(), shortest_join = Map<Int, Int>()
  for dump, others in joins {
    found[dump] = []
    shortest_join[dump] = others.map(other => @shared(dump, other)).min() else continue
  }

  for (first, second), fits in @fits {
    if @join_offset(first, second, fits) is not none { continue }
    fits.each_direction(first, second, (earlier, later, lengths) => {
      shared = @possible_overlaps(earlier, later, lengths)?.longest else return
      if shortest_join.get(earlier) is some(shortest) and shared >= shortest {
        found[earlier].push(Position { dump: later, offset: @pieces[earlier].size - shared })
      }

      if shortest_join.get(later) is some(shortest) and shared >= shortest {
        found[later].push(Position { dump: earlier, offset: shared - @pieces[earlier].size })
      }
    })
  }

  found
}

// Returns the dumps that go on from one side of `dump`, of those that it's joined to and of those
// whose fits were refused.
fn Evidence.branches(
  self,
  dump: Int,
  side: Side,
  joined: [Position],
  refused: [Position],
) -> List<Branch> {
  joined.filter_map(at => @branch(dump, side, at, is_join: true))
    + refused.filter_map(at => @branch(dump, side, at, is_join: false))
}

// Returns none unless the dump `at` adds some bytes on that side.
fn Evidence.branch(self, dump: Int, side: Side, at: Position, is_join: Bool) -> Branch? {
  added = match side {
    :before => -at.offset
    :after => @end_of(at) - @pieces[dump].size
  }

  if added > 0 { Branch { at, shared: @shared(dump, at), added, is_join } } else { none }
}

// Of the branches at one end of a dump, returns the joins that some other branch contradicts. There
// may be thousands at each end, so it doesn't compare every pair.
fn Evidence.rivals(self, take branches: List<Branch>) -> List<Branch> {
  // Two dumps never fit if one sticks out on both sides of the other. Set aside the joins which
  // that contradicts, and each one in `chain` adds at least as much as the one before it.
  branches.sort_by(branch => (-branch.shared, branch.added))
  var nested = List<Branch>(), chain = List<Branch>(), most_added = 0
  for branch in branches {
    if branch.is_join {
      nested.append(chain.split_off(chain.partition_point(other => other.added <= branch.added)))
      if branch.added < most_added { nested.push(branch) } else { chain.push(branch) }
    }

    most_added = max(most_added, branch.added)
  }

  // If a join is contradicted at some byte, so is each later one, since it adds that byte too.
  // Usually none is.
  if chain.last() is some(last) and not @is_contradicted(last, branches) { return nested }
  nested + chain[chain.partition_point(join => not @is_contradicted(join, branches))..]
}

// A branch that isn't a join counts only if it shares as many bytes as the join does. Otherwise one
// dump that starts in filler would undo the joins of all those that end in it.
fn Evidence.is_contradicted(self, join: Branch, others: [Branch]) -> Bool {
  others.any(other => {
    (other.is_join or other.shared >= join.shared)
      and other.at.dump != join.at.dump
      and not @fit_as_placed(join.at, other.at)
  })
}
