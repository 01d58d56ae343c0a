part of stitch

spec fn Evidence.may_join_all(self, joins: Joins) -> Bool {
  every dump, others in joins {
    every other in others {
      @pieces.has(other.dump) and @may_join(dump, other.dump, other.offset)
    }
  }
}

spec fn Evidence.neighbors_fit(self, group: [Position], count: Int) -> Bool {
  every i in 1..min(count, group.size) {
    @is_fit(group[i - 1].dump, group[i].dump, group[i].offset - group[i - 1].offset)
  }
}

// This is `has_firsts_at_start`, for dumps that aren't yet placed in a stretch.
spec fn Evidence.firsts_lead(self, group: [Position]) -> Bool {
  every at in group {
    at.offset == group[0].offset or @pieces.get(at.dump)?.is_first != true
  }
}

spec fn times_in(group: [Position], dump: Int) -> Int { group.count(at => at.dump == dump) }

spec fn times_grouped(groups: [List<Position>], dump: Int) -> Int {
  groups.sum(group => times_in(group, dump))
}

// `after` is `before` and the group's dumps, none of which comes twice.
spec fn Evidence.adds_once(self, group: [Position], before: Set<Int>, after: Set<Int>) -> Bool {
  every dump: Int {
    if after.has(dump) and not before.has(dump) {
      times_in(group, dump) == 1 and @pieces.has(dump)
    } else {
      times_in(group, dump) == 0 and after.has(dump) == before.has(dump)
    }
  }
}

// This is `holds_together`, for dumps that aren't yet placed in a stretch.
spec fn Evidence.is_connected(self, group: [Position]) -> Bool {
  opaque
  every side: Set<Int> {
    if (any a in group { side.has(a.dump) }) and (any b in group { not side.has(b.dump) }) {
      any a in group {
        any b in group {
          side.has(a.dump) != side.has(b.dump) and @may_join(a.dump, b.dump, b.offset - a.offset)
        }
      }
    }
  }
}

proof fn joining_keeps_connected(
  evidence: Evidence,
  group: [Position],
  at: Position,
  new: Position,
) {
  require evidence.is_connected(group), group.has(at)
  require evidence.may_join(at.dump, new.dump, new.offset - at.offset)
  claim evidence.is_connected(group + [new])
}

proof fn sorting_keeps_group(evidence: Evidence, group: [Position], ordered: [Position]) {
  require evidence.is_connected(group), is_permutation(ordered, group)
  claim evidence.is_connected(ordered)
  claim every dump: Int { times_in(ordered, dump) == times_in(group, dump) }
}

proof fn placing_keeps_connected(
  evidence: Evidence,
  group: [Position],
  places: [Place],
  origin: Int,
) {
  require places.size == group.size
  require every i, at in group {
    places[i].dump == at.dump and places[i].start == at.offset - origin
  }

  claim if evidence.is_connected(group) { evidence.holds_together(places) }
}
