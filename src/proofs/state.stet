part of state

// The two states differ only in the rows of this dump, which is its truck's latest.
spec fn State.adds_to(self, before: State, truck: Str, number: Int) -> Bool {
  same_rows = every key: DumpKey {
    (key.0 == truck and key.1 == number)
      or (identical(@dumps.row(key), before.dumps.row(key))
        and identical(@fingerprints.row(key), before.fingerprints.row(key))
        and identical(@links.row(key), before.links.row(key)))
  }

  same_rows
    and identical(@trucks, before.trucks)
    and pages.differ_only_in(@pages, before.pages, truck, number)
    and @count_of(truck) == number
    and before.count_of(truck) == number - 1
    and every other: Text { other == truck or @count_of(other) == before.count_of(other) }
}

proof fn other_dumps_stay(before: State, after: State, truck: Str, number: Int, name: Str) {
  require after.adds_to(before, truck, number)
  claim every dump: Int {
    if name != truck or dump != number { after.recorded(name, dump) == before.recorded(name, dump) }
  }
}

proof fn other_trucks_stay_accurate(before: State, after: State, truck: Str, number: Int) {
  require after.adds_to(before, truck, number)
  claim every other: Text {
    if other != truck and before.is_accurate(other) { after.is_accurate(other) }
  } by {
    other_dumps_stay(before, after, truck, number, other)
  }
}

proof fn truck_stays_accurate(before: State, after: State, truck: Str, number: Int) {
  require after.adds_to(before, truck, number)

  spec recorded = after.recorded(truck, number)
  claim if before.is_accurate(truck)
      and after.fingerprints.row((truck, number)) is some(found)
      and after.links.row((truck, number)) is some(links)
      and 1 <= recorded.size <= max_recorder_bytes
      and found.describes(recorded, after.min_overlap_of(truck))
      and before.are_all_links(truck, number - 1, recorded, links) {
    after.is_accurate(truck)
  }

  other_dumps_stay(before, after, truck, number, truck)
}

// In both states, the same dumps had arrived by this version, and the same ones were withdrawn.
pub spec fn State.has_same_dumps(self, before: State, truck: Str, version: Int) -> Bool {
  @arrived_by(truck, version) == before.arrived_by(truck, version) and every dump: Int {
    @is_withdrawn(truck, version, dump) == before.is_withdrawn(truck, version, dump)
  }
}
