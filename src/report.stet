// Describes a truck's history as it's sent in JSON: its stretches, and its uncertain joins.
import error
import json { Json }
import ./breaks { Beyond, UncertainJoin }
import ./evidence { evidence_at }
import ./roster { Roster }
import ./state { State }
import ./stitch { times_placed }

pub data PlaceJson { dump: Int, start: Int, end: Int }

pub data StretchJson {
  stretch: Int,
  size: Int,
  url: Text?,
  before: Beyond,
  after: Beyond,
  dumps: List<PlaceJson>,
}

// A preview isn't a version, so it has `based_on` in place of `version`, and no URLs.
pub data HistoryJson is Json {
  version: Int?,
  based_on: Int? = none,
  uncertain_join_count: Int,
  stretches: List<StretchJson>,
  withdrawn: List<Int>,
}

// `uncertain_joins` is one page of `total`.
pub data JoinList is Json { total: Int, uncertain_joins: List<UncertainJoin> }

spec fn times_shown(stretches: [StretchJson], dump: Int) -> Int {
  stretches.sum(stretch => stretch.dumps.count(place => place.dump == dump))
}

// Fails with 404 if the truck has no such version.
pub fn describe(state: State, truck: Str, version: Int) -> HistoryJson {
  claim succeeds
    == (state.trucks.row(truck) is not none and 0 <= version <= state.version_of(truck))

  // Every dump that has arrived is either in exactly one stretch or listed as withdrawn.
  claim if succeeds and state.is_accurate(truck) {
    every dump: Int {
      times_shown(result.stretches, dump)
          == (if state.is_in_use(truck, version, dump) { 1 } else { 0 })
        and result.withdrawn.has(dump) == state.is_withdrawn(truck, version, dump)
    }
  }

  describe_roster(state, truck, state.roster_at(truck, version), version)
}

// The history that the truck would have, if its next version had this roster.
pub fn preview(state: State, truck: Str, roster: Roster) -> HistoryJson {
  HistoryJson {
    ..describe_roster(state, truck, roster, none),
    based_on: state.latest_version(truck),
  }
}

fn describe_roster(state: State, truck: Str, roster: Roster, version: Int?) -> HistoryJson {
  claim succeeds == (state.trucks.row(truck) is not none)
  claim if succeeds and state.is_accurate(truck) {
    every dump: Int {
      times_shown(result.stretches, dump) == (if roster.is_in_use(dump) { 1 } else { 0 })
        and result.withdrawn.has(dump) == roster.withdrawn.has(dump)
    }
  }

  evidence = evidence_at(state, truck, roster)
  stretches = evidence.stitch()
  found = breaks.find(evidence, stretches)
  var described = List<StretchJson>()
  for index, stretch in stretches {
    invariant every dump: Int {
      times_shown(described, dump) == times_placed(stretches[..index], dump)
    }

    described.push(StretchJson {
      stretch: index + 1,
      size: stretch.size(),
      url: version.map(number => "/trucks/{truck}/history/{number}/stretches/{index + 1}"),
      before: found.ends[index].before,
      after: found.ends[index].after,
      dumps: stretch.places.map(place => PlaceJson {
        dump: place.dump,
        start: place.start,
        end: place.end,
      }),
    })
  }

  HistoryJson {
    version,
    uncertain_join_count: found.uncertain_join_count,
    stretches: described,
    withdrawn: roster.withdrawn.keys().sorted(),
  }
}

// Returns a page of a version's uncertain joins, or of just one stretch's. Fails with 404 if
// there's no such version or stretch.
pub fn uncertain_joins(
  state: State,
  truck: Str,
  version: Int,
  stretch: Int?,
  skip: Size,
  limit: Size,
) -> JoinList {
  evidence = evidence_at(state, truck, state.roster_at(truck, version))
  stretches = evidence.stitch()
  if stretch is some(number) and not (1 <= number <= stretches.size) { fail error.not_found() }

  found = breaks.likeliest_joins(evidence, stretches, stretch, skip + limit)
  JoinList { total: found.total, uncertain_joins: copy found.joins[min(skip, found.joins.size)..] }
}
