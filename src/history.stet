// The routes for a truck's history. It's worked out from the stored links whenever it's asked for.
//
// A version of a history is what the dumps then in use give. Dumps, links and rulings never change,
// so neither does a version.
import error
import json { Json }
import server/http { Anyone, Request }
import server/verbs { Verbs }
import ./breaks { Beyond, UncertainJoin }
import ./download
import ./evidence { evidence_at }
import ./locate { Located, read_stretch, stretch_at, stretch_holding }
import ./query { Names, NoNames, Takes }
import ./roster { Roster }
import ./state { database, State }
import ./stitch { times_placed }

// Idle filler can link most pairs of a truck's dumps, and stitching reads every link.
pub const options = http.Options { memory: 4 << 30, cpu: 60s }

pub fn add_routes(edit router: http.Router<()>) {
  router.with(options, group => {
    group.read("GET /trucks/:truck/history", show_latest)
    group.read("GET /trucks/:truck/history/:version", show)
    group.read("GET /trucks/:truck/history/:version/uncertain-joins", list_uncertain_joins)
    group.stream("GET /trucks/:truck/history/:version/stretches/:number", send_stretch)
    group.stream("GET /trucks/:truck/dumps/:dump/stretch", send_stretch_holding)
  })
}

pub data PlaceJson { dump: Int, start: Int, end: Int }

pub data StretchJson {
  stretch: Int,
  size: Int,
  url: Text?,
  before: Beyond,
  after: Beyond,
  dumps: List<PlaceJson>,
}

// A preview isn't a version, so it has `based_on` in place of `version`, and no URLs.
pub data HistoryJson is Json {
  version: Int?,
  based_on: Int? = none,
  uncertain_join_count: Int,
  stretches: List<StretchJson>,
  withdrawn: List<Int>,
}

spec fn times_shown(stretches: [StretchJson], dump: Int) -> Int {
  stretches.sum(stretch => stretch.dumps.count(place => place.dump == dump))
}

fn describe(state: State, truck: Str, version: Int) -> HistoryJson {
  claim succeeds
    == (state.trucks.row(truck) is not none and 0 <= version <= state.version_of(truck))

  // Every dump that has arrived is either in exactly one stretch or listed as withdrawn.
  claim if succeeds and state.is_accurate(truck) {
    every dump: Int {
      times_shown(result.stretches, dump)
          == (if state.is_in_use(truck, version, dump) { 1 } else { 0 })
        and result.withdrawn.has(dump) == state.is_withdrawn(truck, version, dump)
    }
  }

  describe_roster(state, truck, state.roster_at(truck, version), version)
}

// The history that the truck would have, if its next version had this roster.
pub fn preview(state: State, truck: Str, roster: Roster) -> HistoryJson {
  HistoryJson {
    ..describe_roster(state, truck, roster, none),
    based_on: state.latest_version(truck),
  }
}

fn describe_roster(state: State, truck: Str, roster: Roster, version: Int?) -> HistoryJson {
  claim succeeds == (state.trucks.row(truck) is not none)
  claim if succeeds and state.is_accurate(truck) {
    every dump: Int {
      times_shown(result.stretches, dump) == (if roster.is_in_use(dump) { 1 } else { 0 })
        and result.withdrawn.has(dump) == roster.withdrawn.has(dump)
    }
  }

  evidence = evidence_at(state, truck, roster)
  stretches = evidence.stitch()
  found = breaks.find(evidence, stretches)
  var described = List<StretchJson>()
  for index, stretch in stretches {
    invariant every dump: Int {
      times_shown(described, dump) == times_placed(stretches[..index], dump)
    }

    described.push(StretchJson {
      stretch: index + 1,
      size: stretch.size(),
      url: version.map(number => "/trucks/{truck}/history/{number}/stretches/{index + 1}"),
      before: found.ends[index].before,
      after: found.ends[index].after,
      dumps: stretch.places.map(place => PlaceJson {
        dump: place.dump,
        start: place.start,
        end: place.end,
      }),
    })
  }

  HistoryJson {
    version,
    uncertain_join_count: found.uncertain_join_count,
    stretches: described,
    withdrawn: roster.withdrawn.keys().sorted(),
  }
}

fn show_latest(_: Anyone, _: Takes<NoNames>, request: Request, truck: Str) -> HistoryJson {
  database.read(request, state => describe(state, truck, state.latest_version(truck)))
}

fn show(_: Anyone, _: Takes<NoNames>, request: Request, truck: Str, version: Int) -> HistoryJson {
  database.read(request, state => describe(state, truck, version))
}

type PageSize = Int where 1 <= it <= 10_000
data Wanted is http.Query { stretch: Int?, skip: u32 = 0, limit: PageSize = 1000 }
Wanted is Names { names = ["stretch", "skip", "limit"] }

data JoinList is Json { total: Int, uncertain_joins: List<UncertainJoin> }

// This comes in pages, since every dump that ends in filler may fit every one that starts in it.
fn list_uncertain_joins(
  _: Anyone,
  _: Takes<Wanted>,
  request: Request,
  truck: Str,
  version: Int,
  wanted: Wanted,
) -> JoinList {
  database.read(request, state => {
    evidence = evidence_at(state, truck, state.roster_at(truck, version))
    stretches = evidence.stitch()
    if wanted.stretch is some(number) and not (1 <= number <= stretches.size) {
      fail error.not_found()
    }

    found = breaks.likeliest_joins(evidence, stretches, wanted.stretch, wanted.limit + wanted.skip)
    page = found.joins[min(Int(wanted.skip), found.joins.size)..]
    JoinList { total: found.total, uncertain_joins: copy page }
  })
}

fn send_stretch(
  _: Anyone,
  edit out: http.Stream,
  _: Takes<NoNames>,
  request: Request,
  truck: Str,
  version: Int,
  number: Int,
) {
  located = database.read(request, state => stretch_at(state, truck, version, number))
  send_located(edit out, request, truck, located)
}

fn send_stretch_holding(
  _: Anyone,
  edit out: http.Stream,
  _: Takes<NoNames>,
  request: Request,
  truck: Str,
  dump: Int,
) {
  // What's read for the download is from this truck, and from a stretch that holds the dump.
  claim before read_stretch(_, name, stretch, _, _) {
    name == truck and any place in stretch.places { place.dump == dump }
  }

  located = database.read(request, state => stretch_holding(state, truck, dump))
  prove any place in located.stretch.places { place.dump == dump }
  download.check_resumption(request, located.tag, located.stretch.size())
  send_located(edit out, request, truck, located)
}

fn send_located(edit out: http.Stream, request: Request, truck: Str, located: Located) {
  Located { version, number, stretch, tag } = located
  name = "{truck}-version-{version}-stretch-{number}.bin"
  download.send(edit out, request, name, tag, stretch.size(), (start, end) => {
    database.read(request, state => read_stretch(state, truck, stretch, start, end))
  })
}
