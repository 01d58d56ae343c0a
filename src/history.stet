// The routes for a truck's history. It's worked out from the stored links whenever it's asked for.
//
// Version N of a history is what the truck's first N dumps give. Dumps and links never change, so
// neither does a version.
import codec
import error
import json { Json }
import sha256
import server/http { Anyone, Request }
import server/verbs { Verbs }
import ./breaks { Beyond, UncertainJoin }
import ./download
import ./state { database, State }
import ./stitch { Evidence, Piece }
import ./stretch { Stretch }

pub fn add_routes(edit router: http.Router<()>) {
  // Idle filler can link most pairs of a truck's dumps, and stitching reads every link.
  router.with(http.Options { memory: 4 << 30, cpu: 60s }, group => {
    group.read("GET /trucks/:truck/history", show_latest)
    group.read("GET /trucks/:truck/history/:version", show)
    group.read("GET /trucks/:truck/history/:version/uncertain-joins", list_uncertain_joins)
    group.stream("GET /trucks/:truck/history/:version/stretches/:number", send_stretch)
  })
}

// Fails with 404 if the truck has no such version.
fn evidence_at(state: State, truck: Str, version: Int) -> Evidence {
  _ = state.truck(truck)
  if not (0 <= version <= state.dump_count(truck)) { fail error.not_found() }

  var evidence = Evidence {}
  for row in state.dumps.all().under(truck).through((truck, version)) {
    dump = row.value()
    evidence.pieces[row.key().1] = Piece {
      size: dump.ring.recorded_size(),
      identity: dump.identity(),
      is_first: not dump.ring.has_wrapped,
    }
  }

  for row in state.links.all().under(truck).through((truck, version)) {
    number = row.key().1
    for link in row.value() { evidence.fits[(link.dump, number)] = link.fits }
  }

  evidence
}

data PlaceJson { dump: Int, start: Int, end: Int }

data StretchJson {
  stretch: Int,
  size: Int,
  url: Text,
  before: Beyond,
  after: Beyond,
  dumps: List<PlaceJson>,
}

data HistoryJson is Json { version: Int, uncertain_join_count: Int, stretches: List<StretchJson> }

fn describe(state: State, truck: Str, version: Int) -> HistoryJson {
  evidence = evidence_at(state, truck, version)
  stretches = evidence.stitch()
  found = breaks.find(evidence, stretches)
  var described = List<StretchJson>()
  for index, stretch in stretches {
    described.push(StretchJson {
      stretch: index + 1,
      size: stretch.size(),
      url: "/trucks/{truck}/history/{version}/stretches/{index + 1}",
      before: found.ends[index].before,
      after: found.ends[index].after,
      dumps: stretch.places.map(place => PlaceJson {
        dump: place.dump,
        start: place.start,
        end: place.end,
      }),
    })
  }

  HistoryJson { version, uncertain_join_count: found.uncertain_join_count, stretches: described }
}

fn show_latest(_: Anyone, request: Request, truck: Str) -> HistoryJson {
  database.read(request, state => describe(state, truck, state.dump_count(truck)))
}

fn show(_: Anyone, request: Request, truck: Str, version: Int) -> HistoryJson {
  database.read(request, state => describe(state, truck, version))
}

type PageSize = Int where 1 <= it <= 10_000
data Wanted is http.Query { stretch: Int?, skip: u32 = 0, limit: PageSize = 1000 }
data JoinList is Json { total: Int, uncertain_joins: List<UncertainJoin> }

// This comes in pages, since every dump that ends in filler may fit every one that starts in it.
fn list_uncertain_joins(
  _: Anyone,
  request: Request,
  truck: Str,
  version: Int,
  wanted: Wanted,
) -> JoinList {
  database.read(request, state => {
    evidence = evidence_at(state, truck, version)
    stretches = evidence.stitch()
    if wanted.stretch is some(number) and not (1 <= number <= stretches.size) {
      fail error.not_found()
    }

    found = breaks.likeliest_joins(evidence, stretches, wanted.stretch, wanted.limit + wanted.skip)
    page = found.joins[min(Int(wanted.skip), found.joins.size)..]
    JoinList { total: found.total, uncertain_joins: copy page }
  })
}

// Identifies a stretch's bytes by the dumps that it's made of, and where each one is.
fn tag_of(evidence: Evidence, stretch: Stretch) -> Text {
  layout = stretch.places.map(place => "{place.start} {evidence.pieces[place.dump].identity}")
  codec.hex(sha256.sha256(layout.join("\n")))
}

fn read_stretch(state: State, truck: Str, stretch: Stretch, start: Size, end: Size) -> List<u8> {
  stretch.parts(start, end).flat_map(part => {
    origin = part.place.start
    state.read_recorded(truck, part.place.dump, part.start - origin, part.end - origin)
  })
}

fn send_stretch(
  _: Anyone,
  edit out: http.Stream,
  request: Request,
  truck: Str,
  version: Int,
  number: Int,
) {
  (stretch, tag) = database.read(request, state => {
    evidence = evidence_at(state, truck, version)
    stretches = evidence.stitch()
    if not (1 <= number <= stretches.size) { fail error.not_found() }
    (copy stretches[number - 1], tag_of(evidence, stretches[number - 1]))
  })

  name = "{truck}-version-{version}-stretch-{number}.bin"
  download.send(edit out, request, name, tag, stretch.size(), (start, end) => {
    database.read(request, state => read_stretch(state, truck, stretch, start, end))
  })
}
