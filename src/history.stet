// The routes that show a truck's history, and download its stretches.
//
// No history is stored. For each request, evidence.stet gathers what's known about the dumps in
// use, and stitch.stet chains them. Then report.stet describes the stretches, or locate.stet reads
// one. What they work from never changes once it's stored, so neither does a version.
import server/http { Anyone, Request }
import server/verbs { Verbs }
import ./download
import ./locate { Located, read_stretch, stretch_at, stretch_holding }
import ./query { NoNames, Takes }
import ./report { HistoryJson, JoinList }
import ./state { database }

// Idle filler can make most pairs of a truck's dumps fit, and stitching reads every such pair.
pub const options = http.Options { memory: 4 << 30, cpu: 60s }

pub fn add_routes(edit router: http.Router<()>) {
  router.with(options, group => {
    group.read("GET /trucks/:truck/history", show_latest)
    group.read("GET /trucks/:truck/history/:version", show)
    group.read("GET /trucks/:truck/history/:version/uncertain-joins", list_uncertain_joins)
    group.stream("GET /trucks/:truck/history/:version/stretches/:number", send_stretch)
    group.stream("GET /trucks/:truck/dumps/:dump/stretch", send_stretch_holding)
  })
}

fn show_latest(_: Anyone, _: Takes<NoNames>, request: Request, truck: Str) -> HistoryJson {
  database.read(request, state => report.describe(state, truck, state.latest_version(truck)))
}

fn show(_: Anyone, _: Takes<NoNames>, request: Request, truck: Str, version: Int) -> HistoryJson {
  database.read(request, state => report.describe(state, truck, version))
}

type PageSize = Int where 1 <= it <= 10_000
data Wanted is http.Query { stretch: Int?, skip: u32 = 0, limit: PageSize = 1000 }

// This comes in pages, since every dump that ends in filler may fit every one that starts in it.
fn list_uncertain_joins(
  _: Anyone,
  _: Takes<Wanted>,
  request: Request,
  truck: Str,
  version: Int,
  wanted: Wanted,
) -> JoinList {
  database.read(request, state => {
    report.uncertain_joins(state, truck, version, wanted.stretch, wanted.skip, wanted.limit)
  })
}

fn send_stretch(
  _: Anyone,
  edit out: http.Stream,
  _: Takes<NoNames>,
  request: Request,
  truck: Str,
  version: Int,
  number: Int,
) {
  located = database.read(request, state => stretch_at(state, truck, version, number))
  send_located(edit out, request, truck, located)
}

// This is a dump's link, which follows the dump's stretch from one version to the next.
fn send_stretch_holding(
  _: Anyone,
  edit out: http.Stream,
  _: Takes<NoNames>,
  request: Request,
  truck: Str,
  dump: Int,
) {
  // What's read for the download is from this truck, and from a stretch that holds the dump.
  claim before read_stretch(_, name, stretch, _, _) {
    name == truck and any place in stretch.places { place.dump == dump }
  }

  located = database.read(request, state => stretch_holding(state, truck, dump))
  prove any place in located.stretch.places { place.dump == dump }
  download.check_resumption(request, located.tag, located.stretch.size())
  send_located(edit out, request, truck, located)
}

fn send_located(edit out: http.Stream, request: Request, truck: Str, located: Located) {
  Located { version, number, stretch, tag } = located
  name = "{truck}-version-{version}-stretch-{number}.bin"
  download.send(edit out, request, name, tag, stretch.size(), (start, end) => {
    database.read(request, state => read_stretch(state, truck, stretch, start, end))
  })
}
