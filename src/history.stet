// The routes for a truck's history. It's worked out from the stored links whenever it's asked for.
//
// Version N of a history is what the truck's first N dumps give. Dumps and links never change, so
// neither does a version.
import error
import json { Json }
import server/http { Anyone, Request }
import server/verbs { Verbs }
import ./state { database, State }
import ./stitch { Evidence, Piece }

pub fn add_routes(edit router: http.Router<()>) {
  router.read("GET /trucks/:truck/history", show_latest)
  router.read("GET /trucks/:truck/history/:version", show)
}

// Fails with 404 if the truck has no such version.
fn evidence_at(state: State, truck: Str, version: Int) -> Evidence {
  _ = state.truck(truck)
  if not (0 <= version <= state.dump_count(truck)) { fail error.not_found() }

  var evidence = Evidence {}
  for row in state.dumps.all().under(truck).through((truck, version)) {
    dump = row.value()
    evidence.pieces[row.key().1] = Piece {
      size: dump.ring.recorded_size(),
      identity: dump.identity(),
    }
  }

  for row in state.links.all().under(truck).through((truck, version)) {
    number = row.key().1
    for link in row.value() { evidence.fits[(link.dump, number)] = link.fits }
  }

  evidence
}

data PlaceJson { dump: Int, start: Int, end: Int }
data StretchJson { stretch: Int, size: Int, dumps: List<PlaceJson> }
data HistoryJson is Json { version: Int, stretches: List<StretchJson> }

fn describe(state: State, truck: Str, version: Int) -> HistoryJson {
  var stretches = List<StretchJson>()
  for index, stretch in evidence_at(state, truck, version).stitch() {
    stretches.push(StretchJson {
      stretch: index + 1,
      size: stretch.size(),
      dumps: stretch.places.map(place => PlaceJson {
        dump: place.dump,
        start: place.start,
        end: place.end,
      }),
    })
  }

  HistoryJson { version, stretches }
}

fn show_latest(_: Anyone, request: Request, truck: Str) -> HistoryJson {
  database.read(request, state => describe(state, truck, state.dump_count(truck)))
}

fn show(_: Anyone, request: Request, truck: Str, version: Int) -> HistoryJson {
  database.read(request, state => describe(state, truck, version))
}
