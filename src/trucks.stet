// The routes for trucks.
import error
import json { Json }
import server/http { Anyone, Created, NoLimit, Reply, Request, Response }
import server/rules
import server/verbs { Verbs }
import ./query { NoNames, Takes }
import ./state { database, ByteCount, Truck, TruckName }

const max_trucks = 10_000

pub fn add_routes(edit router: http.Router<()>) {
  router.write("POST /trucks", register)
  router.read("GET /trucks", list)
}

data TruckJson is Json { name: TruckName, recorder_bytes: ByteCount, min_overlap: ByteCount = 64 }

fn register(_: Anyone<NoLimit>, _: Takes<NoNames>, request: Request, new: TruckJson) -> Response {
  if new.min_overlap > new.recorder_bytes {
    fail error.with_field(error.bad_request("it has to fit in the recorder"), "min_overlap")
  }

  database.write(request, rules.no_caller(), (state, _) => {
    if state.trucks.has(new.name) {
      fail error.conflict("a truck has that name", code: "name_taken")
    }

    if state.trucks.size() >= max_trucks {
      fail error.forbidden("there are too many trucks", code: "over_quota")
    }

    state.trucks.insert(new.name, Truck {
      recorder_bytes: new.recorder_bytes,
      min_overlap: new.min_overlap,
    })

    Created(new).respond()
  })
}

data TruckList is Json { trucks: List<TruckJson> }

fn list(_: Anyone, _: Takes<NoNames>, request: Request) -> TruckList {
  database.read(request, state => TruckList {
    trucks: state.trucks.all().to_list().map(((name, truck)) => {
      TruckJson { name, recorder_bytes: truck.recorder_bytes, min_overlap: truck.min_overlap }
    }),
  })
}
