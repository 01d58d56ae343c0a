// The routes that take dumps, and give them back as they arrived.
import codec
import error
import json { Json }
import sha256
import server/http { Anyone, Created, NoLimit, Reply, Request, Response }
import server/rules
import server/saved_state
import server/store
import server/verbs { Verbs }
import ./compare { Comparison }
import ./download
import ./fingerprints { Fingerprints }
import ./pages
import ./patient
import ./query { NoNames, Takes }
import ./ring { Ring }
import ./roster { Roster }
import ./state { database, max_recorder_bytes, Dump, State, Truck }

const max_dumps_per_truck = 5_000

pub fn add_routes(edit router: http.Router<()>) {
  // Comparing takes several bytes of memory for each byte of the dump.
  options = http.Options { max_body: max_recorder_bytes, memory: 1 << 30, time_limit: 10m }

  // A CPU limit can be a minute at most, so only its time limit ends an upload. Its long work all
  // goes through `patient`, which lets other requests run.
  router.any_cpu(unlimited => {
    unlimited.with(options, group => group.write("POST /trucks/:truck/dumps", upload))
  })

  router.read("GET /trucks/:truck/dumps", list)
  router.stream("GET /trucks/:truck/dumps/:number", send_original)
}

data DumpJson is Json {
  dump: Int,
  size: Int,
  write_position: Int,
  wrapped: Bool,
  sha256: Text,
  received_at: Moment,
  version: Int,
  withdrawn: Bool,
}

fn describe(number: Int, dump: Dump, version: Int, withdrawn: Bool) -> DumpJson {
  DumpJson {
    dump: number,
    size: dump.ring.size,
    write_position: dump.ring.write_position,
    wrapped: dump.ring.has_wrapped,
    sha256: dump.sha256,
    received_at: dump.received_at,
    version,
    withdrawn,
  }
}

fn describe_stored(number: Int, dump: Dump, roster: Roster) -> DumpJson {
  describe(number, dump, roster.arrivals[number - 1], roster.withdrawn.has(number))
}

data Upload is http.Query { write_position: Int, wrapped: Bool = true }

fn upload(
  _: Anyone<NoLimit>,
  _: Takes<Upload>,
  request: Request,
  truck: Str,
  given: Upload,
  body: http.Body,
) -> Response {
  // What's saved is the request's whole body, with its write position, for its truck.
  claim before State.add_dump(_, name, saved, bytes, _, _) {
    name == truck
      and bytes == body.bytes
      and saved.ring.size == bytes.size
      and saved.ring.write_position == given.write_position
      and saved.ring.has_wrapped == given.wrapped
  }

  // What's compared is that body unrolled, with that truck's dumps.
  claim before Comparison.advanced(_, _, name, bytes, _) {
    name == truck and any check_ring(_, _, _) returned found { bytes == found.unroll(body.bytes) }
  }

  // The links that are saved come from that comparison.
  claim before State.add_dump(_, _, _, _, _, saved) {
    any Comparison.advanced(_, _, _, _, _) returned found { identical(saved, found) }
  }

  // The store may end any read, and a busy server may put off any work. Neither fails an upload
  // that still has time.
  claim never uses saved_state.Database.read
  claim never uses store.read_state except [patient.read]
  claim never uses Request.compute except [patient.compute]

  new = prepare(request, truck, given, body.bytes)

  // Comparing is too slow to do in a change. So if other dumps are saved meanwhile, this one is
  // checked again, and compared with those too, before it's saved.
  var comparison = Comparison.empty()
  loop {
    match check_and_compare(truck, new, comparison) {
      :repeat(same) => return http.json_of(200, same)
      :compared(so_far) => comparison = so_far
    }

    if save_if_complete(truck, new, body.bytes, comparison) is some(saved) {
      return Created(saved).respond()
    }
  }
}

// What can be worked out from an upload without its truck's other dumps. `recorded` is its body,
// unrolled.
data Prepared { dump: Dump, recorded: List<u8>, fingerprints: Fingerprints }

// Fails with 404 if there's no such truck, and with 400 if its recorder can't have given this dump.
fn prepare(request: Request, truck: Str, given: Upload, bytes: [u8]) -> Prepared {
  settings = patient.read(state => state.truck(truck))
  ring = check_ring(settings, given, bytes.size)
  digest = patient.compute(request, () => codec.hex(sha256.sha256(bytes)))
  recorded = ring.unroll(bytes)
  fingerprints = patient.compute(request, () => Fingerprints.of(recorded, settings.min_overlap))
  Prepared { dump: Dump { ring, sha256: digest, received_at: Clock.now() }, recorded, fingerprints }
}

// A dump that was cut short would unroll into bytes that were never next to each other.
fn check_ring(truck: Truck, upload: Upload, size: Size) -> Ring {
  if size != truck.recorder_bytes {
    fail error.bad_request("a dump must be the size of the truck's recorder", code: "wrong_size")
  }

  if not (0 <= upload.write_position < size) {
    fail error.bad_request("write_position must be inside the dump", code: "bad_position")
  }

  if not upload.wrapped and upload.write_position == 0 {
    fail error.bad_request("the recorder has written nothing", code: "empty_dump")
  }

  Ring { size, write_position: upload.write_position, has_wrapped: upload.wrapped }
}

// The dump is one that the truck already has, or else its comparison has gone a step further.
type Progress = repeat(DumpJson) | compared(Comparison)

// Checks for a repeat and then the quota, and takes one step of the comparison. All three see the
// same dumps, so a dump that's saved with a complete comparison has passed both checks.
fn check_and_compare(truck: Str, new: Prepared, comparison: Comparison) -> Progress {
  patient.read(state => {
    if find_repeat(state, truck, new.dump) is some(same) { return Progress.repeat(same) }
    check_quota(state, truck)
    :compared(comparison.advanced(state, truck, new.recorded))
  })
}

// Describes the earlier upload of the same dump, if the truck has one.
fn find_repeat(state: State, truck: Str, dump: Dump) -> DumpJson? {
  (number, same) = try state.find_same_dump(truck, dump)
  describe_stored(number, same, state.roster(truck))
}

fn check_quota(state: State, truck: Str) {
  if state.dump_count(truck) >= max_dumps_per_truck {
    fail error.forbidden("the truck has too many dumps", code: "over_quota")
  }
}

// Returns none, and saves nothing, unless the dump has been compared with all of its truck's.
fn save_if_complete(truck: Str, new: Prepared, bytes: [u8], comparison: Comparison) -> DumpJson? {
  // A change waits for other writes, so none is begun while there's more to compare.
  if not comparison.candidates.is_empty() { return none }

  version = try database.change(rules.no_caller(), (state, _) => {
    if not comparison.is_complete(state, truck) { return none }

    // allow(slow-guard): its loop is one lookup of the truck by name, for each dump that's saved
    state.add_dump(truck, new.dump, bytes, new.fingerprints, comparison)
    some(state.latest_version(truck))
  })

  describe(comparison.count + 1, new.dump, version, withdrawn: false)
}

data DumpList is Json { dumps: List<DumpJson> }

fn list(_: Anyone, _: Takes<NoNames>, request: Request, truck: Str) -> DumpList {
  database.read(request, state => {
    roster = state.roster(truck)
    DumpList {
      dumps: state.dumps.all()
        .under(truck)
        .to_list()
        .map((((_, number), dump)) => describe_stored(number, dump, roster)),
    }
  })
}

fn send_original(
  _: Anyone,
  edit out: http.Stream,
  _: Takes<NoNames>,
  request: Request,
  truck: Str,
  number: Int,
) {
  dump = database.read(request, state => {
    _ = state.truck(truck)
    error.found(state.dumps.get((truck, number)))
  })

  download.send(
    edit out,
    request,
    "{truck}-dump-{number}.bin",
    dump.sha256,
    dump.ring.size,
    (start, end) => {
      database.read(request, state => pages.read(state.pages, truck, number, start, end))
    },
  )
}
