// The routes for a truck's history. It's worked out from the stored links whenever it's asked for.
//
// A version of a history is what the dumps then in use give. Dumps, links and rulings never change,
// so neither does a version.
import codec
import error
import json { Json }
import sha256
import server/http { Anyone, Request }
import server/verbs { Verbs }
import ./breaks { Beyond, UncertainJoin }
import ./download
import ./filler {
  filler_lengths, filler_limit, lists_filler, only_filler_is_short, share_filler, start_is_enough,
}
import ./fits { Fits, allows_each_fit, finds_the_only_fit, fits_only_at, never_fit }
import ./lengths { Lengths }
import ./query { Names, NoNames, Takes }
import ./roster { Roster }
import ./state { Link, database, State }
import ./stitch { Evidence, Piece, times_placed }
import ./stretch { Place, Stretch }

part proofs/history

// Idle filler can link most pairs of a truck's dumps, and stitching reads every link.
pub const options = http.Options { memory: 4 << 30, cpu: 60s }

pub fn add_routes(edit router: http.Router<()>) {
  router.with(options, group => {
    group.read("GET /trucks/:truck/history", show_latest)
    group.read("GET /trucks/:truck/history/:version", show)
    group.read("GET /trucks/:truck/history/:version/uncertain-joins", list_uncertain_joins)
    group.stream("GET /trucks/:truck/history/:version/stretches/:number", send_stretch)
    group.stream("GET /trucks/:truck/dumps/:dump/stretch", send_stretch_holding)
  })
}

// There's a piece for each dump that's in use, and for no others.
spec fn are_pieces_of(pieces: Map<Int, Piece>, state: State, truck: Str, roster: Roster) -> Bool {
  (every dump: Int { pieces.has(dump) == roster.is_in_use(dump) })
    and every dump, piece in pieces { is_piece_of(piece, state, truck, dump) }
}

spec fn is_piece_of(piece: Piece, state: State, truck: Str, number: Int) -> Bool {
  state.dumps.row((truck, number)) is some(dump)
    and piece.size == state.recorded(truck, number).size
    and piece.sha256 == dump.sha256
    and piece.is_first == not dump.ring.has_wrapped
}

// The fits are true of the stored bytes. They're of each pair of dumps in use that fits, and of no
// other dumps.
spec fn are_fits_of(
  pairs: Map<(Int, Int), Fits>,
  state: State,
  truck: Str,
  roster: Roster,
) -> Bool {
  (every pair, fits in pairs { is_fit_of(fits, state, truck, pair.0, pair.1) })
    and (every pair, _ in pairs { roster.is_in_use(pair.0) and roster.is_in_use(pair.1) })
    and every first: Int {
      every second: Int {
        if first < second
            and roster.is_in_use(first)
            and roster.is_in_use(second)
            and not pairs.has((first, second)) {
          never_fit(
            state.recorded(truck, first),
            state.recorded(truck, second),
            state.min_overlap_of(truck),
          )
        }
      }
    }
}

spec fn is_fit_of(fits: Fits, state: State, truck: Str, first: Int, second: Int) -> Bool {
  opaque
  fits.describes(
    state.recorded(truck, first),
    state.recorded(truck, second),
    state.min_overlap_of(truck),
  )
}

// A dump is disputed if, and only if, another arrived with the same bytes.
spec fn are_disputed_of(disputed: Set<Int>, pieces: Map<Int, Piece>) -> Bool {
  every dump: Int {
    disputed.has(dump)
      == (pieces.get(dump) is some(piece)
        and any other, twin in pieces { other != dump and twin.sha256 == piece.sha256 })
  }
}

// The lengths are true of the stored bytes, and none is left out that a pair's only fit could need.
spec fn is_filler_of(
  found: Map<Int, Lengths>,
  pairs: Map<(Int, Int), Fits>,
  state: State,
  truck: Str,
) -> Bool {
  required = state.min_overlap_of(truck)
  (every dump, lengths in found { lists_filler(lengths, state.recorded(truck, dump), required) })
    and every pair, fits in pairs { is_covered(found, pair, fits, required) }
}

fn evidence_at(state: State, truck: Str, roster: Roster) -> Evidence {
  claim succeeds == (state.trucks.row(truck) is not none)
  claim if succeeds and state.is_accurate(truck) {
    are_pieces_of(result.pieces, state, truck, roster)
      and are_fits_of(result.fits, state, truck, roster)
      and are_disputed_of(result.disputed, result.pieces)
      and is_filler_of(result.filler, result.fits, state, truck)
  }

  (pieces, fits) = (pieces_at(state, truck, roster), pairs_at(state, truck, roster))
  (disputed, filler) = (disputed_among(pieces), filler_among(state, truck, fits))
  Evidence { pieces, fits, disputed, filler }
}

fn pieces_at(state: State, truck: Str, roster: Roster) -> Map<Int, Piece> {
  claim if state.has_true_fingerprints(truck) { are_pieces_of(result, state, truck, roster) }
  claim every dump, piece in result { is_piece_of(piece, state, truck, dump) }
  claim every dump: Int {
    result.has(dump) == (roster.is_in_use(dump) and state.dumps.row((truck, dump)) is not none)
  }

  if roster.arrivals.size > state.dump_count(truck) { panic("a dump is never removed") }
  prove if state.has_true_fingerprints(truck) {
    every number: Int {
      not roster.is_in_use(number) or state.dumps.row((truck, number)) is not none
    }
  }

  var pieces = Map<Int, Piece>()
  for row in state.dumps.all().under(truck).through((truck, roster.arrivals.size)) {
    invariant every number, piece in pieces {
      roster.is_in_use(number) and is_piece_of(piece, state, truck, number)
    }

    invariant every number: Int {
      if roster.is_in_use(number) and state.dumps.row((truck, number)) is not none {
        pieces.has(number) or _rest.rows_left().has((truck, number))
      }
    }

    if not roster.is_in_use(row.key().1) { continue }
    dump = row.value()
    pieces[row.key().1] = Piece {
      size: dump.ring.recorded_size(),
      sha256: dump.sha256,
      identity: dump.identity(),
      is_first: not dump.ring.has_wrapped,
    }
  }

  pieces
}

// Returns the dumps that arrived with the same bytes as another. A repeat isn't stored, so those
// two differ in their write positions or in `wrapped`, and nothing says which is right.
fn disputed_among(pieces: Map<Int, Piece>) -> Set<Int> {
  claim are_disputed_of(result, pieces)

  var firsts = Map<Text, Int>(), disputed = Set<Int>()
  for dump, piece in pieces {
    invariant every digest, first in firsts {
      not _rest.has(first) and pieces.get(first) is some(each) and each.sha256 == digest
    }

    invariant every number, each in pieces {
      _rest.has(number)
        or (firsts.get(each.sha256) is some(first)
          and (first == number or (disputed.has(first) and disputed.has(number))))
    }

    invariant every number in disputed {
      pieces.get(number) is some(each)
        and any other, twin in pieces { other != number and twin.sha256 == each.sha256 }
    }

    if firsts.get(piece.sha256) is some(first) {
      disputed.add(first)
      disputed.add(dump)
    } else {
      firsts[piece.sha256] = dump
    }
  }

  disputed
}

fn pairs_at(state: State, truck: Str, roster: Roster) -> Map<(Int, Int), Fits> {
  claim every pair, fits in result {
    roster.is_in_use(pair.0) and roster.is_in_use(pair.1) and is_linked(state, truck, pair, fits)
  }

  claim every dump: Int {
    not roster.is_in_use(dump) or has_links_of(result, state, truck, roster, dump)
  }

  var pairs = Map<(Int, Int), Fits>()
  for row in state.links.all().under(truck).through((truck, roster.arrivals.size)) {
    invariant every pair, fits in pairs {
      roster.is_in_use(pair.0) and roster.is_in_use(pair.1) and is_linked(state, truck, pair, fits)
    }

    invariant every dump: Int {
      not roster.is_in_use(dump)
        or has_links_of(pairs, state, truck, roster, dump)
        or _rest.rows_left().has((truck, dump))
    }

    if roster.is_in_use(row.key().1) { add_links(edit pairs, roster, row.key().1, row.value()) }
  }

  pairs
}

// A dump has links to withdrawn dumps too, since those may be restored.
fn add_links(edit pairs: Map<(Int, Int), Fits>, roster: Roster, dump: Int, links: [Link]) {
  claim every link in links {
    not roster.is_in_use(link.dump) or pairs.has((link.dump, dump))
  }

  claim every pair, _ in old pairs { pairs.has(pair) }
  claim every pair, fits in pairs {
    identical((old pairs).get(pair), some(fits))
      or (pair.1 == dump
        and roster.is_in_use(pair.0)
        and any link in links { link.dump == pair.0 and identical(link.fits, fits) })
  }

  for link in links {
    if roster.is_in_use(link.dump) { pairs[(link.dump, dump)] = link.fits }
  }
}

// Looks up just the dumps that start with some pair's only fit, if that's short enough to be
// filler.
fn filler_among(state: State, truck: Str, pairs: Map<(Int, Int), Fits>) -> Map<Int, Lengths> {
  claim if succeeds and state.has_true_fingerprints(truck) {
    is_filler_of(result, pairs, state, truck)
  }

  claim succeeds == (state.trucks.row(truck) is not none)

  min_overlap = state.truck(truck).min_overlap
  var found = Map<Int, Lengths>()
  for (first, second), fits in pairs {
    invariant if state.has_true_fingerprints(truck) {
      every dump, lengths in found {
        lists_filler(lengths, state.recorded(truck, dump), state.min_overlap_of(truck))
      }
    }

    invariant every pair, each in pairs {
      _rest.has(pair) or is_covered(found, pair, each, state.min_overlap_of(truck))
    }

    offset = fits.only_offset() else continue
    later = if offset < 0 { first } else { second }
    if fits.shared_at(offset) >= filler_limit(min_overlap) or found.has(later) { continue }
    found[later] = filler_of(state, truck, later, min_overlap)
  }

  found
}

fn filler_of(state: State, truck: Str, dump: Int, min_overlap: Size) -> Lengths {
  claim if state.has_true_fingerprints(truck) and min_overlap == state.min_overlap_of(truck) {
    lists_filler(result, state.recorded(truck, dump), min_overlap)
  }

  if state.fingerprints.get((truck, dump))?.filler is some(stored) { return stored }
  size = min(filler_limit(min_overlap), state.ring(truck, dump).recorded_size())
  lengths = filler_lengths(state.read_recorded(truck, dump, 0, size))
  proof start_is_enough(lengths, state.recorded(truck, dump), min_overlap)
  lengths
}

pub data PlaceJson { dump: Int, start: Int, end: Int }

pub data StretchJson {
  stretch: Int,
  size: Int,
  url: Text?,
  before: Beyond,
  after: Beyond,
  dumps: List<PlaceJson>,
}

// A preview isn't a version, so it has `based_on` in place of `version`, and no URLs.
pub data HistoryJson is Json {
  version: Int?,
  based_on: Int? = none,
  uncertain_join_count: Int,
  stretches: List<StretchJson>,
  withdrawn: List<Int>,
}

spec fn times_shown(stretches: [StretchJson], dump: Int) -> Int {
  stretches.sum(stretch => stretch.dumps.count(place => place.dump == dump))
}

fn describe(state: State, truck: Str, version: Int) -> HistoryJson {
  claim succeeds
    == (state.trucks.row(truck) is not none and 0 <= version <= state.version_of(truck))

  // Every dump that has arrived is either in exactly one stretch or listed as withdrawn.
  claim if succeeds and state.is_accurate(truck) {
    every dump: Int {
      times_shown(result.stretches, dump)
          == (if state.is_in_use(truck, version, dump) { 1 } else { 0 })
        and result.withdrawn.has(dump) == state.is_withdrawn(truck, version, dump)
    }
  }

  describe_roster(state, truck, state.roster_at(truck, version), version)
}

// The history that the truck would have, if its next version had this roster.
pub fn preview(state: State, truck: Str, roster: Roster) -> HistoryJson {
  HistoryJson {
    ..describe_roster(state, truck, roster, none),
    based_on: state.latest_version(truck),
  }
}

fn describe_roster(state: State, truck: Str, roster: Roster, version: Int?) -> HistoryJson {
  claim succeeds == (state.trucks.row(truck) is not none)
  claim if succeeds and state.is_accurate(truck) {
    every dump: Int {
      times_shown(result.stretches, dump) == (if roster.is_in_use(dump) { 1 } else { 0 })
        and result.withdrawn.has(dump) == roster.withdrawn.has(dump)
    }
  }

  evidence = evidence_at(state, truck, roster)
  stretches = evidence.stitch()
  found = breaks.find(evidence, stretches)
  var described = List<StretchJson>()
  for index, stretch in stretches {
    invariant every dump: Int {
      times_shown(described, dump) == times_placed(stretches[..index], dump)
    }

    described.push(StretchJson {
      stretch: index + 1,
      size: stretch.size(),
      url: version.map(number => "/trucks/{truck}/history/{number}/stretches/{index + 1}"),
      before: found.ends[index].before,
      after: found.ends[index].after,
      dumps: stretch.places.map(place => PlaceJson {
        dump: place.dump,
        start: place.start,
        end: place.end,
      }),
    })
  }

  HistoryJson {
    version,
    uncertain_join_count: found.uncertain_join_count,
    stretches: described,
    withdrawn: roster.withdrawn.keys().sorted(),
  }
}

fn show_latest(_: Anyone, _: Takes<NoNames>, request: Request, truck: Str) -> HistoryJson {
  database.read(request, state => describe(state, truck, state.latest_version(truck)))
}

fn show(_: Anyone, _: Takes<NoNames>, request: Request, truck: Str, version: Int) -> HistoryJson {
  database.read(request, state => describe(state, truck, version))
}

type PageSize = Int where 1 <= it <= 10_000
data Wanted is http.Query { stretch: Int?, skip: u32 = 0, limit: PageSize = 1000 }
Wanted is Names { names = ["stretch", "skip", "limit"] }

data JoinList is Json { total: Int, uncertain_joins: List<UncertainJoin> }

// This comes in pages, since every dump that ends in filler may fit every one that starts in it.
fn list_uncertain_joins(
  _: Anyone,
  _: Takes<Wanted>,
  request: Request,
  truck: Str,
  version: Int,
  wanted: Wanted,
) -> JoinList {
  database.read(request, state => {
    evidence = evidence_at(state, truck, state.roster_at(truck, version))
    stretches = evidence.stitch()
    if wanted.stretch is some(number) and not (1 <= number <= stretches.size) {
      fail error.not_found()
    }

    found = breaks.likeliest_joins(evidence, stretches, wanted.stretch, wanted.limit + wanted.skip)
    page = found.joins[min(Int(wanted.skip), found.joins.size)..]
    JoinList { total: found.total, uncertain_joins: copy page }
  })
}

// Identifies a stretch's bytes by the dumps that it's made of, and where each one is.
fn tag_of(evidence: Evidence, stretch: Stretch) -> Text {
  layout = stretch.places.map(place => "{place.start} {evidence.pieces[place.dump].identity}")
  codec.hex(sha256.sha256(layout.join("\n")))
}

// The stored byte that the dump at `place` has for an offset in its stretch.
spec fn byte_of(state: State, truck: Str, place: Place, offset: Int) -> u8? {
  opaque
  state.recorded(truck, place.dump).get(offset - place.start)
}

spec fn agree(state: State, truck: Str, a: Place, b: Place) -> Bool {
  every offset in max(a.start, b.start)..min(a.end, b.end) {
    byte_of(state, truck, a, offset) == byte_of(state, truck, b, offset)
  }
}

// Any two of the stretch's dumps have the same bytes wherever both lie.
spec fn all_agree(state: State, truck: Str, stretch: Stretch) -> Bool {
  every a in stretch.places {
    every b in stretch.places { agree(state, truck, a, b) }
  }
}

// A stretch to download, which is the one with this `number` in `version`.
data Located { version: Int, number: Int, stretch: Stretch, tag: Text }

// Fails with 404 if there's no such stretch.
fn stretch_at(state: State, truck: Str, version: Int, number: Int) -> Located {
  claim if succeeds and state.is_accurate(truck) { all_agree(state, truck, result.stretch) }

  roster = state.roster_at(truck, version)
  evidence = evidence_at(state, truck, roster)
  stretches = evidence.stitch()
  if not (1 <= number <= stretches.size) { fail error.not_found() }
  stretch = stretches[number - 1]
  proof chained_dumps_agree(state, truck, roster, evidence, stretch)
  Located { version, number, stretch, tag: tag_of(evidence, stretch) }
}

// Returns the stretch that holds a dump in the truck's latest version. Fails with 404 if there's no
// such dump, and with 409 if it's withdrawn.
fn stretch_holding(state: State, truck: Str, dump: Int) -> Located {
  spec latest = state.version_of(truck)
  claim succeeds == (state.trucks.row(truck) is not none and state.is_in_use(truck, latest, dump))
  claim if succeeds {
    result.version == latest and any place in result.stretch.places { place.dump == dump }
  }

  claim if succeeds and state.is_accurate(truck) { all_agree(state, truck, result.stretch) }

  version = state.latest_version(truck)
  roster = state.roster_at(truck, version)
  if not roster.has_arrived(dump) { fail error.not_found() }
  if roster.withdrawn.has(dump) {
    fail error.conflict("the dump is withdrawn", code: "withdrawn")
  }

  evidence = evidence_at(state, truck, roster)
  stretches = evidence.stitch()
  index = stretches.find_where(stretch => stretch.holds(dump))
    else panic("each dump in use is in a stretch")
  stretch = stretches[index]
  proof chained_dumps_agree(state, truck, roster, evidence, stretch)
  Located { version, number: index + 1, stretch, tag: tag_of(evidence, stretch) }
}

// `bytes` is the stretch from `start` on, according to each of its dumps.
spec fn shows(bytes: [u8], start: Int, state: State, truck: Str, stretch: Stretch) -> Bool {
  every place in stretch.places {
    every offset in max(start, place.start)..min(start + bytes.size, place.end) {
      byte_of(state, truck, place, offset) == bytes[offset - start]
    }
  }
}

fn read_stretch(state: State, truck: Str, stretch: Stretch, start: Size, end: Size) -> List<u8> {
  // There's one byte for each offset, and it's what every dump at that offset recorded.
  claim result.size == end - start
  claim if all_agree(state, truck, stretch) { shows(result, start, state, truck, stretch) }

  parts = stretch.parts(start, end)
  var bytes = List<u8>()
  for index, part in parts {
    invariant start + bytes.size == if index == 0 { start } else { parts[index - 1].end }
    invariant if all_agree(state, truck, stretch) { shows(bytes, start, state, truck, stretch) }

    origin = part.place.start
    more = state.read_recorded(truck, part.place.dump, part.start - origin, part.end - origin)
    prove every offset in part.start..part.end {
      byte_of(state, truck, part.place, offset) == more[offset - part.start]
    }

    bytes.append(more)
  }

  bytes
}

fn send_stretch(
  _: Anyone,
  edit out: http.Stream,
  _: Takes<NoNames>,
  request: Request,
  truck: Str,
  version: Int,
  number: Int,
) {
  located = database.read(request, state => stretch_at(state, truck, version, number))
  send_located(edit out, request, truck, located)
}

fn send_stretch_holding(
  _: Anyone,
  edit out: http.Stream,
  _: Takes<NoNames>,
  request: Request,
  truck: Str,
  dump: Int,
) {
  // What's read for the download is from this truck, and from a stretch that holds the dump.
  claim before read_stretch(_, name, stretch, _, _) {
    name == truck and any place in stretch.places { place.dump == dump }
  }

  located = database.read(request, state => stretch_holding(state, truck, dump))
  prove any place in located.stretch.places { place.dump == dump }
  download.check_resumption(request, located.tag, located.stretch.size())
  send_located(edit out, request, truck, located)
}

fn send_located(edit out: http.Stream, request: Request, truck: Str, located: Located) {
  Located { version, number, stretch, tag } = located
  name = "{truck}-version-{version}-stretch-{number}.bin"
  download.send(edit out, request, name, tag, stretch.size(), (start, end) => {
    database.read(request, state => read_stretch(state, truck, stretch, start, end))
  })
}
