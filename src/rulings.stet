// The routes that withdraw and restore dumps, and the log of what made each of a truck's versions.
import error
import format
import json { Json }
import server/http { Anyone, Created, NoLimit, Request }
import server/rules
import server/verbs { Verbs }
import ./history
import ./query { NoNames, Takes, unknown_name }
import ./report { HistoryJson }
import ./roster { Reason, Roster, Ruling }
import ./state { database, State }

pub fn add_routes(edit router: http.Router<()>) {
  // A ruling may name all of a truck's dumps, each on an indented line of its own.
  router.with(http.Options { max_body: 1 << 20 }, group => {
    group.write("POST /trucks/:truck/rulings", make_ruling)
    group.with(history.options, slow => slow.read("POST /trucks/:truck/rulings/preview", preview))
  })

  // The log comes whole, and at the full quotas it has 20,000 entries.
  router.with(http.Options { cpu: 10s }, group => {
    group.read("GET /trucks/:truck/versions", list_versions)
  })
}

data Proposal is Json {
  withdraw: List<Int> = [],
  restore: List<Int> = [],
  reason: Reason,
  if_version: Int?,
}

const proposal_names: List<Str> = format.names_of<Proposal, json.Format>()

// The library reports whichever fault comes first in the body, so the names are checked before
// that.
fn read_proposal(fields: json.Doc, body: http.Later<Proposal>) -> Proposal {
  for field in fields.root().entries() {
    if not proposal_names.has(field.name) {
      fail unknown_name(field.name, "a ruling doesn't take this name")
    }
  }

  proposal = body.read()
  named = proposal.withdraw + proposal.restore
  if named.is_empty() { fail error.bad_request("a ruling must name a dump") }
  if Set.of(named).size != named.size { fail error.bad_request("a dump is named twice") }
  proposal
}

// Returns the ruling that's asked for, and the roster that it would change. The refusals are in the
// order that callers are promised.
fn Proposal.check(self, state: State, truck: Str, now: Moment) -> (Ruling, Roster) {
  claim if succeeds { state.allows(truck, result.0) }
  claim if succeeds and @if_version is some(version) { version == state.version_of(truck) }
  claim if succeeds {
    is_permutation(result.0.withdraw, @withdraw) and is_permutation(result.0.restore, @restore)
  }

  roster = state.roster(truck)
  if @if_version is some(version) and version != state.latest_version(truck) {
    fail error.conflict("that isn't the latest version", code: "stale_version")
  }

  ruling = Ruling {
    withdraw: @withdraw.sorted(),
    restore: @restore.sorted(),
    reason: @reason,
    at: now,
  }

  roster.check(ruling)
  (ruling, roster)
}

data UploadJson { version: Int, at: Moment, dump: Int }
data RulingJson { version: Int, at: Moment, reason: Text, withdraw: List<Int>, restore: List<Int> }

type Entry = upload(UploadJson) | ruling(RulingJson)
Entry is Json { tag = :member("kind") }

fn Entry.version(self) -> Int {
  match self {
    :upload(upload) => upload.version
    :ruling(ruling) => ruling.version
  }
}

fn entry_of(version: Int, ruling: Ruling) -> Entry {
  Ruling { withdraw, restore, reason, at } = ruling
  :ruling(RulingJson { version, at, reason, withdraw, restore })
}

fn make_ruling(
  _: Anyone<NoLimit>,
  _: Takes<NoNames>,
  truck: Str,
  fields: json.Doc,
  body: http.Later<Proposal>,
) -> Created<Entry> {
  proposal = read_proposal(fields, body)
  entry = database.change(rules.no_caller(), (state, tx) => {
    (ruling, _) = proposal.check(state, truck, tx.now)
    entry_of(state.add_ruling(truck, ruling), ruling)
  })

  Created(entry)
}

fn preview(
  _: Anyone,
  _: Takes<NoNames>,
  request: Request,
  truck: Str,
  fields: json.Doc,
  body: http.Later<Proposal>,
) -> HistoryJson {
  proposal = read_proposal(fields, body)
  now = Clock.now()
  database.read(request, state => {
    (ruling, latest) = proposal.check(state, truck, now)
    var roster = latest
    roster.apply(ruling)
    report.preview(state, truck, roster)
  })
}

data VersionList is Json { versions: List<Entry> }

fn list_versions(_: Anyone, _: Takes<NoNames>, request: Request, truck: Str) -> VersionList {
  database.read(request, state => {
    roster = state.roster(truck)
    var versions = state.rulings.all().under(truck).map(row => entry_of(row.key().1, row.value()))
    for row in state.dumps.all().under(truck) {
      (dump, at) = (row.key().1, row.value().received_at)
      versions.push(:upload(UploadJson { version: roster.arrivals[dump - 1], at, dump }))
    }

    versions.sort_by_int(entry => entry.version())
    VersionList { versions }
  })
}
