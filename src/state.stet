// The stored data, and the rules that every change to it follows.
import error
import server/saved_state { Tx }
import server/store
import ./compare { Comparison }
import ./fingerprints { Fingerprints }
import ./fits { Fits, never_fit }
import ./pages { Pages }
import ./ring { Ring }
import ./roster { Roster, Ruling }

part proofs/state

pub const max_recorder_bytes = 32 << 20

const name_bytes = ascii_set_where(c => c is 'a'..='z' | 'A'..='Z' | '0'..='9' | '-' | '_')

// A name goes into paths and the names of downloads, so it has nothing that needs escaping.
pub type TruckName = Text
  where 1 <= it.size <= 64 and it.skip(0, name_bytes) == it.size,
    "must be 1 to 64 letters, digits, - or _"

pub type ByteCount = Int where 1 <= it <= max_recorder_bytes

// Every dump of the truck is `recorder_bytes` long, and a join needs `min_overlap` shared bytes.
pub data Truck { recorder_bytes: ByteCount, min_overlap: ByteCount }

// `received_at` is only for people to read. No history depends on it.
pub data Dump { ring: Ring, sha256: Text, received_at: Moment }

// A truck and a number. Each truck's dumps are numbered from 1, in the order that they arrived.
pub type DumpKey = (Text, Int)

pub data DumpIndexes { content: store.Index<(Text, Text)> }

DumpIndexes is store.Indexes<DumpKey, Dump> {
  fn add_keys(edit self, key: DumpKey, dump: Dump) { @content.add_unique((key.0, dump.identity())) }
}

// Two uploads for a truck are the same dump if this is the same.
pub fn Dump.identity(self) -> Text { "{@sha256} {@ring.write_position} {@ring.has_wrapped}" }

// How a dump fits with `dump`, which arrived before it and is the first in `fits`. It has
// nothing to do with the URL that README.md calls a dump's link.
pub data Link { dump: Int, fits: Fits }

// Other modules can only save a dump by `add_dump`, and a ruling by `add_ruling`.
pub type State {
  pub trucks: store.Table<Text, Truck> = store.Table(),
  pub readonly dumps: store.Table<DumpKey, Dump, store.OnDisk, DumpIndexes> = store.Table(),
  pub readonly pages: Pages = store.Table(),
  pub readonly fingerprints: store.Table<DumpKey, Fingerprints, store.OnDisk> = store.Table(),
  pub readonly links: store.Table<DumpKey, List<Link>, store.OnDisk> = store.Table(),

  // The key is a truck and the version that the ruling made. Each of the truck's other versions was
  // made by its next dump, so a dump's version needn't be stored.
  pub readonly rulings: store.Table<(Text, Int), Ruling, store.OnDisk> = store.Table(),
}

pub State is store.Tables

pub const database = saved_state.Database<State>.new()

pub fn State.empty() -> State {
  claim every truck: Text { result.is_accurate(truck) }

  State {}
}

// Fails with 404 if no truck has that name.
pub fn State.truck(self, name: Str) -> Truck { @trucks.get(name) else fail error.not_found() }

pub fn State.dump_count(self, truck: Str) -> Int { @dumps.count_under(truck) }

// The same for claims, which can't read the disk.
pub spec fn State.count_of(self, truck: Str) -> Int { @dumps.count_in(:under(truck)) }

// Returns the number and the row of an earlier upload of this dump.
pub fn State.find_same_dump(self, truck: Str, dump: Dump) -> (Int, Dump)? {
  ((_, number), same) = try @dumps.find(it => it.content, (truck, dump.identity()))
  (number, same)
}

// Saves the truck's next dump.
pub fn State.add_dump(
  edit self,
  truck: Str,
  dump: Dump,
  bytes: [u8],
  fingerprints: Fingerprints,
  comparison: Comparison,
) {
  // It has been compared with every dump before it.
  proved require comparison.count == @count_of(truck) and comparison.candidates.is_empty()
  require dump.ring.size == bytes.size
  require @trucks.get(truck) is some(settings) and settings.recorder_bytes == bytes.size

  // The dump is saved under the next number, and its pages have every one of its bytes.
  spec next = (old self).count_of(truck) + 1
  claim @dumps.row((truck, next)) == dump
  claim every position, byte in bytes { pages.byte_at(@pages, truck, next, position) == byte }

  // Given the dump's true fingerprints and links, the truck's rows stay accurate.
  spec recorded = dump.ring.unroll(bytes)
  claim if (old self).is_accurate(truck)
      and fingerprints.describes(recorded, @min_overlap_of(truck))
      and (old self).are_all_links(truck, comparison.count, recorded, comparison.links) {
    @is_accurate(truck)
  }

  // So do the other trucks'.
  claim every other: Text {
    if other != truck and (old self).is_accurate(other) { @is_accurate(other) }
  }

  number = @dump_count(truck) + 1
  @dumps.insert((truck, number), dump)
  pages.save(edit @pages, truck, number, bytes)
  @fingerprints.insert((truck, number), fingerprints)
  @links.insert((truck, number), comparison.links)

  prove @recorded(truck, number) == recorded
  proof other_trucks_stay_accurate(old self, self, truck, number)
  proof truck_stays_accurate(old self, self, truck, number)
}

pub fn State.latest_version(self, truck: Str) -> Int {
  @dump_count(truck) + @rulings.count_under(truck)
}

// The same for claims.
pub spec fn State.version_of(self, truck: Str) -> Int {
  @count_of(truck) + @rulings.count_in(:under(truck))
}

spec fn State.ruling_at(self, truck: Str, version: Int) -> Ruling? {
  if 1 <= version <= Int.max_value() { @rulings.row((truck, version)) } else { none }
}

// How many of the truck's dumps had arrived by a version.
pub spec fn State.arrived_by(self, truck: Str, version: Int) -> Int {
  if version <= 0 { return 0 }
  @arrived_by(truck, version - 1) + if @ruling_at(truck, version) is none { 1 } else { 0 }
}

// Up to this version, the last ruling that named the dump withdrew it.
pub spec fn State.is_withdrawn(self, truck: Str, version: Int, dump: Int) -> Bool {
  if version <= 0 { return false }
  if @ruling_at(truck, version) is some(ruling) {
    if ruling.withdraw.has(dump) { return true }
    if ruling.restore.has(dump) { return false }
  }

  @is_withdrawn(truck, version - 1, dump)
}

pub spec fn State.is_in_use(self, truck: Str, version: Int, dump: Int) -> Bool {
  1 <= dump <= @arrived_by(truck, version) and not @is_withdrawn(truck, version, dump)
}

pub spec fn State.restorations_by(self, truck: Str, version: Int) -> Int {
  if version <= 0 { return 0 }
  @restorations_by(truck, version - 1) + (@ruling_at(truck, version)?.restore.size else 0)
}

// The ruling withdraws only dumps that are now in use, and restores only withdrawn ones, within the
// quota.
pub spec fn State.allows(self, truck: Str, ruling: Ruling) -> Bool {
  latest = @version_of(truck)
  @trucks.row(truck) is not none
    and (every dump in ruling.withdraw { @is_in_use(truck, latest, dump) })
    and (every dump in ruling.restore { @is_withdrawn(truck, latest, dump) })
    and @restorations_by(truck, latest) + ruling.restore.size <= 5_000
}

// Saves a ruling as the truck's next version, and returns that.
pub fn State.add_ruling(edit self, truck: Str, ruling: Ruling) -> Int {
  proved require @allows(truck, ruling)

  claim result == (old self).version_of(truck) + 1 and @version_of(truck) == result
  claim @rulings.row((truck, result)) == ruling

  // No earlier version gains or loses a dump, in this truck or another.
  claim every name: Text {
    every earlier: Int {
      if earlier <= (old self).version_of(name) { @has_same_dumps(old self, name, earlier) }
    }
  }

  claim every name: Text {
    if (old self).is_accurate(name) { @is_accurate(name) }
  }

  version = @latest_version(truck) + 1
  @rulings.insert((truck, version), ruling)
  version
}

// The roster is what the truck's log gives at this version.
pub spec fn State.has_roster(self, truck: Str, version: Int, roster: Roster) -> Bool {
  roster.arrivals.size == @arrived_by(truck, version)
    and roster.restorations == @restorations_by(truck, version)
    and every dump: Int {
      roster.withdrawn.has(dump) == @is_withdrawn(truck, version, dump)
    }
}

// Replays the truck's log up to a version. Fails with 404 if the truck has no such version.
pub fn State.roster_at(self, truck: Str, version: Int) -> Roster {
  claim succeeds == (@trucks.row(truck) is not none and 0 <= version <= @version_of(truck))
  claim if succeeds { @has_roster(truck, version, result) }

  _ = @truck(truck)
  if not (0 <= version <= @latest_version(truck)) { fail error.not_found() }

  rulings = @rulings_through(truck, version)
  var roster = Roster {}
  for made in 1..version + 1 {
    invariant @has_roster(truck, made - 1, roster)

    if rulings.get(made) is some(ruling) {
      roster.apply(ruling)
    } else {
      roster.arrivals.push(made)
    }
  }

  roster
}

// Fails with 404 if no truck has that name.
pub fn State.roster(self, truck: Str) -> Roster { @roster_at(truck, @latest_version(truck)) }

fn State.rulings_through(self, truck: Str, version: Int) -> Map<Int, Ruling> {
  claim every made: Int {
    made > version or result.get(made) == @rulings.row((truck, made))
  }

  var rulings = Map<Int, Ruling>()
  for row in @rulings.all().under(truck).through((truck, version)) {
    invariant every made, ruling in rulings { @rulings.row((truck, made)) == ruling }
    invariant every made: Int {
      if made <= version and @rulings.row((truck, made)) is not none {
        rulings.has(made) or _rest.rows_left().has((truck, made))
      }
    }

    rulings[row.key().1] = row.value()
  }

  rulings
}

pub fn State.ring(self, truck: Str, number: Int) -> Ring {
  @dumps.get((truck, number))?.ring else panic("a dump is never removed")
}

// What a stored dump recorded, oldest byte first.
pub spec fn State.recorded(self, truck: Str, number: Int) -> [u8] {
  opaque

  claim result.size == (@dumps.row((truck, number))?.ring.recorded_size() else 0)

  dump = @dumps.row((truck, number)) else return []
  range_list(0, dump.ring.recorded_size())
    .map(offset => pages.byte_at(@pages, truck, number, dump.ring.position_of(offset)) else 0)
}

// Returns a part of what a dump recorded, with offsets that count from its oldest byte.
pub fn State.read_recorded(self, truck: Str, number: Int, start: Size, end: Size) -> List<u8> {
  claim start <= end <= @recorded(truck, number).size
  claim result == @recorded(truck, number)[start..end]

  (a, b) = @ring(truck, number).locate(start, end)
  pages.read(@pages, truck, number, a.start, a.end)
    + pages.read(@pages, truck, number, b.start, b.end)
}

pub spec fn State.min_overlap_of(self, truck: Str) -> Int { @trucks.row(truck)?.min_overlap else 1 }

// The truck's dumps are numbered from 1, and each has the fingerprints of what it recorded.
pub spec fn State.has_true_fingerprints(self, truck: Str) -> Bool {
  every dump: Int {
    if 1 <= dump <= @count_of(truck) {
      @fingerprints.row((truck, dump)) is some(found)
        and 1 <= @recorded(truck, dump).size <= max_recorder_bytes
        and found.describes(@recorded(truck, dump), @min_overlap_of(truck))
    } else {
      @fingerprints.row((truck, dump)) is none and @dumps.row((truck, dump)) is none
    }
  }
}

// `links` has every way in which `recorded` fits any of the truck's first `count` dumps, and no
// others.
pub spec fn State.are_all_links(
  self,
  truck: Str,
  count: Int,
  recorded: [u8],
  links: [Link],
) -> Bool {
  required = @min_overlap_of(truck)
  are_true = every link in links {
    1 <= link.dump <= count and link.fits.describes(@recorded(truck, link.dump), recorded, required)
  }

  are_true and every dump: Int {
    if 1 <= dump <= count {
      (any link in links { link.dump == dump })
        or never_fit(@recorded(truck, dump), recorded, required)
    }
  }
}

// Each of the truck's dumps has its links to all of those before it.
pub spec fn State.has_true_links(self, truck: Str) -> Bool {
  every dump: Int {
    if 1 <= dump <= @count_of(truck) {
      @links.row((truck, dump)) is some(links)
        and @are_all_links(truck, dump - 1, @recorded(truck, dump), links)
    } else {
      @links.row((truck, dump)) is none
    }
  }
}

// All that's stored about the truck's dumps is true of their bytes.
pub spec fn State.is_accurate(self, truck: Str) -> Bool {
  @has_true_fingerprints(truck) and @has_true_links(truck)
}

pub State is saved_state.Stored {
  fn rules(before: State, after: State, edit tx: Tx) {
    State { trucks, dumps, pages: _, fingerprints, links, rulings } = after

    // A truck's dumps were accepted and compared under its settings.
    trucks_are_fixed = trucks.all_old_rows(before.trucks, _ => false)
    kept_trucks = tx.keeps_rule("a truck is never changed or removed", trucks_are_fixed)
    proved require kept_trucks

    dumps_are_fixed = dumps.all_old_rows(before.dumps, _ => false)
      and after.pages.all_old_rows(before.pages, _ => false)
    kept_dumps = tx.keeps_rule("a dump is never changed or removed", dumps_are_fixed)
    proved require kept_dumps

    links_are_fixed = links.all_old_rows(before.links, _ => false)
      and fingerprints.all_old_rows(before.fingerprints, _ => false)
    kept_links = tx.keeps_rule("a dump's links and fingerprints never change", links_are_fixed)
    proved require kept_links

    // Versions, and the comparison of a new dump, both go by the count of a truck's dumps.
    are_in_turn = dumps.all_changes(before.dumps, ((truck, number), _, _) => {
      before.dump_count(truck) < number <= after.dump_count(truck)
    })

    kept_turns = tx.keeps_rule("new dumps take their truck's next numbers", are_in_turn)
    proved require kept_turns

    are_whole = dumps.all_changes(before.dumps, (key, _, new) => {
      new is some(dump) and after.has_all_of(key, dump)
    })

    kept_whole = tx.keeps_rule("a dump is saved whole, with its links and fingerprints", are_whole)
    proved require kept_whole

    have_dumps = after.pages.all_changes(before.pages, ((truck, number, index), _, _) => {
      dumps.get((truck, number)) is some(dump) and pages.is_inside(index, dump.ring.size)
    })
      and links.all_changes(before.links, (key, _, _) => dumps.has(key))
      and fingerprints.all_changes(before.fingerprints, (key, _, _) => dumps.has(key))
    kept_owners = tx.keeps_rule("pages, links and fingerprints belong to a dump", have_dumps)
    proved require kept_owners

    rulings_are_fixed = rulings.all_old_rows(before.rulings, _ => false)
    kept_rulings = tx.keeps_rule("a ruling is never changed or removed", rulings_are_fixed)
    proved require kept_rulings

    // A ruling under an earlier version would take that version from a dump.
    are_latest = rulings.all_changes(before.rulings, ((truck, version), _, _) => {
      trucks.has(truck) and before.latest_version(truck) < version <= after.latest_version(truck)
    })

    kept_versions = tx.keeps_rule("new rulings take their truck's next versions", are_latest)
    proved require kept_versions
  }
}

fn State.has_all_of(self, key: DumpKey, dump: Dump) -> Bool {
  @trucks.get(key.0) is some(truck)
    and dump.ring.size == truck.recorder_bytes
    and pages.is_whole(@pages, key.0, key.1, dump.ring.size)
    and @fingerprints.has(key)
    and @links.has(key)
}
