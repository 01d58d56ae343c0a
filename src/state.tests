// Each test breaks a rule in `State.rules` on purpose, so that it's noticed if one is weakened.
import ./helpers { fits_of, ruling_of }

const truck = Truck { recorder_bytes: 8, min_overlap: 3 }

fn dump_at(write_position: Size) -> Dump {
  Dump {
    ring: Ring { size: 8, write_position, has_wrapped: true },
    sha256: "",
    received_at: Moment.epoch(),
  }
}

// Returns the name of the first rule that a change breaks, so that one can't stand in for another.
fn rule_broken_by(change: fn(edit State)) -> Text? {
  var before = State {}
  before.trucks.insert("T1", truck)
  before.add_dump("T1", dump_at(0), "abcdefgh", Fingerprints.of("abcdefgh", 3), Comparison.empty())
  _ = before.add_ruling("T1", ruling_of([1]))
  var after = copy before, tx = saved_state.fake_tx("", Moment.epoch())
  change(edit after)
  saved_state.run_rules(before, after, edit tx)
  tx.broken_rule.map(e => "{e}")
}

// Adds all of a dump's rows, under any key.
fn State.add_rows(edit self, name: Str = "T1", number: Int = 2) {
  @dumps.insert((name, number), dump_at(1))
  pages.save(edit @pages, name, number, "ABCDEFGH")
  @fingerprints.insert((name, number), Fingerprints.of("BCDEFGHA", 3))
  @links.insert((name, number), [])
}

// The same for a change that adds a second dump, and then spoils it.
fn rule_broken_by_adding(spoil: fn(edit State)) -> Text? {
  rule_broken_by(state => {
    state.add_rows()
    spoil(edit state)
  })
}

test "a truck and a whole dump can be added" {
  link = Link { dump: 1, fits: fits_of("abcd", "cdef", 2) }
  expect rule_broken_by(state => state.trucks.insert("T2", truck)) is none
  expect rule_broken_by(state => state.add_rows()) is none
  expect rule_broken_by_adding(state => state.links.put(("T1", 2), [link])) is none
}

test "a truck is never changed or removed" {
  rule = "a truck is never changed or removed"
  expect rule_broken_by(state => state.trucks.put("T1", Truck { ..truck, min_overlap: 4 })) == rule
  expect rule_broken_by(state => state.trucks.remove("T1")) == rule
}

test "a dump is never changed or removed" {
  rule = "a dump is never changed or removed"
  expect rule_broken_by(state => state.dumps.put(("T1", 1), dump_at(1))) == rule
  expect rule_broken_by(state => state.dumps.remove(("T1", 1))) == rule
  expect rule_broken_by(state => state.pages.put(("T1", 1, 0), copy "abcdefgX".bytes)) == rule
  expect rule_broken_by(state => state.pages.remove(("T1", 1, 0))) == rule
}

test "a dump's links and fingerprints never change" {
  rule = "a dump's links and fingerprints never change"
  link = Link { dump: 1, fits: fits_of("abcd", "cdef", 2) }
  expect rule_broken_by(state => state.links.put(("T1", 1), [link])) == rule
  expect rule_broken_by(state => state.links.remove(("T1", 1))) == rule
  expect rule_broken_by(state => state.fingerprints.remove(("T1", 1))) == rule
}

test "new dumps take their truck's next numbers" {
  expect rule_broken_by(state => state.add_rows("T1", each(-1, 0, 3)))
    == "new dumps take their truck's next numbers"
}

test "a dump is saved whole, with its links and fingerprints" {
  rule = "a dump is saved whole, with its links and fingerprints"
  expect rule_broken_by_adding(state => state.pages.remove(("T1", 2, 0))) == rule
  for page in ["", "ABCDEFG", "ABCDEFGHI"] {
    expect rule_broken_by_adding(state => state.pages.put(("T1", 2, 0), copy page.bytes)) == rule
  }

  expect rule_broken_by_adding(state => state.links.remove(("T1", 2))) == rule
  expect rule_broken_by_adding(state => state.fingerprints.remove(("T1", 2))) == rule
  expect rule_broken_by(state => state.add_rows("unregistered", 1)) == rule

  too_short = rule_broken_by(state => {
    state.trucks.insert("T2", Truck { ..truck, recorder_bytes: 9 })
    state.add_rows("T2", 1)
  })

  expect too_short == rule
}

test "pages, links and fingerprints belong to a dump" {
  rule = "pages, links and fingerprints belong to a dump"
  for (dump, index) in [(1, -1), (1, 1), (2, 0)] {
    expect rule_broken_by(state => state.pages.insert(("T1", dump, index), [0])) == rule
  }

  expect rule_broken_by(state => state.links.insert(("T1", 2), [])) == rule
  stray = Fingerprints.of("abc", 3)
  expect rule_broken_by(state => state.fingerprints.insert(("T1", 2), stray)) == rule
}

test "a ruling is never changed or removed" {
  rule = "a ruling is never changed or removed"
  reworded = Ruling { ..ruling_of([1]), reason: "damaged" }
  expect rule_broken_by(state => state.rulings.put(("T1", 2), reworded)) == rule
  expect rule_broken_by(state => state.rulings.remove(("T1", 2))) == rule
}

test "new rulings take their truck's next versions" {
  (rule, ruling) = ("new rulings take their truck's next versions", ruling_of(restore: [1]))
  expect rule_broken_by(state => state.rulings.insert(("T1", 3), ruling)) is none
  expect rule_broken_by(state => state.rulings.insert(("T1", each(-1, 0, 1, 4)), ruling)) == rule
  expect rule_broken_by(state => state.rulings.insert(("unregistered", 1), ruling)) == rule
}

test "dumps make the versions that their own truck's rulings don't" {
  var state = State {}
  for name in ["T1", "T10"] {
    state.trucks.insert(name, truck)
    for number in 1..=2 { state.add_rows(name, number) }
  }

  expect state.add_ruling("T1", ruling_of([2])) == 3
  for name in ["T1", "T10"] { state.add_rows(name, 3) }
  expect state.add_ruling("T1", ruling_of([1, 3], [2])) == 5

  expect state.roster_at("T1", 2) == Roster { arrivals: [1, 2] }
  expect state.roster_at("T1", 3) == Roster { arrivals: [1, 2], withdrawn: Set.of([2]) }
  expect state.roster("T1")
    == Roster { arrivals: [1, 2, 4], withdrawn: Set.of([1, 3]), restorations: 1 }
  expect state.roster("T10") == Roster { arrivals: [1, 2, 3] }
  expect state.roster_at("T1", each(-1, 6)) fails error.Error { status: 404, .. }
}
