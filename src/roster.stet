// Which of a truck's dumps are in use, and the rulings that change that.
import error

const max_restorations = 5_000

pub type Reason = Text where 1 <= it.size <= 200, "must be 1 to 200 bytes"

// An engineer's decision to set some dumps aside, and to bring others back. Both lists are
// ascending. `at` is only for people to read.
pub data Ruling { withdraw: List<Int>, restore: List<Int>, reason: Reason, at: Moment }

// A truck's dumps as of one version.
pub data Roster {
  arrivals: List<Int> = [],  // The version that each dump made, from dump 1 on.
  withdrawn: Set<Int> = Set(),
  restorations: Int = 0,  // This counts each dump each time.
}

pub fn Roster.has_arrived(self, dump: Int) -> Bool { 1 <= dump <= @arrivals.size }

pub fn Roster.is_in_use(self, dump: Int) -> Bool { @has_arrived(dump) and not @withdrawn.has(dump) }

// Fails unless the ruling would change each dump that it names, within the truck's quota.
pub fn Roster.check(self, ruling: Ruling) {
  claim succeeds
    == ((every dump in ruling.withdraw { @is_in_use(dump) })
      and (every dump in ruling.restore { @has_arrived(dump) and @withdrawn.has(dump) })
      and @restorations + ruling.restore.size <= 5_000)

  if not (ruling.withdraw + ruling.restore).all(dump => @has_arrived(dump)) {
    fail error.bad_request("the truck has no such dump", code: "unknown_dump")
  }

  if ruling.withdraw.any(dump => @withdrawn.has(dump)) {
    fail error.conflict("a dump to withdraw is already withdrawn", code: "no_change")
  }

  if ruling.restore.any(dump => @is_in_use(dump)) {
    fail error.conflict("a dump to restore is already in use", code: "no_change")
  }

  if @restorations + ruling.restore.size > max_restorations {
    fail error.forbidden("the truck would have too many restorations", code: "over_quota")
  }
}

pub fn Roster.apply(edit self, ruling: Ruling) {
  claim @arrivals == old @arrivals and @restorations == old @restorations + ruling.restore.size
  claim every dump: Int {
    @withdrawn.has(dump)
      == (ruling.withdraw.has(dump)
        or ((old @withdrawn).has(dump) and not ruling.restore.has(dump)))
  }

  for done, dump in ruling.restore {
    invariant every each: Int {
      @withdrawn.has(each) == ((old @withdrawn).has(each) and not ruling.restore[..done].has(each))
    }

    _ = @withdrawn.swap_remove(dump)
  }

  @withdrawn.extend(ruling.withdraw)
  @restorations += ruling.restore.size
}
