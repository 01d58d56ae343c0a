// Which of a truck's dumps are in use, and the rulings that change that.

pub type Reason = Text where 1 <= it.size <= 200, "must be 1 to 200 bytes"

// An engineer's decision to set some dumps aside, and to bring others back. Both lists are
// ascending. `at` is only for people to read.
pub data Ruling { withdraw: List<Int>, restore: List<Int>, reason: Reason, at: Moment }

// A truck's dumps as of one version.
pub data Roster {
  arrivals: List<Int> = [],  // The version that each dump made, from dump 1 on.
  withdrawn: Set<Int> = Set(),
  restorations: Int = 0,  // This counts each dump each time.
}

pub fn Roster.has_arrived(self, dump: Int) -> Bool { 1 <= dump <= @arrivals.size }

pub fn Roster.is_in_use(self, dump: Int) -> Bool { @has_arrived(dump) and not @withdrawn.has(dump) }

pub fn Roster.apply(edit self, ruling: Ruling) {
  for dump in ruling.restore { _ = @withdrawn.swap_remove(dump) }
  @withdrawn.extend(ruling.withdraw)
  @restorations += ruling.restore.size
}
