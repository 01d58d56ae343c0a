// A set of overlap lengths. Two dumps that meet in idle filler can overlap in millions of ways, but
// those lengths are evenly spaced, so they're kept as a few runs.
import server/store

// The lengths from `longest` down to `shortest`, `step` apart.
data Run { longest: Size, shortest: Size, step: Size }
  where shortest <= longest and step > 0 and (longest - shortest) % step == 0

fn Run.has(self, length: Int) -> Bool {
  @shortest <= length <= @longest and (@longest - length) % @step == 0
}

// Returns the run with `length` added, or none if the lengths wouldn't be evenly spaced.
fn Run.extended(self, length: Size) -> Run? {
  claim if result is some(run) {
    every n: Int { run.has(n) == (@has(n) or n == length) }
  }

  if length >= @shortest { return none }
  step = @shortest - length
  if @shortest == @longest or step == @step {
    Run { longest: @longest, shortest: length, step }
  } else {
    none
  }
}

pub type Lengths { runs: List<Run> = [] }

pub Lengths is store.Row
pub Lengths is Equal

pub fn Lengths.empty() -> Lengths {
  claim every n: Int { not result.has(n) }

  Lengths {}
}

pub fn Lengths.has(self, length: Int) -> Bool { @runs.any(run => run.has(length)) }

pub fn Lengths.is_empty(self) -> Bool {
  claim if result {
    every n: Int { not @has(n) }
  }

  @runs.is_empty()
}

// Add the lengths from longest to shortest, once each, or they won't form runs.
pub fn Lengths.add(edit self, length: Size) {
  claim every n: Int { @has(n) == ((old self).has(n) or n == length) }

  if @runs.last() is some(last) and last.extended(length) is some(run) {
    @runs[@runs.size - 1] = run
  } else {
    @runs.push(Run { longest: length, shortest: length, step: 1 })
  }
}

// Returns the length, if there's just one.
pub fn Lengths.only(self) -> Size? {
  claim if result is some(length) {
    every n: Int { @has(n) == (n == length) }
  }

  [run] = @runs else return none
  if run.shortest == run.longest { run.longest } else { none }
}

// `ways` is how many lengths there are.
pub data Summary { ways: Int, shortest: Int, longest: Int }

pub fn Lengths.summary(self) -> Summary? {
  Summary {
    ways: @runs.sum(run => (run.longest - run.shortest) / run.step + 1),
    shortest: (try @runs.last()).shortest,
    longest: (try @runs.first()).longest,
  }
}
