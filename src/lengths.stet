// A set of overlap lengths. Two dumps that meet in idle filler can overlap in millions of ways, but
// those lengths are evenly spaced, so they're kept as a few runs.
import server/store

// The lengths from `longest` down to `shortest`, `step` apart.
data Run { longest: Size, shortest: Size, step: Size }
  where shortest <= longest and step > 0 and (longest - shortest) % step == 0

fn Run.has(self, length: Int) -> Bool {
  @shortest <= length <= @longest and (@longest - length) % @step == 0
}

// Returns the run with `length` added, or none if the lengths wouldn't be evenly spaced.
fn Run.extended(self, length: Size) -> Run? {
  claim if result is some(run) {
    every n: Int { run.has(n) == (@has(n) or n == length) }
  }

  if length >= @shortest { return none }
  step = @shortest - length
  if @shortest == @longest or step == @step {
    Run { longest: @longest, shortest: length, step }
  } else {
    none
  }
}

pub type Lengths { runs: List<Run> = [] }
  claim every i in 1..@runs.size { @runs[i].longest < @runs[i - 1].shortest }

pub Lengths is store.Row
pub Lengths is Equal

pub fn Lengths.empty() -> Lengths {
  claim every n: Int { not result.has(n) }

  Lengths {}
}

pub fn Lengths.has(self, length: Int) -> Bool { @runs.any(run => run.has(length)) }

pub fn Lengths.is_empty(self) -> Bool {
  claim result == every n: Int { not @has(n) }

  prove @runs.is_empty() or @has(@runs[0].longest)
  @runs.is_empty()
}

// The lengths are added from longest to shortest, once each, so that they form runs.
pub fn Lengths.add(edit self, length: Size) {
  proved require every n: Int { n > length or not @has(n) }
  claim every n: Int { @has(n) == ((old self).has(n) or n == length) }

  prove @runs.is_empty() or @has(@runs[@runs.size - 1].shortest)
  if @runs.last() is some(last) and last.extended(length) is some(run) {
    @runs[@runs.size - 1] = run
  } else {
    @runs.push(Run { longest: length, shortest: length, step: 1 })
  }
}

// Returns the length, if there's just one.
pub fn Lengths.only(self) -> Size? {
  claim if result is some(length) {
    every n: Int { @has(n) == (n == length) }
  }

  claim if result is none and not @is_empty() {
    any a: Int {
      any b: Int { a != b and @has(a) and @has(b) }
    }
  }

  prove every run in @runs { @has(run.shortest) and @has(run.longest) }
  [run] = @runs else return none
  if run.shortest == run.longest { run.longest } else { none }
}

// `ways` is how many lengths there are.
pub data Summary { ways: Int, shortest: Int, longest: Int }

pub fn Lengths.summary(self) -> Summary? {
  claim (result is none) == @is_empty()
  claim if result is some(summary) {
    @has(summary.shortest)
      and @has(summary.longest)
      and every n: Int { summary.shortest <= n <= summary.longest or not @has(n) }
  }

  prove every i in 0..@runs.size { @runs[i].longest <= @runs[0].longest }

  Summary {
    ways: @runs.sum(run => (run.longest - run.shortest) / run.step + 1),
    shortest: (try @runs.last()).shortest,
    longest: (try @runs.first()).longest,
  }
}
