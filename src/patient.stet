// Reads and computations that are tried again, for as long as the request has time.
//
// The store fails a read with 503 if that holds up a compaction or a merge of its files, and a busy
// server does the same to work that it has no room for. A try's work is lost, so keep each one
// short.
import backoff
import error
import server/http { Request }
import server/store
import ./state { database, State }

// This can't use `database.read`, which ends the whole request when the store ends its read.
pub fn read<T: Copy + Owned>(f: fn(State) -> T fails error.Error) -> T {
  retry(() => store.read_state(database.state(), f))
}

pub fn compute<T: Copy + Owned>(request: Request, f: fn() -> T) -> T {
  retry(() => request.compute(f))
}

fn retry<T>(attempt: fn() -> T fails error.Error) -> T {
  backoff.retry(attempt, e => e.status == 503, max_attempts: Int.max_value(), max_delay: 1s)
}
