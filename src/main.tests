// These tests run the real server on a simulated network, disk and clock.
import json
import server/scenarios { Reply, anonymous, kill, start }

with scenarios

fn with_server(scenario: fn()) { scenarios.run(main, scenario) }

fn register(name: Str, recorder_bytes: Int, min_overlap: Int) -> Reply {
  truck = json.object()
    .put("name", name)
    .put("recorder_bytes", recorder_bytes)
    .put("min_overlap", min_overlap)
  anonymous().post("/trucks", truck.finish())
}

test "a truck survives a crash, and its name can't be used again" {
  with_server(() => {
    added = anonymous().post("/trucks", `{"name":"T1","recorder_bytes":4096}`)
    expect added.status() == 201 and added.int_at("min_overlap") == 64
    kill()
    start([])
    expect register("T1", 8, 3).status() == 409
  })
}

test "a truck needs a plain name, and an overlap that fits in its recorder" {
  with_server(() => {
    for name in ["", "a/b", "..", "é", "x".repeat(65)] {
      expect register(name, 8, 3).status() == 400
    }

    for (recorder_bytes, min_overlap) in [(0, 1), (8, 0), (8, 9), ((32 << 20) + 1, 64)] {
      expect register("T1", recorder_bytes, min_overlap).status() == 400
    }

    expect register("x".repeat(64), 32 << 20, 32 << 20).status() == 201
  })
}
