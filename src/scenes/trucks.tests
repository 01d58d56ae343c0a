// Registering and listing trucks.
import json
import server/scenarios { anonymous, kill, start }
import ./client { refusal, register, with_server }

with scenarios

test "a truck survives a crash, and its name can't be used again" {
  with_server(() => {
    added = anonymous().post("/trucks", `{"name":"T1","recorder_bytes":4096}`)
    expect added.status() == 201 and added.int_at("min_overlap") == 64
    kill()
    start([])
    expect register("T1", 8, 3).status() == 409
    expect anonymous().get("/trucks").body == "\{\"trucks\":[{added.body}]}"
  })
}

test "a truck needs a plain name, and an overlap that fits in its recorder" {
  with_server(() => {
    for name in ["", "a/b", "..", "é", "x".repeat(65)] {
      expect register(name, 8, 3).status() == 400
    }

    for (recorder_bytes, min_overlap) in [(0, 1), (8, 0), (8, 9), ((32 << 20) + 1, 64)] {
      expect register("T1", recorder_bytes, min_overlap).status() == 400
    }

    expect register("x".repeat(64), 32 << 20, 32 << 20).status() == 201
  })
}

test "trucks are listed by the bytes of their names, and the default overlap has to fit too" {
  with_server(() => {
    for name in ["b", "a_1", "B", "a-1"] {
      truck = json.object().put("name", name).put("recorder_bytes", 64)
      expect anonymous().post("/trucks", truck.finish()).status() == 201
    }

    small = anonymous().post("/trucks", `{"name":"c","recorder_bytes":63}`)
    expect refusal(small) == "400 bad_request" and small.text_at("field") == "min_overlap"

    listed = anonymous().get("/trucks")
    expect List.filled_by(listed.int_at("trucks.size"), i => listed.text_at("trucks.{i}.name"))
      == ["B", "a-1", "a_1", "b"]
  })
}
