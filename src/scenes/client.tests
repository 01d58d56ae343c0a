// The steps that the scenes in this folder share. A scene runs the real server on a simulated
// network, disk and clock. Unless a step is told otherwise, it's about truck T1.
import json
import server/scenarios { Reply, anonymous }
import ../main
import ../samples { memory_after }

pub fn with_server(scenario: fn()) { scenarios.run(main.main, scenario) }

pub fn register(name: Str, recorder_bytes: Int, min_overlap: Int) -> Reply {
  truck = json.object()
    .put("name", name)
    .put("recorder_bytes", recorder_bytes)
    .put("min_overlap", min_overlap)
  anonymous().post("/trucks", truck.finish())
}

pub const alphabet = "abcdefghijklmnopqrstuvwxyz"

pub fn upload(bytes: [u8], query: Str = "write_position=0", truck: Str = "T1") -> Reply {
  anonymous().call_with_bytes("POST", "/trucks/{truck}/dumps?{query}", bytes)
}

// Uploads what an 8-byte recorder holds once `written` has been written to it.
pub fn upload_after(written: Str, truck: Str = "T1") -> Reply {
  memory = memory_after(written, 8, unwritten: '.')
  upload(memory, "write_position={written.size % 8}&wrapped={written.size >= 8}", truck)
}

// Dump 4 is dump 2 again, with a mistyped write position.
pub fn upload_the_four() {
  _ = register("T1", 8, 3)
  for (bytes, position) in [("abcdefgh", 0), ("ijklefgh", 4), ("ijklmnop", 0), ("ijklefgh", 5)] {
    _ = upload(bytes, "write_position={position}")
  }
}

// `fields` is all of a ruling but its braces and its reason.
pub fn rule(fields: Str, path: Str = "T1/rulings") -> Reply {
  anonymous().post("/trucks/{path}", "\{{fields},\"reason\":\"typo\"}")
}

pub fn history(truck: Str = "T1") -> Reply { anonymous().get("/trucks/{truck}/history") }

pub fn history_at(version: Int) -> Reply { anonymous().get("/trucks/T1/history/{version}") }

// A stretch as it's downloaded, and its two ends.
pub data Listed { before: Text, bytes: Text, after: Text }

// Reads a history's reply, and downloads its stretches in the order that they're listed.
pub fn stretches_in(listed: Reply) -> List<Listed> {
  List.filled_by(listed.int_at("stretches.size"), i => Listed {
    before: listed.text_at("stretches.{i}.before"),
    bytes: anonymous().get(listed.text_at("stretches.{i}.url")).body,
    after: listed.text_at("stretches.{i}.after"),
  })
}

// A version's stretches, each as its bytes and its two ends, in the order of their bytes.
pub fn shown(version: Int) -> List<Text> {
  stretches_in(history_at(version)).map(it => "{it.bytes} {it.before}/{it.after}").sorted()
}

// A version's uncertain joins, each as its two dumps and its reason, in the order of their dumps.
pub fn doubts(version: Int) -> List<Text> {
  listed = anonymous().get("/trucks/T1/history/{version}/uncertain-joins")
  joins = List.filled_by(history_at(version).int_at("uncertain_join_count"), i => {
    at = "uncertain_joins.{i}"
    pair = "{listed.int_at("{at}.earlier_end.dump")}>{listed.int_at("{at}.later_start.dump")}"
    "{pair} {listed.text_at("{at}.reason")}"
  })

  expect listed.int_at("total") == joins.size
  joins.sorted()
}

pub fn log() -> Reply { anonymous().get("/trucks/T1/versions") }

// What made each version, from version 1 up.
pub fn logged() -> List<Text> {
  listed = log()
  List.filled_by(listed.int_at("versions.size"), i => {
    at = "versions.{i}"
    expect listed.int_at("{at}.version") == i + 1
    if listed.text_at("{at}.kind") == "upload" { return "dump {listed.int_at("{at}.dump")}" }
    "withdraw {listed.json_at("{at}.withdraw")} restore {listed.json_at("{at}.restore")}"
  })
}

pub fn link_of(dump: Int) -> Text { "/trucks/T1/dumps/{dump}/stretch" }

pub fn get_range(path: Str, range: Str) -> Reply {
  anonymous().with_header("range", "bytes={range}").get(path)
}

pub fn refusal(reply: Reply) -> Text { "{reply.status()} {reply.text_at("error")}" }

pub fn check_unknown_name(reply: Reply, name: Str) {
  expect refusal(reply) == "400 unknown_name" and reply.text_at("field") == name
}
