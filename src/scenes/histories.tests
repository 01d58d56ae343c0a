// What a history lists: its versions, its stretches, their ends, and the uncertain joins.
import random
import server/scenarios { anonymous, kill, start }
import ../helpers { spelled }
import ./client {
  Listed, alphabet, doubts, history, refusal, register, stretches_in, upload, upload_after,
  with_server,
}

with scenarios

test "a late dump joins two stretches, and the earlier version stays as it was" {
  with_server(() => {
    expect history().status() == 404
    _ = register("T1", 8, 3)
    expect history().body == `{"version":0,"uncertain_join_count":0,"stretches":[],"withdrawn":[]}`
    _ = upload_after(alphabet[..19])
    _ = upload_after(alphabet[..10])
    before = history()
    expect before.int_at("stretches.size") == 2

    _ = upload_after(alphabet[..15])
    expect history().int_at("version") == 3 and history().int_at("stretches.size") == 1
    expect history().json_at("stretches.0.dumps")
      == `[{"dump":2,"start":0,"end":8},{"dump":3,"start":5,"end":13},{"dump":1,"start":9,"end":17}]`
    expect anonymous().get("/trucks/T1/history/2").body == before.body
    for version in [-1, 4] {
      expect anonymous().get("/trucks/T1/history/{version}").status() == 404
    }
  })
}

test "one truck's dumps are never joined to another's" {
  with_server(() => {
    for name in ["T", "T1", "T10"] { _ = register(name, 8, 3) }
    _ = upload("ABCDEabc", truck: "T")
    _ = upload("fghijklm", truck: "T10")
    expect upload("abcdefgh").int_at("dump") == 1
    expect history().int_at("stretches.size") == 1 and history().int_at("stretches.0.size") == 8
  })
}

test "bytes that were overwritten before any dump show as a gap" {
  with_server(() => {
    _ = register("T1", 8, 3)
    for end in [20, 5, 10] { _ = upload_after(alphabet[..end]) }
    expect stretches_in(history()) == [
      Listed { before: "recorder_start", bytes: "abcdefghij", after: "gap" },
      Listed { before: "gap", bytes: "mnopqrst", after: "gap" },
    ]
    expect history().int_at("uncertain_join_count") == 0
  })
}

test "stretches of one length are listed by their dumps' SHA-256, in any order of upload" {
  var dumps = ["abcdefgh", "QRSTUVWX", "01234567"]
  if each(false, true) { dumps.reverse() }
  with_server(() => {
    _ = register("T1", 8, 3)
    for bytes in dumps { _ = upload(bytes) }
    expect stretches_in(history()).map(it => it.bytes) == ["QRSTUVWX", "01234567", "abcdefgh"]
  })
}

test "a rival dump makes a join uncertain, and both branches can be downloaded" {
  with_server(() => {
    _ = register("T1", 8, 3)
    for bytes in ["abcdefgh", "fghijklm"] { _ = upload(bytes) }
    expect history().int_at("stretches.size") == 1

    _ = upload("efghWXYZ")
    stretches = stretches_in(history())
    expect stretches.map(it => it.bytes).sorted() == ["abcdefgh", "efghWXYZ", "fghijklm"]
    expect history().int_at("uncertain_join_count") == 2

    path = "/trucks/T1/history/3/uncertain-joins"
    page = anonymous().get("{path}?skip=1&limit=1")
    expect page.int_at("total") == 2 and page.int_at("uncertain_joins.size") == 1
    expect page.text_at("uncertain_joins.0.reason") == "conflict"
    expect page.int_at("uncertain_joins.0.later_start.dump") == 2
    expect page.json_at("uncertain_joins.0.overlaps") == `{"ways":1,"shortest":3,"longest":3}`
    expect stretches[page.int_at("uncertain_joins.0.earlier_end.stretch") - 1]
      == Listed { before: "gap", bytes: "abcdefgh", after: "uncertain" }
    expect anonymous().get("{path}?limit=1").int_at("uncertain_joins.size") == 1
    expect anonymous().get("{path}?skip=9").int_at("uncertain_joins.size") == 0
    branch = page.int_at("uncertain_joins.0.later_start.stretch")
    expect anonymous().get("{path}?stretch={branch}").int_at("total") == 1
    expect anonymous().get("{path}?stretch=4").status() == 404
    expect anonymous().get("{path}?skip=-1").status() == 400
  })
}

test "uncertain joins are listed by overlap and then by arrival, in pages of 1 to 10,000" {
  with_server(() => {
    _ = register("T1", 8, 3)
    for bytes in ["fghWXYZ1", "abcdefgh", "fghijklm", "efghQRST"] { _ = upload(bytes) }
    expect doubts(4) == ["2>1 conflict", "2>3 conflict", "2>4 conflict"]

    path = "/trucks/T1/history/4/uncertain-joins"
    all = anonymous().get(path)
    for i, (later, longest) in [(4, 4), (1, 3), (3, 3)] {
      expect all.int_at("uncertain_joins.{i}.later_start.dump") == later
      expect all.int_at("uncertain_joins.{i}.overlaps.longest") == longest
    }

    expect anonymous().get("{path}?limit=10000").body == all.body
    page = anonymous().get("{path}?skip=1&limit=1")
    expect page.int_at("total") == 3
    expect page.json_at("uncertain_joins") == "[{all.json_at("uncertain_joins.1")}]"

    for limit in [0, 10_001] {
      refused = anonymous().get("{path}?limit={limit}")
      expect refusal(refused) == "400 bad_request" and refused.text_at("field") == "limit"
    }

    expect anonymous().get("{path}?stretch=0").status() == 404
  })
}

// The dumps come from one recorder, whose bytes repeat often enough to cause doubts.
test "the same dumps give the same history in any order, across a crash" (seed: u64) {
  var rng = random.new(seed), ends = List<Int>()
  recorded = spelled(rng.below(1 << 30), 30)
  for _ in 0..7 { ends.push_unique(1 + rng.below(30)) }
  with_server(() => {
    for truck in ["T1", "T2"] {
      _ = register(truck, 8, 4)
      rng.shuffle(edit ends)
      for index, end in ends {
        expect upload_after(recorded[..end], truck).end is :status(200 | 201)
        if truck == "T2" and index == 2 {
          kill()
          start([])
        }
      }
    }

    stretches = stretches_in(history("T1"))
    expect stretches == stretches_in(history("T2"))
    for end in ends {
      expect stretches.any(it => it.bytes.contains(recorded[max(end - 8, 0)..end]))
    }
  })
}
