// These tests run the real server on a simulated network, disk and clock.
import random
import tasks
import server/scenarios { Reply, anonymous, kill, power_loss, start }
import ./scenes/client {
  alphabet, check_unknown_name, doubts, get_range, history, history_at, link_of, log, logged,
  refusal, register, rule, shown, upload, upload_after, upload_the_four, with_server,
}

with scenarios

test "withdrawing a mistyped dump mends the history, and leaves what came before" {
  with_server(() => {
    upload_the_four()
    (before, stretches, joins) = (history(), shown(4), doubts(4))
    made = rule(`"withdraw":[4]`)
    expect made.status() == 201 and made.int_at("version") == 5
    expect made.text_at("kind") == "ruling" and made.text_at("reason") == "typo"
    expect made.json_at("withdraw") == "[4]" and made.json_at("restore") == "[]"

    expect shown(5) == ["abcdefghijklmnop gap/gap"] and doubts(5).is_empty()
    expect history().int_at("version") == 5 and history().json_at("withdrawn") == "[4]"
    expect history_at(4).body == before.body and before.json_at("withdrawn") == "[]"
    expect shown(4) == stretches and doubts(4) == joins
    expect anonymous().get("/trucks/T1/dumps/4").body == "ijklefgh"
  })
}

test "withdrawing the sound dump leaves a wrong join, which one ruling puts right" {
  with_server(() => {
    upload_the_four()
    _ = rule(`"withdraw":[2]`)
    expect shown(5) == ["abcdefghijkle gap/gap", "ijklmnop gap/gap"]
    url = history().text_at("stretches.0.url")
    first = get_range(url, "8-12")

    expect rule(`"withdraw":[4],"restore":[2]`).status() == 201
    expect shown(6) == ["abcdefghijklmnop gap/gap"] and history_at(6).json_at("withdrawn") == "[4]"
    expect history_at(5).json_at("withdrawn") == "[2]"
    again = get_range(url, "8-12")
    expect again.body == "ijkle" and again.header("etag") == first.header("etag")
  })
}

test "a restored dump is joined to one that arrived while it was withdrawn" {
  with_server(() => {
    _ = register("T1", 8, 3)
    for bytes in ["abcdefgh", "efghijkl"] { _ = upload(bytes) }
    _ = rule(`"withdraw":[2]`)
    _ = upload("ijklmnop")
    expect shown(4) == ["abcdefgh gap/gap", "ijklmnop gap/gap"] and doubts(4).is_empty()

    _ = rule(`"restore":[2]`)
    expect shown(5) == ["abcdefghijklmnop gap/gap"]
    expect history().json_at("stretches.0.dumps")
      == `[{"dump":1,"start":0,"end":8},{"dump":2,"start":4,"end":12},{"dump":3,"start":8,"end":16}]`
  })
}

test "a withdrawn dump doesn't dispute its twin, and every dump can be withdrawn" {
  with_server(() => {
    _ = register("T1", 8, 3)
    _ = upload("abcde...", "write_position=5")
    _ = upload("abcde...", "write_position=5&wrapped=false")
    _ = upload("cdefghij")
    _ = rule(`"withdraw":[1]`)
    expect shown(4) == ["abcdefghij recorder_start/gap"]

    expect rule(`"withdraw":[3,2]`).json_at("withdraw") == "[2,3]"
    expect shown(5).is_empty() and doubts(5).is_empty()
    expect history_at(5).json_at("withdrawn") == "[1,2,3]"
    expect anonymous().get("/trucks/T1/history/5/stretches/1").status() == 404
    expect rule(`"restore":[3,1,2]`).json_at("restore") == "[1,2,3]"
    expect shown(6) == shown(3) and doubts(6) == doubts(3)
  })
}

test "filler doesn't hold a stretch together once the dump that bridged it is withdrawn" {
  with_server(() => {
    _ = register("T1", 8, 3)
    for bytes in ["abcde000", "de000vwx", "000vwxyz"] { _ = upload(bytes) }
    expect shown(3) == ["abcde000vwxyz gap/gap"]
    _ = rule(`"withdraw":[2]`)
    expect shown(4) == ["000vwxyz uncertain/gap", "abcde000 gap/uncertain"]
    expect doubts(4) == ["1>3 filler"]
  })
}

test "a ruling or a preview gets the first refusal that applies, and changes nothing" {
  route = each("rulings", "rulings/preview")
  (path, elsewhere) = ("T1/{route}", "T2/{route}")
  with_server(() => {
    upload_the_four()
    _ = rule(`"withdraw":[4]`)
    for (fields, expected) in [
      (`"withdraw":[2,4]`, "409 no_change"),
      (`"restore":[1]`, "409 no_change"),
      (`"withdraw":[4,5]`, "400 unknown_dump"),
      (`"withdraw":[0]`, "400 unknown_dump"),
      (`"withdraw":[4],"restore":[-1]`, "400 unknown_dump"),
      (`"withdraw":[5],"if_version":4`, "409 stale_version"),
      (`"withdraw":[2],"if_version":6`, "409 stale_version"),
    ] {
      expect refusal(rule(fields, path)) == expected
      expect rule(fields, elsewhere).status() == 404
    }

    // A bad body is refused whether or not there's such a truck.
    for to in [path, elsewhere] {
      for fields in [
        `"withdraw":[2,2]`,
        `"withdraw":[4],"restore":[4]`,
        `"restore":[9,1,9],"if_version":4`,
        `"withdraw":[]`,
        `"withdraw":2`,
        `"withdraw":["2"]`,
        `"withdraw":[2.5]`,
        `"withdraw":[2],"restore":null`,
        `"withdraw":[2],"if_version":"5"`,
        `"withdraw":[2],"withdraw":[3]`,
        `"withdraw":[99999999999999999999]`,
      ] {
        expect refusal(rule(fields, to)) == "400 bad_request"
      }

      for body in ["", "[]", `{"withdraw":[2]`, `{"withdraw":[2]}`, `{"reason":"typo"}`] {
        expect refusal(anonymous().post("/trucks/{to}", body)) == "400 bad_request"
      }

      for reason in ["", "x".repeat(201), "é".repeat(101)] {
        body = "\{\"withdraw\":[2],\"reason\":\"{reason}\"}"
        expect refusal(anonymous().post("/trucks/{to}", body)) == "400 bad_request"
      }

      for body in [
        `{"withdraw":[2],"restor":[4],"reason":"typo"}`,
        `{"restor":[4]}`,
        `{"reason":"","withdraw":"x","restor":null}`,
      ] {
        check_unknown_name(anonymous().post("/trucks/{to}", body), "restor")
      }
    }

    expect history().int_at("version") == 5 and history().json_at("withdrawn") == "[4]"
  })
}

test "a ruling that's sent twice is recorded once, even under one idempotency key" {
  with_server(() => {
    upload_the_four()
    client = anonymous().with_header("idempotency-key", "6f1c0e52-the-same-key")
    body = "\{\"withdraw\":[4],\"if_version\":null,\"reason\":\"{"é".repeat(100)}\"}"
    expect client.post("/trucks/T1/rulings", body).status() == 201
    expect refusal(client.post("/trucks/T1/rulings", body)) == "409 no_change"
  })
}

test "of two rulings that are based on one version, just one is made" {
  with_server(() => {
    upload_the_four()
    replies = simulate(only: [], () => {
      tasks.map_index(2, i => rule("\"withdraw\":[{[2, 4][i]}],\"if_version\":4"))
    })

    expect replies.filter(reply => reply.status() != 201).map(refusal) == ["409 stale_version"]
    expect history().int_at("version") == 5 and logged().size == 5
  })
}

// A dump's number, its version and whether it's withdrawn.
fn standing(reply: Reply, at: Str = "") -> Text {
  "{reply.int_at("{at}dump")} {reply.int_at("{at}version")} {reply.json_at("{at}withdrawn")}"
}

test "a withdrawn dump that's sent again stays withdrawn, and the next dump takes the next number" {
  with_server(() => {
    upload_the_four()
    _ = rule(`"withdraw":[4]`)
    again = upload("ijklefgh", "write_position=5")
    expect again.status() == 200 and standing(again) == "4 4 true"

    added = upload("mnopqrst")
    expect added.status() == 201 and standing(added) == "5 6 false"
    expect upload("mnopqrst").body == added.body
    expect shown(6) == ["abcdefghijklmnopqrst gap/gap"] and history_at(7).status() == 404

    _ = rule(`"withdraw":[1],"restore":[4]`)
    listed = anonymous().get("/trucks/T1/dumps")
    expect List.filled_by(5, i => standing(listed, "dumps.{i}."))
      == ["1 1 true", "2 2 false", "3 3 false", "4 4 false", "5 6 false"]
  })
}

test "the log has what made each version, and all of them read the same after a power failure" {
  with_server(() => {
    expect log().status() == 404
    _ = register("T10", 8, 3)
    upload_the_four()
    made = rule(`"withdraw":[4]`)
    first_five = log().json_at("versions").trim_suffix("]")
    _ = upload("ijklefgh", "write_position=5")
    added = upload("mnopqrst")
    expect logged() == ["dump 1", "dump 2", "dump 3", "dump 4", "withdraw [4] restore []", "dump 5"]
    expect log().json_at("versions").starts_with(first_five)
    expect log().json_at("versions.4") == made.body
    expect log().text_at("versions.5.at") == added.text_at("received_at")
    expect anonymous().get("/trucks/T10/versions").body == `{"versions":[]}`

    before = (log().body, List.filled_by(7, v => (history_at(v).body, shown(v), doubts(v))))
    power_loss()
    start([])
    expect (log().body, List.filled_by(7, v => (history_at(v).body, shown(v), doubts(v)))) == before
  })
}

test "uploads and rulings that come at the same time each get a version of their own" {
  with_server(() => {
    upload_the_four()
    replies = simulate(only: [], () => tasks.map_index(4, i => match i {
      0 => upload("mnopqrst")
      1 => rule(`"withdraw":[4]`)
      2 => upload("qrstuvwx")
      else => rule(`"withdraw":[1]`)
    }))

    expect replies.map(reply => reply.int_at("version")).sorted() == [5, 6, 7, 8]
    for i, reply in replies {
      at = "versions.{reply.int_at("version") - 1}"
      if i % 2 == 0 {
        expect log().int_at("{at}.dump") == reply.int_at("dump")
      } else {
        expect log().json_at(at) == reply.body
      }
    }

    expect shown(8) == ["efghijklmnopqrstuvwx gap/gap"]
  })
}

test "whatever fails, an acknowledged ruling is kept, and a retry leaves it whole and once" {
  with_server(() => {
    upload_the_four()
    _ = rule(`"withdraw":[2]`)
    first_try = simulate(() => rule(`"withdraw":[4],"restore":[2]`))
    retry = rule(`"withdraw":[4],"restore":[2]`)
    if first_try.end is :status(201) { expect refusal(retry) == "409 no_change" }
    expect logged()[4..] == ["withdraw [2] restore []", "withdraw [4] restore [2]"]
    expect shown(6) == ["abcdefghijklmnop gap/gap"]
  })
}

test "a preview shows the history that a ruling would give, and stores nothing" {
  with_server(() => {
    _ = register("T1", 8, 3)
    for bytes in ["abcdefgh", "efghijkl", "efghiXkl", "ijklmnop"] { _ = upload(bytes) }
    wrong = rule(`"withdraw":[2]`, "T1/rulings/preview")
    expect wrong.status() == 200 and wrong.int_at("based_on") == 4
    expect wrong.json_at("withdrawn") == "[2]" and wrong.int_at("stretches.size") == 2
    expect wrong.int_at("stretches.0.size") == 12 and wrong.int_at("stretches.1.size") == 8
    right = rule(`"withdraw":[3]`, "T1/rulings/preview")
    expect right.int_at("stretches.size") == 1 and right.int_at("stretches.0.size") == 16
    expect history().int_at("version") == 4 and history().int_at("stretches.size") == 3

    _ = upload("mnopqrst")
    expect refusal(rule(`"withdraw":[3],"if_version":4`)) == "409 stale_version"
    expect rule(`"withdraw":[3],"if_version":5`).status() == 201
    expect shown(6) == ["abcdefghijklmnopqrst gap/gap"]

    // It differs from the version that follows only in `based_on`, `version` and the URLs.
    previewed = rule(`"withdraw":[5],"restore":[3]`, "T1/rulings/preview")
    _ = rule(`"withdraw":[5],"restore":[3]`)
    var expected = history().body.replace(`"version":7`, `"based_on":6`)
    for number in 1..=3 {
      expected = expected.replace("\"url\":\"/trucks/T1/history/7/stretches/{number}\",", "")
    }

    expect previewed.body == expected
  })
}

// Checks that a dump's link sends these bytes, as the download of this version's stretch.
fn check_link(dump: Int, bytes: Str, version: Int, stretch: Int) {
  linked = anonymous().get(link_of(dump))
  expect linked.status() == 200 and linked.body == bytes
  expect linked.header("content-disposition")
    .contains("\"T1-version-{version}-stretch-{stretch}.bin\"")

  own = anonymous().get("/trucks/T1/history/{version}/stretches/{stretch}")
  expect own.body == bytes
  for name in ["etag", "content-disposition", "content-type", "accept-ranges", "cache-control"] {
    expect linked.header(name) == own.header(name)
  }
}

test "a dump's link follows its stretch as that grows" {
  with_server(() => {
    _ = register("T1", 8, 3)
    _ = upload("efghijkl")
    check_link(1, "efghijkl", version: 1, stretch: 1)
    for bytes in ["abcdefgh", "ijklmnop"] { _ = upload(bytes) }
    for dump in 1..=3 { check_link(dump, "abcdefghijklmnop", version: 3, stretch: 1) }
  })
}

test "a dump's link follows its stretch to another number" {
  with_server(() => {
    _ = register("T1", 8, 3)
    for bytes in ["abcdefgh", "efghijkl", "QRSTUVWX"] { _ = upload(bytes) }
    check_link(3, "QRSTUVWX", version: 3, stretch: 2)
    for bytes in ["UVWXYZ01", "YZ012345"] { _ = upload(bytes) }
    check_link(3, "QRSTUVWXYZ012345", version: 5, stretch: 1)
    check_link(1, "abcdefghijkl", version: 5, stretch: 2)
  })
}

test "a withdrawn dump's link is refused until the dump is restored" {
  with_server(() => {
    upload_the_four()
    expect [2, 4].map(dump => anonymous().get(link_of(dump)).body) == ["efghijkl", "fghijkle"]

    _ = rule(`"withdraw":[4]`)
    check_link(2, "abcdefghijklmnop", version: 5, stretch: 1)
    expect refusal(anonymous().get(link_of(4))) == "409 withdrawn"
    expect anonymous().get("/trucks/T1/dumps/4").body == "ijklefgh"

    _ = rule(`"restore":[4]`)
    expect [2, 4].map(dump => anonymous().get(link_of(dump)).body) == ["efghijkl", "fghijkle"]
  })
}

test "a link leaves out what the recorder hadn't written, and is the same after a restart" {
  with_server(() => {
    _ = register("T1", 8, 3)
    _ = upload("abcde...", "write_position=5&wrapped=false")
    check_link(1, "abcde", version: 1, stretch: 1)
    _ = upload("cdefghij")
    check_link(1, "abcdefghij", version: 2, stretch: 1)
    kill()
    start([])
    check_link(1, "abcdefghij", version: 2, stretch: 1)
  })
}

test "a link keeps its etag until its own stretch changes" {
  with_server(() => {
    _ = register("T1", 8, 3)
    _ = upload("abcdefgh")
    first = anonymous().get(link_of(1))
    cached = anonymous().with_header("if-none-match", first.header("etag"))
    _ = upload("QRSTUVWX")
    expect cached.get(link_of(1)).status() == 304

    _ = upload("efghijkl")
    longer = cached.get(link_of(1))
    expect longer.status() == 200 and longer.body == "abcdefghijkl"
    expect longer.header("etag") != first.header("etag")
  })
}

test "only a truck's own dumps have links, and using one makes no version" {
  with_server(() => {
    _ = register("T1", 8, 3)
    expect anonymous().get(link_of(1)).status() == 404
    _ = upload("abcdefgh")
    for path in ["T1/dumps/0", "T1/dumps/2", "T1/dumps/x", "T1/dumps/-1", "T2/dumps/1"] {
      expect anonymous().get("/trucks/{path}/stretch").status() == 404
    }

    check_link(1, "abcdefgh", version: 1, stretch: 1)
    expect logged() == ["dump 1"]
  })
}

test "a link that's used during an upload and a ruling sends one version, and names it" {
  with_server(() => {
    _ = register("T1", 8, 3)
    for bytes in ["efghijkl", "ijklmnop"] { _ = upload(bytes) }
    replies = simulate(only: [], () => tasks.map_index(3, i => match i {
      0 => upload("abcdefgh")
      1 => rule(`"withdraw":[2]`)
      else => anonymous().get(link_of(1))
    }))

    linked = replies[2]
    versions = [2, 3, 4].filter(version => linked.contains("T1-version-{version}-stretch-1.bin"))
    expect versions.size == 1
    own = anonymous().get("/trucks/T1/history/{versions[0]}/stretches/1")
    expect linked.body == own.body and linked.header("etag") == own.header("etag")
  })
}

test "a link sends any range of the stretch whose etag comes with it" {
  condition = each("if-range", "if-match")
  with_server(() => {
    _ = register("T1", 8, 3)
    for end in [14, 10, 5] { _ = upload_after(alphabet[..end]) }
    first = get_range(link_of(1), "0-3")
    expect first.status() == 206 and first.body == "abcd"

    // A new version that leaves this stretch alone doesn't interrupt its download.
    _ = upload("QRSTUVWX")
    resumed = anonymous().with_header(condition, first.header("etag"))
    for start in 0..14 {
      for last in start..14 {
        part = resumed.with_header("range", "bytes={start}-{last}").get(link_of(1))
        expect part.status() == 206 and part.body == alphabet[start..last + 1]
        expect part.header("content-range") == "bytes {start}-{last}/14"
      }
    }

    expect resumed.with_header("range", "bytes=-3").get(link_of(1)).body == "lmn"
    expect resumed.with_header("range", "bytes=14-").get(link_of(1)).status() == 416
    for range in ["14-", "-0", "99999999999999999999-"] {
      expect refusal(get_range(link_of(1), range)) == "428 etag_required"
    }
  })
}

test "a link needs no etag for a range that starts at byte 0, or that's ignored" {
  with_server(() => {
    _ = register("T1", 8, 3)
    _ = upload("abcdefgh")
    _ = upload("ijklefgh", "write_position=4")
    for (range, status) in [("-12", 206), ("-99", 206), ("0-1,4-5", 200), ("x", 200)] {
      whole = get_range(link_of(1), range)
      expect whole.status() == status and whole.body == "abcdefghijkl"
    }

    expect refusal(get_range(link_of(1), "-11")) == "428 etag_required"
  })
}

test "a download that's resumed at a link never mixes two versions" {
  with_server(() => {
    _ = register("T1", 8, 3)
    _ = upload("efghijkl")
    first = get_range(link_of(1), "0-3")
    expect first.status() == 206 and first.body == "efgh"

    // From byte 4 on, the stretch is now "efghijkl", so the two parts would have "efgh" twice.
    _ = upload("abcdefgh")
    (stale, current) = (first.header("etag"), anonymous().get(link_of(1)).header("etag"))
    for range in ["4-", "1-3", "-4"] {
      expect refusal(get_range(link_of(1), range)) == "428 etag_required"
    }

    rest = anonymous().with_header("range", "bytes=4-")
    for (name, value) in [
      ("if-match", "*"),
      ("if-match", "{stale}, {current}"),
      ("if-none-match", "{stale}"),
      ("if-unmodified-since", "Mon, 01 Mar 2027 09:00:00 GMT"),
    ] {
      expect refusal(rest.with_header(name, value).get(link_of(1))) == "428 etag_required"
    }

    expect rest.with_header("if-match", stale).get(link_of(1)).status() == 412
    for value in ["{stale}", "W/{current}", "Mon, 01 Mar 2027 09:00:00 GMT"] {
      again = rest.with_header("if-range", value).get(link_of(1))
      expect again.status() == 200 and again.body == "abcdefghijkl"
    }

    _ = rule(`"withdraw":[1]`)
    expect refusal(rest.with_header("if-range", current).get(link_of(1))) == "409 withdrawn"
  })
}

test "resuming past the end of a stretch that has shrunk needs the etag" {
  with_server(() => {
    _ = register("T1", 8, 3)
    for bytes in ["abcdefgh", "efghijkl", "ijklmnop"] { _ = upload(bytes) }
    first = get_range(link_of(1), "0-9")
    expect first.body == "abcdefghij"

    _ = rule(`"withdraw":[2]`)
    for range in ["10-", "10-20", "8-"] {
      expect refusal(get_range(link_of(1), range)) == "428 etag_required"
    }

    (stale, current) = (first.header("etag"), anonymous().get(link_of(1)).header("etag"))
    rest = anonymous().with_header("range", "bytes=10-")
    for condition in ["if-range", "if-match"] {
      expect rest.with_header(condition, current).get(link_of(1)).status() == 416
    }

    again = rest.with_header("if-range", stale).get(link_of(1))
    expect again.status() == 200 and again.body == "abcdefgh"
    expect rest.with_header("if-match", stale).get(link_of(1)).status() == 412
    anew = get_range(link_of(1), "0-20")
    expect anew.status() == 206 and anew.body == "abcdefgh"

    // These URLs' bytes never change, so they need no etag.
    for path in ["history/4/stretches/1", "dumps/1"] {
      expect rest.get("/trucks/T1/{path}").status() == 416
    }
  })
}

// Resumes a download as curl and wget do. Returns the file, if they would report it complete.
fn resume(url: Str, kept: Str, headers: [(Text, Text)]) -> Text? {
  var client = anonymous().with_header("range", "bytes={kept.size}-")
  for (name, value) in headers { client = client.with_header(name, value) }
  reply = client.get(url)
  match reply.status() {
    200 => reply.body
    206 => kept + reply.body
    416 => copy kept
    else => none
  }
}

test "a download that's resumed at a link is complete only if it's the stretch" (seed: u64) {
  var rng = random.new(seed)
  with_server(() => {
    _ = register("T1", 8, 3)
    for end in [16, 8, 12, 20, 24] { _ = upload_after(alphabet[..end]) }
    for _ in 0..6 {
      // Either end of the stretch may grow or shrink, or it may stay as it was.
      first = anonymous().get(link_of(1))
      change = ["withdraw", "restore"][rng.below(2)]
      _ = rule("\"{change}\":[{2 + rng.below(4)}]")
      (now, etag) = (anonymous().get(link_of(1)), first.header("etag"))

      for size in 1..=first.body.size {
        kept = first.body[..size]
        expect resume(link_of(1), kept, []) is none
        expect resume(link_of(1), kept, [("if-match", "*")]) is none
        expect resume(link_of(1), kept, [("if-range", etag)]) == now.body
        expect resume(link_of(1), kept, [("if-match", etag)])
          == if now.header("etag") == etag { some(now.body) } else { none }
      }
    }
  })
}
