// Withdrawing and restoring dumps, previewing that, and the log of versions.
import tasks
import server/scenarios { Reply, anonymous, power_loss, start }
import ./client {
  check_unknown_name, doubts, get_range, history, history_at, log, logged, refusal, register, rule,
  shown, upload, upload_the_four, with_server,
}

with scenarios

// A dump's number, its version and whether it's withdrawn.
fn standing(reply: Reply, at: Str = "") -> Text {
  "{reply.int_at("{at}dump")} {reply.int_at("{at}version")} {reply.json_at("{at}withdrawn")}"
}

test "withdrawing a mistyped dump mends the history, and leaves what came before" {
  with_server(() => {
    upload_the_four()
    (before, stretches, joins) = (history(), shown(4), doubts(4))
    made = rule(`"withdraw":[4]`)
    expect made.status() == 201 and made.int_at("version") == 5
    expect made.text_at("kind") == "ruling" and made.text_at("reason") == "typo"
    expect made.json_at("withdraw") == "[4]" and made.json_at("restore") == "[]"

    expect shown(5) == ["abcdefghijklmnop gap/gap"] and doubts(5).is_empty()
    expect history().int_at("version") == 5 and history().json_at("withdrawn") == "[4]"
    expect history_at(4).body == before.body and before.json_at("withdrawn") == "[]"
    expect shown(4) == stretches and doubts(4) == joins
    expect anonymous().get("/trucks/T1/dumps/4").body == "ijklefgh"
  })
}

test "withdrawing the sound dump leaves a wrong join, which one ruling puts right" {
  with_server(() => {
    upload_the_four()
    _ = rule(`"withdraw":[2]`)
    expect shown(5) == ["abcdefghijkle gap/gap", "ijklmnop gap/gap"]
    url = history().text_at("stretches.0.url")
    first = get_range(url, "8-12")

    expect rule(`"withdraw":[4],"restore":[2]`).status() == 201
    expect shown(6) == ["abcdefghijklmnop gap/gap"] and history_at(6).json_at("withdrawn") == "[4]"
    expect history_at(5).json_at("withdrawn") == "[2]"
    again = get_range(url, "8-12")
    expect again.body == "ijkle" and again.header("etag") == first.header("etag")
  })
}

test "a restored dump is joined to one that arrived while it was withdrawn" {
  with_server(() => {
    _ = register("T1", 8, 3)
    for bytes in ["abcdefgh", "efghijkl"] { _ = upload(bytes) }
    _ = rule(`"withdraw":[2]`)
    _ = upload("ijklmnop")
    expect shown(4) == ["abcdefgh gap/gap", "ijklmnop gap/gap"] and doubts(4).is_empty()

    _ = rule(`"restore":[2]`)
    expect shown(5) == ["abcdefghijklmnop gap/gap"]
    expect history().json_at("stretches.0.dumps")
      == `[{"dump":1,"start":0,"end":8},{"dump":2,"start":4,"end":12},{"dump":3,"start":8,"end":16}]`
  })
}

test "a withdrawn dump doesn't dispute its twin, and every dump can be withdrawn" {
  with_server(() => {
    _ = register("T1", 8, 3)
    _ = upload("abcde...", "write_position=5")
    _ = upload("abcde...", "write_position=5&wrapped=false")
    _ = upload("cdefghij")
    _ = rule(`"withdraw":[1]`)
    expect shown(4) == ["abcdefghij recorder_start/gap"]

    expect rule(`"withdraw":[3,2]`).json_at("withdraw") == "[2,3]"
    expect shown(5).is_empty() and doubts(5).is_empty()
    expect history_at(5).json_at("withdrawn") == "[1,2,3]"
    expect anonymous().get("/trucks/T1/history/5/stretches/1").status() == 404
    expect rule(`"restore":[3,1,2]`).json_at("restore") == "[1,2,3]"
    expect shown(6) == shown(3) and doubts(6) == doubts(3)
  })
}

test "filler doesn't hold a stretch together once the dump that bridged it is withdrawn" {
  with_server(() => {
    _ = register("T1", 8, 3)
    for bytes in ["abcde000", "de000vwx", "000vwxyz"] { _ = upload(bytes) }
    expect shown(3) == ["abcde000vwxyz gap/gap"]
    _ = rule(`"withdraw":[2]`)
    expect shown(4) == ["000vwxyz uncertain/gap", "abcde000 gap/uncertain"]
    expect doubts(4) == ["1>3 filler"]
  })
}

test "a withdrawn dump that's sent again stays withdrawn, and the next dump takes the next number" {
  with_server(() => {
    upload_the_four()
    _ = rule(`"withdraw":[4]`)
    again = upload("ijklefgh", "write_position=5")
    expect again.status() == 200 and standing(again) == "4 4 true"

    added = upload("mnopqrst")
    expect added.status() == 201 and standing(added) == "5 6 false"
    expect upload("mnopqrst").body == added.body
    expect shown(6) == ["abcdefghijklmnopqrst gap/gap"] and history_at(7).status() == 404

    _ = rule(`"withdraw":[1],"restore":[4]`)
    listed = anonymous().get("/trucks/T1/dumps")
    expect List.filled_by(5, i => standing(listed, "dumps.{i}."))
      == ["1 1 true", "2 2 false", "3 3 false", "4 4 false", "5 6 false"]
  })
}

test "a preview shows the history that a ruling would give, and stores nothing" {
  with_server(() => {
    _ = register("T1", 8, 3)
    for bytes in ["abcdefgh", "efghijkl", "efghiXkl", "ijklmnop"] { _ = upload(bytes) }
    wrong = rule(`"withdraw":[2]`, "T1/rulings/preview")
    expect wrong.status() == 200 and wrong.int_at("based_on") == 4
    expect wrong.json_at("withdrawn") == "[2]" and wrong.int_at("stretches.size") == 2
    expect wrong.int_at("stretches.0.size") == 12 and wrong.int_at("stretches.1.size") == 8
    right = rule(`"withdraw":[3]`, "T1/rulings/preview")
    expect right.int_at("stretches.size") == 1 and right.int_at("stretches.0.size") == 16
    expect history().int_at("version") == 4 and history().int_at("stretches.size") == 3

    _ = upload("mnopqrst")
    expect refusal(rule(`"withdraw":[3],"if_version":4`)) == "409 stale_version"
    expect rule(`"withdraw":[3],"if_version":5`).status() == 201
    expect shown(6) == ["abcdefghijklmnopqrst gap/gap"]

    // It differs from the version that follows only in `based_on`, `version` and the URLs.
    previewed = rule(`"withdraw":[5],"restore":[3]`, "T1/rulings/preview")
    _ = rule(`"withdraw":[5],"restore":[3]`)
    var expected = history().body.replace(`"version":7`, `"based_on":6`)
    for number in 1..=3 {
      expected = expected.replace("\"url\":\"/trucks/T1/history/7/stretches/{number}\",", "")
    }

    expect previewed.body == expected
  })
}

test "a ruling or a preview gets the first refusal that applies, and changes nothing" {
  route = each("rulings", "rulings/preview")
  (path, elsewhere) = ("T1/{route}", "T2/{route}")
  with_server(() => {
    upload_the_four()
    _ = rule(`"withdraw":[4]`)
    for (fields, expected) in [
      (`"withdraw":[2,4]`, "409 no_change"),
      (`"restore":[1]`, "409 no_change"),
      (`"withdraw":[4,5]`, "400 unknown_dump"),
      (`"withdraw":[0]`, "400 unknown_dump"),
      (`"withdraw":[4],"restore":[-1]`, "400 unknown_dump"),
      (`"withdraw":[5],"if_version":4`, "409 stale_version"),
      (`"withdraw":[2],"if_version":6`, "409 stale_version"),
    ] {
      expect refusal(rule(fields, path)) == expected
      expect rule(fields, elsewhere).status() == 404
    }

    // A bad body is refused whether or not there's such a truck.
    for to in [path, elsewhere] {
      for fields in [
        `"withdraw":[2,2]`,
        `"withdraw":[4],"restore":[4]`,
        `"restore":[9,1,9],"if_version":4`,
        `"withdraw":[]`,
        `"withdraw":2`,
        `"withdraw":["2"]`,
        `"withdraw":[2.5]`,
        `"withdraw":[2],"restore":null`,
        `"withdraw":[2],"if_version":"5"`,
        `"withdraw":[2],"withdraw":[3]`,
        `"withdraw":[99999999999999999999]`,
      ] {
        expect refusal(rule(fields, to)) == "400 bad_request"
      }

      for body in ["", "[]", `{"withdraw":[2]`, `{"withdraw":[2]}`, `{"reason":"typo"}`] {
        expect refusal(anonymous().post("/trucks/{to}", body)) == "400 bad_request"
      }

      for reason in ["", "x".repeat(201), "é".repeat(101)] {
        body = "\{\"withdraw\":[2],\"reason\":\"{reason}\"}"
        expect refusal(anonymous().post("/trucks/{to}", body)) == "400 bad_request"
      }

      for body in [
        `{"withdraw":[2],"restor":[4],"reason":"typo"}`,
        `{"restor":[4]}`,
        `{"reason":"","withdraw":"x","restor":null}`,
      ] {
        check_unknown_name(anonymous().post("/trucks/{to}", body), "restor")
      }
    }

    expect history().int_at("version") == 5 and history().json_at("withdrawn") == "[4]"
  })
}

test "a ruling that's sent twice is recorded once, even under one idempotency key" {
  with_server(() => {
    upload_the_four()
    client = anonymous().with_header("idempotency-key", "6f1c0e52-the-same-key")
    body = "\{\"withdraw\":[4],\"if_version\":null,\"reason\":\"{"é".repeat(100)}\"}"
    expect client.post("/trucks/T1/rulings", body).status() == 201
    expect refusal(client.post("/trucks/T1/rulings", body)) == "409 no_change"
  })
}

test "the log has what made each version, and all of them read the same after a power failure" {
  with_server(() => {
    expect log().status() == 404
    _ = register("T10", 8, 3)
    upload_the_four()
    made = rule(`"withdraw":[4]`)
    first_five = log().json_at("versions").trim_suffix("]")
    _ = upload("ijklefgh", "write_position=5")
    added = upload("mnopqrst")
    expect logged() == ["dump 1", "dump 2", "dump 3", "dump 4", "withdraw [4] restore []", "dump 5"]
    expect log().json_at("versions").starts_with(first_five)
    expect log().json_at("versions.4") == made.body
    expect log().text_at("versions.5.at") == added.text_at("received_at")
    expect anonymous().get("/trucks/T10/versions").body == `{"versions":[]}`

    before = (log().body, List.filled_by(7, v => (history_at(v).body, shown(v), doubts(v))))
    power_loss()
    start([])
    expect (log().body, List.filled_by(7, v => (history_at(v).body, shown(v), doubts(v)))) == before
  })
}

test "of two rulings that are based on one version, just one is made" {
  with_server(() => {
    upload_the_four()
    replies = simulate(only: [], () => {
      tasks.map_index(2, i => rule("\"withdraw\":[{[2, 4][i]}],\"if_version\":4"))
    })

    expect replies.filter(reply => reply.status() != 201).map(refusal) == ["409 stale_version"]
    expect history().int_at("version") == 5 and logged().size == 5
  })
}

test "uploads and rulings that come at the same time each get a version of their own" {
  with_server(() => {
    upload_the_four()
    replies = simulate(only: [], () => tasks.map_index(4, i => match i {
      0 => upload("mnopqrst")
      1 => rule(`"withdraw":[4]`)
      2 => upload("qrstuvwx")
      else => rule(`"withdraw":[1]`)
    }))

    expect replies.map(reply => reply.int_at("version")).sorted() == [5, 6, 7, 8]
    for i, reply in replies {
      at = "versions.{reply.int_at("version") - 1}"
      if i % 2 == 0 {
        expect log().int_at("{at}.dump") == reply.int_at("dump")
      } else {
        expect log().json_at(at) == reply.body
      }
    }

    expect shown(8) == ["efghijklmnopqrstuvwx gap/gap"]
  })
}

test "whatever fails, an acknowledged ruling is kept, and a retry leaves it whole and once" {
  with_server(() => {
    upload_the_four()
    _ = rule(`"withdraw":[2]`)
    first_try = simulate(() => rule(`"withdraw":[4],"restore":[2]`))
    retry = rule(`"withdraw":[4],"restore":[2]`)
    if first_try.end is :status(201) { expect refusal(retry) == "409 no_change" }
    expect logged()[4..] == ["withdraw [2] restore []", "withdraw [4] restore [2]"]
    expect shown(6) == ["abcdefghijklmnop gap/gap"]
  })
}
