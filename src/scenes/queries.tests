// Refusing a name in a query that its route doesn't take.
import random
import server/scenarios { anonymous, fill_in_path, served_routes }
import ./client { check_unknown_name, log, logged, refusal, register, rule, upload, with_server }

with scenarios

// One of an upload's two names, with a byte left out, changed or added.
fn misspelled(edit rng: random.Rng) -> Text {
  name = ["write_position", "wrapped"][rng.below(2)]
  (at, stray) = (rng.below(name.size), ["X", "-", " ", "é", "&", "=", "%", "[]"][rng.below(8)])
  name[..at] + [copy name[at + 1..], stray + name[at + 1..], stray + name[at..]][rng.below(3)]
}

test "an upload with a misspelled name is refused, and stores nothing" {
  with_server(() => {
    _ = register("T1", 8, 3)
    for name in ["wraped", "Wrapped"] {
      check_unknown_name(upload("abcde...", "write_position=5&{name}=false"), name)
    }

    expect anonymous().get("/trucks/T1/dumps").int_at("dumps.size") == 0
    added = upload("abcde...", "write_position=5&wrapped=false")
    expect added.status() == 201 and added.int_at("dump") == 1
  })
}

test "an upload is stored only if every name in its query was understood" (seed: u64) {
  var rng = random.new(seed)
  with_server(() => {
    _ = register("T1", 8, 3)
    for _ in 0..20 {
      // The known names may be missing, or have bad values.
      var parts = ["write_position=5", "wrapped=false", "wrapped=maybe"].map(part => "{part}")
      parts.retain(_ => rng.below(2) == 0)
      name = misspelled(edit rng)
      parts.push(name.percent_encode() + ["=false", "=5", "=", ""][rng.below(4)])
      rng.shuffle(edit parts)
      check_unknown_name(upload("abcde...", parts.join("&")), name)
    }

    expect anonymous().get("/trucks/T1/dumps").int_at("dumps.size") == 0

    // A name that's only written another way is accepted, and isn't ignored.
    added = upload("abcde...", "&wr%61pped=false&&write%5Fposition=5&")
    expect added.status() == 201 and added.json_at("wrapped") == "false"
  })
}

test "a ruling or a truck with a name in its query is refused, and stores nothing" {
  with_server(() => {
    _ = register("T1", 8, 3)
    for bytes in ["abcdefgh", "efghijkl"] { _ = upload(bytes) }
    check_unknown_name(rule(`"withdraw":[1]`, "T1/rulings?preview=true"), "preview")
    for route in ["rulings", "rulings/preview"] {
      check_unknown_name(rule(`"withdraw":[1]`, "T1/{route}?if_version=1"), "if_version")
    }

    expect logged() == ["dump 1", "dump 2"]
    made = rule(`"withdraw":[1]`, "T1/rulings?")
    expect made.status() == 201 and made.int_at("version") == 3

    added = anonymous().post("/trucks?min_overlap=3", `{"name":"U","recorder_bytes":800}`)
    check_unknown_name(added, "min_overlap")
    expect anonymous().get("/trucks/U/dumps").status() == 404
  })
}

test "a read with a name that its route doesn't take is refused" {
  with_server(() => {
    _ = register("T1", 8, 3)
    _ = upload("abcdefgh")
    for (path, name) in [
      ("T1/history?version=1", "version"),
      ("T1/dumps/1/stretch?version=1", "version"),
      ("T1/history/1/uncertain-joins?limit=5&strech=1&x=2", "strech"),
      ("T1/dumps?withdrawn=true", "withdrawn"),
      ("T2/dumps?withdrawn=true", "withdrawn"),
    ] {
      check_unknown_name(anonymous().get("/trucks/{path}"), name)
    }

    for path in ["/trucks/T1/history/1/uncertain-joins?stretch=1&skip=0&limit=5", "/healthz?x=1"] {
      expect anonymous().get(path).status() == 200
    }
  })
}

// The routes come from the server, so one that's added later is tried too.
test "every route refuses each name that it doesn't take, and changes nothing" (seed: u64) {
  var rng = random.new(seed)
  with_server(() => {
    _ = register("T1", 8, 3)
    _ = upload("abcdefgh")
    before = (anonymous().get("/trucks").body, log().body)
    for (method, pattern) in served_routes() {
      if pattern == "/healthz" { continue }
      (taken, body): (List<Text>, Text) = match "{method} {pattern}"[..] {
        "POST /trucks" => ([], `{"name":"U","recorder_bytes":800}`)
        "POST /trucks/:truck/dumps" => (["write_position", "wrapped"], "efghijkl")
        "GET /trucks/:truck/history/:version/uncertain-joins" => (["stretch", "skip", "limit"], "")
        else => ([], if method == "GET" { "" } else { `{"withdraw":[1],"reason":"typo"}` })
      }

      // Other routes' names, and those of paths and bodies, are the likeliest mistakes.
      var unknown: List<Text> = [
        "write_position",
        "wrapped",
        "stretch",
        "skip",
        "limit",
        "truck",
        "version",
        "if_version",
        "min_overlap",
        misspelled(edit rng),
      ]
      unknown.retain(name => not taken.has(name))
      for name in unknown {
        var names = taken.filter(_ => rng.below(2) == 0) + [name]
        rng.shuffle(edit names)
        query = names.map(each => each.percent_encode() + ["=1", "=x", "=", ""][rng.below(4)])
        [path] = fill_in_path(pattern.replace(":truck", ["T1", "T2"][rng.below(2)]), ["1"])
          else panic("one value gives one path")
        sent = if rng.below(4) == 0 { "" } else { body[..] }
        check_unknown_name(anonymous().call(method, "{path}?{query.join("&")}&later=1", sent), name)
      }
    }

    expect (anonymous().get("/trucks").body, log().body) == before
  })
}

test "a method or a path that no route has is refused before its query is looked at" {
  with_server(() => {
    _ = register("T1", 8, 3)
    _ = upload("abcdefgh")
    expect anonymous().delete("/trucks/T1/dumps/1?x=1").status() == 405
    expect refusal(anonymous().get("/trucks/T1/nothing?x=1")) == "404 no_route"
  })
}

test "a body that's too large is refused before its query is looked at" {
  with_server(() => {
    body = List.filled((1 << 20) + 1, u8(' '))
    expect anonymous().call_with_bytes("POST", "/trucks/T1/rulings?x=1", body).status() == 413
  })
}
