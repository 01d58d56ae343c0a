// Downloading at a dump's link, which follows the dump's stretch from one version to the next.
import random
import tasks
import server/scenarios { anonymous, kill, start }
import ./client {
  alphabet, get_range, link_of, logged, refusal, register, rule, upload, upload_after,
  upload_the_four, with_server,
}

with scenarios

// Checks that a dump's link sends these bytes, as the download of this version's stretch.
fn check_link(dump: Int, bytes: Str, version: Int, stretch: Int) {
  linked = anonymous().get(link_of(dump))
  expect linked.status() == 200 and linked.body == bytes
  expect linked.header("content-disposition")
    .contains("\"T1-version-{version}-stretch-{stretch}.bin\"")

  own = anonymous().get("/trucks/T1/history/{version}/stretches/{stretch}")
  expect own.body == bytes
  for name in ["etag", "content-disposition", "content-type", "accept-ranges", "cache-control"] {
    expect linked.header(name) == own.header(name)
  }
}

// Resumes a download as curl and wget do. Returns the file, if they would report it complete.
fn resume(url: Str, kept: Str, headers: [(Text, Text)]) -> Text? {
  var client = anonymous().with_header("range", "bytes={kept.size}-")
  for (name, value) in headers { client = client.with_header(name, value) }
  reply = client.get(url)
  match reply.status() {
    200 => reply.body
    206 => kept + reply.body
    416 => copy kept
    else => none
  }
}

test "a dump's link follows its stretch as that grows" {
  with_server(() => {
    _ = register("T1", 8, 3)
    _ = upload("efghijkl")
    check_link(1, "efghijkl", version: 1, stretch: 1)
    for bytes in ["abcdefgh", "ijklmnop"] { _ = upload(bytes) }
    for dump in 1..=3 { check_link(dump, "abcdefghijklmnop", version: 3, stretch: 1) }
  })
}

test "a dump's link follows its stretch to another number" {
  with_server(() => {
    _ = register("T1", 8, 3)
    for bytes in ["abcdefgh", "efghijkl", "QRSTUVWX"] { _ = upload(bytes) }
    check_link(3, "QRSTUVWX", version: 3, stretch: 2)
    for bytes in ["UVWXYZ01", "YZ012345"] { _ = upload(bytes) }
    check_link(3, "QRSTUVWXYZ012345", version: 5, stretch: 1)
    check_link(1, "abcdefghijkl", version: 5, stretch: 2)
  })
}

test "a withdrawn dump's link is refused until the dump is restored" {
  with_server(() => {
    upload_the_four()
    expect [2, 4].map(dump => anonymous().get(link_of(dump)).body) == ["efghijkl", "fghijkle"]

    _ = rule(`"withdraw":[4]`)
    check_link(2, "abcdefghijklmnop", version: 5, stretch: 1)
    expect refusal(anonymous().get(link_of(4))) == "409 withdrawn"
    expect anonymous().get("/trucks/T1/dumps/4").body == "ijklefgh"

    _ = rule(`"restore":[4]`)
    expect [2, 4].map(dump => anonymous().get(link_of(dump)).body) == ["efghijkl", "fghijkle"]
  })
}

test "a link leaves out what the recorder hadn't written, and is the same after a restart" {
  with_server(() => {
    _ = register("T1", 8, 3)
    _ = upload("abcde...", "write_position=5&wrapped=false")
    check_link(1, "abcde", version: 1, stretch: 1)
    _ = upload("cdefghij")
    check_link(1, "abcdefghij", version: 2, stretch: 1)
    kill()
    start([])
    check_link(1, "abcdefghij", version: 2, stretch: 1)
  })
}

test "a link keeps its etag until its own stretch changes" {
  with_server(() => {
    _ = register("T1", 8, 3)
    _ = upload("abcdefgh")
    first = anonymous().get(link_of(1))
    cached = anonymous().with_header("if-none-match", first.header("etag"))
    _ = upload("QRSTUVWX")
    expect cached.get(link_of(1)).status() == 304

    _ = upload("efghijkl")
    longer = cached.get(link_of(1))
    expect longer.status() == 200 and longer.body == "abcdefghijkl"
    expect longer.header("etag") != first.header("etag")
  })
}

test "only a truck's own dumps have links, and using one makes no version" {
  with_server(() => {
    _ = register("T1", 8, 3)
    expect anonymous().get(link_of(1)).status() == 404
    _ = upload("abcdefgh")
    for path in ["T1/dumps/0", "T1/dumps/2", "T1/dumps/x", "T1/dumps/-1", "T2/dumps/1"] {
      expect anonymous().get("/trucks/{path}/stretch").status() == 404
    }

    check_link(1, "abcdefgh", version: 1, stretch: 1)
    expect logged() == ["dump 1"]
  })
}

test "a link that's used during an upload and a ruling sends one version, and names it" {
  with_server(() => {
    _ = register("T1", 8, 3)
    for bytes in ["efghijkl", "ijklmnop"] { _ = upload(bytes) }
    replies = simulate(only: [], () => tasks.map_index(3, i => match i {
      0 => upload("abcdefgh")
      1 => rule(`"withdraw":[2]`)
      else => anonymous().get(link_of(1))
    }))

    linked = replies[2]
    versions = [2, 3, 4].filter(version => linked.contains("T1-version-{version}-stretch-1.bin"))
    expect versions.size == 1
    own = anonymous().get("/trucks/T1/history/{versions[0]}/stretches/1")
    expect linked.body == own.body and linked.header("etag") == own.header("etag")
  })
}

test "a link sends any range of the stretch whose etag comes with it" {
  condition = each("if-range", "if-match")
  with_server(() => {
    _ = register("T1", 8, 3)
    for end in [14, 10, 5] { _ = upload_after(alphabet[..end]) }
    first = get_range(link_of(1), "0-3")
    expect first.status() == 206 and first.body == "abcd"

    // A new version that leaves this stretch alone doesn't interrupt its download.
    _ = upload("QRSTUVWX")
    resumed = anonymous().with_header(condition, first.header("etag"))
    for start in 0..14 {
      for last in start..14 {
        part = resumed.with_header("range", "bytes={start}-{last}").get(link_of(1))
        expect part.status() == 206 and part.body == alphabet[start..last + 1]
        expect part.header("content-range") == "bytes {start}-{last}/14"
      }
    }

    expect resumed.with_header("range", "bytes=-3").get(link_of(1)).body == "lmn"
    expect resumed.with_header("range", "bytes=14-").get(link_of(1)).status() == 416
    for range in ["14-", "-0", "99999999999999999999-"] {
      expect refusal(get_range(link_of(1), range)) == "428 etag_required"
    }
  })
}

test "a link needs no etag for a range that starts at byte 0, or that's ignored" {
  with_server(() => {
    _ = register("T1", 8, 3)
    _ = upload("abcdefgh")
    _ = upload("ijklefgh", "write_position=4")
    for (range, status) in [("-12", 206), ("-99", 206), ("0-1,4-5", 200), ("x", 200)] {
      whole = get_range(link_of(1), range)
      expect whole.status() == status and whole.body == "abcdefghijkl"
    }

    expect refusal(get_range(link_of(1), "-11")) == "428 etag_required"
  })
}

test "a download that's resumed at a link never mixes two versions" {
  with_server(() => {
    _ = register("T1", 8, 3)
    _ = upload("efghijkl")
    first = get_range(link_of(1), "0-3")
    expect first.status() == 206 and first.body == "efgh"

    // From byte 4 on, the stretch is now "efghijkl", so the two parts would have "efgh" twice.
    _ = upload("abcdefgh")
    (stale, current) = (first.header("etag"), anonymous().get(link_of(1)).header("etag"))
    for range in ["4-", "1-3", "-4"] {
      expect refusal(get_range(link_of(1), range)) == "428 etag_required"
    }

    rest = anonymous().with_header("range", "bytes=4-")
    for (name, value) in [
      ("if-match", "*"),
      ("if-match", "{stale}, {current}"),
      ("if-none-match", "{stale}"),
      ("if-unmodified-since", "Mon, 01 Mar 2027 09:00:00 GMT"),
    ] {
      expect refusal(rest.with_header(name, value).get(link_of(1))) == "428 etag_required"
    }

    expect rest.with_header("if-match", stale).get(link_of(1)).status() == 412
    for value in ["{stale}", "W/{current}", "Mon, 01 Mar 2027 09:00:00 GMT"] {
      again = rest.with_header("if-range", value).get(link_of(1))
      expect again.status() == 200 and again.body == "abcdefghijkl"
    }

    _ = rule(`"withdraw":[1]`)
    expect refusal(rest.with_header("if-range", current).get(link_of(1))) == "409 withdrawn"
  })
}

test "resuming past the end of a stretch that has shrunk needs the etag" {
  with_server(() => {
    _ = register("T1", 8, 3)
    for bytes in ["abcdefgh", "efghijkl", "ijklmnop"] { _ = upload(bytes) }
    first = get_range(link_of(1), "0-9")
    expect first.body == "abcdefghij"

    _ = rule(`"withdraw":[2]`)
    for range in ["10-", "10-20", "8-"] {
      expect refusal(get_range(link_of(1), range)) == "428 etag_required"
    }

    (stale, current) = (first.header("etag"), anonymous().get(link_of(1)).header("etag"))
    rest = anonymous().with_header("range", "bytes=10-")
    for condition in ["if-range", "if-match"] {
      expect rest.with_header(condition, current).get(link_of(1)).status() == 416
    }

    again = rest.with_header("if-range", stale).get(link_of(1))
    expect again.status() == 200 and again.body == "abcdefgh"
    expect rest.with_header("if-match", stale).get(link_of(1)).status() == 412
    anew = get_range(link_of(1), "0-20")
    expect anew.status() == 206 and anew.body == "abcdefgh"

    // These URLs' bytes never change, so they need no etag.
    for path in ["history/4/stretches/1", "dumps/1"] {
      expect rest.get("/trucks/T1/{path}").status() == 416
    }
  })
}

test "a download that's resumed at a link is complete only if it's the stretch" (seed: u64) {
  var rng = random.new(seed)
  with_server(() => {
    _ = register("T1", 8, 3)
    for end in [16, 8, 12, 20, 24] { _ = upload_after(alphabet[..end]) }
    for _ in 0..6 {
      // Either end of the stretch may grow or shrink, or it may stay as it was.
      first = anonymous().get(link_of(1))
      change = ["withdraw", "restore"][rng.below(2)]
      _ = rule("\"{change}\":[{2 + rng.below(4)}]")
      (now, etag) = (anonymous().get(link_of(1)), first.header("etag"))

      for size in 1..=first.body.size {
        kept = first.body[..size]
        expect resume(link_of(1), kept, []) is none
        expect resume(link_of(1), kept, [("if-match", "*")]) is none
        expect resume(link_of(1), kept, [("if-range", etag)]) == now.body
        expect resume(link_of(1), kept, [("if-match", etag)])
          == if now.header("etag") == etag { some(now.body) } else { none }
      }
    }
  })
}
