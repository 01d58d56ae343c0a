// Which dumps are joined, and which are kept apart.
import json
import server/scenarios { anonymous }
import ./client {
  doubts, register, rule, shown, upload, upload_after, upload_the_four, with_server,
}

with scenarios

test "a dump that's uploaded with two write positions is joined to nothing" {
  with_server(() => {
    upload_the_four()
    expect shown(4) == [
      "abcdefgh gap/uncertain",
      "efghijkl uncertain/uncertain",
      "fghijkle uncertain/gap",
      "ijklmnop uncertain/gap",
    ]
    expect doubts(4) == ["1>2 conflict", "1>4 conflict", "2>3 conflict", "2>4 conflict"]
    expect shown(3) == ["abcdefghijklmnop gap/gap"]
  })
}

test "a dump that's uploaded both as wrapped and as not is joined to nothing" {
  with_server(() => {
    _ = register("T1", 8, 3)
    _ = upload("abcde...", "write_position=5")
    _ = upload("abcde...", "write_position=5&wrapped=false")
    _ = upload("cdefghij")
    expect shown(3)
      == ["...abcde gap/uncertain", "abcde recorder_start/uncertain", "cdefghij uncertain/gap"]
    expect doubts(3) == ["1>3 conflict", "2>3 conflict"]
  })
}

test "an overlap that's only filler joins nothing" {
  (min_overlap, first, second, length) =
    each((3, "abcde000", "000vwxyz", 3), (4, "abcxyxyx", "xyxyxfgh", 5))
  with_server(() => {
    _ = register("T1", 8, min_overlap)
    for bytes in [first, second] { _ = upload(bytes) }
    expect shown(2) == ["{first} gap/uncertain", "{second} uncertain/gap"].sorted()
    expect doubts(2) == ["1>2 filler"]
    listed = anonymous().get("/trucks/T1/history/2/uncertain-joins")
    expect listed.json_at("uncertain_joins.0.overlaps")
      == json.object().put("ways", 1).put("shortest", length).put("longest", length).finish()
  })
}

test "an overlap isn't filler unless all of it is a pattern that comes twice" {
  (first, second, joined) =
    each(("abcdexyx", "xyxfghij", "abcdexyxfghij"), ("abcde001", "001vwxyz", "abcde001vwxyz"))
  with_server(() => {
    _ = register("T1", 8, 3)
    for bytes in [first, second] { _ = upload(bytes) }
    expect shown(2) == ["{joined} gap/gap"]
  })
}

test "filler doesn't undo a longer overlap" {
  with_server(() => {
    _ = register("T1", 8, 3)
    for bytes in ["abcde000", "cde000fg", "000vwxyz"] { _ = upload(bytes) }
    expect shown(3) == ["000vwxyz uncertain/gap", "abcde000fg gap/gap"]
    expect doubts(3) == ["1>3 filler"]
  })
}

test "dumps with idle in the same places are told apart by the bytes between" {
  with_server(() => {
    _ = register("T1", 32, 4)
    _ = upload("ABCDEFGHIJKLab........cd......ef")
    _ = upload("ab........XY......efmnopqrstuvwx")
    _ = upload("ab........cd......efMNOPQRSTUVWX")
    expect shown(3) == [
      "ABCDEFGHIJKLab........cd......efMNOPQRSTUVWX gap/gap",
      "ab........XY......efmnopqrstuvwx gap/gap",
    ]
    expect doubts(3).is_empty()
  })
}

test "no dump is joined before one that hadn't wrapped" {
  with_server(() => {
    _ = register("T1", 8, 3)
    _ = upload("abcdefgh")
    _ = upload_after("fghXY")
    expect shown(2) == ["abcdefgh gap/gap", "fghXY recorder_start/gap"]
    expect doubts(2).is_empty()
  })
}

test "a banner that comes again doesn't make a loop through the recorder's start" {
  with_server(() => {
    _ = register("T1", 8, 3)
    _ = upload_after("BOOTa")
    for bytes in ["OTabcdef", "defgBOOT"] { _ = upload(bytes) }
    expect shown(3) == ["BOOTabcdefgBOOT recorder_start/gap"]
    expect doubts(3).is_empty()
  })
}

test "a dump that hadn't wrapped is left out if other joins would put bytes before it" {
  with_server(() => {
    _ = register("T1", 8, 3)
    for bytes in ["abcdefgh", "fghijklm"] { _ = upload(bytes) }
    _ = upload_after("efghi")
    expect shown(3) == ["abcdefghijklm gap/gap", "efghi recorder_start/uncertain"]
    expect doubts(3) == ["3>2 conflict"]
  })
}

// This follows README.md's steps for finding such a dump.
test "a sound dump that undoes other joins starts the most conflicts, and can be withdrawn" {
  with_server(() => {
    _ = register("T1", 12, 3)
    for bytes in ["cd;..efgh;..", "gh;..ijkl;..", "kl;..mnop;..", "op;..qrst;..", "st;..uvwx;.."] {
      _ = upload(bytes)
    }

    expect shown(5).size == 1
    _ = upload(";..efgh;..ij")
    expect shown(6).size == 4
    expect doubts(6).filter(join => join.ends_with("conflict"))
      == ["3>4 conflict", "3>6 conflict", "4>5 conflict", "4>6 conflict", "5>6 conflict"]
    expect rule(`"withdraw":[6]`, "T1/rulings/preview").int_at("stretches.size") == 1
  })
}
