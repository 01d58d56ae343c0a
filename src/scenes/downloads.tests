// Downloading a stretch or a dump at a URL whose bytes never change, whole or by ranges.
import random
import server/scenarios { anonymous }
import ../download { chunk_bytes }
import ../pages { page_bytes }
import ../samples { memory_after }
import ./client {
  alphabet, get_range, history, link_of, register, upload, upload_after, with_server,
}

with scenarios

// Returns `edge`, or the offset on either side of it.
fn near(edit rng: random.Rng, edge: Int) -> Int { edge - 1 + rng.below(3) }

fn check_range(url: Str, bytes: [u8], start: Int, end: Int) {
  if not (0 <= start < end <= bytes.size) { return }
  part = get_range(url, "{start}-{end - 1}")
  expect part.status() == 206
  expect part.header("content-range") == "bytes {start}-{end - 1}/{bytes.size}"
  expect part.bytes() == bytes[start..end]
}

// Downloads ranges that start at an edge, that end at it, and whose first chunk ends at it.
fn check_ranges_at(edit rng: random.Rng, url: Str, bytes: [u8], edge: Int) {
  check_range(url, bytes, near(edit rng, edge), min(near(edit rng, edge + page_bytes), bytes.size))
  check_range(url, bytes, max(edge - 2 - rng.below(100), 0), near(edit rng, edge))
  end = min(edge + 2 + rng.below(page_bytes), bytes.size)
  check_range(url, bytes, near(edit rng, edge - chunk_bytes), end)
}

test "any range of a stretch has each byte once, from before the recorder first wrapped" {
  with_server(() => {
    _ = register("T1", 8, 3)
    for end in [14, 5, 10, 13] { _ = upload_after(alphabet[..end]) }
    url = history().text_at("stretches.0.url")
    expect anonymous().get(url).body == alphabet[..14]
    for start in 0..14 {
      for last in start..14 {
        part = get_range(url, "{start}-{last}")
        expect part.status() == 206 and part.body == alphabet[start..last + 1]
        expect part.header("content-range") == "bytes {start}-{last}/14"
      }
    }

    expect get_range(url, "-3").body == "lmn" and get_range(url, "11-99").body == "lmn"
    expect get_range(url, "14-").status() == 416
    for path in ["4/stretches/0", "4/stretches/2", "5/stretches/1", "0/stretches/1"] {
      expect anonymous().get("/trucks/T1/history/{path}").status() == 404
    }
  })
}

// The recorder's size and each dump's end are within a byte of whole pages. So a join, a ring's
// seam, a page's edge and a chunk's edge fall together, or just beside each other.
test "ranges of a large stretch are right where pages, chunks, seams and joins meet" (seed: u64) {
  set_time_limit(120s)
  var rng = random.new(seed)
  size = near(edit rng, chunk_bytes + page_bytes)

  // The first dump ends at the second's seam. The last one's seam is between joins.
  ends = [
    near(edit rng, size),
    near(edit rng, size + (3 + rng.below(2)) * page_bytes),
    near(edit rng, 2 * size + (1 + rng.below(2)) * page_bytes),
  ]
  recorded = List.filled_by(ends[2], _ => u8(rng.below(256)))
  with_server(() => {
    _ = register("T1", size, 64)
    var order = copy ends
    rng.shuffle(edit order)
    for end in order {
      memory = memory_after(recorded[..end], size)
      added = upload(memory, "write_position={end % size}&wrapped={end >= size}")
      check_ranges_at(edit rng, "/trucks/T1/dumps/{added.int_at("dump")}", memory, chunk_bytes + 1)
    }

    // The first byte may have been overwritten before the first dump.
    lost = max(ends[0] - size, 0)
    (url, kept) = (history().text_at("stretches.0.url"), recorded[lost..])
    expect anonymous().get(url).bytes() == kept
    for edge in [0, ends[1] - size, ends[2] - size, ends[0], ends[1], 2 * size, ends[2]] {
      check_ranges_at(edit rng, url, kept, edge - lost)
    }

    start = rng.below(kept.size)
    check_range(url, kept, start, start + 1 + rng.below(kept.size - start))
  })
}

// A client may keep an etag across a release, so the same bytes have to keep the same one.
test "a stretch's etag comes from its dumps, and a dump's is its SHA-256" {
  with_server(() => {
    _ = register("T1", 8, 3)
    _ = upload("abcdefgh")
    _ = upload("ijklefgh", "write_position=4")
    for path in ["/trucks/T1/history/2/stretches/1", link_of(1)] {
      stretch = anonymous().get(path)
      expect stretch.body == "abcdefghijkl"
      expect stretch.header("etag")
        == `"7a9a236134013a0efd083ab7ecc7290fc857cf459efb626da3a807c7377aa9a8"`
    }

    dump = anonymous().get("/trucks/T1/dumps/2")
    expect dump.body == "ijklefgh"
    expect dump.header("content-disposition").contains(`"T1-dump-2.bin"`)
    expect dump.header("etag")
      == `"f11e269086c756d6056e8334c0932ae1f98e3d63981713bbbebaed3ed5a409f8"`
  })
}

test "a download by ranges isn't shifted by a dump that arrives meanwhile" {
  with_server(() => {
    _ = register("T1", 8, 3)
    _ = upload_after(alphabet[..12])
    url = history().text_at("stretches.0.url")
    first = get_range(url, "0-3")
    _ = upload_after(alphabet[..8])
    expect first.body + get_range(url, "4-").body == "efghijkl"

    cached = anonymous().with_header("if-none-match", first.header("etag"))
    expect cached.get(url).status() == 304
    expect cached.get(history().text_at("stretches.0.url")).body == "abcdefghijkl"
  })
}

test "a download that resumes on other bytes starts again" {
  with_server(() => {
    _ = register("T1", 8, 3)
    for bytes in ["abcdefgh", "ABCDEFGH", "fghijklm"] { _ = upload(bytes) }
    first = get_range("/trucks/T1/history/1/stretches/1", "0-3")
    resumed =
      anonymous().with_header("if-range", first.header("etag")).with_header("range", "bytes=4-")
    bodies = [1, 2].map(number => resumed.get("/trucks/T1/history/2/stretches/{number}").body)
    expect bodies.sorted().join(" ") == "ABCDEFGH efgh"
    longer = resumed.get("/trucks/T1/history/3/stretches/1")
    expect longer.status() == 200 and longer.body == "abcdefghijklm"
  })
}
