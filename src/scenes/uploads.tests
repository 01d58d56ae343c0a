// Uploading dumps: which are refused, which are repeats, and that none is lost.
import tasks
import server/scenarios { anonymous, power_loss, start }
import ./client {
  alphabet, get_range, history, refusal, register, upload, upload_after, with_server,
}

with scenarios

test "a dump comes back exactly as it arrived, even after a power failure" {
  with_server(() => {
    bytes = List.filled_by(300_000, i => u8(i * 7 % 256) ^ u8(i / 2000))
    _ = register("T1", bytes.size, 64)
    added = upload(bytes, "write_position=123")
    expect added.status() == 201 and added.int_at("dump") == 1
    power_loss()
    start([])

    expect anonymous().get("/trucks/T1/dumps").json_at("dumps.0") == added.body
    expect anonymous().get("/trucks/T1/dumps/1").bytes() == bytes
    part = get_range("/trucks/T1/dumps/1", "65530-65540")
    expect part.status() == 206 and part.bytes() == bytes[65_530..65_541]
    expect get_range("/trucks/T1/dumps/1", "300000-").status() == 416
  })
}

test "a dump that's sent again is kept once" {
  with_server(() => {
    _ = register("T1", 3, 2)
    first = upload("abc")
    expect first.text_at("sha256")
      == "ba7816bf8f01cfea414140de5dae2223b00361a396177a9cb410ff61f20015ad"
    again = upload("abc")
    expect again.status() == 200 and again.body == first.body

    // With another position, or as a recorder that hasn't wrapped, the bytes mean something else.
    expect upload("abc", "write_position=1").int_at("dump") == 2
    expect upload("abc", "write_position=1&wrapped=false").int_at("dump") == 3
  })
}

test "two dumps that are sent under one idempotency key are both stored" {
  with_server(() => {
    _ = register("T1", 8, 3)
    client = anonymous().with_header("idempotency-key", "6f1c0e52-the-same-key")
    for index, bytes in ["abcdefgh", "efghijkl"] {
      added = client.call_with_bytes("POST", "/trucks/T1/dumps?write_position=0", bytes)
      expect added.status() == 201 and added.int_at("dump") == index + 1
    }
  })
}

test "a dump must be whole, and have a write position inside it" {
  with_server(() => {
    expect upload("abcdefgh").status() == 404
    _ = register("T1", 8, 3)
    for bytes in ["", "abcdefg", "abcdefghi"] {
      expect upload(bytes).text_at("error") == "wrong_size"
    }

    for query in [
      "", "write_position=", "write_position=x", "write_position=-1", "write_position=8",
      "write_position=0&wrapped=false", "write_position=1&wrapped=maybe",
    ] {
      expect upload("abcdefgh", query).status() == 400
    }

    expect anonymous().get("/trucks/T1/dumps").int_at("dumps.size") == 0
    for path in ["/trucks/T2/dumps", "/trucks/T1/dumps/1", "/trucks/T1/dumps/-1"] {
      expect anonymous().get(path).status() == 404
    }
  })
}

test "an upload gets the first refusal that applies" {
  with_server(() => {
    _ = register("T1", 8, 3)
    expect refusal(upload("abc", "", truck: "T2")) == "400 bad_request"
    expect upload("abc", "write_position=9", truck: "T2").status() == 404
    expect refusal(upload("abc", "write_position=9")) == "400 wrong_size"
    expect refusal(upload("abcdefgh", "write_position=9")) == "400 bad_position"
    expect refusal(upload("abcdefgh", "write_position=0&wrapped=false")) == "400 empty_dump"
  })
}

test "dumps that arrive at the same time are compared with each other" {
  with_server(() => {
    _ = register("T1", 8, 3)
    ends = [8, 13, 18, 13]
    statuses =
      simulate(only: [], () => tasks.map_index(4, i => upload_after(alphabet[..ends[i]]).status()))
    expect statuses.sorted() == [200, 201, 201, 201]
    expect history().int_at("version") == 3 and history().int_at("stretches.0.size") == 18
  })
}

test "whatever fails, an accepted dump is kept, and a retry leaves one whole copy" {
  with_server(() => {
    _ = register("T1", 8, 3)
    _ = upload_after(alphabet[..8])
    first_try = simulate(() => upload_after(alphabet[..13]))
    retry = upload_after(alphabet[..13])
    if first_try.end is :status(201) { expect retry.status() == 200 }
    expect retry.int_at("dump") == 2
    expect anonymous().get("/trucks/T1/dumps/2").body == "ijklmfgh"
    expect history().int_at("version") == 2 and history().int_at("stretches.0.size") == 13
  })
}
