// Sends bytes that never change, whole or by a Range header.
import error
import server/http { Request }

pub const chunk_bytes = 256 << 10

// `tag` identifies the bytes. `read` returns those from one offset up to another, and is called for
// a chunk at a time, so that a slow client holds little memory and no view of the store.
pub fn send(
  edit out: http.Stream,
  request: Request,
  name: Str,
  tag: Str,
  size: Size,
  read: fn(Int, Int) -> List<u8> fails error.Error,
) {
  version = http.Version { tag: some(copy tag), size }
  wanted = request.check_preconditions(version)
  (start, end) = match wanted {
    :full => (0, size)
    :partial(first, upto) => (first, upto)
    :unsatisfiable => fail http.range_error(size)
    :not_modified | :precondition_failed => return out.send(wanted.empty_response(version))
  }

  head = http.download(name, []).header("etag", version.etag()).header("accept-ranges", "bytes")
  out.send_with(head, to => {
    if wanted is :full { to.set_length(size) } else { to.set_range(start, end, size) }
    for at in start..end by chunk_bytes { to.add(read(at, min(at + chunk_bytes, end))) }
  })
}

// For a URL whose bytes may change between requests. Fails with 428 if the request would go on with
// a download without saying which bytes that began with. A range from byte 0 begins a new one.
pub fn check_resumption(request: Request, tag: Str, size: Size) {
  version = http.Version { tag: some(copy tag), size }
  is_resumed = match request.check_preconditions(version) {
    :partial(start, _) => start > 0
    :unsatisfiable => true  // Clients take a 416 to mean that they already have every byte.
    :full | :not_modified | :precondition_failed => false
  }

  etag = version.etag()
  if not is_resumed or request.header("if-range") == etag or request.header("if-match") == etag {
    return
  }

  fail error.new(
    428,
    "these bytes can change, so send their etag as If-Range, or use the stretch's own url",
    code: "etag_required",
  )
}
