// Refuses a name in a query that its route doesn't take. The library ignores such a name, and the
// request would then do something that its sender didn't ask for.
import error
import format
import url
import server/http { Request }

// The query of a route that takes no names.
pub data NoNames is http.Query {}

// Every handler takes this as its first input, where Q is the record that its query is read into.
// Inputs are read in order, so a misspelled name isn't just reported as missing. It's not a caller,
// since those are checked before the body's size.
pub type Takes<Q> {}

const names_in<Q: http.Query>: List<Str> = format.names_of<Q, http.InQuery>()

pub Takes<Q: http.Query> is http.Input {
  source = :request

  fn read(request: Request, _name: Str) -> Takes<Q> {
    for param in url.parse_query(request.target().cut('?').1 else "") {
      if not names_in<Q>.has(param.name) {
        fail unknown_name(param.name, "this route doesn't take this name")
      }
    }

    Takes {}
  }
}

// The refusal of a name, in a query or in a body.
pub fn unknown_name(name: Str, take reason: error.Sentence) -> error.Error {
  error.with_field(error.bad_request(reason, code: "unknown_name"), name)
}
