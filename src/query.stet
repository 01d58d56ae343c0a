// Refuses a name in a query that its route doesn't take. The library ignores such a name, and the
// request would then do something that its sender didn't ask for.
import error
import url
import server/http { Request }

pub trait Names { const names: List<Str> }

pub type NoNames {}
pub NoNames is Names { names = [] }

// Every handler takes this as its first input. Inputs are read in order, so a misspelled name isn't
// just reported as missing. It's not a caller, since those are checked before the body's size.
pub type Takes<N> {}

pub Takes<N: Names> is http.Input {
  source = :request

  fn read(request: Request, _name: Str) -> Takes<N> {
    for param in url.parse_query(request.target().cut('?').1 else "") {
      if not N.names.has(param.name) {
        refusal = error.bad_request("this route doesn't take this name", code: "unknown_name")
        fail error.with_field(refusal, param.name)
      }
    }

    Takes {}
  }
}
