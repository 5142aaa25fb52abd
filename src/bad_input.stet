import error
import format
import url
import server/http { Request }

// A 400 about one field of a request's body or query.
pub fn bad_field(field: Str, reason: error.Sentence) -> error.Error {
  error.with_field(error.bad_request(reason), field)
}

// Words an error about a whole body as if that body had been sent as this field of another.
pub fn inside_field(field: Str, e: error.Error) -> error.Error {
  inner = error.field_of(e)
  error.with_field(e, if inner.is_empty() { field } else { "{field}.{inner}" })
}

// The library ignores input that a handler doesn't ask for, but it may be a safeguard that's
// misplaced or misspelt. So this fails with a 400 for any query parameter, and then for a body.
pub fn refuse_input(request: Request) {
  refuse_query(request)
  refuse_body(request)
}

// Does the same for a route that reads its query as a Q, whose fields are let through.
pub fn refuse_input_except<Q: http.Query>(request: Request) {
  refuse_query(request, except: parameters_of<Q>)
  refuse_body(request)
}

const parameters_of<Q: http.Query>: List<Str> = format.names_of<Q, http.InQuery>()

// Fails with a 400 that names the first query parameter that isn't in `except`.
pub fn refuse_query(request: Request, except: [Str] = []) {
  (_, query) = request.target().cut('?')
  for param in url.parse_query(query else return) {
    if not except.has(param.name) {
      fail bad_field(param.name, "isn't a parameter of this route")
    }
  }
}

// Fails with a 400 unless the body is empty. `Request.has_body` would count an empty one that's
// sent in chunks, and a GET's handler can't take an `http.Body`.
fn refuse_body(request: Request) {
  if not request.any_sent().body().is_empty() {
    fail error.bad_request("This route takes no body.")
  }
}
