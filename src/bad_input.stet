import error
import url
import server/http { Request }

// A 400 about one field of a request's body or query.
pub fn bad_field(field: Str, reason: error.Sentence) -> error.Error {
  error.with_field(error.bad_request(reason), field)
}

// Words an error about a whole body as if that body had been sent as this field of another.
pub fn inside_field(field: Str, e: error.Error) -> error.Error {
  inner = error.field_of(e)
  error.with_field(e, if inner.is_empty() { field } else { "{field}.{inner}" })
}

// The library ignores a query parameter that a handler doesn't ask for, but it may be a safeguard
// that's misplaced or misspelt. So this fails with a 400 for any that isn't in `except`.
pub fn refuse_query(request: Request, except: [Str] = []) {
  (_, query) = request.target().cut('?')
  for param in url.parse_query(query else return) {
    if not except.has(param.name) {
      fail bad_field(param.name, "isn't a parameter of this route")
    }
  }
}

// Fails with a 400 unless the body is empty. `Request.has_body` would count an empty one that's
// sent in chunks, and a GET's handler can't take an `http.Body`.
pub fn refuse_body(request: Request) {
  if not request.any_sent().body().is_empty() {
    fail error.bad_request("This route takes no body.")
  }
}
