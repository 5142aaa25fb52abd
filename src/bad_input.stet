import error

// A 400 about one field of a request's body.
pub fn bad_field(field: Str, reason: error.Sentence) -> error.Error {
  error.with_field(error.bad_request(reason), field)
}

// Words an error about a whole body as if that body had been sent as this field of another.
pub fn inside_field(field: Str, e: error.Error) -> error.Error {
  inner = error.field_of(e)
  error.with_field(e, if inner.is_empty() { field } else { "{field}.{inner}" })
}
