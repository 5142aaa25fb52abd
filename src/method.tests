import error
import ./examples

fn lead_with(method: Method, name: Str) -> Text? {
  notation.write(method.lead(try method.find_call(name)))
}

test "a call replaces the end of the lead" {
  grandsire = examples.grandsire_doubles()
  expect lead_with(grandsire, "plain") == "3.1.5.1.5.1.5.1.5.1"
  expect lead_with(grandsire, "bob") == "3.1.5.1.5.1.5.1.3.1"
  expect lead_with(grandsire, "single") == "3.1.5.1.5.1.5.1.3.123"
  expect lead_with(grandsire, "extreme") is none
}

// Returns the field that a method on four bells is refused for.
fn fault(text: Str, calls: [(CallName, Text)]) -> Text? {
  written = calls.map(((name, notation)) => WrittenCall { name, notation })
  _ = Method(4, text, written) catch e { return error.field_of(e) }
  none
}

test "a bad method is refused, with the field that's wrong" {
  expect fault("x15", []) == "notation"
  expect fault("x14", [("bob", "12"), ("single", "13")]) == "calls[1].notation"
  expect fault("x14", [("plain", "12")]) == "calls[0].name"
  expect fault("x14", [("bob", "12"), ("bob", "34")]) == "calls[1].name"
}

test "a call may replace the whole lead, but no more" {
  expect fault("x14", [("bob", "12.34")]) is none
  expect fault("x14", [("bob", "x12x")]) == "calls[0].notation"
}

test "there may be 16 calls" {
  calls = List.filled_by(17, i => (CallName("c{i}"), Text("12")))
  expect fault("x14", calls[..16]) is none
  expect fault("x14", calls) == "calls"
}
