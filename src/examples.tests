// Well-known methods, for the other tests.
import ./composition { Composition }
import ./method { Method, WrittenCall }
import ./rows { Stage }
import ./target { Target }

pub fn with_bob_and_single(stage: Stage, notation: Str, bob: Str, single: Str) -> Method {
  Method(stage, notation, [
    WrittenCall { name: "bob", notation: bob },
    WrittenCall { name: "single", notation: single },
  ])
}

pub fn plain_bob_minor() -> Method { with_bob_and_single(6, "x16x16x16,12", "14", "1234") }

pub fn grandsire_doubles() -> Method { with_bob_and_single(5, "3,1.5.1.5.1", "3.1", "3.123") }

pub fn plain_bob_doubles() -> Method { with_bob_and_single(5, "5.1.5.1.5,125", "145", "123") }

pub fn grandsire_triples() -> Method { with_bob_and_single(7, "3,1.7.1.7.1.7.1", "3.1", "3.123") }

pub fn plain_bob_major() -> Method { with_bob_and_single(8, "x18x18x18x18,12", "14", "1234") }

pub fn yorkshire_major() -> Method {
  with_bob_and_single(8, "x38x14x58x16x12x38x14x78,12", "14", "1234")
}

// A lead of the greatest length, on 16 bells. A game has room for just 315 of these.
pub const longest_lead: Text =
  ["14", "18", "1T", "12"].map(last => "{"x1D".repeat(15)}x{last}").join("")

// Rings one lead for each letter, which is the first letter of its call.
pub fn called(method: Method, letters: Str, target: Target? = none) -> Composition {
  var composition = Composition(method, target: target)
  for letter in letters.bytes {
    composition.ring(
      method.calls.find_where(call => call.name[0] == letter) else panic("no such call")
    )
  }

  composition
}
