// Well-known methods, for the other tests.
import ./composition { Composition }
import ./method { Method, WrittenCall }
import ./rows { Stage }

pub fn with_bob_and_single(stage: Stage, notation: Str, bob: Str, single: Str) -> Method {
  Method(stage, notation, [
    WrittenCall { name: "bob", notation: bob },
    WrittenCall { name: "single", notation: single },
  ])
}

pub fn plain_bob_minor() -> Method { with_bob_and_single(6, "x16x16x16,12", "14", "1234") }

pub fn grandsire_doubles() -> Method { with_bob_and_single(5, "3,1.5.1.5.1", "3.1", "3.123") }

// Rings one lead for each letter, which is the first letter of its call.
pub fn called(method: Method, letters: Str) -> Composition {
  var composition = Composition(method)
  for letter in letters.bytes {
    composition.ring(
      method.calls.find_where(call => call.name[0] == letter) else panic("no such call")
    )
  }

  composition
}
