// Well-known methods, and the parts of generated ones, for the other tests.
import /test/notations
import ./composition { Composition }
import ./method { Method, WrittenCall }
import ./rows { Stage }
import ./target { Target }

pub fn with_bob_and_single(
  stage: Stage,
  notation: Str,
  bob: Str = "14",
  single: Str = "1234",
) -> Method {
  Method(stage, notation, [
    WrittenCall { name: "bob", notation: bob },
    WrittenCall { name: "single", notation: single },
  ])
}

pub fn plain_bob_minor() -> Method { with_bob_and_single(6, notations.plain_bob_minor) }

pub fn grandsire_doubles() -> Method {
  with_bob_and_single(5, notations.grandsire_doubles, "3.1", "3.123")
}

pub fn plain_bob_doubles() -> Method {
  with_bob_and_single(5, notations.plain_bob_doubles, "145", "123")
}

pub fn grandsire_triples() -> Method { with_bob_and_single(7, "3,1.7.1.7.1.7.1", "3.1", "3.123") }

pub fn plain_bob_major() -> Method { with_bob_and_single(8, notations.plain_bob_major) }

pub fn yorkshire_major() -> Method { with_bob_and_single(8, notations.yorkshire_major) }

// After these calls, Yorkshire Major is two changes from rounds, which comes at row 1,250.
pub const yorkshire_quarter_peal = "ppppppbppppppbpppppbppppppbppppspbsppps"

// Rings one lead for each letter, which is the first letter of its call.
pub fn called(method: Method, letters: Str, target: Target? = none) -> Composition {
  var composition = Composition(method, target: target)
  for letter in letters.bytes {
    composition.ring(
      method.calls.find_where(call => call.name[0] == letter) else panic("no such call")
    )
  }

  composition
}

// Plain, bob or single, as a position in a method's calls.
pub type Choice = Int where 0 <= it < 3

// Every change that five bells can make.
pub const changes_on_five: List<Text> = ["1", "3", "5", "123", "125", "145", "345"]

// A position in `changes_on_five`.
pub type Pick = Int where 0 <= it < 7
