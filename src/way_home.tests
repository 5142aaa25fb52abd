import ./examples { called, grandsire_doubles, plain_bob_minor, with_bob_and_single }

expect find(called(plain_bob_minor(), "")) == [1, 1, 1]
expect find(called(plain_bob_minor(), "pppp")) == [0]
expect find(called(plain_bob_minor(), "bbb")) == []

test "there's no way home from a dead end" {
  cambridge = with_bob_and_single(6, "x3x4x2x3x4x5,2", "14", "1234")
  expect find(called(cambridge, "s")) is none
}

test "a way home may end in the middle of a lead" {
  hunt = with_bob_and_single(3, "3.1.3.1", "3", "1.3")
  expect find(called(hunt, "p")) == [0]
}

test "a way home is found from far out in Plain Bob Major" {
  major = with_bob_and_single(8, "x18x18x18x18,12", "14", "1234")
  expect find(called(major, "bspbppsbpspb")) is not none
}

type Choice = Int where 0 <= it < 3

// `find` panics if its answer repeats a row or doesn't come home.
test "from anywhere, a way home is true, and is found if it takes one lead" (
  choices: List<Choice>,
) {
  var composition = Composition(each(plain_bob_minor(), grandsire_doubles()))
  for choice in choices {
    var next = copy composition
    next.ring(choice) catch _ { continue }
    if next.touch.is_home() {
      expect find(composition)?.size == 1
      return
    }

    composition = next
  }

  _ = find(composition)
}
