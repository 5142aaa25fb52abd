import /test/notations
import ./composition { Composition }
import ./examples { called, plain_bob_minor, with_bob_and_single, yorkshire_major }

fn distance(composition: Composition) -> Int {
  row = packed.of_row(composition.touch.last_row())
  Distances(composition.method, composition.target).at_least(row)
}

expect distance(called(plain_bob_minor(), "")) == 36
expect distance(called(plain_bob_minor(), "pppp")) == 12

test "rounds in the middle of a lead only counts if that can be within the target" {
  calls = examples.yorkshire_quarter_peal
  expect distance(called(yorkshire_major(), calls, Target { min: 1250, max: 1250 })) == 2
  expect distance(called(yorkshire_major(), calls, Target { min: 1280, max: 1280 })) > 32
}

test "on many bells, a row that there's no room for is still no nearer than it says" {
  method = with_bob_and_single(16, notations.plain_bob_sixteen)
  distances = Distances(method, Target {})
  course = called(method, "p".repeat(15))
  expect not distances.is_near(packed.of_row(course.end_of(0)))
  for lead in 0..14 {
    expect distances.at_least(packed.of_row(course.end_of(lead))) <= (14 - lead) * 32
  }
}
