expect rounds(3).text() == "123"
expect rounds(16).text() == "1234567890ETABCD"

expect from_symbol('1') == 0 and from_symbol('0') == 9 and from_symbol('t') == 11
expect from_symbol('x') is none

fn first_row(stage: Stage, places: [Bell]) -> Text? {
  rounds(stage).after(try Change.holding(stage, places)).text()
}

expect first_row(6, []) == "214365"
expect first_row(6, [0, 3]) == "132465"
expect first_row(5, [2]) == "21354"

test "a change needs a neighbor for each bell that moves" {
  expect first_row(5, []) is none
  expect first_row(6, [0, 2]) is none
  expect first_row(6, [0]) is none
}

test "a change moves just the bells that it doesn't hold, and undoes itself" (
  stage: Stage,
  places: List<Bell>,
) {
  change = Change.holding(stage, places) else return
  row = rounds(stage).after(change)
  for place, bell in row.bells { expect (bell == place) == places.has(Bell(place)) }
  expect row.after(change) == rounds(stage)
}
