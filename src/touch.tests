import ./notation

fn Touch.texts(self) -> List<Text> { @rows.map(row => row.text()) }

fn rung(stage: Stage, text: Str) -> Touch {
  var touch = Touch(stage)
  touch.ring(notation.parse(stage, text))
  touch
}

test "plain hunt on three rings all six rows, and comes home" {
  touch = rung(3, "3.1.3.1.3.1")
  expect touch.texts() == ["123", "213", "231", "321", "312", "132", "123"]
  expect touch.is_home()
}

test "the opening rounds isn't home" { expect not Touch(4).is_home() }

test "ringing stops at rounds, even with changes left" {
  expect rung(3, "3.1.3.1.3.1.3.1").rows.size == 7
}

test "a repeat of an earlier lead's row is named, and nothing is rung" {
  var touch = rung(4, "x14x")
  expect touch.ring(notation.parse(4, "12.12")) fails Repeat { first: 3, again: 5, row }
    and row.text() == "4231"
  expect touch.texts() == ["1234", "2143", "2413", "4231"]
}

test "a lead may repeat one of its own rows" {
  expect rung(4, "x14.14") fails Repeat { first: 1, again: 3, .. }
}
