fn in_full(stage: Stage, text: Str) -> Text { write(parse(stage, text)) }

test "a cross may be written in three ways, with or without dots" {
  expect in_full(6, each("x16x14", "X16X14", "-16-14", "x.16.x.14", " x 16 x 14 ")) == "x16x14"
}

test "a comma makes each part a palindrome" {
  expect in_full(6, "x16x16x16,12") == "x16x16x16x16x16x12"
  expect in_full(5, "3,1.5.1.5.1") == "3.1.5.1.5.1.5.1.5.1"
}

test "the first and last places may be left out" {
  expect in_full(6, "x3x4x2x3x4x5,2") == "x36x14x12x36x14x56x14x36x12x14x36x12"
  expect in_full(5, "2.4.34") == "125.145.345"
}

test "places past the ninth are letters" {
  expect in_full(12, "x1t.90.E") == "x1T.90.ET"
  expect in_full(16, "1d") == "1D"
}

test "a mistake is reported with its change" {
  expect parse(6, "") fails BadNotation { change: 1, mistake: :empty }
  expect parse(6, "16..12") fails BadNotation { change: 2, mistake: :empty }
  expect parse(6, "x16,") fails BadNotation { change: 4, mistake: :empty }
  expect parse(6, "x18") fails BadNotation { change: 2, mistake: :not_a_place }
  expect parse(6, "é") fails BadNotation { change: 1, mistake: :not_a_place }
  expect parse(6, each("61", "11")) fails BadNotation { change: 1, mistake: :out_of_order }
  expect parse(6, "13") fails BadNotation { change: 1, mistake: :no_neighbor }
  expect parse(5, "5x") fails BadNotation { change: 2, mistake: :no_neighbor }
  expect parse(4, each("1234", "23")) fails BadNotation { change: 1, mistake: :nothing_moves }
}

test "there may be 128 changes" {
  expect parse(6, "x16".repeat(64)).size == 128
  expect parse(6, "x16".repeat(64) + "x") fails BadNotation { change: 129, mistake: :too_many }
  expect parse(6, "x16".repeat(32) + "x,12") fails BadNotation { change: 129, mistake: :too_many }
}

test "whatever is accepted reads back the same once it's written" (stage: Stage, keys: List<u8>) {
  letters = "xx..,1234567890ET"
  var text = ""
  for key in keys { text.push_char(Char(letters[key % letters.size])) }
  changes = parse(stage, text) catch _ { return }
  expect parse(stage, write(changes)) == changes
}

test "any text is read or refused, with no panic" (stage: Stage, text: Text) {
  changes = parse(stage, text) catch _ { return }
  expect not changes.is_empty() and changes.all(change => change.sources.size == stage)
}
