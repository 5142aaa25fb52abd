import ./examples
import ./rows { Change, Stage }

// Builds a row from its text, by swapping neighbors until each bell is in its place.
fn row_of(text: Str) -> Row {
  stage = Stage(text.size)
  var row = rows.rounds(stage)
  for place, letter in text.bytes {
    from = row.text().find(letter) else panic("no such bell")
    for left in reverse place..from {
      held = List.filled_by(stage, at => Bell(at)).filter(at => at != left and at != left + 1)
      row = row.after(Change.holding(stage, held) else panic("not a change"))
    }
  }

  row
}

test "a run of four or more at either end scores its length" {
  expect music(row_of(each("13245678", "87654213"))) == 5
  expect music(row_of(each("24135678", "31428765", "43215768", "23457168"))) == 4
  expect music(row_of("1357246890ET")) == 5
}

test "both ends of a row may score" { expect music(row_of("43215678")) == 8 }

test "a short run, a run in the middle and one that wraps around don't score" {
  expect music(row_of(each("12354768", "81234576", "78123546", "321"))) == 0
}

test "backward rounds scores once, and rounds isn't music" {
  expect music(row_of("654321")) == 6
  expect music(row_of("123456")) == 0
}

test "the 720 rows on six bells score as a search of their text does" {
  extent = examples.called(examples.plain_bob_minor(), "bpppbbppppbpppbbppppbpppbbppps".repeat(2))
  for row in extent.touch.rows[1..720] {
    text = row.text()
    is_run = [4, 5].map(
      n => (n, "123456 654321".contains(text[..n]), "123456 654321".contains(text[6 - n..]))
    )
    expected =
      (is_run.last_where(run => run.1)?.0 else 0) + (is_run.last_where(run => run.2)?.0 else 0)
    expect music(row) == if text == "654321" { 6 } else { expected }
  }
}

test "coming home scores two points for each lead" {
  expect of_lead(5, [row_of("213456"), row_of("123456")]) == Points { music: 4, homecoming: 10 }
  expect of_lead(5, [row_of("213456")]) == Points { music: 4, homecoming: 0 }
}
