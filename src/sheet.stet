// The printed composition: who called what, and then every row, with the path that each bell takes.
import unicode
import ./composition { Composition }
import ./game { Game }
import ./notation
import ./rows { Bell, Row, symbol }
import ./standings
import ./target { Target }

// `names` has a name for each of the game's seats.
pub fn for_every_bell(game: Game, names: [Text]) -> Text {
  composition = game.composition()
  bells = rows.rounds(game.method.stage).bells
  sections = [
    heading(game, composition),
    scores(game, composition, names),
    calling(game, composition, names),
    "The path of each bell:\n"
      + grid(composition, row => bells.map(bell => path(row, bell)).join("  ")),
  ]

  sections.join("\n")
}

pub fn for_one_bell(game: Game, bell: Bell) -> Text {
  require bell < game.method.stage

  composition = game.composition()
  lines = grid(composition, row => "{path(row, bell)}  {cue(row, bell)}")
  "{heading(game, composition)}\nThe path of bell {symbol(bell)}, and the bell that it follows:\n{lines}"
}

fn heading(game: Game, composition: Composition) -> Text {
  method = game.method
  length = composition.length().with_noun("change", "changes")
  ending = if game.status is :home { "ending in rounds" } else { "not yet home" }
  var text = "{game.title}\n{length} on {method.stage} bells, {ending}\n"
  if game.target is some(target) { text.add("Target: {in_words(target)} changes\n") }
  text.add("Method: {notation.write(method.pattern)}\n")
  for call in method.written_calls() { text.add("Call {call.name}: {call.notation}\n") }
  text
}

fn in_words(target: Target) -> Text {
  if target.min == target.max { "{target.max}" } else { "{target.min} to {target.max}" }
}

fn scores(game: Game, composition: Composition, names: [Text]) -> Text {
  var lines: List<List<Text>> = [["Points", "Ringer"]]
  for seat, standing in standings.of_game(game, composition) {
    lines.push(["{standing.points}", names[seat], if standing.is_winner { "wins" } else { "" }])
  }

  unicode.format_table(lines, [:right])
}

fn calling(game: Game, composition: Composition, names: [Text]) -> Text {
  var lines: List<List<Text>> = [["Lead", "Points", "Ends", "Call", "Ringer"]]
  for at, turn in game.turns {
    points = composition.points_of(at).total()
    ends = composition.end_of(at).text()
    call = game.method.calls[composition.call_rung(at)]
    lines.push(["{at + 1}", "{points}", ends, call.name, names[turn.seat]])
  }

  unicode.format_table(lines, [:right, :right])
}

// Prints each row with its number and its drawing, and rules off each lead. A call is named beside
// the first row that it makes.
fn grid(composition: Composition, draw: fn(Row) -> Text) -> Text {
  method = composition.method
  width = "{composition.length()}".size
  var text = ""
  for number, row in composition.touch.rows {
    label = "{number}".pad_start(width)
    text.add("{label}  {row.text()}  {draw(row)}")
    if number > 0 {
      position = method.position(number)
      call = composition.calls[position.lead - 1]
      if position.change == method.first_change_of(call) { text.add("  {method.calls[call].name}") }
    }

    text.add("\n")
    if number % method.pattern.size == 0 and number < composition.length() {
      text.add("{" ".repeat(width)}  {"-".repeat(method.stage)}\n")
    }
  }

  text
}

// Shows where one bell is in a row, with a dot for each of the others.
fn path(row: Row, bell: Bell) -> Text {
  var text = ""
  for other in row.bells {
    text.push_char(if other == bell { symbol(bell) } else { '.' })
  }

  text
}

fn cue(row: Row, bell: Bell) -> Text {
  place = row.bells.find(bell) else panic("every row has every bell")
  if place == 0 { "in lead" } else { "after {symbol(row.bells[place - 1])}" }
}
