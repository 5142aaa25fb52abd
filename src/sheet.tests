import /test/notations
import ./examples { Choice }
import ./method { Method, WrittenCall }

// Three bells come home in three leads of two changes. The last is called, though the call is only
// the plain change by another name.
fn small_game(leads: Int) -> Game {
  var game =
    Game("Tuesday", "a", "code", Method(3, "3.1", [WrittenCall { name: "bob", notation: "1" }]))
  game.join("b")
  for at in 0..leads {
    _ = game.play(["a", "b", "a"][at], ["plain", "plain", "bob"][at])
  }

  game
}

test "the finished composition has the scores, the calls and every bell's path" {
  expect for_every_bell(small_game(3), ["ann", "bo"]) == """
    Tuesday
    6 changes on 3 bells, ending in rounds
    Method: 3.1
    Call bob: 1

    Points  Ringer
         6  ann     wins
         0  bo

    Lead  Points  Ends  Call   Ringer
       1       0  231   plain  ann
       2       0  312   plain  bo
       3       6  123   bob    ann

    The path of each bell:
    0  123  1..  .2.  ..3
       ---
    1  213  .1.  2..  ..3
    2  231  ..1  2..  .3.
       ---
    3  321  ..1  .2.  3..
    4  312  .1.  ..2  3..
       ---
    5  132  1..  ..2  .3.
    6  123  1..  .2.  ..3  bob

    """
}

test "one bell's sheet says which bell it follows" {
  expect for_one_bell(small_game(1), 2) == """
    Tuesday
    2 changes on 3 bells, not yet home
    Method: 3.1
    Call bob: 1

    The path of bell 3, and the bell that it follows:
    0  123  ..3  after 2
       ---
    1  213  ..3  after 1
    2  231  .3.  after 2

    """
}

test "a call that rounds forestalls isn't shown among the rows" {
  method = Method(3, "3.1.3.1.3.1.3.1", [WrittenCall { name: "bob", notation: "3" }])
  var game = Game("Tuesday", "a", "code", method)
  _ = game.play("a", "bob")
  expect for_one_bell(game, 0).ends_with("5  132  1..  in lead\n6  123  1..  in lead\n")
}

test "a call whose first change brings rounds is in the calling, and beside that row" {
  method = Method(5, notations.grandsire_doubles, [
    WrittenCall { name: "bob", notation: "3.1" },
    WrittenCall { name: "late", notation: "5.123" },
  ])
  var game = Game("Tuesday", "a", "code", method)
  for name in ["plain", "bob", "plain", "late"] { _ = game.play("a", name) }
  sheet = for_every_bell(game, ["ann"])
  expect sheet.contains("12345  late   ann\n\nThe path of each bell:")
  expect sheet.ends_with("39  12345  1....  .2...  ..3..  ...4.  ....5  late\n")
}

// These are the last changes of a lead of plain hunt on five bells.
fn hunting(changes: Int) -> Text {
  List.filled_by(changes, at => ["1", "5"][(changes - 1 - at) % 2]).join(".")
}

type Count = Int where 1 <= it <= 12

// The calls are only plain hunt by other names, so rounds always comes at row 10. That may be
// before, at or after the first change that the last call replaces.
test "the calling and the rows both name just the calls that were reached" (
  sizes: (Count, Count),
  choices: [Choice; 5],
) {
  lead_size = 2 * each(1..=6)
  replaced = [0, min(sizes.0, lead_size), min(sizes.1, lead_size)]
  method =
    examples.with_bob_and_single(5, hunting(lead_size), hunting(replaced[1]), hunting(replaced[2]))
  var game = Game("Tuesday", "a", "code", method), reached = List<Text>()
  for at, choice in choices.first_items(10.ceil_div(lead_size)) {
    name = method.calls[choice].name
    _ = game.play("a", name)
    first_replaced = (at + 1) * lead_size - replaced[choice] + 1
    reached.push(if first_replaced <= 10 { name } else { "plain" })

    [_, _, listed, paths] =
      for_every_bell(game, ["ann"]).split_text("\n\n").list() else panic("a part is missing")
    expect listed.lines()[1..].map(line => Text(line.words().list()[3])) == reached
    expect paths.split_text("-----").list()[1..].map(lead => call_beside(lead)) == reached
  }
}

fn call_beside(lead: Str) -> Text {
  lead.words().first_where(word => word is "bob" | "single") else "plain"
}

test "a target is the third line of both sheets, and changes nothing else" {
  (target, line) = each(
    (Target { min: 1250, max: 1350 }, "Target: 1250 to 1350 changes"),
    (Target { min: 120, max: 120 }, "Target: 120 changes"),
    (Target { max: 40 }, "Target: 1 to 40 changes"),
  )
  plain = Game("Tuesday", "a", "code", examples.yorkshire_major())
  aimed = Game("Tuesday", "a", "code", examples.yorkshire_major(), target)
  (was, now) = each(
    (for_every_bell(plain, ["ann"]), for_every_bell(aimed, ["ann"])),
    (for_one_bell(plain, 0), for_one_bell(aimed, 0)),
  )
  expect now.lines()[2] == line and now.replace("{line}\n", "") == was
}
