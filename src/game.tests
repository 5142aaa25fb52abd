import ./examples

// Ann is captain, and the others join in order.
fn game_with(others: [Str]) -> Game {
  var game = Game("Tuesday", "ann", "code", examples.plain_bob_minor())
  for member in others { game.join(member) }
  game
}

test "a game has room for 32 ringers" {
  var game = game_with([])
  for i in 1..32 { game.join("{i}") }
  game.join("31")
  expect game.join("32") fails :band_full
}

test "turns go round in order, past anyone who has left" {
  var game = game_with(["bo", "cy"]), callers = List<Text>()
  for lead in 0..4 {
    if lead == 1 { game.leave("bo") }
    if lead == 3 { game.join("bo") }
    ringer = game.next_ringer() else panic("it's nobody's turn")
    _ = game.play(ringer, "plain")
    callers.push(ringer)
  }

  expect callers == ["ann", "cy", "ann", "bo"]
}

test "a game that everyone has left waits for someone to come back" {
  var game = game_with([])
  game.leave("ann")
  expect game.next_ringer() is none and game.includes("ann")
  expect game.play("ann", "plain") fails Denial.not_your_turn
  game.join("bo")
  expect game.next_ringer() == "bo"
}

test "nobody new joins a finished game" {
  var game = game_with([])
  for _ in 0..3 { _ = game.play("ann", "bob") }
  expect game.join("bo") fails :finished
}

test "a new max may be the game's length, but no less" {
  var game = game_with([])
  for _ in 0..4 { _ = game.play("ann", "plain") }
  before = copy game
  expect game.set_target("ann", Target { max: 47 }) fails :already_longer
  expect game == before

  game.set_target("ann", Target { max: 48 })
  expect game.status == :stuck and game.turns == before.turns
  game.take_back("ann", 4)
  expect game.status == :ringing and game.composition().status() == :ringing
}

test "a finished game only takes a target that it meets" {
  var game = game_with([])
  for _ in 0..3 { _ = game.play("ann", "bob") }
  before = copy game
  expect game.set_target("ann", Target { max: 35 }) fails :already_longer
  expect game.set_target("ann", Target { min: 37 }) fails :already_home
  expect game == before

  game.set_target("ann", Target { min: 36, max: 36 })
  expect game.status == :home and game.composition().length() == 36
  game.set_target("ann", none)
  expect game == before
}

test "nobody changes the target of a game whose captain has gone" {
  var game = game_with(["bo"])
  for ringer in ["ann", "bo", "ann"] { _ = game.play(ringer, "bob") }
  game.depart("ann")
  expect game.set_target(each("ann", "bo"), Target {}) fails :not_captain
}
