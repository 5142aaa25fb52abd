import ./examples

// Ann is captain, and the others join in order.
fn game_with(others: [Str]) -> Game {
  var game = Game("Tuesday", "ann", "code", examples.plain_bob_minor())
  for member in others { game.join(member) }
  game
}

test "a game has room for 32 ringers" {
  var game = game_with([])
  for i in 1..32 { game.join("{i}") }
  game.join("31")
  expect game.join("32") fails :band_full
}
