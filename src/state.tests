// These tests break each rule in `State.rules` on purpose. The routes never do, so nothing else
// would notice if a rule were weakened.
import ./examples

fn game_of(captain: Str) -> Game { Game("Tuesday", captain, "code", examples.plain_bob_minor()) }

// Returns whether the rules let `user_id` make this edit, when Ann is captain of the game "g".
fn is_allowed(user_id: Str, make_edit: fn(edit State)) -> Bool {
  var before = State {}
  before.save("g", game_of("ann"))
  var after = copy before, tx = saved_state.fake_tx(user_id, Moment.epoch())
  make_edit(edit after)
  saved_state.run_rules(before, after, edit tx)
  tx.broken_rule is none
}

test "a game belongs to the captain who started it" {
  expect is_allowed("ann", state => state.games.remove("g"))
  expect not is_allowed("bo", state => state.games.remove("g"))
  expect not is_allowed("bo", state => state.save("h", game_of("ann")))
  expect not is_allowed("bo", state => state.save("g", game_of("bo")))
}

test "a captain has at most 200 games" {
  expect is_allowed("ann", state => for i in 1..200 { state.save("{i}", game_of("ann")) })
  expect not is_allowed("ann", state => for i in 1..201 { state.save("{i}", game_of("ann")) })
}

test "a removed member's games are deleted, and nobody else's are" {
  var state = State {}, tx = saved_state.fake_tx("ann", Moment.epoch())
  for captain in ["ann", "bo"] { state.save(captain, game_of(captain)) }
  state.remove_member(edit tx, "ann")
  expect state.games.all().keys() == ["bo"]
}
