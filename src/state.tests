// These tests break each rule in `State.rules` on purpose. The routes never do, so nothing else
// would notice if a rule were weakened.
import ./examples
import ./method { Method }
import ./target { Target }

fn game_of(captain: Str) -> Game { Game("Tuesday", captain, "code", examples.plain_bob_minor()) }

// Ann's game, after she and Bo have made these calls in turn.
fn played(calls: [Str]) -> Game {
  var game = game_of("ann")
  game.join("bo")
  for at, call in calls { _ = game.play(["ann", "bo"][at % 2], call) }
  game
}

// Returns whether the rules let `user_id` replace one game with the other.
fn may_replace(user_id: Str, was: Game, now: Game) -> Bool {
  is_allowed(user_id, was, state => state.save("g", now))
}

// Returns whether the rules let `user_id` make this edit, when the only game is "g".
fn is_allowed(user_id: Str, game: Game, make_edit: fn(edit State)) -> Bool {
  broken_rule(user_id, game, make_edit) is none
}

fn broken_rule(user_id: Str, game: Game, make_edit: fn(edit State)) -> Text? {
  var before = State {}
  before.save("g", game)
  var after = copy before, tx = saved_state.fake_tx(user_id, Moment.epoch())
  make_edit(edit after)
  saved_state.run_rules(before, after, edit tx)
  "{try tx.broken_rule}"
}

test "a game belongs to the captain who started it" {
  expect is_allowed("ann", played([]), state => state.games.remove("g"))
  expect not is_allowed("bo", played([]), state => state.games.remove("g"))
  expect broken_rule("bo", played([]), state => state.save("h", game_of("ann")))
    == "a game belongs to the captain who started it"
  expect not is_allowed("bo", played([]), state => state.save("g", game_of("bo")))
}

test "only a finished game can lose its captain, and then only its last ringer deletes it" {
  (unfinished, finished) = (played(["bob"]), played(["bob", "bob", "bob"]))
  var dropped = copy unfinished, kept = copy finished
  dropped.depart("ann")
  kept.depart("ann")
  expect may_replace("ann", finished, kept) and not may_replace("ann", unfinished, dropped)
  expect broken_rule("bo", finished, state => state.save("g", kept))
    == "a game belongs to the captain who started it"
  expect not may_replace("ann", kept, finished)

  expect is_allowed("bo", kept, state => state.remove("g"))
  expect not is_allowed(each("ann", "cy"), kept, state => state.remove("g"))
  kept.join("ann")
  expect broken_rule("bo", kept, state => state.remove("g"))
    == "a game belongs to the captain who started it"
}

test "leads are added one at a time, by the ringer whose turn it is" {
  expect may_replace("bo", played(["bob"]), played(["bob", "plain"]))
  expect not may_replace("ann", played(["bob"]), played(["bob", "plain"]))
  expect not may_replace("bo", played(["bob"]), played(["plain", "plain"]))
  expect not may_replace("bo", played(["bob"]), played(["bob", "plain", "plain", "plain"]))
  expect broken_rule("ann", played([]), state => state.save("h", played(["bob"])))
    == "a lead is only added in turn, or taken back by the captain"
}

test "a ringer is only passed over if they've left" {
  // After one lead, Bo is passed over on the way to Cy. After two, Cy is on the way back to Ann.
  (calls, skipped, caller) = each((1, "bo", "cy"), (2, "cy", "ann"))
  var was = played(["plain", "plain"][..calls])
  was.join("cy")
  var without = copy was
  without.leave(skipped)
  var now = copy without
  _ = now.play(caller, "plain")
  expect may_replace(caller, without, now)

  now.join(skipped)
  expect not may_replace(caller, was, now)
}

test "only the captain takes back a lead, and not once the bells are home" {
  expect may_replace("ann", played(["bob", "bob"]), played(["bob"]))
  expect not may_replace("bo", played(["bob", "bob"]), played(["bob"]))
  expect not may_replace("ann", played(["bob", "bob"]), played([]))
  expect not may_replace("ann", played(["bob", "bob", "bob"]), played(["bob", "bob"]))
}

test "only its ringer takes a seat, and only they or the captain empty it" {
  (alone, together) = (game_of("ann"), played([]))
  var left = copy together
  left.leave("bo")
  expect may_replace("bo", each(alone, left), together)
    and may_replace(each("ann", "bo"), together, left)
  expect not may_replace("ann", each(alone, left), together)
  expect not may_replace("cy", together, left)
  expect not may_replace("ann", together, alone)
  expect not is_allowed("ann", alone, state => state.save("h", together))
}

// No method of Game changes just its status, so this takes another method, and names the rule.
test "a game's status only changes with its turns or its target" {
  stuck = Game("Tuesday", "ann", "code", Method(4, "x14.14x", []))
  expect broken_rule("ann", game_of("ann"), state => state.save("g", stuck))
    == "a game's status only changes with its turns or its target"
}

test "a game's method never changes" {
  other = Game("Tuesday", "ann", "code", examples.grandsire_doubles())
  expect not may_replace("ann", game_of("ann"), other)
}

test "only its captain changes a game's target" {
  (first, second) = (Target { min: 720 }, Target { max: 12 })
  (from, to): (Target?, Target?) = each((none, first), (first, second), (second, none))
  var was = played(["bob"])
  was.set_target("ann", from)
  var now = copy was
  now.set_target("ann", to)
  expect may_replace("ann", was, now)
  expect broken_rule(each("bo", ""), was, state => state.save("g", now))
    == "only its captain changes a game's target"
}

// In these tests, nobody has an account.
test "a deleted account takes no finished game from another ringer" {
  var finished = played(["bob", "bob", "bob"])
  expect broken_rule("ann", finished, state => state.remove("g"))
    == "a deleted account takes no finished game from another ringer"
  finished.leave("bo")
  expect is_allowed("ann", finished, state => state.remove("g"))
}

test "a captain has at most 200 games" {
  expect is_allowed(
    "ann",
    played([]),
    state => for i in 1..200 { state.save("{i}", game_of("ann")) },
  )
  expect not is_allowed(
    "ann",
    played([]),
    state => for i in 1..201 { state.save("{i}", game_of("ann")) },
  )
}

test "a removed member's unfinished games are deleted, and nobody else's are" {
  var state = State {}, tx = saved_state.fake_tx("ann", Moment.epoch())
  for captain in ["ann", "bo"] { state.save(captain, game_of(captain)) }
  expect state.remove_member(edit tx, "ann")
  expect not state.remove_member(edit tx, "ann")
  expect state.games.all().keys() == ["bo"]
}
