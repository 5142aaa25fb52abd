// The stored games, and the rules that every change to them has to pass.
import error
import server/saved_state { Tx }
import server/store
import ./calling { ends_in_rounds }
import ./game { Game, Seat }

const max_games_per_captain = 200

data GameIndexes {
  captain: store.Index<Text>,
  member: store.Index<Text>,
  invitation: store.Index<Text>,
}

GameIndexes is store.Indexes<Text, Game> {
  fn add_keys(edit self, _id: Text, game: Game) {
    claim every key: Text {
      @captain.has(key) == ((old @captain).has(key) or key == game.captain)
    }

    claim every key: Text {
      @member.has(key) == ((old @member).has(key) or game.is_open_to(key))
    }

    claim every key: Text {
      @invitation.has(key) == ((old @invitation).has(key) or key == game.invitation)
    }

    if game.captain is some(captain) {
      @captain.add(captain)
      @member.add(captain)
    }

    for seat in game.seats {
      if not seat.has_left { @member.add(seat.member) }
    }

    @invitation.add_unique(game.invitation)
  }
}

// The table is private, so that other modules reach a game only through the methods below.
pub type State { games: store.Table<Text, Game, store.InMemory, GameIndexes> = store.Table() }
pub State is store.Tables

pub const database = saved_state.Database<State>.new()

pub spec fn State.stored(self, id: Str) -> Game? { @games.row(id) }

// A game that the member isn't part of gets 404, as if it didn't exist.
pub fn State.game(self, member: Str, id: Str) -> Game {
  claim succeeds == (@stored(id) is some(game) and game.is_open_to(member))
  claim if succeeds { identical(@stored(id), some(result)) }

  game = error.found(@games.get(id))
  if not game.includes(member) { fail error.not_found() }
  game
}

// Returns the game that has this invitation, with its id.
pub fn State.game_inviting(self, invitation: Str) -> (Text, Game) {
  claim if succeeds {
    result.1.invitation == invitation and identical(@stored(result.0), some(result.1))
  }

  error.found(@games.find(it => it.invitation, invitation))
}

// Lists the games that the member is part of, newest first.
pub fn State.page_of_games<T: Owned>(
  self,
  member: Str,
  cursor: Str,
  limit: Int,
  describe: fn(Text, Game) -> T,
) -> store.Page<T> {
  walk = @games.all_with_key(it => it.member, member).reversed()
  walk.page<T>(cursor, limit, (id, game) => describe(id, game))
}

pub fn State.add(edit self, id: Str, take game: Game) { @games.insert(id, game) }

// A game isn't kept once nobody can see it.
pub fn State.save(edit self, id: Str, take game: Game) {
  if game.is_deserted() { @games.remove(id) } else { @games.put(id, game) }
}

pub fn State.remove(edit self, id: Str) { @games.remove(id) }

// Takes a removed member out of one game, starting with those that they were captain of, which are
// deleted unless they're finished. The library calls it as that member, in a change each time,
// until it returns false.
pub fn State.remove_member(edit self, edit tx: Tx, _member_id: Str) -> Bool {
  // Nobody else loses a finished game, or finds it changed.
  claim every id: Text {
    every other: Text {
      if (old self).stored(id) is some(was)
          and was.status is :home
          and was.is_open_to(other)
          and other != tx.user_id {
        @stored(id) is some(now) and now.is_open_to(other) and now.turns == was.turns
      }
    }
  }

  State { games: _ } = self  // A new table won't compile until it's listed here.
  id = @games.all_with_key(it => it.captain, tx.user_id).limit(1).keys().first()
    else @games.all_with_key(it => it.member, tx.user_id).limit(1).keys().first()
    else return false
  var game = @games.get(id) else panic("an index has a game that isn't stored")
  if game.captain == tx.user_id and game.status is not :home {
    @remove(id)
  } else {
    game.depart(tx.user_id)
    @save(id, game)
  }

  true
}

pub State is saved_state.Stored {
  keeps_members = true

  // This runs after every change, whichever route made it. If a rule is broken, nothing is saved.
  fn rules(before: State, after: State, edit tx: Tx) {
    State { games } = after  // A new table won't compile until it's listed here.

    save = Save { before, after }
    save.keep(edit tx, "a game belongs to the captain who started it", is_fair_captain)
    save.keep(edit tx, "a lead is only added in turn, or taken back by the captain", are_fair_turns)
    save.keep(edit tx, "a game's status only changes with its turns or its target", is_fair_status)
    save.keep(edit tx, "a game's method never changes", is_same_method)
    save.keep(edit tx, "only its captain changes a game's target", is_fair_target)
    save.keep(
      edit tx,
      "only its ringer takes a seat, and only they or the captain empty it",
      are_fair_seats,
    )

    nothing_lost =
      tx.members.get(tx.user_id) is not none or save.all_games(tx.user_id, takes_no_finished_game)
    tx.guard_rule("a deleted account takes no finished game from another ringer", nothing_lost)

    within_quota = games.count_by(it => it.captain, tx.user_id) <= max_games_per_captain
    tx.guard_rule(
      "a captain has at most 200 games",
      within_quota,
      message: "You are captain of 200 games already. Delete one first.",
    )

    // These would be slow to test at each change, so they're only proved.
    if not tx.skips_proof {
      proved require if before.is_sound() { after.is_sound() }
      proved require if before.is_sound() { keeps_finished_games(before, after) }
      proved require changes_one_game_at_most(before, after)
    }
  }
}

data Save { before: read State, after: read State }

// Returns whether `rule` allows what this member's save does to each game that it adds, edits or
// deletes. The rule is given the game as it was and as it is now, or none where it doesn't exist.
fn Save.all_games(self, member: Str, rule: fn(Game?, Game?, Str) -> Bool) -> Bool {
  @after.games.all_changes(@before.games, (_, was, now) => rule(was, now, member))
}

// Checks a rule on every save, and has it proved of every route and job too. A proof that fails
// here names the route. To learn which rule it breaks, run it in a scene, whose log names the rule.
inline fn Save.keep(self, edit tx: Tx, name: Literal, rule: fn(Game?, Game?, Str) -> Bool) {
  kept = tx.keeps_rule(name, @all_games(tx.user_id, rule))
  proved require kept
}

// Every saved game's turns can be rung, and its status agrees with them.
spec fn State.is_sound(self) -> Bool {
  every id: Text {
    if @stored(id) is some(game) { game.is_sound() }
  }
}

pub proof fn new_state_is_sound() { claim State {}.is_sound() }

// Once the bells are home, the composition never changes. This goes by the rows, and not `status`.
spec fn keeps_finished_games(before: State, after: State) -> Bool {
  every id: Text {
    if before.stored(id) is some(was)
        and after.stored(id) is some(now)
        and ends_in_rounds(was.rows()) {
      now.rows() == was.rows() and now.turns == was.turns
    }
  }
}

// Other writers wait for a change, and the store refuses one that's too large. A game's size has a
// limit, but the number that a member is in doesn't, so work on several takes a change for each.
spec fn changes_one_game_at_most(before: State, after: State) -> Bool {
  every a: Text {
    every b: Text {
      a == b
        or identical(before.stored(a), after.stored(a))
        or identical(before.stored(b), after.stored(b))
    }
  }
}

// Only a captain can give up a game, and only once it's finished. Nobody else ever becomes captain.
fn is_fair_captain(before: Game?, after: Game?, member: Str) -> Bool {
  match (before, after) {
    (none, some(now)) => now.captain == member
    (some(was), some(now)) => now.captain == was.captain
      or (was.captain == member and now.captain is none and was.status is :home)
    (some(was), none) => may_delete(was, member)
    (none, none) => true
  }
}

// A game that has no captain goes with its last ringer.
fn may_delete(game: Game, member: Str) -> Bool {
  game.captain == member
    or (game.captain is none and game.includes(member) and not has_other_ringer(game, member))
}

fn has_other_ringer(game: Game, member: Str) -> Bool {
  game.seats.any(seat => seat.member != member and not seat.has_left)
}

fn are_fair_turns(before: Game?, after: Game?, member: Str) -> Bool {
  now = after else return true
  was = before else return now.turns.is_empty()
  if now.turns == was.turns { return true }
  if was.status is :home { return false }
  if now.turns.size < was.turns.size {
    return member == was.captain and now.turns == was.turns[..was.turns.size - 1]
  }

  turn = now.turns.last() else return false
  is_turn_of(was, turn.seat, member) and now.turns[..now.turns.size - 1] == was.turns
}

// The member is in that seat, and every seat between the last caller's and theirs is empty. This
// doesn't ask `Game.next_seat`, or a slip there would change the rule too.
fn is_turn_of(game: Game, at: Size, member: Str) -> Bool {
  last = if game.turns.last() is some(turn) { Int(turn.seat) } else { -1 }
  game.seats.get(at) is some(own)
    and own.member == member
    and not own.has_left
    and every other, seat in game.seats {
      is_between = if last < at { last < other < at } else { last < other or other < at }
      seat.has_left or not is_between
    }
}

fn is_fair_status(before: Game?, after: Game?, _member: Str) -> Bool {
  (some(was), some(now)) = (before, after) else return true
  now.status == was.status or now.turns != was.turns or now.target != was.target
}

fn is_same_method(before: Game?, after: Game?, _member: Str) -> Bool {
  (some(was), some(now)) = (before, after) else return true
  now.method == was.method
}

fn is_fair_target(before: Game?, after: Game?, member: Str) -> Bool {
  (some(was), some(now)) = (before, after) else return true
  now.target == was.target or was.captain == member
}

fn are_fair_seats(before: Game?, after: Game?, member: Str) -> Bool {
  now = after else return true
  was = before else return now.seats.all(seat => seat.member == member)
  for at, seat in now.seats {
    earlier = was.seats.get(at) else Seat { member, has_left: true }
    if seat.member != earlier.member { return false }
    may_change = seat.member == member or (seat.has_left and member == was.captain)
    if seat != earlier and not may_change { return false }
  }

  now.seats.size >= was.seats.size
}

fn takes_no_finished_game(before: Game?, after: Game?, member: Str) -> Bool {
  (some(was), none) = (before, after) else return true
  was.status is not :home or not has_other_ringer(was, member)
}
