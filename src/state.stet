// The stored games, and the rules that every change to them has to pass.
import error
import server/saved_state { Tx }
import server/store
import ./game { Game }

const max_games_per_captain = 200

data GameIndexes { captain: store.Index<Text> }

GameIndexes is store.Indexes<Text, Game> {
  fn add_keys(edit self, _id: Text, game: Game) { @captain.add(game.captain) }
}

// The table is private, so that other modules reach a game only through the methods below.
pub type State { games: store.Table<Text, Game, store.InMemory, GameIndexes> = store.Table() }
pub State is store.Tables

pub const database = saved_state.Database<State>.new()

// A game that the member isn't part of gets 404, as if it didn't exist.
pub fn State.game(self, member: Str, id: Str) -> Game {
  game = error.found(@games.get(id))
  if game.captain != member { fail error.not_found() }
  game
}

pub fn State.save(edit self, id: Str, take game: Game) { @games.put(id, game) }

// Deletes a removed member's games. The library calls it as that member.
pub fn State.remove_member(edit self, edit tx: Tx, _member_id: Str) {
  State { games: _ } = self  // A new table won't compile until it's listed here.
  for id in @games.all_with_key(it => it.captain, tx.user_id).keys() { @games.remove(id) }
}

pub State is saved_state.Stored {
  keeps_members = true

  // This runs after every change, whichever route made it. If a rule is broken, nothing is saved.
  fn rules(before: State, after: State, edit tx: Tx) {
    State { games } = after  // A new table won't compile until it's listed here.

    by_captain = games.all_changes(before.games, (_, was, now) => match (was, now) {
      (none, some(game)) | (some(game), none) => game.captain == tx.user_id
      else => was?.captain == now?.captain
    })

    tx.guard_rule("a game belongs to the captain who started it", by_captain)

    within_quota = games.count_by(it => it.captain, tx.user_id) <= max_games_per_captain
    tx.guard_rule(
      "a captain has at most 200 games",
      within_quota,
      message: "You are captain of 200 games already. Delete one first.",
    )
  }
}
