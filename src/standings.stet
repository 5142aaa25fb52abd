// Who has scored what in a game.
import ./composition { Composition }
import ./game { Game }

pub data Standing { points: Int, is_winner: Bool }

// Returns a standing for each seat, given the game's own composition. A lead's points go to whoever
// called it. Nobody wins until the bells are home, and then a tie is shared.
pub fn of_game(game: Game, composition: Composition) -> List<Standing> {
  var scores = List.filled(game.seats.size, 0)
  for at, turn in game.turns { scores[turn.seat] += composition.points_of(at).total() }

  best = scores.max()
  scores.map(points => Standing { points, is_winner: game.status is :home and points == best })
}
