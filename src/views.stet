// What the server says about a game, as JSON.
import json { Json }
import ./game { Game }
import ./method { WrittenCall }
import ./notation

pub data GameView is Json {
  id: Text,
  title: Text,
  bells: Int,
  notation: Text,
  calls: List<WrittenCall>,
}

pub fn of_game(id: Str, game: Game) -> GameView {
  GameView {
    id,
    title: game.title,
    bells: game.method.stage,
    notation: notation.write(game.method.pattern),
    calls: game.method.written_calls(),
  }
}
