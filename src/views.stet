// What the server says about a game, as JSON.
import json { Json }
import server/members { Members }
import ./composition { Status }
import ./game { Game }
import ./method { WrittenCall }
import ./notation

// Names aren't stored with a game, so one is gone as soon as its account is.
pub fn name_of(people: Members, member: Str) -> Text { people.get(member)?.name else "(departed)" }

fn whose_turn(people: Members, game: Game) -> Text? { name_of(people, try game.next_ringer()) }

pub data Summary { id: Text, title: Text, status: Status, leads: Int, turn: Text? }
pub Summary is Json { writes_null = true }

pub fn summary(people: Members, id: Str, game: Game) -> Summary {
  Summary {
    id,
    title: game.title,
    status: game.status,
    leads: game.turns.size,
    turn: whose_turn(people, game),
  }
}

pub data RingerView { name: Text }

pub data GameView {
  id: Text,
  title: Text,
  captain: Text,
  invitation: Text??,  // Only the captain is shown this.
  bells: Int,
  notation: Text,
  calls: List<WrittenCall>,
  ringers: List<RingerView>,
  status: Status,
  turn: Text?,
}

pub GameView is Json { writes_null = true }

pub fn of_game(people: Members, viewer: Str, id: Str, game: Game) -> GameView {
  GameView {
    id,
    title: game.title,
    captain: name_of(people, game.captain),
    invitation: if viewer == game.captain { some(game.invitation) } else { none },
    bells: game.method.stage,
    notation: notation.write(game.method.pattern),
    calls: game.method.written_calls(),
    ringers: game.seats.map(seat => RingerView { name: name_of(people, seat.member) }),
    status: game.status,
    turn: whose_turn(people, game),
  }
}
