// The reply to each GET, as a function of the stored games and the viewer. privacy.stet proves what
// they can't give away, so put a GET's logic here and not in its handler.
import error
import json { Json }
import server/members { Members }
import ./calling
import ./composition { Composition }
import ./game { denied }
import ./rows { Bell }
import ./sheet
import ./state { State }
import ./views { GameView, Summary }
import ./way_home

pub data GameList { games: List<Summary>, next: Text? }
pub GameList is Json { writes_null = true }

pub fn list(state: State, people: Members, viewer: Str, cursor: Str, limit: Int) -> GameList {
  // Each entry is the summary of a game that the viewer is part of.
  claim every entry in result.games {
    any id: Text {
      state.stored(id) is some(game)
        and game.is_open_to(viewer)
        and entry == views.summary(people, id, game)
    }
  }

  page = state.page_of_games(viewer, cursor, limit, (id, game) => views.summary(people, id, game))
  GameList { games: page.items, next: page.next }
}

pub fn show(state: State, people: Members, viewer: Str, id: Str) -> GameView {
  views.of_game(people, viewer, id, state.game(viewer, id))
}

pub type Outcome = found | no_way | gave_up
pub Outcome is Json { no_way as "none" }

// `length` is the number of changes that the whole game would have, after `calls`.
pub data WayHome { outcome: Outcome, calls: List<Text>? = none, length: Int? = none }
pub WayHome is Json { writes_null = true }

// If `first_call` is given, only ways that begin with the call of that name are considered.
pub fn hint(state: State, viewer: Str, id: Str, first_call: Str?) -> WayHome {
  // There's a length just when there's a way, and it's one that the captain asked for.
  claim if succeeds { (result.length is not none) == (result.outcome is :found) }
  claim if succeeds and result.length is some(length) and state.stored(id)?.target is some(target) {
    target.min <= length <= target.max
  }

  game = state.game(viewer, id)
  composition = game.composition()
  answer = if first_call is some(name) {
    way_home.find_with(composition, game.method.find_call(name) else fail denied(:unknown_call))
  } else {
    way_home.find(composition)
  }

  match answer {
    :found(calls) => {
      proof calling.way_ends_in_rounds(game.method, composition.target, composition.calls, calls)
      WayHome {
        outcome: :found,
        calls: calls.map(call => Text(game.method.calls[call].name)),
        length: Composition(game.method, composition.calls + calls, composition.target).length(),
      }
    }
    :no_way => WayHome { outcome: :no_way }
    :gave_up => WayHome { outcome: :gave_up }
  }
}

pub fn print_all(state: State, people: Members, viewer: Str, id: Str) -> Text {
  game = state.game(viewer, id)
  sheet.for_every_bell(game, game.seats.map(seat => views.name_of(people, seat.member)))
}

// Bells are numbered from 1 here, so the tenth is 10 and not its symbol.
pub fn print_bell(state: State, viewer: Str, id: Str, bell: Int) -> Text {
  game = state.game(viewer, id)
  if not 1 <= bell <= game.method.stage { fail error.not_found() }
  sheet.for_one_bell(game, Bell(bell - 1))
}
