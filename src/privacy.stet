// Proves that the replies keep a game to its band, and its invitation to its captain. Nothing calls
// this code: it's here to be proved.
import error
import server/members { Members }
import ./composition { Composition }
import ./game { Game }
import ./replies { WayHome }
import ./state { State }
import ./views { GameView }

// Every GET about one game. Add a case for each new one. The list has a claim of its own.
pub type Get = show | hint(Text?) | print_all | print_bell(Int)

type Outcome = shown(GameView) | hinted(WayHome) | printed(Text) | refused(error.Error)

fn outcome_of(state: State, people: Members, viewer: Str, id: Str, get: Get) -> Outcome {
  reply_to(state, people, viewer, id, get) catch refusal { :refused(refusal) }
}

fn reply_to(state: State, people: Members, viewer: Str, id: Str, get: Get) -> Outcome {
  match get {
    :show => :shown(replies.show(state, people, viewer, id))
    :hint(call) => :hinted(replies.hint(state, viewer, id, call))
    :print_all => :printed(replies.print_all(state, people, viewer, id))
    :print_bell(bell) => :printed(replies.print_bell(state, viewer, id, bell))
  }
}

// Whichever game they ask about, someone outside a game gets what they would if it didn't exist.
pub fn hidden_game_changes_no_reply(
  edit state: State,
  people: Members,
  viewer: Str,
  asked_id: Str,
  get: Get,
  hidden_id: Str,
) -> ProofOnly<Bool> fails nothing {
  proved require state.stored(hidden_id) is some(game) and not game.is_open_to(viewer)
  claim result

  before = outcome_of(state, people, viewer, asked_id, get)
  state.remove(hidden_id)
  after = outcome_of(state, people, viewer, asked_id, get)
  proof_only(identical(before, after))
}

// Changing a game's invitation makes no difference to what anyone but its captain gets.
pub fn invitation_changes_no_reply(
  edit state: State,
  people: Members,
  viewer: Str,
  asked_id: Str,
  get: Get,
  id: Str,
  other: Game,
) -> ProofOnly<Bool> fails nothing {
  proved require state.stored(id) is some(game) and game.differs_only_in_invitation(other)
  proved require viewer != other.captain
  claim result

  before = outcome_of(state, people, viewer, asked_id, get)
  state.save(id, other)
  after = outcome_of(state, people, viewer, asked_id, get)
  proof_only(identical(before, after))
}

// Nor does it show in the list of games, or in what a ringer is told when they join or call a lead.
pub fn invitation_changes_no_view(
  people: Members,
  viewer: Str,
  id: Str,
  game: Game,
  other: Game,
  composition: Composition,
) -> Bool fails nothing {
  proved require game.differs_only_in_invitation(other) and viewer != game.captain
  claim result

  views.summary(people, id, game) == views.summary(people, id, other)
    and views.of_game(people, viewer, id, game) == views.of_game(people, viewer, id, other)
    and views.of_last_lead(people, game, composition)
      == views.of_last_lead(people, other, composition)
}
