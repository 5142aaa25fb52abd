// The routes for games. Each write to a game, and the hint, refuses any query parameter or body
// that it doesn't read. Unless it changes the target, it does so before it looks for the game.
import codec
import error
import json { Json }
import server/http { Created, Later, Reply, Request, Response, SignedIn }
import server/saved_state { Tx }
import server/verbs { Verbs }
import ./bad_input { inside_field, refuse_input, refuse_input_except, refuse_query }
import ./composition { Refusal }
import ./game { Denial, Game, Title, check_start, denied }
import ./method { Method, WrittenCall }
import ./replies { GameList, WayHome }
import ./rows { Stage }
import ./state { State, database }
import ./target { Target, or_any_length }
import ./views { GameView }

pub fn add_routes(edit router: http.Router<Text>) {
  router.write("POST /games", create)
  router.read("GET /games", list)
  router.read("GET /games/:id", show)
  router.write("POST /invitations/:invitation", join)
  router.write("DELETE /games/:id/seats/:seat", empty_seat)
  router.write("POST /games/:id/leads", play)
  router.write("DELETE /games/:id/leads/:lead", take_back)
  router.write("PUT /games/:id/target", put_target)
  router.write("DELETE /games/:id/target", delete_target)
  router.write("DELETE /games/:id", delete)
  router.read("GET /games/:id/way-home", hint)
  router.read("GET /games/:id/composition", print_all)
  router.read("GET /games/:id/composition/:bell", print_bell)
}

// Makes a change to the store, which may fail with a Denial. If it fails, nothing is saved.
fn write(
  request: Request,
  caller: SignedIn<Text>,
  change: fn(edit State, edit Tx) -> Response fails Denial | error.Error,
) -> Response {
  database.write(request, caller, (state, tx) => {
    change(edit state, edit tx) catch Denial(denial) { fail denied(denial) }
  })
}

// Finds one of the caller's games, lets `change` edit it, and saves it.
fn edit_game(
  request: Request,
  caller: SignedIn<Text>,
  id: Str,
  change: fn(edit Game, Tx) -> Response fails Denial | Refusal | error.Error,
) -> Response {
  write(request, caller, (state, tx) => {
    var game = state.game(tx.user_id, id)
    response = change(edit game, tx) catch Refusal(refusal) { return refuse_call(game, refusal) }
    state.save(id, game)
    response
  })
}

fn refuse_call(game: Game, refusal: Refusal) -> Response {
  match refusal {
    :repeat(repeat) => http.json(409, json.encode(views.of_repeat(game.method, repeat)))
    :too_short(length) =>
      http.json(409, json.encode(views.of_too_short(or_any_length(game.target), length)))
    :too_long => fail views.too_long(game.target)
  }
}

// A Title itself may be blank, since games that are already saved may have one.
type NewTitle = Title where not it.is_blank(), "must not be blank"

data NewGame is Json {
  title: NewTitle,
  bells: Stage,
  notation: Text,
  calls: List<WrittenCall>,
  target: Target?,
}

fn create(caller: SignedIn<Text>, request: Request, new: NewGame) -> Response {
  method = Method(new.bells, new.notation, new.calls)
  write(request, caller, (state, tx) => {
    check_start(method, new.target)
    game = Game(new.title, tx.user_id, new_invitation(), method, new.target)
    id = tx.new_id()
    state.add(id, game)
    Created(views.of_game(tx.members, tx.user_id, id, game)).respond()
  })
}

fn new_invitation() -> Text { codec.hex(Random.bytes(16)) }

fn join(caller: SignedIn<Text>, request: Request, invitation: Str) -> Response {
  write(request, caller, (state, tx) => {
    (id, found) = state.game_inviting(invitation)
    var game = copy found
    game.join(tx.user_id)
    state.save(id, game)
    http.json_of(200, views.of_game(tx.members, tx.user_id, id, game))
  })
}

fn empty_seat(caller: SignedIn<Text>, request: Request, id: Str, seat: Int) -> Response {
  refuse_input(request)
  edit_game(request, caller, id, (game, tx) => {
    if not 1 <= seat <= game.seats.size { fail error.not_found() }
    game.empty_seat(tx.user_id, seat - 1, new_invitation())
    http.empty(204)
  })
}

// `from` is the row that the ringer saw last. It keeps a call from being made twice, or made after
// the captain has taken a lead back.
data Choice is Json { call: Text, from: Text? }

fn play(caller: SignedIn<Text>, request: Request, id: Str, body: Later<Choice>) -> Response {
  refuse_query(request)
  choice = body.read()
  edit_game(request, caller, id, (game, tx) => {
    composition = game.play(tx.user_id, choice.call, choice.from)
    Created(views.of_last_lead(tx.members, game, composition)).respond()
  })
}

// `ends` is the row on which the captain saw the lead end. An empty one matches no row, as an empty
// `from` does, and doesn't count as left out.
data Seen { ends: Text? }
Seen is http.Query { null_is_none = false }

fn take_back(caller: SignedIn<Text>, request: Request, id: Str, lead: Int, seen: Seen) -> Response {
  refuse_input_except<Seen>(request)
  edit_game(request, caller, id, (game, tx) => {
    game.take_back(tx.user_id, lead, seen.ends)
    http.empty(204)
  })
}

// These two look at the input late, so anyone but the captain gets 403 or 404 whatever they send.
fn put_target(caller: SignedIn<Text>, request: Request, id: Str, body: Later<Target>) -> Response {
  edit_game(request, caller, id, (game, tx) => {
    game.check_captain(tx.user_id)
    refuse_query(request)
    target = body.read() catch e { fail inside_field("target", e) }
    check_start(game.method, target)
    game.set_target(tx.user_id, target)
    http.json_of(200, views.of_game(tx.members, tx.user_id, id, game))
  })
}

fn delete_target(caller: SignedIn<Text>, request: Request, id: Str) -> Response {
  edit_game(request, caller, id, (game, tx) => {
    game.check_captain(tx.user_id)
    refuse_input(request)
    game.set_target(tx.user_id, none)
    http.empty(204)
  })
}

fn delete(caller: SignedIn<Text>, request: Request, id: Str) -> Response {
  refuse_input(request)
  write(request, caller, (state, tx) => {
    state.game(tx.user_id, id).check_captain(tx.user_id)
    state.remove(id)
    http.empty(204)
  })
}

type PageSize = Int where 1 <= it <= 200
data Wanted is http.Query { from: Text = "", limit: PageSize = 50 }

fn list(caller: SignedIn<Text>, request: Request, wanted: Wanted) -> GameList {
  people = database.members()
  database.read(request, state => replies.list(state, people, caller.id, wanted.from, wanted.limit))
}

fn show(caller: SignedIn<Text>, request: Request, id: Str) -> GameView {
  people = database.members()
  database.read(request, state => replies.show(state, people, caller.id, id))
}

// `call` is the one that the way has to begin with. An empty name is unknown, and isn't left out.
data Tried { call: Text? }
Tried is http.Query { null_is_none = false }

fn hint(caller: SignedIn<Text>, request: Request, id: Str, tried: Tried) -> WayHome {
  refuse_input_except<Tried>(request)
  database.read(request, state => replies.hint(state, caller.id, id, tried.call))
}

fn print_all(caller: SignedIn<Text>, request: Request, id: Str) -> Response {
  people = database.members()
  http.text(200, database.read(request, state => replies.print_all(state, people, caller.id, id)))
}

fn print_bell(caller: SignedIn<Text>, request: Request, id: Str, bell: Int) -> Response {
  http.text(200, database.read(request, state => replies.print_bell(state, caller.id, id, bell)))
}
