// The routes for games.
import json { Json }
import server/http { Created, Reply, Request, Response, SignedIn }
import server/verbs { Verbs }
import ./game { Game, Title }
import ./method { Method, WrittenCall }
import ./rows { Stage }
import ./state { database }
import ./views { GameView }

pub fn add_routes(edit router: http.Router<Text>) {
  router.write("POST /games", create)
  router.read("GET /games/:id", show)
}

data NewGame is Json { title: Title, bells: Stage, notation: Text, calls: List<WrittenCall> }

fn create(caller: SignedIn<Text>, request: Request, new: NewGame) -> Response {
  method = Method(new.bells, new.notation, new.calls)
  database.write(request, caller, (state, tx) => {
    id = tx.new_id()
    game = Game { title: new.title, captain: tx.user_id, method }
    state.save(id, game)
    Created(views.of_game(id, game)).respond()
  })
}

fn show(caller: SignedIn<Text>, request: Request, id: Str) -> GameView {
  database.read(request, state => views.of_game(id, state.game(caller.id, id)))
}
