// The routes for games.
import json { Json }
import server/http { Created, Reply, Request, Response, SignedIn }
import server/verbs { Verbs }
import ./game { Game, Title }
import ./state { database }

pub fn add_routes(edit router: http.Router<Text>) { router.write("POST /games", create) }

data NewGame is Json { title: Title }
data GameView is Json { id: Text, title: Text }

fn create(caller: SignedIn<Text>, request: Request, new: NewGame) -> Response {
  database.write(request, caller, (state, tx) => {
    id = tx.new_id()
    state.save(id, Game { title: new.title, captain: tx.user_id })
    Created(GameView { id, title: new.title }).respond()
  })
}
