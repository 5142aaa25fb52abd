// Checks that the built server deletes the account of a ringer who is in more games than one change
// to the store could rewrite.
import exec
import json { Json }
import tasks
import web
import ./client { Call, NewGame, sign_up, start_game, start_server }

data Ringer is Json { has_left: Bool }
data Band is Json { ringers: List<Ringer> }
data Page is Json { games: List<json.RawJson> }

// Together these games take over 70 MB, and one change may write 64 MiB.
const captains = 10
const games_per_captain = 200

// The method takes as much room as one can, since each of its 16 calls replaces a whole lead.
fn start_large_game(captain: web.Client, ringer: web.Client) -> Text {
  notation = "x1D".repeat(64)
  calls = List.filled_by(16, at => Call { name: "call-{at}", notation })
  game = start_game(captain, NewGame { title: "A large method", bells: 16, notation, calls })
  _ = ringer.request("/invitations/{game.invitation}", web.Request { method: "POST" })
  game.id
}

fn await_that<E>(what: Literal, is_done: fn() -> Bool fails E) {
  for _ in 0..300 {
    if is_done() { return }
    _ = tasks.sleep(100ms)
  }

  panic(what)
}

fn main() {
  server = start_server()
  (ann, bo) = (sign_up("ann"), sign_up("bo"))
  _ = start_large_game(ann, bo)
  var joined = List<(web.Client, List<Text>)>()
  for number in 0..captains {
    captain = sign_up("captain-{number}")
    ids = List.filled_by(games_per_captain, _ => start_large_game(captain, ann))
    joined.push((captain, ids))
  }

  _ = ann.request("/me", web.Request { method: "DELETE" })
  await_that("a deleted captain's game is still there", () => {
    bo.get_json<Page>("/games").games.is_empty()
  })

  for (captain, ids) in joined {
    await_that("a deleted ringer still has a seat", () => {
      ids.all(id => captain.get_json<Band>("/games/{id}").ringers[1].has_left)
    })
  }

  _ = exec.stop(server, :term, 10s)
}
