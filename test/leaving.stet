// Checks that the built server deletes the account of a ringer who is in more games than one change
// to the store could rewrite. It runs as test/run.stet does.
import exec
import json { Json }
import settings
import tasks
import web

data Login is Json { name: Text, password: Text }
data Joined is Json { token: Text }
data Call is Json { name: Text, notation: Text }
data NewGame is Json { title: Text, bells: Int, notation: Text, calls: List<Call> }
data Game is Json { id: Text, invitation: Text }
data Ringer is Json { has_left: Bool }
data Band is Json { ringers: List<Ringer> }
data Page is Json { games: List<json.RawJson> }

// Together these games take over 70 MB, and one change may write 64 MiB.
const captains = 10
const games_per_captain = 200

// Starts the server, and waits until it says that it's ready.
fn start() -> exec.Child {
  program = settings.program("PROGRAM") else panic("PROGRAM isn't set")
  options = exec.Start { output: :pipe, error: :inherit, overrides: exec.any_environment() }
  :started(server) = exec.start(program, options) else panic("the server didn't start")
  if Exec.stream(server, :output)?.next() is none { panic("the server didn't start") }
  server
}

fn sign_up(name: Str) -> web.Client {
  url = settings.url("URL") else panic("URL isn't set")
  var api = web.Client { site: web.site(url) }
  token =
    api.post_json<Joined>("/join", json.encode(Login { name, password: "a long password" })).token
  api.auth = web.bearer_from_secret(copy token, url)
  api
}

// The method takes as much room as one can, since each of its 16 calls replaces a whole lead.
fn start_game(captain: web.Client, ringer: web.Client) -> Text {
  notation = "x1D".repeat(64)
  calls = List.filled_by(16, at => Call { name: "call-{at}", notation })
  new = NewGame { title: "A large method", bells: 16, notation, calls }
  game = captain.post_json<Game>("/games", json.encode(new))
  _ = ringer.request("/invitations/{game.invitation}", web.Request { method: "POST" })
  game.id
}

fn await_that<E>(what: Literal, is_done: fn() -> Bool fails E) {
  for _ in 0..300 {
    if is_done() { return }
    _ = tasks.sleep(100ms)
  }

  panic(what)
}

fn main() {
  server = start()
  (ann, bo) = (sign_up("ann"), sign_up("bo"))
  _ = start_game(ann, bo)
  var joined = List<(web.Client, List<Text>)>()
  for number in 0..captains {
    captain = sign_up("captain-{number}")
    ids = List.filled_by(games_per_captain, _ => start_game(captain, ann))
    joined.push((captain, ids))
  }

  _ = ann.request("/me", web.Request { method: "DELETE" })
  await_that("a deleted captain's game is still there", () => {
    bo.get_json<Page>("/games").games.is_empty()
  })

  for (captain, ids) in joined {
    await_that("a deleted ringer still has a seat", () => {
      ids.all(id => captain.get_json<Band>("/games/{id}").ringers[1].has_left)
    })
  }

  _ = exec.stop(server, :term, 10s)
}
