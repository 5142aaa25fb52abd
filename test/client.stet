// What the scripts in this folder share. They check the built server, for what a simulation can't
// show: real sockets, files and speed. Each runs in an empty folder, with the program's path in
// PROGRAM and its address in URL.
import exec
import json { Json }
import settings
import web

data Login is Json { name: Text, password: Text }
data Joined is Json { token: Text }
data Move is Json { call: Text }

pub data Call is Json { name: Text, notation: Text }
pub data Target is Json { min: Int, max: Int }

pub data NewGame is Json {
  title: Text,
  bells: Int,
  notation: Text,
  calls: List<Call>,
  target: Target? = none,
}

pub data Started is Json { id: Text, invitation: Text }
pub data Played is Json { rows: List<Text> }
pub data WayHome is Json { outcome: Text, calls: List<Text>?, length: Int? }

// Starts the server, and waits until it says that it's ready.
pub fn start_server() -> exec.Child {
  program = settings.program("PROGRAM") else panic("PROGRAM isn't set")
  options = exec.Start { output: :pipe, error: :inherit, overrides: exec.any_environment() }
  :started(server) = exec.start(program, options) else panic("the server didn't start")
  if Exec.stream(server, :output)?.next() is none { panic("the server didn't start") }
  server
}

pub fn sign_up(name: Str) -> web.Client {
  url = settings.url("URL") else panic("URL isn't set")
  var api = web.Client { site: web.site(url) }
  login = Login { name, password: "a long password" }
  token = api.post_json<Joined>("/join", json.encode(login)).token
  api.auth = web.bearer_from_secret(copy token, url)
  api
}

pub fn start_game(captain: web.Client, new: NewGame) -> Started {
  captain.post_json<Started>("/games", json.encode(new))
}

pub fn play(ringer: web.Client, id: Str, call: Str) -> Played {
  ringer.post_json<Played>("/games/{id}/leads", json.encode(Move { call }))
}

pub fn way_home(ringer: web.Client, id: Str) -> WayHome {
  ringer.get_json<WayHome>("/games/{id}/way-home")
}
