// Checks the built server, for what a simulation can't show: real sockets, files and speed. It runs
// in an empty folder, with the program's path in PROGRAM and its address in URL.
import exec
import json { Json }
import random
import settings
import unix
import web

data Login is Json { name: Text, password: Text }
data Joined is Json { token: Text }
data Call is Json { name: Text, notation: Text }
data NewGame is Json { title: Text, bells: Int, notation: Text, calls: List<Call> }
data Choice is Json { call: Text, refusal: Text? }
data Game is Json { id: Text, status: Text, length: Int, row: Text, choices: List<Choice> }
data Move is Json { call: Text }
data Played is Json { rows: List<Text> }
data Refused is Json { error: Text }
data WayHome is Json { outcome: Text, calls: List<Text>? }

const rounds = "1234567890ETABCD"
const longest_lead = 128
const longest_game = 40_320

// Starts the server, and waits until it says that it's ready.
fn start() -> exec.Child {
  program = settings.program("PROGRAM") else panic("PROGRAM isn't set")
  options = exec.Start { output: :pipe, error: :inherit, overrides: exec.any_environment() }
  :started(server) = exec.start(program, options) else panic("the server didn't start")
  if Exec.stream(server, :output)?.next() is none { panic("the server didn't start") }
  server
}

// A lead of the greatest length: plain hunt on sixteen bells four times over, each with a different
// last change. If those were alike, random calls would soon get stuck in a course already rung.
fn largest_game() -> NewGame {
  NewGame {
    title: "The longest touch",
    bells: rounds.size,
    notation: ["14", "18", "1T", "12"].map(last => "{"x1D".repeat(15)}x{last}").join(""),
    calls: ["14", "16", "18", "1234"].map(places => Call { name: places, notation: places }),
  }
}

// Makes random calls until the game is as long as one can be, and returns the rows that were rung.
fn ring_to_the_limit(api: web.Client, id: Str) -> List<Text> {
  var rows: List<Text> = [rounds], rng = random.new(1)
  for _ in 0..longest_game / longest_lead {
    open = api.get_json<Game>("/games/{id}").choices.filter(choice => choice.refusal is none)
    choice = rng.choice(open) else panic("the game ended early")
    rows.append(
      api.post_json<Played>("/games/{id}/leads", json.encode(Move { call: choice.call })).rows
    )
  }

  rows
}

fn check_rows(rows: [Text]) {
  if Set.of(rows).size != longest_game + 1 { panic("a row is repeated or missing") }
  for at in 1..rows.size {
    for place, bell in rows[at - 1].bytes {
      next_place = rows[at].find(bell) else panic("a bell is missing")
      if (next_place - place).abs() > 1 { panic("a bell jumps") }
    }
  }
}

fn check_too_long(api: web.Client, id: Str) {
  call = web.Request { method: "POST", body: :json(`{"call":"plain"}`) }
  :response(reply) = api.send("/games/{id}/leads", call) else panic("a call gets no reply")
  if reply.status != 409 or json.decode<Refused>(reply.body).error != "too_long" {
    panic("a call past the limit isn't refused as too long")
  }
}

// Only a target that takes in the whole game is accepted.
fn check_targets(api: web.Client, id: Str) {
  for (longest, status) in [(longest_game - 1, 409), (longest_game, 200)] {
    put = web.Request { method: "PUT", body: :json(json.object().put("max", longest).finish()) }
    :response(reply) = api.send("/games/{id}/target", put) else panic("a target gets no reply")
    if reply.status != status { panic("a target gets the wrong reply") }
  }

  _ = api.request("/games/{id}/target", web.Request { method: "DELETE" })
}

fn check_sheet(api: web.Client, path: Url, rows: [Text]) {
  sheet = api.get(path).body.utf8() else panic("the sheet isn't text")
  (_, grid) = sheet.cut_text("The path of")
  lines = (grid else panic("the sheet has no rows")).lines()
  printed = lines[1..].filter_map(line => Text(try line.words().get(1)))
  if printed != rows { panic("the printed rows aren't those that were rung") }
}

fn main() {
  url = settings.url("URL") else panic("URL isn't set")
  var api = web.Client { site: web.site(url) }, server = start()
  login = Login { name: "ann", password: "a long password" }
  token = api.post_json<Joined>("/join", json.encode(login)).token
  api.auth = web.bearer_from_secret(copy token, url)
  id = api.post_json<Game>("/games", json.encode(largest_game())).id
  rows = ring_to_the_limit(api, id)
  check_rows(rows)
  check_too_long(api, id)
  check_targets(api, id)

  // The game is really on the disk.
  _ = exec.stop(server, :kill, 0s)
  server = start()
  game = api.get_json<Game>("/games/{id}")
  if game.length != longest_game or game.row != rows.last() { panic("a lead is lost") }
  if game.status != "stuck" { panic("the game can go past its limit") }
  if api.get_json<WayHome>("/games/{id}/way-home") != WayHome { outcome: "none", calls: none } {
    panic("a stuck game isn't told that there's no way home")
  }

  check_sheet(api, "/games/{id}/composition", rows)
  check_sheet(api, "/games/{id}/composition/16", rows)

  // On Windows, :term is a kill.
  stopped = exec.stop(server, :term, 10s)
  if stopped is not :exited(0) and Process.system() is not :windows {
    panic("the server didn't stop cleanly")
  }
}
