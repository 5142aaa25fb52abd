// Checks that the built server rings, keeps and prints a game of the greatest length.
import exec
import json { Json }
import random
import unix
import web
import ./client { Call, NewGame, WayHome, play, sign_up, start_game, start_server, way_home }
import ./notations

data Choice is Json { call: Text, refusal: Text? }
data Game is Json { status: Text, length: Int, row: Text, choices: List<Choice> }
data Refused is Json { error: Text }

const rounds = "1234567890ETABCD"
const longest_lead = 128
const longest_game = 40_320

fn largest_game() -> NewGame {
  NewGame {
    title: "The longest touch",
    bells: rounds.size,
    notation: notations.longest_lead,
    calls: ["14", "16", "18", "1234"].map(places => Call { name: places, notation: places }),
  }
}

// Makes random calls until the game is as long as one can be, and returns the rows that were rung.
fn ring_to_the_limit(api: web.Client, id: Str) -> List<Text> {
  var rows: List<Text> = [rounds], rng = random.new(1)
  for _ in 0..longest_game / longest_lead {
    open = api.get_json<Game>("/games/{id}").choices.filter(choice => choice.refusal is none)
    choice = rng.choice(open) else panic("the game ended early")
    rows.append(play(api, id, choice.call).rows)
  }

  rows
}

fn check_rows(rows: [Text]) {
  if Set.of(rows).size != longest_game + 1 { panic("a row is repeated or missing") }
  for at in 1..rows.size {
    for place, bell in rows[at - 1].bytes {
      next_place = rows[at].find(bell) else panic("a bell is missing")
      if (next_place - place).abs() > 1 { panic("a bell jumps") }
    }
  }
}

fn check_too_long(api: web.Client, id: Str) {
  call = web.Request { method: "POST", body: :json(`{"call":"plain"}`) }
  :response(reply) = api.send("/games/{id}/leads", call) else panic("a call gets no reply")
  if reply.status != 409 or json.decode<Refused>(reply.body).error != "too_long" {
    panic("a call past the limit isn't refused as too long")
  }
}

// Only a target that takes in the whole game is accepted.
fn check_targets(api: web.Client, id: Str) {
  for (longest, status) in [(longest_game - 1, 409), (longest_game, 200)] {
    put = web.Request { method: "PUT", body: :json(json.object().put("max", longest).finish()) }
    :response(reply) = api.send("/games/{id}/target", put) else panic("a target gets no reply")
    if reply.status != status { panic("a target gets the wrong reply") }
  }

  _ = api.request("/games/{id}/target", web.Request { method: "DELETE" })
}

fn check_sheet(api: web.Client, path: Url, rows: [Text]) {
  sheet = api.get(path).body.utf8() else panic("the sheet isn't text")
  (_, grid) = sheet.cut_text("The path of")
  lines = (grid else panic("the sheet has no rows")).lines()
  printed = lines[1..].filter_map(line => Text(try line.words().get(1)))
  if printed != rows { panic("the printed rows aren't those that were rung") }
}

fn main() {
  var server = start_server()
  api = sign_up("ann")
  id = start_game(api, largest_game()).id
  rows = ring_to_the_limit(api, id)
  check_rows(rows)
  check_too_long(api, id)
  check_targets(api, id)

  // The game is really on the disk.
  _ = exec.stop(server, :kill, 0s)
  server = start_server()
  game = api.get_json<Game>("/games/{id}")
  if game.length != longest_game or game.row != rows.last() { panic("a lead is lost") }
  if game.status != "stuck" { panic("the game can go past its limit") }
  if way_home(api, id) != WayHome { outcome: "none", calls: none, length: none } {
    panic("a stuck game isn't told that there's no way home")
  }

  check_sheet(api, "/games/{id}/composition", rows)
  check_sheet(api, "/games/{id}/composition/16", rows)

  // On Windows, :term is a kill.
  stopped = exec.stop(server, :term, 10s)
  if stopped is not :exited(0) and Process.system() is not :windows {
    panic("the server didn't stop cleanly")
  }
}
