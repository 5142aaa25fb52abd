// Takes the same steps in the server and in the plain model of src/model.tests, and compares them.
import json
import server/scenarios { Reply, TestClient, power_loss, start }
import ../model { Band, Call, Member, small_game }
import ../target { Target }
import ./helpers { call, no_way, sign_up, start_game, with_server, with_target }

type SeatNumber = Int where 1 <= it <= 3

// This goes just past the lengths that the small game's target may have.
type TriedLength = Int where 2 <= it <= 25

type Step =
  | call(Member, Call)
  | take_back(Member, Call?)  // They may say which call they saw, by the row that it ends on.
  | join(Member)
  | empty_seat(Member, SeatNumber)
  | put_target(Member, TriedLength?, TriedLength?)
  | delete_target(Member)
  | power_cut

test "the server agrees with a plain model of a game" (steps: [(Call?, Step); 12]) with scenarios {
  set_time_limit(5m)
  with_server(() => { follow_model(Band {}, small_game, steps) })
}

// A lead of the small game has three changes, and four bells have 24 rows.
type SmallLength = Int where 3 <= it <= 24

test "the server agrees with that model when the game has a target" (
  ends: (SmallLength, SmallLength),
  steps: [(Call?, Step); 12],
) with scenarios {
  set_time_limit(5m)
  (shortest, longest) = (min(ends.0, ends.1), max(ends.0, ends.1))
  target = json.object().put("min", shortest).put("max", longest).finish()
  with_server(() => {
    follow_model(Band { shortest, longest }, with_target(small_game.trim(), target), steps)
  })
}

// Most drawn steps aren't the captain's, so this has her try a target after every call.
test "the server agrees with that model when the target keeps changing" (
  turns: [(Call, TriedLength?, TriedLength?); 8],
) with scenarios {
  set_time_limit(5m)
  steps =
    turns.map(((call, shortest, longest)) => (some(call), Step.put_target(:ann, shortest, longest)))
  with_server(() => { follow_model(Band {}, small_game, steps) })
}

// A step by just anyone is mostly refused, so before each, whoever is next may make a call.
fn follow_model(take band: Band, game: Text, steps: [(Call?, Step)]) {
  clients = Member.all.map(member => sign_up(member.name))
  path = start_game(clients[0], body: game)
  for (next_call, step) in steps {
    if next_call is some(call) and band.turn() is some(ringer) {
      take_step(edit band, clients, path, :call(ringer, call))
    }

    take_step(edit band, clients, path, step)
    for call in Call.all {
      check_hint(band.lengths_with(call), clients[0].get("{path}/way-home?call={call.name}"))
    }
  }
}

// The small game is over within 12 leads, so its hint never gives up.
fn check_hint(lengths: [Int], hint: Reply) {
  expect if lengths.is_empty() { hint.body == no_way } else { lengths.has(hint.int_at("length")) }
}

fn take_step(edit band: Band, clients: [TestClient], path: Str, step: Step) {
  match step {
    :call(member, choice) =>
      check_call(edit band, member, choice, call(clients[Int(member)], path, choice.name))
    :take_back(member, seen) => {
      ends = if seen is some(call) { band.end_with(call) } else { none }
      query = if ends is some(row) { "?ends={row}" } else { "" }
      reply = clients[Int(member)].delete("{path}/leads/{band.leads.size}{query}")
      expect reply.status() == band.take_back(member, ends)
    }
    :join(member) => {
      invitation = clients[0].get(path).text_at("invitation")
      reply = clients[Int(member)].post("/invitations/{invitation}", "")
      expect reply.status() == band.join(member)
      expect member == :ann or not reply.contains(invitation)
    }
    :empty_seat(member, seat) => {
      reply = clients[Int(member)].delete("{path}/seats/{seat}")
      expect reply.status() == band.empty_seat(member, seat)
    }
    :put_target(member, shortest, longest) => {
      var target = json.object()
      if shortest is some(length) { target = target.put("min", length) }
      if longest is some(length) { target = target.put("max", length) }
      reply = clients[Int(member)].put("{path}/target", target.finish())
      expect reply.status() == band.set_target(member, shortest else 1, longest else 40_320)
    }
    :delete_target(member) =>
      expect clients[Int(member)].delete("{path}/target").status() == band.delete_target(member)
    :power_cut => {
      power_loss()
      start([])
    }
  }

  check_game(band, clients[0].get(path))
  check_paths(band, clients[0].get("{path}/composition").body)
  for member in Member.all {
    client = clients[Int(member)]
    listed = client.get("/games")
    expect client.get(path).status() == if band.is_seen_by(member) { 200 } else { 404 }
    expect listed.int_at("games.size") == if band.is_seen_by(member) { 1 } else { 0 }
    if band.is_seen_by(member) { expect listed.text_at("games.0.status") == band.status() }
  }
}

fn check_call(edit band: Band, member: Member, choice: Call, reply: Reply) {
  (earlier, was_next) = (band.rows().size, band.turn() == member)
  expect reply.status() == band.call(member, choice)
  if reply.status() == 201 {
    expect reply.json_at("rows") == json.encode(band.rows()[earlier..])
  } else if was_next and band.outcome(choice) is :repeats(row, first, again) {
    expect reply.text_at("row") == row
    expect reply.json_at("first_rung") == whereabouts(first)
    expect reply.json_at("repeated_at") == whereabouts(again)
  } else if was_next and band.outcome(choice) is :too_short(length) {
    expect reply.text_at("error") == "too_short" and reply.int_at("length") == length
  } else if was_next {
    expect reply.text_at("error") == "too_long"
  }
}

// A lead of the small game has three changes.
fn whereabouts(number: Int) -> Text {
  lead = number.ceil_div(3)
  json.object()
    .put("number", number)
    .put("lead", lead)
    .put("change", number - 3 * (lead - 1))
    .finish()
}

fn check_game(band: Band, game: Reply) {
  expect game.text_at("status") == band.status() and game.text_at("row") == band.rows().last()
  expect game.json_at("turn")
    == if band.turn() is some(next) { json.quote(next.name) } else { "null" }
  target = json.decode<Target?>(game.json_at("target")) else Target {}
  expect target.min == band.shortest and target.max == band.longest
  expect game.int_at("choices.size") == if band.is_home() { 0 } else { Call.all.size }
  for at in 0..game.int_at("choices.size") {
    is_refused = game.json_at("choices.{at}").contains("refusal")
    expect is_refused == (band.outcome(Call.all[at]) is not :rung(_))
  }

  expect game.int_at("leads.size") == band.leads.size
  for at, lead in band.leads {
    expect game.text_at("leads.{at}.ringer") == lead.ringer.name
    expect game.text_at("leads.{at}.call") == lead.call.name
    expect game.text_at("leads.{at}.ends") == lead.rows.last()
  }
}

// The sheet has each row with its number, and then each bell in its own place.
fn check_paths(band: Band, sheet: Str) {
  (_, grid) = sheet.cut_text("The path of each bell:\n")
  lines = (grid else panic("the sheet has no rows")).lines().filter(line => not line.contains("-"))
  expect lines.size == band.rows().size
  for number, row in band.rows() {
    words = lines[number].words().list()
    expect words[0] == "{number}" and words[1] == row
    for at, bell in "1234".bytes {
      expect words[2 + at].bytes == row.bytes.map(other => if other == bell { bell } else { '.' })
    }
  }
}
