// The steps that scenes share. A scene runs the real server on a simulated network, disk and clock.
import json
import server/scenarios { Reply, TestClient, anonymous, as_user, wait }
import /test/notations
import ../main
import ../method { WrittenCall }

pub fn with_server(scenario: fn()) { scenarios.run(main.main, scenario) }

pub fn sign_up(name: Str) -> TestClient {
  as_user(name).with_login(anonymous().post("/join", "name={name}&password={name}+password", :form))
}

pub fn try_sign_up(name: Str) -> Reply {
  anonymous().post("/join", json.object().put("name", name).put("password", "a password").finish())
}

// Waits for the server to take a deleted account out of its games.
pub fn delete_account(member: TestClient) {
  expect member.delete("/me").status() == 204
  wait(1m)
}

// The body of a request for a game, which by default is of Plain Bob Minor.
pub fn new_game(
  title: Str,
  bells: Int = 6,
  notation: Str = notations.plain_bob_minor,
  bob: Str = "14",
  single: Str = "1234",
) -> Text {
  calls = [
    WrittenCall { name: "bob", notation: bob },
    WrittenCall { name: "single", notation: single },
  ]
  json.object()
    .put("title", title)
    .put("bells", bells)
    .put("notation", notation)
    .put("calls", calls)
    .finish()
}

pub fn with_target(game: Str, target: Str) -> Text {
  "{game.trim_suffix("}")},\"target\":{target}}"
}

pub fn doubles() -> Text {
  new_game("Doubles", 5, notations.plain_bob_doubles, "145", "123")
}

pub fn royal() -> Text { new_game("Royal", 10, notations.plain_bob_royal) }

// Starts a game, has the others join it in order, and returns its path.
pub fn start_game(captain: TestClient, others: [TestClient] = [], body: Text? = none) -> Text {
  game = captain.post("/games", body else new_game("{captain.name}'s game"))
  for ringer in others {
    expect ringer.post("/invitations/{game.text_at("invitation")}", "").status() == 200
  }

  "/games/{game.text_at("id")}"
}

pub fn call(ringer: TestClient, path: Str, name: Str) -> Reply {
  ringer.post("{path}/leads", json.object().put("call", name).finish())
}

// The band makes these calls in turn, starting with its first ringer.
pub fn call_in_turn(band: [TestClient], path: Str, names: Str) {
  for at, name in names.words().list() {
    expect call(band[at % band.size], path, name).status() == 201
  }
}

// Turns the letters p, b and s into the names of their calls.
pub fn spelled(letters: Str) -> Text {
  letters.replace("p", "plain ").replace("b", "bob ").replace("s", "single ")
}

pub const touch_of_108 = "plain bob bob plain bob bob plain bob bob"

pub const no_way = `{"outcome":"none","calls":null,"length":null}`

pub fn follow_hint(ringer: TestClient, path: Str) {
  hint = ringer.get("{path}/way-home")
  for at in 0..hint.int_at("calls.size") {
    call_in_turn([ringer], path, hint.text_at("calls.{at}"))
  }

  game = ringer.get(path)
  expect hint.text_at("outcome") == "found" and game.text_at("status") == "home"
  expect hint.int_at("length") == game.int_at("length")
}
