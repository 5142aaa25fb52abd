// These tests run the real server on a simulated network, disk and clock.
import json
import server/access_test { Customer }
import server/request_search
import server/scenarios { TestClient, anonymous, as_user, day, kill, start, stored_rows, wait }
import ./method { WrittenCall }

fn with_server(scenario: fn()) { scenarios.run(main, scenario) }

fn sign_up(name: Str) -> TestClient {
  as_user(name).with_login(anonymous().post("/join", "name={name}&password={name}+password", :form))
}

fn log_in(name: Str) -> TestClient {
  as_user(name)
    .with_login(anonymous().post("/login", "name={name}&password={name}+password", :form))
}

// The body of a request for a game of Plain Bob Minor.
fn new_game(title: Str) -> Text {
  calls = [
    WrittenCall { name: "bob", notation: "14" },
    WrittenCall { name: "single", notation: "1234" },
  ]
  json.object()
    .put("title", title)
    .put("bells", 6)
    .put("notation", "x16x16x16,12")
    .put("calls", calls)
    .finish()
}

// Starts a game, and returns its path.
fn start_game(captain: TestClient) -> Text {
  id = captain.post("/games", new_game("{captain.name}'s game")).text_at("id")
  "/games/{id}"
}

test "a game survives a crash" with scenarios {
  with_server(() => {
    ann = sign_up("ann")
    path = start_game(ann)
    kill()
    start([])
    game = ann.get(path)
    expect game.text_at("notation") == "x16x16x16x16x16x12"
    expect game.json_at("calls.1") == `{"name":"single","notation":"1234"}`
  })
}

test "a mistake in the notation is pointed out" with scenarios {
  with_server(() => {
    reply = sign_up("ann").post("/games", new_game("Tuesday").replace("x16,", "x18,"))
    expect reply.status() == 400 and reply.text_at("field") == "notation"
    expect reply.text_at("message")
      == "notation: change 6 must be x, or places that these bells have"
  })
}

fn set_up_customer(name: Str) -> Customer {
  (captain, spare) = (sign_up(name), log_in(name))
  _ = start_game(captain)
  Customer { people: [captain], leavers: [(spare, spare.new_request("POST", "/logout", ""))] }
}

test "no route shows or changes another band's games" with scenarios {
  set_time_limit(5m)
  access_test.run(with_server, set_up_customer)
}

test "no sequence of requests breaks a rule" (seed: request_search.Seed) with scenarios {
  request_search.run(with_server, seed, set_up_customer)
}

test "an old session needs the password to delete the account" with scenarios {
  with_server(() => {
    ann = sign_up("ann")
    wait(day)
    expect ann.delete("/me").status() == 403
    expect ann.call("DELETE", "/me", `{"password":"ann password"}`).status() == 204
  })
}
