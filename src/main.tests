// These tests run the real server on a simulated network, disk and clock.
import json
import server/access_test { Customer }
import server/request_search
import server/scenarios { TestClient, anonymous, as_user, day, kill, start, stored_rows, wait }
import ./method { WrittenCall }

fn with_server(scenario: fn()) { scenarios.run(main, scenario) }

fn sign_up(name: Str) -> TestClient {
  as_user(name).with_login(anonymous().post("/join", "name={name}&password={name}+password", :form))
}

fn log_in(name: Str) -> TestClient {
  as_user(name)
    .with_login(anonymous().post("/login", "name={name}&password={name}+password", :form))
}

// The body of a request for a game of Plain Bob Minor.
fn new_game(title: Str) -> Text {
  calls = [
    WrittenCall { name: "bob", notation: "14" },
    WrittenCall { name: "single", notation: "1234" },
  ]
  json.object()
    .put("title", title)
    .put("bells", 6)
    .put("notation", "x16x16x16,12")
    .put("calls", calls)
    .finish()
}

// Starts a game, has the others join it in order, and returns its path.
fn start_game(captain: TestClient, others: [TestClient] = []) -> Text {
  game = captain.post("/games", new_game("{captain.name}'s game"))
  for ringer in others {
    expect ringer.post("/invitations/{game.text_at("invitation")}", "").status() == 200
  }

  "/games/{game.text_at("id")}"
}

test "a game survives a crash" with scenarios {
  with_server(() => {
    ann = sign_up("ann")
    path = start_game(ann)
    kill()
    start([])
    game = ann.get(path)
    expect game.text_at("notation") == "x16x16x16x16x16x12"
    expect game.json_at("calls.1") == `{"name":"single","notation":"1234"}`
  })
}

test "a mistake in the notation is pointed out" with scenarios {
  with_server(() => {
    reply = sign_up("ann").post("/games", new_game("Tuesday").replace("x16,", "x18,"))
    expect reply.status() == 400 and reply.text_at("field") == "notation"
    expect reply.text_at("message")
      == "notation: change 6 must be x, or places that these bells have"
  })
}

test "a method that can't be rung for one lead is refused" with scenarios {
  with_server(() => {
    body = new_game("Tuesday").replace("x16x16x16,12", "x16.16x")
    expect sign_up("ann").post("/games", body).text_at("field") == "notation"
  })
}

test "the band sees a game, and nobody else does" with scenarios {
  with_server(() => {
    (ann, bo, cy) = (sign_up("ann"), sign_up("bo"), sign_up("cy"))
    path = start_game(ann, [bo, bo])
    for client in [ann, bo] {
      game = client.get(path)
      expect game.int_at("ringers.size") == 2 and game.text_at("ringers.1.name") == "bo"
      expect game.contains("invitation") == (client.name == "ann")
      expect client.get("/games").int_at("games.size") == 1
    }

    expect cy.get(path).status() == 404 and cy.get("/games").int_at("games.size") == 0
    expect cy.post("/invitations/guess", "").status() == 404
    expect anonymous().get(path).status() == 401
  })
}

test "games are listed in pages, newest first" with scenarios {
  with_server(() => {
    ann = sign_up("ann")
    for title in ["A", "B", "C"] { _ = ann.post("/games", new_game(title)) }
    first = ann.get("/games?limit=2")
    expect first.text_at("games.0.title") == "C" and first.text_at("games.1.title") == "B"
    second = ann.get("/games?limit=2&from={first.text_at("next")}")
    expect second.text_at("games.0.title") == "A" and second.json_at("next") == "null"
  })
}

fn set_up_customer(name: Str) -> Customer {
  (captain, spare, ringer) = (sign_up(name), log_in(name), sign_up("{name}-ringer"))
  _ = start_game(captain, [ringer])
  Customer {
    people: [captain, ringer],
    leavers: [(spare, spare.new_request("POST", "/logout", ""))],
  }
}

test "no route shows or changes another band's games" with scenarios {
  set_time_limit(5m)

  // An invitation works for whoever has been told it.
  access_test.run(with_server, set_up_customer, [
    :shared_input("POST /invitations/:invitation", "invitation"),
  ])
}

test "no sequence of requests breaks a rule" (seed: request_search.Seed) with scenarios {
  request_search.run(with_server, seed, set_up_customer)
}

test "an old session needs the password to delete the account" with scenarios {
  with_server(() => {
    ann = sign_up("ann")
    wait(day)
    expect ann.delete("/me").status() == 403
    expect ann.call("DELETE", "/me", `{"password":"ann password"}`).status() == 204
  })
}
