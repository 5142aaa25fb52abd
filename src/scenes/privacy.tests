// Who may see and change a game, and what nobody else can find out.
import server/access_test { Customer }
import server/request_search
import server/scenarios { anonymous, checkpoint, wait }
import server/two_worlds
import ./helpers { call, call_in_turn, new_game, sign_up, start_game, with_server }

test "the band sees a game, and nobody else does" with scenarios {
  with_server(() => {
    (ann, bo, cy) = (sign_up("ann"), sign_up("bo"), sign_up("cy"))
    path = start_game(ann, [bo, bo])
    for client in [ann, bo] {
      game = client.get(path)
      expect game.int_at("ringers.size") == 2 and game.text_at("ringers.1.name") == "bo"
      expect game.contains("invitation") == (client.name == "ann")
      expect client.get("/games").int_at("games.size") == 1
    }

    expect cy.get(path).status() == 404 and cy.get("/games").int_at("games.size") == 0
    expect cy.post("/invitations/guess", "").status() == 404
    expect anonymous().get(path).status() == 401
  })
}

fn set_up_customer(name: Str) -> Customer {
  (captain, ringer, spare) = (sign_up(name), sign_up("{name}-ringer"), sign_up("{name}-spare"))
  path = start_game(captain, [ringer, spare])
  expect captain.post("{path}/leads", `{"call":"bob","from":"123456"}`).status() == 201
  expect call(ringer, path, "plain").status() == 201
  expect captain.put("{path}/target", `{"min":36,"max":720}`).status() == 200
  Customer {
    people: [captain, ringer],
    leavers: [(spare, captain.new_request("DELETE", "{path}/seats/3", ""))],
  }
}

test "no route shows or changes another band's games" with scenarios {
  set_time_limit(5m)

  // An invitation works for whoever has been told it.
  access_test.run(with_server, set_up_customer, [
    :shared_input("POST /invitations/:invitation", "invitation"),
  ])
}

// An invitation works for whoever has been told it, so these leave out the route that takes one.
test "nobody outside a game can tell that it exists" with scenarios {
  set_time_limit(5m)
  two_worlds.run(with_server, except: ["POST /invitations/:invitation"], scene: worlds => {
    (ann, bo) = (sign_up("ann"), sign_up("bo"))
    _ = start_game(bo, [ann])
    _ = worlds.secretly(ann, [bo, anonymous()], () => ann.post("/games", new_game("Secret")))
    worlds.also_get(["/games?limit=1"])
  })
}

test "a ringer who has been dropped can't tell that the game goes on" with scenarios {
  set_time_limit(5m)
  two_worlds.run(with_server, except: ["POST /invitations/:invitation"], scene: worlds => {
    (ann, bo) = (sign_up("ann"), sign_up("bo"))
    path = start_game(ann, [bo])
    expect ann.delete("{path}/seats/2").status() == 204
    _ = worlds.secretly(ann, [bo], () => call(ann, path, "bob"))
  })
}

test "a ringer can't tell what the invitation is" with scenarios {
  set_time_limit(5m)
  two_worlds.run(with_server, except: ["POST /invitations/:invitation"], scene: worlds => {
    (ann, bo, cy) = (sign_up("ann"), sign_up("bo"), sign_up("cy"))
    path = start_game(ann, [bo, cy])
    expect cy.delete("{path}/seats/3").status() == 204
    call_in_turn([ann, bo], path, "plain bob bob")

    // Cy has left already, so dropping him changes nothing but the invitation.
    _ = worlds.secretly(ann, [bo, cy], () => ann.delete("{path}/seats/3"))
    expect call(bo, path, "bob").text_at("error") == "repeated_row"
    expect call(bo, path, "extreme").text_at("error") == "unknown_call"
    expect bo.delete("{path}/leads/3").text_at("error") == "not_captain"
    expect call(bo, path, "plain").status() == 201
    expect call(bo, path, "plain").text_at("error") == "not_your_turn"
  })
}

test "an invitation stays out of the log, though it's sent in a path" with scenarios {
  with_server(() => {
    (ann, bo, cy) = (sign_up("ann"), sign_up("bo"), sign_up("cy"))
    since = checkpoint()
    path = start_game(ann, [bo])
    game = ann.get(path)
    join = "/invitations/{game.text_at("invitation")}"
    call_in_turn([ann, bo], path, "bob bob bob")
    expect cy.post(join, "").status() == 409
    expect anonymous().post(join, "").status() == 401
    expect cy.get(join).status() == 405

    wait(1m)
    expect since.places_reached(game.text_at("id")) == [:log]
    expect since.places_reached(game.text_at("invitation")) == []
  })
}

test "no sequence of requests breaks a rule" (seed: request_search.Seed) with scenarios {
  request_search.run(with_server, seed, set_up_customer)
}
