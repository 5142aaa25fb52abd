// Ringing to a target, and changing it.
import server/scenarios { Reply, TestClient, kill, start }
import /test/notations
import ../examples
import ./helpers {
  call, call_in_turn, doubles, follow_hint, new_game, no_way, sign_up, spelled, start_game,
  with_server, with_target,
}

test "a target is shown with both of its numbers" with scenarios {
  (sent, shown) = each(
    (`{"min":1,"max":10}`, `{"min":1,"max":10}`),
    (`{"min":7,"max":13}`, `{"min":7,"max":13}`),
    (`{"max":5000}`, `{"min":1,"max":5000}`),
    (`{"min":120}`, `{"min":120,"max":40320}`),
    (`{}`, `{"min":1,"max":40320}`),
    ("null", "null"),
  )
  with_server(() => {
    expect sign_up("ann").post("/games", with_target(doubles(), sent)).json_at("target") == shown
  })
}

test "a target that makes no sense is refused, and named, in a new game or an old one"
    with scenarios {
  with_server(() => {
    (ann, bo) = (sign_up("ann"), sign_up("bo"))
    path = start_game(bo, body: doubles())
    call_in_turn([bo], path, "plain")
    for (target, field) in [
      (`{"min":0}`, "target.min"),
      (`{"min":50,"max":40}`, "target"),
      (`{"max":40321}`, "target.max"),
      (`{"min":60.5}`, "target.min"),
      (`{"min":"60"}`, "target.min"),
      (`{"min":121}`, "target.min"),
      (`{"max":9}`, "target"),
      ("120", "target"),
      (`{"least":60}`, "target.least"),
    ] {
      refused = ann.post("/games", with_target(doubles(), target))
      expect refused.status() == 400 and refused.text_at("field") == field
      unchanged = bo.put("{path}/target", target)
      expect unchanged.status() == 400 and unchanged.body == refused.body
    }

    // This comes round after six changes, before any call can act.
    hunt = new_game("Hunt", 4, "12.14.12.14.12.14x", "14", "34")
    expect ann.post("/games", with_target(hunt, `{"min":7}`)).text_at("field") == "target"
    expect ann.get("/games").int_at("games.size") == 0
    expect ann.post("/games", with_target(hunt, `{"min":6,"max":6}`)).status() == 201
    expect bo.put("{start_game(bo, body: hunt)}/target", `{"min":7}`).text_at("field") == "target"
  })
}

test "a band that rings a 120 can't come home in 40" with scenarios {
  with_server(() => {
    (ann, bo) = (sign_up("ann"), sign_up("bo"))
    path = start_game(ann, [bo], with_target(doubles(), `{"min":120,"max":120}`))
    call_in_turn([ann, bo], path, "plain plain plain")
    before = bo.get(path)
    if each(false, true) {
      kill()
      start([])
    }

    refused = call(bo, path, "plain")
    expect refused.status() == 409 and refused.text_at("error") == "too_short"
    expect refused.int_at("length") == 40
    expect refused.text_at("message")
      == "That call would bring rounds at row 40, short of 120 changes."
    expect before.text_at("choices.0.refusal") == refused.text_at("message")
    expect bo.get(path).body == before.body and before.text_at("turn") == "bo"

    call_in_turn([bo, ann], path, "bob plain plain plain bob plain plain plain bob")
    game = ann.get(path)
    expect game.text_at("status") == "home" and game.int_at("length") == 120
    expect game.int_at("ringers.0.points") == 17 and game.int_at("ringers.1.points") == 28
    for sheet in ["composition", "composition/5"] {
      expect bo.get("{path}/{sheet}").body.lines()[2] == "Target: 120 changes"
    }
  })
}

test "a band that reaches its max is stuck, until the captain takes leads back" with scenarios {
  with_server(() => {
    ann = sign_up("ann")
    path = start_game(ann, body: with_target(new_game("Short"), `{"max":40}`))
    call_in_turn([ann], path, "plain bob")
    expect ann.get(path).text_at("status") == "ringing"
    expect ann.get("{path}/way-home").body == no_way

    expect call(ann, path, "bob").text_at("status") == "stuck"
    game = ann.get(path)
    for (at, name) in [(0, "plain"), (2, "single")] {
      refused = call(ann, path, name)
      expect refused.status() == 409 and refused.text_at("error") == "too_long"
      expect refused.text_at("message") == "That call would take the game past 40 changes."
      expect game.text_at("choices.{at}.refusal") == refused.text_at("message")
    }

    repeat = call(ann, path, "bob")
    expect repeat.text_at("row") == "135264" and repeat.int_at("first_rung.number") == 12
    expect ann.get(path).body == game.body and game.int_at("length") == 36

    for lead in reverse 1..4 { expect ann.delete("{path}/leads/{lead}").status() == 204 }
    follow_hint(ann, path)
    expect ann.get(path).int_at("length") == 36
  })
}

test "a call past the limit is refused in other words if the game has no target" with scenarios {
  set_time_limit(5m)
  with_server(() => {
    ann = sign_up("ann")
    path = start_game(ann, body: new_game("Longest", 16, notations.longest_lead))
    call_in_turn([ann], path, spelled("bsspppbspsssbbbs".repeat(20)[..315]))

    past_the_max = "That call would take the game past 40320 changes."
    for message in ["A game has at most 40320 changes.", past_the_max] {
      game = ann.get(path)
      expect game.text_at("status") == "stuck" and game.int_at("length") == 40_320
      expect game.text_at("choices.0.refusal") == past_the_max
      refused = call(ann, path, "plain")
      expect refused.status() == 409 and refused.text_at("error") == "too_long"
      expect refused.text_at("message") == message
      expect ann.put("{path}/target", "\{}").status() == 200
    }
  })
}

// Has the captain change the target, and returns the game as it then is.
fn put_target(captain: TestClient, path: Str, target: Str) -> Reply {
  reply = captain.put("{path}/target", target)
  expect reply.status() == 200 and reply.body == captain.get(path).body
  expect captain.get("/games").text_at("games.0.status") == reply.text_at("status")
  reply
}

const sheets: List<Text> = ["composition", "composition/5"]

test "a band that set out for a 120 settles for 40" with scenarios {
  with_server(() => {
    (ann, bo) = (sign_up("ann"), sign_up("bo"))
    path = start_game(ann, [bo], with_target(doubles(), `{"min":120,"max":120}`))
    call_in_turn([ann, bo], path, "plain plain plain")
    expect call(bo, path, "plain").text_at("error") == "too_short"

    game = put_target(ann, path, `{"min":40,"max":120}`)
    expect game.json_at("target") == `{"min":40,"max":120}` and game.text_at("turn") == "bo"
    expect game.text_at("choices.0.ends") == "12345"

    kill()
    start([])
    expect call(bo, path, "plain").text_at("status") == "home"
    expect bo.get(path).int_at("length") == 40
    for sheet in sheets {
      expect bo.get("{path}/{sheet}").body.lines()[2] == "Target: 40 to 120 changes"
    }
  })
}

test "a higher max frees a stuck band, but lets no row be repeated" with scenarios {
  with_server(() => {
    ann = sign_up("ann")
    path = start_game(ann, body: with_target(new_game("Short"), `{"max":40}`))
    call_in_turn([ann], path, "plain bob bob")
    expect ann.get(path).text_at("status") == "stuck"

    expect put_target(ann, path, `{"max":108}`).text_at("status") == "ringing"
    hint = ann.get("{path}/way-home")
    expect hint.text_at("outcome") == "found" and hint.int_at("length") <= 108
    repeat = call(ann, path, "bob")
    expect repeat.text_at("error") == "repeated_row" and repeat.text_at("row") == "135264"

    call_in_turn([ann], path, "plain bob bob plain bob bob")
    game = ann.get(path)
    expect game.text_at("status") == "home" and game.int_at("length") == 108
  })
}

test "a lower min lets a quarter peal come round in the middle of a lead" with scenarios {
  with_server(() => {
    ann = sign_up("ann")
    yorkshire = new_game("Yorkshire", 8, notations.yorkshire_major)
    path = start_game(ann, body: with_target(yorkshire, `{"min":1251,"max":1350}`))
    call_in_turn([ann], path, spelled(examples.yorkshire_quarter_peal))
    expect ann.get(path).text_at("status") == "stuck"

    _ = put_target(ann, path, `{"min":1250,"max":1350}`)
    expect ann.get("{path}/way-home?call=plain").body
      == `{"outcome":"found","calls":["plain"],"length":1250}`
    expect call(ann, path, "plain").text_at("status") == "home"
  })
}

test "a game is given a target, then another in its place, and then none" with scenarios {
  with_server(() => {
    ann = sign_up("ann")
    path = start_game(ann)
    call_in_turn([ann], path, "plain plain plain plain")
    before = ann.get(path)

    expect put_target(ann, path, `{"min":120}`).json_at("target") == `{"min":120,"max":40320}`
    refused = call(ann, path, "plain")
    expect refused.text_at("error") == "too_short" and refused.int_at("length") == 60

    game = put_target(ann, path, `{"max":55}`)
    expect game.json_at("target") == `{"min":1,"max":55}` and game.text_at("status") == "stuck"
    expect ann.get("{path}/way-home").body == no_way

    for _ in 0..2 { expect ann.delete("{path}/target").status() == 204 }
    expect ann.get(path).body == before.body and before.json_at("target") == "null"
    expect ann.get("/games").text_at("games.0.status") == "ringing"
    for sheet in sheets { expect not ann.get("{path}/{sheet}").contains("Target") }
    expect call(ann, path, "plain").text_at("status") == "home"
    expect ann.get(path).int_at("length") == 60
  })
}

test "only the captain changes the target, even without a seat" with scenarios {
  with_server(() => {
    (ann, bo, cy) = (sign_up("ann"), sign_up("bo"), sign_up("cy"))
    path = start_game(ann, [bo], with_target(doubles(), `{"min":120,"max":120}`))
    before = ann.get(path).body
    senseless = [`{"min":0}`, `{"min":50,"max":40}`, `{"min":121}`, `{"max":9}`, "null", ""]
    for target in senseless { expect ann.put("{path}/target", target).status() == 400 }
    for (other, status, code) in [(bo, 403, "not_captain"), (cy, 404, "not_found")] {
      refused = other.delete("{path}/target")
      expect refused.status() == status and refused.text_at("error") == code
      for target in senseless[..] + [`{"max":60}`] {
        reply = other.put("{path}/target", target)
        expect reply.status() == status and reply.body == refused.body
      }
    }

    expect ann.get(path).body == before
    expect ann.delete("{path}/seats/1").status() == 204
    expect put_target(ann, path, `{"max":60}`).json_at("target") == `{"min":1,"max":60}`
    expect ann.delete("{path}/target").status() == 204
  })
}

test "a target that the game has already missed is refused" with scenarios {
  (calls, target, code) = each(
    ("plain plain plain", `{"max":35}`, "already_longer"),
    ("bob bob bob", `{"max":35}`, "already_longer"),
    ("bob bob bob", `{"min":37}`, "already_home"),
  )
  with_server(() => {
    ann = sign_up("ann")
    path = start_game(ann)
    call_in_turn([ann], path, calls)
    before = ann.get(path)
    refused = ann.put("{path}/target", target)
    expect refused.status() == 409 and refused.text_at("error") == code
    expect ann.get(path).body == before.body

    game = put_target(ann, path, `{"min":36,"max":36}`)
    for part in ["leads", "ringers"] { expect game.json_at(part) == before.json_at(part) }
  })
}
