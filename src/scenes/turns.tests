// Making calls, scoring them and taking them back.
import json
import server/scenarios
import /test/notations
import ./helpers { call, call_in_turn, new_game, sign_up, start_game, with_server }

test "ringers take turns until the bells are home" with scenarios {
  with_server(() => {
    (ann, bo) = (sign_up("ann"), sign_up("bo"))
    path = start_game(ann, [bo])
    expect call(bo, path, "bob").text_at("error") == "not_your_turn"
    expect call(ann, path, "extreme").text_at("error") == "unknown_call"

    first = call(ann, path, "bob")
    expect first.text_at("rows.0") == "214365" and first.text_at("rung.ends") == "123564"
    expect first.text_at("turn") == "bo"
    call_in_turn([bo, ann], path, "bob bob")

    game = bo.get(path)
    expect game.text_at("status") == "home" and game.int_at("length") == 36
    expect game.text_at("leads.1.ringer") == "bo" and game.json_at("turn") == "null"
    expect call(each(ann, bo), path, "plain").text_at("error") == "finished"
  })
}

test "points go to whoever called the lead, and nobody wins before the bells are home"
    with scenarios {
  with_server(() => {
    (ann, bo) = (sign_up("ann"), sign_up("bo"))
    path = start_game(ann, [bo])
    call_in_turn([ann, bo], path, "plain plain plain plain")
    expect not ann.get(path).contains(`"winner":true`)

    expect call(ann, path, "plain").json_at("rung.points") == `{"music":8,"homecoming":10}`
    game = ann.get(path)
    expect game.int_at("ringers.0.points") == 6 + 10 + 18
      and game.json_at("ringers.0.winner") == "true"
    expect game.int_at("ringers.1.points") == 0 + 8 and game.json_at("ringers.1.winner") == "false"
  })
}

test "a tie is shared, and a finished game's sheet follows its target" with scenarios {
  with_server(() => {
    (ann, bo) = (sign_up("ann"), sign_up("bo"))
    path =
      start_game(ann, [bo], new_game("Grandsire", 5, notations.grandsire_doubles, "3.1", "3.123"))
    call_in_turn([ann, bo], path, "bob bob")
    game = ann.get(path)
    expect game.text_at("status") == "home" and game.int_at("length") == 20
    for at, name in ["ann", "bo"] {
      expect game.int_at("ringers.{at}.points") == 4
      expect game.json_at("ringers.{at}.winner") == "true"
      expect ann.get("{path}/composition").body.contains(" 4  {name.pad_end(6)}  wins\n")
    }

    expect ann.put("{path}/target", `{"min": 20, "max": 20}`).status() == 200
    expect ann.get("{path}/composition").body.lines()[2] == "Target: 20 changes"
    expect ann.delete("{path}/target").status() == 204
    expect ann.get("{path}/composition").body.lines()[2] == "Method: 3.1.5.1.5.1.5.1.5.1"
  })
}

test "a refused call names the row and where it was first rung, and changes nothing"
    with scenarios {
  with_server(() => {
    (ann, bo) = (sign_up("ann"), sign_up("bo"))
    path = start_game(ann, [bo])
    call_in_turn([ann, bo], path, "plain bob bob")
    before = bo.get(path).body

    refused = call(bo, path, "bob")
    expect refused.status() == 409 and refused.text_at("row") == "135264"
    expect refused.json_at("first_rung") == `{"number":12,"lead":1,"change":12}`
    expect refused.json_at("repeated_at") == `{"number":48,"lead":4,"change":12}`
    expect refused.text_at("message")
      == "That call would repeat 135264, first rung at row 12, which is change 12 of lead 1."
    expect bo.get(path).body == before
    expect call(bo, path, "plain").status() == 201
  })
}

test "a game shows what each call would do next" with scenarios {
  with_server(() => {
    ann = sign_up("ann")
    path = start_game(ann)
    call_in_turn([ann], path, "plain bob bob")
    game = ann.get(path)
    expect game.text_at("choices.1.refusal") == call(ann, path, "bob").text_at("message")

    rung = call(ann, path, "single")
    expect game.text_at("choices.2.call") == "single"
    expect game.text_at("choices.2.ends") == rung.text_at("rung.ends")
    expect game.json_at("choices.2.points") == rung.json_at("rung.points")
  })
}

test "a call from a row that the bells have left is refused" with scenarios {
  with_server(() => {
    ann = sign_up("ann")
    path = start_game(ann)
    body = `{"call":"bob","from":"123456"}`
    expect ann.post("{path}/leads", body).status() == 201
    expect ann.post("{path}/leads", body).text_at("error") == "moved_on"
  })
}

test "the captain gets a stuck band going again by taking a lead back" with scenarios {
  with_server(() => {
    (ann, bo) = (sign_up("ann"), sign_up("bo"))
    cambridge = ann.post("/games", new_game("Cambridge", 6, notations.cambridge_minor))
    path = "/games/{cambridge.text_at("id")}"
    _ = bo.post("/invitations/{cambridge.text_at("invitation")}", "")
    at_start = ann.get(path).body
    expect call(ann, path, "single").text_at("status") == "stuck"
    expect call(bo, path, "plain").text_at("error") == "repeated_row"

    expect bo.delete("{path}/leads/1").status() == 403
    expect ann.delete("{path}/leads/2").text_at("error") == "not_last_lead"
    expect ann.delete("{path}/leads/1").status() == 204
    expect ann.delete("{path}/leads/{each(0, 1)}").text_at("error") == "not_last_lead"
    expect ann.get(path).body == at_start
  })
}

test "a take-back that's retried leaves a fresh call alone" with scenarios {
  with_server(() => {
    (ann, bo) = (sign_up("ann"), sign_up("bo"))
    path = start_game(ann, [bo])
    call_in_turn([ann], path, "plain")
    expect call(bo, path, "bob").text_at("rung.ends") == "135642"
    expect ann.delete("{path}/leads/2?ends=135642").status() == 204
    expect call(bo, path, "single").text_at("rung.ends") == "153642"

    before = ann.get(path).body
    retry = ann.delete("{path}/leads/2?ends=135642")
    expect retry.status() == 409 and retry.text_at("error") == "moved_on"
    expect ann.delete("{path}/leads/1?ends=135642").text_at("error") == "not_last_lead"
    expect bo.delete("{path}/leads/2?ends=135642").text_at("error") == "not_captain"
    expect ann.get(path).body == before
    expect ann.delete("{path}/leads/2?ends=153642").status() == 204
  })
}

test "a take-back's row is read as a call's is" with scenarios {
  with_server(() => {
    ann = sign_up("ann")
    maximus = new_game("Maximus", 12, notations.plain_bob_maximus)
    path = "/games/{ann.post("/games", maximus).text_at("id")}"
    expect call(ann, path, "plain").text_at("rung.ends") == "13527496E8T0"
    for row in ["", "nonsense", "13527496E8T"] {
      expect ann.post("{path}/leads", json.object().put("call", "bob").put("from", row).finish())
          .text_at("error")
        == "moved_on"
      expect ann.delete("{path}/leads/1?ends={row}").text_at("error") == "moved_on"
    }

    expect ann.delete("{path}/leads/1?ends=13527496e8t0").status() == 204
  })
}
