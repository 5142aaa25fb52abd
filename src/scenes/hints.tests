// Asking the way home. src/way_home.tests tests the searches themselves.
import json
import server/scenarios
import /test/notations
import ./helpers {
  call, call_in_turn, doubles, follow_hint, new_game, no_way, royal, sign_up, spelled, start_game,
  touch_of_108, with_server, with_target,
}

test "a band that follows the hint comes home" with scenarios {
  with_server(() => {
    ann = sign_up("ann")
    path = start_game(ann)
    call_in_turn([ann], path, "plain bob single plain single")
    follow_hint(ann, path)
  })
}

test "the hint finds a short way home on many bells" with scenarios {
  (bells, notation, calls, row) = each(
    (12, notations.cambridge_maximus, "plain plain", "19E7T5038264"),
    (10, notations.plain_bob_royal, "plain bob", "1357920486"),
  )
  with_server(() => {
    ann = sign_up("ann")
    path = "/games/{ann.post("/games", new_game("Many bells", bells, notation)).text_at("id")}"
    call_in_turn([ann], path, calls)
    expect ann.get(path).text_at("row") == row
    follow_hint(ann, path)
    length = ann.get(path).int_at("length")
    expect ann.get("{path}/way-home").body
      == "\{\"outcome\":\"found\",\"calls\":[],\"length\":{length}}"
  })
}

test "the hint needs no target to find a way that's more than 12 leads long" with scenarios {
  set_time_limit(2m)
  (game, letters) = each(
    (royal(), "psp"),
    (with_target(royal(), "\{}"), "psp"),
    (new_game("Maximus", 12, notations.plain_bob_maximus), "bp"),
    (new_game("Bristol", 8, notations.bristol_major), "sbspsbp"),
  )
  with_server(() => {
    ann = sign_up("ann")
    path = start_game(ann, body: game)
    call_in_turn([ann], path, spelled(letters))
    expect ann.get("{path}/way-home").text_at("outcome") == "found"
    follow_hint(ann, path)
  })
}

test "with no target, the hint finds a way of more than 12 leads for a call that's tried"
    with scenarios {
  with_server(() => {
    ann = sign_up("ann")
    path = start_game(ann, body: royal())
    call_in_turn([ann], path, "plain single")
    hint = ann.get("{path}/way-home?call=plain")
    expect hint.text_at("outcome") == "found" and hint.text_at("calls.0") == "plain"
  })
}

test "with no target, one plain lead is followed by the rest of the plain course" with scenarios {
  with_server(() => {
    ann = sign_up("ann")
    path = start_game(ann)
    call_in_turn([ann], path, "plain")
    expect ann.get("{path}/way-home").body
      == `{"outcome":"found","calls":["plain","plain","plain","plain"],"length":60}`
  })
}

test "the hint keeps to the ways that it's known to give" with scenarios {
  set_time_limit(2m)
  bristol = new_game("Bristol", 8, notations.bristol_major)
  (game, letters, way, length) = each(
    (new_game("Major", 8, notations.plain_bob_major), "bspbppsbpspb", "pbbppbspbpb", 368),
    (royal(), "pb", "pbbbbpbpbbbb", 280),
    (bristol, "sbspsbp", "pbppspppbbpspp", 642),
    (with_target(bristol, "\{}"), "sbspsbp", "pbppspppbbpspp", 642),
    (with_target(new_game("Minor"), `{"min":120,"max":240}`), "p", "pbbpppbbp", 120),
  )
  with_server(() => {
    ann = sign_up("ann")
    path = start_game(ann, body: game)
    call_in_turn([ann], path, spelled(letters))
    hint = ann.get("{path}/way-home")
    expect hint.json_at("calls") == json.encode(spelled(way).words().list())
    expect hint.int_at("length") == length
  })
}

test "the hint's length stops at rounds, even in the middle of a lead" with scenarios {
  with_server(() => {
    ann = sign_up("ann")
    path = start_game(ann, body: new_game("Hunt", 3, "3.1.3.1", "3", "1.3"))
    call_in_turn([ann], path, "plain")
    expect ann.get("{path}/way-home").body == `{"outcome":"found","calls":["plain"],"length":6}`
  })
}

test "the hint says that there's no way home, before the band gets stuck" with scenarios {
  with_server(() => {
    ann = sign_up("ann")
    path = start_game(ann, body: doubles())
    call_in_turn([ann], path, "bob plain bob plain single")
    game = ann.get(path)
    expect game.text_at("row") == "12435" and game.text_at("status") == "ringing"
    expect ann.get("{path}/way-home").body == no_way
  })
}

test "any ringer may try a call, and trying changes nothing" with scenarios {
  with_server(() => {
    (ann, bo, cy) = (sign_up("ann"), sign_up("bo"), sign_up("cy"))
    path = start_game(ann, [bo], with_target(doubles(), `{"min":120,"max":120}`))
    call_in_turn([ann, bo], path, "bob plain")
    game = ann.get(path)
    expect game.text_at("row") == "13425" and not game.contains("refusal")
    for ringer in [ann, bo] {
      for name in ["plain", "single"] {
        hint = ringer.get("{path}/way-home?call={name}")
        expect hint.text_at("outcome") == "found" and hint.text_at("calls.0") == name
        expect hint.int_at("calls.size") == 10 and hint.int_at("length") == 120
      }

      expect ringer.get("{path}/way-home?call=bob").body == no_way
    }

    for name in ["plain", "extreme"] {
      expect cy.get("{path}/way-home?call={name}").status() == 404
    }

    for name in ["extreme", "Plain", ""] {
      refused = bo.get("{path}/way-home?call={name}")
      expect refused.status() == 400 and refused.body == call(ann, path, name).body
    }

    expect ann.get(path).body == game.body
  })
}

test "no call can be tried once the bells are home" with scenarios {
  with_server(() => {
    ann = sign_up("ann")
    path = start_game(ann)
    call_in_turn([ann], path, touch_of_108)
    expect ann.get("{path}/way-home").body == `{"outcome":"found","calls":[],"length":108}`
    expect ann.get("{path}/way-home?call=plain").body == no_way
    expect ann.get("{path}/way-home?call=extreme").text_at("error") == "unknown_call"
  })
}
