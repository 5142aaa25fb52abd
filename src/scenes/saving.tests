// What's saved when the server crashes, or when requests arrive together.
import tasks
import server/scenarios { kill, start }
import ./helpers { call, call_in_turn, sign_up, start_game, with_server }

test "a game survives a crash" with scenarios {
  with_server(() => {
    ann = sign_up("ann")
    path = start_game(ann)
    kill()
    start([])
    game = ann.get(path)
    expect game.text_at("notation") == "x16x16x16x16x16x12"
    expect game.json_at("calls.1") == `{"name":"single","notation":"1234"}`
    expect game.json_at("target") == "null"
  })
}

test "when several calls arrive together, a turn is played once" with scenarios {
  with_server(() => {
    (ann, bo, cy) = (sign_up("ann"), sign_up("bo"), sign_up("cy"))
    path = start_game(ann, [bo, cy])
    tries = [(ann, "bob"), (ann, "single"), (cy, "plain")]
    replies = simulate(only: [], () => tasks.map_index(3, i => call(tries[i].0, path, tries[i].1)))
    expect replies.map(reply => reply.status()).sorted() == [201, 409, 409]

    winner = if replies[0].status() == 201 { "bob" } else { "single" }
    game = bo.get(path)
    expect game.int_at("leads.size") == 1 and game.text_at("leads.0.call") == winner
  })
}

test "when a call and a max that rules it out arrive together, just one is accepted"
    with scenarios {
  with_server(() => {
    (ann, bo) = (sign_up("ann"), sign_up("bo"))
    path = start_game(ann, [bo])
    call_in_turn([ann], path, "plain")
    replies = simulate(only: [], () => tasks.map_index(2, i => {
      if i == 0 { call(bo, path, "plain") } else { ann.put("{path}/target", `{"max":12}`) }
    }))

    game = bo.get(path)
    if replies[0].status() == 201 {
      expect replies[1].text_at("error") == "already_longer"
      expect game.int_at("length") == 24 and game.json_at("target") == "null"
    } else {
      expect replies[0].text_at("error") == "too_long" and replies[1].status() == 200
      expect game.int_at("length") == 12 and game.text_at("status") == "stuck"
    }
  })
}

test "whatever fails, a target and its status are saved together" with scenarios {
  with_server(() => {
    ann = sign_up("ann")
    path = start_game(ann)
    call_in_turn([ann], path, "plain")
    reply = simulate(() => ann.put("{path}/target", `{"max":12}`))
    game = ann.get(path)
    is_saved = game.json_at("target") != "null"
    expect is_saved or reply.end is not :status(200)
    expect game.text_at("status") == if is_saved { "stuck" } else { "ringing" }
  })
}

test "whatever fails, an accepted call is kept and a retry isn't rung twice" with scenarios {
  with_server(() => {
    ann = sign_up("ann")
    path = start_game(ann)
    keyed = ann.with_header("idempotency-key", "k")
    reply = simulate(() => call(keyed, path, "bob"))
    if reply.end is :status(201) { expect ann.get(path).int_at("leads.size") == 1 }

    expect call(keyed, path, "bob").status() == 201
    expect ann.get(path).int_at("leads.size") == 1
  })
}
