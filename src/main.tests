// These tests run the real server on a simulated network, disk and clock.
import json
import tasks
import server/scenarios {
  Reply, anonymous, as_user, becomes_true, day, kill, start, stored_rows, wait,
}
import server/verbs { Verbs }
import ./examples
import ./game { Game }
import ./model { Member }
import ./scenes/helpers {
  call, call_in_turn, delete_account, new_game, sign_up, start_game, touch_of_108, with_server,
  with_target,
}

test "a game survives a crash" with scenarios {
  with_server(() => {
    ann = sign_up("ann")
    path = start_game(ann)
    kill()
    start([])
    game = ann.get(path)
    expect game.text_at("notation") == "x16x16x16x16x16x12"
    expect game.json_at("calls.1") == `{"name":"single","notation":"1234"}`
    expect game.json_at("target") == "null"
  })
}

test "a mistake in the notation is pointed out" with scenarios {
  with_server(() => {
    reply = sign_up("ann").post("/games", new_game("Tuesday").replace("x16,", "x18,"))
    expect reply.status() == 400 and reply.text_at("field") == "notation"
    expect reply.text_at("message")
      == "notation: change 6 must be x, or places that these bells have"
  })
}

test "a method that can't be rung for one lead is refused" with scenarios {
  with_server(() => {
    body = new_game("Tuesday").replace("x16x16x16,12", "x16.16x")
    expect sign_up("ann").post("/games", body).text_at("field") == "notation"
  })
}

test "a first lead that repeats is the notation's fault, unless the min is past the last row"
    with scenarios {
  with_server(() => {
    ann = sign_up("ann")
    for (target, field) in [
      (`{"max": 2}`, "notation"),
      (`{"min": 720}`, "notation"),
      (`{"min": 721}`, "target.min"),
    ] {
      refused = ann.post("/games", with_target(new_game("Tuesday", 6, "x16.16x"), target))
      expect refused.status() == 400 and refused.text_at("field") == field
    }
  })
}

test "a space in notation separates changes, and a game needs no calls" with scenarios {
  with_server(() => {
    body = `{"title": "Spaced", "bells": 4, "notation": "12 34", "calls": []}`
    game = sign_up("ann").post("/games", body)
    expect game.status() == 201 and game.text_at("notation") == "12.34"
    expect game.int_at("choices.size") == 1 and game.text_at("choices.0.call") == "plain"
    expect game.text_at("choices.0.ends") == "2143"
  })
}

fn try_sign_up(name: Str) -> Reply {
  anonymous().post("/join", json.object().put("name", name).put("password", "a password").finish())
}

test "nobody signs up under the name of a deleted account" with scenarios {
  with_server(() => {
    refused = try_sign_up(each("(departed)", "(Departed)"))
    expect refused.status() == 400 and refused.text_at("error") == "bad_name"
    expect try_sign_up("departed").text_at("name") == "departed"
  })
}

test "whatever a deleted account is shown as, nobody takes that name in any letter case" (
  capitals: [Bool; 8],
) with scenarios {
  with_server(() => {
    (ann, bo) = (sign_up("ann"), sign_up("bo"))
    path = start_game(ann, [bo])
    delete_account(bo)
    var name = ""
    for at, byte in ann.get(path).text_at("ringers.1.name").bytes {
      name.push_char(Char(if capitals[at % capitals.size] { byte.upper_ascii() } else { byte }))
    }

    refused = try_sign_up(name)
    expect refused.status() == 400 and refused.text_at("error") == "bad_name"
  })
}

table Mark         | text: Str {
  space            | " "
  no_break_space   | "\u{a0}"
  wide_space       | "\u{3000}"
  zero_width_space | "\u{200b}"
  letter           | "a"
}

test "a new game's title is accepted, as it is, just when it shows something" (marks: [Mark; 3])
    with scenarios {
  with_server(() => {
    title = marks.map(mark => mark.text).join("")
    reply = sign_up("ann").post("/games", new_game(title))
    if marks.has(:letter) {
      expect reply.status() == 201 and reply.text_at("title") == title
    } else {
      expect reply.status() == 400 and reply.text_at("field") == "title"
    }
  })
}

test "a title can't be just spaces" with scenarios {
  with_server(() => {
    ann = sign_up("ann")
    refused = ann.post("/games", new_game("   "))
    expect refused.status() == 400 and refused.text_at("field") == "title"
    expect ann.post("/games", new_game(" a ")).text_at("title") == " a "
  })
}

// A server that saves what an earlier release could: any name, and a game whose title is a space.
fn earlier_release() {
  with saved_state.Store = database.open() {
    http.serve(
      "127.0.0.1",
      8090,
      http.Config {},
      sign_in,
      http.coded_errors,
      add_earlier_routes,
      store: database.upkeep(),
    )
  }
}

fn add_earlier_routes(edit router: http.Router<Text>) {
  router.with(members.slow, group => {
    group.write("POST /join", (_: http.Anyone<http.NoLimit>, request: http.Request) => {
      members.sign_up_by_name(request, database)
    })
  })

  router.write("POST /games", (caller: http.SignedIn<Text>, request: http.Request) => {
    database.write(request, caller, (state, tx) => {
      state.add("old", Game(" ", tx.user_id, "code", examples.plain_bob_minor()))
      http.empty(204)
    })
  })
}

fn either_release() -> u8 {
  if Env.get("RELEASE") is not none { return main() }
  earlier_release() catch _ { return 1 }
  0
}

test "a member and a game that already have such a name and title go on working" with scenarios {
  scenarios.run(either_release, () => {
    login = "name=(departed)&password=a+password"
    joined = as_user("ann").with_login(anonymous().post("/join", login, :form))
    expect joined.post("/games", "").status() == 204

    start(["RELEASE=today"])
    ann = as_user("ann").with_login(anonymous().post("/login", login, :form))
    expect ann.get("/games").text_at("games.0.title") == " "
    expect ann.put("/games/old/target", `{"max":36}`).status() == 200
    call_in_turn([ann], "/games/old", "bob bob bob")
    expect ann.get("/games/old").text_at("status") == "home"
    expect try_sign_up("(departed)").text_at("error") == "bad_name"
  })
}

test "games are listed in pages, newest first" with scenarios {
  with_server(() => {
    ann = sign_up("ann")
    for title in ["A", "B", "C"] { _ = ann.post("/games", new_game(title)) }
    first = ann.get("/games?limit=2")
    expect first.text_at("games.0.title") == "C" and first.text_at("games.1.title") == "B"
    second = ann.get("/games?limit=2&from={first.text_at("next")}")
    expect second.text_at("games.0.title") == "A" and second.json_at("next") == "null"
  })
}

test "ringers take turns until the bells are home" with scenarios {
  with_server(() => {
    (ann, bo) = (sign_up("ann"), sign_up("bo"))
    path = start_game(ann, [bo])
    expect call(bo, path, "bob").text_at("error") == "not_your_turn"
    expect call(ann, path, "extreme").text_at("error") == "unknown_call"

    first = call(ann, path, "bob")
    expect first.text_at("rows.0") == "214365" and first.text_at("rung.ends") == "123564"
    expect first.text_at("turn") == "bo"
    call_in_turn([bo, ann], path, "bob bob")

    game = bo.get(path)
    expect game.text_at("status") == "home" and game.int_at("length") == 36
    expect game.text_at("leads.1.ringer") == "bo" and game.json_at("turn") == "null"
    expect call(each(ann, bo), path, "plain").text_at("error") == "finished"
  })
}

test "points go to whoever called the lead, and nobody wins before the bells are home"
    with scenarios {
  with_server(() => {
    (ann, bo) = (sign_up("ann"), sign_up("bo"))
    path = start_game(ann, [bo])
    call_in_turn([ann, bo], path, "plain plain plain plain")
    expect not ann.get(path).contains(`"winner":true`)

    expect call(ann, path, "plain").json_at("rung.points") == `{"music":8,"homecoming":10}`
    game = ann.get(path)
    expect game.int_at("ringers.0.points") == 6 + 10 + 18
      and game.json_at("ringers.0.winner") == "true"
    expect game.int_at("ringers.1.points") == 0 + 8 and game.json_at("ringers.1.winner") == "false"
  })
}

test "a tie is shared, and a finished game's sheet follows its target" with scenarios {
  with_server(() => {
    (ann, bo) = (sign_up("ann"), sign_up("bo"))
    path = start_game(ann, [bo], new_game("Grandsire", 5, "3,1.5.1.5.1", "3.1", "3.123"))
    call_in_turn([ann, bo], path, "bob bob")
    game = ann.get(path)
    expect game.text_at("status") == "home" and game.int_at("length") == 20
    for at, name in ["ann", "bo"] {
      expect game.int_at("ringers.{at}.points") == 4
      expect game.json_at("ringers.{at}.winner") == "true"
      expect ann.get("{path}/composition").body.contains(" 4  {name.pad_end(6)}  wins\n")
    }

    expect ann.put("{path}/target", `{"min": 20, "max": 20}`).status() == 200
    expect ann.get("{path}/composition").body.lines()[2] == "Target: 20 changes"
    expect ann.delete("{path}/target").status() == 204
    expect ann.get("{path}/composition").body.lines()[2] == "Method: 3.1.5.1.5.1.5.1.5.1"
  })
}

test "a refused call names the row and where it was first rung, and changes nothing"
    with scenarios {
  with_server(() => {
    (ann, bo) = (sign_up("ann"), sign_up("bo"))
    path = start_game(ann, [bo])
    call_in_turn([ann, bo], path, "plain bob bob")
    before = bo.get(path).body

    refused = call(bo, path, "bob")
    expect refused.status() == 409 and refused.text_at("row") == "135264"
    expect refused.json_at("first_rung") == `{"number":12,"lead":1,"change":12}`
    expect refused.json_at("repeated_at") == `{"number":48,"lead":4,"change":12}`
    expect refused.text_at("message")
      == "That call would repeat 135264, first rung at row 12, which is change 12 of lead 1."
    expect bo.get(path).body == before
    expect call(bo, path, "plain").status() == 201
  })
}

test "a game shows what each call would do next" with scenarios {
  with_server(() => {
    ann = sign_up("ann")
    path = start_game(ann)
    call_in_turn([ann], path, "plain bob bob")
    game = ann.get(path)
    expect game.text_at("choices.1.refusal") == call(ann, path, "bob").text_at("message")

    rung = call(ann, path, "single")
    expect game.text_at("choices.2.call") == "single"
    expect game.text_at("choices.2.ends") == rung.text_at("rung.ends")
    expect game.json_at("choices.2.points") == rung.json_at("rung.points")
  })
}

test "a call from a row that the bells have left is refused" with scenarios {
  with_server(() => {
    ann = sign_up("ann")
    path = start_game(ann)
    body = `{"call":"bob","from":"123456"}`
    expect ann.post("{path}/leads", body).status() == 201
    expect ann.post("{path}/leads", body).text_at("error") == "moved_on"
  })
}

test "the captain gets a stuck band going again by taking a lead back" with scenarios {
  with_server(() => {
    (ann, bo) = (sign_up("ann"), sign_up("bo"))
    cambridge = ann.post("/games", new_game("Cambridge").replace("x16x16x16,12", "x3x4x2x3x4x5,2"))
    path = "/games/{cambridge.text_at("id")}"
    _ = bo.post("/invitations/{cambridge.text_at("invitation")}", "")
    at_start = ann.get(path).body
    expect call(ann, path, "single").text_at("status") == "stuck"
    expect call(bo, path, "plain").text_at("error") == "repeated_row"

    expect bo.delete("{path}/leads/1").status() == 403
    expect ann.delete("{path}/leads/2").text_at("error") == "not_last_lead"
    expect ann.delete("{path}/leads/1").status() == 204
    expect ann.delete("{path}/leads/{each(0, 1)}").text_at("error") == "not_last_lead"
    expect ann.get(path).body == at_start
  })
}

test "a take-back that's retried leaves a fresh call alone" with scenarios {
  with_server(() => {
    (ann, bo) = (sign_up("ann"), sign_up("bo"))
    path = start_game(ann, [bo])
    call_in_turn([ann], path, "plain")
    expect call(bo, path, "bob").text_at("rung.ends") == "135642"
    expect ann.delete("{path}/leads/2?ends=135642").status() == 204
    expect call(bo, path, "single").text_at("rung.ends") == "153642"

    before = ann.get(path).body
    retry = ann.delete("{path}/leads/2?ends=135642")
    expect retry.status() == 409 and retry.text_at("error") == "moved_on"
    expect ann.delete("{path}/leads/1?ends=135642").text_at("error") == "not_last_lead"
    expect bo.delete("{path}/leads/2?ends=135642").text_at("error") == "not_captain"
    expect ann.get(path).body == before
    expect ann.delete("{path}/leads/2?ends=153642").status() == 204
  })
}

test "a take-back's row is read as a call's is" with scenarios {
  with_server(() => {
    ann = sign_up("ann")
    maximus = new_game("Maximus", 12, "x1Tx1Tx1Tx1Tx1Tx1T,12")
    path = "/games/{ann.post("/games", maximus).text_at("id")}"
    expect call(ann, path, "plain").text_at("rung.ends") == "13527496E8T0"
    for row in ["", "nonsense", "13527496E8T"] {
      expect ann.post("{path}/leads", json.object().put("call", "bob").put("from", row).finish())
          .text_at("error")
        == "moved_on"
      expect ann.delete("{path}/leads/1?ends={row}").text_at("error") == "moved_on"
    }

    expect ann.delete("{path}/leads/1?ends=13527496e8t0").status() == 204
  })
}

test "a finished game can be deleted by its captain, but not changed" with scenarios {
  with_server(() => {
    (ann, bo) = (sign_up("ann"), sign_up("bo"))
    path = start_game(ann, [bo])
    call_in_turn([ann, bo], path, "bob bob bob")
    expect ann.delete("{path}/leads/3{each("", "?ends=135642")}").text_at("error") == "finished"
    expect bo.delete(path).status() == 403
    expect ann.delete(path).status() == 204
    expect bo.get(path).status() == 404
  })
}

test "a ringer who is dropped loses their turn, their view and their invitation" with scenarios {
  with_server(() => {
    (ann, bo, cy) = (sign_up("ann"), sign_up("bo"), sign_up("cy"))
    path = start_game(ann, [bo, cy])
    invitation = ann.get(path).text_at("invitation")
    call_in_turn([ann], path, "plain")
    expect cy.delete("{path}/seats/2").status() == 403
    expect ann.delete("{path}/seats/{each(0, 4)}").status() == 404
    expect ann.delete("{path}/seats/2").status() == 204

    expect cy.get(path).text_at("turn") == "cy"
    expect bo.get(path).status() == 404 and bo.get("/games").int_at("games.size") == 0
    expect bo.post("/invitations/{invitation}", "").status() == 404
    expect bo.post("/invitations/{ann.get(path).text_at("invitation")}", "").text_at("turn") == "bo"
  })
}

test "empty seats keep a newcomer out, and are kept for those who left" with scenarios {
  set_time_limit(2m)
  with_server(() => {
    ann = sign_up("ann")
    path = start_game(ann)
    join = "/invitations/{ann.get(path).text_at("invitation")}"
    others = List.filled_by(31, at => sign_up("ringer-{at + 1}"))
    for at, ringer in others {
      expect ringer.post(join, "").status() == 200
      expect ringer.delete("{path}/seats/{at + 2}").status() == 204
    }

    refused = sign_up("newcomer").post(join, "")
    expect refused.status() == 409 and refused.text_at("error") == "band_full"
    back = others[3].post(join, "")
    expect back.status() == 200 and back.int_at("ringers.size") == 32
    expect back.json_at("ringers.4")
      == `{"seat":5,"name":"ringer-4","has_left":false,"points":0,"winner":false}`
  })
}

test "a game goes on when a ringer deletes their account, and ends when its captain does"
    with scenarios {
  with_server(() => {
    (ann, bo, cy) = (sign_up("ann"), sign_up("bo"), sign_up("cy"))
    path = start_game(ann, [bo, cy])
    call_in_turn([ann, bo, cy], path, "plain plain plain plain")
    expect bo.delete("/me").status() == 204
    expect becomes_true(1m, () => cy.get(path).text_at("turn") == "cy")
    expect cy.get(path).text_at("leads.1.ringer") == "(departed)"

    expect ann.delete("/me").status() == 204
    expect becomes_true(1m, () => cy.get(path).status() == 404)
  })
}

test "a finished game outlasts its captain's account, until its last ringer goes" with scenarios {
  with_server(() => {
    (ann, bo) = (sign_up("ann"), sign_up("bo"))
    path = start_game(ann, [bo])
    call_in_turn([ann, bo], path, touch_of_108)
    join = "/invitations/{ann.get(path).text_at("invitation")}"
    paths = bo.get("{path}/composition/6").body
    delete_account(ann)
    if each(false, true) {
      kill()
      start([])
    }

    game = bo.get(path)
    expect game.text_at("captain") == "(departed)" and not game.contains("invitation")
    expect game.text_at("status") == "home" and game.int_at("length") == 108
    expect game.json_at("ringers.0")
      == `{"seat":1,"name":"(departed)","has_left":true,"points":32,"winner":true}`
    expect game.json_at("ringers.1")
      == `{"seat":2,"name":"bo","has_left":false,"points":0,"winner":false}`
    expect bo.get("/games").int_at("games.size") == 1
    expect bo.get("{path}/composition").body.contains("32  (departed)  wins")
    expect bo.get("{path}/composition/6").body == paths

    expect bo.put("{path}/target", "\{}").text_at("error") == "not_captain"
    for target in [path, "{path}/seats/1", "{path}/leads/9", "{path}/target"] {
      refused = bo.delete(target)
      expect refused.status() == 403 and refused.text_at("error") == "not_captain"
    }

    expect bo.delete("{path}/seats/2").status() == 204
    expect bo.post(join, "").status() == 404 and stored_rows("games").is_empty()
  })
}

test "a captain's unfinished games, and those with nobody else left, go with their account"
    with scenarios {
  with_server(() => {
    (bo, cy) = (sign_up("bo"), sign_up("cy"))
    paths = [start_game(cy, [bo]), start_game(cy), start_game(cy, [bo])]
    call_in_turn([cy], paths[0], "plain")
    call_in_turn([cy], paths[1], touch_of_108)
    call_in_turn([cy, bo], paths[2], touch_of_108)
    expect bo.delete("{paths[2]}/seats/2").status() == 204
    invitations = paths.map(path => cy.get(path).text_at("invitation"))

    delete_account(cy)
    for invitation in invitations {
      expect bo.post("/invitations/{invitation}", "").status() == 404
    }

    expect stored_rows("games").is_empty()
  })
}

type Parting = leave(Member) | come_back(Member) | delete_account(Member)

// After the steps that are drawn, everyone deletes their account.
test "a finished game is kept for as long as anyone is in it, whoever goes first" (
  steps: [Parting; 6],
) with scenarios {
  set_time_limit(5m)
  with_server(() => {
    clients = Member.all.map(member => sign_up(member.name))
    path = start_game(clients[0], clients[1..])
    call_in_turn(clients, path, "bob bob bob")
    join = "/invitations/{clients[0].get(path).text_at("invitation")}"
    var accounts: List<Member> = [:ann, :bo, :cy], seated = copy accounts
    for step in steps[..] + Member.all.map(member => Parting.delete_account(member)) {
      is_kept = accounts.has(:ann) or not seated.is_empty()
      match step {
        :leave(member) if seated.has(member) => {
          expect clients[Int(member)].delete("{path}/seats/{Int(member) + 1}").status() == 204
          seated.retain(other => other != member)
        }
        :come_back(member) if accounts.has(member) => {
          expect clients[Int(member)].post(join, "").status() == if is_kept { 200 } else { 404 }
          if is_kept { seated.push_unique(member) }
        }
        :delete_account(member) if accounts.has(member) => {
          delete_account(clients[Int(member)])
          accounts.retain(other => other != member)
          seated.retain(other => other != member)
        }
        else => continue
      }

      expect stored_rows("games").is_empty() == (seated.is_empty() and not accounts.has(:ann))
      for member in accounts {
        game = clients[Int(member)].get(path)
        expect game.status() == if member == :ann or seated.has(member) { 200 } else { 404 }
        expect game.contains("invitation") == (member == :ann)
        if game.status() == 200 { expect game.int_at("length") == 36 }
      }
    }
  })
}

test "whatever fails, a deleted account ends up out of every game" with scenarios {
  with_server(() => {
    (ann, bo) = (sign_up("ann"), sign_up("bo"))
    for _ in 0..2 { _ = start_game(ann, [bo]) }
    paths = List.filled_by(2, _ => start_game(bo, [ann]))
    simulate(() => {
      _ = ann.delete("/me")
      wait(5s)
    })

    // If the first request was lost, this one deletes the account.
    _ = ann.delete("/me")
    expect becomes_true(15m, () => {
      bo.get("/games").int_at("games.size") == 2
        and paths.all(path => bo.get(path).json_at("ringers.1.has_left") == "true")
    })
  })
}

test "when a band goes all at once, a finished game stays with whoever is left" with scenarios {
  with_server(() => {
    (ann, bo, cy) = (sign_up("ann"), sign_up("bo"), sign_up("cy"))
    (kept, gone) = (start_game(ann, [bo, cy]), start_game(ann, [bo, cy]))
    for path in [kept, gone] { call_in_turn([ann, bo, cy], path, "bob bob bob") }
    tries = [(ann, "/me"), (bo, "/me"), (cy, "{gone}/seats/3")]
    replies = simulate(only: [], () => tasks.map_index(3, i => tries[i].0.delete(tries[i].1)))
    expect replies.all(reply => reply.status() == 204)

    wait(1m)
    expect cy.get(kept).int_at("length") == 36 and stored_rows("games").size == 1
  })
}

test "when several calls arrive together, a turn is played once" with scenarios {
  with_server(() => {
    (ann, bo, cy) = (sign_up("ann"), sign_up("bo"), sign_up("cy"))
    path = start_game(ann, [bo, cy])
    tries = [(ann, "bob"), (ann, "single"), (cy, "plain")]
    replies = simulate(only: [], () => tasks.map_index(3, i => call(tries[i].0, path, tries[i].1)))
    expect replies.map(reply => reply.status()).sorted() == [201, 409, 409]

    winner = if replies[0].status() == 201 { "bob" } else { "single" }
    game = bo.get(path)
    expect game.int_at("leads.size") == 1 and game.text_at("leads.0.call") == winner
  })
}

test "when a call and a max that rules it out arrive together, just one is accepted"
    with scenarios {
  with_server(() => {
    (ann, bo) = (sign_up("ann"), sign_up("bo"))
    path = start_game(ann, [bo])
    call_in_turn([ann], path, "plain")
    replies = simulate(only: [], () => tasks.map_index(2, i => {
      if i == 0 { call(bo, path, "plain") } else { ann.put("{path}/target", `{"max":12}`) }
    }))

    game = bo.get(path)
    if replies[0].status() == 201 {
      expect replies[1].text_at("error") == "already_longer"
      expect game.int_at("length") == 24 and game.json_at("target") == "null"
    } else {
      expect replies[0].text_at("error") == "too_long" and replies[1].status() == 200
      expect game.int_at("length") == 12 and game.text_at("status") == "stuck"
    }
  })
}

test "whatever fails, a target and its status are saved together" with scenarios {
  with_server(() => {
    ann = sign_up("ann")
    path = start_game(ann)
    call_in_turn([ann], path, "plain")
    reply = simulate(() => ann.put("{path}/target", `{"max":12}`))
    game = ann.get(path)
    is_saved = game.json_at("target") != "null"
    expect is_saved or reply.end is not :status(200)
    expect game.text_at("status") == if is_saved { "stuck" } else { "ringing" }
  })
}

test "whatever fails, an accepted call is kept and a retry isn't rung twice" with scenarios {
  with_server(() => {
    ann = sign_up("ann")
    path = start_game(ann)
    keyed = ann.with_header("idempotency-key", "k")
    reply = simulate(() => call(keyed, path, "bob"))
    if reply.end is :status(201) { expect ann.get(path).int_at("leads.size") == 1 }

    expect call(keyed, path, "bob").status() == 201
    expect ann.get(path).int_at("leads.size") == 1
  })
}

test "an old session needs the password to delete the account" with scenarios {
  with_server(() => {
    ann = sign_up("ann")
    wait(day)
    expect ann.delete("/me").status() == 403
    expect ann.call("DELETE", "/me", `{"password":"ann password"}`).status() == 204
  })
}

test "a login ends after 30 days, and a game waits for a captain who is locked out" with scenarios {
  with_server(() => {
    ann = sign_up("ann")
    path = start_game(ann)
    invitation = ann.get(path).text_at("invitation")
    wait(29 * day)
    bo = sign_up("bo")
    expect bo.post("/invitations/{invitation}", "").status() == 200
    call_in_turn([ann, bo], path, "plain plain")

    wait(day + 1m)
    expect call(ann, path, "plain").status() == 401
    expect call(bo, path, "plain").text_at("error") == "not_your_turn"
    expect bo.delete("{path}/seats/1").text_at("error") == "not_captain"

    login = anonymous().post("/login", "name=ann&password=ann+password", :form)
    call_in_turn([as_user("ann").with_login(login)], path, "plain")
  })
}
