// Leaving a game, being dropped from one, and deleting a game or an account.
import tasks
import server/scenarios { becomes_true, kill, start, stored_rows, wait }
import ../model { Member }
import ./helpers { call_in_turn, delete_account, sign_up, start_game, touch_of_108, with_server }

test "a finished game can be deleted by its captain, but not changed" with scenarios {
  with_server(() => {
    (ann, bo) = (sign_up("ann"), sign_up("bo"))
    path = start_game(ann, [bo])
    call_in_turn([ann, bo], path, "bob bob bob")
    expect ann.delete("{path}/leads/3{each("", "?ends=135642")}").text_at("error") == "finished"
    expect bo.delete(path).status() == 403
    expect ann.delete(path).status() == 204
    expect bo.get(path).status() == 404
  })
}

test "a ringer who is dropped loses their turn, their view and their invitation" with scenarios {
  with_server(() => {
    (ann, bo, cy) = (sign_up("ann"), sign_up("bo"), sign_up("cy"))
    path = start_game(ann, [bo, cy])
    invitation = ann.get(path).text_at("invitation")
    call_in_turn([ann], path, "plain")
    expect cy.delete("{path}/seats/2").status() == 403
    expect ann.delete("{path}/seats/{each(0, 4)}").status() == 404
    expect ann.delete("{path}/seats/2").status() == 204

    expect cy.get(path).text_at("turn") == "cy"
    expect bo.get(path).status() == 404 and bo.get("/games").int_at("games.size") == 0
    expect bo.post("/invitations/{invitation}", "").status() == 404
    expect bo.post("/invitations/{ann.get(path).text_at("invitation")}", "").text_at("turn") == "bo"
  })
}

test "empty seats keep a newcomer out, and are kept for those who left" with scenarios {
  set_time_limit(2m)
  with_server(() => {
    ann = sign_up("ann")
    path = start_game(ann)
    join = "/invitations/{ann.get(path).text_at("invitation")}"
    others = List.filled_by(31, at => sign_up("ringer-{at + 1}"))
    for at, ringer in others {
      expect ringer.post(join, "").status() == 200
      expect ringer.delete("{path}/seats/{at + 2}").status() == 204
    }

    refused = sign_up("newcomer").post(join, "")
    expect refused.status() == 409 and refused.text_at("error") == "band_full"
    back = others[3].post(join, "")
    expect back.status() == 200 and back.int_at("ringers.size") == 32
    expect back.json_at("ringers.4")
      == `{"seat":5,"name":"ringer-4","has_left":false,"points":0,"winner":false}`
  })
}

test "a game goes on when a ringer deletes their account, and ends when its captain does"
    with scenarios {
  with_server(() => {
    (ann, bo, cy) = (sign_up("ann"), sign_up("bo"), sign_up("cy"))
    path = start_game(ann, [bo, cy])
    call_in_turn([ann, bo, cy], path, "plain plain plain plain")
    expect bo.delete("/me").status() == 204
    expect becomes_true(1m, () => cy.get(path).text_at("turn") == "cy")
    expect cy.get(path).text_at("leads.1.ringer") == "(departed)"

    expect ann.delete("/me").status() == 204
    expect becomes_true(1m, () => cy.get(path).status() == 404)
  })
}

test "a finished game outlasts its captain's account, until its last ringer goes" with scenarios {
  with_server(() => {
    (ann, bo) = (sign_up("ann"), sign_up("bo"))
    path = start_game(ann, [bo])
    call_in_turn([ann, bo], path, touch_of_108)
    join = "/invitations/{ann.get(path).text_at("invitation")}"
    paths = bo.get("{path}/composition/6").body
    delete_account(ann)
    if each(false, true) {
      kill()
      start([])
    }

    game = bo.get(path)
    expect game.text_at("captain") == "(departed)" and not game.contains("invitation")
    expect game.text_at("status") == "home" and game.int_at("length") == 108
    expect game.json_at("ringers.0")
      == `{"seat":1,"name":"(departed)","has_left":true,"points":32,"winner":true}`
    expect game.json_at("ringers.1")
      == `{"seat":2,"name":"bo","has_left":false,"points":0,"winner":false}`
    expect bo.get("/games").int_at("games.size") == 1
    expect bo.get("{path}/composition").body.contains("32  (departed)  wins")
    expect bo.get("{path}/composition/6").body == paths

    expect bo.put("{path}/target", "\{}").text_at("error") == "not_captain"
    for target in [path, "{path}/seats/1", "{path}/leads/9", "{path}/target"] {
      refused = bo.delete(target)
      expect refused.status() == 403 and refused.text_at("error") == "not_captain"
    }

    expect bo.delete("{path}/seats/2").status() == 204
    expect bo.post(join, "").status() == 404 and stored_rows("games").is_empty()
  })
}

test "a captain's unfinished games, and those with nobody else left, go with their account"
    with scenarios {
  with_server(() => {
    (bo, cy) = (sign_up("bo"), sign_up("cy"))
    paths = [start_game(cy, [bo]), start_game(cy), start_game(cy, [bo])]
    call_in_turn([cy], paths[0], "plain")
    call_in_turn([cy], paths[1], touch_of_108)
    call_in_turn([cy, bo], paths[2], touch_of_108)
    expect bo.delete("{paths[2]}/seats/2").status() == 204
    invitations = paths.map(path => cy.get(path).text_at("invitation"))

    delete_account(cy)
    for invitation in invitations {
      expect bo.post("/invitations/{invitation}", "").status() == 404
    }

    expect stored_rows("games").is_empty()
  })
}

type Parting = leave(Member) | come_back(Member) | delete_account(Member)

// After the steps that are drawn, everyone deletes their account.
test "a finished game is kept for as long as anyone is in it, whoever goes first" (
  steps: [Parting; 6],
) with scenarios {
  set_time_limit(5m)
  with_server(() => {
    clients = Member.all.map(member => sign_up(member.name))
    path = start_game(clients[0], clients[1..])
    call_in_turn(clients, path, "bob bob bob")
    join = "/invitations/{clients[0].get(path).text_at("invitation")}"
    var accounts: List<Member> = [:ann, :bo, :cy], seated = copy accounts
    for step in steps[..] + Member.all.map(member => Parting.delete_account(member)) {
      is_kept = accounts.has(:ann) or not seated.is_empty()
      match step {
        :leave(member) if seated.has(member) => {
          expect clients[Int(member)].delete("{path}/seats/{Int(member) + 1}").status() == 204
          seated.retain(other => other != member)
        }
        :come_back(member) if accounts.has(member) => {
          expect clients[Int(member)].post(join, "").status() == if is_kept { 200 } else { 404 }
          if is_kept { seated.push_unique(member) }
        }
        :delete_account(member) if accounts.has(member) => {
          delete_account(clients[Int(member)])
          accounts.retain(other => other != member)
          seated.retain(other => other != member)
        }
        else => continue
      }

      expect stored_rows("games").is_empty() == (seated.is_empty() and not accounts.has(:ann))
      for member in accounts {
        game = clients[Int(member)].get(path)
        expect game.status() == if member == :ann or seated.has(member) { 200 } else { 404 }
        expect game.contains("invitation") == (member == :ann)
        if game.status() == 200 { expect game.int_at("length") == 36 }
      }
    }
  })
}

test "whatever fails, a deleted account ends up out of every game" with scenarios {
  with_server(() => {
    (ann, bo) = (sign_up("ann"), sign_up("bo"))
    for _ in 0..2 { _ = start_game(ann, [bo]) }
    paths = List.filled_by(2, _ => start_game(bo, [ann]))
    simulate(() => {
      _ = ann.delete("/me")
      wait(5s)
    })

    // If the first request was lost, this one deletes the account.
    _ = ann.delete("/me")
    expect becomes_true(15m, () => {
      bo.get("/games").int_at("games.size") == 2
        and paths.all(path => bo.get(path).json_at("ringers.1.has_left") == "true")
    })
  })
}

test "when a band goes all at once, a finished game stays with whoever is left" with scenarios {
  with_server(() => {
    (ann, bo, cy) = (sign_up("ann"), sign_up("bo"), sign_up("cy"))
    (kept, gone) = (start_game(ann, [bo, cy]), start_game(ann, [bo, cy]))
    for path in [kept, gone] { call_in_turn([ann, bo, cy], path, "bob bob bob") }
    tries = [(ann, "/me"), (bo, "/me"), (cy, "{gone}/seats/3")]
    replies = simulate(only: [], () => tasks.map_index(3, i => tries[i].0.delete(tries[i].1)))
    expect replies.all(reply => reply.status() == 204)

    wait(1m)
    expect cy.get(kept).int_at("length") == 36 and stored_rows("games").size == 1
  })
}
