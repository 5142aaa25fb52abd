// Signing up and logging in.
import server/scenarios { anonymous, as_user, day, wait }
import ./helpers {
  call, call_in_turn, delete_account, sign_up, start_game, try_sign_up, with_server,
}

test "nobody signs up under the name of a deleted account" with scenarios {
  with_server(() => {
    refused = try_sign_up(each("(departed)", "(Departed)"))
    expect refused.status() == 400 and refused.text_at("error") == "bad_name"
    expect try_sign_up("departed").text_at("name") == "departed"
  })
}

test "whatever a deleted account is shown as, nobody takes that name in any letter case" (
  capitals: [Bool; 8],
) with scenarios {
  with_server(() => {
    (ann, bo) = (sign_up("ann"), sign_up("bo"))
    path = start_game(ann, [bo])
    delete_account(bo)
    var name = ""
    for at, byte in ann.get(path).text_at("ringers.1.name").bytes {
      name.push_char(Char(if capitals[at % capitals.size] { byte.upper_ascii() } else { byte }))
    }

    refused = try_sign_up(name)
    expect refused.status() == 400 and refused.text_at("error") == "bad_name"
  })
}

test "an old session needs the password to delete the account" with scenarios {
  with_server(() => {
    ann = sign_up("ann")
    wait(day)
    expect ann.delete("/me").status() == 403
    expect ann.call("DELETE", "/me", `{"password":"ann password"}`).status() == 204
  })
}

test "a login ends after 30 days, and a game waits for a captain who is locked out" with scenarios {
  with_server(() => {
    ann = sign_up("ann")
    path = start_game(ann)
    invitation = ann.get(path).text_at("invitation")
    wait(29 * day)
    bo = sign_up("bo")
    expect bo.post("/invitations/{invitation}", "").status() == 200
    call_in_turn([ann, bo], path, "plain plain")

    wait(day + 1m)
    expect call(ann, path, "plain").status() == 401
    expect call(bo, path, "plain").text_at("error") == "not_your_turn"
    expect bo.delete("{path}/seats/1").text_at("error") == "not_captain"

    login = anonymous().post("/login", "name=ann&password=ann+password", :form)
    call_in_turn([as_user("ann").with_login(login)], path, "plain")
  })
}
