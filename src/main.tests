// Starts the server on data that an earlier release saved. Its other scenes are in src/scenes/.
import server/scenarios { anonymous, as_user, start }
import server/verbs { Verbs }
import ./examples
import ./game { Game }
import ./scenes/helpers { call_in_turn, try_sign_up }

// A server that saves what an earlier release could: any name, and a game whose title is a space.
fn earlier_release() {
  with saved_state.Store = database.open() {
    http.serve(
      "127.0.0.1",
      8090,
      http.Config {},
      sign_in,
      http.coded_errors,
      add_earlier_routes,
      store: database.upkeep(),
    )
  }
}

fn add_earlier_routes(edit router: http.Router<Text>) {
  router.with(members.slow, group => {
    group.write("POST /join", (_: http.Anyone<http.NoLimit>, request: http.Request) => {
      members.sign_up_by_name(request, database)
    })
  })

  router.write("POST /games", (caller: http.SignedIn<Text>, request: http.Request) => {
    database.write(request, caller, (state, tx) => {
      state.add("old", Game(" ", tx.user_id, "code", examples.plain_bob_minor()))
      http.empty(204)
    })
  })
}

fn either_release() -> u8 {
  if Env.get("RELEASE") is not none { return main() }
  earlier_release() catch _ { return 1 }
  0
}

test "a member and a game that already have such a name and title go on working" with scenarios {
  scenarios.run(either_release, () => {
    login = "name=(departed)&password=a+password"
    joined = as_user("ann").with_login(anonymous().post("/join", login, :form))
    expect joined.post("/games", "").status() == 204

    start(["RELEASE=today"])
    ann = as_user("ann").with_login(anonymous().post("/login", login, :form))
    expect ann.get("/games").text_at("games.0.title") == " "
    expect ann.put("/games/old/target", `{"max":36}`).status() == 200
    call_in_turn([ann], "/games/old", "bob bob bob")
    expect ann.get("/games/old").text_at("status") == "home"
    expect try_sign_up("(departed)").text_at("error") == "bad_name"
  })
}
