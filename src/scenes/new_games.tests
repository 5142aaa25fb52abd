// Starting a game, and finding it in the list.
import server/scenarios
import ./helpers { new_game, sign_up, with_server, with_target }

test "a mistake in the notation is pointed out" with scenarios {
  with_server(() => {
    reply = sign_up("ann").post("/games", new_game("Tuesday").replace("x16,", "x18,"))
    expect reply.status() == 400 and reply.text_at("field") == "notation"
    expect reply.text_at("message")
      == "notation: change 6 must be x, or places that these bells have"
  })
}

test "a method that can't be rung for one lead is refused" with scenarios {
  with_server(() => {
    body = new_game("Tuesday", 6, "x16.16x")
    expect sign_up("ann").post("/games", body).text_at("field") == "notation"
  })
}

test "a first lead that repeats is the notation's fault, unless the min is past the last row"
    with scenarios {
  with_server(() => {
    ann = sign_up("ann")
    for (target, field) in [
      (`{"max": 2}`, "notation"),
      (`{"min": 720}`, "notation"),
      (`{"min": 721}`, "target.min"),
    ] {
      refused = ann.post("/games", with_target(new_game("Tuesday", 6, "x16.16x"), target))
      expect refused.status() == 400 and refused.text_at("field") == field
    }
  })
}

test "a space in notation separates changes, and a game needs no calls" with scenarios {
  with_server(() => {
    body = `{"title": "Spaced", "bells": 4, "notation": "12 34", "calls": []}`
    game = sign_up("ann").post("/games", body)
    expect game.status() == 201 and game.text_at("notation") == "12.34"
    expect game.int_at("choices.size") == 1 and game.text_at("choices.0.call") == "plain"
    expect game.text_at("choices.0.ends") == "2143"
  })
}

table Mark         | text: Str {
  space            | " "
  no_break_space   | "\u{a0}"
  wide_space       | "\u{3000}"
  zero_width_space | "\u{200b}"
  letter           | "a"
}

test "a new game's title is accepted, as it is, just when it shows something" (marks: [Mark; 3])
    with scenarios {
  with_server(() => {
    title = marks.map(mark => mark.text).join("")
    reply = sign_up("ann").post("/games", new_game(title))
    if marks.has(:letter) {
      expect reply.status() == 201 and reply.text_at("title") == title
    } else {
      expect reply.status() == 400 and reply.text_at("field") == "title"
    }
  })
}

test "a title can't be just spaces" with scenarios {
  with_server(() => {
    ann = sign_up("ann")
    refused = ann.post("/games", new_game("   "))
    expect refused.status() == 400 and refused.text_at("field") == "title"
    expect ann.post("/games", new_game(" a ")).text_at("title") == " a "
  })
}

test "games are listed in pages, newest first" with scenarios {
  with_server(() => {
    ann = sign_up("ann")
    for title in ["A", "B", "C"] { _ = ann.post("/games", new_game(title)) }
    first = ann.get("/games?limit=2")
    expect first.text_at("games.0.title") == "C" and first.text_at("games.1.title") == "B"
    second = ann.get("/games?limit=2&from={first.text_at("next")}")
    expect second.text_at("games.0.title") == "A" and second.json_at("next") == "null"
  })
}
