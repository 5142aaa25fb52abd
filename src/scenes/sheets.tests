// Printing a composition. src/sheet.tests has whole sheets.
import server/scenarios
import ./helpers { call_in_turn, new_game, royal, sign_up, spelled, start_game, with_server }

test "the composition is printed for the whole band, and for each bell" with scenarios {
  with_server(() => {
    (ann, bo) = (sign_up("ann"), sign_up("bo"))
    path = start_game(ann, [bo])
    call_in_turn([ann, bo], path, "bob bob bob")
    whole = bo.get("{path}/composition").body
    expect whole.contains("36 changes on 6 bells, ending in rounds")
    expect whole.contains("12  123564  1.....  .2....  ..3...  .....4  ...5..  ....6.  bob\n")
    expect bo.get("{path}/composition/6").body.contains("12  123564  ....6.  after 5  bob\n")
    expect bo.get("{path}/composition/{each(0, 7)}").status() == 404
  })
}

test "the tenth bell is 10 in a path, and 0 on its sheet" with scenarios {
  with_server(() => {
    ann = sign_up("ann")
    path = start_game(ann, body: royal())
    call_in_turn([ann], path, "bob")
    sheet = ann.get("{path}/composition/10").body
    expect sheet.lines().has("The path of bell 0, and the bell that it follows:")
    expect sheet.ends_with("\n20  1235749608  ........0.  after 6  bob\n")
    expect ann.get("{path}/composition/11").status() == 404
  })
}

test "a call that rounds forestalls is plain in the calling, but not in the game's leads"
    with scenarios {
  with_server(() => {
    ann = sign_up("ann")
    cambridge = new_game("Cambridge", 6, "x36x14x12x36x14x56,12")
    printed = ["plain", "single", "bob"].map(last => {
      path = start_game(ann, body: cambridge)
      call_in_turn([ann], path, spelled("ppbpppps") + last)
      game = ann.get(path)
      expect game.text_at("status") == "home" and game.int_at("length") == 194
      expect game.int_at("ringers.0.points") == 30 and game.text_at("leads.8.call") == last
      ann.get("{path}/composition").body
    })

    calling = printed[2].split_text("\n\n").list()[2].lines()[1..].map(line => line.words().list())
    expect calling.map(words => words[3]) == spelled("ppbppppsp").words().list()
    expect calling[8] == ["9", "18", "123456", "plain", "ann"]
    expect printed.all(sheet => sheet == printed[0])
  })
}
