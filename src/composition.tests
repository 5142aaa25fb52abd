import random
import /test/notations
import ./examples {
  Choice, Pick, called, changes_on_five, grandsire_doubles, plain_bob_doubles, plain_bob_minor,
  with_bob_and_single, yorkshire_major,
}
import ./method { Position, WrittenCall }
import ./model { model_ring }

test "a plain course of Bob Minor has its well-known lead heads" {
  course = called(plain_bob_minor(), "ppppp")
  heads = [12, 24, 36, 48, 60].map(number => course.touch.rows[number].text())
  expect heads == ["135264", "156342", "164523", "142635", "123456"]
  expect course.status() == :home
}

test "the standard extents ring every row once" {
  minor = called(plain_bob_minor(), "bpppbbppppbpppbbppppbpppbbppps".repeat(2))
  expect minor.status() == :home and minor.length() == 720

  doubles = called(grandsire_doubles(), "pbpbps".repeat(2))
  expect doubles.status() == :home and doubles.length() == 120
}

test "a repeat is found by its lead and its change" {
  // The third bob goes back to where the first was called.
  var touch = called(plain_bob_minor(), "pbb")
  expect touch.ring(1) fails :repeat(Repeat { first: 12, again: 48, .. })
  expect touch.method.position(12) == Position { lead: 1, change: 12 }
  expect touch.method.position(13) == Position { lead: 2, change: 1 }
}

test "a composition is stuck when every call would repeat a row" {
  expect called(plain_bob_minor(), "p").status() == :ringing
  expect Composition(Method(4, "x14.14x", [])).status() == :stuck
}

test "at the limit, a call that repeats a row still names it, and only a true one is too long" {
  // The last call rings one change twice, so it always goes back to the row of two changes before.
  endings = ["14", "16", "18", "1234", "1D.1D"]
  calls = List.filled_by(5, at => WrittenCall { name: "call-{at}", notation: endings[at] })
  var longest = Composition(Method(16, notations.longest_lead, calls)), rng = random.new(1)
  for _ in 0..1_000 {
    longest.ring(rng.below(5)) catch _ {}
  }

  expect longest.length() == 40_320

  expect longest.ring(5) fails :repeat(Repeat { first: 40_445, again: 40_447, .. })
  expect longest.ring(0) fails :too_long
  expect longest.status() == :stuck
}

test "rounds is refused before the target's min, and accepted at it" {
  var touch = called(plain_bob_doubles(), "ppp", Target { min: 41 })
  expect touch.ring(0) fails :too_short(40)
  expect touch.length() == 30 and touch.status() == :ringing
  expect called(plain_bob_doubles(), "pppp", Target { min: 40 }).status() == :home
}

test "a call is refused past the target's max, though a repeat comes first" {
  touch = called(plain_bob_minor(), "pbb", Target { max: each(36, 40, 47) })
  expect touch.refusal(each(0, 2)) == :too_long
  expect touch.refusal(1) is some(:repeat(Repeat { first: 12, again: 48, .. }))
  expect touch.status() == :stuck
  expect called(plain_bob_minor(), "pbb", Target { max: 48 }).refusal(0) is none
}

test "only the changes up to rounds count toward the target" {
  calls = examples.yorkshire_quarter_peal
  var exact = called(yorkshire_major(), calls, Target { min: 1250, max: 1250 })
  expect exact.touch.last_row().text() == "12537486" and exact.length() == 1248
  exact.ring(0)
  expect exact.status() == :home and exact.length() == 1250

  short = called(yorkshire_major(), calls, Target { min: 1251, max: 1350 })
  expect short.status() == :stuck and short.refusal(each(0..3)) == :too_short(1250)
  expect called(yorkshire_major(), calls, Target { max: 1249 }).refusal(0) == :too_long
}

test "any method and calls ring as the model does" (
  picks: List<Pick>,
  bob: Pick,
  single: (Pick, Pick),
  choices: List<Choice>,
) {
  pattern = ["5", "1"] + picks.first_items(6).map(pick => changes_on_five[pick])
  endings: List<List<Text>> = [
    [],
    [changes_on_five[bob]],
    [changes_on_five[single.0], changes_on_five[single.1]],
  ]
  leads = endings.map(ending => pattern[..pattern.size - ending.size] + ending)
  method = with_bob_and_single(5, pattern.join("."), endings[1].join("."), endings[2].join("."))

  var composition = Composition(method), model: List<Text> = ["12345"]
  for choice in choices {
    match model_ring(model, leads[choice]) {
      :rung(all) => {
        expect composition.refusal(choice) is none
        composition.ring(choice)
        model = all
      }
      :repeats(row, first, again) => {
        expect composition.refusal(choice) is some(:repeat(_))
        expect composition.ring(choice) fails :repeat(repeat)
          and (repeat.row.text(), repeat.first, repeat.again) == (row, first, again)
      }
      :too_short(_) | :too_long => panic("this game has no target")
    }

    expect composition.touch.rows.map(row => row.text()) == model
    if model.size > 1 and model.last() == "12345" {
      expect composition.status() == :home
      return
    }

    is_stuck = leads.all(lead => model_ring(model, lead) is :repeats(..))
    expect composition.status() == if is_stuck { :stuck } else { :ringing }
  }
}
