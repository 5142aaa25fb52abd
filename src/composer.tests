import /test/notations
import ./examples {
  Choice, called, grandsire_triples, plain_bob_major, plain_bob_minor, with_bob_and_single,
  yorkshire_major,
}
import ./way_home

const extent_of_minor = Target { min: 720, max: 720 }
const quarter_peal = Target { min: 1250, max: 1350 }
const peal = Target { min: 5000, max: 5200 }

// Asks for a hint at every turn, and makes just its first call.
fn follow_hints(edit composition: Composition) {
  while not composition.touch.is_home() {
    :found(calls) = way_home.find(composition) else panic("the hint has no way home")
    composition.ring(calls[0])
  }

  expect composition.target.min <= composition.length() <= composition.target.max
}

test "a band that asks afresh at every turn rings each of the promised lengths" {
  set_time_limit(5m)
  (method, target) = each(
    (plain_bob_minor(), extent_of_minor),
    (grandsire_triples(), quarter_peal),
    (plain_bob_major(), quarter_peal),
    (yorkshire_major(), quarter_peal),
    (plain_bob_major(), peal),
  )
  var composition = Composition(method, target: target)
  follow_hints(edit composition)
}

test "a known 720 of Plain Bob Minor meets its target" {
  calls = "ppppbppppbppppsppppbppppbpppbppppbppspppssppppsppsppppssspbs"
  expect called(plain_bob_minor(), calls, extent_of_minor).status() == :home
}

test "a quarter peal can end two changes into a lead" {
  var composition = Composition(yorkshire_major(), target: Target { min: 1250, max: 1250 })
  follow_hints(edit composition)
}

test "a loose target gets a short way" {
  expect search(called(plain_bob_minor(), "", Target { max: 5000 })) is some([_, _, _])
  expect search(called(plain_bob_major(), "", Target { min: 1250 })) is some(calls)
    and calls.size < 90
}

test "after any calls of the band's own, a way that has been found is never lost" (
  choices: [Choice; 8],
) {
  set_time_limit(5m)
  var composition = Composition(plain_bob_minor(), target: Target { min: 600, max: 660 })
  for choice in choices {
    composition.ring(choice) catch _ {}
  }

  if way_home.find(composition) is :found(_) { follow_hints(edit composition) }
}

test "quarter peals and peals are found in other methods, and after the band's own calls" {
  set_time_limit(5m)
  method = each(
    with_bob_and_single(8, notations.cambridge_major),
    with_bob_and_single(8, notations.bristol_major),
    with_bob_and_single(9, "3,1.9.1.9.1.9.1.9.1", "3.1", "3.123"),
    with_bob_and_single(10, notations.plain_bob_royal),
    with_bob_and_single(12, notations.cambridge_maximus),
  )
  expect way_home.find(called(method, each("", "pbppb"), each(quarter_peal, peal))) is :found(_)
}

test "a quarter peal on 12 bells is found from the start, but may be lost after a few calls" {
  kent = with_bob_and_single(12, notations.kent_maximus)
  expect way_home.find(called(kent, "", quarter_peal)) is :found(_)
  expect way_home.find(called(kent, "bbppb", quarter_peal)) is :found(_) | :gave_up
}
