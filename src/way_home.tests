import random
import /test/notations
import ./method { Method, WrittenCall }
import ./examples {
  Choice, Pick, called, changes_on_five, grandsire_doubles, plain_bob_doubles, plain_bob_major,
  plain_bob_minor, with_bob_and_single,
}
import ./rows { Stage }
import ./target { Target }

expect find(called(plain_bob_minor(), "")) == :found([1, 1, 1])
expect find(called(plain_bob_minor(), "pppp")) == :found([0])
expect find(called(plain_bob_minor(), "bbb")) == :found([])

test "there's no way home from a dead end" {
  cambridge = with_bob_and_single(6, notations.cambridge_minor)
  expect find(called(cambridge, "s")) is :no_way
}

test "a way home may end in the middle of a lead" {
  hunt = with_bob_and_single(3, "3.1.3.1", "3", "1.3")
  expect find(called(hunt, "p")) == :found([0])
}

test "a way home is found from far out in Plain Bob Major" {
  expect find(called(plain_bob_major(), "bspbppsbpspb")) is :found(_)
}

test "a way home that is long isn't taken for a dead end" {
  far_out = "spssssspspbsbbppbpspbbpbbspb"
  expect called(plain_bob_minor(), far_out + "bpspbbpssspbbpbpbpbp").status() == :home
  expect find(called(plain_bob_minor(), far_out)) is :found(_) | :gave_up
}

test "a way home has to end within the target" {
  expect find(called(plain_bob_minor(), "", Target { max: 40 })) is :found([_, _, _])
  expect find(called(plain_bob_minor(), "pb", Target { max: 40 })) is :no_way
  expect find(called(plain_bob_doubles(), "", Target { min: 7, max: 13 })) is :no_way
  expect find(called(plain_bob_doubles(), "", Target { min: 120 })) is :found(calls)
    and calls.size == 12
}

test "a call that's tried may bring the bells home by itself, or be refused" {
  expect find_with(called(plain_bob_minor(), "pppp"), 0) == :found([0])
  expect find_with(called(plain_bob_minor(), "pppp", Target { min: 61 }), 0) is :no_way
  expect find_with(called(plain_bob_minor(), "pppp", Target { max: 59 }), 0) is :no_way
  expect find_with(called(plain_bob_minor(), "pbb"), 1) is :no_way
  expect find_with(called(plain_bob_minor(), "bbb"), each(0..3)) is :no_way
}

// `find` panics if its answer repeats a row or doesn't come home.
test "from anywhere, a way home is true, and is found if it takes one lead" (
  choices: List<Choice>,
) {
  var composition = Composition(each(plain_bob_minor(), grandsire_doubles()))
  for choice in choices {
    var next = copy composition
    next.ring(choice) catch _ { continue }
    if next.touch.is_home() {
      expect find(composition) is :found([_])
      return
    }

    composition = next
  }

  _ = find(composition)
}

// Tries every choice of calls, by the game's own rules, until one gets as far as `is_goal`.
fn can_reach(composition: Composition, leads: Int, is_goal: fn(Composition) -> Bool) -> Bool {
  if is_goal(composition) { return true }
  if leads == 0 or composition.touch.is_home() { return false }
  for call in 0..composition.method.calls.size {
    if composition.refusal(call) is not none { continue }
    var next = copy composition
    next.ring(call)
    if can_reach(next, leads - 1, is_goal) { return true }
  }

  false
}

fn check_hint(composition: Composition) {
  match find(composition) {
    :found(calls) => {
      var finished = copy composition
      for call in calls { finished.ring(call) }
      expect finished.status() == :home
    }
    :no_way => expect not can_reach(composition, 40_320, next => next.touch.is_home())
    :gave_up => {
      expect not can_reach(composition, 12, next => next.touch.is_home())
      expect can_reach(composition, 13, next => next.calls.size == composition.calls.size + 13)
    }
  }
}

fn notation_of(picks: [Pick]) -> Text { picks.map(pick => changes_on_five[pick]).join(".") }

// A method on five bells, and the calls that a band tries in it.
data SmallGame { picks: List<Pick>, bob: [Pick; 1], single: [Pick; 2], choices: List<Choice> }

fn check_hint_at_each_turn(game: SmallGame, target: Target?) {
  pattern = notation_of([2, 0, 2] + game.picks.first_items(5))
  method = with_bob_and_single(5, pattern, notation_of(game.bob), notation_of(game.single))
  var composition = Composition(method, target: target)
  for choice in game.choices {
    if composition.touch.is_home() { break }
    check_hint(composition)
    composition.ring(choice) catch _ {}
  }
}

test "in any method, the hint only gives up on what's more than 12 leads away" (game: SmallGame) {
  check_hint_at_each_turn(game, none)
}

type SmallLength = Int where 1 <= it <= 120

// This is slower, so as part of the test above it would leave time for far fewer games.
test "with any target too, the hint only gives up on what's more than 12 leads away" (
  game: SmallGame,
  ends: (SmallLength, SmallLength),
) {
  check_hint_at_each_turn(game, Target { min: min(ends.0, ends.1), max: max(ends.0, ends.1) })
}

test "in a 720 of Surprise Minor, the hint always knows whether there's a way" (
  choices: [Choice; 8],
) {
  set_time_limit(5m)
  london = with_bob_and_single(6, "36x36.14x12x36.14x14.36,12")
  var composition = Composition(london, target: Target { min: 720 })
  for choice in choices {
    composition.ring(choice) catch _ {}
  }

  expect find(composition) is not :gave_up
  check_hint(composition)
}

test "late in a game, when few rows are left, the hint still looks 12 leads ahead" (seed: u32) {
  var composition = Composition(plain_bob_minor()), rng = random.new(seed)
  for _ in 0..100 {
    var next = copy composition
    next.ring(rng.below(3)) catch _ { continue }
    if next.touch.is_home() { continue }
    composition = next
    if composition.calls.size >= 25 { check_hint(composition) }
  }
}

// Rings a few random calls over and over, which comes home unless it repeats a row first.
fn random_way_home(method: Method, edit rng: random.Rng) -> List<Size>? {
  block = List.filled_by(1 + rng.below(6), _ => rng.below(3))
  var composition = Composition(method)
  while not composition.touch.is_home() {
    composition.ring(block[composition.calls.size % block.size]) catch _ { return none }
  }

  composition.calls
}

test "on any number of bells, the last 12 leads of a composition can be found again" {
  (bells, notation) = each(
    (8, notations.cambridge_major),
    (10, notations.plain_bob_royal),
    (12, notations.cambridge_maximus),
    (15, "C.1.C.1.C.1.C.1.C.1.C.1.C.1.C,12C"),
    (16, notations.plain_bob_sixteen),
  )
  method = with_bob_and_single(bells, notation)
  var rng = random.new(1), tried = 0
  while tried < 4 {
    calls = random_way_home(method, edit rng) else continue
    if calls.size < 12 { continue }
    expect find(Composition(method, calls[..calls.size - 12])) is :found(_)
    tried += 1
  }
}

test "with no target, a way that's near comes before one that a target would get" {
  cambridge = with_bob_and_single(12, notations.cambridge_maximus)
  expect find(called(cambridge, "")) == :found(List.filled(11, 0))
}

table ManyBells       | stage: Stage | notation: Str {
  bristol_major       | 8            | notations.bristol_major
  plain_bob_royal     | 10           | notations.plain_bob_royal
  plain_bob_maximus   | 12           | notations.plain_bob_maximus
  kent_maximus        | 12           | notations.kent_maximus
  little_bob_fourteen | 14           | "x1Bx14,12"
}

test "a band with no target is shown a way wherever one with a loose target is" (
  named: ManyBells,
  choices: [Choice; 8],
  tried: Choice?,
) {
  set_time_limit(5m)
  method = with_bob_and_single(named.stage, named.notation)
  var free = Composition(method)
  for choice in choices {
    if not free.touch.is_home() {
      free.ring(choice) catch _ {}
    }
  }

  aimed = Composition(method, free.calls, Target { max: 40_000 })
  if hint_for(aimed, tried) is :found(_) {
    expect hint_for(free, tried) is :found(calls)
      and Composition(method, free.calls + calls).status() == :home
  }
}

fn hint_for(composition: Composition, tried: Choice?) -> Hint {
  if tried is some(call) { find_with(composition, call) } else { find(composition) }
}

test "a game that's stuck has no way home, however many calls it has" (extra_calls: [Pick; 16]) {
  // The lead repeats a row before it gets to the call.
  calls = List.filled_by(each(0, 3, 16), at => {
    WrittenCall { name: "call-{at}", notation: changes_on_five[extra_calls[at]] }
  })

  expect find(Composition(Method(5, "5.1.1.5", calls))) is :no_way
}

fn longest_leads() -> Method { with_bob_and_single(16, notations.longest_lead) }

test "a way home may use the last change that a game has room for, and no more" {
  set_time_limit(2m)
  fits = "pssbbspppppppsb".repeat(21)
  expect called(longest_leads(), fits).length() == 40_320
  expect find(called(longest_leads(), fits[..303])) is :found(_)

  // This would come home after 320 leads.
  too_long = "bsspppbspsssbbbs".repeat(20)
  expect find(called(longest_leads(), too_long[..each(308, 315)])) is :no_way
}

test "a game with no target isn't held to the loose one" {
  set_time_limit(2m)
  var composition = Composition(with_bob_and_single(16, "x1Dx14,12"))
  var rng = random.new(1)
  for length in [39_992, 40_000, 40_008] {
    while composition.length() < length {
      expect composition.status() == :ringing
      composition.ring(rng.below(3)) catch _ {}
    }

    // There's room for 39 leads or more, which is too far to rule out a way.
    expect find(composition) is :gave_up
  }
}
