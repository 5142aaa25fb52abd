// A hint for a band that has lost its way: calls that would bring the bells home from here.
//
// It begins with breadth_first.stet, or with composer.stet in a game that has a target. Both stop
// after a fixed amount of work. So if they find nothing, look_ahead.stet decides. If that gives up
// too, a game with no target is searched again as if it had a loose one.
import ./breadth_first
import ./calling { is_way_home }
import ./composer
import ./composition { Composition }
import ./look_ahead
import ./target { Target }

// A game with no target is shown a way wherever it would be with this one.
const loose_target = Target { max: 40_000 }

// `found` has positions in the method's calls, which are none at all if the bells are home already.
pub type Hint = found(List<Size>) | no_way | gave_up

pub fn find(composition: Composition) -> Hint {
  claim if result is :found(calls) {
    is_way_home(composition.method, composition.target, composition.touch.rows, calls)
  }

  // No calls come home from here, however many there are.
  claim if result is :no_way {
    every calls: List<Size> {
      not is_way_home(composition.method, composition.target, composition.touch.rows, calls)
    }
  }

  if composition.touch.is_home() { return :found([]) }
  if propose(composition) is some(calls) and comes_home(composition, calls) { return :found(calls) }

  hint = look_ahead.search(composition)
  if hint is :found(calls) and not comes_home(composition, calls) {
    panic("the way home misses the target")
  }

  if hint is :gave_up
      and propose_further(composition) is some(calls)
      and comes_home(composition, calls) {
    return :found(calls)
  }

  hint
}

// Considers only the ways that begin with this call.
pub fn find_with(composition: Composition, call: Size) -> Hint {
  require call < composition.method.calls.size
  claim if result is :found(calls) {
    calls.first() == call
      and is_way_home(composition.method, composition.target, composition.touch.rows, calls)
  }

  claim if result is :no_way {
    every calls: List<Size> {
      calls.first() != call
        or not is_way_home(composition.method, composition.target, composition.touch.rows, calls)
    }
  }

  if composition.touch.is_home() { return :no_way }
  var next = copy composition
  next.ring(call) catch _ { return :no_way }
  match find(next) {
    :found(rest) => :found([call] + rest)
    other => other
  }
}

fn propose(composition: Composition) -> List<Size>? {
  if composition.target != Target {} { return composer.search(composition) }
  breadth_first.search(composition)
}

// In a game with no target, returns the way that it would be shown with the loose one. If there's
// none within that, there may still be one past it.
fn propose_further(composition: Composition) -> List<Size>? {
  if composition.target != Target {} or composition.length() >= loose_target.max { return none }
  aimed = Composition(composition.method, composition.calls, loose_target)
  if composer.search(aimed) is some(calls) { return calls }
  if look_ahead.search_again(aimed) is :found(calls) { calls } else { none }
}

// A search has its own test for repeats, so the game's rules get the last word. Returns false if
// the calls would make the game too long or too short.
fn comes_home(composition: Composition, calls: [Size]) -> Bool {
  claim if result {
    is_way_home(composition.method, composition.target, composition.touch.rows, calls)
  }

  var finished = copy composition
  for at, call in calls {
    invariant is_way_home(composition.method, composition.target, composition.touch.rows, calls)
      == is_way_home(composition.method, composition.target, finished.touch.rows, calls[at..])

    finished.ring(call) catch refusal {
      if refusal is :too_long | :too_short(_) { return false }
      panic("the way home repeats a row")
    }
  }

  if not finished.touch.is_home() { panic("the way home doesn't end in rounds") }
  true
}
