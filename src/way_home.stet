// A hint for a band that has lost its way: calls that would bring the bells home from here. No one
// search suits every game, so `search` tries several in turn.
import ./breadth_first
import ./calling { has_no_way_home, is_way_home }
import ./composer
import ./composition { Composition }
import ./look_ahead
import ./target { Target, any_length }

// README.md promises that a game with no target is shown a way wherever it would be with this one.
// The number is just a round one below 40,320, which would count as no target. But what a search
// finds can depend on the exact `max`, so no other is sure to keep that promise.
const loose_target = Target { max: 40_000 }

// `found` has positions in the method's calls, which are none at all if the bells are home already.
pub type Hint = found(List<Size>) | no_way | gave_up

pub fn find(composition: Composition) -> Hint {
  claim if result is :found(calls) {
    is_way_home(composition.method, composition.target, composition.touch.rows, calls)
  }

  claim if result is :no_way { has_no_way_home(composition) }

  if composition.touch.is_home() { return :found([]) }
  hint = search(composition)
  if hint is :found(calls) { check_way_home(composition, calls) }
  hint
}

// Considers only the ways that begin with this call.
pub fn find_with(composition: Composition, call: Size) -> Hint {
  require call < composition.method.calls.size
  claim if result is :found(calls) {
    calls.first() == call
      and is_way_home(composition.method, composition.target, composition.touch.rows, calls)
  }

  claim if result is :no_way {
    every calls: List<Size> {
      calls.first() != call
        or not is_way_home(composition.method, composition.target, composition.touch.rows, calls)
    }
  }

  if composition.touch.is_home() { return :no_way }
  var next = copy composition
  next.ring(call) catch _ { return :no_way }
  match find(next) {
    :found(rest) => :found([call] + rest)
    other => other
  }
}

// The first two are quick to find a way, but only the last two can tell that there's none.
type Strategy =
  | breadth_first  // Finds a short way, of no particular length.
  | composer       // Finds a way within a target, however far off.
  | next_leads     // Tries every choice of calls for the next few leads.
  | to_the_end     // Tries every choice of calls, if the game has little room left.

// This is the whole plan: which searches run, and in what order.
fn search(composition: Composition) -> Hint {
  require not composition.touch.is_home()
  claim if result is :no_way { has_no_way_home(composition) }

  if composition.target != any_length {
    return first_answer(composition, [:composer, :next_leads, :to_the_end])
  }

  hint = first_answer(composition, [:breadth_first, :next_leads])
  if hint is not :gave_up or composition.length() >= loose_target.max { return hint }

  // Search as a game with the loose target would. The next leads are slow to try, and would go as
  // they just did unless the game would end among them.
  loose = Composition(composition.method, composition.calls, loose_target)
  further = if look_ahead.ends_in_next_leads(loose) {
    first_answer(loose, [:composer, :next_leads, :to_the_end])
  } else {
    first_answer(loose, [:composer, :to_the_end])
  }

  // If there's no way within the loose target, there may still be one past it.
  if further is :no_way { :gave_up } else { further }
}

// Tries each strategy in turn, until one doesn't give up.
fn first_answer(composition: Composition, strategies: [Strategy]) -> Hint {
  require not composition.touch.is_home()
  claim if result is :no_way { has_no_way_home(composition) }

  for strategy in strategies {
    hint = match strategy {
      :breadth_first => found_or_gave_up(breadth_first.search(composition))
      :composer => found_or_gave_up(composer.search(composition))
      :next_leads => look_ahead.search_next_leads(composition)
      :to_the_end => look_ahead.search_to_the_end(composition)
    }

    if hint is not :gave_up { return hint }
  }

  :gave_up
}

fn found_or_gave_up(way: List<Size>?) -> Hint {
  if way is some(calls) { :found(calls) } else { :gave_up }
}

// A search has its own tests for repeats and for the target, so the game's rules get the last word.
fn check_way_home(composition: Composition, calls: [Size]) {
  claim is_way_home(composition.method, composition.target, composition.touch.rows, calls)

  var finished = copy composition
  for at, call in calls {
    invariant is_way_home(composition.method, composition.target, composition.touch.rows, calls)
      == is_way_home(composition.method, composition.target, finished.touch.rows, calls[at..])

    finished.ring(call) catch _ { panic("the way home repeats a row, or misses the target") }
  }

  if not finished.touch.is_home() { panic("the way home doesn't end in rounds") }
}
