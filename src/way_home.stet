// A hint for a band that has lost its way: calls that would bring the bells home from here.
//
// The search here is breadth first, so what it finds is short, and on a few bells it sees a long
// way. But it goes on from each row only by the first route that ends a lead there, which is no
// good for a target, so composer.stet takes its place in a game that has one. Both stop after a
// fixed amount of work. So if they find nothing, look_ahead.stet decides. If that gives up too, a
// game with no target is searched again as if it had a loose one.
import ./calling { is_way_home }
import ./composer
import ./composition { Composition }
import ./look_ahead
import ./rows { Change, Row }
import ./target { Target }

// This is counted in rows. It's enough for every lead of Plain Bob Major with a bob and a single.
const max_work = 400_000

// A game with no target is shown a way wherever it would be with this one.
const loose_target = Target { max: 40_000 }

// A lead that the search has reached. It follows the lead at `parent`, or else the composition.
data Step { parent: Size?, call: Size, ends: Row }

type Search {
  steps: List<Step> = [],
  lead_ends: Set<Row> = Set(),
  steps_ringing: Map<Row, List<Size>> = Map(),
  work: Int = 0,
}

// `found` has positions in the method's calls, which are none at all if the bells are home already.
pub type Hint = found(List<Size>) | no_way | gave_up

pub fn find(composition: Composition) -> Hint {
  claim if result is :found(calls) {
    is_way_home(composition.method, composition.target, composition.touch.rows, calls)
  }

  // No calls come home from here, however many there are.
  claim if result is :no_way {
    every calls: List<Size> {
      not is_way_home(composition.method, composition.target, composition.touch.rows, calls)
    }
  }

  if composition.touch.is_home() { return :found([]) }
  if propose(composition) is some(calls) and comes_home(composition, calls) { return :found(calls) }

  hint = look_ahead.search(composition)
  if hint is :found(calls) and not comes_home(composition, calls) {
    panic("the way home misses the target")
  }

  if hint is :gave_up
      and propose_further(composition) is some(calls)
      and comes_home(composition, calls) {
    return :found(calls)
  }

  hint
}

// Considers only the ways that begin with this call.
pub fn find_with(composition: Composition, call: Size) -> Hint {
  require call < composition.method.calls.size
  claim if result is :found(calls) {
    calls.first() == call
      and is_way_home(composition.method, composition.target, composition.touch.rows, calls)
  }

  claim if result is :no_way {
    every calls: List<Size> {
      calls.first() != call
        or not is_way_home(composition.method, composition.target, composition.touch.rows, calls)
    }
  }

  if composition.touch.is_home() { return :no_way }
  var next = copy composition
  next.ring(call) catch _ { return :no_way }
  match find(next) {
    :found(rest) => :found([call] + rest)
    other => other
  }
}

fn propose(composition: Composition) -> List<Size>? {
  if composition.target != Target {} { return composer.search(composition) }
  var search = Search {}
  search.run(composition)
}

// In a game with no target, returns the way that it would be shown with the loose one. If there's
// none within that, there may still be one past it.
fn propose_further(composition: Composition) -> List<Size>? {
  if composition.target != Target {} or composition.length() >= loose_target.max { return none }
  aimed = Composition(composition.method, composition.calls, loose_target)
  if composer.search(aimed) is some(calls) { return calls }
  if look_ahead.search_again(aimed) is :found(calls) { calls } else { none }
}

// A search has its own test for repeats, so the game's rules get the last word. Returns false if
// the calls would make the game too long or too short.
fn comes_home(composition: Composition, calls: [Size]) -> Bool {
  claim if result {
    is_way_home(composition.method, composition.target, composition.touch.rows, calls)
  }

  var finished = copy composition
  for at, call in calls {
    invariant is_way_home(composition.method, composition.target, composition.touch.rows, calls)
      == is_way_home(composition.method, composition.target, finished.touch.rows, calls[at..])

    finished.ring(call) catch refusal {
      if refusal is :too_long | :too_short(_) { return false }
      panic("the way home repeats a row")
    }
  }

  if not finished.touch.is_home() { panic("the way home doesn't end in rounds") }
  true
}

fn Search.run(edit self, composition: Composition) -> List<Size>? {
  (method, touch) = (composition.method, composition.touch)
  leads = List.filled_by(method.calls.size, call => method.lead(call))
  var parent: Size? = none, next = 0
  while @work < max_work {
    route = @route_to(parent)
    on_route = Set.of(route)
    start = if parent is some(at) { copy @steps[at].ends } else { copy touch.last_row() }
    @work += route.size

    for call, changes in leads {
      @work += changes.size
      lead = @true_lead(composition, on_route, start, changes) else continue
      if lead.last() == touch.rows[0] { return route.map(at => @steps[at].call) + [call] }
      @add(parent, call, lead)
    }

    if next == @steps.size { return none }
    parent = next
    next += 1
  }

  none
}

// Returns the steps that lead to this one, and then the step itself.
fn Search.route_to(self, step: Size?) -> List<Size> {
  var route = List<Size>(), rest = step
  while rest is some(at) {
    route.push(at)
    rest = @steps[at].parent
  }

  route.reversed()
}

// Returns the rows of a lead from `start`, or none if one of them would be a repeat.
fn Search.true_lead(
  self,
  composition: Composition,
  on_route: Set<Size>,
  start: Row,
  changes: [Change],
) -> List<Row>? {
  var lead = List<Row>()
  for change in changes {
    row = (lead.last() else start).after(change)
    if row == composition.touch.rows[0] { return lead + [row] }
    if composition.touch.has(row) or lead.has(row) { return none }
    if @steps_ringing.get(row) is some(steps) and steps.any(at => on_route.has(at)) { return none }
    lead.push(row)
  }

  lead
}

fn Search.add(edit self, parent: Size?, call: Size, lead: [Row]) {
  ends = lead[lead.size - 1]
  if @lead_ends.has(ends) { return }
  @lead_ends.add(ends)
  for row in lead { @steps_ringing.get_or_insert(row, []).push(@steps.size) }
  @steps.push(Step { parent, call, ends })
}
