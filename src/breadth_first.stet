// Looks for a way home breadth first, so what it finds is short, and on a few bells it sees a long
// way. It goes on from each row only by the first route that ends a lead there. So it can't aim at
// a length, and finding no way says nothing.
import ./composition { Composition }
import ./rows { Change, Row }

// This is counted in rows. It's enough for every lead of Plain Bob Major with a bob and a single.
const max_work = 400_000

// A lead that the search has reached. It follows the lead at `parent`, or else the composition.
data Step { parent: Size?, call: Size, ends: Row }

// `steps` is in the order that they were reached, so it's the queue too.
type Tree {
  steps: List<Step> = [],
  lead_ends: Set<Row> = Set(),
  steps_ringing: Map<Row, List<Size>> = Map(),
}

// Returns the first way that it comes to, unless that misses the target.
pub fn search(composition: Composition) -> List<Size>? {
  (method, target, touch) = (composition.method, composition.target, composition.touch)
  leads = List.filled_by(method.calls.size, call => method.lead(call))
  var tree = Tree {}, parent: Size? = none, next = 0, work = 0
  while work < max_work {
    route = tree.route_to(parent)
    on_route = Set.of(route)
    start = if parent is some(at) { copy tree.steps[at].ends } else { copy touch.last_row() }
    work += route.size

    for call, changes in leads {
      work += changes.size
      lead = tree.true_lead(composition, on_route, start, changes) else continue
      if lead.last() == touch.rows[0] {
        length = composition.length() + route.size * method.pattern.size + lead.size
        if not target.min <= length <= target.max { return none }
        return route.map(at => tree.steps[at].call) + [call]
      }

      tree.add(parent, call, lead)
    }

    if next == tree.steps.size { return none }
    parent = next
    next += 1
  }

  none
}

// Returns the steps that lead to this one, and then the step itself.
fn Tree.route_to(self, step: Size?) -> List<Size> {
  var route = List<Size>(), rest = step
  while rest is some(at) {
    route.push(at)
    rest = @steps[at].parent
  }

  route.reversed()
}

// Returns the rows of a lead from `start`, or none if one of them would be a repeat.
fn Tree.true_lead(
  self,
  composition: Composition,
  on_route: Set<Size>,
  start: Row,
  changes: [Change],
) -> List<Row>? {
  var lead = List<Row>()
  for change in changes {
    row = (lead.last() else start).after(change)
    if row == composition.touch.rows[0] { return lead + [row] }
    if composition.touch.has(row) or lead.has(row) { return none }
    if @steps_ringing.get(row) is some(steps) and steps.any(at => on_route.has(at)) { return none }
    lead.push(row)
  }

  lead
}

fn Tree.add(edit self, parent: Size?, call: Size, lead: [Row]) {
  ends = lead[lead.size - 1]
  if @lead_ends.has(ends) { return }
  @lead_ends.add(ends)
  for row in lead { @steps_ringing.get_or_insert(row, []).push(@steps.size) }
  @steps.push(Step { parent, call, ends })
}
