// Looks for a way home within a target, which may be hundreds of leads away. It misses many, so
// finding none says nothing.
//
// It makes a number of short depth-first attempts, since one that has gone wrong early seldom
// recovers. Each is named by the most leads that it lets the whole game have, so short ways are
// tried first.
//
// A band that follows a way mustn't lose it, and nothing is kept between hints. So what an attempt
// does next depends only on its name and the rows so far, and never on where it began, or on what
// other attempts did. One that succeeded then succeeds from one lead further on, with less work.
import random
import ./composition { Composition }
import ./distances { Distances }
import ./packed { PackedChange, PackedMethod }
import ./target { Target }
import ./trail { Progress, Trail }

const attempts = 64

// This is counted in rows.
const work_per_attempt = 125_000

// How often an attempt takes the calls in any order, and not plain first. Whole plain courses waste
// the fewest rows, but an attempt that keeps to them tries few ways of starting.
const chances_of_any_order: List<F64> = [0.0, 0.08, 0.3, 0.9]

type Composer {
  target: Target,
  lead_size: Int,
  method: PackedMethod,
  distances: Distances,
  trail: Trail,
  work_left: Int = 0,
}

// A call that's still to be tried, after this many of the way's calls. The trail then has `rows`.
data Branch { call: Size, calls_before: Size, rows: Size }

pub fn search(composition: Composition) -> List<Size>? {
  require not composition.touch.is_home()

  (method, target) = (composition.method, composition.target)
  var composer = Composer {
    target,
    lead_size: method.pattern.size,
    method: packed.of_method(method),
    distances: Distances(method, target),
    trail: Trail(composition.touch),
  }

  fewest_leads = max(target.min.ceil_div(method.pattern.size), composition.calls.size + 1)
  for most_leads in fewest_leads..fewest_leads + attempts {
    if composer.attempt(most_leads) is some(calls) { return calls }
    composer.trail.truncate(composition.touch.rows.size)
  }

  none
}

// Returns calls that come home from the end of the trail. It leaves rows on the trail, for the
// caller to take off.
fn Composer.attempt(edit self, most_leads: Int) -> List<Size>? {
  longest = min(most_leads * @lead_size, @target.max)
  var calls = List<Size>(), branches = List<Branch>(), progress = Progress.rung
  @work_left = work_per_attempt
  while @work_left > 0 {
    if progress is :rung and @trail.length() + @distances.at_least(@trail.last_row()) <= longest {
      match @ring(@method.stem) {
        :refused => {}
        :home => return calls + [0]
        :rung => for call in reverse @best_first(most_leads) {
          branches.push(Branch { call, calls_before: calls.size, rows: @trail.rows.size })
        }
      }
    }

    branch = try branches.pop()
    @trail.truncate(branch.rows)
    calls.truncate(branch.calls_before)
    calls.push(branch.call)
    progress = @ring(@method.endings[branch.call])
    if progress is :home { return calls }
  }

  none
}

fn Composer.ring(edit self, changes: [PackedChange]) -> Progress {
  before = @trail.length()
  progress = @trail.ring(@target, changes)
  @work_left -= 2 + @trail.length() - before
  progress
}

// Returns the calls in the order that this attempt tries them, once a lead's stem has been rung.
fn Composer.best_first(self, attempt: Int) -> List<Size> {
  row = @trail.last_row()
  var calls = List.filled_by(@method.endings.size, call => Size(call))
  var rng = random.new(i128(row.bits) + attempt)
  styles = chances_of_any_order.size
  first_shuffled = if rng.chance(chances_of_any_order[attempt % styles]) { 0 } else { 1 }
  rng.shuffle(edit calls[first_shuffled..])

  // On many bells, a way that strays far is unlikely to get back, so half of the attempts keep
  // near.
  if (attempt / styles) % 2 == 1 {
    calls.sort_by(call => not @distances.is_near(row.after_all(@method.endings[call])))
  }

  calls
}
