// Tries every choice of calls, for the next few leads or to the end of the game. So it misses no
// way home that's as near as that, and can tell when there's none at all.
import ./calling { has_no_way_home, is_way_home, with_lead }
import ./composition { Composition }
import ./method { Method }
import ./packed { PackedMethod, PackedRow }
import ./rows { Row }
import ./target { Target }
import ./trail { Trail, extended, is_under_way, progress, stand_for }
import ./way_home { Hint }

// This is how many of the next leads it tries, with up to two calls besides plain.
const max_leads = 12

// It only tries to see to the end of a game that has room for no more leads than this. It then
// gives up after starting `max_starts` leads.
const max_leads_to_the_end = 128
const max_starts = 100_000

// Returns how many leads to look ahead, so that more calls don't make more work. The search may try
// one lead more than this, to see whether the band would be stuck.
fn leads_to_try(calls: Int) -> Int {
  var leads = max_leads
  while calls.pow(leads + 1) > 3.pow(max_leads + 1) { leads -= 1 }
  leads
}

pub fn search_next_leads(composition: Composition) -> Hint {
  require not composition.touch.is_home()
  claim if result is :no_way { has_no_way_home(composition) }

  look(composition, leads_to_try(composition.method.calls.size), starts: none)
}

// Where a target needs most of the rows that are left, few callings get far.
pub fn search_to_the_end(composition: Composition) -> Hint {
  require not composition.touch.is_home()
  claim if result is :no_way { has_no_way_home(composition) }

  room = room_for_leads(composition)
  if room <= max_leads_to_the_end { look(composition, room, starts: max_starts) } else { :gave_up }
}

// Returns whether `search_next_leads` may reach the greatest length that the game can have.
pub fn ends_in_next_leads(composition: Composition) -> Bool {
  room_for_leads(composition) <= max_leads + 1
}

// Returns how many more leads the game has room to start.
fn room_for_leads(composition: Composition) -> Int {
  longest = min(composition.target.max, rows.extent(composition.method.stage))
  (longest - composition.length()).ceil_div(composition.method.pattern.size)
}

fn look(composition: Composition, leads: Size, starts: Size?) -> Hint {
  require not composition.touch.is_home()
  claim if result is :no_way { has_no_way_home(composition) }

  (method, target) = (composition.method, composition.target)
  var search = Search(composition)
  search.starts_left = starts
  prove every calls: List<Size> {
    if is_way_home(method, target, composition.touch.rows, calls) {
      gets_home(search.target, search.method, search.trail.rows.keys(), calls)
    }
  } by {
    if is_way_home(method, target, composition.touch.rows, calls) {
      misses_no_way(search, search.trail.rows.keys(), method, composition.touch.rows, calls)
    }
  }

  if search.explore(leads) is some(calls) { return :found(calls) }
  if search.can_go_further { :gave_up } else { :no_way }
}

type Search {
  target: Target,
  method: PackedMethod,
  trail: Trail,
  starts_left: Size? = none,  // There's no limit if this is none.
  can_go_further: Bool = false,
}

fn Search.new(composition: Composition) -> Search {
  require not composition.touch.is_home()
  claim result.method.stands_for(composition.method) and result.target == composition.target
  claim stand_for(result.trail.rows.keys(), composition.touch.rows)

  Search {
    target: composition.target,
    method: packed.of_method(composition.method),
    trail: Trail(composition.touch),
  }
}

// Returns calls that come home from the end of the trail. It may leave rows on the trail, for the
// caller to take off.
fn Search.explore(edit self, leads_left: Size) -> List<Size>? {
  spec start = (old @trail).rows.keys()
  claim identical(@method, old @method) and @target == old @target
  claim @trail.rows.size >= start.size and @trail.rows.keys()[..start.size] == start
  claim if old @can_go_further { @can_go_further }
  claim terminates
  claim if result is none and not @can_go_further {
    every calls: List<Size> { not gets_home(@target, @method, start, calls) }
  }

  prove every ending in @method.endings {
    extended(start, @method.stem + ending) == extended(extended(start, @method.stem), ending)
      and progress(@target, start, @method.stem + ending)
        == match progress(@target, start, @method.stem) {
          :rung => progress(@target, extended(start, @method.stem), ending)
          ended => ended
        }
  } by {
    trail.in_two_parts(@target, start, @method.stem, ending)
  }

  if leads_left == 0 and @can_go_further { return none }
  if @starts_left is some(left) {
    if left == 0 {
      @can_go_further = true
      return none
    }

    @starts_left = left - 1
  }

  match @trail.ring(@target, @method.stem) {
    :refused => return none
    :home => return [0]
    :rung => {}
  }

  fork = @trail.rows.size
  for call in 0..@method.endings.size {
    invariant @trail.rows.keys() == extended(start, @method.stem)
    invariant @can_go_further or every calls: List<Size> {
      if calls.size > 0 and calls[0] < call { not gets_home(@target, @method, start, calls) }
    }

    match @trail.ring(@target, @method.endings[call]) {
      :refused => {}
      :home => return [call]
      :rung if leads_left == 0 => @can_go_further = true
      // allow(deep-input): it goes one level deeper for each lead, and tries 129 at most.
      :rung => if @explore(leads_left - 1) is some(rest) { return [call] + rest }
    }

    @trail.truncate(fork)
  }

  none
}

// These calls bring a trail home, or the first few of them do.
spec fn gets_home(target: Target, method: PackedMethod, rows: [PackedRow], calls: [Size]) -> Bool {
  if calls.size == 0 or calls[0] >= method.endings.size { return false }
  lead = method.stem + method.endings[calls[0]]
  match progress(target, rows, lead) {
    :refused => false
    :home => true
    :rung => gets_home(target, method, extended(rows, lead), calls[1..])
  }
}

// Every way home in the game is one for the search too.
proof fn misses_no_way(
  search: Search,
  rows: [PackedRow],
  method: Method,
  so_far: [Row],
  calls: [Size],
) {
  require search.method.stands_for(method) and stand_for(rows, so_far) and is_under_way(so_far)
  require so_far[0].bells.size == method.stage and is_way_home(method, search.target, so_far, calls)
  claim gets_home(search.target, search.method, rows, calls)

  lead = search.method.stem + search.method.endings[calls[0]]
  trail.keeps_up(search.target, rows, lead, so_far, method.lead(calls[0]))
  if progress(search.target, rows, lead) is :rung {
    misses_no_way(
      search,
      extended(rows, lead),
      method,
      with_lead(method, so_far, calls[0]),
      calls[1..],
    )
  }
}
