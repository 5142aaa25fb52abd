// Tries every choice of calls for the next few leads. So it misses no way home that's as near as
// that, and can tell when there's none at all.
import ./composition { Composition, max_length }
import ./packed { PackedChange, PackedRow }
import ./way_home { Hint }

// This is how far it looks with up to two calls besides plain.
const max_leads = 12

// Returns how many leads to look ahead, so that more calls don't make more work. The search may try
// one lead more than this, to see whether the band would be stuck.
fn leads_to_try(calls: Int) -> Int {
  var leads = max_leads
  while calls.pow(leads + 1) > 3.pow(max_leads + 1) { leads -= 1 }
  leads
}

pub fn search(composition: Composition) -> Hint {
  require not composition.touch.is_home()

  method = composition.method
  leads = List.filled_by(method.calls.size, call => {
    method.lead(call).map(change => packed.of_change(change))
  })

  var fork = method.pattern.size
  for call in method.calls { fork = min(fork, method.pattern.size - call.changes.size) }
  var search = Search {
    stem: leads[0][..fork],
    endings: leads.map(lead => copy lead[fork..]),
    trail: Trail { rows: Set.of(composition.touch.rows.map(row => packed.of_row(row))) },
  }

  if search.explore(leads_to_try(leads.size)) is some(calls) { return :found(calls) }
  if search.can_go_further { :gave_up } else { :no_way }
}

// Every lead begins with `stem`, so that's rung once for all the calls. Each call then has an
// ending.
type Search {
  stem: List<PackedChange>,
  endings: List<List<PackedChange>>,
  trail: Trail,
  can_go_further: Bool = false,
}

// Returns calls that come home from the end of the trail. It may leave rows on the trail, for the
// caller to take off.
fn Search.explore(edit self, leads_left: Int) -> List<Size>? {
  if leads_left == 0 and @can_go_further { return none }
  match @trail.ring(@stem) {
    :refused => return none
    :home => return [0]
    :rung => {}
  }

  fork = @trail.rows.size
  for call in 0..@endings.size {
    match @trail.ring(@endings[call]) {
      :refused => {}
      :home => return [call]
      :rung if leads_left == 0 => @can_go_further = true
      :rung => if @explore(leads_left - 1) is some(rest) { return [call] + rest }
    }

    @trail.truncate(fork)
  }

  none
}

// The game's rows and then the search's, in the order that they're rung.
type Trail { rows: Set<PackedRow> }

type Progress = rung | home | refused

// Adds a row for each change, until one is rounds, is a repeat or is past the game's limit.
fn Trail.ring(edit self, changes: [PackedChange]) -> Progress {
  rounds = @rows.key_at(0)
  var row = copy @rows.key_at(@rows.size - 1)
  for change in changes {
    if @rows.size > max_length { return :refused }
    row = row.after(change)
    if row == rounds { return :home }
    if not @rows.add(row) { return :refused }
  }

  :rung
}

fn Trail.truncate(edit self, size: Size) {
  while @rows.size > size { @rows.swap_remove(@rows.key_at(@rows.size - 1)) }
}
