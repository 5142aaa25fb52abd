// How far lead ends are from home, found by ringing backward from rounds. It ignores repeats, so a
// true way is never shorter than it says.
import ./method { Method }
import ./packed { PackedChange, PackedRow }
import ./target { Target, max_length }
import ./rows

// This has room for every lead end on up to eight bells. On more, it takes those nearest to home.
const max_rows = 150_000

// Distances count changes. Any row that isn't in `near` is at least `beyond` away.
pub type Distances { near: Map<PackedRow, Int>, beyond: Int }

pub fn Distances.new(method: Method, target: Target) -> Distances {
  leads = List.filled_by(method.calls.size, call => packed.of_changes(method.lead(call)))
  backward = leads.map(lead => lead.reversed())
  rounds = packed.of_row(rows.rounds(method.stage))
  size = method.pattern.size

  // Most methods have a bell that's back in its own place after every lead. No lead starts with it
  // anywhere else, so rows like that would only waste room.
  hunts = rows.rounds(method.stage).bells.filter(place => {
    leads.all(lead => rounds.after_all(lead).bell_at(place) == place)
  })

  // Rounds may come at any change of the last lead, if that can make a length within the target.
  var near = Map<PackedRow, Int>()
  for changes in 1..=size {
    if changes + (target.min - changes).ceil_div(size) * size > target.max { continue }
    for lead in backward {
      start = rounds.after_all(lead.last_items(changes))
      if hunts.all(place => start.bell_at(place) == place) {
        _ = near.get_or_insert(start, changes)
      }
    }
  }

  // The map keeps its rows in the order that they're added, so it's the queue too.
  var next = 0
  while next < near.size {
    (row, further) = (copy near.key_at(next), near.value_at(next) + size)
    if near.size >= max_rows { return Distances { near, beyond: further } }
    for lead in backward { _ = near.get_or_insert(row.after_all(lead), further) }
    next += 1
  }

  Distances { near, beyond: max_length + 1 }
}

pub fn Distances.is_near(self, row: PackedRow) -> Bool { @near.has(row) }

// Returns the fewest changes in which leads from this row might come home.
pub fn Distances.at_least(self, row: PackedRow) -> Int { @near.get(row) else @beyond }
