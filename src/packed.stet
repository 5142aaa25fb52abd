// Rows as single numbers, for a search that has to ring millions of them. Each place has four bits,
// and the front of the row is lowest.
import ./method { Method }
import ./rows { Change, Row }

pub data PackedRow { bits: u64 }

// A change has all four bits set in the first place of each pair that swaps.
pub data PackedChange { bits: u64 }

// Every lead begins with `stem`, so a search rings that once for all the calls. Each call then has
// an ending.
pub data PackedMethod { stem: List<PackedChange>, endings: List<List<PackedChange>> }

spec fn at_place(bits: u64, place: Int) -> u64 {
  if 0 <= place < 16 { (bits >> (4 * place)) & 15 } else { 0 }
}

pub spec fn PackedRow.stands_for(self, row: Row) -> Bool {
  row.bells.size <= 16
    and every place in 0..16 { at_place(@bits, place) == (row.bells.get(place) else 0) }
}

pub spec fn PackedChange.stands_for(self, change: Change) -> Bool {
  every place in 0..16 {
    at_place(@bits, place) == if change.sources.get(place) == place + 1 { 15 } else { 0 }
  }
}

pub spec fn changes_stand_for(steps: [PackedChange], changes: [Change]) -> Bool {
  steps.size == changes.size and every at, change in changes { steps[at].stands_for(change) }
}

pub spec fn PackedMethod.stands_for(self, method: Method) -> Bool {
  @endings.size == method.calls.size
    and every call, ending in @endings { changes_stand_for(@stem + ending, method.lead(call)) }
}

pub fn of_method(method: Method) -> PackedMethod {
  claim result.stands_for(method)

  fork = method.changes_before_calls()
  PackedMethod {
    stem: of_changes(method.pattern[..fork]),
    endings: List.filled_by(method.calls.size, call => of_changes(method.lead(call)[fork..])),
  }
}

pub fn of_row(row: Row) -> PackedRow {
  require row.bells.size <= 16
  claim result.stands_for(row)

  var bits: u64 = 0
  for place, bell in row.bells { bits = with_place(bits, place, bell) }

  PackedRow { bits }
}

pub fn of_changes(changes: [Change]) -> List<PackedChange> {
  require every change in changes { change.sources.size <= 16 }
  claim changes_stand_for(result, changes)

  changes.map(change => of_change(change))
}

fn of_change(change: Change) -> PackedChange {
  require change.sources.size <= 16
  claim result.stands_for(change)

  var bits: u64 = 0
  for place, source in change.sources {
    invariant every other in 0..16 {
      at_place(bits, other) == if other < place and change.sources[other] > other { 15 } else { 0 }
    }

    if source > place { bits = with_place(bits, place, 15) }
  }

  PackedChange { bits }
}

fn with_place(bits: u64, place: Int, value: u64) -> u64 {
  proved require 0 <= place < 16 and value < 16 and at_place(bits, place) == 0
  claim every other in 0..16 {
    at_place(result, other) == if other == place { value } else { at_place(bits, other) }
  }

  bits | (value << (4 * place))
}

pub fn PackedRow.after(self, change: PackedChange) -> PackedRow {
  difference = (@bits ^ (@bits >> 4)) & change.bits
  PackedRow { bits: @bits ^ difference ^ (difference <<% 4) }
}

pub fn PackedRow.after_all(self, changes: [PackedChange]) -> PackedRow {
  var row = copy self
  for change in changes { row = row.after(change) }
  row
}

pub fn PackedRow.bell_at(self, place: Int) -> Int { Int((@bits >> (4 * place)) & 15) }

// Packed rows go through the same changes as real ones.
pub proof fn changes_agree(from: PackedRow, step: PackedChange, row: Row, change: Change) {
  require from.stands_for(row) and step.stands_for(change)
  require change.sources.size == row.bells.size
  claim from.after(step).stands_for(row.after(change))

  swaps_places(from, step)
}

proof fn swaps_places(from: PackedRow, step: PackedChange) {
  claim every place in 0..16 {
    (here, before) = (at_place(step.bits, place), at_place(step.bits, place - 1))
    now = at_place(from.after(step).bits, place)
    (if here == 15 and before == 0 { now == at_place(from.bits, place + 1) })
      and (if here == 0 and before == 15 { now == at_place(from.bits, place - 1) })
      and (if here == 0 and before == 0 { now == at_place(from.bits, place) })
  }
}

// So a packed row is only repeated if the real one is.
pub proof fn stands_for_one_row(packed: PackedRow, a: Row, b: Row) {
  require packed.stands_for(a) and packed.stands_for(b) and a.bells.size == b.bells.size
  claim a == b
}

pub proof fn is_packed_one_way(a: PackedRow, b: PackedRow, row: Row) {
  require a.stands_for(row) and b.stands_for(row)
  claim a == b
}
