// Rows as single numbers, for a search that has to ring millions of them. Each place has four bits,
// and the front of the row is lowest.
import ./rows { Change, Row }

pub data PackedRow { bits: u64 }

// A change has all four bits set in the first place of each pair that swaps.
pub data PackedChange { bits: u64 }

pub fn of_row(row: Row) -> PackedRow {
  var bits: u64 = 0
  for place, bell in row.bells { bits |= u64(bell) << (4 * place) }
  PackedRow { bits }
}

pub fn of_change(change: Change) -> PackedChange {
  var bits: u64 = 0
  for place, source in change.sources {
    if source > place { bits |= u64(15) << (4 * place) }
  }

  PackedChange { bits }
}

pub fn PackedRow.after(self, change: PackedChange) -> PackedRow {
  difference = (@bits ^ (@bits >> 4)) & change.bits
  PackedRow { bits: @bits ^ difference ^ (difference <<% 4) }
}
