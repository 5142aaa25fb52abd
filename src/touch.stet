// A touch is the rows that have been rung so far, beginning with rounds. Every row that the server
// shows comes from one, so its claims are the game's first two rules.
import ./rows { Change, Row, Stage, is_made_by, is_one_step, is_rounds }

// A row's number is its position in `rows`, so the opening rounds is row 0. `numbers` finds the
// number of any row but rounds.
pub type Touch { pub readonly rows: List<Row>, numbers: Map<Row, Int> }
  claim @rows.size >= 1 and is_rounds(@rows[0])
  claim every row in @rows { row.bells.size == @rows[0].bells.size }

  // No row appears twice, except for the starting order at the very end.
  claim every later in 0..@rows.size {
    every earlier in 0..later {
      if @rows[earlier] == @rows[later] { earlier == 0 and later == @rows.size - 1 }
    }
  }

  // No bell moves more than one place between rows.
  claim every at in 1..@rows.size { is_one_step(@rows[at - 1], @rows[at]) }

  claim every at, row in @rows { row == @rows[0] or @numbers.get(row) == at }
  claim every row, at in @numbers { 0 < at < @rows.size and @rows[at] == row }

// Ringers call rows true if none is there twice, except for the first at the very end.
pub spec fn is_true(all: [Row]) -> Bool {
  every later in 0..all.size {
    every earlier in 0..later {
      if all[earlier] == all[later] { earlier == 0 and later == all.size - 1 }
    }
  }
}

// The rows that these changes give after `start`. They stop early if they reach rounds.
pub spec fn rows_from(start: Row, changes: [Change]) -> [Row] {
  claim result.size <= changes.size

  change = changes.first() else return []
  if change.sources.size != start.bells.size { return [] }
  row = start.after(change)
  if is_rounds(row) { [row] } else { [row] + rows_from(row, changes[1..]) }
}

// `row` was first rung as row number `first`, and would be rung again as row number `again`.
pub data Repeat { row: Row, first: Int, again: Int }

pub fn Touch.new(stage: Stage) -> Touch {
  claim result.rows == [rows.rounds(stage)]

  Touch { rows: [rows.rounds(stage)], numbers: Map() }
}

pub fn Touch.last_row(self) -> read Row { @rows[@rows.size - 1] }

pub fn Touch.is_home(self) -> Bool { @rows.size > 1 and @last_row() == @rows[0] }

pub fn Touch.has(self, row: Row) -> Bool { row == @rows[0] or @numbers.has(row) }

pub spec fn Touch.fits(self, changes: [Change]) -> Bool {
  every change in changes { change.sources.size == @rows[0].bells.size }
}

// Returns the rows that these changes would give next, whether or not they repeat. They stop early
// if they reach rounds.
pub fn Touch.expand(self, changes: [Change]) -> List<Row> {
  proved require @fits(changes)
  claim never panics
  claim result == rows_from(@last_row(), changes)
  claim result.size <= changes.size
  claim result.size == changes.size or result.last() == @rows[0]
  claim every at in 0..result.size - 1 { result[at] != @rows[0] }
  claim every at, row in result {
    previous = if at == 0 { @last_row() } else { result[at - 1] }
    is_made_by(changes[at], previous, row) and is_one_step(previous, row)
  }

  var lead = List<Row>()
  for at, change in changes {
    invariant lead + rows_from(lead.last() else @last_row(), changes[at..])
      == rows_from(@last_row(), changes)

    row = (lead.last() else @last_row()).after(change)
    lead.push(row)
    if row == @rows[0] { break }
  }

  lead
}

// Returns the first row of `lead` that has been rung before, either in this touch or earlier in
// `lead`. Rounds isn't a repeat.
fn Touch.first_repeat(self, lead: [Row]) -> Repeat? {
  claim if result is some(repeat) { is_first_repeat(repeat, @rows + lead) }
  claim if result is none { has_no_repeat(@rows + lead, @rows.size + lead.size) }

  for at, row in lead {
    if row == @rows[0] { continue }
    again = @rows.size + at
    if @numbers.get(row) is some(first) { return Repeat { row, first, again } }
    if lead[..at].find(row) is some(earlier) {
      return Repeat { row, first: @rows.size + earlier, again }
    }
  }

  none
}

// Among the first `count` rows, only the opening one is there more than once.
spec fn has_no_repeat(all: [Row], count: Int) -> Bool {
  every later in 0..min(count, all.size) {
    every earlier in 0..later { all[later] == all[0] or all[earlier] != all[later] }
  }
}

// The row is in both of the positions that `repeat` names, and it isn't rounds. It's nowhere before
// the first of them, and nothing repeats before the second.
pub spec fn is_first_repeat(repeat: Repeat, all: [Row]) -> Bool {
  0 < repeat.first < repeat.again < all.size
    and all[repeat.first] == repeat.row
    and all[repeat.again] == repeat.row
    and (every at in 0..repeat.first { all[at] != repeat.row })
    and has_no_repeat(all, repeat.again)
}

// Returns the repeat that would stop these changes from being rung next, if there is one.
pub fn Touch.repeat_in(self, changes: [Change]) -> Repeat? {
  proved require @fits(changes)
  spec all = @rows + rows_from(@last_row(), changes)
  claim if result is some(repeat) { is_first_repeat(repeat, all) }
  claim if not @is_home() { (result is none) == is_true(all) }

  @first_repeat(@expand(changes))
}

// Rings these changes next, or fails with a Repeat.
pub fn Touch.ring(edit self, changes: [Change]) {
  require not @is_home()
  proved require @fits(changes)
  claim if succeeds { @rows == old @rows + (old self).expand(changes) }
  claim if fails { identical(self, old self) }
  claim if fails repeat { is_first_repeat(repeat, @rows + @expand(changes)) }
  claim succeeds == is_true(old @rows + rows_from((old self).last_row(), changes))

  lead = @expand(changes)
  if @first_repeat(lead) is some(repeat) { fail repeat }
  for at, row in lead {
    invariant @rows == old @rows + lead[..at]

    @push(row)
  }
}

fn Touch.push(edit self, row: Row) {
  proved require not @is_home() and is_one_step(@last_row(), row)
  proved require row == @rows[0] or not @rows.has(row)
  claim @rows == old @rows + [row]

  if row != @rows[0] { @numbers[row] = @rows.size }
  @rows.push(row)
}
