// The rows that a search has rung so far, which it can add to and take back quickly.
import ./calling { ends_in_rounds, is_home_early, is_over_limit }
import ./packed { PackedChange, PackedRow, changes_stand_for }
import ./rows { Change, Row, is_rounds }
import ./target { Target }
import ./touch { Touch, is_true, rows_from }

// `rows` has the game's rows and then the search's, in the order that they're rung.
pub type Trail { pub readonly rows: Set<PackedRow> }
  claim @rows.size >= 1

pub type Progress = rung | home | refused

pub fn Trail.new(touch: Touch) -> Trail {
  require not touch.is_home() and touch.rows[0].bells.size <= 16
  claim stand_for(result.rows.keys(), touch.rows)

  all = touch.rows.map(row => packed.of_row(row))
  prove every later in 0..all.size {
    every earlier in 0..later { all[earlier] != all[later] }
  } by {
    if all[earlier] == all[later] {
      packed.stands_for_one_row(all[later], touch.rows[earlier], touch.rows[later])
    }
  }

  Trail { rows: Set.of(all) }
}

pub fn Trail.length(self) -> Int { @rows.size - 1 }

pub fn Trail.last_row(self) -> PackedRow { @rows.key_at(@rows.size - 1) }

// Adds a row for each change, until one is rounds, is a repeat or is past the target. Rounds is
// refused if it comes too soon.
pub fn Trail.ring(edit self, target: Target, changes: [PackedChange]) -> Progress {
  claim result == progress(target, (old @rows).keys(), changes)
  claim if result is :rung { @rows.keys() == extended((old @rows).keys(), changes) }
  claim @rows.size >= old @rows.size and @rows.keys()[..old @rows.size] == (old @rows).keys()

  rounds = @rows.key_at(0)
  var row = copy @rows.key_at(@rows.size - 1)
  for at, change in changes {
    invariant @rows.size >= old @rows.size and @rows.keys()[..old @rows.size] == (old @rows).keys()
    invariant row == @rows.keys()[@rows.size - 1]
    invariant progress(target, @rows.keys(), changes[at..])
      == progress(target, (old @rows).keys(), changes)
    invariant extended(@rows.keys(), changes[at..]) == extended((old @rows).keys(), changes)

    if @rows.size > target.max { return :refused }
    row = row.after(change)
    if row == rounds {
      return if @rows.size < target.min { :refused } else { :home }
    }

    if not @rows.add(row) { return :refused }
  }

  :rung
}

pub fn Trail.truncate(edit self, size: Size) {
  require 1 <= size <= @rows.size
  claim @rows.keys() == (old @rows).keys()[..size]

  while @rows.size > size { @rows.swap_remove(@rows.key_at(@rows.size - 1)) }
}

// The rest of this file shows that a trail refuses nothing that the game would accept.

pub spec fn stand_for(trail: [PackedRow], all: [Row]) -> Bool {
  trail.size == all.size and every at, row in all { trail[at].stands_for(row) }
}

pub spec fn extended(trail: [PackedRow], steps: [PackedChange]) -> [PackedRow] {
  if trail.size == 0 or steps.size == 0 { return trail }
  extended(trail + [trail[trail.size - 1].after(steps[0])], steps[1..])
}

pub spec fn progress(target: Target, trail: [PackedRow], steps: [PackedChange]) -> Progress {
  if trail.size == 0 or steps.size == 0 { return :rung }
  row = trail[trail.size - 1].after(steps[0])
  if trail.size > target.max { return :refused }
  if row == trail[0] {
    return if trail.size < target.min { :refused } else { :home }
  }

  if trail.has(row) { :refused } else { progress(target, trail + [row], steps[1..]) }
}

// A lead can be rung in two parts.
pub proof fn in_two_parts(
  target: Target,
  trail: [PackedRow],
  first: [PackedChange],
  second: [PackedChange],
) {
  require trail.size >= 1
  claim extended(trail, first + second) == extended(extended(trail, first), second)
  claim progress(target, trail, first + second) == match progress(target, trail, first) {
    :rung => progress(target, extended(trail, first), second)
    ended => ended
  }

  if first.size > 0 {
    in_two_parts(target, trail + [trail[trail.size - 1].after(first[0])], first[1..], second)
  }
}

pub spec fn is_under_way(so_far: [Row]) -> Bool {
  so_far.size >= 1
    and is_rounds(so_far[0])
    and not ends_in_rounds(so_far)
    and every row in so_far { row.bells.size == so_far[0].bells.size }
}

// If the game accepts these changes, the trail comes home or else keeps up with it.
pub proof fn keeps_up(
  target: Target,
  trail: [PackedRow],
  steps: [PackedChange],
  so_far: [Row],
  changes: [Change],
) {
  require stand_for(trail, so_far) and changes_stand_for(steps, changes) and is_under_way(so_far)
  require every change in changes { change.sources.size == so_far[0].bells.size }

  spec all = so_far + rows_from(so_far[so_far.size - 1], changes)

  require is_true(all) and not is_over_limit(target, all) and not is_home_early(target, all)

  claim progress(target, trail, steps) is not :refused
  claim if progress(target, trail, steps) is :rung {
    stand_for(extended(trail, steps), all) and is_under_way(all)
  }

  if changes.size > 0 {
    (last, row) = (so_far[so_far.size - 1], so_far[so_far.size - 1].after(changes[0]))
    next = trail[trail.size - 1].after(steps[0])
    packed.changes_agree(trail[trail.size - 1], steps[0], last, changes[0])
    if is_rounds(row) {
      packed.is_packed_one_way(next, trail[0], row)
    } else {
      prove every at in 0..trail.size { trail[at] != next } by {
        if trail[at] == next { packed.stands_for_one_row(next, so_far[at], row) }
      }

      keeps_up(target, trail + [next], steps[1..], so_far + [row], changes[1..])
    }
  }
}
