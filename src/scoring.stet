// Points for musical runs, and for bringing the bells home.
import ./rows { Bell, Row }

const shortest_run = 4

// Coming home pays more the longer the band has held out, so nobody gains by ending a game at once.
const homecoming_points_per_lead = 2

// Counts the bells at the start that go up the scale, or down it, one note at a time.
fn run_length(bells: [Bell]) -> Int {
  require bells.size >= 2

  step = Int(bells[1]) - Int(bells[0])
  if step.abs() != 1 { return 1 }
  var length = 2
  while length < bells.size and Int(bells[length]) - Int(bells[length - 1]) == step { length += 1 }
  length
}

fn run_points(length: Int) -> Int {
  if length >= shortest_run { length } else { 0 }
}

// A run at either end of a row scores a point for each of its bells. Backward rounds is one run,
// and not two. Rounds scores only as a homecoming.
pub fn music(row: Row) -> Int {
  front = run_length(row.bells)
  if front < row.bells.size {
    return run_points(front) + run_points(run_length(row.bells.reversed()))
  }

  if row.bells[0] == 0 { 0 } else { run_points(front) }
}

pub data Points { music: Int, homecoming: Int }

pub fn Points.total(self) -> Int { @music + @homecoming }

// Scores the rows of one lead, whose number counts from 1.
pub fn of_lead(number: Int, lead: [Row]) -> Points {
  is_home = lead.last() is some(row) and row == rows.rounds(row.bells.size)
  Points {
    music: lead.sum(row => music(row)),
    homecoming: if is_home { number * homecoming_points_per_lead } else { 0 },
  }
}
