// Rows, which are orders of the bells, and the changes that turn one row into the next.
//
// Bells and places count from 0 here. People see them as the symbols 1 to 9, 0, E, T and A to D.
import server/store

const symbols = "1234567890ETABCD"

// How many bells are rung.
pub type Stage = Int where 3 <= it <= 16

// A bell, or a place in a row.
pub type Bell = u8 where it < 16

pub fn symbol(bell: Bell) -> Char { Char(symbols[bell]) }

pub fn from_symbol(letter: u8) -> Bell? { Bell.of(try symbols.find(letter.upper_ascii())) }

// The bells in the order that they strike. Every bell is there once.
pub type Row { pub readonly bells: List<Bell> }
  claim every bell in @bells { bell < @bells.size }
  claim every p in 0..@bells.size {
    every q in 0..p { @bells[p] != @bells[q] }
  }

// The starting order, 123456 on six bells.
pub fn rounds(stage: Stage) -> Row {
  claim result.bells.size == stage and is_rounds(result)

  Row { bells: List.filled_by(stage, place => Bell(place)) }
}

// How many different rows there are on this many bells. Ringers call them the extent.
pub fn extent(stage: Stage) -> Int {
  var count = 1
  for bells in 2..=stage { count *= bells }
  count
}

pub spec fn is_rounds(row: Row) -> Bool {
  every place, bell in row.bells { bell == place }
}

// The text has each bell's symbol, in the order that they strike.
pub fn Row.text(self) -> Text {
  claim result.size == @bells.size
  claim every place, bell in @bells { result[place] == written_as(bell) }

  var text = ""
  for bell in @bells { text.push_char(symbol(bell)) }
  text
}

// This doesn't use `symbols`, or a slip there would change the claims too.
spec fn written_as(bell: Bell) -> Int {
  match bell {
    0..=8 => '1' + bell
    9 => '0'
    10 => 'E'
    11 => 'T'
    else => 'A' + bell - 12
  }
}

// Two different rows never look alike, so a row's text names just that row.
pub proof fn texts_differ(a: Row, b: Row) { claim (a.text() == b.text()) == (a == b) }

// A set of swaps between neighbors. For each place, `sources` has the place that its bell comes
// from.
pub type Change { pub readonly sources: List<Bell> }
  claim is_swaps(@sources)

pub Change is store.Row

fn is_swaps(sources: [Bell]) -> Bool {
  every place, source in sources {
    source < sources.size and place - 1 <= source <= place + 1 and sources[source] == place
  }
}

// Returns the change in which the bells in `places` stay where they are, and the others swap in
// pairs. Returns none if that leaves a bell with no neighbor to swap with.
pub fn Change.holding(stage: Stage, places: [Bell]) -> Change? {
  claim if result is some(change) { change.sources.size == stage }

  var sources = List<Bell>()
  while sources.size < stage {
    place = Bell(sources.size)
    if places.has(place) {
      sources.push(place)
    } else if place + 1 < stage and not places.has(place + 1) {
      sources.push(place + 1)
      sources.push(place)
    } else {
      return none
    }
  }

  Change { sources }
}

// Both rows have the same number of bells, and none is more than one place from where it was.
pub spec fn is_one_step(from: Row, to: Row) -> Bool {
  from.bells.size == to.bells.size and every p, bell in from.bells {
    every q, other in to.bells {
      if bell == other { p - 1 <= q <= p + 1 }
    }
  }
}

pub spec fn is_made_by(change: Change, from: Row, to: Row) -> Bool {
  every place, source in change.sources { to.bells.get(place) == from.bells.get(source) }
}

pub fn Row.after(self, change: Change) -> Row {
  require change.sources.size == @bells.size
  claim is_one_step(self, result)
  claim is_made_by(change, self, result)

  Row { bells: change.sources.map(source => @bells[source]) }
}
