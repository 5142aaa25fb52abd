// Place notation, in which ringers write a pattern of swaps. A change is written as the places
// whose bells stay put, or as x if there are none, so x16x14 is four changes.
import ./rows { Bell, Change, Stage }

pub const max_changes = 128

pub table Mistake | advice: Literal {
  empty           | "is missing"
  not_a_place     | "must be x, or places that these bells have"
  out_of_order    | "must list each place once, from the front to the back"
  no_neighbor     | "leaves a bell with no neighbor to swap with"
  nothing_moves   | "must move some bells"
  too_many        | "is past the limit of 128 changes"
}

// `change` counts from 1.
pub data BadNotation { change: Int, mistake: Mistake }

// If there's a comma, each part is rung forward and then backward, with its last change rung once.
pub fn parse(stage: Stage, text: Str) -> List<Change> {
  var changes = List<Change>()
  for part in text.split(',') {
    start = changes.size
    for word in words(part) {
      change = parse_change(stage, word) catch mistake {
        fail BadNotation { change: changes.size + 1, mistake }
      }

      changes.push(change)
    }

    if text.has(',') { changes.extend(changes[start..changes.size - 1].reversed()) }
    if changes.size > max_changes {
      fail BadNotation { change: max_changes + 1, mistake: :too_many }
    }
  }

  changes
}

// Splits notation into one word for each change. A dot ends a word, and a cross needs no dots. A
// stray dot gives an empty word, and so does an empty text.
fn words(part: Str) -> List<Text> {
  var found = List<Text>()
  for dotted in part.lower_ascii().replace("-", "x").split('.') {
    if dotted.is_blank() { found.push("") }
    for word in dotted.replace("x", " x ").words() { found.push(word) }
  }

  found
}

fn parse_change(stage: Stage, word: Str) -> Change {
  if word.is_empty() { fail Mistake.empty }
  places = if word == "x" { List<Bell>() } else { parse_places(stage, word) }
  if places.size == stage { fail Mistake.nothing_moves }
  Change.holding(stage, places) else fail Mistake.no_neighbor
}

// Ringers may leave out the first or the last place if its bell has nobody to swap with, so on six
// bells 4 means 14, and 3 means 36. This puts those back.
fn parse_places(stage: Stage, word: Str) -> List<Bell> {
  require not word.is_empty()

  var places = List<Bell>()
  for letter in word.bytes {
    place = rows.from_symbol(letter) else fail Mistake.not_a_place
    if place >= stage { fail Mistake.not_a_place }
    if places.last() is some(previous) and previous >= place { fail Mistake.out_of_order }
    places.push(place)
  }

  back = Bell(stage - 1)
  if (back - places[places.size - 1]) % 2 == 1 { places.push(back) }
  if places[0] % 2 == 1 { places.insert(0, 0) }
  places
}

// Writes changes in full, with no commas and no places left out.
pub fn write(changes: [Change]) -> Text {
  var text = ""
  for change in changes {
    var word = ""
    for place, source in change.sources {
      if source == place { word.push_char(rows.symbol(source)) }
    }

    if word.is_empty() {
      text.add("x")
    } else {
      if not text.is_empty() and not text.ends_with("x") { text.add(".") }
      text.add(word)
    }
  }

  text
}
