// A method is the captain's repeating pattern of swaps, along with the calls that vary it. One pass
// of the pattern is a lead.
import json { Json }
import server/store
import ./bad_input { bad_field }
import ./notation
import ./rows { Change, Stage }

const max_calls = 16

pub type CallName = Text
  where 1 <= it.size <= 20 and it.bytes.all(b => b is 'a'..='z' | '0'..='9' | '-'),
    "must be 1 to 20 lower-case letters, digits or hyphens"

// A call's changes are rung in place of the last changes of a lead.
pub data Call { name: CallName, changes: List<Change> }

pub type Method {
  pub readonly stage: Stage,
  pub readonly pattern: List<Change>,
  pub readonly calls: List<Call>,
} where pattern.size >= 1
  claim every call in @calls { call.changes.size <= @pattern.size }

  // The first call is "plain", which replaces nothing.
  claim @calls.size >= 1 and @calls[0].name == "plain" and @calls[0].changes.is_empty()

  // Every change is for this many bells.
  claim every change in @pattern { change.sources.size == @stage }
  claim every call in @calls {
    every change in call.changes { change.sources.size == @stage }
  }

pub Method is store.Row
pub Method is Equal

// A call as the captain writes it.
pub data WrittenCall is Json { name: CallName, notation: Text }

// Fails with a 400 that names the field at fault.
pub fn Method.new(stage: Stage, text: Str, written: [WrittenCall]) -> Method {
  pattern = read_changes(stage, text, "notation")
  if written.size > max_calls {
    fail bad_field("calls", "must have at most {max_calls} calls")
  }

  var calls: List<Call> = [Call { name: "plain", changes: [] }]
  for at, call in written {
    if calls.any(other => other.name == call.name) {
      fail bad_field("calls[{at}].name", "must differ from \"plain\" and from the other calls")
    }

    field = "calls[{at}].notation"
    changes = read_changes(stage, call.notation, field)
    if changes.size > pattern.size { fail bad_field(field, "has more changes than a lead does") }
    calls.push(Call { name: call.name, changes })
  }

  Method { stage, pattern, calls }
}

fn read_changes(stage: Stage, text: Str, field: Str) -> List<Change> {
  claim if succeeds {
    every change in result { change.sources.size == stage }
  }

  notation.parse(stage, text) catch e {
    fail bad_field(field, "change {e.change} {e.mistake.advice}")
  }
}

pub fn Method.find_call(self, name: Str) -> Size? {
  claim if result is some(at) { at < @calls.size and @calls[at].name == name }
  claim if result is none {
    every call in @calls { call.name != name }
  }

  @calls.find_where(call => call.name == name)
}

// Returns the changes of a lead that ends with the call at this position in `calls`.
pub fn Method.lead(self, call: Size) -> List<Change> {
  require call < @calls.size
  claim result.size == @pattern.size
  claim every change in result { change.sources.size == @stage }

  // Counting back from the end of the lead, it has the call's changes, and then the pattern's.
  claim every back in 1..=result.size {
    called = @calls[call].changes
    source = if back <= called.size { called } else { @pattern }
    result[result.size - back] == source[source.size - back]
  }

  ending = @calls[call].changes
  @pattern.first_items(@pattern.size - ending.size) + ending
}

// Returns the first change of a lead that this call replaces, counting from 1. For plain, that's
// past the end of the lead.
pub fn Method.first_change_of(self, call: Size) -> Int {
  @pattern.size - @calls[call].changes.size + 1
}

// Returns how many changes at the start of a lead are the same whatever is called.
pub fn Method.changes_before_calls(self) -> Size {
  claim every call in @calls { result + call.changes.size <= @pattern.size }

  var count = @pattern.size
  for call in @calls { count = min(count, @pattern.size - call.changes.size) }

  count
}

// Returns the captain's calls, which leaves out "plain".
pub fn Method.written_calls(self) -> List<WrittenCall> {
  @calls[1..].map(call => WrittenCall { name: call.name, notation: notation.write(call.changes) })
}

// Where a row is rung. Both count from 1.
pub data Position { lead: Int, change: Int }

// Finds a row by its number. The opening rounds, which is row 0, isn't in any lead.
pub fn Method.position(self, number: Int) -> Position {
  require number >= 1
  claim 1 <= result.change <= @pattern.size
  claim (result.lead - 1) * @pattern.size + result.change == number

  Position { lead: (number - 1) / @pattern.size + 1, change: (number - 1) % @pattern.size + 1 }
}
