// A composition is a method, the call that was chosen for each lead, and the rows that those give.
import ./method { Method }
import ./rows { Row }
import ./scoring { Points }
import ./touch { Repeat, Touch, is_first_repeat }

// The number of rows on eight bells, and the most that a band has ever rung.
pub const max_length = 40_320

// Each of `calls` is a position in the method's calls.
pub type Composition {
  pub readonly method: Method,
  pub readonly calls: List<Size>,
  pub readonly touch: Touch,
}
  // Every lead is rung in full, unless rounds cuts the last one short. So a row's number says which
  // lead it's in.
  claim @touch.rows.size - 1 <= @calls.size * @method.pattern.size
  claim @touch.rows.size - 1 == @calls.size * @method.pattern.size
    or (@touch.is_home() and @touch.rows.size - 1 > (@calls.size - 1) * @method.pattern.size)

pub type Refusal = repeat(Repeat) | too_long

// A composition is stuck if every call would be refused.
pub type Status = ringing | home | stuck

// Rings these calls from the start. They have to have been accepted before.
pub fn Composition.new(method: Method, calls: [Size] = []) -> Composition {
  var composition = Composition { method, calls: [], touch: Touch(method.stage) }
  for call in calls {
    composition.ring(call) catch _ { panic("a call that was accepted can no longer be rung") }
  }

  composition
}

// The number of changes so far, which doesn't count the opening rounds.
pub fn Composition.length(self) -> Int { @touch.rows.size - 1 }

// Returns the rows of a lead that has been rung. Leads count from 0 here.
pub fn Composition.rows_of(self, lead: Size) -> [Row] {
  require lead < @calls.size

  start = 1 + lead * @method.pattern.size
  @touch.rows[start..].first_items(@method.pattern.size)
}

// Returns the last row of a lead that has been rung.
pub fn Composition.end_of(self, lead: Size) -> read Row {
  @touch.rows[min((lead + 1) * @method.pattern.size, @length())]
}

pub fn Composition.points_of(self, lead: Size) -> Points {
  scoring.of_lead(lead + 1, @rows_of(lead))
}

// Returns why the next lead can't be rung with this call, or none if it can.
pub fn Composition.refusal(self, call: Size) -> Refusal? {
  if @is_too_long(call) { return :too_long }
  :repeat(try @touch.repeat_in(@method.lead(call)))
}

fn Composition.is_too_long(self, call: Size) -> Bool {
  @length() + @method.pattern.size > max_length
    and @length() + @touch.expand(@method.lead(call)).size > max_length
}

// Rings the next lead with this call, or fails with a Refusal.
pub fn Composition.ring(edit self, call: Size) {
  require not @touch.is_home()
  claim if succeeds {
    @calls == old @calls + [call]
      and @touch.rows == old @touch.rows + (old @touch).expand(@method.lead(call))
  }

  claim if fails { identical(self, old self) }
  claim if fails :repeat(repeat) {
    is_first_repeat(repeat, @touch.rows + @touch.expand(@method.lead(call)))
  }

  if @is_too_long(call) { fail Refusal.too_long }
  @touch.ring(@method.lead(call)) catch repeat { fail Refusal.repeat(repeat) }
  @calls.push(call)
}

pub fn Composition.status(self) -> Status {
  if @touch.is_home() { return :home }
  for call in 0..@method.calls.size {
    if @refusal(call) is none { return :ringing }
  }

  :stuck
}
