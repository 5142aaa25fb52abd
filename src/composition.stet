// A composition is a method, the call that was chosen for each lead, and the rows that those give.
import ./calling {
  can_be_rung, can_follow, is_home_early, is_over_limit, rows_for, status_after, with_lead,
}
import ./method { Method }
import ./rows { Row }
import ./scoring { Points }
import ./target { Target, or_any_length }
import ./touch { Repeat, Touch, is_first_repeat, is_true }

// Each of `calls` is a position in the method's calls. If its game has no target, `target` is
// `any_length`.
pub type Composition {
  pub readonly method: Method,
  pub readonly target: Target,
  pub readonly calls: List<Size>,
  pub readonly touch: Touch,
}
  // The rows are just those that the calls give, and each call was allowed when it was made.
  claim @touch.rows == rows_for(@method, @calls)
  claim can_be_rung(@method, @target, @calls)

  // It's never longer than its target allows, and never comes home too soon.
  claim @touch.rows.size - 1 <= @target.max
  claim if @touch.is_home() { @touch.rows.size - 1 >= @target.min }

  // Every lead is rung in full, unless rounds cuts the last one short. So a row's number says which
  // lead it's in.
  claim @touch.rows.size - 1 <= @calls.size * @method.pattern.size
  claim @touch.rows.size - 1 == @calls.size * @method.pattern.size
    or (@touch.is_home() and @touch.rows.size - 1 > (@calls.size - 1) * @method.pattern.size)

// `too_short` has the length at which rounds would come.
pub type Refusal = repeat(Repeat) | too_short(Int) | too_long

// A composition is stuck if every call would be refused.
pub type Status = ringing | home | stuck

// Rings these calls from the start. They have to have been accepted before.
pub fn Composition.new(method: Method, calls: [Size] = [], target: Target? = none) -> Composition {
  claim identical(result.method, method) and result.calls == calls
  claim result.target == or_any_length(target)

  var composition = Composition {
    method,
    target: or_any_length(target),
    calls: [],
    touch: Touch(method.stage),
  }

  for at, call in calls {
    invariant identical(composition.method, method) and composition.calls == calls[..at]
    invariant composition.target == or_any_length(target)

    composition.ring(call) catch _ { panic("a call that was accepted can no longer be rung") }
  }

  composition
}

// The number of changes so far, which doesn't count the opening rounds.
pub fn Composition.length(self) -> Int { @touch.rows.size - 1 }

// Returns the rows of a lead that has been rung. Leads count from 0 here.
pub fn Composition.rows_of(self, lead: Size) -> [Row] {
  require lead < @calls.size

  start = 1 + lead * @method.pattern.size
  @touch.rows[start..].first_items(@method.pattern.size)
}

// Returns the last row of a lead that has been rung.
pub fn Composition.end_of(self, lead: Size) -> read Row {
  @touch.rows[min((lead + 1) * @method.pattern.size, @length())]
}

// Returns the call that a lead was rung with. That's plain, whatever was chosen, if rounds came
// before the first change that the call replaces.
pub fn Composition.call_rung(self, lead: Size) -> Size {
  chosen = @calls[lead]
  if @rows_of(lead).size < @method.first_change_of(chosen) { 0 } else { chosen }
}

pub fn Composition.points_of(self, lead: Size) -> Points {
  scoring.of_lead(lead + 1, @rows_of(lead))
}

// Returns why the next lead can't be rung with this call, or none if it can.
pub fn Composition.refusal(self, call: Size) -> Refusal? {
  require not @touch.is_home() and call < @method.calls.size
  claim (result is none) == can_follow(@method, @target, @touch.rows, call)
  claim if result is some(refusal) {
    is_reason(refusal, @target, with_lead(@method, @touch.rows, call))
  }

  if @touch.repeat_in(@method.lead(call)) is some(repeat) { return :repeat(repeat) }
  @missed_target(call)
}

// `all` is the rows that there would be, if the refused call were rung. If they have a repeat, no
// other reason will do.
pub spec fn is_reason(refusal: Refusal, target: Target, all: [Row]) -> Bool {
  match refusal {
    :repeat(repeat) => is_first_repeat(repeat, all)
    :too_short(length) => is_true(all) and is_home_early(target, all) and length == all.size - 1
    :too_long => is_true(all) and is_over_limit(target, all)
  }
}

// Returns how the next lead would miss the target with this call, whether or not it repeats a row.
fn Composition.missed_target(self, call: Size) -> Refusal? {
  require call < @method.calls.size
  spec all = with_lead(@method, @touch.rows, call)
  claim (result is none) == not (is_over_limit(@target, all) or is_home_early(@target, all))
  claim if result is some(refusal) and is_true(all) { is_reason(refusal, @target, all) }

  // Most leads are within the target wherever they stop, so there's no need to work out their rows.
  if @target.min <= @length() + 1 and @length() + @method.pattern.size <= @target.max {
    return none
  }

  lead = @touch.expand(@method.lead(call))
  length = @length() + lead.size
  if length > @target.max { return :too_long }
  if length < @target.min and lead.last() == @touch.rows[0] { :too_short(length) } else { none }
}

// Rings the next lead with this call, or fails with a Refusal.
pub fn Composition.ring(edit self, call: Size) {
  require not @touch.is_home() and call < @method.calls.size
  claim succeeds == can_follow(@method, @target, old @touch.rows, call)
  claim if succeeds {
    @calls == old @calls + [call]
      and @touch.rows == old @touch.rows + (old @touch).expand(@method.lead(call))
  }

  claim if fails { identical(self, old self) }
  claim if fails refusal {
    is_reason(refusal, @target, with_lead(@method, @touch.rows, call))
  }

  lead = @method.lead(call)
  if @missed_target(call) is some(refusal) and @touch.repeat_in(lead) is none { fail refusal }
  @touch.ring(lead) catch repeat { fail Refusal.repeat(repeat) }
  @calls.push(call)
}

pub fn Composition.status(self) -> Status {
  claim result == status_after(@method, @target, @touch.rows)

  if @touch.is_home() { return :home }
  for call in 0..@method.calls.size {
    if @refusal(call) is none { return :ringing }
  }

  :stuck
}
