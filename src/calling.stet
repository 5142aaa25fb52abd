// What a list of calls means: the rows that it gives, and whether it may be rung. Only claims use
// these definitions, so they're slow and plain, and a composition is proved to agree with them.
import ./composition { Composition, Status }
import ./method { Method }
import ./rows { Row, is_rounds }
import ./target { Target }
import ./touch { is_true, rows_from }

// The opening rounds, and then a lead for each call.
pub spec fn rows_for(method: Method, calls: [Size]) -> [Row] {
  claim result.size >= 1 and is_rounds(result[0]) and result[0].bells.size == method.stage

  call = calls.last() else return [rows.rounds(method.stage)]
  with_lead(method, rows_for(method, calls[..calls.size - 1]), call)
}

// These rows, and then a lead that ends with this call.
pub spec fn with_lead(method: Method, so_far: [Row], call: Int) -> [Row] {
  if so_far.size == 0 or not 0 <= call < method.calls.size { return so_far }
  so_far + rows_from(so_far[so_far.size - 1], method.lead(call))
}

pub spec fn ends_in_rounds(all: [Row]) -> Bool { all.size > 1 and is_rounds(all[all.size - 1]) }

// The opening rounds isn't a change.
pub spec fn is_over_limit(target: Target, all: [Row]) -> Bool { all.size - 1 > target.max }

pub spec fn is_home_early(target: Target, all: [Row]) -> Bool {
  ends_in_rounds(all) and all.size - 1 < target.min
}

pub spec fn can_follow(method: Method, target: Target, so_far: [Row], call: Int) -> Bool {
  all = with_lead(method, so_far, call)
  0 <= call < method.calls.size
    and not ends_in_rounds(so_far)
    and is_true(all)
    and not is_over_limit(target, all)
    and not is_home_early(target, all)
}

// Each call can follow the ones before it.
pub spec fn can_be_rung(method: Method, target: Target, calls: [Size]) -> Bool {
  every at, call in calls {
    can_follow(method, target, rows_for(method, calls[..at]), call)
  }
}

// These calls can be rung one after another from `so_far`, and then the bells are home.
pub spec fn is_way_home(method: Method, target: Target, so_far: [Row], calls: [Size]) -> Bool {
  call = calls.first() else return ends_in_rounds(so_far)
  can_follow(method, target, so_far, call)
    and is_way_home(method, target, with_lead(method, so_far, call), calls[1..])
}

// No calls come home from here, however many there are.
pub spec fn has_no_way_home(composition: Composition) -> Bool {
  every calls: List<Size> {
    not is_way_home(composition.method, composition.target, composition.touch.rows, calls)
  }
}

pub proof fn way_ends_in_rounds(method: Method, target: Target, made: [Size], way: [Size]) {
  require is_way_home(method, target, rows_for(method, made), way)
  claim ends_in_rounds(rows_for(method, made + way))

  if way.size > 0 {
    way_ends_in_rounds(method, target, made + [way[0]], way[1..])
  }
}

pub spec fn status_after(method: Method, target: Target, so_far: [Row]) -> Status {
  if ends_in_rounds(so_far) { return :home }
  if any call in 0..method.calls.size { can_follow(method, target, so_far, call) } {
    :ringing
  } else {
    :stuck
  }
}
