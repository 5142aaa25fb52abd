// A plain model of the game, for the other tests. It shares no code with the server.

// The model holds rows as text, and reads the places straight from the notation.
fn model_next(row: Str, places: Str) -> Text {
  var next = "", at = 0
  while at < row.size {
    if places.contains("{at + 1}") {
      next.add(row[at..at + 1])
      at += 1
    } else {
      next.add("{row[at + 1..at + 2]}{row[at..at + 1]}")
      at += 2
    }
  }

  next
}

pub type Outcome = rung(List<Text>) | repeats(Text, Int, Int) | too_short(Int) | too_long

pub fn model_ring(so_far: [Text], lead: [Text]) -> Outcome {
  var all = copy so_far
  for places in lead {
    row = model_next(all[all.size - 1], places)
    if row == all[0] { return :rung(all + [row]) }
    if all.find(row) is some(first) { return :repeats(row, first, all.size) }
    all.push(row)
  }

  :rung(all)
}

// Ann is the captain.
pub type Member = ann | bo | cy

pub type Call = plain | bob | single

// On four bells and with three changes to a lead, a few calls can repeat a row, get stuck, or come
// home in the middle of a lead.
pub const small_game = `
  {"title": "Small", "bells": 4, "notation": "12.14x",
   "calls": [{"name": "bob", "notation": "34"}, {"name": "single", "notation": "x14"}]}
  `

fn Call.changes(self) -> List<Text> {
  match self {
    :plain => ["12", "14", "x"]
    :bob => ["12", "14", "34"]
    :single => ["12", "x", "14"]
  }
}

// `rows` is every row so far, as this lead ends.
pub data Lead { ringer: Member, call: Call, rows: List<Text> }

// A game of that method. `seats` has everyone who has ever joined, in order.
pub data Band {
  seats: List<Member> = [:ann],
  away: List<Member> = [],
  leads: List<Lead> = [],
  shortest: Int = 1,
  longest: Int = 40_320,
}

pub fn Band.rows(self) -> List<Text> {
  last = @leads.last() else return ["1234"]
  last.rows
}

pub fn Band.outcome(self, call: Call) -> Outcome {
  outcome = model_ring(@rows(), call.changes())
  :rung(rows) = outcome else return outcome
  changes = rows.size - 1
  if changes > @longest { return :too_long }
  if rows.last() == "1234" and changes < @shortest { :too_short(changes) } else { outcome }
}

// Returns every length at which the bells could come home, if this call were made next.
pub fn Band.lengths_with(self, call: Call) -> List<Int> {
  if @is_home() { return [] }
  :rung(rows) = @outcome(call) else return []
  var next = copy self
  next.leads.push(Lead { ringer: :ann, call, rows })
  if next.is_home() {
    [rows.size - 1]
  } else {
    Call.all.flat_map(later => next.lengths_with(later))
  }
}

// The row on which the last lead would have ended, if it had had this call.
pub fn Band.end_with(self, call: Call) -> Text? {
  var earlier = copy self
  _ = earlier.leads.pop()
  :rung(rows) = earlier.outcome(call) else return none
  rows.last()
}

pub fn Band.is_home(self) -> Bool { @rows().count(row => row == "1234") == 2 }

pub fn Band.status(self) -> Str {
  if @is_home() { return "home" }
  if Call.all.any(call => @outcome(call) is :rung(_)) { "ringing" } else { "stuck" }
}

pub fn Band.turn(self) -> Member? {
  if @is_home() { return none }
  start = if @leads.last() is some(last) { (try @seats.find(last.ringer)) + 1 } else { 0 }
  for member in @seats[start..] + @seats[..start] {
    if not @away.has(member) { return member }
  }

  none
}

pub fn Band.is_seen_by(self, member: Member) -> Bool {
  member == :ann or (@seats.has(member) and not @away.has(member))
}

// Each of the rest takes a step if it's allowed, and returns the reply's status.

pub fn Band.call(edit self, ringer: Member, call: Call) -> Int {
  if not @is_seen_by(ringer) { return 404 }
  if @turn() != ringer { return 409 }
  :rung(rows) = @outcome(call) else return 409
  @leads.push(Lead { ringer, call, rows })
  201
}

pub fn Band.take_back(edit self, member: Member, ends: Str?) -> Int {
  if not @is_seen_by(member) { return 404 }
  if member != :ann { return 403 }
  if ends is some(row) and @rows().last() != row { return 409 }
  if @is_home() or @leads.pop() is none { 409 } else { 204 }
}

pub fn Band.set_target(edit self, member: Member, shortest: Int, longest: Int) -> Int {
  if not @is_seen_by(member) { return 404 }
  if member != :ann { return 403 }
  fresh = Band { shortest, longest }
  if shortest > longest or shortest > 24 or fresh.status() == "stuck" { return 400 }
  changes = @rows().size - 1
  if changes > longest or (@is_home() and changes < shortest) { return 409 }
  @shortest = shortest
  @longest = longest
  200
}

pub fn Band.delete_target(edit self, member: Member) -> Int {
  status = @set_target(member, 1, 40_320)
  if status == 200 { 204 } else { status }
}

pub fn Band.join(edit self, member: Member) -> Int {
  if @is_home() and not @seats.has(member) { return 409 }
  @seats.push_unique(member)
  @away.retain(other => other != member)
  200
}

pub fn Band.empty_seat(edit self, member: Member, seat: Int) -> Int {
  if not @is_seen_by(member) { return 404 }
  ringer = @seats.get(seat - 1) else return 404
  if member != ringer and member != :ann { return 403 }
  @away.push_unique(ringer)
  204
}
