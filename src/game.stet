// One game: who is playing it, and what they have called.
import error
import server/store
import ./bad_input { bad_field }
import ./calling { can_be_rung, can_follow, ends_in_rounds, rows_for, status_after, with_lead }
import ./composition { Composition, Refusal, Status, is_reason }
import ./method { Method }
import ./rows { Row }
import ./target { Target, or_any_length }

const max_seats = 32

pub type Title = Text
  where 1 <= it.char_count() <= 80 and not it.chars.any(c => c.is_unsafe_to_print()),
    "must be one line of 1 to 80 characters"

// A ringer's place in the order of turns. `member` is their account's id. A seat stays when its
// ringer leaves, along with their leads and points.
pub data Seat { member: Text, has_left: Bool = false }

// Who called a lead, and what. These are positions in the game's seats and in its method's calls.
pub data Turn { seat: Size, call: Size }

// Rows aren't stored, since `composition` rings them again from the turns. `status` is that
// composition's, and is kept here so that a list of games doesn't have to ring them all.
pub type Game {
  pub readonly title: Title,
  pub readonly captain: Text?,  // A finished game has none once its captain deletes their account.
  pub readonly invitation: Text,
  pub readonly method: Method,
  pub readonly seats: List<Seat> = [],
  pub readonly turns: List<Turn> = [],
  pub readonly status: Status,
  pub readonly target: Target? = none,
}
  // A plain claim would be tested on each game as the store reads it, which would take too long.
  claim every method {
    if (old self).is_sound() { @is_sound() }
  }

pub Game is store.Row
pub Game is Equal

pub spec fn Game.calls(self) -> [Size] { @turns.map(turn => turn.call) }

pub spec fn Game.rows(self) -> [Row] { rows_for(@method, @calls()) }

// The turns can be rung, and `status` says where they end. Each was played from one of the seats,
// and nobody has two of those.
pub spec fn Game.is_sound(self) -> Bool {
  can_be_rung(@method, or_any_length(@target), @calls())
    and @status == status_after(@method, or_any_length(@target), @rows())
    and (every turn in @turns { turn.seat < @seats.size })
    and every later in 0..@seats.size {
      every earlier in 0..later { @seats[earlier].member != @seats[later].member }
    }
}

pub table Denial | status: u16 | message: Literal {
  finished       | 409         | "The bells are home, so this game is over."
  not_your_turn  | 409         | "It isn't your turn."
  moved_on       | 409         | "The bells aren't at that row now. Look at the game again."
  unknown_call   | 400         | "This game has no call of that name."
  not_captain    | 403         | "Only the captain can do that."
  not_last_lead  | 409         | "Only the last lead can be taken back."
  band_full      | 409         | "This game has no room for another ringer."
  already_longer | 409         | "The game is already longer than that target's max."
  already_home   | 409         | "The bells came home before that target's min."
}

pub fn denied(denial: Denial) -> error.Error {
  error.new(denial.status, "{denial.message}", code: "{denial}")
}

// Fails with a 400 if a new game can't have this method and target.
pub fn check_start(method: Method, target: Target?) {
  if target is some(set) and set.min > rows.extent(method.stage) {
    fail bad_field("target.min", "must be at most {rows.extent(method.stage)} on this many bells")
  }

  if Composition(method).status() is :stuck {
    fail bad_field("notation", "repeats a row in its first lead, whatever is called")
  }

  if Composition(method, target: target).status() is :stuck {
    fail bad_field("target", "rules out every first call")
  }
}

// The captain has the first seat. Whoever is told `invitation` may take the next.
pub fn Game.new(
  title: Title,
  captain: Str,
  invitation: Str,
  method: Method,
  target: Target? = none,
) -> Game {
  claim result.is_sound() and result.turns.is_empty() and result.target == target

  seats: List<Seat> = [Seat { member: captain }]
  status = Composition(method, target: target).status()
  Game { title, captain, invitation, method, seats, status, target }
}

pub fn Game.composition(self) -> Composition {
  claim identical(result.method, @method) and result.calls == @calls()
  claim result.touch.rows == @rows() and result.target == or_any_length(@target)

  Composition(@method, @turns.map(turn => turn.call), @target)
}

// A sound game can always be rung again. Nothing calls this: it's here to be proved.
pub fn Game.rings_again(self) -> Composition {
  proved require @is_sound()
  claim never panics

  @composition()
}

// A sound game is never longer than its target's max, and never comes home before its min.
pub proof fn keeps_to_its_target(game: Game) {
  require game.is_sound()

  spec length = game.rows().size - 1
  claim length <= 40_320
  claim if game.target is some(target) {
    length <= target.max and (game.status is not :home or length >= target.min)
  }
}

// Only a game's captain, and its ringers who haven't left, may see it.
pub spec fn Game.is_open_to(self, member: Str) -> Bool {
  @captain == member or any seat in @seats { seat.member == member and not seat.has_left }
}

pub spec fn Game.differs_only_in_invitation(self, other: Game) -> Bool {
  identical(other, Game { ..self, invitation: other.invitation })
}

pub fn Game.includes(self, member: Str) -> Bool {
  claim result == @is_open_to(member)

  @captain == member or @seats.any(seat => seat.member == member and not seat.has_left)
}

pub fn Game.check_captain(self, member: Str) {
  if member != @captain { fail Denial.not_captain }
}

// Returns the seat whose turn it is: the first after the last caller's whose ringer hasn't left.
// Returns none if the game is over, or if everyone has left.
pub fn Game.next_seat(self) -> Size? {
  claim if result is some(at) { at < @seats.size and not @seats[at].has_left }
  claim (result is none) == (@status is :home or @seats.all(seat => seat.has_left))

  // Nobody who is still here is passed over.
  claim if result is some(at) {
    every other, seat in @seats { seat.has_left or @distance_to(at) <= @distance_to(other) }
  }

  // Nobody calls twice running while someone else is waiting.
  claim if result is some(at) and @turns.last()?.seat == at {
    every other, seat in @seats { seat.has_left or other == at }
  }

  if @status is :home { return none }
  start = if @turns.last() is some(last) { last.seat + 1 } else { 0 }
  for at in start..@seats.size {
    if not @seats[at].has_left { return at }
  }

  @seats.find_where(seat => not seat.has_left)
}

// How far a seat is from the last caller's, going round in the order that ringers joined.
spec fn Game.distance_to(self, seat: Int) -> Int {
  last = @turns.last() else return seat + 1
  if seat > last.seat { seat - last.seat } else { seat + @seats.size - last.seat }
}

pub fn Game.next_ringer(self) -> Text? { @seats[try @next_seat()].member }

pub fn Game.seat_of(self, member: Str) -> Size? { @seats.find_where(seat => seat.member == member) }

// Gives the member a seat. If they've had one before, it's the same one.
pub fn Game.join(edit self, member: Str) {
  if @seat_of(member) is some(at) {
    @seats[at].has_left = false
    return
  }

  if @status is :home { fail Denial.finished }
  if @seats.size >= max_seats { fail Denial.band_full }
  @seats.push(Seat { member })
}

pub fn Game.leave(edit self, member: Str) {
  if @seat_of(member) is some(at) { @seats[at].has_left = true }
}

// Takes out a member whose account is deleted. If they were captain, nobody takes their place.
pub fn Game.depart(edit self, member: Str) {
  @leave(member)
  if @captain == member { @captain = none }
}

// Nobody can see the game any more.
pub fn Game.is_deserted(self) -> Bool { @captain is none and @seats.all(seat => seat.has_left) }

// A ringer may empty their own seat, and the captain anyone's. Someone whom the captain drops knows
// the invitation, so it's replaced.
pub fn Game.empty_seat(edit self, member: Str, at: Size, new_invitation: Str) {
  require at < @seats.size
  claim succeeds == (member == @seats[at].member or member == @captain)
  claim if succeeds and member != @seats[at].member { @invitation == new_invitation }

  // Unless they're its captain, whoever had the seat can no longer see the game.
  claim if succeeds and @is_sound() and @seats[at].member != @captain {
    not @is_open_to(@seats[at].member)
  }

  if @seats[at].member != member {
    @check_captain(member)
    @invitation = new_invitation
  }

  @seats[at].has_left = true
}

// Plays the member's turn, and returns the composition as it now is. It fails with a Denial, or
// with the composition's Refusal. If `from` is given, it has to be the last row so far.
pub fn Game.play(edit self, member: Str, call_name: Str, from: Str? = none) -> Composition {
  claim if succeeds {
    (old self).next_ringer() is some(ringer) and ringer == member
  }

  claim if succeeds {
    @turns.size == old @turns.size + 1 and @turns[..@turns.size - 1] == old @turns
  }

  // The turn that's kept has the call that was named, and that's the call that was rung.
  claim if succeeds {
    @turns.last() is some(turn)
      and turn.seat == (old self).next_seat()
      and @method.calls.get(turn.call)?.name == call_name
      and @rows() == with_lead(@method, (old self).rows(), turn.call)
  }

  // A call is only made from the row that the ringer says they saw.
  claim if succeeds and from is some(row) { (old self).rows().last()?.text() == row.upper_ascii() }

  claim if succeeds { result.calls == @calls() and result.touch.rows == @rows() }
  claim if fails { identical(self, old self) }
  claim if fails Refusal(refusal) {
    @method.find_call(call_name) is some(call)
      and is_reason(refusal, or_any_length(@target), with_lead(@method, @rows(), call))
  }

  // The ringer who is next may make any call that can follow.
  claim if (old self).may_play(member, call_name, from) { succeeds }

  if @status is :home { fail Denial.finished }
  seat = @next_seat() else fail Denial.not_your_turn
  if @seats[seat].member != member { fail Denial.not_your_turn }
  call = @method.find_call(call_name) else fail Denial.unknown_call

  var composition = @composition()
  if from is some(row) and not is_at(composition, row) { fail Denial.moved_on }
  composition.ring(call)
  @turns.push(Turn { seat, call })
  @status = composition.status()
  composition
}

// A ringer may write a row's letters in either case.
fn is_at(composition: Composition, row: Str) -> Bool {
  row.upper_ascii() == composition.touch.last_row().text()
}

spec fn Game.may_play(self, member: Str, call_name: Str, from: Str?) -> Bool {
  so_far = @rows()
  @next_seat() is some(seat)
    and @seats[seat].member == member
    and (from is none or from == so_far[so_far.size - 1].text())
    and @method.find_call(call_name) is some(call)
    and can_follow(@method, or_any_length(@target), so_far, call)
}

// Takes back the last lead. `number` has to name it, so a repeat can't take the one before too. If
// `ends` is given, it has to be that lead's last row, so a repeat can't take a different call.
pub fn Game.take_back(edit self, member: Str, number: Int, ends: Str? = none) {
  spec may_take_back =
    member == old @captain and old @status is not :home and 1 <= number == old @turns.size
  spec is_as_seen = if ends is some(row) { (old self).rows().last()?.text() == row.upper_ascii() }
  claim succeeds == (may_take_back and is_as_seen)
  claim (fails Denial.moved_on) == (may_take_back and not is_as_seen)
  claim if succeeds {
    @turns.size == number - 1 and @turns == (old @turns)[..number - 1]
  }

  claim if fails { identical(self, old self) }

  @check_captain(member)
  if @status is :home { fail Denial.finished }
  if @turns.is_empty() or number != @turns.size { fail Denial.not_last_lead }
  if ends is some(row) and not is_at(@composition(), row) { fail Denial.moved_on }
  _ = @turns.pop()
  @status = :ringing  // That lead's call can be rung from here, if no other can.
}

// Replaces the target, or with none removes it. The leads that have been rung have to keep to the
// new one, though it needn't be within reach.
pub fn Game.set_target(edit self, member: Str, target: Target?) {
  // The captain may set any target that the rows so far haven't missed.
  spec so_far = (old self).rows()
  spec changes = so_far.size - 1
  spec is_met = if target is some(new) {
    changes <= new.max and (not ends_in_rounds(so_far) or changes >= new.min)
  }

  claim succeeds == (member == old @captain and is_met)

  // Nothing else changes but the status, so it costs nobody a turn.
  claim if succeeds {
    identical(self, Game { ..old self, target, status: @status })
  }

  claim if succeeds and (old self).is_sound() { @next_seat() == (old self).next_seat() }
  claim if fails { identical(self, old self) }

  @check_captain(member)

  if target is some(new) {
    rung = @composition()
    if rung.length() > new.max { fail Denial.already_longer }
    if rung.touch.is_home() and rung.length() < new.min { fail Denial.already_home }
  }

  if target == @target { return }

  @target = target
  @status = @composition().status()
}
