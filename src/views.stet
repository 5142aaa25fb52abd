// What the server says about a game, as JSON.
import error
import json { Json }
import server/members { Members }
import ./calling { can_follow, ends_in_rounds, status_after, with_lead }
import ./composition { Composition, Refusal, Status, is_reason }
import ./touch { Repeat }
import ./game { Game }
import ./method { Method, WrittenCall }
import ./notation
import ./scoring { Points }
import ./standings
import ./target { Target, max_length }

// What a deleted account is shown as. Nobody can sign up with this name.
pub const departed = "(departed)"

// Names aren't stored with a game, so one is gone as soon as its account is.
pub fn name_of(people: Members, member: Str) -> Text { people.get(member)?.name else departed }

fn whose_turn(people: Members, game: Game) -> Text? { name_of(people, try game.next_ringer()) }

pub data Summary { id: Text, title: Text, status: Status, leads: Int, turn: Text? }
pub Summary is Json { writes_null = true }

pub fn summary(people: Members, id: Str, game: Game) -> Summary {
  Summary {
    id,
    title: game.title,
    status: game.status,
    leads: game.turns.size,
    turn: whose_turn(people, game),
  }
}

pub data RingerView { seat: Int, name: Text, has_left: Bool, points: Int, winner: Bool }

pub data LeadView { lead: Int, ringer: Text, call: Text, ends: Text, points: Points }

// What a call would do next. It has `ends` and `points` if it can be rung, and `refusal` if it
// can't.
pub data ChoiceView {
  call: Text,
  ends: Text? = none,
  points: Points? = none,
  refusal: Text? = none,
}

pub data GameView {
  id: Text,
  title: Text,
  captain: Text,
  invitation: Text??,  // Only the captain is shown this.
  bells: Int,
  notation: Text,
  calls: List<WrittenCall>,
  target: Target?,
  ringers: List<RingerView>,
  status: Status,
  turn: Text?,
  length: Int,
  row: Text,
  choices: List<ChoiceView>,
  leads: List<LeadView>,
}

pub GameView is Json { writes_null = true }

pub fn of_game(people: Members, viewer: Str, id: Str, game: Game) -> GameView {
  // The status and the choices go by the target that's shown.
  spec shown = if result.target is some(target) { target } else { Target { min: 1, max: 40_320 } }
  claim result.target == game.target
  claim if game.is_sound() {
    result.status == status_after(game.method, shown, game.rows())
  }

  claim every call, choice in result.choices {
    (choice.refusal is none) == can_follow(game.method, shown, game.rows(), call)
  }

  composition = game.composition()
  GameView {
    id,
    title: game.title,
    captain: if game.captain is some(captain) { name_of(people, captain) } else { departed },
    invitation: if viewer == game.captain { some(game.invitation) } else { none },
    bells: game.method.stage,
    notation: notation.write(game.method.pattern),
    calls: game.method.written_calls(),
    target: game.target,
    ringers: of_ringers(people, game, composition),
    status: game.status,
    turn: whose_turn(people, game),
    length: composition.length(),
    row: composition.touch.last_row().text(),
    choices: choices(composition),
    leads: List.filled_by(game.turns.size, at => of_lead(people, game, composition, at)),
  }
}

fn choices(composition: Composition) -> List<ChoiceView> {
  claim result.size
    == if ends_in_rounds(composition.touch.rows) { 0 } else { composition.method.calls.size }
  claim every call, choice in result { is_fair_choice(choice, composition, call) }

  if composition.touch.is_home() { return [] }
  List.filled_by(composition.method.calls.size, call => of_choice(composition, call))
}

fn of_choice(composition: Composition, call: Size) -> ChoiceView {
  require not composition.touch.is_home() and call < composition.method.calls.size
  claim is_fair_choice(result, composition, call)

  name = composition.method.calls[call].name
  if composition.refusal(call) is some(refusal) {
    return ChoiceView {
      call: name,
      refusal: explain(composition.method, composition.target, refusal),
    }
  }

  rows = composition.touch.expand(composition.method.lead(call))
  points = scoring.of_lead(composition.calls.size + 1, rows)
  ChoiceView { call: name, ends: rows[rows.size - 1].text(), points }
}

// A call that can follow shows the row that it ends on. Any other has the true reason why it can't.
spec fn is_fair_choice(choice: ChoiceView, composition: Composition, call: Int) -> Bool {
  (method, target, so_far) = (composition.method, composition.target, composition.touch.rows)
  all = with_lead(method, so_far, call)
  method.calls.get(call)?.name == choice.call and match choice.refusal {
    none => can_follow(method, target, so_far, call) and choice.ends == all[all.size - 1].text()
    some(text) => not can_follow(method, target, so_far, call) and any refusal: Refusal {
      is_reason(refusal, target, all) and text == explain(method, target, refusal)
    }
  }
}

fn explain(method: Method, target: Target, refusal: Refusal) -> Text {
  claim if refusal is :repeat(repeat) { result == of_repeat(method, repeat).message }

  match refusal {
    :repeat(repeat) => of_repeat(method, repeat).message
    :too_short(length) => of_too_short(target, length).message
    :too_long => "{past_the_max(target)}"
  }
}

fn of_ringers(people: Members, game: Game, composition: Composition) -> List<RingerView> {
  var ringers = List<RingerView>()
  for at, standing in standings.of_game(game, composition) {
    seat = game.seats[at]
    ringers.push(RingerView {
      seat: at + 1,
      name: name_of(people, seat.member),
      has_left: seat.has_left,
      points: standing.points,
      winner: standing.is_winner,
    })
  }

  ringers
}

fn of_lead(people: Members, game: Game, composition: Composition, at: Size) -> LeadView {
  turn = game.turns[at]
  LeadView {
    lead: at + 1,
    ringer: name_of(people, game.seats[turn.seat].member),
    call: game.method.calls[turn.call].name,
    ends: composition.end_of(at).text(),
    points: composition.points_of(at),
  }
}

pub data Played { rung: LeadView, rows: List<Text>, status: Status, turn: Text? }
pub Played is Json { writes_null = true }

// Describes the lead that has just been rung.
pub fn of_last_lead(people: Members, game: Game, composition: Composition) -> Played {
  at = game.turns.size - 1
  Played {
    rung: of_lead(people, game, composition, at),
    rows: composition.rows_of(at).map(row => row.text()),
    status: game.status,
    turn: whose_turn(people, game),
  }
}

// `length` is where rounds would come.
pub data TooShortView is Json { error: Text = "too_short", message: Text, length: Int }

pub fn of_too_short(target: Target, length: Int) -> TooShortView {
  TooShortView {
    message: "That call would bring rounds at row {length}, short of {target.min} changes.",
    length,
  }
}

// Refuses a call that would pass the game's `max`, or the limit if the game has no target.
pub fn too_long(target: Target?) -> error.Error {
  if target is some(set) {
    error.conflict(past_the_max(set), code: "too_long")
  } else {
    error.conflict("A game has at most {max_length} changes.", code: "too_long")
  }
}

fn past_the_max(target: Target) -> error.Sentence {
  "That call would take the game past {target.max} changes."
}

// `number` counts rows from the start, with the opening rounds as 0.
pub data Whereabouts { number: Int, lead: Int, change: Int }

pub data RepeatView is Json {
  error: Text = "repeated_row",
  message: Text,
  row: Text,
  first_rung: Whereabouts,
  repeated_at: Whereabouts,
}

pub fn of_repeat(method: Method, repeat: Repeat) -> RepeatView {
  claim result.row == repeat.row.text()
  claim is_at(result.first_rung, repeat.first, method)
  claim is_at(result.repeated_at, repeat.again, method)

  // The sentence names the same row and place as the fields do.
  claim result.message
    == "That call would repeat {result.row}, first rung at row {result.first_rung.number}, "
      + "which is change {result.first_rung.change} of lead {result.first_rung.lead}."

  (row, first) = (repeat.row.text(), whereabouts(method, repeat.first))
  place = "row {first.number}, which is change {first.change} of lead {first.lead}"
  RepeatView {
    message: "That call would repeat {row}, first rung at {place}.",
    row,
    first_rung: first,
    repeated_at: whereabouts(method, repeat.again),
  }
}

fn whereabouts(method: Method, number: Int) -> Whereabouts {
  position = method.position(number)
  Whereabouts { number, lead: position.lead, change: position.change }
}

spec fn is_at(shown: Whereabouts, number: Int, method: Method) -> Bool {
  shown.number == number
    and 1 <= shown.change <= method.pattern.size
    and (shown.lead - 1) * method.pattern.size + shown.change == number
}
