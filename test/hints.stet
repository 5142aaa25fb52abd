// Checks that the built server answers the hints that take the most work.
import exec
import web
import ./client { Call, NewGame, Target, play, sign_up, start_game, start_server, way_home }
import ./notations

// Starts a game, rings a lead for each of the letters p, b and s, and returns the game's id.
fn ring(
  api: web.Client,
  bells: Int,
  notation: Str,
  bob: Str,
  single: Str,
  letters: Str,
  target: Target? = none,
) -> Text {
  calls: List<Call> = [Call { name: "b", notation: bob }, Call { name: "s", notation: single }]
  id = start_game(api, NewGame { title: "Lost", bells, notation, calls, target }).id
  for letter in letters.chars {
    _ = play(api, id, if letter == 'p' { "plain" } else { "{letter}" })
  }

  id
}

// Returns how long the hint took.
fn check_hint(api: web.Client, id: Str, outcome: Str) -> Duration {
  began = Clock.monotonic()
  if way_home(api, id).outcome != outcome { panic("the hint has the wrong outcome") }

  Clock.monotonic() - began
}

// Other scripts share the machine, so one quick answer is enough.
fn check_quick_hint(api: web.Client, id: Str, outcome: Str) {
  if List.filled_by(5, _ => check_hint(api, id, outcome)).all(time => time >= 1s) {
    panic("a hint in a real method takes a second or more")
  }
}

// Asks the way at every turn, and makes its first call, until the bells are home.
fn follow_hints(api: web.Client, id: Str, target: Target) {
  loop {
    hint = way_home(api, id)
    length = hint.length else panic("the hint has lost the way")
    if not target.min <= length <= target.max { panic("the way home misses the target") }
    call = hint.calls?.first() else return
    _ = play(api, id, call)
  }
}

fn main() {
  server = start_server()
  api = sign_up("ann")

  // This way is only found once the searches for a near one have run to their limits.
  cambridge = notations.cambridge_maximus
  far_out = ring(api, 12, cambridge, "14", "1234", "pbspppbspsppbbpsppbp")
  check_quick_hint(api, far_out, "found")

  // To give up, the hint has to try everything.
  lost = ring(api, 16, notations.plain_bob_sixteen, "14", "1234", "bpppspbspbbspsbspbbsbbbsbbbs")
  check_quick_hint(api, lost, "gave_up")

  // Rounds can't come at this length, which is past 12 leads, so every search runs to its limit.
  odd = ring(api, 12, cambridge, "14", "1234", "", Target { min: 1260, max: 1260 })
  check_quick_hint(api, odd, "gave_up")

  peal = Target { min: 5000, max: 5200 }
  major = ring(api, 8, notations.plain_bob_major, "14", "1234", "", peal)
  check_quick_hint(api, major, "found")
  follow_hints(api, major, peal)

  // These leads are of the greatest length, and each call replaces all of one. There's room in the
  // game for just 12 more.
  lead = notations.longest_lead
  (bob, single) = ("{lead.trim_suffix("12")}14", "{lead}34")
  nearly_full = ring(api, 16, lead, bob, single, "bsspppbspsssbbbs".repeat(19)[..303])
  _ = check_hint(api, nearly_full, "none")

  // No way home is longer than this one.
  longest = Target { min: 40_320, max: 40_320 }
  _ = check_hint(api, ring(api, 16, lead, bob, single, "", longest), "found")

  _ = exec.stop(server, :term, 10s)
}
