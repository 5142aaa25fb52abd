// How long the band has set out to ring for.
import json { Json }
import server/store

// The number of rows on eight bells, and the most that a band has ever rung.
pub const max_length = 40_320

// A number of changes.
pub type Length = Int where 1 <= it <= max_length

// Both ends are allowed. The defaults rule nothing out.
pub data Target { min: Length = 1, max: Length = max_length }
  where min <= max, "must not have a min that's above its max"

pub Target is Json
pub Target is store.Row

pub const any_length = Target {}

// Returns the target that a game is rung to, given the one that its captain set, if any. This is
// the only place that converts. A game keeps its none, since users can tell that from the target
// `{}`.
pub fn or_any_length(target: Target?) -> Target {
  // Other claims call this, so it says what it gives without using Target's defaults.
  claim if target is some(set) { result == set } else { result.min == 1 and result.max == 40_320 }

  target else any_length
}
