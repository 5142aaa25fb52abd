// How long the band has set out to ring for.
import json { Json }
import server/store

// The number of rows on eight bells, and the most that a band has ever rung.
pub const max_length = 40_320

// A number of changes.
pub type Length = Int where 1 <= it <= max_length

// Both ends are allowed. The defaults rule nothing out, so they suit a game that has no target.
pub data Target { min: Length = 1, max: Length = max_length }
  where min <= max, "must not have a min that's above its max"

pub Target is Json
pub Target is store.Row
