// One game: who is playing it, and what they have called.
import ./method { Method }

pub type Title = Text
  where 1 <= it.char_count() <= 80 and not it.chars.any(c => c.is_unsafe_to_print()),
    "must be one line of 1 to 80 characters"

pub data Game { title: Title, captain: Text, method: Method }
