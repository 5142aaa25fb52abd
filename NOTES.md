# Notes

## Open questions
SPEC.md is a brief, so these were decided here. The owner may want them otherwise.
- **How much does a turn ring?** One lead, which is one pass of the pattern. A call replaces the
  lead's last changes, and "plain" is always on offer.
- **What if the starting order turns up in the middle of a lead?** The game ends there, as it would
  in a tower, and the rest of the lead isn't rung.
- **What if every call would repeat a row?** The game is stuck, and nobody has won. The captain can
  take leads back.
- **What scores?** A run of four or more bells at either end of a row, and bringing the bells home.
  README.md has the points.
- **Does a refused call cost the turn?** No. The same ringer chooses again.

## Rules that must always hold
1. No row appears twice, except for the starting order at the very end.
2. No bell ever moves more than one place between rows, and every row has every bell once.
3. A refused call names the repeated row and exactly where it was first rung, and changes nothing.
   A call that repeats nothing is never refused as a repeat.
4. Nobody calls out of turn, and a turn is only played once.
5. A call that was accepted is never lost, unless the captain takes it back or deletes the game. Once
   the bells are home, the composition never changes.
6. Only a game's captain and its ringers can see it.
