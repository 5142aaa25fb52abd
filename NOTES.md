# Notes

## Rules that must always hold
1. No row appears twice, except for the starting order at the very end.
2. No bell ever moves more than one place between rows, and every row has every bell once.
3. A refused call names the repeated row and exactly where it was first rung, and changes nothing.
   A call that repeats nothing is never refused as a repeat.
4. Nobody calls out of turn, and a turn is only played once.
5. A call that was accepted is never lost, unless the captain takes it back or the game is deleted.
   Once the bells are home, the game's calls, rows, points and winners never change.
6. Only a game's captain and its ringers can see it, and only its captain is shown its invitation.
7. The hint never says `none` when there's a way home of the kind that was asked for. Every way that
   it gives can be rung to the end, and ends within the target.
8. Deleting an account never takes a finished composition from a ringer who is still in that game.
9. A take-back that names a row only ever removes a lead that ends on that row.
10. A game is never longer than its target's `max`, and never comes home before its `min`.
11. Nobody but its captain ever changes a game's target.
12. A game's `status` and `choices` always go by the target that it shows.
13. A write to a game never goes ahead with a query parameter or a body that it ignored.
14. A sheet's calling names a call other than plain at just those leads where its rows do.

## Other rules
These are the rules that neither SPEC.md nor README.md gives.

### Names and new games
- A call's name is 1 to 20 lower-case letters, digits or hyphens, and a title is one line of up to 80
  characters. A new game's title can't be blank, which counts Unicode's spaces of every width.
- Signing up as "(departed)", in any letter case, gets 400 `bad_name`. A name that only looks like that
  one, or like another member's, is accepted.
- A method is refused if one of its changes moves no bell, or if its first lead repeats a row whatever
  is called. That 400 names `notation`, unless the target's `min` is more than the number of rows. A
  method doesn't have to have a way home.

### Calls and take-backs
- A call that would repeat a row is refused for the repeat, even if that row is past `max`. A call that
  reaches `max` exactly without bringing rounds is accepted, and the game is then stuck.
- Backward rounds scores as one run. The closing rounds scores only as a homecoming.
- Taking a lead back takes back its points, and the turn goes to whoever follows the lead before it.
- A take-back's `ends`, like a call's `from`, may be in either letter case, and an empty one matches no
  row. A take-back's other refusals come before `moved_on`.

### Targets
- A new game's `target` of null is no target, and `{}` is one of 1 to 40,320 changes, which the game and
  its sheets show. With no target, a call's `too_long` says "A game has at most 40320 changes.", though
  `choices` words it as for `{}`.
- A finished game's target may be deleted or changed too, and the sheets' "Target" line changes with it.
- A changed target's 400 names the field as a new game's does, as in `target.min`. A body of null gets
  400, and doesn't delete the target.

### The order of refusals
- A change of target is refused with 404, 403, 400 or 409, in that order. On any other route, the 400 for
  stray input comes first. It names the first stray parameter, and a body of just spaces isn't empty.

### Hints and sheets
- With no target, the hint may give up where `{"max": 40000}` would get `none`.
- `way-home?call=` with an unknown or empty name gets 400 `unknown_call`, even once the bells are home.
- A composition can be printed before it's finished, and then says "not yet home".
- If rounds comes before the first change that a call replaces, the calling says `plain` for that lead.
  The game's `leads` shows what the ringer chose.

### Leaving
- A ringer who leaves keeps their points and can still win, but can't see the game. The invitation brings
  them back to the same seat, even once the game is over or has no captain.
- A captain who gives up their seat is still captain.
- A deleted account's name becomes "(departed)" at once. Its seats are emptied and its games are deleted
  shortly after, a game at a time.
- A game that has no captain shows "(departed)" as its captain. Nobody is shown its invitation, and
  whatever only a captain may do gets `not_captain`.
