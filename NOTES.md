# Notes

## Rules that must always hold
1. No row appears twice, except for the starting order at the very end.
2. No bell ever moves more than one place between rows, and every row has every bell once.
3. A refused call names the repeated row and exactly where it was first rung, and changes nothing.
   A call that repeats nothing is never refused as a repeat.
4. Nobody calls out of turn, and a turn is only played once.
5. A call that was accepted is never lost, unless the captain takes it back or the game is deleted.
   Once the bells are home, the game's calls, rows, points and winners never change.
6. Only a game's captain and its ringers can see it, and only its captain is shown its invitation.
7. The hint never says `none` when there's a way home of the kind that was asked for. Every way that
   it gives can be rung to the end, and ends within the target.
8. Deleting an account never takes a finished composition from a ringer who is still in that game.
9. A take-back that names a row only ever removes a lead that ends on that row.
10. A game is never longer than its target's `max`, and never comes home before its `min`.
11. Nobody but its captain ever changes a game's target.
12. A game's `status` and `choices` always go by the target that it shows.
13. A write to a game never goes ahead with a query parameter or a body that it ignored.
14. A sheet's calling names a call other than plain at just those leads where its rows do.

## Other rules
- Rows are numbered from 0, which is the opening rounds. Leads, changes, seats and bells count from 1.
- A turn rings one lead, and "plain" is always on offer. A refused call doesn't cost the turn.
- If rounds turns up in the middle of a lead, the game ends there, and the rest of the lead isn't rung.
- If every call would be refused, the game is stuck, and nobody has won. The captain can take leads
  back.
- Only runs of four or more bells and bringing the bells home score. README.md has the points.
- A method is refused if its first lead repeats a row whatever is called, or if one of its changes
  moves no bell. It doesn't have to have a way home.
- A call's name is 1 to 20 lower-case letters, digits or hyphens, and a title is one line of up to 80
  characters. A new game's title can't be blank, which counts Unicode's spaces of every width.
- Signing up as "(departed)", in any letter case, gets 400 `bad_name`. Members and games that already
  have that name or a blank title go on working.
- A space in notation separates changes as a dot does, so `12 34` is two changes and not `1234`.
- Backward rounds scores as one run. The closing rounds scores only as a homecoming.
- A call that would take a game past its `max`, which is 40,320 changes if it has no target, is refused
  as `too_long`. One that would bring rounds before its `min` is refused as `too_short`. But one that
  would repeat a row is refused for the repeat, even if that row is past `max`.
- A new game's `target` of null is no target, and `{}` is one of 1 to 40,320 changes. If the first lead
  repeats a row whatever is called, the 400 names `notation` and not `target`.
- A changed target gets 409 `already_longer` if the game is longer than its `max`, and 409
  `already_home` if the bells came home before its `min`. A `max` of just the game's length is accepted.
- A finished game's target may be deleted, or changed to one that it meets, and the sheets' "Target"
  line changes with it.
- A change of target is refused with 404, 403, 400 or 409, in that order. Its 400 names the field as a
  new game's does, as in `target.min`. A body of null gets 400, and doesn't delete the target.
- The 400 for a query parameter or a body that a route doesn't take comes before 404, 403 and 409,
  except in a change of target. It names the first such parameter. A body of just spaces isn't empty.
- A call that reaches `max` exactly without bringing rounds is accepted, and the game is then stuck.
- With no target, the hint may give up where `{"max": 40000}` would get `none`.
- `way-home?call=` with an unknown or empty name gets 400 `unknown_call`, even once the bells are home.
- Turns go in the order that ringers joined. Anyone with the invitation may join until the bells are
  home. A turn has no time limit, so the captain drops a ringer who has gone quiet.
- Taking a lead back takes back its points, and the turn goes to whoever follows the lead before it.
- A take-back's `ends`, like a call's `from`, may be in either letter case, and an empty one matches no
  row. A take-back's other refusals come before `moved_on`.
- A ringer who leaves keeps their seat and their points, and can still win, but can't see the game.
  The invitation brings them back to the same seat, even once the game is over. An empty seat still
  counts toward the 32, so once 31 others have joined, nobody new ever can.
- Dropping a ringer replaces the game's invitation.
- The captain is trusted with the result. They can drop a rival, or take leads back, so that the
  homecoming falls to them. A dropped ringer can't print the composition.
- For a day, a dropped ringer can get an old reply again, by repeating a write with its
  `idempotency-key`. It has nothing new, but a repeated join looks as if it worked.
- A captain who gives up their seat is still captain.
- A deleted account's name becomes "(departed)" at once. Shortly after, a game at a time, its seats are
  emptied, and the games that it was captain of are deleted. But one that's home is kept if another
  ringer has a seat and hasn't left it.
- A game that's kept has the same rows, points and winners, and its captain is shown as "(departed)".
  Nobody becomes captain, so nobody is shown its invitation, and deleting it, changing its target or
  dropping a ringer gets `not_captain`. The invitation still brings back a ringer who had left. The game
  is deleted when its last ringer leaves or deletes their account.
- A composition can be printed before it's finished, and then says "not yet home".
