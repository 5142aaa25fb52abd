# Reviews

## 2027-01-09, at 741fe88

**No bug found.**

### What was tried, through the built server
- About 4,000 random games on 3 to 16 bells, against a separate model. They mixed calls, take-backs,
  hints, 35,000 attempts to put a target, and 325 kills of the server. Rows, refusals, points, winners,
  `status`, `choices`, the list and both sheets all agreed.
- Hints in 35 real methods, including Stedman, Erin, Bristol and Original. None that was timed took over
  half a second. In 170 games the hint found a way after a change of target, and following it always
  came home. The slowest hint, with 16 calls that each replace 128 changes, took 3 s.
- A game of 40,320 changes on 16 bells, one of 8,000 leads, a 33rd ringer and a 201st game.
- Odd notation, titles, names, targets, paths and cursors; strangers and dropped ringers; repeated and
  reused idempotency keys; and 200 races between two calls and a change of target. Nothing panicked.
- A kill just after a captain deletes their account, and a newcomer who then takes their name.
- The data reached through a link, opened by a second server, replaced while in use, and cut short.

### For the owner to decide
Each of these was seen, and could hurt a user. None is counted as a bug, since each follows from a rule
in the ticket, README.md, NOTES.md or the store's own documentation.

1. **The captain can use the target to take the homecoming, and leave no trace.** In Plain Bob Minor
   with a target of 720, after four plain leads, Ann's plain gets `too_short`. She deletes the target,
   calls plain and gets the homecoming's points. She then puts `{"min": 60, "max": 60}`, and Bo's sheet
   says "Target: 60 changes". Nothing in the game shows that it was ever 720. NOTES.md already asks
   whether a finished game's target should be fixed.
2. **The captain can take a finished composition from the band,** by deleting the game or dropping a
   ringer, who then gets 404. Only the deletion of an account is kept from doing that.
3. **A retried take-back can remove a fresh call.** Call plain, take back lead 1, call again, and resend
   the take-back. With no `ends` the new lead goes, whatever it was. With `ends` it goes if it was plain.
4. **Empty seats fill a game for good.** With two ringers still in and 30 gone, a newcomer gets
   `band_full`.
5. **A repeat with the same `idempotency-key` can mislead.** A dropped ringer's repeated join gets 200,
   though the game gives them 404. A repeated join also still names a captain who has since deleted
   their account.
6. **Look-alike names are accepted,** such as "аnn" with a Cyrillic "а" beside "ann", and "（departed）"
   with full-width brackets.
7. **On nine bells or more, the hint often gives up in a game with no target, though it can find a
   way.** It gave up in 33 of 90 positions on 9 to 14 bells, after up to ten random calls. In all 33 it
   found a way once the captain had put `{"max": 40000}`. So deleting a target can cost a band its hint.
8. **A data file that's cut short after a kill opens without the later games.** With half of the file
   gone, the server started with 18 of 50 games, and only logged that it had removed 350 bytes. After a
   clean stop, the same damage keeps it from starting. README.md says nothing of backups.
