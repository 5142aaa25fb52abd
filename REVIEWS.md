# Reviews

## 2027-01-09, at 741fe88

**No bug found.**

### What was tried, through the built server
- About 4,000 random games on 3 to 16 bells, against a separate model. They mixed calls, take-backs,
  hints, 35,000 attempts to put a target, and 325 kills of the server. Rows, refusals, points, winners,
  `status`, `choices`, the list and both sheets all agreed.
- Hints in 35 real methods, including Stedman, Erin, Bristol and Original. None that was timed took over
  half a second. In 170 games the hint found a way after a change of target, and following it always
  came home. The slowest hint, with 16 calls that each replace 128 changes, took 3 s.
- A game of 40,320 changes on 16 bells, one of 8,000 leads, a 33rd ringer and a 201st game.
- Odd notation, titles, names, targets, paths and cursors; strangers and dropped ringers; repeated and
  reused idempotency keys; and 200 races between two calls and a change of target. Nothing panicked.
- A kill just after a captain deletes their account, and a newcomer who then takes their name.
- The data reached through a link, opened by a second server, replaced while in use, and cut short.

### For the owner to decide
Each of these was seen, and could hurt a user. None is counted as a bug, since each follows from a rule
in the ticket, README.md, NOTES.md or the store's own documentation.

1. **The captain can use the target to take the homecoming, and leave no trace.** In Plain Bob Minor
   with a target of 720, after four plain leads, Ann's plain gets `too_short`. She deletes the target,
   calls plain and gets the homecoming's points. She then puts `{"min": 60, "max": 60}`, and Bo's sheet
   says "Target: 60 changes". Nothing in the game shows that it was ever 720. NOTES.md already asks
   whether a finished game's target should be fixed.
2. **The captain can take a finished composition from the band,** by deleting the game or dropping a
   ringer, who then gets 404. Only the deletion of an account is kept from doing that.
3. **A retried take-back can remove a fresh call.** Call plain, take back lead 1, call again, and resend
   the take-back. With no `ends` the new lead goes, whatever it was. With `ends` it goes if it was plain.
4. **Empty seats fill a game for good.** With two ringers still in and 30 gone, a newcomer gets
   `band_full`.
5. **A repeat with the same `idempotency-key` can mislead.** A dropped ringer's repeated join gets 200,
   though the game gives them 404. A repeated join also still names a captain who has since deleted
   their account.
6. **Look-alike names are accepted,** such as "аnn" with a Cyrillic "а" beside "ann", and "（departed）"
   with full-width brackets.
7. **On nine bells or more, the hint often gives up in a game with no target, though it can find a
   way.** It gave up in 33 of 90 positions on 9 to 14 bells, after up to ten random calls. In all 33 it
   found a way once the captain had put `{"max": 40000}`. So deleting a target can cost a band its hint.
8. **A data file that's cut short after a kill opens without the later games.** With half of the file
   gone, the server started with 18 of 50 games, and only logged that it had removed 350 bytes. After a
   clean stop, the same damage keeps it from starting. README.md says nothing of backups.

## 2027-01-09, at 00db7ca

**No bug found.** The code is the same as in the review above, so this one looked elsewhere.

### What was tried, through the built server
- Data saved by four older builds, after a clean stop and after a kill, with blank titles and a member
  named "(departed)". Every game, list and sheet was the same in today's build, and play went on.
- The hint's promise of 12 leads, or fewer with more calls, against a separate search of every calling.
  It agreed on all 29,632 hints that the search settled, in 11,404 random methods on 3 to 16 bells, with
  and without targets and `?call=`. Each `length` was exact, and no way to a target was lost when followed.
- README.md's table of lengths on 6 to 12 bells, in 33 real methods, including exact lengths and after
  play for music. In 562 positions with a way home, putting a target that it met never lost the hint.
- A game of 40,320 leads, which is the most there can be, with its sheets, its hint and a kill.
- One member asking 64 slow hints at once. Another's calls and hints took a tenth of a second at most.
- 120 deletions of an account, each racing a new game, a join, a homecoming and a second deletion, with
  kills between them. A write whose body arrived after its sender's account had gone got 401.
- A limit on the size of the data's files. Calls then got 507, and every accepted one survived a kill.
- Paging the list across deletions and kills; logging out; deleting an account ten minutes after logging
  in; wrong passwords; names with hidden characters; the invitation in the log; and README.md's example.

### For the owner to decide
None of these is counted as a bug. The eight points above still stand.

1. **A safeguard that's sent in the wrong place is ignored, without warning.** A call takes `from` in its
   body, but a take-back takes `ends` in its query. After one plain lead of Plain Bob Minor, which ends
   on 135264, `DELETE /games/:id/leads/1` with the body `{"ends": "999999"}` gets 204, and the lead goes.
   So it does with the misspelt `?end=999999`. A call with `?from=999999` is rung, and `way-home?cal=bob`
   is answered as if no call were named. A misspelt field in a call's body does get 400.
2. **A forgotten password is for good.** No route changes or resets one, and a session ends 30 days after
   its login, which README.md doesn't say. A game can last longer than that. If it's the captain who is
   locked out, nobody can drop them, so the game stops at their turn. This is from the list of routes and
   the server's log, and I didn't wait the 30 days.
3. **On 12 bells, the hint gives up on a quarter peal more often than "nearly always finds it" suggests.**
   With a target of 1,250 to 1,350, it gave up in 17 of 160 positions of Cambridge and Kent Maximus. It also
   gave up from the opening rounds of Cambridge Maximus at exactly 1,344. I don't know that those had ways.
4. **The calling can list a call that was never rung.** In Yorkshire Major with a target of 1,250, after
   the ticket's 39 calls, a bob brings rounds two changes into lead 40. The sheet's calling has a bob at
   that lead, though its rows rightly show none.
5. **A title can still look blank,** if it's only U+3164 (Hangul filler), U+2800 (blank Braille) or
   U+FE0F. And a member named "bo  wins" is printed in the scores much as a winner named "bo" would be.
6. **An upgrade is one-way,** which README.md doesn't say. Once today's build had changed their data, the
   three builds from before targets refused to start on it. They said why, and today's build still
   opened it.
