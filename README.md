# Ring Every Row Once

This is a correspondence game for church bell ringers, which runs as an HTTP service. Tower bells
are rung in an order that keeps changing. Between practices, the players take turns to steer that
order, and try to bring the bells back to where they began without ringing any order twice. The
service catches repeats, keeps the score and prints the result for every bell.

## The words that ringers use

- A **row** is one order of the bells, such as 214365. The starting order, 123456, is called
  **rounds**. When the bells get back to rounds, they are **home**.
- A **change** is the step from one row to the next. Some neighboring bells swap, and the rest stay
  put.
- A **method** is a pattern of changes that is rung over and over. One pass of the pattern is a
  **lead**.
- A **call** replaces the last changes of a lead, and so sends the bells another way. The usual
  calls are named **bob** and **single**. A lead with nothing replaced is **plain**.
- A **composition** is the calls that were made and the rows that they gave. Its length is counted
  in changes. A **quarter peal** has about 1,250 of them, and a **peal** about 5,000.
- The **band** is the ringers in a game, and its **captain** is the one who started the game.

A method's name says how many bells it is for. Doubles is for 5, Minor for 6, Triples for 7, Major
for 8 and Maximus for 12.

## Playing a game

Build the server and start it:

    stet build
    tmp/main

It listens on 127.0.0.1:8080 and keeps its data in data/. The environment variables `HOST`, `PORT`
and `DATA` change those.

Run the rest in a second terminal. It needs `jq`, and `curl` 7.82 or later. Ann and Bo sign up, Ann
starts a game of the method Plain Bob Minor, and Bo joins it with her invitation:

    url=127.0.0.1:8080
    sign_up() { curl -s $url/join --json "{\"name\": \"$1\", \"password\": \"a long password\"}" | jq -r .token; }
    ann="Authorization: Bearer $(sign_up ann)"
    bo="Authorization: Bearer $(sign_up bo)"

    new=$(curl -s $url/games -H "$ann" --json '{"title": "Tuesday", "bells": 6, "notation": "x16x16x16,12",
      "calls": [{"name": "bob", "notation": "14"}, {"name": "single", "notation": "1234"}]}')
    game=$url/games/$(echo "$new" | jq -r .id)
    curl -s -X POST $url/invitations/$(echo "$new" | jq -r .invitation) -H "$bo" | jq -c '[.ringers[].name]'

They take turns to choose a call, and each call rings one lead:

    call() { curl -s $game/leads -H "$1" --json "{\"call\": \"$2\"}" | jq -r '.rung.ends // .message'; }
    call "$ann" plain; call "$bo" bob; call "$ann" bob; call "$bo" bob

That prints the row on which each lead ends. The last call is refused, so it's still Bo's turn:

    135264
    135642
    135426
    That call would repeat 135264, first rung at row 12, which is change 12 of lead 1.

Bo asks for a hint:

    curl -s $game/way-home -H "$bo" | jq -c .

It gives him calls that would bring the bells home:

    {"outcome":"found","calls":["plain","bob","bob","plain","bob","bob"],"length":108}

They make those calls, and Ann prints the composition:

    call "$bo" plain; call "$ann" bob; call "$bo" bob; call "$ann" plain; call "$bo" bob; call "$ann" bob
    curl -s $game/composition -H "$ann"

That sheet begins with the scores and the calling, which lists each lead's call. It goes on to the
rows, with a column that traces each bell:

    The path of each bell:
      0  123456  1.....  .2....  ..3...  ...4..  ....5.  .....6
         ------
      1  214365  .1....  2.....  ...3..  ..4...  .....5  ....6.
      2  241635  ..1...  2.....  ....3.  .4....  .....5  ...6..
      3  426153  ...1..  .2....  .....3  4.....  ....5.  ..6...
    ...

## The rules

**The captain enters the method and its calls** in place notation. Each change is written as the
places whose bells stay put, and the other bells swap in pairs. So on six bells, `16` keeps the
first and last bells still, and `x` or `-` swaps them all. Dots or spaces separate other changes. If
there's a comma, each part is rung forward and then backward. The first and last places may be left
out where they're implied. Bells and places are written 1 to 9, 0, E, T and A to D.

**Ringers take turns** in the order that they joined, and anyone with the invitation may join until
the bells are home. A turn is one of the captain's calls, or `plain`. A turn has no time limit, so
the captain may drop a ringer who has gone quiet.

**A call that would repeat a row is refused,** and doesn't cost the turn. If every call would be
refused, the game is `stuck`, and the captain can take leads back.

**Music scores points** for whoever called the lead. Music is a run of four or more bells, up or
down, at the front or the back of a row, as in 2413**5678**. It scores a point for each bell in the
run.

**Coming home ends the game,** even in the middle of a lead. The ringer who called that lead scores
two points for each lead that the band has rung. Then the most points wins, and a tie is shared.
Until then nobody has won, so everyone needs a way home.

**A game may have a target,** which is the length that the band sets out to ring, such as
`{"min": 1250, "max": 1350}`. Both ends are allowed, and they default to 1 and 40,320 changes. A
call is refused if it would come home before `min`, or go past `max`. A target needn't be within
reach, but it's refused if `min` is more than the number of rows on those bells, or if it rules out
every first call.

**The captain may change the target** at any time, so long as what has been rung keeps to the new
one. That costs nobody a turn. It applies at once, so a stuck game may be ringing again, or a
ringing one stuck.

## Routes

Send `Authorization: Bearer TOKEN` with every route but `/join` and `/login`.

| Route | What it does |
|-|-|
| `POST /join`, `POST /login` | Takes a `name` and a `password`, and returns a `token`. |
| `POST /logout`, `DELETE /me` | Ends the login, or deletes the account, which may need the `password`. |
| `POST /games` | Starts a game, with you as its captain and first ringer. It takes a `title`, `bells`, `notation` and `calls`, and may have a `target`. |
| `POST /invitations/:invitation` | Joins a game. Only its captain is shown the invitation. |
| `GET /games` | Lists your games, newest first, and whose turn it is in each. Pass `next` back as `?from=` for more. |
| `GET /games/:id` | Shows the `status`, the scores and the leads so far. Its `choices` say what each call would do next. |
| `POST /games/:id/leads` | Makes a `call`. Add `from`, the last row that you saw, to be refused if the bells aren't there. |
| `GET /games/:id/way-home` | Gives a [hint](#the-hint). Add `?call=NAME` to try a call. |
| `GET /games/:id/composition` | Prints the scores, the calling and the rows, with every bell's path. |
| `GET /games/:id/composition/:bell` | Prints the path of one bell, from 1 to 16, and which bell it follows. |
| `DELETE /games/:id/leads/:lead` | Lets the captain take back the last lead. Add `?ends=ROW`, the row on which you saw it end, to be refused if it ends on any other. |
| `PUT /games/:id/target` | Lets the captain replace the target with the body, and returns the game. A part that's left out gets its default. |
| `DELETE /games/:id/target` | Lets the captain leave the game with no target. |
| `DELETE /games/:id/seats/:seat` | Lets a ringer leave, or the captain drop them. Dropping a ringer replaces the invitation. |
| `DELETE /games/:id` | Lets the captain delete the game. |

Rows are numbered from 0, which is the opening rounds. Leads, changes, seats and bells count from 1.

A refusal has a code in `error` and a sentence in `message`. These come with the status 409:

| `error` | What it means |
|-|-|
| `repeated_row` | The call would repeat `row`. `first_rung` and `repeated_at` each give a row's `number`, `lead` and `change`. |
| `too_short` | The call would come home at `length`, which is before the target's `min`. |
| `too_long` | The call would go past the target's `max`, or past the limit on any game. |
| `moved_on` | The bells aren't at the row that was sent in `from` or `ends`. |
| `already_longer` | The game is already longer than the new target's `max`. |
| `already_home` | The bells came home before the new target's `min`. |

Every write to `/games/:id` or below it, and the hint, refuses what it doesn't read, and then
changes nothing. A query parameter that the route doesn't take gets 400, with its name in `field`.
So a call's `from` has to be in its body, and a take-back's `ends` in its query. A body gets 400 on
a route that takes none, unless it's empty.

To retry a write safely, send it with the same `idempotency-key` header each time. For a day, a
repeat gets the first reply again, even if its sender has since been dropped from the game.

## The hint

The hint searches for a way home, and has one of three outcomes.

| `outcome` | What it means |
|-|-|
| `found` | Its `calls` come home within any target, though others may be shorter. The list is empty if the bells are home already. `length` is the number of changes that the whole game would then have. |
| `none` | No calls, however many, come home within the target or the game's limit. `calls` and `length` are null. |
| `gave_up` | The search couldn't tell, so there may or may not be a way. `calls` and `length` are null. |

With `?call=NAME`, only ways that begin with that call count, and `calls` includes it. The outcome
is `none` if the call would be refused, or the bells are home.

With up to two calls besides plain, on any number of bells, it's `found` if there's a way home of 12
leads or fewer, and `none` if every choice of calls gets stuck within 12 leads. With more calls it's
only sure of fewer leads, down to 4 with 16 calls. A stuck game always gets `none`. Beyond that it
may give up, though on up to 12 bells it usually finds a way. With no target, it finds one wherever
it would with `{"max": 40000}`. A target of 1 to 40,320 rules nothing out, so it gets the same hints
as no target.

With any other target, it looks for a way of that length, however many leads it takes. Once it has
found one, it goes on finding one for as long as the band makes the first call of each answer, and
the target stays the same. This is what to expect with a bob and a single. A 720 rings every row on
six bells.

| Length | The hint |
|-|-|
| A 720 of Plain Bob Minor; a quarter peal of Grandsire Triples, Plain Bob Major or Yorkshire Major; a peal of Plain Bob Major | Finds it from the opening rounds |
| A 720 of Cambridge, Kent or London Minor | Finds it, and after the band's own calls usually knows whether it's still possible |
| A quarter peal on 7 to 11 bells, or a peal on 8 to 12 | Nearly always finds it, even after the band's own calls, unless they've strayed with few leads left |
| A quarter peal on 12 bells | Usually finds it from the opening rounds, but may give up after just a few of the band's own calls. In Kent Maximus, that has been as often as 7 positions in 30 within eight calls. After 9 to 16 calls, it gives up about half the time in Kent, Cambridge and Yorkshire |
| A peal on 14 bells | Usually finds it |
| A quarter peal on 14 or 16 bells, or a peal on 16 | Often gives up |
| Most of the rows on seven bells or more, as in a peal of Triples | Gives up |
| A length at which the method can never come round | May give up, and not say `none` |

A hint in a real method takes under a second, and about half of one to give up in Cambridge on 12 to
16 bells. The longest leads, with calls that replace all of them, take a few seconds. If many slow
hints are under way at once, the next may get 429.

## Limits

**A game's size is limited.** It has 3 to 16 bells and up to 16 calls besides plain. A lead has at
most 128 changes, and a game at most 40,320. One account can be captain of 200 games.

**A game has 32 seats, and empty ones count.** A ringer who leaves keeps their seat, so once 31
others have joined the captain, nobody new ever can.

**The captain is trusted with the result.** They can change the target, take leads back or drop a
rival, so that the points for coming home fall to them. They can also take a finished composition
from a ringer, by dropping them or deleting the game.

**A captain's games go with their account,** except for finished ones that another ringer is still
in. Those are kept, with no captain, until their last ringer goes.

**A forgotten password is for good.** No route changes or resets one. A login ends after 30 days,
however much it's used, and a game can outlast that, so every ringer needs to keep their password.
The captain can drop a ringer who is locked out. But nobody else can drop the captain or take their
place, so a captain who is locked out stops the game at their turn.

**A take-back that's retried can remove a fresh call.** Sending `ends` prevents that, unless the
lead was called again to the same row.

**An upgrade is one-way.** Once a newer build has changed the data, an older one may refuse to start
on it.

**Damaged data can lose games.** If the server is killed and a data file is then cut short, the
server may start without its later games, and only log that it removed some bytes.

**So keep a backup,** and take one before each upgrade. Stop the server with Ctrl-C or SIGTERM, wait
for it to exit, and copy the whole data folder, as in `cp -a data backup`. Keep the copy on another
machine, and keep it private, since it has every account. To restore it, stop the server and put the
copy in place of the data folder. Whatever was saved after the backup is lost.

## What's proved and what's tested

The game makes three promises, and each is proved for any method and any calls:

1. **No row appears twice,** except for the starting order at the very end.
2. **No bell ever moves more than one place between rows,** and every row has every bell once.
3. **A call that's refused as a repeat names the repeated row, and exactly where it was first
   rung.** The refusal's sentence says the same as its numbers, and the game is left as it was.

Proved means that `stet prove` has shown it for every input. A proof doesn't rule out a crash, and
it trusts Stet's store to keep what it's given. Nor does it cover the HTTP around the game. It's
only tested that a route passes on what was sent and who sent it, saves the result, and replies with
the answer that it was given.

### Also proved

- **Calls.** A game's rows are just those that its calls give. Turns go round in order, and pass
  over only those who have left. The ringer who is next may make any call that repeats no row and
  keeps to the limits on length, if any `from` that they send is right. No other call is accepted. A
  take-back that names a row only removes a lead that ends on it.
- **Targets.** A game is never longer than its `max` or than 40,320 changes, and never comes home
  before its `min`. The `status` and `choices` that a game shows go by the target that it shows.
  Changing the target costs nobody a turn.
- **The hint** never says `none` when there's a way home of the kind that was asked for.
- **Every route and job that saves** keeps these rules. A lead is only added by the ringer who is
  next, or taken back by the captain. A game's method never changes, and nobody else becomes its
  captain. Only the captain changes its target. While it has a captain, nobody else deletes it.
  Nobody is given a seat by someone else, and only its ringer or the captain empties one. Unless the
  data was edited by hand, a finished game's rows never change.
- **Deleting an account** takes no finished game from anyone else who is in it.
- **Privacy.** Someone outside a game gets the same reply about it, its hint and its sheets as if it
  didn't exist, and it isn't in their list. For a ringer who isn't the captain, none of those
  replies depends on the invitation. This says nothing of how long a reply takes.

### Checked as the server runs

Before the hint gives a way home, it checks that the calls can be rung and come home within the
target. Every save checks that a captain has at most 200 games.

### Only tested

- Tests cover reading notation, which input gets 400, that stray input is refused, and that joining
  a game takes its invitation.
- They cover the points and winners, the printed sheets, and the rest of what a reply shows.
- They cover when the hint may give up, which lengths it finds, that its `length` is exact, and its
  speed.
- They cover logins, and that a deleted account ends up out of every game.
- They check that a refused write and the pages of the list give nothing away, that a dropped
  ringer's invitation stops working, and that an invitation stays out of the log.
- They send requests that arrive together, and check that an accepted call or target survives a
  crash or a power cut.

The tests also compare the whole server with a plain model of a small game. The scripts in test/ put
the longest game, the hardest hints and a ringer of 2,000 games through the built server. To run all
the checks:

    stet prove --thorough
    stet test --thorough --scripts
