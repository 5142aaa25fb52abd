# Ring Every Row Once

A correspondence game for church bell ringers, as an HTTP service. The tower captain enters a method
and its calls. The band then takes turns to choose how each lead ends, and tries to steer the bells
back to rounds, the starting order, without ringing any row twice.

## Running it

    stet build
    tmp/main

It listens on 127.0.0.1:8080 and keeps its data in data/. `HOST`, `PORT` and `DATA` change those.

## A game

With `curl` and `jq`, Ann starts a game of Plain Bob Minor, and Bo joins it:

    url=127.0.0.1:8080
    sign_up() { curl -s $url/join --json "{\"name\": \"$1\", \"password\": \"a long password\"}" | jq -r .token; }
    ann="Authorization: Bearer $(sign_up ann)"
    bo="Authorization: Bearer $(sign_up bo)"

    new=$(curl -s $url/games -H "$ann" --json '{"title": "Tuesday", "bells": 6, "notation": "x16x16x16,12",
      "calls": [{"name": "bob", "notation": "14"}, {"name": "single", "notation": "1234"}]}')
    game=$url/games/$(echo "$new" | jq -r .id)
    curl -s -X POST $url/invitations/$(echo "$new" | jq -r .invitation) -H "$bo"

    call() { curl -s $game/leads -H "$1" --json "{\"call\": \"$2\"}"; echo; }
    call "$ann" plain; call "$bo" bob; call "$ann" bob; call "$bo" bob

The last call is refused with 409, and it's still Bo's turn:

    {"error":"repeated_row",
     "message":"That call would repeat 135264, first rung at row 12, which is change 12 of lead 1.",
     "row":"135264",
     "first_rung":{"number":12,"lead":1,"change":12},
     "repeated_at":{"number":48,"lead":4,"change":12}}

He asks the way, they follow it, and Ann prints the result:

    curl -s $game/way-home -H "$bo"
    call "$bo" plain; call "$ann" bob; call "$bo" bob; call "$ann" plain; call "$bo" bob; call "$ann" bob
    curl -s $game/composition -H "$ann"

That begins with the scores and the calling, and goes on to the rows:

    The path of each bell:
      0  123456  1.....  .2....  ..3...  ...4..  ....5.  .....6
         ------
      1  214365  .1....  2.....  ...3..  ..4...  .....5  ....6.
      2  241635  ..1...  2.....  ....3.  .4....  .....5  ...6..
      3  426153  ...1..  .2....  .....3  4.....  ....5.  ..6...
      4  462513  ....1.  ..2...  .....3  4.....  ...5..  .6....
      5  645231  .....1  ...2..  ....3.  .4....  ..5...  6.....
      6  654321  .....1  ....2.  ...3..  ..4...  .5....  6.....
    ...

If rounds comes before the first change that a call replaces, the calling says `plain` for that lead.
The game's `leads` still shows what the ringer chose.

## Rules

- **A method** is for 3 to 16 bells, written 1 to 9, 0, E, T and A to D. Its `notation` is place
  notation: each change lists the places whose bells stay put, and the others swap in pairs. `x` or
  `-` swaps them all, and dots separate the rest. If there's a comma, each part is rung forward and
  then backward. The first and last places may be left out where they're implied.
- **A turn** rings one lead, which is one pass of the notation. A call's notation replaces the lead's
  last changes, and `plain` replaces none.
- **Music** is a run of four or more bells, up or down, at the front or the back of a row, as in
  2413**5678**. It scores a point for each bell in the run, for whoever called the lead.
- **Coming home** ends the game, and scores two points for each lead that the band has rung. Then the
  most points wins, and a tie is shared. Until then nobody has won, so everyone needs a way home.
- **A target** is optional, as in `"target": {"min": 1250, "max": 1350}` for a quarter peal. Both count
  changes, both ends are allowed, and they default to 1 and 40,320. A call that would bring rounds
  before `min` gets 409 `too_short`, with the `length` at which it would come, and one that would pass
  `max` gets 409 `too_long`. A target needn't be within reach, but it's refused if `min` is more than
  the number of rows on those bells, or if it rules out every first call.
- **Changing the target** is up to the captain, and costs nobody a turn. It applies at once, so a stuck
  game may be ringing again, or a ringing one stuck. What has been rung has to keep to the new target: a
  `max` below the game's length gets 409 `already_longer`, and once the bells are home, a `min` above it
  gets 409 `already_home`.

## Passwords

**A forgotten password is for good.** No route changes or resets one. A login ends after 30 days,
however much it's used, and a game can outlast that, so every ringer needs to keep their password.

The captain can drop a ringer who is locked out. But nobody else can drop the captain or take their
place, so a captain who is locked out stops the game at their turn.

## Routes

Send `Authorization: Bearer TOKEN` with all but the first.

| Route | What it does |
|-|-|
| `POST /join`, `POST /login` | Takes a `name` and a `password`, and returns a `token` |
| `POST /logout`, `DELETE /me` | Ends the session, or deletes the account, which may need the `password` |
| `POST /games` | Starts a game, with you as its captain and first ringer. It may have a `target` |
| `POST /invitations/:invitation` | Joins a game. Only its captain is shown the invitation |
| `GET /games` | Your games, newest first, and whose turn it is in each. Pass `next` back as `?from=` |
| `GET /games/:id` | The scores, the leads so far, and what each call would do next |
| `POST /games/:id/leads` | Makes a `call`. Add `from`, the last row you saw, to be refused if the bells aren't there |
| `GET /games/:id/way-home` | Suggests `calls` that come home, or says that there's no way, as below. Add `?call=NAME` to try a call |
| `GET /games/:id/composition` | Prints the calling and the rows, with every bell's path |
| `GET /games/:id/composition/:bell` | Prints the path of one bell, from 1 to 16, and which bell it follows |
| `DELETE /games/:id/leads/:lead` | The captain takes back the last lead, as when the game is `stuck`. Add `?ends=ROW`, the row on which you saw it end, to get 409 `moved_on` if it ends on any other |
| `PUT /games/:id/target` | The captain replaces the target with the body, such as `{"min": 1250, "max": 1350}`, and is sent the game. A part that's left out gets its default, and isn't carried over |
| `DELETE /games/:id/target` | The captain leaves the game with no target |
| `DELETE /games/:id/seats/:seat` | A ringer leaves, or the captain drops them |
| `DELETE /games/:id` | The captain deletes the game |

Every write to `/games/:id` or below it, and the way home, refuses what it doesn't read, and then
changes nothing. A query parameter that the route doesn't take gets 400, with its name in `field`. So a
call's `from` has to be in its body, and a take-back's `ends` in its query. A body gets 400 on a route
that takes none, unless it's empty.

A lead has at most 128 changes, and a game at most 40,320, with 16 calls and 32 ringers. A member can
be captain of 200 games.

With `ends`, a take-back that's retried won't remove a fresh call. But a lead that was called again to
the same row can't be told apart, and is taken back.

When a captain deletes their account, their games go with it, except for finished ones that another
ringer is still in. Those are kept, with no captain, until their last ringer goes.

### The way home

| `outcome` | What it means | `calls` | `length` |
|-|-|-|-|
| `found` | These calls come home within any target, though others may be shorter | A list, which is empty if the bells are home | The changes that the whole game would then have |
| `none` | No calls, however many, come home within the target or the game's limit | null | null |
| `gave_up` | The search couldn't tell, so there may or may not be a way | null | null |

With `?call=NAME`, only ways that begin with that call count, and `calls` includes it. The outcome is
`none` if the call would be refused, or the bells are home.

With up to two calls besides plain, on any number of bells, it's `found` if there's a way home of 12
leads or fewer, and `none` if every choice of calls gets stuck within 12 leads. With more calls it's
only sure of fewer leads, down to 4 with 16 calls. A stuck game always gets `none`. Beyond that it may
give up, though on up to 12 bells it usually finds a way. With no target, it finds one wherever it would
with `{"max": 40000}`. A target of 1 to 40,320 rules nothing out, so it gets the same hints as no target.

With any other target, it looks for a way of that length, however many leads it takes. Once it has found
one, it goes on finding one for as long as the band makes the first call of each answer, and the target
stays the same. This is what to expect with a bob and a single:

| Length | The hint |
|-|-|
| A 720 of Plain Bob Minor; a quarter peal of Grandsire Triples, Plain Bob Major or Yorkshire Major; a peal of Plain Bob Major | Finds it from the opening rounds |
| A 720 of Cambridge, Kent or London Minor | Finds it, and after the band's own calls usually knows whether it's still possible |
| A quarter peal on 7 to 11 bells, or a peal on 8 to 12 | Nearly always finds it, even after the band's own calls, unless they've strayed with few leads left |
| A quarter peal on 12 bells | Usually finds it from the opening rounds, but may give up after just a few of the band's own calls. In Kent Maximus, that has been as often as 7 positions in 30 within eight calls. After 9 to 16 calls, it gives up about half the time in Kent, Cambridge and Yorkshire |
| A peal on 14 bells | Usually finds it |
| A quarter peal on 14 or 16 bells, or a peal on 16 | Often gives up |
| Most of the rows on seven bells or more, as in a peal of Triples | Gives up |
| A length at which the method can never come round | May give up, and not say `none` |

A hint in a real method takes under a second, and about half of one to give up in Cambridge on 12 to 16
bells. The longest leads, with calls that replace all of them, take a few seconds. If many slow hints
are under way at once, the next may get 429.

## What's checked

A proof covers the calls that return, so it doesn't rule out a panic unless it says so. Those about
saved games take the store's word for what it keeps.

**Proved of the ringing,** for any method and any calls:
- No row appears twice, except for the starting order at the very end.
- No bell moves more than one place between rows, and every row has every bell once.
- A game's rows are just those that its turns give. Each lead is the method's pattern, with the call's
  changes in place of its last ones. The turn that a game keeps has the call that was named.
- A game is never longer than its target's `max`, or than 40,320 changes, and never comes home before
  its `min`.
- The ringer who is next may make any call that keeps to those limits and repeats no row, if any `from`
  that they send is right. No other call is accepted, and a refused one leaves the game as it was.
- A refusal for a repeat has the first row that would be repeated, and the number, lead and change at
  which it was first rung. Its sentence says the same, and so do a game's `choices`. A call is only
  refused as `too_long` or `too_short` if it is so, and repeats no row. `too_short` has the length at
  which rounds would come.
- A take-back that names a row only removes a lead that ends on that row.
- A game is `home` just when its rows end in rounds, and `stuck` just when no call can follow.
- A game's `status`, and which of its `choices` are refused, go by the target that it shows. That the
  list of games shows the same `status` is only tested.
- The captain may delete the target, or put any that the rows so far keep to, unless it gets 400 as it
  would in a new game. No other change of target is accepted, and a refused one changes nothing.
- A change of target alters only the target and the `status`, so the same ringer is next.
- Turns go round in the order of the seats, and pass over only those who have left.
- The hint never says `none` when there's a way home within the target, however long. With `?call=`,
  only ways that begin with that call count, and the hint gives no other.
- A way that the hint gives can be rung, and brings the bells home within the target. Its `length` is
  within the target too. This is checked on every hint, which rings the way through before giving it.
- A row's text has each bell's symbol in order, so no two rows look alike.

These proofs cover the game's rules and the hint's search, and not the routes around them. It's only
tested that a route passes on the call, row or target that was sent, saves the result, and replies with
the answer that it was given.

**Proved of every route and job that saves:**
- A saved game's turns can be rung again without a panic, and its `status` agrees with them.
- Once its rows end in rounds, a game's rows and turns never change, though it can be deleted.
- A save changes one game at most, however many games a member is in.
- A lead is only added by the ringer who is next, or taken back by the captain, one at a time.
- A game's method never changes, and nobody else ever becomes its captain. Only its captain changes its
  target. Only its captain can delete it, or its last ringer if it's finished and its captain has gone.
- Nobody is given a seat by someone else, and only its ringer or the captain empties one. That it takes
  the invitation to join a game is only tested.

The first two start from an empty store, so they don't cover data that was edited by hand. The last
three are also checked on every save.

**Proved of deleting an account:** everyone else who is in a finished game can still see it, with the
same turns.

**Proved of privacy:**
- Someone who is neither a game's captain nor a current ringer gets the same reply about it, its way
  home and its sheets as if it didn't exist. Each entry in their list is of a game that they're in.
- For anyone but the captain, none of those replies depends on the invitation. Nor does a game's entry
  in the list, or the reply to joining it or to an accepted call.
- An invitation finds only the game that has it. Dropping a ringer hides the game from them, and
  gives it the invitation that the route supplies. That this is a new one is only tested.

These trust each route to pass the real caller, cover only the replies that src/privacy.stet lists,
and say nothing of timing. It's only tested that a write's refusal, or the order and pages of the list,
give nothing away, and that an invitation stays out of the log. For a day, a write that's repeated with
the same `idempotency-key` header gets its first reply again, even if its sender has since been dropped.

**Checked as the server runs:** a captain has at most 200 games, and no save for a deleted account
removes a finished game that another ringer is in.

**Only tested:**
- **Input:** reading notation; which names, titles and targets get 400; and that a write to a game, or
  the way home, refuses what it doesn't read.
- **Replies:** points and winners; whose turn is shown; which rows are shown for each lead; the printed
  sheets; the wording of `too_short` and `too_long`; and that the list has all of your games.
- **The hint:** that it only gives up where it may, which lengths it finds, that it goes on finding them,
  that it needs no target to find a way, that its `length` is exact, and how long it takes.
- **Logins:** that one ends after 30 days.
- **Leaving:** that a deleted account ends up out of every game, and that a game with no captain goes
  with its last ringer.
- **Saving:** requests that arrive together, and that an accepted call or target survives a crash or a
  power cut.

The whole server is also compared with a plain model of a small game. Through the built server,
test/run.stet rings a game of the greatest length on 16 bells and changes its target, test/hints.stet
asks for the hardest hints and follows them through a peal, and test/leaving.stet deletes the account of
a ringer who is in 2,000 games.
