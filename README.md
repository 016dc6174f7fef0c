# Ask the Other Doorkeeper

This is a server for a game of deduction, for one to five players. Five keepers each keep a door, and
one door leads out. The keepers lie on some days, so the players build nested questions to get at the
truth. Everyone hears every answer, and the aim is to learn more from it than the others do. Players
connect over TCP, with any client that sends lines of text.

## Starting a server
Build the server, and tell it where to listen:

    stet build
    tmp/main --listen 127.0.0.1:9000

A turn lasts three minutes. To change that, add an option such as `--turn-time 5m`, of at least `1s`.

## A first game
Each player connects from a terminal of their own, with `nc 127.0.0.1 9000`. They type a name and join
the same room, and then any of them types `start`. Nobody can join a room during a game. You can also
practice alone, as ann does here. She types the lines that are marked with `>`, without the mark.

```text
Welcome to Ask the Other Doorkeeper.
What's your name?
> ann
Hello, ann. Type `rules`, `help`, or `join ROOM` to play.
> join attic
ann is here. In this room: ann. Type `start` to begin.
> start
A new game begins. Order of turns: ann.
Each turn has a limit of 180s. Type `rules` for how to ask.
Only you know: On day 3, Cedar lies.
It's day 1, and your turn: ask, pass or choose. You have 4 turns left.
> ask ash whether ash says birch or elm leads out
Day 1: ann asks Ash whether Ash would say on day 1 that Birch or Elm leads out.
  Ash says YES.
It's day 2, and your turn: ask, pass or choose. You have 3 turns left.
> ask ash whether ash says cedar says on day 3 elm leads out
Day 2: ann asks Ash whether Ash would say on day 2 that Cedar would say on day 3 that Elm leads out.
  Ash says NO.
It's day 3, and your turn: ask, pass or choose. You have 2 turns left.
> choose elm
You choose Elm's door.
The game is over. Elm's door leads out.
The cycles were: Ash TL, Birch LT, Cedar TTL, Dogwood LTT, Elm TLT.
ann's fact: On day 3, Cedar lies.

The doors that each one's evidence left open:
              ann    (no fact)
at the start  ABCDE  ABCDE
after day 1   .B..E  .B..E
after day 2   ....E  .B..E

ann knew after day 2, and chose Elm on day 3: a deduction.
A listener with no fact never had enough evidence.
ann wins! Type `start` to play again.
> quit
Goodbye.
```

The secrets are drawn afresh for each game, so some of your lines will differ. They are the fact after
`Only you know:`, the two `Ash says` lines, and the ending from `The game is over.` to who won, apart
from the table's headings and its first row. The rest will be just as shown.

Asking Ash what Ash would say cancels any lie of Ash's, so ann's first answer is the truth, and anybody
listening learns it too. Her second question also goes through Cedar on day 3. Only she knows that Cedar
lies then, so only she can tell that its `NO` means yes.

## How to play
The keepers are Ash, Birch, Cedar, Dogwood and Elm. Each lies (L) or tells the truth (T) on a different
secret cycle of days, which is one of LT, TL, LTT, TLT, TTL, TLL, LTL and LLT.

You start with a private fact, and have four turns. On each, you can ask a question or `pass`. Everyone
hears the answer, and then a day passes. A pass, or running out of time, uses up the turn but not a day.
A question has this form, and every speaker in it who lies flips the answer:

    ask KEEPER whether STATEMENT

    STATEMENT = KEEPER [or KEEPER ...] leads out
              | KEEPER lies [WHEN]
              | KEEPER says [WHEN] STATEMENT                 up to four deep
    WHEN      = today | yesterday | tomorrow | on day N      today if left out

Initials will do, as in `ask a b says yesterday e leads out`. Type `log` to see your fact and the
answers again, `rules` for the rules, or `help` for every command.

`choose elm` picks a door. You can choose at any time, in secret and for good, and you then have no more
turns. After the last turn, those who haven't chosen get one more turn's time to do so. The game ends
when everyone has chosen or left, or that time is up. The server then shows the secrets, and when each
player knew.

Choosing the exit with enough evidence to be sure of it is a deduction, and the deduction made on the
earliest day wins. If several are made that day, whoever knew first wins, and a tie in that shares the
win. A lucky guess doesn't count, so a game may have no winner.

A `choose` that just misses one game shouldn't be final in the next. So you're late if you were still to
choose when `Time is up.` ended the room's previous game. If your first `choose` in the new one then
comes before any question has been answered, you're asked to type it again. That happens once, costs
nothing and doesn't stop the clock.

## Matches
A match is several games, played for points by those who are in the room as it begins, and nobody else
can join it. Any of them can type `match N` for 1 to 5 rounds, or `match` for 2. In each round, every
player leads one game, and asks first in it. The first game begins at once, and each later one begins
at anybody's `start`. After the last game, the highest total wins, and the room is an ordinary one again.

A deduction scores 1 point, plus 1 if it wins the game, plus 1 for each listener in the dark. Anything
else scores 0. The listeners are the game's other players, even those who have chosen or left, and a
listener with no fact. One is in the dark if their fact, with every answer before your choice, leaves
more than one door open. Each game ends with its points and the totals, and `score` shows the totals.

A player who leaves keeps their total, and can `join` again between games under the same name. But
`start` skips their lead if it comes up while they're away.

Between games, anybody can type `finish` to drop the games that are left, and name the champion on the
totals so far. While all of the match's players are in the room, that has to wait for the end of a
round, so that nobody loses their lead in it.

## What's proved, and what's only tested
These rules are **proved**, for calls that don't panic, as far as the messages that a room addresses to
its members:
- Every answer follows the keepers' cycles through each level of nesting, and a game's secrets never
  change. Every starting fact is true, differs from the others, and leaves all five doors possible.
- A player is said to have known from exactly the answer after which every arrangement that fits their
  evidence has the same exit. The doors shown as open are exactly those that could still lead out.
- Until a game ends, nothing that a room tells you depends on a rival's fact, on which door a rival
  chose, or on the secrets, beyond your own fact and each yes or no.
- Turns, late choices and the end of a game follow the rules above. A choice is final, and each answer
  and ending is addressed to every member. A turn's deadline is set as it begins, and never moves.
- The winners and the points are exactly those that the rules above give for a game's facts, answers and
  choices. Given those, it makes no difference to the points who left, or when. A total changes only by
  a finished game's points, and the champions are those with the highest, unless that's 0.
- Only a match's own players can join it, and if nobody leaves, everyone asks first equally often. While
  they're all present, `finish` works between games exactly when they all have as many leads left.
- Nothing that's queued for a player is dropped until over 64 KB would be waiting, and queuing a notice
  never disconnects them, or drops anything but notices.

These jobs are **only tested**:
- The server reads each command and passes it to the right room, and puts the proved results into words.
- The choice or departure that ends a game is recorded as it happened. The proofs of knowing, winning and
  points take that record as given.
- Everyone has as many leads left just at a round's end, so that `finish` waits for one.
- Each message reaches the right connection, and only the `is here` and `has left` lines count as
  notices. No two players have one name, and the server keeps track of who is in which room.
- The timer notices each deadline, and the limits on lines, silence and a minute without reading hold.
- Players keep their places, and are still served, on a full server, in a flood of notices, and when
  hundreds of games end at once.
- The secrets and facts vary from game to game. Nothing proves or tests how evenly they're drawn, or that
  the dealer's random numbers are independent of the secrets.

Three things are **checked as the server runs**, wherever they aren't proved. No two keepers share a
cycle, each member of a room has a seat in its game, and a player is judged on at most 64 clues.

## Limits
- Nothing is saved, and there are no passwords or encryption. A player is just a name, so whoever signs
  in with a disconnected player's name takes their place in a match, and their total.
- A link that dies without closing can hold its name for a quarter of an hour, and its player can't sign
  in under that name until then.
- Typing `start` just after a player drops costs them that game, and their lead if it was next.
- A room that empties loses its match, and forgets who was late.
- The server admits 2,048 players for each GB of its memory limit, if it has the file descriptors, and
  tells the rest that it's full. That limit is `STET_MEMORY`, or else the machine's. A player with a name
  never loses their place to a newcomer, so silent players with names can keep a server full.
- The server holds up to 64 KB for a player who's behind in reading, beyond what's already on its way.
  When that's full, it drops the `is here` and `has left` notices in it, and nothing else. A player is
  disconnected if they fall 64 KB behind in other output, or read nothing that's waiting for a minute.
- A reader who's too slow to be told from one who has stopped is disconnected too. Their system reports
  reading in steps of up to about 360 KB, so with a backlog, under 6 KB a second may look like nothing.

## The code
| In src/ | What it has |
|-|-|
| keepers, statements | cycles and arrangements, and how a nested question is answered |
| evidence, sieve | what follows from clues, and the fast way to try an arrangement against them |
| facts | the starting facts |
| games, results | turns and choices, and the judging of a finished game |
| points, matches | what a game is worth, and a match's leads and totals |
| commands, grammar | what players type |
| narration, ending, scoreboard | what players read |
| rooms, hall | who hears what, and the state that connections share |
| outboxes | what a player has yet to be sent, and what's dropped if they fall behind |
| privacy | the proofs that a room gives nothing away, where each new command needs one of its own |
| talk, timer, main | one connection, the turn clock, and the options |
| scenes/ | tests of the whole server on a simulated network, with a file for each subject |
| referee, judge | a plain model of a room and of a game's ending, which shares no code with the server |
| samples, fixed_deal | the games that several tests share |

`stet prove` proves the claims, and `stet test --scripts` runs the tests. src/scenes/random_play.tests
checks random games and matches against the referee and the judge, line by line. The scripts in test/
try the largest games, matches, crowds and floods on the built server.
