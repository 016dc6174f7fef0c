# Ask the Other Doorkeeper

A deduction contest for up to five players, served over TCP to any line-by-line client.

    stet build
    tmp/main --listen 127.0.0.1:9000      # add --turn-time 5m for slower games; the default is 3m
    nc 127.0.0.1 9000                     # each player, in their own terminal

Type a name, then `join attic`, and `start` once everyone is there. Alone, it's practice. `match` plays
several games for points, and `rules` and `help` explain the rest. Nothing is saved, and there are no
passwords or encryption. The server admits 2,048 players for each GB of its memory limit
(`STET_MEMORY`, or else the machine's), if it has the file descriptors, and tells the rest that it's
full. A player who has given a name never loses their place to a newcomer.

The server holds up to 64 KB for a player who's behind in reading, beyond what's already on its way.
When that's full, it drops the `is here` and `has left` notices in it, and nothing else, so others'
coming and going disconnects nobody who's reading. A player who keeps up misses none. A player is
disconnected if they fall 64 KB behind in other output, or read nothing that's waiting for a minute.
Their system reports reading in steps of up to about 360 KB, so with a backlog, under 6 KB a second may
look like nothing.

## The game
Ash, Birch, Cedar, Dogwood and Elm each keep a door, and one door leads out. Each keeper lies (L) or
tells the truth (T) on a different secret cycle, out of LT, TL, LTT, TLT, TTL, TLL, LTL and LLT.

You start with a private fact, such as "On day 3, Cedar lies", and have four turns to ask a question
or `pass`. Everyone hears each answer, and then a day passes.

    ask KEEPER whether STATEMENT

    STATEMENT = KEEPER [or KEEPER ...] leads out
              | KEEPER lies [WHEN]
              | KEEPER says [WHEN] STATEMENT                 up to four deep
    WHEN      = today | yesterday | tomorrow | on day N      today if left out

Every lying speaker flips the answer. The first question below is a shot in the dark. In the second,
Ash's lies cancel out, so everyone learns the truth. The third can be decoded only by someone who
knows what Cedar does on day 3, until a later answer gives that away.

    ask ash whether birch would say cedar said yesterday elm leads out
    ask ash whether ash says birch or elm leads out
    ask a a says c says on day 3 b or e leads out

`choose elm` picks a door, at any time, in secret and for good. The first to choose the exit with
enough evidence to be sure of it wins, and a lucky guess doesn't count. Once everyone has chosen, or
time has run out, the server shows the secrets and when each player knew:

                  ann    bob    (no fact)
    at the start  ABCDE  ABCDE  ABCDE
    after day 1   .BC..  ABCDE  ABCDE
    after day 2   .BC..  .BC.E  ABCDE
    after day 3   ..C..  ..C..  ..C..

A `choose` that just misses one game shouldn't be final in the next. So if you were still to choose when
`Time is up.` ended the room's previous game, and your first `choose` in the new one comes before any
question has been answered, you're asked to type it again. That happens once, costs nothing and doesn't
stop the clock. After any answer, your first `choose` stands at once. A room that empties forgets who
was late.

## Matches
`match N` begins a match of 1 to 5 rounds, or `match` one of 2. In each round, every player leads one
game, and asks first in it. The first game begins at once, and each later one at anybody's `start`.

A deduction scores 1, plus 1 if it wins the game, plus 1 for each listener in the dark: one whose
fact, with every answer before the choice, leaves more than one door open. The listeners are the one
with no fact and the game's other players, who are judged as if they'd stayed if they have left.
Anything else scores 0, and the highest total wins the match.

    Points: bob 1, cy 0, ann 4.
    Totals: ann 9, bob 2, cy 0 (away).

`score` shows the totals. A player who leaves keeps theirs, and can `join` again between games under
the same name, but `start` skips their lead if it comes up while they're away.

Between games, anybody can type `finish` to drop the games that are left, and name the champion on the
totals so far. While all of the match's players are in the room, that has to wait for the end of a
round, so that nobody loses their lead in it.

## What's proved
- **Answers.** Each follows the keepers' cycles through every level of nesting. A game is played on
  the arrangement that was drawn as it started, and that never changes.
- **Facts.** Every starting fact is true, differs from the others, and leaves all five doors possible.
  The dealer picks the keeper, day and doors that it names without looking at the arrangement.
- **Knowing.** A player is said to have known from exactly the answer after which every arrangement
  that fits their evidence has the same exit. The doors shown as open are exactly those that could
  still lead out, and always include the real one.
- **Privacy.** Until a game ends, nothing that a room tells a player depends on a rival's fact, on
  which door a rival chose, or on the arrangement, beyond the player's own fact and each yes or no.
  That covers the opening, moves and their refusals, leaving, timeouts, `log`, `score` and `finish`.
- **Turns.** They go round the table four times. Only the player whose turn it is can ask or pass. A
  question uses one turn and one day, and the room addresses it, with its answer, to every member. A
  pass or a timeout uses just the turn. Choosing or leaving removes that player's turns, and no others.
  A room never refuses a pass or a readable question on a player's own turn, or a first choice that
  isn't late.
- **Late choices.** A room counts as late just those who were still to choose when its last game timed
  out. Such a player's first choice, if no question has been answered, is refused to them alone, and
  changes neither the game nor the clock. They're then no longer late, so their next one stands.
- **Ending.** A game ends exactly when everyone has chosen or left, or the last chance times out. The
  room then addresses that game's ending to every member.
- **Winning.** A choice is final. It counts as a deduction exactly when it's the exit and the evidence
  had already settled that. The winners are the deductions made on the earliest day, and of those,
  the ones who knew first. So a guess never wins, and if anybody deduced the exit, somebody does.
- **The clock.** Each new turn sets a deadline one turn's time ahead, and nothing moves it during that
  turn. No move adds a turn, and each timeout uses one up or ends the game.
- **Points.** Each player gets exactly the points that the rule above gives for the game's facts,
  answers and choices. Given those, it makes no difference who left, or when. A game's winners score
  more in it than anybody else, and only a deduction scores.
- **Totals.** They start at 0, and change only as a game ends, by each player's points in it. The
  champions are exactly those with the highest total, unless that's 0.
- **Leads.** A match has one lead for each player in each round, in its order. `start` takes the next
  whose player is present, who asks first, with the other members following round. So if nobody
  leaves, everyone asks first equally often. While its room has members, a match ends exactly when the
  last lead's game ends, `start` finds no lead to take, or `finish` succeeds.
- **Finishing.** `finish` works only between a match's games. There it succeeds exactly when everyone
  has as many leads left as everyone else, or one of the match's players is away. The match ends on
  the totals that it had, the room addresses that news to every member, and the members keep their
  order. A refused `finish` changes nothing.
- **A match's players.** They're the members that the room had, in that order, and its members keep
  to that order until it's over. Only their names can join, and nobody can join during a game. A player
  is just a name, so whoever signs in with a disconnected player's name can take their place and total.
- **Falling behind.** Nothing that's queued for a player is dropped until over 64 KB would be waiting.
  Queuing a notice never disconnects them, or drops anything but notices. Other output disconnects them
  exactly when over 64 KB of it would be waiting.

The proofs stop where a room addresses a message to a player. Apart from the outbox's limit, they don't
cover sending it. They're about calls that don't panic, and say nothing of how long a reply takes. The
privacy proofs go method by method, in src/privacy.stet, so a new command needs one of its own.

These are **only tested**:
- Reading a typed command, and passing the question in it to the game.
- That the choice or departure which ends a game is recorded as it happened, such as which door the
  last player chose. The proofs of knowing, winning and points take that record as given.
- Putting the proved results into words: that facts, answers, the log, the ending and a match's lines
  show the right names, days, doors and points. That includes the order of the totals, who is marked as
  away, `finish`'s three lines, and what's sent when `start` ends a match.
- That everyone has as many leads left just at a round's end, so that `finish` waits for one.
- Delivering each message to the right connection, the list of rooms, and who is in which room. That
  includes that no two players have one name, and that a room that empties loses its match.
- The timer that notices a deadline, and the limits on lines, silence and a minute without reading.
- That just the `is here` and `has left` lines are queued as notices, and that a player who keeps up
  misses none, however many connections they come from.
- That a player keeps their place on a full server, however slowly they type.
- That others are still served when hundreds of games end at once, when clients fill the server and
  don't read, and when there are 20,000 rooms.
- That arrangements and facts vary from game to game. Nothing proves or measures how evenly they're
  drawn, or that the dealer's random numbers are independent of the arrangement.

Three things are **checked as the server runs**, wherever they aren't proved: that no two keepers share
a cycle, that each member of a room has a seat in its game, and that a player is judged on at most 64
clues.

## The code
| In src/ | What it has |
|-|-|
| keepers, statements | cycles and arrangements, and how a nested question is answered |
| evidence, sieve | what follows from clues, and the fast way to try an arrangement against them |
| facts | the starting facts |
| games, results | turns and choices, and the judging of a finished game |
| points, matches | what a game is worth, and a match's leads and totals |
| commands, grammar | what players type |
| narration, ending, scoreboard | what players read |
| rooms, hall | who hears what, and the state that connections share |
| outboxes | what a player has yet to be sent, and what's dropped if they fall behind |
| privacy | the proofs that a room gives nothing away |
| talk, timer, main | one connection, the turn clock, and the options |

src/scenes/ plays against the whole server on a simulated network, and the scripts in test/ try
the largest games, matches, crowds and floods on the built one. Random games and matches are checked line by
line against a plain model that shares no code with the server: src/referee.tests predicts what each
player is sent without knowing the secrets, and src/judge.tests works out the ending and the points
by brute force.
