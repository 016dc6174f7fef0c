# Ask the Other Doorkeeper

A deduction contest for up to five players, served over TCP to any line-by-line client.

    stet build
    tmp/main --listen 127.0.0.1:9000      # add --turn-time 5m for slower games; the default is 3m
    nc 127.0.0.1 9000                     # each player, in their own terminal

Type a name, then `join attic`, and `start` once everyone is there. Alone, it's practice. `rules` and
`help` explain the rest. Nothing is saved, and there are no passwords or encryption.

## The game
Ash, Birch, Cedar, Dogwood and Elm each keep a door, and one door leads out. Each keeper lies (L) or
tells the truth (T) on a different secret cycle, out of LT, TL, LTT, TLT, TTL, TLL, LTL and LLT.

You start with a private fact, such as "On day 3, Cedar lies", and have four turns to ask a question
or `pass`. Everyone hears each answer, and then a day passes.

    ask KEEPER whether STATEMENT

    STATEMENT = KEEPER [or KEEPER ...] leads out
              | KEEPER lies [WHEN]
              | KEEPER says [WHEN] STATEMENT                 up to four deep
    WHEN      = today | yesterday | tomorrow | on day N      today if left out

Every lying speaker flips the answer. The first question below is a shot in the dark. In the second,
Ash's lies cancel out, so everyone learns the truth. The third can be decoded only by someone who
knows what Cedar does on day 3, until a later answer gives that away.

    ask ash whether birch would say cedar said yesterday elm leads out
    ask ash whether ash says birch or elm leads out
    ask a a says c says on day 3 b or e leads out

`choose elm` picks a door, at any time, in secret and for good. The first to choose the exit with
enough evidence to be sure of it wins, and a lucky guess doesn't count. Once everyone has chosen, or
time has run out, the server shows the secrets and when each player knew:

                  ann    bob    (no fact)
    at the start  ABCDE  ABCDE  ABCDE
    after day 1   .BC..  ABCDE  ABCDE
    after day 2   .BC..  .BC.E  ABCDE
    after day 3   ..C..  ..C..  ..C..

## What's proved
- Each answer follows the keepers' cycles through every level of nesting, and the secret arrangement
  never changes during a game.
- Every starting fact is true, differs from the others, and leaves all five doors possible.
- A player is said to have known from exactly the answer after which every arrangement that fits
  their evidence has the same exit. The real exit is never shown as ruled out.
- Only the player whose turn it is can ask, and a question uses one turn and one day.
- A choice is final. It counts as a deduction exactly when it's the exit and the evidence had already
  settled that. Only a deduction can win.
- No move adds a turn, and each timeout uses one up or ends the game.

These are about the game's core. Reading a typed question, and wording the facts, answers and ending,
are **only tested**. So are picking the winner among those who deduced, keeping facts and choices
private, delivering messages, rooms, and the clock that causes timeouts. That no two keepers share a
cycle is checked at run time wherever it isn't proved.

## The code
| In src/ | What it has |
|-|-|
| keepers, statements | cycles and arrangements, and how a nested question is answered |
| evidence, facts | what follows from clues, and the starting facts |
| games, results | turns and choices, and the judging of a finished game |
| commands, grammar | what players type |
| narration, ending | what players read |
| rooms, hall | who hears what, and the state that connections share |
| talk, timer, main | one connection, the turn clock, and the options |

src/main.tests plays against the whole server on a simulated network, and test/run.stet plays the
largest games on the built one.
