# Notes

## Open questions about the spec
- How slowly may a player read, and still count as reading (rule 14)? The server only sees reading when
  the player's system reports it, in steps of up to about 360 KB. So after a flood of notices, a player
  who reads under about 6 KB a second can look just like one who has read nothing for a minute, and
  who has to be disconnected. They're treated alike. Keeping them would take a longer wait than a minute,
  or a limit on how fast anybody can join and leave.
- Should a room that empties remember who ran out of time in its last game? The rule on late choices
  holds "whatever they've typed between the games", but a room closes when its last member leaves. So
  one that's opened under the same name has had no previous game, and a first `choose` stands there.

## Rules that must always hold
1. Every answer follows the keepers' fixed cycles, through each level of nesting.
2. My starting fact is true, is different from everyone else's, and doesn't give away the door.
3. I'm said to have known exactly when every arrangement that fits my evidence has the same exit.
4. Nobody sees my fact, my choice or the keepers' secrets until the game is over.
5. Only the player whose turn it is can ask. Everyone hears the answer, and one day passes.
6. My choice is final, and a guess never beats a deduction.
7. A player who goes silent or disconnects can't hold up the game for good.
8. A crowd never costs me my seat: newcomers are turned away before memory runs out, and once I've
   given a name, none gets my place, however slowly I type. Nor do other people's games freeze the
   server as they end.
9. In a match, a game's winners score more in it than anybody else, a guess scores nothing, and my
   total is exactly the sum of my points.
10. Scores give away nothing about a game that isn't over.
11. If nobody leaves a match, everyone asks first equally often.
12. Finishing a match changes nobody's total.
13. A `finish` that's refused changes nothing.
14. While I keep reading, other people's coming and going never costs me my seat.
15. While all of a match's players are present, it can't be finished partway through a round.
16. A listener is in the dark or not on the same terms, whether they stay or leave.

## Other rules that a player would notice
- Evidence is the public rules, a player's own fact and the answers that they heard. What one might
  read into a rival's questions, or into a rival's choosing, doesn't count.
- Inside a nested question, "yesterday" is always the asker's, at any depth. What a keeper "said" is
  what they would have said if asked.
- A lucky guess never wins, so a game can have no winner.
- Of those who deduce the exit on the same day, whoever knew first wins. If that ties too, they share.
- Only a question advances the day. A pass or a timeout just uses up the turn.
- A question that can't be read costs nothing, but the turn's clock keeps running.
- Cycles run backward too, so "yesterday" on day 1 is day 0, and any whole number is a day.
- The others are told when a player chooses, but not what. That player has no more turns.
- After the last turn, those who haven't chosen get one more turn's time to do so.
- A player who left a game wasn't still to choose when its time ran out. One who was is known by name,
  so is asked to choose again even after reconnecting, but only in that room's very next game. A pass or
  a lost turn isn't an answer, and a `choose` that names no door isn't their first.
- Leaving or disconnecting gives up the seat for the rest of that game. A choice that was already
  made still stands and scores, and the ending doesn't show later answers as that player's evidence.
  They count only toward a rival's points.
- Any member can start a game, and nobody can join a room during one. Outside a match, the first
  turn moves to the next member with each game.
- Players are trusted. One person can take several seats and pool their facts, any member can start
  before the others arrive, and nothing limits how fast a client sends.
- Names of players and rooms are 1 to 12 ASCII letters or digits. Case is ignored everywhere.
  A command's word, such as `help` or `quit`, can be a name.
- A refusal begins with `! `. A line over 512 bytes is refused, and at the name prompt it ends the
  connection, as does a minute of silence there.
- A player who sends part of a line and then nothing for a minute is disconnected.
- A player's own `is here` is the reply to their `join`, so they never miss it, however far behind.
- `rooms` lists the first 20 rooms by name that have a free seat, and counts the rest. It leaves out
  a room with a game or a match under way.

### Matches
- Any member may type `match N`, for 1 to 5 rounds, or `match` for 2. The players are the room's
  members, even just one, and their present order is the match's order.
- The first game starts at once. Each later one waits, with no clock, for any member's `start`.
- In each round, every player leads one game, in the match's order. The leader asks first, and the
  others who are present follow in that order, wrapping round.
- A deduction scores 1, plus 1 if it wins the game, shared or not, plus 1 for each listener in the
  dark. Anything else scores 0.
- The listeners are that game's other players, whether or not they've chosen or left, and the listener
  with no fact. One is in the dark whose fact, with every answer given before the choice, leaves more
  than one door open.
- A game's ending gives its points, in its order of turns, and then the totals. Those go highest
  first, with ties in the match's order, and mark whoever is away. `score` shows the caller the
  totals, which count finished games only.
- A player who leaves keeps their total. Between games, whoever has that name may `join` again, and
  has the old place. `start` skips the next leads for good while they belong to players who are away.
- A match ends after its last lead's game, when `start` skips every lead that's left, or at `finish`.
  The highest total wins, away or not, and a tie shares the match. If every total is 0, nobody wins.
  The room is then an ordinary one, with its members in the match's order. A room that empties loses
  its match.
- Between a match's games, any member may type `finish`, with nothing after it, to drop the games
  that haven't begun. Everyone in the room reads who did, the totals and who won.
- Partway through a round, `finish` is refused unless one of the match's players is away just then,
  whoever left earlier. A round is over once each of its leads has been played or skipped.
- With no match, `finish` is told that, even during a game. During a match's game, it's told that a
  game is under way.
- During a match, `match` and an outsider's `join` are told that a match is under way. A player who
  returns during a game is told that a game is. Outside a match, `match` is refused as `start` is.
- N is written in digits, with no sign, and a bad N is refused before anything else is looked at.
  Whoever is in a room already is told that, even if the room that they name has a match.
