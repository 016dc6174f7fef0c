# Notes

## Rules that must always hold
1. Every answer follows the keepers' fixed cycles, through each level of nesting.
2. My starting fact is true, is different from everyone else's, and doesn't give away the door.
3. I'm said to have known exactly when every arrangement that fits my evidence has the same exit.
4. Until a game is over, nobody sees my fact, my choice or the keepers' secrets, and the scores give
   away nothing about it.
5. Only the player whose turn it is can ask. Everyone hears the answer, and one day passes.
6. My choice is final, and a guess never beats a deduction.
7. A player who goes silent or disconnects can't hold up the game for good.
8. Other people never cost me my seat. Newcomers are turned away before memory runs out, and once I've
   given a name, none gets my place, however slowly I type. Their coming and going doesn't disconnect
   me while I keep reading, but a reader too slow to be told from one who has stopped is disconnected.
9. Other people's games don't freeze the server as they end.
10. In a match, a game's winners score more in it than anybody else, and a guess scores nothing. A
    listener is in the dark or not on the same terms, whether they stay or leave.
11. My total is exactly the sum of my points, however the match ends.
12. If nobody leaves a match, everyone asks first equally often. While all of its players are present,
    it can't be finished partway through a round, and a `finish` that's refused changes nothing.

## Other rules that a player would notice
### Games
- Evidence is the public rules, a player's own fact and the answers that they heard. What one might
  read into a rival's questions, or into a rival's choosing, doesn't count.
- Inside a nested question, "yesterday" is always the asker's, at any depth. What a keeper "said" is
  what they would have said if asked.
- Cycles run backward too, so "yesterday" on day 1 is day 0, and any whole number is a day.
- A question that can't be read costs nothing, but the turn's clock keeps running.
- The others are told when a player chooses, but not what.
- Leaving or disconnecting gives up the seat for the rest of that game. A choice that was already
  made still stands and scores, and the ending doesn't show later answers as that player's evidence.
- Outside a match, the first turn moves to the next member with each game.
- A player who left a game isn't late when its time runs out. One who is late is known by name, so is
  asked to choose again even after reconnecting, but only in that room's very next game. A pass or a
  lost turn isn't an answer, and a `choose` that names no door isn't their first.

### Matches
- One player can play a match alone. There's no clock between a match's games.
- The match's order is that of the room's members as it begins. In each game, those who are present
  follow the leader in that order, wrapping round. A player who returns has their old place, and the
  members keep that order after the match.
- A skipped lead is gone for good, and a round is over once each of its leads has been played or
  skipped. A `start` that skips every lead that's left ends the match.
- A shared win earns each winner the point for winning.
- A game's points are listed in its order of turns. The totals count finished games only, and go
  highest first, with ties in the match's order. `score` shows them only to the caller.
- A player who's away can win the match, and a tie shares it. If every total is 0, nobody wins.
- At `finish`, everyone in the room reads who typed it, the totals and who won.

### Commands and connections
- Names of players and rooms are 1 to 12 ASCII letters or digits, even a command's word such as `quit`.
  Case is ignored everywhere.
- A blank line gets no reply, except at the name prompt. A refusal begins with `! `.
- A line over 512 bytes is refused, and at the name prompt it ends the connection, as does a minute of
  silence there. A player who sends part of a line and then nothing for a minute is disconnected.
- A player's own `is here` is the reply to their `join`, so they never miss it, however far behind.
- `rooms` lists the first 20 rooms by name that have a free seat, and counts the rest. It leaves out
  a room with a game or a match under way.
- The N of `match N` is written in digits, with no sign, and `finish` takes nothing after it.
- A bad N is refused before anything else is looked at. Whoever is in a room already is told that at
  `join`, even if the room that they name has a match.
- During a match, `match` and an outsider's `join` are told that a match is under way. With no match,
  `finish` is told that there's none. Otherwise, during a game, all three are told that a game is.
- Players are trusted. One person can take several seats and pool their facts, any member can start
  before the others arrive, and nothing limits how fast a client sends.
