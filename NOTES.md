# Notes

## Open questions about the spec
- **Who wins?** The spec doesn't say. Here it's whoever first chooses the exit with enough evidence
  to know it. A lucky guess never wins, so a game can have no winner.
- **Whose "yesterday" is it inside a nested question?** Here it's always the asker's, at any depth,
  as in English reported speech. What a keeper "said" is what they would have said if asked.
- **What counts as evidence?** Here it's the public rules, a player's own fact and the answers that
  they heard. What one might read into a rival's questions, or into a rival's choosing, doesn't count.
- **Should a half-sent line cost a seat?** Here a minute of silence partway through a line does. A
  line-by-line client never meets that, but one that sends each key would, well within a turn's
  time. The alternative is to wait for as long as the connection is alive.
- **Are players strangers?** Here they're trusted. One person can take several seats and pool their
  facts, any member can start a game before the others arrive, and nothing limits how fast a client
  sends. The alternative is private rooms, a vote to start, and limits for each address.

## Rules that must always hold
1. Every answer follows the keepers' fixed cycles, through each level of nesting.
2. My starting fact is true, is different from everyone else's, and doesn't give away the door.
3. I'm said to have known exactly when every arrangement that fits my evidence has the same exit.
4. Nobody sees my fact, my choice or the keepers' secrets until the game is over.
5. Only the player whose turn it is can ask. Everyone hears the answer, and one day passes.
6. My choice is final, and a guess never beats a deduction.
7. A player who goes silent or disconnects can't hold up the game for good.
8. A crowd never costs me my seat: newcomers are turned away before memory runs out. Nor do other
   people's games freeze the server as they end.

## Other rules that a player would notice
- Of those who deduce the exit on the same day, whoever knew first wins. If that ties too, they share.
- Only a question advances the day. A pass or a timeout just uses up the turn.
- A question that can't be read costs nothing, but the turn's clock keeps running.
- Cycles run backward too, so "yesterday" on day 1 is day 0, and any whole number is a day.
- The others are told when a player chooses, but not what. That player has no more turns.
- After the last turn, those who haven't chosen get one more turn's time to do so.
- Leaving or disconnecting gives up the seat for good. A choice that was already made still stands,
  and later answers aren't counted as that player's evidence.
- Any member can start a game, and nobody can join a room during one. The first turn moves to the
  next member with each game.
- Names of players and rooms are 1 to 12 ASCII letters or digits. Case is ignored everywhere.
- A refusal begins with `! `. A line over 512 bytes is refused, and at the name prompt it ends the
  connection, as does a minute of silence there.
- A player who falls 64 KB behind in reading is disconnected. So is one who sends part of a line and
  then nothing for a minute.
- `rooms` lists the first 20 rooms by name that have a free seat, and counts the rest.
