# Notes

## Open questions about the spec
- **Who wins?** The spec doesn't say. Here it's whoever first chooses the exit with enough evidence
  to know it. A lucky guess never wins, so a game can have no winner.
- **Whose "yesterday" is it inside a nested question?** Here it's always the asker's, at any depth,
  as in English reported speech. What a keeper "said" is what they would have said if asked.
- **What counts as evidence?** Here it's the public rules, a player's own fact and the answers that
  they heard. What one might read into a rival's questions, or into a rival's choosing, doesn't count.

## Rules that must always hold
1. Every answer follows the keepers' fixed cycles, through each level of nesting.
2. My starting fact is true, is different from everyone else's, and doesn't give away the door.
3. I'm said to have known exactly when every arrangement that fits my evidence has the same exit.
4. Nobody sees my fact, my choice or the keepers' secrets until the game is over.
5. Only the player whose turn it is can ask. Everyone hears the answer, and one day passes.
6. My choice is final, and a guess never beats a deduction.
7. A player who goes silent or disconnects can't hold up the game for good.
