# Reviews

## 2027-01-09, at 2e2ff8f (after `finish`)
**No bug found.**

### What was tried, on the built server
- 600 random matches (2,655 games) of 1 to 5 players, with leaving, returning, skipped leads and
  `finish`, against a separate brute-force model. It agreed on every answer, fact, open door, day of
  knowing, point, total and champion.
- Odd names, punctuation, four and five levels of nesting, bad round counts, CR LF, lines of 510 to
  100,000 bytes, and the farthest days. A day that doesn't fit in 64 bits is refused, at no cost.
- Two `finish`es racing a `start`, a `leave` and a return, 300 times. No match ended twice.
- A game in which nobody speaks, turn times from 1s to centuries, half a line, a client that stops
  reading or half closes, and a shutdown during a match.
- A full server at 16 MB to 1 GB whose clients send and never read, newcomers to a full server from
  240 addresses, and 1,000 clients flooding one room. The player being watched kept their seat.

### For the owner to decide
README.md or NOTES.md allows each of these, but a player could be hurt by it. All were seen.

1. **`finish` is refused partway through a round, though the ticket allows it between any two games.**
   ann and bob play one game of `match 2`, and `finish` gets `! Not everyone has led a game in this
   round yet.` This is the open question in NOTES.md.
2. **That refusal doesn't protect the player who's behind.** With the totals at ann 2, bob 0 after
   that game, ann types `leave`, `join` and `finish`. Both read `ann wins the match!`, and bob has
   never led. So it stops only the players who don't know the trick. Decide 1 and 2 together.
3. **A stranger can take a disconnected player's place.** bob is ahead, and his connection drops.
   Somebody else signs in as `bob`, joins, has his total, and can `finish` the match. While they
   hold the name, the real bob reads `That name is taken.`
4. **A moment's disconnection can cost a lead and a whole game.** bob drops just before his lead, and
   ann types `start`. His lead is gone, he can't join her game, and she scores in it alone: 2 to 0
   became 4 to 0.
5. **Anybody can disconnect a player who's waiting in an open room.** cy sends `join lobby` and `leave`
   as fast as he can. vic, who's in that room and reads a steady 1 MB a second, gets `You fell too far
   behind.` in half a second.
6. **One client can keep the server full.** A connection that has given a name may stay silent for
   good. With `STET_MEMORY=32M`, 64 such connections from one local address still had newcomers turned
   away after 70 seconds.

### What's called proved
In a scratch copy, two slips left all 193 claims proved, though the tests caught each:
- The choice that ends a game is recorded as Ash, whichever door was named. The claims on a room's
  `play` and `leave` say what was recorded only if the game goes on.
- The facts are drawn with the exit as their seed, so that their keeper and day could give it away.

README.md now names both gaps. It also no longer says that nobody else can join a match (see 3).
