# Reviews

## 2027-01-09, at 2e2ff8f (after `finish`)
**No bug found.**

### What was tried, on the built server
- 600 random matches (2,655 games) of 1 to 5 players, with leaving, returning, skipped leads and
  `finish`, against a separate brute-force model. It agreed on every answer, fact, open door, day of
  knowing, point, total and champion.
- Odd names, punctuation, four and five levels of nesting, bad round counts, CR LF, lines of 510 to
  100,000 bytes, and the farthest days. A day that doesn't fit in 64 bits is refused, at no cost.
- Two `finish`es racing a `start`, a `leave` and a return, 300 times. No match ended twice.
- A game in which nobody speaks, turn times from 1s to centuries, half a line, a client that stops
  reading or half closes, and a shutdown during a match.
- A full server at 16 MB to 1 GB whose clients send and never read, newcomers to a full server from
  240 addresses, and 1,000 clients flooding one room. The player being watched kept their seat.

### For the owner to decide
README.md or NOTES.md allows each of these, but a player could be hurt by it. All were seen.

1. **`finish` is refused partway through a round, though the ticket allows it between any two games.**
   ann and bob play one game of `match 2`, and `finish` gets `! Not everyone has led a game in this
   round yet.` This is the open question in NOTES.md.
2. **That refusal doesn't protect the player who's behind.** With the totals at ann 2, bob 0 after
   that game, ann types `leave`, `join` and `finish`. Both read `ann wins the match!`, and bob has
   never led. So it stops only the players who don't know the trick. Decide 1 and 2 together.
3. **A stranger can take a disconnected player's place.** bob is ahead, and his connection drops.
   Somebody else signs in as `bob`, joins, has his total, and can `finish` the match. While they
   hold the name, the real bob reads `That name is taken.`
4. **A moment's disconnection can cost a lead and a whole game.** bob drops just before his lead, and
   ann types `start`. His lead is gone, he can't join her game, and she scores in it alone: 2 to 0
   became 4 to 0.
5. **Anybody can disconnect a player who's waiting in an open room.** cy sends `join lobby` and `leave`
   as fast as he can. vic, who's in that room and reads a steady 1 MB a second, gets `You fell too far
   behind.` in half a second.
6. **One client can keep the server full.** A connection that has given a name may stay silent for
   good. With `STET_MEMORY=32M`, 64 such connections from one local address still had newcomers turned
   away after 70 seconds.

### What's called proved
In a scratch copy, two slips left all 193 claims proved, though the tests caught each:
- The choice that ends a game is recorded as Ash, whichever door was named. The claims on a room's
  `play` and `leave` say what was recorded only if the game goes on.
- The facts are drawn with the exit as their seed, so that their keeper and day could give it away.

README.md now names both gaps. It also no longer says that nobody else can join a match (see 3).

## 2027-01-09, at 5d4b611 (a second look, where the first didn't)
**One bug found.**

### Bug: on a full server, a newcomer takes the seat of a player who's typing slowly
**Input.** Run the server with `STET_MEMORY=32M`, which admits 64 players.
1. ann and bob sign in and `join x`, and ann types `match 1`. It's her turn, with 3 minutes to go.
2. 62 others sign in, so the server is full.
3. ann sends `ask ash `, with no newline. 35 seconds later she sends `whether `.
4. 30 seconds after that, a newcomer connects.

**The right answer.** The newcomer reads `The server is full. Try again later.`, and ann can finish her
question. Rule 8 in NOTES.md is "A crowd never costs me my seat", and README.md says that it's those
beyond the limit who are turned away. NOTES.md drops a player partway through a line only after a minute
of silence, and ann was never silent for more than 35 seconds.

**What it did.** The newcomer was welcomed. *ann* read `The server is full. Try again later.` and was
disconnected. bob read `ann has left.`, and the game went on without her.

It takes a client that sends a line in pieces, such as one that sends each key as it's typed, and a line
that takes over a minute. Typing one character every 2 seconds lost the seat after 60.5 seconds. It also
happens when the server is full for lack of file descriptors (256 of them, and 160 players). With a free
place, or with no newcomer, the same question is answered.

### What else was tried, on the built server
- 14,500 players, as 2,900 of the largest games, all ending at once by choosing, disconnecting or timing
  out, and as 14,500 solo games. A bystander's longest wait was 2.1 seconds. A shutdown during the 2,900
  told every player.
- How evenly the secrets are drawn, over 200,000 solo games: the exits, all 33,600 arrangements, facts
  against the exit, and each exit against the next. Chi-squared tests found no bias.
- 60,000 connections that each began a match and then closed or reset, at 16 MB. Memory didn't grow, and
  no room was left behind.
- Starting, choosing and leaving among four room-mates who don't read, with their outboxes nearly full.
  Asking while 3,000 clients flood `rooms` or solo games, which took under a second.
- Names that look like HTTP, TLS or telnet's negotiation, 36 odd wordings of a question, and odd options.

### For the owner to decide
These follow on from the six above. README.md or NOTES.md allows each, and all were seen.

7. **A player whose link goes dead can be locked out for a quarter of an hour.** bob's connection stops
   answering between a match's games, without closing, as when his Wi-Fi drops. Signing in again gets
   `That name is taken.`, and only that name can rejoin the match. It lasted 3 minutes in a quiet room.
   When ann typed `start`, it lasted nearly 16, while bob's turns timed out.
8. **A late choice lands in the next game, and is final there.** ann has chosen, and bob's time runs out.
   ann types `start` at once, just before his `choose elm` arrives. He has now chosen Elm on day 1 of the
   new game, so he has no turns in it and can't score, though it was his lead.
9. **Leaving takes a point from a rival.** ann asks a question that only she can decode, and chooses the
   exit. She scores 4 if bob stays, but 3 if he leaves before the answer. He can rejoin before the next
   game, so it costs him nothing in a game that he has given up on.
10. **One shared outage loses a whole match.** ann and bob both disconnect between games, as they would
    behind one router. ann is back within a second, and `score` gets `! No match is under way.`
