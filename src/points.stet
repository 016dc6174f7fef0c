// What a finished game is worth to each player in a match.
import ./evidence { settles_exit }
import ./games { Record, Seat }
import ./results { Judgment, Standing }

pub data Score { name: Text, points: Size }

// Whether this many answers are too few to tell a listener which door leads out.
fn is_in_the_dark(would_know_after: Size?, heard: Size) -> Bool {
  not (would_know_after is some(needed) and needed <= heard)
}

fn earned(contender: Standing, judgment: Judgment) -> Size {
  if contender.outcome != :deduced { return 0 }
  choice = contender.player.choice else panic("a deduction is a choice")

  // The contender knew by then, so this counts only the other players.
  rivals = judgment.standings.count(one => is_in_the_dark(one.would_know_after, choice.heard))
  in_the_dark =
    rivals + Int(is_in_the_dark(judgment.listener_with_no_fact.knew_after, choice.heard))
  1 + Int(results.has_won(contender, judgment.standings)) + in_the_dark
}

// Returns each player's points, in the order of turns.
pub fn scores(judgment: Judgment) -> List<Score> {
  claim result.size == judgment.standings.size
  claim every seat, one in judgment.standings { result[seat].name == one.player.name }

  // A deduction always scores, and nothing else does.
  claim every seat, one in judgment.standings {
    (result[seat].points > 0) == (one.outcome == :deduced)
  }

  // A game's winners score more in it than anybody else.
  claim every seat in 0..result.size, other in 0..result.size {
    if results.has_won(judgment.standings[seat], judgment.standings)
        and not results.has_won(judgment.standings[other], judgment.standings) {
      result[seat].points > result[other].points
    }
  }

  judgment.standings.map(one => Score { name: one.player.name, points: earned(one, judgment) })
}

// A player whose fact and this many answers leave more than one door open, even if they had left.
spec fn was_in_the_dark(record: Record, seat: Int, heard: Int) -> Bool {
  0 <= seat < record.players.size
    and 0 <= heard <= record.answers.size
    and not settles_exit(results.evidence_of(record, seat, heard))
}

// A player's points, from what happened in the game and not from what the code made of it.
spec fn due(record: Record, seat: Seat, has_won: Bool) -> Int {
  choice = record.players[seat].choice else return 0
  knew = settles_exit(results.evidence_of(record, seat, choice.heard))
  if not knew or choice.door != record.secret.exit { return 0 }
  rivals = range_list(0, record.players.size)
    .count(other => other != seat and was_in_the_dark(record, other, choice.heard))
  1 + Int(has_won) + rivals + Int(not settles_exit(record.answers[..choice.heard]))
}

pub proof fn everyone_gets_their_due(record: Record, seat: Seat) {
  require seat < record.players.size
  claim if results.judge(record) returns judgment and scores(judgment) returns scored {
    has_won = results.has_won(judgment.standings[seat], judgment.standings)
    scored[seat].name == record.players[seat].name
      and scored[seat].points == due(record, seat, has_won)
  }

  // The code and the rule agree on each listener, and so on how many are in the dark.
  if results.judge(record) returns judgment
      and record.players[seat].choice is some(choice)
      and judgment.standings[seat].outcome == :deduced {
    heard = choice.heard
    seats = range_list(0, record.players.size)
    prove is_in_the_dark(judgment.listener_with_no_fact.knew_after, heard)
      == not settles_exit(record.answers[..heard])
    prove every other in 0..record.players.size {
      is_in_the_dark(judgment.standings[other].would_know_after, heard)
        == (other != seat and was_in_the_dark(record, other, heard))
    }

    prove judgment.standings.count(one => is_in_the_dark(one.would_know_after, heard))
      == seats.count(other => other != seat and was_in_the_dark(record, other, heard))
  }
}

// Two games go the same way, but for who left and when. Everyone scores the same in both.
pub proof fn leaving_changes_no_points(one: Record, two: Record, seat: Seat) {
  require one.secret == two.secret, one.answers == two.answers
  require seat < one.players.size, one.players.size == two.players.size
  require every at, player in one.players {
    player.fact == two.players[at].fact and player.choice == two.players[at].choice
  }

  claim if results.judge(one) returns first
      and results.judge(two) returns second
      and scores(first) returns these
      and scores(second) returns those {
    these[seat].points == those[seat].points
  }

  if results.judge(one) returns first and results.judge(two) returns second {
    prove every at in 0..one.players.size {
      is_judged_alike(first.standings[at], second.standings[at])
    } by {
      judged_alike(one, two, at)
    }

    prove results.has_won(first.standings[seat], first.standings)
      == results.has_won(second.standings[seat], second.standings)
    everyone_gets_their_due(one, seat)
    everyone_gets_their_due(two, seat)
    if one.players[seat].choice is some(choice) {
      prove every other in 0..one.players.size {
        results.evidence_of(one, other, choice.heard)
          == results.evidence_of(two, other, choice.heard)
      }

      seats = range_list(0, one.players.size)
      prove seats.count(other => other != seat and was_in_the_dark(one, other, choice.heard))
        == seats.count(other => other != seat and was_in_the_dark(two, other, choice.heard))
    }
  }
}

// All that winning goes by is the same.
spec fn is_judged_alike(one: Standing, two: Standing) -> Bool {
  (one.outcome == :deduced) == (two.outcome == :deduced)
    and one.player.choice == two.player.choice
    and if one.outcome == :deduced { one.knowledge.knew_after == two.knowledge.knew_after }
}

proof fn judged_alike(one: Record, two: Record, seat: Seat) {
  require one.secret == two.secret, one.answers == two.answers
  require seat < one.players.size, seat < two.players.size
  require one.players[seat].fact == two.players[seat].fact
  require one.players[seat].choice == two.players[seat].choice
  claim if results.standing(one, seat) returns first
      and results.standing(two, seat) returns second {
    is_judged_alike(first, second)
  }
}
