// What a finished game is worth to each player in a match.
import ./results { Judgment, Knowledge, Standing }

pub data Score { name: Text, points: Size }

// Whether somebody heard this many answers, and still couldn't tell which door leads out.
fn is_in_the_dark(listener: Knowledge, heard: Size) -> Bool {
  listener.open_doors.get(heard) is some(doors) and doors.size > 1
}

fn earned(contender: Standing, judgment: Judgment) -> Size {
  if contender.outcome != :deduced { return 0 }
  choice = contender.player.choice else panic("a deduction is a choice")

  // The contender knew by then, so this counts only the other players.
  rivals = judgment.standings.count(one => is_in_the_dark(one.knowledge, choice.heard))
  in_the_dark = rivals + Int(is_in_the_dark(judgment.eavesdropper, choice.heard))
  1 + Int(results.has_won(contender, judgment.standings)) + in_the_dark
}

// Returns each player's points, in the order of turns.
pub fn scores(judgment: Judgment) -> List<Score> {
  judgment.standings.map(one => Score { name: one.player.name, points: earned(one, judgment) })
}
