// The wording of a finished game: its secrets, when each player knew, and who won.
import unicode
import ./games { Record }
import ./keepers { Arrangement, Keeper }
import ./narration
import ./results { Judgment, Knowledge, Standing }

// `match_news` is what the scoreboard says of the game, if it was part of a match.
pub fn text(record: Record, judgment: Judgment, match_news: Text?) -> Text {
  review(record, judgment)
    + if match_news is some(news) { "\n{news}" } else { " Type `start` to play again." }
}

fn review(record: Record, judgment: Judgment) -> Text {
  Judgment { standings, listener_with_no_fact } = judgment
  var lines: List<Text> = [
    "The game is over. {record.secret.exit.title}'s door leads out.",
    "The cycles were: {cycles(record.secret)}.",
  ]
  for player in record.players {
    lines.push("{player.name}'s fact: {narration.fact(player.fact)}")
  }

  lines.push("\nThe doors that each one's evidence left open:")
  lines.push(timeline(standings, listener_with_no_fact))
  for standing in standings { lines.push(verdict(standing)) }
  lines.push("A listener with no fact {when_known(listener_with_no_fact)}.")
  lines.push(winners(standings))
  lines.join("\n")
}

fn cycles(secret: Arrangement) -> Text {
  Keeper.all.map(keeper => "{keeper.title} {secret.cycle(keeper).pattern}").join(", ")
}

// A column for each player, and a row for each day.
fn timeline(standings: [Standing], listener_with_no_fact: Knowledge) -> Text {
  var heading: List<Text> = [""]
  for standing in standings { heading.push(standing.player.name) }
  heading.push("(no fact)")

  var rows: List<List<Text>> = [heading]
  for heard in 0..listener_with_no_fact.open_doors.size {
    var row: List<Text> = [if heard == 0 { "at the start" } else { "after day {heard}" }]
    for standing in standings { row.push(cell(standing.knowledge, heard)) }
    row.push(cell(listener_with_no_fact, heard))
    rows.push(row)
  }

  unicode.format_table(rows, [])
}

fn cell(knowledge: Knowledge, heard: Size) -> Text {
  doors = knowledge.open_doors.get(heard) else return "gone"
  Keeper.all.map(door => if doors.has(door) { door.initial } else { "." }).join("")
}

fn when_known(knowledge: Knowledge) -> Text {
  needed = knowledge.knew_after else return "never had enough evidence"
  "knew after day {needed}"
}

fn verdict(standing: Standing) -> Text {
  known = "{standing.player.name} {when_known(standing.knowledge)}"
  choice = standing.player.choice else return "{known}, and didn't choose."
  judgment = match standing.outcome {
    :deduced => "a deduction"
    :guessed => "a lucky guess"
    :wrong => "the wrong door"
    :undecided => panic("the player chose")
  }

  "{known}, and chose {choice.door.title} on day {choice.heard + 1}: {judgment}."
}

fn winners(standings: [Standing]) -> Text {
  names = results.winners(standings).map(one => one.player.name)
  match names {
    [] => "Nobody deduced the exit, so nobody wins."
    [name] => "{name} wins!"
    else => "{narration.listed(names)} share the win!"
  }
}
