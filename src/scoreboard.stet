// The wording of a match: its rounds, points and totals, and who won it.
import ./matches { Lead, Match }
import ./narration
import ./points { Score }

pub fn opening(contest: Match) -> Text {
  "A match of {contest.rounds.with_noun("round", "rounds")} begins: {contest.players().join(", ")}."
}

pub fn heading(contest: Match, lead: Lead) -> Text {
  "Round {lead.round} of {contest.rounds}, led by {lead.leader}."
}

pub fn game_points(scores: [Score]) -> Text {
  "Points: {scores.map(score => "{score.name} {score.points}").join(", ")}."
}

pub fn totals(contest: Match, present: [Text]) -> Text {
  entries = contest.ranking().map(total => {
    "{total.name} {total.points}{if present.has(total.name) { "" } else { " (away)" }}"
  })

  "Totals: {entries.join(", ")}."
}

// The totals, and then how to go on, or who won if no lead is left.
pub fn summary(contest: Match, present: [Text]) -> Text {
  next = if contest.leads.is_empty() {
    champions(contest)
  } else {
    "Type `start` for the next game."
  }

  "{totals(contest, present)}\n{next}"
}

// `contest` has been cut short already.
pub fn early_finish(name: Str, contest: Match, present: [Text]) -> Text {
  "{name} finishes the match.\n{summary(contest, present)}"
}

fn champions(contest: Match) -> Text {
  names = contest.champions().map(total => total.name)
  match names {
    [] => "Nobody wins the match."
    [name] => "{name} wins the match!"
    else => "{narration.listed(names)} share the match!"
  }
}
