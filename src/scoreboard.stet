// The wording of a match: its rounds, points and totals, and who won it.
import ./matches { Lead, Match }
import ./narration
import ./points { Score }

pub fn opening(contest: Match) -> Text {
  "A match of {contest.rounds.with_noun("round", "rounds")} begins: {contest.players().join(", ")}."
}

pub fn heading(contest: Match, lead: Lead) -> Text {
  "Round {lead.round} of {contest.rounds}, led by {lead.leader}."
}

fn game_points(scores: [Score]) -> Text {
  "Points: {scores.map(score => "{score.name} {score.points}").join(", ")}."
}

pub fn totals(contest: Match, present: [Text]) -> Text {
  entries = contest.ranking().map(total => {
    "{total.name} {total.points}{if present.has(total.name) { "" } else { " (away)" }}"
  })

  "Totals: {entries.join(", ")}."
}

// `contest` has these points in it already.
pub fn after_game(scores: [Score], contest: Match, present: [Text]) -> Text {
  "{game_points(scores)}\n{totals(contest, present)}\nType `start` for the next game."
}

pub fn after_last_game(scores: [Score], contest: Match, present: [Text]) -> Text {
  "{game_points(scores)}\n{final_result(contest, present)}"
}

pub fn early_finish(name: Str, contest: Match, present: [Text]) -> Text {
  "{name} finishes the match.\n{final_result(contest, present)}"
}

pub fn final_result(contest: Match, present: [Text]) -> Text {
  "{totals(contest, present)}\n{champions(contest)}"
}

fn champions(contest: Match) -> Text {
  names = contest.champions().map(total => total.name)
  match names {
    [] => "Nobody wins the match."
    [name] => "{name} wins the match!"
    else => "{narration.listed(names)} share the match!"
  }
}
