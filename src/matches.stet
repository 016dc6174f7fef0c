// A match: who leads each of its games, and the totals so far. It never sees a game, only the
// points of those that have finished.
import ./points { Score }

pub const default_rounds = 2
pub type Rounds = Int where 1 <= it <= 5

pub data Lead { round: Int, leader: Text }

pub type Match {
  pub readonly rounds: Rounds,
  pub readonly totals: List<Score>,  // in the match's order
  pub readonly leads: List<Lead>,    // those whose games have yet to begin
}

pub fn Match.new(players: [Text], rounds: Rounds) -> Match {
  var leads = List<Lead>()
  for done in 0..rounds {
    leads.append(players.map(leader => Lead { round: done + 1, leader }))
  }

  Match { rounds, totals: players.map(name => Score { name, points: 0 }), leads }
}

pub fn Match.players(self) -> List<Text> { @totals.map(total => total.name) }

// Uses up the next lead whose player is present, and skips those before it for good. Returns none
// if that skips them all.
pub fn Match.take_lead(edit self, present: [Text]) -> Lead? {
  at = @leads.find_where(lead => present.has(lead.leader)) else {
    @leads.clear()
    return none
  }

  @leads.remove_range(0, at)
  @leads.remove(0)
}

// `present` is in the match's order.
pub fn Lead.order_of_turns(self, present: [Text]) -> List<Text> {
  at = present.find(@leader) else panic("the leader is present")
  present[at..] + present[..at]
}

// Returns the match with a finished game's points added.
pub fn Match.plus(self, scores: [Score]) -> Match {
  totals = @totals.map(total => Score {
    name: total.name,
    points: total.points + scores.sum(one => if one.name == total.name { one.points } else { 0 }),
  })

  Match { ..self, totals }
}

// Returns the totals, highest first, with ties in the match's order.
pub fn Match.ranking(self) -> List<Score> { @totals.sorted_by(total => -total.points) }

// Returns whoever has the highest total, unless that's 0.
pub fn Match.champions(self) -> List<Score> {
  highest = @totals.map(total => total.points).max()
  @totals.filter(total => total.points > 0 and total.points == highest)
}
