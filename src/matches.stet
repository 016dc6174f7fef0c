// A match: who leads each of its games, and the totals so far. It never sees a game, only the
// points of those that have finished.
import ./points { Score }

pub const default_rounds = 2
pub type Rounds = Int where 1 <= it <= 5

pub data Lead { round: Int, leader: Text }

pub type Match {
  pub readonly rounds: Rounds,
  pub readonly totals: List<Score>,  // in the match's order
  pub readonly leads: List<Lead>,    // those whose games have yet to begin
}

pub fn Match.new(players: [Text], rounds: Rounds) -> Match {
  claim result.rounds == rounds and result.players() == players
  claim every total in result.totals { total.points == 0 }

  // In each round, every player leads one game, in the match's order.
  claim result.leads.size == rounds * players.size
  claim every done in 0..rounds, place in 0..players.size {
    lead = result.leads[done * players.size + place]
    lead.round == done + 1 and lead.leader == players[place]
  }

  // So everyone leads equally often.
  claim every name: Text {
    result.leads.count(lead => lead.leader == name) == rounds * players.count(one => one == name)
  }

  var leads = List<Lead>()
  for done in 0..rounds {
    leads.append(players.map(leader => Lead { round: done + 1, leader }))
  }

  Match { rounds, totals: players.map(name => Score { name, points: 0 }), leads }
}

pub fn Match.players(self) -> List<Text> { @totals.map(total => total.name) }

// Whether just this lead has gone since `before`, along with any earlier ones of absent players.
pub spec fn Match.took_lead(self, before: Match, present: [Text], taken: Lead?) -> Bool {
  gone = before.leads.size - @leads.size
  @rounds == before.rounds
    and @totals == before.totals
    and gone >= 0
    and @leads == before.leads[gone..]
    and if taken is some(lead) {
      gone >= 1
        and lead == before.leads[gone - 1]
        and present.has(lead.leader)
        and every at in 0..gone - 1 { not present.has(before.leads[at].leader) }
    } else {
      every skipped in before.leads { not present.has(skipped.leader) } and @leads.is_empty()
    }
}

// Uses up the next lead whose player is present, and skips those before it for good. Returns none
// if that skips them all.
pub fn Match.take_lead(edit self, present: [Text]) -> Lead? {
  claim @took_lead(old self, present, result)

  // If nobody is away, no lead is skipped.
  claim if (old @leads).first() is some(next) and present.has(next.leader) {
    result == next and @leads == (old @leads)[1..]
  }

  at = @leads.find_where(lead => present.has(lead.leader)) else {
    @leads.clear()
    return none
  }

  @leads.remove_range(0, at)
  @leads.remove(0)
}

// `present` is in the match's order.
pub fn Lead.order_of_turns(self, present: [Text]) -> List<Text> {
  // The leader asks first, and the others follow in order, wrapping round.
  claim result.first() == @leader and result.size == present.size
  claim present.find(@leader) is some(start) and every seat, name in result {
    name
      == present[
        if start + seat < present.size { start + seat } else { start + seat - present.size }
      ]
  }

  at = present.find(@leader) else panic("the leader is present")
  present[at..] + present[..at]
}

// Returns the match with a finished game's points added.
pub fn Match.plus(self, scores: [Score]) -> Match {
  claim result.rounds == @rounds and result.leads == @leads and result.players() == @players()

  // Each total grows by just that player's points.
  claim every place, total in @totals {
    own = scores.filter(one => one.name == total.name)
    result.totals[place].points == total.points + own.sum(one => one.points)
  }

  totals = @totals.map(total => Score {
    name: total.name,
    points: total.points + scores.sum(one => if one.name == total.name { one.points } else { 0 }),
  })

  Match { ..self, totals }
}

// Everyone began with as many leads, so this is whether they've all had, or missed, as many.
pub spec fn Match.has_even_leads(self) -> Bool {
  every one in @players(), other in @players() {
    @leads.count(lead => lead.leader == one) == @leads.count(lead => lead.leader == other)
  }
}

// While all of its players are present, a match can only stop between rounds.
pub fn Match.can_be_cut_short(self, present: [Text]) -> Bool {
  claim result == (@has_even_leads() or any player in @players() { not present.has(player) })

  if @players().any(player => not present.has(player)) { return true }
  leads_left = @players().map(player => @leads.count(lead => lead.leader == player))
  leads_left.all(count => count == leads_left[0])
}

// Returns the totals, highest first, with ties in the match's order.
pub fn Match.ranking(self) -> List<Score> { @totals.sorted_by(total => -total.points) }

// Returns whoever has the highest total, unless that's 0.
pub fn Match.champions(self) -> List<Score> {
  claim result == @totals.filter(total => {
    total.points > 0 and every rival in @totals { rival.points <= total.points }
  })

  // If anybody has scored, somebody wins.
  claim result.is_empty() == every total in @totals { total.points == 0 }

  highest = @totals.map(total => total.points).max()
  @totals.filter(total => total.points > 0 and total.points == highest)
}
