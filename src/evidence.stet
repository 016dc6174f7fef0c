// What follows from a list of clues, by trying every arrangement.
import ./keepers { Arrangement, Keeper }
import ./sieve { Sieve, max_clues }
import ./statements { Statement, is_so }

// A starting fact, or a question with its answer.
pub data Clue { statement: Statement, is_true: Bool }

pub spec fn fits(arrangement: Arrangement, clues: [Clue]) -> Bool {
  every clue in clues {
    is_so(arrangement, clue.statement.speakers, clue.statement.topic) == clue.is_true
  }
}

pub spec fn could_lead_out(door: Keeper, clues: [Clue]) -> Bool {
  any arrangement: Arrangement { arrangement.exit == door and fits(arrangement, clues) }
}

// To know, in the spec's words: every arrangement that fits the evidence has the same exit.
pub spec fn settles_exit(clues: [Clue]) -> Bool {
  every a: Arrangement, b: Arrangement {
    if fits(a, clues) and fits(b, clues) { a.exit == b.exit }
  }
}

// Returns how many clues can be heard with the door still a possible exit.
fn clues_survived(door: Keeper, sieve: Sieve) -> Size {
  claim every count in 0..=sieve.clues.size {
    (count <= result) == could_lead_out(door, sieve.clues[..count])
  }

  var most: Size = 0
  spec var best = Arrangement { cycles: [:lt, :tl, :ltt, :tlt, :ttl], exit: door }
  for at, cycles in keepers.catalog.entries {
    // `best` fits that many clues, and nothing that has been tried fits more.
    invariant best.exit == door and most <= sieve.clues_fitted(best)
    invariant every tried: Arrangement {
      if tried.exit == door and keepers.catalog.entries[..at].has(tried.cycles) {
        sieve.clues_fitted(tried) <= most
      }
    }

    arrangement = Arrangement { cycles, exit: door }
    fitted = sieve.clues_fitted(arrangement)
    if fitted > most {
      most = fitted
      spec best = arrangement
    }
  }

  prove every arrangement: Arrangement { keepers.catalog.entries.has(arrangement.cycles) }
  most
}

// Returns the doors that could still lead out after no clues, after one, and so on.
pub fn possible_exits(clues: [Clue]) -> List<List<Keeper>> {
  require clues.size <= max_clues
  claim result.size == clues.size + 1
  claim every count in 0..=clues.size, door: Keeper {
    result[count].has(door) == could_lead_out(door, clues[..count])
  }

  claim every count in 0..=clues.size { (result[count].size <= 1) == settles_exit(clues[..count]) }

  sieve = Sieve(clues)
  survived = Keeper.all.map(door => clues_survived(door, sieve))
  List.filled_by(clues.size + 1, count => Keeper.all.filter(door => count <= survived[Int(door)]))
}
