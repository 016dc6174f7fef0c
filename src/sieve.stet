// Tries an arrangement against all of the clues at once. The server does nothing else while it
// judges a game, so what each exit and each cycle does to the clues is worked out beforehand.
import ./evidence { Clue, fits }
import ./keepers { Arrangement, Cycle, Keeper }
import ./statements { flips }

// A set of clues, with one bit for each, beginning with the lowest.
type ClueSet = u64
pub const max_clues = 64

fn set_of(members: [Bool]) -> ClueSet {
  require members.size <= max_clues
  claim every at in 0..members.size { has_bit(result, at) == members[at] }

  var set: ClueSet = 0
  for at, is_member in members {
    set |= if is_member { u64(1) <<% at } else { 0 }
  }

  set
}

// Returns the clues that would be wrong if this door led out and nobody ever lied.
fn misfits_of(exit: Keeper, clues: [Clue]) -> ClueSet {
  require clues.size <= max_clues
  claim are_misfits(result, exit, clues)

  set_of(clues.map(clue => clue.statement.names(exit) != clue.is_true))
}

spec fn are_misfits(set: ClueSet, exit: Keeper, clues: [Clue]) -> Bool {
  every at, clue in clues {
    has_bit(set, at) == (clue.statement.names(exit) != clue.is_true)
  }
}

// Returns the clues that the keeper flips if they have this cycle.
fn flipped_by(keeper: Keeper, cycle: Cycle, clues: [Clue]) -> ClueSet {
  require clues.size <= max_clues
  claim are_flipped(result, keeper, cycle, clues)

  set_of(clues.map(clue => clue.statement.is_flipped_by(keeper, cycle)))
}

spec fn are_flipped(set: ClueSet, keeper: Keeper, cycle: Cycle, clues: [Clue]) -> Bool {
  every at, clue in clues {
    has_bit(set, at) == flips(keeper, cycle, clue.statement.speakers, clue.statement.topic)
  }
}

pub type Sieve {
  pub readonly clues: [Clue],
  misfits: List<ClueSet>,        // by exit
  flipped: List<List<ClueSet>>,  // by keeper, and then by cycle
}
  claim @clues.size <= max_clues and @misfits.size == 5 and @flipped.size == 5
  claim every exit: Keeper { are_misfits(@misfits[Int(exit)], exit, @clues) }
  claim every keeper: Keeper, cycle: Cycle {
    @flipped[Int(keeper)].size == 8
      and are_flipped(@flipped[Int(keeper)][Int(cycle)], keeper, cycle, @clues)
  }

pub fn Sieve.new(clues: [Clue]) -> Sieve {
  require clues.size <= max_clues
  claim result.clues == clues

  Sieve {
    clues,
    misfits: Keeper.all.map(exit => misfits_of(exit, clues)),
    flipped: Keeper.all.map(keeper => Cycle.all.map(cycle => flipped_by(keeper, cycle, clues))),
  }
}

// Returns how many clues the arrangement fits before the first one that contradicts it.
pub fn Sieve.clues_fitted(self, arrangement: Arrangement) -> Size {
  claim result <= @clues.size
  claim every count in 0..=@clues.size { (count <= result) == fits(arrangement, @clues[..count]) }

  [a, b, c, d, e] = arrangement.cycles
  misfits = @misfits[Int(arrangement.exit)]
    ^ @flipped[0][Int(a)]
    ^ @flipped[1][Int(b)]
    ^ @flipped[2][Int(c)]
    ^ @flipped[3][Int(d)]
    ^ @flipped[4][Int(e)]
  prove every at, clue in @clues {
    has_bit(misfits, at)
      == (statements.is_so(arrangement, clue.statement.speakers, clue.statement.topic)
        != clue.is_true)
  } by {
    statements.flips_add_up(arrangement, clue.statement.speakers, clue.statement.topic)
  }

  min(misfits.trailing_zeros(), @clues.size)
}
