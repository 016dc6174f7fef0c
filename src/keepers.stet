// The keepers, their cycles, and the arrangement that a game keeps secret.

pub const keeper_count = 5

// Each keeper has one door, so a Keeper also stands for their door.
pub table Keeper | title: Str | initial: Str {
  ash            | "Ash"      | "A"
  birch          | "Birch"    | "B"
  cedar          | "Cedar"    | "C"
  dogwood        | "Dogwood"  | "D"
  elm            | "Elm"      | "E"
}

// Every cycle of two or three days that has both a lie (L) and a truth (T), starting from day 1.
pub table Cycle | pattern: Str {
  lt            | "LT"
  tl            | "TL"
  ltt           | "LTT"
  tlt           | "TLT"
  ttl           | "TTL"
  tll           | "TLL"
  ltl           | "LTL"
  llt           | "LLT"
}

// A cycle also runs backward from day 1, so that there's a yesterday to ask about on the first day.
pub fn Cycle.lies_on(self, day: Int) -> Bool {
  claim result == (@pattern[(day - 1).floor_mod(@pattern.size)] == 'L')

  match self {
    :lt => day.floor_mod(2) == 1
    :tl => day.floor_mod(2) == 0
    :ltt => day.floor_mod(3) == 1
    :tlt => day.floor_mod(3) == 2
    :ttl => day.floor_mod(3) == 0
    :tll => day.floor_mod(3) != 1
    :ltl => day.floor_mod(3) != 2
    :llt => day.floor_mod(3) != 0
  }
}

pub fn are_different(cycles: [Cycle; keeper_count]) -> Bool {
  [a, b, c, d, e] = cycles
  a != b
    and a != c
    and a != d
    and a != e
    and b != c
    and b != d
    and b != e
    and c != d
    and c != e
    and d != e
}

// The cycles are in the order of Keeper.all.
pub data Arrangement { cycles: [Cycle; keeper_count], exit: Keeper } where are_different(cycles)

pub fn Arrangement.cycle(self, keeper: Keeper) -> Cycle { @cycles[Int(keeper)] }

pub fn Arrangement.lies(self, keeper: Keeper, day: Int) -> Bool {
  // The code and the claims both rely on this, so it's tied to the pattern that players are shown.
  claim {
    pattern = @cycle(keeper).pattern
    result == (pattern[(day - 1).floor_mod(pattern.size)] == 'L')
  }

  @cycle(keeper).lies_on(day)
}

// Each way to give the keepers cycles has a number, with one digit in base 8 for each keeper, so
// that a search can visit them all.
pub const assignment_count = 8 * 8 * 8 * 8 * 8
pub type Assignment = Int where 0 <= it < assignment_count

pub fn cycles_of(number: Assignment) -> [Cycle; keeper_count] {
  [
    Cycle.all[number % 8],
    Cycle.all[number / 8 % 8],
    Cycle.all[number / 64 % 8],
    Cycle.all[number / 512 % 8],
    Cycle.all[number / 4096],
  ]
}

pub spec fn number_of(cycles: [Cycle; keeper_count]) -> Int {
  claim 0 <= result < assignment_count and cycles_of(result) == cycles

  Int(cycles[0])
    + 8 * Int(cycles[1])
    + 64 * Int(cycles[2])
    + 512 * Int(cycles[3])
    + 4096 * Int(cycles[4])
}

// Every way to give the keepers different cycles.
pub type Catalog { pub readonly entries: List<[Cycle; keeper_count]> }
  claim every cycles in @entries { are_different(cycles) }
  claim every arrangement: Arrangement { @entries.has(arrangement.cycles) }

pub const catalog = Catalog()

fn Catalog.new() -> Catalog {
  all = List.filled_by(assignment_count, number => cycles_of(number))
  prove every arrangement: Arrangement { all[number_of(arrangement.cycles)] == arrangement.cycles }
  Catalog { entries: all.filter(cycles => are_different(cycles)) }
}

// Every arrangement is equally likely.
pub fn random_arrangement() -> Arrangement {
  exit = Keeper.all[Random.below(keeper_count)]
  loop {
    cycles = cycles_of(Random.below(assignment_count))
    if are_different(cycles) { return Arrangement { cycles, exit } }
  }
}

test "a cycle repeats its pattern from day 1, in both directions" {
  cycle = each(Cycle.all)
  days = List.filled_by(12, i => if cycle.lies_on(i - 5) { "L" } else { "T" })
  expect days.join("") == cycle.pattern.repeat(12 / cycle.pattern.size)
}

test "random arrangements reach every exit, and every cycle for every keeper" {
  drawn = List.filled_by(500, _ => random_arrangement())
  for keeper in Keeper.all {
    expect drawn.any(arrangement => arrangement.exit == keeper)
    expect Set.of(drawn.map(arrangement => arrangement.cycle(keeper))).size == 8
  }
}
