// Works out what a game's ending should say, from what the players read, by keeping every
// arrangement that still fits. Like the referee, it uses none of the server's code.

pub const keepers = ["Ash", "Birch", "Cedar", "Dogwood", "Elm"]
const patterns = ["LT", "TL", "LTT", "TLT", "TTL", "TLL", "LTL", "LLT"]

// An arrangement, as positions in `patterns` and in `keepers`.
data World { cycles: [Int; 5], exit: Int }

fn World.of(cycles: [Int], exit: Int) -> World {
  [a, b, c, d, e] = cycles else panic("each keeper has one cycle")
  World { cycles: [a, b, c, d, e], exit }
}

// Something that a player read. It starts from whether one of the doors leads out, and each speaker
// (a keeper and a day) who lies flips that. With no doors, it's about whether the last one lies.
pub data Report { speakers: List<(Int, Int)>, doors: List<Int>, is_yes: Bool }

pub fn Report.of(speakers: [(Text, Int)], doors: [Text], is_yes: Bool) -> Report {
  Report {
    speakers: speakers.map(((keeper, day)) => (position(keeper), day)),
    doors: doors.map(door => position(door)),
    is_yes,
  }
}

fn position(keeper: Str) -> Int {
  keepers.find(keeper) else panic("no keeper is called {keeper}")
}

fn World.bears_out(self, report: Report) -> Bool {
  var is_yes = report.doors.has(@exit)
  for (keeper, day) in report.speakers {
    pattern = patterns[@cycles[keeper]]
    if pattern[(day - 1).floor_mod(pattern.size)] == 'L' { is_yes = not is_yes }
  }

  is_yes == report.is_yes
}

fn all_worlds() -> List<World> {
  var dealt: List<List<Int>> = [[]]
  for _ in keepers {
    dealt = dealt.flat_map(some_cycles => {
      List
        .filled_by(8, cycle => Int(cycle))
        .filter(cycle => not some_cycles.has(cycle))
        .map(cycle => some_cycles + [cycle])
    })
  }

  dealt.flat_map(cycles => List.filled_by(5, exit => World.of(cycles, exit)))
}

const worlds = all_worlds()

fn read_secret(ending: Str) -> World {
  exit = keepers.find_where(keeper => ending.contains("{keeper}'s door leads out."))
  cycles = keepers.map(keeper => {
    patterns.find_where(
      pattern => [",", "."].any(end => ending.contains("{keeper} {pattern}{end}"))
    ) else panic("no cycle for {keeper} in {ending}")
  })

  World.of(cycles, exit else panic("no exit in {ending}"))
}

pub data Player {
  name: Text,
  fact: Text,
  meaning: Report,
  choice: (Text, Int)? = none,  // the door and the day
  left_on: Int? = none,
}

// The doors that are open with just the facts, and then after each answer.
fn open_doors(facts: [Report], answers: [Report]) -> List<Text> {
  var fitting = worlds.filter(world => facts.all(fact => world.bears_out(fact)))
  var cells: List<Text> = [cell(fitting)]
  for answer in answers {
    fitting.retain(world => world.bears_out(answer))
    cells.push(cell(fitting))
  }

  cells
}

fn cell(fitting: [World]) -> Text {
  List
    .filled_by(5, door => if fitting.any(world => world.exit == door) {
      keepers[door][..1]
    } else {
      "."
    })
    .join("")
}

fn knew_after(cells: [Text]) -> Int? { cells.find_where(doors => doors.count(".") == 4) }

fn when_known(cells: [Text]) -> Text {
  if knew_after(cells) is some(day) { "knew after day {day}" } else { "never had enough evidence" }
}

// The text stops after who won. The points are those that the game would earn in a match.
pub data Ending { text: Text, points: List<Int> }

// Only the secrets are taken from `shown`, and they have to bear out every fact and answer.
pub fn ending(players: [Player], answers: [Report], shown: Str) -> Ending {
  secret = read_secret(shown)
  expect worlds.has(secret)
  expect players.all(player => secret.bears_out(player.meaning))
  expect answers.all(answer => secret.bears_out(answer))

  exit = keepers[secret.exit]
  cycles = List.filled_by(5, at => "{keepers[at]} {patterns[secret.cycles[at]]}").join(", ")
  var text = "The game is over. {exit}'s door leads out.\nThe cycles were: {cycles}.\n"
  for player in players { text.add("{player.name}'s fact: {player.fact}\n") }

  // The points go by what each player would have known by staying, and the rest by what they heard.
  if_stayed = players.map(player => open_doors([player.meaning], answers))
  columns = List.filled_by(players.size, at => {
    copy if_stayed[at][..players[at].left_on else answers.size + 1]
  })

  listener = open_doors([], answers)
  text.add("\nThe doors that each one's evidence left open:\n")
  text.add(row("", players.map(player => player.name), "(no fact)"))
  for day, doors in listener {
    label = if day == 0 { "at the start" } else { "after day {day}" }
    text.add(row(label, columns.map(cells => copy (cells.get(day) else "gone")), doors))
  }

  text.add("\n")
  var deductions = List<(Text, (Int, Int))>()
  for at, player in players {
    text.add("{player.name} {when_known(columns[at])}, and ")
    (door, day) = player.choice else {
      text.add("didn't choose.\n")
      continue
    }

    text.add("chose {door} on day {day}: ")
    if door != exit {
      text.add("the wrong door.\n")
    } else if knew_after(columns[at]) is some(knew) and knew < day {
      text.add("a deduction.\n")
      deductions.push((player.name, (day, knew)))
    } else {
      text.add("a lucky guess.\n")
    }
  }

  text.add("A listener with no fact {when_known(listener)}.\n")
  points = List.filled_by(players.size, at => {
    (_, times) = deductions.first_where(one => one.0 == players[at].name) else return 0
    day = times.0
    var total = 1
    if deductions.all(other => other.1 >= times) { total += 1 }
    if listener[day - 1].count(".") < 4 { total += 1 }
    for other, cells in if_stayed {
      if other != at and cells[day - 1].count(".") < 4 { total += 1 }
    }

    total
  })

  Ending { text: text + outcome(deductions), points }
}

// The tests' names are no wider than a cell.
fn row(label: Str, cells: [Text], last: Str) -> Text {
  "{label.pad_end(14)}{cells.map(doors => doors.pad_end(7)).join("")}{last}\n"
}

// Each deduction is a name, with the day that they chose and the day after which they knew.
fn outcome(deductions: [(Text, (Int, Int))]) -> Text {
  best = deductions.map(one => one.1).min() else return "Nobody deduced the exit, so nobody wins."
  var winners = deductions.filter(one => one.1 == best).map(one => one.0)
  last = winners.pop() else panic("the best deduction is somebody's")
  if winners.is_empty() { "{last} wins!" } else { "{winners.join(", ")} and {last} share the win!" }
}

// The door that these facts and answers show, if they do.
pub fn evident_exit(reports: [Report]) -> Str? {
  fitting = worlds.filter(world => reports.all(report => world.bears_out(report)))
  exit = (try fitting.first()).exit
  if fitting.all(world => world.exit == exit) { keepers[exit] } else { none }
}
