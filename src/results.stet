// Judges a finished game: when each player knew, and who won.
import ./evidence { Clue, settles_exit }
import ./facts
import ./games { Player, Record, Seat }
import ./keepers { Keeper }

pub type Outcome = deduced | guessed | wrong | undecided

// What somebody could have worked out as the game went on.
pub data Knowledge {
  open_doors: List<List<Keeper>>,  // the possible exits after no answers, after one, and so on
  knew_after: Size?,               // the number of answers that it took to leave just one
}

pub type Standing {
  pub readonly player: Player,
  pub readonly knowledge: Knowledge,
  pub readonly would_know_after: Size?,  // `knew_after`, had they stayed to hear every answer
  pub readonly outcome: Outcome,
}
  // A player who deduced the exit chose, and knew by then.
  claim if @outcome == :deduced {
    @player.choice is some(choice)
      and @knowledge.knew_after is some(needed)
      and needed <= choice.heard
  }

// The standings are in the order of turns.
pub data Judgment { standings: List<Standing>, listener_with_no_fact: Knowledge }

// A player's evidence after some number of answers.
pub spec fn evidence_of(record: Record, seat: Seat, heard: Int) -> [Clue] {
  [record.players[seat].fact.clue()] + record.answers[..heard]
}

pub spec fn heard_in_all(record: Record, seat: Seat) -> Int {
  record.players[seat].left_after else record.answers.size
}

fn knowledge_from(starting: [Clue], answers: [Clue]) -> Knowledge {
  claim result.open_doors.size == answers.size + 1
  claim every heard in 0..=answers.size, door: Keeper {
    result.open_doors[heard].has(door) == evidence.could_lead_out(door, starting + answers[..heard])
  }

  claim every heard in 0..=answers.size {
    (result.knew_after is some(needed) and needed <= heard)
      == settles_exit(starting + answers[..heard])
  }

  claim if result.knew_after is some(needed) { needed <= answers.size }

  open_doors = evidence.possible_exits(starting + answers).split_off(starting.size)
  Knowledge { knew_after: open_doors.find_where(doors => doors.size <= 1), open_doors }
}

// What the same person knew if they heard only this many of the answers.
fn Knowledge.up_to(self, heard: Size) -> Knowledge {
  Knowledge {
    open_doors: copy @open_doors[..heard + 1],
    knew_after: if @knew_after is some(needed) and needed <= heard { needed } else { none },
  }
}

// What somebody with no fact could have learned just by listening.
pub fn listener_with_no_fact(record: Record) -> Knowledge {
  claim result.open_doors.size == record.answers.size + 1
  claim every heard in 0..=record.answers.size, door: Keeper {
    result.open_doors[heard].has(door) == evidence.could_lead_out(door, record.answers[..heard])
  }

  claim every heard in 0..=record.answers.size {
    (result.knew_after is some(needed) and needed <= heard) == settles_exit(record.answers[..heard])
  }

  knowledge_from([], record.answers)
}

pub fn standing(record: Record, seat: Seat) -> Standing {
  require seat < record.players.size

  claim result.player == record.players[seat]

  // A player is said to have known from the very answer that settled the exit for them.
  claim every heard in 0..=heard_in_all(record, seat) {
    (result.knowledge.knew_after is some(needed) and needed <= heard)
      == settles_exit(evidence_of(record, seat, heard))
  }

  // What they would have known goes by every answer, even after they left.
  claim every heard in 0..=record.answers.size {
    (result.would_know_after is some(needed) and needed <= heard)
      == settles_exit(evidence_of(record, seat, heard))
  }

  // Nobody knows from their fact alone, or from an answer that they didn't hear.
  claim if result.knowledge.knew_after is some(needed) { 1 <= needed <= heard_in_all(record, seat) }

  // After each answer that they heard, the doors shown as open are just those that could lead out.
  claim result.knowledge.open_doors.size == heard_in_all(record, seat) + 1
  claim every heard in 0..=heard_in_all(record, seat), door: Keeper {
    result.knowledge.open_doors[heard].has(door)
      == evidence.could_lead_out(door, evidence_of(record, seat, heard))
  }

  // Evidence never misleads: the real exit is never shown as ruled out.
  claim every doors in result.knowledge.open_doors { doors.has(record.secret.exit) }

  // To deduce is to choose the exit when the evidence has already settled it.
  claim (result.outcome == :deduced)
    == (record.players[seat].choice is some(choice)
      and choice.door == record.secret.exit
      and settles_exit(evidence_of(record, seat, choice.heard)))

  // Any other choice of the exit is a guess.
  claim (result.outcome == :undecided) == (record.players[seat].choice is none)
  claim (result.outcome == :wrong)
    == (record.players[seat].choice is some(choice) and choice.door != record.secret.exit)

  player = record.players[seat]

  // With two doors still open, the fact alone doesn't settle the exit.
  proof facts.leaves_every_door_open(player.fact, :ash)
  proof facts.leaves_every_door_open(player.fact, :elm)
  if_stayed = knowledge_from([player.fact.clue()], record.answers)
  knowledge = if_stayed.up_to(player.left_after else record.answers.size)
  outcome = outcome_of(player, knowledge, record.secret.exit)
  Standing { player, knowledge, would_know_after: if_stayed.knew_after, outcome }
}

// Every other connection waits while this runs, so call it once for a game.
pub fn judge(record: Record) -> Judgment {
  claim result.standings.size == record.players.size
  claim every seat in 0..record.players.size { result.standings[seat] == standing(record, seat) }
  claim result.listener_with_no_fact == listener_with_no_fact(record)

  Judgment {
    standings: List.filled_by(record.players.size, seat => standing(record, seat)),
    listener_with_no_fact: listener_with_no_fact(record),
  }
}

fn outcome_of(player: Player, knowledge: Knowledge, exit: Keeper) -> Outcome {
  choice = player.choice else return :undecided
  if choice.door != exit { return :wrong }
  if knowledge.knew_after is some(needed) and needed <= choice.heard { :deduced } else { :guessed }
}

// When a player chose and when they knew, if they deduced the exit. The lowest wins.
fn Standing.deduction_times(self) -> (Size, Size)? {
  if @outcome != :deduced { return none }
  ((try @player.choice).heard, try @knowledge.knew_after)
}

// Whether one deduction beats another: it was made on an earlier day, or on the same day by a
// player who knew sooner.
spec fn beats(one: Standing, other: Standing) -> Bool {
  one.outcome == :deduced
    and one.player.choice is some(choice)
    and one.knowledge.knew_after is some(knew)
    and other.player.choice is some(other_choice)
    and other.knowledge.knew_after is some(other_knew)
    and (choice.heard < other_choice.heard
      or (choice.heard == other_choice.heard and knew < other_knew))
}

// The first to choose with enough evidence wins. Of those who do so on the same day, it's whoever
// knew first, and if that's a tie too, they share the win.
pub fn has_won(contender: Standing, standings: [Standing]) -> Bool {
  claim result
    == (contender.outcome == :deduced and every rival in standings { not beats(rival, contender) })

  times = contender.deduction_times() else return false
  standings.all(rival => times <= (rival.deduction_times() else return true))
}

pub fn winners(standings: [Standing]) -> List<Standing> {
  claim result == standings.filter(one => {
    one.outcome == :deduced and every rival in standings { not beats(rival, one) }
  })

  // If anybody deduced the exit, somebody wins.
  claim result.is_empty() == every one in standings { one.outcome != :deduced }

  // The best deduction is unbeaten, so it's among the winners.
  prove if best_deduction(standings) is some(at) { has_won(standings[at], standings) }
  standings.filter(one => has_won(one, standings))
}

// Finds a deduction that no other beats.
spec fn best_deduction(standings: [Standing]) -> Int? {
  claim if result is some(at) {
    0 <= at < standings.size
      and standings[at].outcome == :deduced
      and every rival in standings { not beats(rival, standings[at]) }
  } else {
    every one in standings { one.outcome != :deduced }
  }

  last = standings.last() else return none
  best = best_deduction(standings[..standings.size - 1])
  is_better = if best is some(at) { beats(last, standings[at]) } else { last.outcome == :deduced }
  if is_better { standings.size - 1 } else { best }
}
