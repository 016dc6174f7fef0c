// Games whose secrets are fixed, for the scenes that need to know the points in advance.
import server/scenarios
import ../fixed_deal { secret }
import ../keepers
import ./steps { gather, open_question, receive, send, veiled_question }

// Makes the next game the one in fixed_deal.tests, by answering the server's random draws: the
// dealer's seed, then the exit, and then the cycles.
pub fn fix_next_game() {
  Random.bytes.answer_next(copy u64(fixed_deal.seed).le_bytes()[..])
  Random.below.answer_next(Int(secret.exit))
  var number = 0
  while keepers.cycles_of(number) != secret.cycles { number += 1 }
  Random.below.answer_next(number)
}

// ann, bob and cy begin a match of one round, with nothing left for them to read.
pub fn start_fixed_match() {
  gather("attic", ["ann", "bob", "cy"])
  fix_next_game()
  opening = "A match of 1 round begins: ann, bob, cy.\nRound 1 of 1, led by ann.\n"
    + "A new game begins. Order of turns: ann, bob, cy.\n"
    + "Each turn has a limit of 180s. Type `rules` for how to ask.\nOnly you know: "
  expect send("bob", "match 1").starts_with("{opening}On day 1, Birch lies.\n")
  expect receive("ann").starts_with("{opening}On day 3, Cedar lies.\n")
  expect receive("cy").starts_with("{opening}On day 2, Dogwood tells the truth.\n")
}

// ann scores 5, bob 1 and cy 0.
pub fn play_fixed_game() {
  start_fixed_match()
  expect send("ann", "{veiled_question}\nchoose elm").contains("Ash says NO.")
  expect send("bob", "{open_question}\nchoose elm").contains("Ash says YES.")
  last_lines = "\nann wins!\nPoints: ann 5, bob 1, cy 0.\nTotals: ann 5, bob 1, cy 0.\n"
    + "Type `start` for the next game.\n"
  expect send("cy", "choose ash").ends_with(last_lines)
  for name in ["ann", "bob"] { expect receive(name).ends_with(last_lines) }
}

// ann leads, and her fact is "On day 3, Cedar lies." Elm's door leads out.
pub fn start_fixed_duel() {
  gather("attic", ["ann", "bob"])
  fix_next_game()
  expect send("ann", "match 1").contains("Only you know: On day 3, Cedar lies.\n")
}
