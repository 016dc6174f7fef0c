// Games whose secrets are fixed, for the scenes that need to know the points in advance.
import server/scenarios
import ../keepers { Keeper }
import ./steps { gather, open_question, receive, send, veiled_question }

// In the next game, Elm leads out, and the facts are "On day 3, Cedar lies", "On day 1, Birch lies"
// and "On day 2, Dogwood tells the truth", or for one player, just the first of those.
pub fn fix_next_game(player_count: Int) {
  Random.bytes.answer_next(copy u64(if player_count == 1 { 72 } else { 18159 }).le_bytes()[..])
  Random.below.answer_next(Int(Keeper.elm))
  Random.below.answer_next(1 + 8 * 0 + 64 * 4 + 512 * 2 + 4096 * 3)  // TL, LT, TTL, LTT and TLT
}

// ann, bob and cy begin a match of one round, with nothing left for them to read.
pub fn start_fixed_match() {
  gather("attic", ["ann", "bob", "cy"])
  fix_next_game(3)
  opening = "A match of 1 round begins: ann, bob, cy.\nRound 1 of 1, led by ann.\n"
    + "A new game begins. Order of turns: ann, bob, cy.\n"
    + "Each turn has a limit of 180s. Type `rules` for how to ask.\nOnly you know: "
  expect send("bob", "match 1").starts_with("{opening}On day 1, Birch lies.\n")
  expect receive("ann").starts_with("{opening}On day 3, Cedar lies.\n")
  expect receive("cy").starts_with("{opening}On day 2, Dogwood tells the truth.\n")
}

// ann scores 5, bob 1 and cy 0.
pub fn play_fixed_game() {
  start_fixed_match()
  expect send("ann", "{veiled_question}\nchoose elm").contains("Ash says NO.")
  expect send("bob", "{open_question}\nchoose elm").contains("Ash says YES.")
  last_lines = "\nann wins!\nPoints: ann 5, bob 1, cy 0.\nTotals: ann 5, bob 1, cy 0.\n"
    + "Type `start` for the next game.\n"
  expect send("cy", "choose ash").ends_with(last_lines)
  for name in ["ann", "bob"] { expect receive(name).ends_with(last_lines) }
}

// ann leads, and her fact is "On day 3, Cedar lies." Elm's door leads out.
pub fn start_fixed_duel() {
  gather("attic", ["ann", "bob"])
  fix_next_game(2)
  expect send("ann", "match 1").contains("Only you know: On day 3, Cedar lies.\n")
}
