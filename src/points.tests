import random
import ./fixed_deal
import ./games { Game }
import ./narration
import ./samples { ask_in_words }

const ann = 0
const bob = 1
const cy = 2

// Only ann's fact decodes the first of these.
const veiled_question = "a a says c says on day 3 e leads out"
const open_question = "a a says e leads out"

fn new_game() -> Game {
  var rng = random.new(fixed_deal.seed)
  game = Game.new(fixed_deal.secret, ["ann", "bob", "cy"], edit rng)
  expect List.filled_by(3, seat => narration.fact(game.fact(seat))) == fixed_deal.wordings
  game
}

fn Game.points(self) -> List<Size> {
  scores(results.judge(@reveal() else panic("the game isn't over"))).map(score => score.points)
}

fn Game.deduce(edit self, seat: Size, question: Str) {
  ask_in_words(edit self, seat, question)
  @choose(seat, :elm)
}

test "a deduction scores for itself, for the win and for each listener in the dark" {
  var game = new_game()
  game.deduce(ann, veiled_question)
  game.deduce(bob, open_question)
  game.choose(cy, :ash)
  expect game.points() == [5, 1, 0]
}

test "a lucky guess scores nothing, and the guesser is still a listener" {
  var game = new_game()
  game.choose(cy, :elm)
  game.deduce(ann, veiled_question)
  game.deduce(bob, open_question)
  expect game.points() == [5, 1, 0]
}

test "a player who left before an answer is in the dark just when they would have been" {
  var game = new_game()
  game.leave(cy)
  game.deduce(ann, veiled_question)
  game.deduce(bob, open_question)
  expect game.points() == [5, 1, 0]
}

test "a player who left isn't in the dark if their own fact would have told them" {
  var game = new_game()
  game.leave(bob)
  ask_in_words(edit game, ann, "a a says b says on day 1 e leads out")
  ask_in_words(edit game, cy, veiled_question)
  game.choose(ann, :elm)
  game.choose(cy, :ash)
  expect game.points() == [4, 0, 0]
}

test "leaving between an answer and a rival's choice takes no point from that rival" {
  var game = new_game()
  ask_in_words(edit game, ann, veiled_question)
  game.leave(cy)
  game.choose(ann, :elm)
  game.deduce(bob, open_question)
  expect game.points() == [5, 1, 0]
}

test "a choice still scores after its player leaves" {
  var game = new_game()
  game.deduce(ann, veiled_question)
  game.leave(ann)
  game.deduce(bob, open_question)
  game.choose(cy, :ash)
  expect game.points() == [5, 1, 0]
}

test "listeners are judged as of the choice, and not of when the player knew" {
  var game = new_game()
  ask_in_words(edit game, ann, veiled_question)
  game.deduce(bob, open_question)
  game.choose(ann, :elm)
  game.choose(cy, :ash)
  expect game.points() == [2, 1, 0]
}

test "a deduction that doesn't win still scores for the listeners in the dark" {
  var game = new_game()
  game.deduce(ann, veiled_question)
  game.deduce(bob, "a a says b says on day 1 e leads out")
  game.choose(cy, :elm)
  expect game.points() == [5, 3, 0]
}

test "a shared win scores for each winner, and knowing without choosing scores nothing" {
  var game = new_game()
  game.deduce(ann, open_question)
  game.choose(bob, :elm)
  game.leave(cy)
  expect game.points() == [2, 2, 0]
}
