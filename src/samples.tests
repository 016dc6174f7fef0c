// The arrangement, game and questions that several modules' tests share.
import random
import ./games { Game, Seat }
import ./grammar
import ./keepers { Arrangement }

// Ash lies on days 1, 3, 5…, Birch on days 2, 4, 6… and Cedar on days 1, 4, 7…
pub const secret = Arrangement { cycles: [:lt, :tl, :ltt, :tlt, :ttl], exit: :elm }

pub fn game_of(names: [Text]) -> Game {
  var rng = random.new(1)
  Game.new(secret, names, edit rng)
}

// `words` is what a player would type after `ask`.
pub fn ask_in_words(edit game: Game, seat: Seat, words: Str) {
  question = grammar.parse_question(words, game.day())
  _ = game.ask(seat, question.keeper, question.inner)
}
