import ./games { Game }
import ./samples { ask_in_words, game_of }

fn ending_of(game: Game) -> Text {
  record = game.reveal() else panic("the game isn't over")
  text(record, results.judge(record), match_news: none)
}

test "the reveal shows the secrets, each player's evidence day by day, and the winner" {
  var game = game_of(["ann", "bob", "cy", "di"])
  game.choose(3, :elm)
  ask_in_words(edit game, 0, "a a says b or e leads out")
  game.leave(2)
  ask_in_words(edit game, 1, "a a says e leads out")
  game.choose(0, :ash)
  game.choose(1, :elm)

  expect ending_of(game) == """
    The game is over. Elm's door leads out.
    The cycles were: Ash LT, Birch TL, Cedar LTT, Dogwood TLT, Elm TTL.
    ann's fact: On day 5, Elm tells the truth.
    bob's fact: On day 6, Ash would say yes if asked whether Cedar or Elm leads out.
    cy's fact: On day 6, Birch would say yes if asked whether Ash or Dogwood leads out.
    di's fact: On day 1, Cedar lies.

    The doors that each one's evidence left open:
                  ann    bob    cy     di     (no fact)
    at the start  ABCDE  ABCDE  ABCDE  ABCDE  ABCDE
    after day 1   .B..E  .B..E  .B..E  .B..E  .B..E
    after day 2   ....E  ....E  gone   ....E  ....E

    ann knew after day 2, and chose Ash on day 3: the wrong door.
    bob knew after day 2, and chose Elm on day 3: a deduction.
    cy never had enough evidence, and didn't choose.
    di knew after day 2, and chose Elm on day 1: a lucky guess.
    A listener with no fact knew after day 2.
    bob wins! Type `start` to play again.
    """
}

test "three winners are listed as in a sentence" {
  var game = game_of(["ann", "bob", "cy"])
  ask_in_words(edit game, 0, "a a says e leads out")
  for seat in 0..3 { game.choose(seat, :elm) }
  expect ending_of(game).contains("ann, bob and cy share the win!")
}
