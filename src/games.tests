import ./samples { game_of }

// Ash lies on odd days, and Elm's door leads out.
fn Game.ask_ash_about_elm(edit self, seat: Seat) -> Bool {
  @ask(seat, :ash, Statement { speakers: [], topic: :leads_out([:elm]) }).is_true
}

test "players take turns, and each question is answered on a new day" {
  var game = game_of(["ann", "bob"])
  expect game.ask_ash_about_elm(1) fails :not_your_turn
  expect not game.ask_ash_about_elm(0)
  expect game.ask_ash_about_elm(0) fails :not_your_turn
  expect game.ask_ash_about_elm(1)
  expect game.day() == 3
  expect game.history().map(((seat, clue)) => (seat, clue.is_true)) == [(0, false), (1, true)]
}

test "a pass or a timeout uses up a turn, but not a day" {
  var game = game_of(["ann", "bob"])
  expect game.pass(1) fails :not_your_turn
  game.pass(0)
  game.time_out()
  expect (game.day(), game.asker(), game.turns_left(0), game.turns_left(1)) == (1, 0, 3, 3)
}

test "a choice can come out of turn, is final, and ends that player's turns" {
  var game = game_of(["ann", "bob"])
  game.choose(1, :ash)
  expect game.choose(1, :elm) fails :already_chosen
  _ = game.ask_ash_about_elm(0)
  expect game.ask_ash_about_elm(1) fails :already_chosen
  expect game.asker() == 0
  expect game.reveal() is none

  game.choose(0, :elm)
  choices = game.reveal()?.players.map(player => player.choice)
  expect choices == [Choice { door: :elm, heard: 1 }, Choice { door: :ash, heard: 0 }]
}

test "after the last question there's still time to choose" {
  var game = game_of(["ann", "bob"])
  for turn in 0..8 { _ = game.ask_ash_about_elm(turn % 2) }
  expect game.asker() is none
  expect game.ask_ash_about_elm(0) fails :not_your_turn
  game.choose(0, :elm)
  expect not game.is_over()

  game.time_out()
  expect game.is_over()
  expect game.choose(1, :elm) fails :game_over
  expect game.pass(1) fails :game_over
}

test "nobody waits for a player who has left" {
  var game = game_of(["ann", "bob"])
  game.leave(0)
  expect game.asker() == 1
  game.choose(1, :elm)
  expect game.is_over()
}
