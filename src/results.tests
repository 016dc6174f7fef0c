import random
import ./games { Game }
import ./samples
import ./statements { Speaker, Statement }

// Both players are dealt a fact of the plain kind, that a keeper lies or doesn't on some day.
fn new_game() -> Game {
  var rng = random.new(1)
  loop {
    game = Game.new(samples.secret, ["ann", "bob"], edit rng)
    if game.fact(0).subject == :habit and game.fact(1).subject == :habit { return game }
  }
}

// Asks Ash what Ash would say, which gives everyone the truth about the rest of the question.
fn Game.ask_through(edit self, seat: Seat, speakers: [Speaker], doors: [Keeper]) {
  ash: List<Speaker> = [Speaker { keeper: :ash, day: @day() }]
  _ = @ask(seat, :ash, Statement { speakers: ash + speakers, topic: :leads_out(copy doors) })
}

fn Game.ask_openly(edit self, seat: Seat, doors: [Keeper]) { @ask_through(seat, [], doors) }

fn Game.ask_privately(edit self, seat: Seat, doors: [Keeper]) {
  @ask_through(seat, [@fact(seat).speaker], doors)
}

fn Game.record(self) -> Record { @reveal() else panic("the game isn't over") }

// Returns when each player knew, how they did, and whether they won.
fn Game.judged(self) -> List<(Size?, Outcome, Bool)> {
  standings = List.filled_by(2, seat => standing(@record(), seat))
  standings.map(one => (one.knowledge.knew_after, one.outcome, has_won(one, standings)))
}

test "a question that hides behind a fact teaches only its asker, so the other is guessing" {
  var game = new_game()
  game.ask_privately(0, [:elm])
  game.choose(1, :elm)
  game.choose(0, :elm)
  expect game.judged() == [(1, :deduced, true), (none, :guessed, false)]
  expect listener_with_no_fact(game.record()).knew_after is none
}

test "an open question teaches everyone, and they share the win" {
  var game = new_game()
  game.ask_openly(0, [:elm])
  game.choose(0, :elm)
  game.choose(1, :elm)
  expect game.judged() == [(1, :deduced, true), (1, :deduced, true)]
  expect listener_with_no_fact(game.record()).knew_after == 1
}

test "of two who choose on the same day, the one who knew first wins" {
  var game = new_game()
  game.ask_privately(0, [:elm])
  game.ask_openly(1, [:elm])
  game.choose(1, :elm)
  game.choose(0, :elm)
  expect game.judged() == [(1, :deduced, true), (2, :deduced, false)]
}

test "knowing first isn't enough if a rival chooses on an earlier day" {
  var game = new_game()
  game.ask_privately(0, [:elm])
  game.ask_openly(1, [:elm])
  game.choose(1, :elm)
  game.ask_openly(0, [:elm])
  game.choose(0, :elm)
  expect game.judged() == [(1, :deduced, false), (2, :deduced, true)]
}

test "a guess stays a guess when the evidence comes later, and a player who knew can still be wrong" {
  var game = new_game()
  game.choose(0, :elm)
  game.ask_openly(1, [:elm])
  game.choose(1, :ash)
  expect game.judged() == [(1, :guessed, false), (1, :wrong, false)]
}

test "a player who left learns nothing from later answers" {
  var game = new_game()
  game.leave(0)
  game.ask_openly(1, [:elm])
  game.choose(1, :elm)
  expect game.judged() == [(none, :undecided, false), (1, :deduced, true)]
}

test "a player who wins doesn't have to stay" {
  var game = new_game()
  game.ask_privately(0, [:elm])
  game.choose(0, :elm)
  game.leave(0)
  game.choose(1, :ash)
  expect game.judged() == [(1, :deduced, true), (none, :wrong, false)]
}
