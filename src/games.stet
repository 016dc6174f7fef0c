// One game: whose turn it is, what has been asked, and who has chosen. Its secrets are private to
// this module until it's over.
import random
import ./evidence { Clue, fits }
import ./facts { Fact }
import ./keepers { Arrangement, Keeper }
import ./statements { Speaker, Statement, is_so }

pub const max_players = keepers.keeper_count  // Each player's fact is about a different keeper.
pub const turns_per_player = 4

// A player's position in the order of turns.
pub type Seat = Size

// Times are counted in answers, so a choice with `heard: 2` was made on day 3.
pub data Choice { door: Keeper, heard: Size }
pub data Player { name: Text, fact: Fact, choice: Choice? = none, left_after: Size? = none }

fn Player.is_still_to_choose(self) -> Bool { @choice is none and @left_after is none }

// Everything that has happened in a game, including its secrets.
pub type Record {
  pub readonly secret: Arrangement,
  pub readonly players: List<Player>,
  pub readonly answers: List<Clue> = [],
}
  // All of the evidence is true.
  claim fits(@secret, @answers)
  claim every player in @players { fits(@secret, [player.fact.clue()]) }
  // Nobody leaves in the future, or chooses after leaving.
  claim every player in @players {
    heard = player.left_after else @answers.size
    heard <= @answers.size and (player.choice?.heard else 0) <= heard
  }

pub type Game {
  record: Record,
  askers: List<Seat> = [],  // who asked each question
  turns: List<Seat>,        // the turns to come, beginning with the current one
  is_closed: Bool = false,  // whether the time to choose has run out
}
  // The keepers never change, no answer is taken back, and a choice is final.
  claim every method {
    @record.secret == (old self).record.secret
      and @record.answers.starts_with((old self).record.answers)
      and keeps_choices((old self).record.players, @record.players)
  }
  // Nothing that a player does adds a turn.
  claim every method { @turns.size <= (old self).turns.size }
  // Each seat keeps its name and its fact.
  claim every method { keeps_seats((old self).record.players, @record.players) }
  // Every answer has its asker, who is never changed afterward.
  claim @askers.size == @record.answers.size
  claim every method { @askers.starts_with((old self).askers) }
  // The game never waits for somebody who has chosen or left.
  claim every seat in @turns {
    seat < @record.players.size and is_playing(@record.players[seat])
  }
  // Time can't run out while anyone has a turn to come.
  claim if @is_closed { @turns.is_empty() }

// The claims have this of their own, so that a slip in `is_still_to_choose` can't change them too.
spec fn is_playing(player: Player) -> Bool { player.choice is none and player.left_after is none }

spec fn keeps_seats(before: [Player], after: [Player]) -> Bool {
  after.size == before.size and every seat in 0..before.size {
    after[seat].name == before[seat].name and after[seat].fact == before[seat].fact
  }
}

spec fn keeps_choices(before: [Player], after: [Player]) -> Bool {
  after.size == before.size and every seat in 0..before.size {
    before[seat].choice is none or after[seat].choice == before[seat].choice
  }
}

pub table Refusal | message: Str {
  not_your_turn   | "It isn't your turn."
  already_chosen  | "You've already chosen a door."
  game_over       | "The game is over."
}

pub Refusal is Shown {
  fn text(self) -> Text { @message }
}

pub fn Game.new(secret: Arrangement, names: [Text], edit rng: random.Rng) -> Game {
  require 1 <= names.size <= max_players
  claim every i in 0..names.size, j in 0..i { result.fact(i) != result.fact(j) }
  claim result.record.secret == secret and result.names() == names
  claim result.day() == 1 and not result.is_over()
  claim every player in result.record.players { is_playing(player) }

  // The turns go round the table four times, in the order of the names.
  claim result.turns.size == 4 * names.size
  claim every round in 0..4, seat in 0..names.size {
    result.turns[round * names.size + seat] == seat
  }

  dealt = facts.deal(secret, names.size, edit rng)
  players = List.filled_by(names.size, seat => Player { name: names[seat], fact: dealt[seat] })
  turns = List.filled_by(names.size * turns_per_player, turn => Seat(turn % names.size))
  Game { record: Record { secret, players }, turns }
}

// This is for claims in other modules, whose code can't see the secret.
pub spec fn Game.is_played_on(self, secret: Arrangement) -> Bool { @record.secret == secret }

// Whether this is the same game, later on: the same secret, seats and facts, with every answer and
// choice still standing.
pub spec fn Game.continues(self, before: Game) -> Bool {
  @record.secret == before.record.secret
    and @record.answers.starts_with(before.record.answers)
    and keeps_seats(before.record.players, @record.players)
    and keeps_choices(before.record.players, @record.players)
}

// Whether just the current turn has been used up since `before`, and this many days have passed.
pub spec fn Game.is_one_turn_after(self, before: Game, days: Int) -> Bool {
  not before.turns.is_empty()
    and @turns == before.turns[1..]
    and @record.answers.size == before.record.answers.size + days
    and @record.players == before.record.players
}

pub spec fn Game.waits_only_for(self, seat: Seat) -> Bool {
  @is_closed or every other, player in @record.players { other == seat or not is_playing(player) }
}

pub spec fn Game.door_chosen(self, seat: Seat) -> Keeper? {
  @record.players.get(seat)?.choice?.door
}

pub spec fn Game.has_left(self, seat: Seat) -> Bool {
  @record.players.get(seat)?.left_after is not none
}

// Whether two games differ only in what's hidden from the viewer: the arrangement, the other
// players' facts, and which doors they chose.
pub spec fn Game.looks_like(self, other: Game, viewer: Str) -> Bool {
  @record.answers == other.record.answers
    and @askers == other.askers
    and @turns == other.turns
    and @is_closed == other.is_closed
    and @record.players.size == other.record.players.size
    and every seat in 0..@record.players.size {
      one = @record.players[seat]
      two = other.record.players[seat]
      one.name == two.name
        and one.left_after == two.left_after
        and one.choice?.heard == two.choice?.heard
        and (one.name != viewer or one == two)
    }
}

pub spec fn Game.last_answer(self) -> Bool? { @record.answers.last()?.is_true }

pub fn Game.day(self) -> Int { @record.answers.size + 1 }

pub fn Game.has_answers(self) -> Bool { not @record.answers.is_empty() }

// Returns none once the questions have run out.
pub fn Game.asker(self) -> Seat? { @turns.first() }

pub fn Game.turns_left(self, seat: Seat) -> Int { @turns.count(turn => turn == seat) }

pub fn Game.names(self) -> List<Text> { @record.players.map(player => player.name) }

pub fn Game.name(self, seat: Seat) -> Str { @record.players[seat].name }

// This is for that player's eyes only.
pub fn Game.fact(self, seat: Seat) -> Fact { @record.players[seat].fact }

pub fn Game.has_chosen(self, seat: Seat) -> Bool { @record.players[seat].choice is not none }

// Returns the names of those who have neither chosen nor left.
pub fn Game.still_to_choose(self) -> List<Text> {
  claim result == @record.players.filter(player => is_playing(player)).map(player => player.name)

  @record.players.filter(player => player.is_still_to_choose()).map(player => player.name)
}

// Returns each question so far with its answer, and who asked it.
pub fn Game.history(self) -> List<(Seat, Clue)> {
  claim result.map(((asker, _)) => asker) == @askers
  claim result.map(((_, clue)) => clue) == @record.answers

  List.filled_by(@askers.size, at => (@askers[at], @record.answers[at]))
}

pub fn Game.is_over(self) -> Bool {
  @is_closed or not @record.players.any(player => player.is_still_to_choose())
}

pub fn Game.reveal(self) -> Record? {
  claim (result is not none) == @is_over()
  claim if result is some(record) { record == @record }

  // The secrets are never shown while somebody could still use them.
  claim (result is none)
    == (not @is_closed and any player in @record.players { is_playing(player) })

  if @is_over() { @record } else { none }
}

fn Game.turn_refusal(self, seat: Seat) -> Refusal? {
  if @is_over() { return :game_over }
  if @has_chosen(seat) { return :already_chosen }
  if @asker() != seat { :not_your_turn } else { none }
}

// Asks `keeper` whether `inner` holds, and returns the whole question with its answer.
pub fn Game.ask(edit self, seat: Seat, keeper: Keeper, inner: Statement) -> Clue {
  require seat < @record.players.size

  // A question is refused only out of turn. Whoever has chosen has no turns, nor has a game that's
  // over.
  claim succeeds == ((old self).turns.first() == seat)
  claim if fails { self == old self }
  claim if succeeds { @record.answers == (old self).record.answers + [result] }
  claim if succeeds { @turns == (old self).turns[1..] }
  claim if succeeds {
    @askers == (old self).askers + [seat] and @day() == (old self).day() + 1
  }

  claim @record.players == (old self).record.players and @is_closed == (old self).is_closed

  // What's recorded is the question that was asked, with the keeper's answer on that day.
  claim if succeeds {
    result.statement.topic == inner.topic
      and result.statement.speakers.first() is some(first)
      and first.keeper == keeper
      and first.day == (old self).day()
      and result.statement.speakers[1..] == inner.speakers
  }

  claim if succeeds {
    result.is_true
      == (is_so(@record.secret, inner.speakers, inner.topic)
        != @record.secret.lies(keeper, (old self).day()))
  }

  if @turn_refusal(seat) is some(refusal) { fail refusal }
  asked: List<Speaker> = [Speaker { keeper, day: @day() }]
  statement = Statement { speakers: asked + inner.speakers, topic: inner.topic }
  clue = Clue { is_true: statement.holds_in(@record.secret), statement }
  @record.answers.push(clue)
  @askers.push(seat)
  _ = @turns.remove(0)
  clue
}

// Gives up a turn. Only a question advances the day.
pub fn Game.pass(edit self, seat: Seat) {
  claim succeeds == ((old self).turns.first() == seat)
  claim @turns == if succeeds { (old self).turns[1..] } else { (old self).turns }
  claim @record == (old self).record and @is_closed == (old self).is_closed

  if @turn_refusal(seat) is some(refusal) { fail refusal }
  _ = @turns.remove(0)
}

// One player's turns are gone. The rest stay in order, and nothing else changes for anybody else.
pub spec fn only_retires(before: Game, after: Game, seat: Seat) -> Bool {
  after.turns == before.turns.filter(turn => turn != seat)
    and after.record.answers == before.record.answers
    and after.is_closed == before.is_closed
    and every other, player in before.record.players {
      other == seat or after.record.players.get(other) == player
    }
}

// A player who has chosen has no more turns, so they can't hurry the days on for the others.
pub fn Game.choose(edit self, seat: Seat, door: Keeper) {
  require seat < @record.players.size, @record.players[seat].left_after is none
  claim succeeds == not ((old self).has_chosen(seat) or (old self).is_over())
  claim if succeeds {
    @record.players[seat].choice is some(choice)
      and choice.door == door
      and choice.heard == @record.answers.size
      and @record.players[seat].left_after is none
  }

  claim if fails { self == old self }
  claim if succeeds { only_retires(old self, self, seat) }

  if @is_over() { fail Refusal.game_over }
  if @has_chosen(seat) { fail Refusal.already_chosen }
  @record.players[seat].choice = Choice { door, heard: @record.answers.size }
  @turns.retain(turn => turn != seat)
}

// The player hears nothing after this, but a choice that they've made still stands.
pub fn Game.leave(edit self, seat: Seat) {
  claim @record.players[seat].left_after == @record.answers.size
  claim @record.players[seat].choice == (old self).record.players[seat].choice
  claim only_retires(old self, self, seat)

  @record.players[seat].left_after = @record.answers.size
  @turns.retain(turn => turn != seat)
}

// Ends the current turn, or after the last one, the game.
pub fn Game.time_out(edit self) {
  claim @turns.size < (old self).turns.size or @is_over()
  claim @record == (old self).record
  claim if not (old self).turns.is_empty() { @turns == (old self).turns[1..] and not @is_over() }

  if @turns.is_empty() { @is_closed = true } else { _ = @turns.remove(0) }
}
