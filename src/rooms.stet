// One room, and what each of its members is told. A room only returns its messages, and the hall
// delivers them.
part privacy

import random
import ./ending
import ./games { Game, Seat }
import ./grammar
import ./keepers { Keeper }
import ./matches { Match, Rounds }
import ./narration
import ./points
import ./results { Judgment }
import ./scoreboard

// A notice says that somebody else has come or gone. A player who's far behind may miss it.
pub data Message { to: Text, text: Text, is_notice: Bool = false }

// Nobody can join during a game, so each member then has a seat in it. A game is dropped as soon as
// it's over, and so is a match.
pub type Room {
  pub readonly members: List<Text> = [],
  turn_time: Duration,
  game: Game? = none,
  contest: Match? = none,
  deadline: MonotonicTime? = none,  // when the game's current turn, or its last chance, ends
  // Those who were still to choose when the last game ended, and haven't been told to choose again.
  late_players: List<Text> = [],
}
  // A turn gets its full time, counted from when it began, and nothing that happens during it adds
  // to that. The exceptions finish a change that another method began.
  claim every method except [end_game_or_turn, begin_turn] {
    if @game is some(game) {
      if (old self).game is some(before) and is_same_turn(before, game) {
        @deadline == (old self).deadline
      } else {
        last Clock.monotonic returned now and @deadline == now + @turn_time
      }
    }
  }
  // The clock stops when the game ends.
  claim every method {
    if (old self).game is not none and @game is none { @deadline is none }
  }
  claim every method { @turn_time == (old self).turn_time }
  // A game under way is never swapped for another.
  claim every method {
    if (old self).game is some(before) and @game is some(after) { after.continues(before) }
  }
  // Who is late is settled as a game ends. Only a late player's own choice changes it after that.
  claim every method except [choose, refuse_late_choice] {
    if (old self).game is none or @game is not none { @late_players == (old self).late_players }
  }
  // During a match, the members are some of its players, in its order.
  claim if @contest is some(contest) {
    @members == contest.players().filter(player => @members.has(player))
  }
  // Until somebody leaves, they're all of them, so `start` skips no lead.
  claim every method except [leave] {
    if (old self).has_everyone() { @has_everyone() }
  }
  // Between one start and the next, or a finish, a match changes only as a game ends. It then gets
  // that game's points, once, or it's over if no lead is left. `score_game` is one part of that.
  claim every method except [start, start_match, finish, score_game] {
    if (old self).game is not none and @game is none and (old self).contest is some(before) {
      last results.judge returned judgment
        and @contest
          == if before.leads.is_empty() { none } else { before.plus(points.scores(judgment)) }
    } else {
      @contest == (old self).contest
    }
  }

spec fn Room.has_everyone(self) -> Bool { @contest is none or @contest?.players() == @members }

// The last chance to choose counts as one more turn.
spec fn is_same_turn(before: Game, after: Game) -> Bool {
  seat = before.asker() else return after.asker() is none
  after.asker() == seat and after.turns_left(seat) == before.turns_left(seat)
}

pub table Refusal | message: Str {
  not_in_room     | "You aren't in a room. Type `join ROOM`."
  already_in_room | "You're already in a room. Type `leave` first."
  room_full       | "That room is full."
  game_under_way  | "A game is under way in that room."
  match_under_way | "A match is under way in that room."
  no_game         | "No game is under way. Type `start`."
  no_match        | "No match is under way."
  mid_round       | "Not everyone has led a game in this round yet. Type `start`."
  late_choice     | "Your last game ran out of time. To choose in this one, type it again."
}

pub Refusal is Shown {
  fn text(self) -> Text { @message }
}

pub fn Room.new(turn_time: Duration) -> Room { Room { turn_time } }

fn Room.tell_all(self, text: Str) -> List<Message> { @members.map(to => Message { to, text }) }

// To a player who has just joined, this is the reply to their own command, and not a notice.
fn Room.notify_all(self, about: Str, text: Str) -> List<Message> {
  @members.map(to => Message { to, text, is_notice: to != about })
}

// Gives each member the text that's meant for their seat.
fn Room.tell_each(self, game: Game, text_for: fn(Seat) -> Text) -> List<Message> {
  @members.map(to => Message { to, text: text_for(seat_of(game, to)) })
}

fn seat_of(game: Game, name: Str) -> Seat {
  game.names().find(name) else panic("each member has a seat")
}

// Whether anybody at all could join.
pub fn Room.is_open(self) -> Bool { @contest is none and @refusal_to_seat() is none }

fn Room.refusal_to_seat(self) -> Refusal? {
  if @game is not none { return :game_under_way }
  if @members.size >= games.max_players { :room_full } else { none }
}

pub fn Room.join(edit self, name: Str) -> List<Message> {
  // A match admits only its own players. Anybody who is admitted needs a free seat, and no game.
  claim if (old self).contest is some(contest) and not contest.players().has(name) {
    fails Refusal.match_under_way
  } else {
    succeeds == ((old self).game is none and (old self).members.size < 5)
      and if (old self).game is not none { fails Refusal.game_under_way }
  }

  claim if fails { self == old self }
  claim if succeeds {
    every other: Text {
      @members.has(other) == (other == name or (old self).members.has(other))
    }
  }

  if @contest is some(contest) and not contest.players().has(name) { fail Refusal.match_under_way }
  if @refusal_to_seat() is some(refusal) { fail refusal }
  if @contest is some(contest) {
    @members = contest.players().filter(player => player == name or @members.has(player))
  } else {
    @members.push(name)
  }

  @notify_all(name, "{name} is here. In this room: {@members.join(", ")}. Type `start` to begin.")
}

pub fn Room.leave(edit self, name: Str) -> List<Message> {
  claim @members == (old self).members.filter(member => member != name)

  // Just that player's turns are gone, and the game ends only if nobody else is still playing.
  claim if (old self).game is some(before) and before.names().find(name) is some(seat) {
    (@game is none) == before.waits_only_for(seat)
      and if @game is some(after) {
        after.has_left(seat) and games.only_retires(before, after, seat)
      }
  }

  // If this ends the game, everyone is sent its ending.
  claim if (old self).game is not none and @game is none {
    last Room.end_game returned told and result.ends_with(told)
  }

  // Nobody is then late.
  claim if (old self).game is some(before) and not before.is_over() and @game is none {
    @late_players.is_empty()
  }

  @members.retain(member => member != name)
  proof if @contest is some(contest) {
    stays_in_order(contest.players(), (old self).members, @members, name)
  }

  news = @notify_all(name, "{name} has left.")
  edit game = @game else return news
  seat = seat_of(game, name)
  was_their_turn = game.asker() == seat
  game.leave(seat)
  news + @end_game_or_turn(was_their_turn)
}

// Those who stay are in the same order as before.
proof fn stays_in_order(players: [Text], before: [Text], after: [Text], leaver: Str) {
  require after == before.filter(member => member != leaver)
  claim players.filter(player => before.has(player)).filter(member => member != leaver)
    == players.filter(player => after.has(player))

  if players.last() is some(last) {
    stays_in_order(players[..players.size - 1], before, after, leaver)
  }
}

pub fn Room.start(edit self) -> List<Message> {
  claim succeeds == ((old self).game is none)

  claim if (old self).game is not none { fails Refusal.game_under_way and self == old self }

  // Outside a match, a game always begins, and seats the members in order.
  claim if succeeds and (old self).contest is none {
    last Room.begin returned told
      and result == told
      and @game is some(game)
      and game.names() == (old self).members
      and @contest is none
  }

  // In a match, the next lead whose player is here begins a game, and that player asks first. If
  // there's no such lead, the match is over.
  claim if succeeds and (old self).contest is some(before) {
    @members == (old self).members
      and if @contest is some(after) {
        last Match.take_lead returned some(lead)
          and after.took_lead(before, @members, lead)
          and @game is some(game)
          and game.names() == lead.order_of_turns(@members)
          and game.asker() == 0
      } else {
        @game is none and every lead in before.leads { not @members.has(lead.leader) }
      }
  }

  // It adds just a heading to the usual opening.
  claim if succeeds and @contest is some(contest) {
    last Match.take_lead returned some(lead)
      and last Room.begin returned told
      and result == @tell_all(scoreboard.heading(contest, lead)) + told
  }

  // Each game has a secret of its own, drawn as it starts.
  claim if succeeds and @game is some(game) {
    last keepers.random_arrangement returned secret and game.is_played_on(secret)
  }

  if @game is not none { fail Refusal.game_under_way }
  var contest = @contest.take() else return @begin(draw_game(@members))

  // With no lead left, the match isn't put back, and so it's over.
  lead =
    contest.take_lead(@members) else return @tell_all(scoreboard.final_result(contest, @members))
  news = @tell_all(scoreboard.heading(contest, lead))
  @contest = contest
  news + @begin(draw_game(lead.order_of_turns(@members)))
}

pub fn Room.start_match(edit self, rounds: Rounds) -> List<Message> {
  require not @members.is_empty()
  claim succeeds == ((old self).contest is none and (old self).game is none)
  claim if (old self).contest is not none {
    fails Refusal.match_under_way
  } else if (old self).game is not none {
    fails Refusal.game_under_way
  }

  claim if fails { self == old self }

  // The players are the members, in their present order, and the first game begins at once.
  claim if succeeds {
    fresh = Match((old self).members, rounds)
    @contest is some(contest)
      and contest.took_lead(fresh, @members, fresh.leads.first())
      and @game is some(game)
      and game.names() == (old self).members
  }

  // It adds just an announcement to what `start` tells.
  claim if succeeds and @contest is some(contest) {
    last Room.start returned told and result == @tell_all(scoreboard.opening(contest)) + told
  }

  if @contest is not none { fail Refusal.match_under_way }
  if @game is not none { fail Refusal.game_under_way }
  contest = Match(@members, rounds)
  spec fresh = contest

  // The first lead is the first member's, so `start` won't skip it.
  prove contest.leads.first() is some(lead) and lead.leader == @members[0]
  news = @tell_all(scoreboard.opening(contest))
  @contest = contest
  told = @start()

  // So it takes just that lead.
  prove @contest is some(after) and after.leads.size == fresh.leads.size - 1
  prove @contest is some(after) and after.took_lead(fresh, @members, fresh.leads.first())

  // Its order of turns starts from the first member, and so is the members' own.
  prove @game is some(game)
    and game.names() == fresh.leads[0].order_of_turns(@members)
    and @members.find(@members[0]) == 0
  news + told
}

pub fn Room.finish(edit self, name: Str) -> List<Message> {
  // Between a match's games, it's refused only to keep the leads even when nobody is away.
  claim if (old self).contest is some(before) {
    if (old self).game is not none {
      fails Refusal.game_under_way
    } else if before.has_even_leads()
        or any player in before.players() { not @members.has(player) } {
      succeeds
    } else {
      fails Refusal.mid_round
    }
  } else {
    fails Refusal.no_match
  }

  claim if fails { self == old self }

  // Every member is sent the match's end, on the totals that it had. The room is then ordinary.
  claim if succeeds and (old self).contest is some(before) {
    result.size == @members.size and every at, message in result {
      message.to == @members[at] and message.text == scoreboard.early_finish(name, before, @members)
    }
  }

  claim if succeeds {
    @contest is none and @game is none and @members == (old self).members
  }

  // Nobody escapes a game that's going badly, or takes the title while everyone is here and a
  // rival is owed more leads.
  claim @game == (old self).game
  claim if succeeds and (old self).contest is some(before) and @members == before.players() {
    every rival in @members, member in @members {
      before.leads.count(lead => lead.leader == rival)
        <= before.leads.count(lead => lead.leader == member)
    }
  }

  contest = @contest else fail Refusal.no_match
  if @game is not none { fail Refusal.game_under_way }
  if not contest.can_be_cut_short(@members) { fail Refusal.mid_round }
  news = @tell_all(scoreboard.early_finish(name, contest, @members))
  @contest = none
  news
}

fn draw_game(names: [Text]) -> Game {
  var rng = random.new(Random.bytes(8).load_le64(0))
  Game(keepers.random_arrangement(), names, edit rng)
}

// This is apart from the drawing of secrets so that a proof can compare two openings.
fn Room.begin(edit self, take game: Game) -> List<Message> {
  proved require @game is none, not game.is_over()

  news = @tell_all(narration.opening(game, @turn_time))
    + @tell_each(game, seat => narration.private_fact(game, seat))
  @game = game

  // Asking first is an advantage, so it goes round. In a match, the leads see to that.
  if @contest is none {
    first = @members.remove(0)
    @members.push(first)
  }

  news + @begin_turn()
}

pub fn Room.log(self, name: Str) -> Text {
  claim succeeds == (@game is not none)

  game = @game else fail Refusal.no_game
  narration.log(game, seat_of(game, name))
}

pub fn Room.score(self) -> Text {
  claim if @contest is some(contest) {
    succeeds and result == scoreboard.totals(contest, @members)
  } else {
    fails Refusal.no_match
  }

  scoreboard.totals(@contest else fail Refusal.no_match, @members)
}

spec fn Room.is_turn_of(self, name: Str) -> Bool {
  @game is some(game) and game.asker() is some(seat) and game.name(seat) == name
}

pub fn Room.ask(edit self, name: Str, words: Str) -> List<Message> {
  // Only the player whose turn it is can ask, and they're refused only if it can't be read.
  claim if succeeds { (old self).is_turn_of(name) }
  claim if (old self).game is some(before) and before.names().find(name) is some(seat) {
    succeeds == (before.asker() == seat and grammar.parse_question(words, before.day()) returns _)
  }

  // It uses one turn and one day.
  claim if succeeds and (old self).game is some(before) {
    @game is some(after) and after.is_one_turn_after(before, days: 1)
  }

  // Every member hears the question and its answer, as the game recorded them.
  claim if succeeds {
    @game is some(game)
      and game.history().last() is some((asker, clue))
      and game.name(asker) == name
      and every at, member in @members {
        result.get(at) is some(message)
          and message.to == member
          and message.text == narration.exchange(name, clue)
      }
  }

  edit game = @game else fail Refusal.no_game
  seat = seat_of(game, name)
  question = grammar.parse_question(words, game.day())
  clue = game.ask(seat, question.keeper, question.inner)
  @tell_all(narration.exchange(name, clue)) + @begin_turn()
}

pub fn Room.pass(edit self, name: Str) -> List<Message> {
  // Only the player whose turn it is can pass, and they're never refused.
  claim if succeeds { (old self).is_turn_of(name) }
  claim if (old self).game is some(before) and before.names().find(name) is some(seat) {
    succeeds == (before.asker() == seat)
  }

  // It uses the turn, and no day.
  claim if succeeds and (old self).game is some(before) {
    @game is some(after) and after.is_one_turn_after(before, days: 0)
  }

  edit game = @game else fail Refusal.no_game
  game.pass(seat_of(game, name))
  @tell_all("{name} passes.") + @begin_turn()
}

pub fn Room.choose(edit self, name: Str, door: Keeper) -> List<Message> {
  spec is_late = (old self).is_late_to_choose(name)

  // A late choice is sent back to its player alone, and costs nothing.
  claim if is_late {
    succeeds
      and result == [Message { to: name, text: narration.refusal(Refusal.late_choice.message) }]
      and @game == (old self).game
      and @late_players == (old self).late_players.filter(other => other != name)
  } else if @game is not none {
    @late_players == (old self).late_players
  }

  // Any other is refused only if it's a second choice.
  claim if not is_late
      and (old self).game is some(before)
      and not before.is_over()
      and before.names().find(name) is some(seat) {
    succeeds == (before.door_chosen(seat) is none)
  }

  // It's of the door that was named, takes away just that player's turns, and ends the game only if
  // nobody else is playing.
  claim if succeeds
      and not is_late
      and (old self).game is some(before)
      and before.names().find(name) is some(seat) {
    (@game is none) == before.waits_only_for(seat)
      and if @game is some(after) {
        after.door_chosen(seat) == door and games.only_retires(before, after, seat)
      }
  }

  // If this ends the game, everyone is sent its ending, and nobody is late.
  claim if succeeds and @game is none {
    last Room.end_game returned told and result.ends_with(told) and @late_players.is_empty()
  }

  edit game = @game else fail Refusal.no_game
  if @late_players.has(name) and not game.has_answers() { return @refuse_late_choice(name) }
  seat = seat_of(game, name)
  was_their_turn = game.asker() == seat
  game.choose(seat, door)
  own = "You choose {door.title}'s door."
  news = @members.map(to => Message {
    to,
    text: if to == name { own } else { "{name} has chosen a door." },
  })

  news + @end_game_or_turn(was_their_turn)
}

// A late player's first choice may have been meant for the last game, until there's been an answer.
spec fn Room.is_late_to_choose(self, name: Str) -> Bool {
  @late_players.has(name) and @game is some(game) and game.last_answer() is none
}

// Unlike other refusals, this isn't a failure, since the hall would then undo the change that lets
// the player's next choice stand.
fn Room.refuse_late_choice(edit self, name: Str) -> List<Message> {
  @late_players.retain(other => other != name)
  [Message { to: name, text: narration.refusal(Refusal.late_choice.message) }]
}

pub fn Room.is_overdue(self, now: MonotonicTime) -> Bool {
  claim result == (@deadline is some(deadline) and deadline <= now)

  @deadline is some(deadline) and now >= deadline
}

pub fn Room.time_out(edit self) -> List<Message> {
  // The turn is over, and after the last one, so is the game.
  claim if (old self).game is some(before) and @game is some(after) {
    not is_same_turn(before, after)
  }

  // It costs that one turn, and no day.
  claim if (old self).game is some(before) and before.asker() is not none {
    @game is some(after) and after.is_one_turn_after(before, days: 0)
  }

  // If this ends the game, everyone is sent its ending.
  claim if @game is none { last Room.end_game returned told and result.ends_with(told) }

  // Whoever was still to choose in it is then late.
  claim if (old self).game is some(before) and @game is none {
    @late_players == before.still_to_choose()
  }

  edit game = @game else panic("only a room with a game has a deadline")
  asker = game.asker()
  game.time_out()
  seat = asker else return @tell_all("Time is up.") + @end_game()
  @tell_all("{game.name(seat)} ran out of time.") + @begin_turn()
}

// After a player has chosen or left, this ends the game if nobody is still to choose. Otherwise it
// ends the turn, if that was theirs.
fn Room.end_game_or_turn(edit self, was_their_turn: Bool) -> List<Message> {
  claim @members == (old self).members
  claim (old self).game is some(game) and @game == if game.is_over() { none } else { game }
  claim if @game is some(game) {
    result.size == (if was_their_turn { @members.size } else { 0 })
      and every at, message in result {
        message.to == @members[at]
          and message.text == narration.prompt(game, seat_of(game, message.to))
      }
  }

  claim if @game is none { last Room.end_game returned told and result == told }

  game = @game else panic("a game is under way")
  if game.is_over() { return @end_game() }
  if was_their_turn { @begin_turn() } else { [] }
}

// Sets the clock for a new turn, or for the last chance, and prompts each member.
fn Room.begin_turn(edit self) -> List<Message> {
  // A game that's over is never left to wait for a turn.
  proved require @game is some(game) and not game.is_over()
  claim @members == (old self).members and @game == (old self).game
  claim @game is some(game) and result.size == @members.size and every at, message in result {
    message.to == @members[at] and message.text == narration.prompt(game, seat_of(game, message.to))
  }

  game = @game else panic("a game is under way")
  @deadline = Clock.monotonic() + @turn_time
  @tell_each(game, seat => narration.prompt(game, seat))
}

// Drops the game, which is over, and tells each member its ending.
fn Room.end_game(edit self) -> List<Message> {
  proved require @game is some(game) and game.is_over()
  claim @members == (old self).members and @game is none
  claim (old self).game is some(game) and @late_players == game.still_to_choose()

  // The ending and the points are those of the game that they played.
  claim (old self).game?.reveal() is some(record)
    and last results.judge returned judgment
    and judgment == results.judge(record)
    and last Room.score_game(_, judgment) returned match_news
    and result.size == @members.size
    and every at, message in result {
      message.to == @members[at] and message.text == ending.text(record, judgment, match_news)
    }

  game = @game.take() else panic("a game is under way")
  record = game.reveal() else panic("the game is over")
  @deadline = none
  @late_players = game.still_to_choose()
  judgment = results.judge(record)
  match_news = @score_game(judgment)
  @tell_all(ending.text(record, judgment, match_news))
}

// Adds a game's points to the match, which is then over if no lead is left. Returns what the
// scoreboard says of that, or none outside a match.
fn Room.score_game(edit self, judgment: Judgment) -> Text? {
  claim if (old self).contest is some(before) {
    scores = points.scores(judgment)
    after = before.plus(scores)
    if before.leads.is_empty() {
      @contest is none and result == scoreboard.after_last_game(scores, after, @members)
    } else {
      @contest == after and result == scoreboard.after_game(scores, after, @members)
    }
  } else {
    @contest is none and result is none
  }

  before = try @contest.take()
  scores = points.scores(judgment)
  after = before.plus(scores)
  if after.leads.is_empty() { return scoreboard.after_last_game(scores, after, @members) }
  news = scoreboard.after_game(scores, after, @members)
  @contest = after
  news
}
