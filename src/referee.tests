// A plain model of one room, written from README.md and NOTES.md, that says exactly what each
// player is sent. It uses none of the server's code, and never learns a game's secrets: all that it
// takes from the server is each player's own fact and each yes or no. So any other text is a leak
// or a mistake. When a game ends, the judge checks those against the secrets.
import ./judge { Player, Report, keepers }

pub const names = ["ann", "bob", "cy", "di"]

// Each speaker is a keeper and a day. With no doors, the last of them is asked about as a liar.
pub data Question { keeper: Text, speakers: List<(Text, Int)>, doors: List<Text> }

pub type Action =
  | join
  | leave
  | reconnect
  | start
  | start_match(Int)
  | finish
  | score
  | ask(Question)
  | pass
  | choose(Text)
  | log

// What each player was sent after one action.
pub type Heard = Map<Text, Text>

data Game {
  seats: List<Player>,
  turns_left: List<Int>,
  asker: Int? = 0,
  exchanges: List<Text> = [],
  answers: List<Report> = [],
  turn_began: MonotonicTime,
  must_repeat: List<Text>,  // whose first choice may have been meant for the game before
}

fn Game.day(self) -> Int { @exchanges.size + 1 }

fn Game.seat_of(self, name: Str) -> Int {
  @seats.find_where(seat => seat.name == name) else panic("{name} has no seat")
}

fn Game.prompt(self, name: Str) -> Text {
  at = @asker else return "There are no more questions. It's the last chance to choose."
  asker = @seats[at]
  if asker.name != name { return "It's day {@day()}, and {asker.name}'s turn." }
  turns = if @turns_left[at] == 1 { "1 turn" } else { "{@turns_left[at]} turns" }
  "It's day {@day()}, and your turn: ask, pass or choose. You have {turns} left."
}

data Match {
  players: List<Text>,
  rounds: Int,
  leads_gone: Int = 0,
  points: List<(Text, Int)> = [],  // from every finished game
}

fn Match.is_over(self) -> Bool { @leads_gone == @rounds * @players.size }

fn Match.total(self, name: Str) -> Int { @points.filter(one => one.0 == name).sum(one => one.1) }

fn Match.highest(self) -> Int {
  @players.map(name => @total(name)).max() else panic("no players")
}

fn Match.totals(self, members: [Text]) -> Text {
  var entries = List<Text>()
  for total in reverse 0..@highest() + 1 {
    for name in @players.filter(player => @total(player) == total) {
      entries.push(if members.has(name) { "{name} {total}" } else { "{name} {total} (away)" })
    }
  }

  "Totals: {entries.join(", ")}."
}

fn Match.outcome(self) -> Text {
  if @highest() == 0 { return "Nobody wins the match." }
  var best = @players.filter(name => @total(name) == @highest())
  last = best.pop() else panic("the highest total is somebody's")
  if best.is_empty() {
    "{last} wins the match!"
  } else {
    "{best.join(", ")} and {last} share the match!"
  }
}

// `on_day` words a day, as a player types it or as the server reads it out.
pub fn Question.words(self, on_day: fn(Int) -> Text) -> Text {
  var text = "{@keeper} whether "
  for at, (keeper, day) in @speakers {
    if @doors.is_empty() and at == @speakers.size - 1 { return "{text}{keeper} lies {on_day(day)}" }

    text.add("{keeper} would say {on_day(day)} that ")
  }

  "{text}{@doors.join(" or ")} leads out"
}

// Every sentence that a fact may be, and what it means.
fn all_facts() -> Map<Text, Report> {
  var facts = Map<Text, Report>()
  for keeper in keepers {
    for day in 1..=6 {
      start = "On day {day}, {keeper}"
      facts["{start} lies."] = Report.of([(keeper, day)], [], true)
      facts["{start} tells the truth."] = Report.of([(keeper, day)], [], false)
      for at, first in keepers {
        for second in keepers[at + 1..] {
          for answer in ["yes", "no"] {
            fact = "{start} would say {answer} if asked whether {first} or {second} leads out."
            facts[fact] = Report.of([(keeper, day)], [first, second], answer == "yes")
          }
        }
      }
    }
  }

  facts
}

pub type Referee {
  pub readonly members: List<Text> = [],
  game: Game? = none,
  contest: Match? = none,
  caught_out: List<Text> = [],  // who hadn't chosen when time ended the last game
  owed: Heard = Map(),
}

pub fn Referee.new() -> Referee { Referee {} }

pub fn Referee.day(self) -> Int { @game?.day() else 1 }

pub fn Referee.asker(self) -> Text? {
  game = try @game
  game.seats[try game.asker].name
}

pub fn Referee.evident_exit(self) -> Str? { judge.evident_exit((try @game).answers) }

// The door that a player's own evidence shows, if it does.
pub fn Referee.exit_known_to(self, name: Str) -> Str? {
  game = try @game
  seat = try game.seats.first_where(seat => seat.name == name)
  judge.evident_exit(game.answers + [seat.meaning])
}

// The keeper and day that a player's fact is about.
pub fn Referee.subject_of_fact(self, name: Str) -> (Text, Int)? {
  seat = try (try @game).seats.first_where(seat => seat.name == name)
  (keeper, day) = seat.meaning.speakers[0]
  (copy keepers[keeper], day)
}

pub fn Referee.has_match(self) -> Bool { @contest is not none }

pub fn Referee.turn_began(self) -> MonotonicTime? { @game?.turn_began }

// Returns what each player should have been sent since this was last called.
pub fn Referee.take_owed(edit self) -> Heard {
  owed = replace(edit @owed, Map())
  Map.of(names, name => (copy name, owed.get(name) else ""))
}

fn Referee.tell(edit self, name: Str, text: Str) { @owed.get_or_insert(name, "").add("{text}\n") }

fn Referee.tell_all(edit self, text: Str) {
  for member in copy @members { @tell(member, text) }
}

fn Referee.refusal(self, name: Str, action: Action) -> Str? {
  if action is :reconnect { return none }
  if action is :join {
    if @members.has(name) { return "You're already in a room. Type `leave` first." }
    if @contest is some(contest) and not contest.players.has(name) {
      return "A match is under way in that room."
    }

    return if @game is none { none } else { "A game is under way in that room." }
  }

  if not @members.has(name) { return "You aren't in a room. Type `join ROOM`." }
  if action is :leave { return none }
  if action is :score {
    return if @contest is none { "No match is under way." } else { none }
  }

  if action is :finish {
    contest = @contest else return "No match is under way."
    if @game is not none { return "A game is under way in that room." }
    is_anybody_away = @members.size < contest.players.size
    if is_anybody_away or contest.leads_gone % contest.players.size == 0 { return none }
    return "Not everyone has led a game in this round yet. Type `start`."
  }

  if action is :start_match(_) and @contest is not none {
    return "A match is under way in that room."
  }

  if action is :start | :start_match(_) {
    return if @game is none { none } else { "A game is under way in that room." }
  }

  game = @game else return "No game is under way. Type `start`."
  if action is :log { return none }
  if game.seats[game.seat_of(name)].choice is not none { return "You've already chosen a door." }
  if action is :choose(_) or @asker() == name { none } else { "It isn't your turn." }
}

pub fn Referee.follow(edit self, name: Str, action: Action, heard: Heard) {
  if @refusal(name, action) is some(reason) { return @tell(name, "! {reason}") }
  match action {
    :join => {
      @members.push(name)
      if @contest is some(contest) {
        @members.sort_by(member => contest.players.find(member) else 0)
      }

      @tell_all("{name} is here. In this room: {@members.join(", ")}. Type `start` to begin.")
    }
    :leave => {
      @leave(name, heard)
      @tell(name, "You've left the room.")
    }
    :reconnect => if @members.has(name) { @leave(name, heard) }
    :start => @start(heard)
    :start_match(rounds) => {
      length = if rounds == 1 { "1 round" } else { "{rounds} rounds" }
      @tell_all("A match of {length} begins: {@members.join(", ")}.")
      @contest = Match { players: @members, rounds }
      @start(heard)
    }
    :finish => {
      contest = @contest.take() else panic("no match")
      @tell_all("{name} finishes the match.")
      @tell_all(contest.totals(@members))
      @tell_all(contest.outcome())
    }
    :score => @tell(name, (@contest else panic("no match")).totals(@members))
    :ask(question) => @ask(name, question, heard)
    :pass => {
      @tell_all("{name} passes.")
      @next_turn()
    }
    :choose(door) => @choose(name, door, heard)
    :log => {
      game = @game else panic("no game")
      @tell(name, "Only you know: {game.seats[game.seat_of(name)].fact}")
      for exchange in game.exchanges { @tell(name, exchange) }
      @tell(name, game.prompt(name))
    }
  }
}

pub fn Referee.time_out(edit self, heard: Heard) {
  if @asker() is some(name) {
    @tell_all("{name} ran out of time.")
    @next_turn()
  } else {
    game = @game else panic("no game")
    @caught_out = @members.filter(name => game.seats[game.seat_of(name)].choice is none)
    @tell_all("Time is up.")
    @end(heard)
  }
}

fn Referee.start(edit self, heard: Heard) {
  var contest = @contest.take() else {
    @deal(@members, heard)
    @members = @members[1..] + @members[..1]
    return
  }

  count = contest.players.size
  while not contest.is_over() {
    lead = contest.leads_gone
    contest.leads_gone += 1
    order = List.filled_by(count, step => contest.players[(lead + step) % count])
    if not @members.has(order[0]) { continue }
    @tell_all("Round {lead / count + 1} of {contest.rounds}, led by {order[0]}.")
    @contest = contest
    return @deal(order.filter(name => @members.has(name)), heard)
  }

  @tell_all(contest.totals(@members))
  @tell_all(contest.outcome())
}

fn Referee.deal(edit self, order: [Text], heard: Heard) {
  @tell_all("A new game begins. Order of turns: {order.join(", ")}.")
  @tell_all("Each turn has a limit of 180s. Type `rules` for how to ask.")
  facts = all_facts()
  seats = order.map(name => {
    fact = heard[name].cut_text("Only you know: ").1?.cut('\n').0 else ""
    expect facts.has(fact)
    Player { name, fact, meaning: facts[fact] }
  })

  for seat in seats { @tell(seat.name, "Only you know: {seat.fact}") }
  @game = Game {
    turns_left: List.filled(seats.size, 4),
    seats,
    turn_began: Clock.monotonic(),
    must_repeat: replace(edit @caught_out, []),
  }

  @prompt_all()
}

fn Referee.ask(edit self, name: Str, question: Question, heard: Heard) {
  edit game = @game else panic("no game")
  is_yes = heard[name].contains("says YES.")
  exchange = "Day {game.day()}: {name} asks {question.words(day => "on day {day}")}.\n"
    + "  {question.keeper} says {if is_yes { "YES" } else { "NO" }}."
  asked: List<(Text, Int)> = [(question.keeper, game.day())]
  game.answers.push(Report.of(asked + question.speakers, question.doors, is_yes))
  game.exchanges.push(exchange)
  @tell_all(exchange)
  @next_turn()
}

fn Referee.choose(edit self, name: Str, door: Str, heard: Heard) {
  edit game = @game else panic("no game")
  if game.must_repeat.has(name) and game.answers.is_empty() {
    game.must_repeat.retain(other => other != name)
    return @tell(name, "! Your last game ran out of time. To choose in this one, type it again.")
  }

  game.seats[game.seat_of(name)].choice = (copy door, game.day())
  @tell(name, "You choose {door}'s door.")
  for other in @members.filter(member => member != name) {
    @tell(other, "{name} has chosen a door.")
  }

  @retire(name, heard)
}

fn Referee.leave(edit self, name: Str, heard: Heard) {
  @members.retain(member => member != name)
  if @members.is_empty() {
    @contest = none
    @caught_out = []
  }

  @tell_all("{name} has left.")
  edit game = @game else return
  game.seats[game.seat_of(name)].left_on = game.day()
  @retire(name, heard)
}

fn Referee.retire(edit self, name: Str, heard: Heard) {
  edit game = @game else panic("no game")
  game.turns_left[game.seat_of(name)] = 0
  if game.seats.all(seat => seat.choice is not none or seat.left_on is not none) {
    @end(heard)
  } else if @asker() == name {
    @next_turn()
  }
}

// The turn goes to the next player round the table who has one left.
fn Referee.next_turn(edit self) {
  edit game = @game else panic("no game")
  last = game.asker else panic("no turn to end")
  if game.turns_left[last] > 0 { game.turns_left[last] -= 1 }
  round = List.filled_by(game.seats.size, step => (last + 1 + step) % game.seats.size)
  game.asker = round.first_where(at => game.turns_left[at] > 0)
  game.turn_began = Clock.monotonic()
  @prompt_all()
}

fn Referee.prompt_all(edit self) {
  game = @game else panic("no game")
  for member in copy @members { @tell(member, game.prompt(member)) }
}

fn Referee.end(edit self, heard: Heard) {
  game = @game.take() else panic("no game")
  witness = @members.first() else return
  ending = judge.ending(game.seats, game.answers, heard[witness])
  var contest = @contest.take() else return @tell_all("{ending.text} Type `start` to play again.")
  points = List.filled_by(game.seats.size, at => (game.seats[at].name, ending.points[at]))
  contest.points.extend(points)
  @tell_all(ending.text)
  @tell_all("Points: {points.map(((name, earned)) => "{name} {earned}").join(", ")}.")
  @tell_all(contest.totals(@members))
  if contest.is_over() { return @tell_all(contest.outcome()) }
  @tell_all("Type `start` for the next game.")
  @contest = contest
}
