// Random games and matches, in which each player has to be sent just what the referee expects.
// Each test, at the end of the file, lists the habits that its players have.
import random
import server/scenarios { close, wait, write_bytes }
import ../referee { Action, Heard, Question, Referee }
import ./steps { keeper_names, send, sign_in, with_server }

// Who does what.
type Move = (Text, Action)

// For each move, the habits in the list that applies are tried in order until one suggests a move.
data Habits {
  between_games: List<fn(Referee, edit random.Rng) -> Move?>,
  during_games: List<fn(Referee, edit random.Rng) -> Move?>,
}

fn Habits.next_move(self, model: Referee, edit rng: random.Rng) -> Move {
  for habit in if model.turn_began() is none { @between_games } else { @during_games } {
    if habit(model, edit rng) is some(move) { return move }
  }

  panic("the last habit in a list always suggests a move")
}

fn random_name(edit rng: random.Rng) -> Text { referee.names[rng.below(referee.names.size)] }

fn random_keeper(edit rng: random.Rng) -> Text { keeper_names[rng.below(5)] }

fn random_question(today: Int, edit rng: random.Rng) -> Question {
  keeper = random_keeper(edit rng)
  doors = rng.sample(keeper_names, rng.below(4)).map(door => copy door)
  var speakers = List<(Text, Int)>()

  // Half of the questions are open to everyone, so that some games are won.
  if rng.chance(0.5) {
    speakers.push((keeper, today))
  } else {
    for _ in 0..rng.below(5) {
      speakers.push((random_keeper(edit rng), today + rng.between(-3, 3)))
    }
  }

  if doors.is_empty() {
    speakers.push((random_keeper(edit rng), today + rng.between(-3, 3)))
  }

  Question { keeper, speakers, doors }
}

// Mostly, somebody joins the room or starts a game.
fn start_games(model: Referee, edit rng: random.Rng) -> Move? {
  if not rng.chance(0.8) { return none }
  anyone = random_name(edit rng)
  (anyone, if model.members.has(anyone) and rng.chance(0.5) { :start } else { :join })
}

// Somebody joins the room, or starts a match or its next game. A match waits for three players.
fn start_matches(model: Referee, edit rng: random.Rng) -> Move? {
  anyone = random_name(edit rng)
  if not model.members.has(anyone) { return (anyone, :join) }
  if model.has_match() { return (anyone, :start) }
  (anyone, if model.members.size < 3 { :score } else { :start_match(rng.between(1, 2)) })
}

// Mostly this keeps a game going, but anybody may try any of a game's commands at any time.
fn try_anything(model: Referee, edit rng: random.Rng) -> Move? {
  anyone = random_name(edit rng)
  asker = if rng.chance(0.8) { model.asker() else anyone } else { anyone }
  match rng.below(30) {
    0 => (anyone, :join)
    1 => (anyone, :start)
    2 => (anyone, :leave)
    3 => (anyone, :reconnect)
    4..=7 => (anyone, :log)
    8 => (anyone, :choose(random_keeper(edit rng)))
    9..=11 => (anyone, :choose(model.evident_exit() else random_keeper(edit rng)))
    12..=14 => (asker, :pass)
    else => (asker, :ask(random_question(model.day(), edit rng)))
  }
}

// The players are quick to find the exit and choose it, so that whole matches are played and
// scored. Some of their questions go through their own facts.
fn play_to_win(model: Referee, edit rng: random.Rng) -> Move? {
  anyone = random_name(edit rng)
  asker = model.asker() else return (anyone, :choose(model.exit_known_to(anyone) else "Elm"))
  for name in [anyone, asker] {
    if model.exit_known_to(name) is some(door) and rng.chance(0.7) { return (name, :choose(door)) }
  }

  if rng.chance(0.1) { return (asker, :choose(random_keeper(edit rng))) }
  var speakers: List<(Text, Int)> = [("Ash", model.day())]
  if rng.chance(0.5) {
    speakers.push(model.subject_of_fact(asker) else panic("no fact"))
  }

  doors = rng.sample(keeper_names, 2).map(door => copy door)
  (asker, :ask(Question { keeper: "Ash", speakers, doors }))
}

// Now and then, somebody comes, goes or types a match's command, whether or not it fits.
fn interrupt(_model: Referee, edit rng: random.Rng) -> Move? {
  if not rng.chance(0.15) { return none }
  odd: List<Action> = [:join, :leave, :reconnect, :score, :score, :start, :start_match(5)]
  (random_name(edit rng), odd[rng.below(odd.size)])
}

// Somebody types `finish`: often between a match's games, and seldom at any other time.
fn try_to_finish(model: Referee, edit rng: random.Rng) -> Move? {
  is_between_games = model.has_match() and model.turn_began() is none
  if not rng.chance(if is_between_games { 0.4 } else { 0.05 }) { return none }
  (random_name(edit rng), :finish)
}

// The players often step out, and mostly come straight back.
fn step_out(model: Referee, edit rng: random.Rng) -> Move? {
  for name in referee.names {
    if not model.members.has(name) and rng.chance(0.8) { return (name, :join) }
  }

  if not rng.chance(0.3) { return none }
  (random_name(edit rng), if rng.chance(0.5) { :leave } else { :reconnect })
}

// Now and then, somebody chooses with no evidence, perhaps just as a game begins.
fn choose_blindly(_model: Referee, edit rng: random.Rng) -> Move? {
  if not rng.chance(0.1) { return none }
  (random_name(edit rng), :choose(random_keeper(edit rng)))
}

// The players mostly pass, and then let the last chance go by.
fn stall(model: Referee, edit rng: random.Rng) -> Move? {
  asker = model.asker() else return (random_name(edit rng), :log)
  if rng.chance(0.85) { (asker, :pass) } else { none }
}

fn act(name: Str, action: Action, today: Int) -> Text {
  match action {
    :join => send(name, "join attic")
    :leave => send(name, "leave")
    :reconnect => {
      close(name)
      sign_in(name)
      ""
    }
    :start => send(name, "start")
    :start_match(rounds) => send(name, "match {rounds}")
    :finish => send(name, "finish")
    :score => send(name, "score")
    :ask(question) => {
      words = question.words(day => match day - today {
        -1 => "yesterday"
        0 => "today"
        1 => "tomorrow"
        else => "on day {day}"
      })

      send(name, "ask {words}")
    }
    :pass => send(name, "pass")
    :choose(door) => send(name, "choose {door}")
    :log => send(name, "log")
  }
}

// Collects what has arrived for each player, and takes little of the turn's time to do so.
fn hear_all() -> Heard {
  Map.of(referee.names, name => (copy name, write_bytes(name, "", 10ms).bytes().utf8_lossy()))
}

// Lets half of a fresh turn go by, or all that's left of an older one.
fn dawdle(edit model: Referee) -> Heard {
  began = model.turn_began() else Clock.monotonic()
  used = Clock.monotonic() - began
  if used < 1m {
    wait(90s)
    return hear_all()
  }

  wait(177s - used)
  expect hear_all().all((_, text) => text == "")

  // Listening ends as soon as the news arrives, so the referee starts the next turn on time.
  witness = model.members[0]
  news = write_bytes(witness, "", 5s).bytes().utf8_lossy()
  var heard = hear_all()
  heard[witness] = news + heard[witness]
  model.time_out(heard)
  heard
}

// `dawdling` is the share of the steps in which time passes, and nobody moves.
fn play_against_referee(seed: u32, habits: Habits, steps: Int, dawdling: F64) {
  with_server(() => {
    var rng = random.new(seed), model = Referee()
    for name in referee.names { sign_in(name) }
    for _ in 0..steps {
      if rng.chance(dawdling) {
        heard = dawdle(edit model)
        expect heard == model.take_owed()
        continue
      }

      (name, action) = habits.next_move(model, edit rng)
      reply = act(name, action, model.day())
      var heard = hear_all()
      heard[name] = reply + heard[name]
      model.follow(name, action, heard)
      expect heard == model.take_owed()
    }
  })
}

test "whatever players do, each is sent just what the referee expects, on time" (seed: u32)
    with scenarios {
  habits = Habits { between_games: [start_games, try_anything], during_games: [try_anything] }

  play_against_referee(seed, habits, steps: 80, dawdling: 0.2)
}

test "in matches too, each is sent just what the referee expects" (seed: u32) with scenarios {
  habits = Habits {
    between_games: [interrupt, start_matches],
    during_games: [interrupt, play_to_win],
  }

  play_against_referee(seed, habits, steps: 150, dawdling: 0.05)
}

test "when matches are finished early, each is sent just what the referee expects" (seed: u32)
    with scenarios {
  habits = Habits {
    between_games: [try_to_finish, interrupt, start_matches],
    during_games: [try_to_finish, interrupt, play_to_win],
  }

  play_against_referee(seed, habits, steps: 150, dawdling: 0.05)
}

test "when players step out between games, each is sent just what the referee expects" (seed: u32)
    with scenarios {
  habits = Habits {
    between_games: [step_out, try_to_finish, interrupt, start_matches],
    during_games: [interrupt, play_to_win],
  }

  play_against_referee(seed, habits, steps: 150, dawdling: 0.05)
}

test "when games run out of time, each is sent just what the referee expects" (seed: u32)
    with scenarios {
  habits = Habits {
    between_games: [choose_blindly, step_out, try_to_finish, interrupt, start_matches],
    during_games: [choose_blindly, stall, try_anything],
  }

  play_against_referee(seed, habits, steps: 150, dawdling: 0.3)
}
