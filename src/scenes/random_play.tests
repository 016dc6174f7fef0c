// Random games and matches, in which each player has to be sent just what the referee expects.
import random
import server/scenarios { close, wait, write_bytes }
import ../referee { Action, Heard, Question, Referee }
import ./steps { keeper_names, send, sign_in, with_server }

fn random_question(today: Int, edit rng: random.Rng) -> Question {
  keeper = keeper_names[rng.below(5)]
  doors = rng.sample(keeper_names, rng.below(4)).map(door => copy door)
  var speakers = List<(Text, Int)>()

  // Half of the questions are open to everyone, so that some games are won.
  if rng.chance(0.5) {
    speakers.push((keeper, today))
  } else {
    for _ in 0..rng.below(5) {
      speakers.push((keeper_names[rng.below(5)], today + rng.between(-3, 3)))
    }
  }

  if doors.is_empty() {
    speakers.push((keeper_names[rng.below(5)], today + rng.between(-3, 3)))
  }

  Question { keeper, speakers, doors }
}

// Mostly this keeps a game going, but anybody may try anything at any time.
fn random_action(model: Referee, edit rng: random.Rng) -> (Text, Action) {
  anyone = referee.names[rng.below(referee.names.size)]
  if model.turn_began() is none and rng.chance(0.8) {
    return (anyone, if model.members.has(anyone) and rng.chance(0.5) { :start } else { :join })
  }

  asker = if rng.chance(0.8) { model.asker() else anyone } else { anyone }
  match rng.below(30) {
    0 => (anyone, :join)
    1 => (anyone, :start)
    2 => (anyone, :leave)
    3 => (anyone, :reconnect)
    4..=7 => (anyone, :log)
    8 => (anyone, :choose(keeper_names[rng.below(5)]))
    9..=11 => (anyone, :choose(model.evident_exit() else keeper_names[rng.below(5)]))
    12..=14 => (asker, :pass)
    else => (asker, :ask(random_question(model.day(), edit rng)))
  }
}

// These players are quick to find the exit and choose it, so that whole matches are played and
// scored. Some of their questions go through their own facts.
fn random_match_action(model: Referee, edit rng: random.Rng) -> (Text, Action) {
  anyone = referee.names[rng.below(referee.names.size)]
  if rng.chance(0.15) {
    odd: List<Action> = [:join, :leave, :reconnect, :score, :score, :start, :start_match(5)]
    return (anyone, odd[rng.below(odd.size)])
  }

  if model.turn_began() is none {
    if not model.members.has(anyone) { return (anyone, :join) }
    if model.has_match() { return (anyone, :start) }
    return (anyone, if model.members.size < 3 { :score } else { :start_match(rng.between(1, 2)) })
  }

  asker = model.asker() else return (anyone, :choose(model.exit_known_to(anyone) else "Elm"))
  for name in [anyone, asker] {
    if model.exit_known_to(name) is some(door) and rng.chance(0.7) { return (name, :choose(door)) }
  }

  if rng.chance(0.1) { return (asker, :choose(keeper_names[rng.below(5)])) }
  var speakers: List<(Text, Int)> = [("Ash", model.day())]
  if rng.chance(0.5) {
    speakers.push(model.subject_of_fact(asker) else panic("no fact"))
  }

  doors = rng.sample(keeper_names, 2).map(door => copy door)
  (asker, :ask(Question { keeper: "Ash", speakers, doors }))
}

// The same players, who now and then try to finish, and often do so between a match's games.
fn random_finishing_action(model: Referee, edit rng: random.Rng) -> (Text, Action) {
  is_between_games = model.has_match() and model.turn_began() is none
  if rng.chance(if is_between_games { 0.4 } else { 0.05 }) {
    return (referee.names[rng.below(referee.names.size)], :finish)
  }

  random_match_action(model, edit rng)
}

// The same again, but between games they often step out, and mostly come straight back.
fn random_returning_action(model: Referee, edit rng: random.Rng) -> (Text, Action) {
  if model.turn_began() is not none { return random_match_action(model, edit rng) }
  for name in referee.names {
    if not model.members.has(name) and rng.chance(0.8) { return (name, :join) }
  }

  if rng.chance(0.3) {
    anyone = referee.names[rng.below(referee.names.size)]
    return (anyone, if rng.chance(0.5) { :leave } else { :reconnect })
  }

  random_finishing_action(model, edit rng)
}

// These players use up their turns, and some then let the last chance go by. They're quick to
// choose as the next game begins, and in between they may try anything.
fn random_tardy_action(model: Referee, edit rng: random.Rng) -> (Text, Action) {
  anyone = referee.names[rng.below(referee.names.size)]
  if rng.chance(0.1) { return (anyone, :choose(keeper_names[rng.below(5)])) }
  if model.turn_began() is none { return random_returning_action(model, edit rng) }
  asker = model.asker() else return (anyone, :log)
  if rng.chance(0.15) { random_action(model, edit rng) } else { (asker, :pass) }
}

fn act(name: Str, action: Action, today: Int) -> Text {
  match action {
    :join => send(name, "join attic")
    :leave => send(name, "leave")
    :reconnect => {
      close(name)
      sign_in(name)
      ""
    }
    :start => send(name, "start")
    :start_match(rounds) => send(name, "match {rounds}")
    :finish => send(name, "finish")
    :score => send(name, "score")
    :ask(question) => {
      words = question.words(day => match day - today {
        -1 => "yesterday"
        0 => "today"
        1 => "tomorrow"
        else => "on day {day}"
      })

      send(name, "ask {words}")
    }
    :pass => send(name, "pass")
    :choose(door) => send(name, "choose {door}")
    :log => send(name, "log")
  }
}

// Collects what has arrived for each player, and takes little of the turn's time to do so.
fn hear_all() -> Heard {
  Map.of(referee.names, name => (copy name, write_bytes(name, "", 10ms).bytes().utf8_lossy()))
}

// Lets half of a fresh turn go by, or all that's left of an older one.
fn dawdle(edit model: Referee) -> Heard {
  began = model.turn_began() else Clock.monotonic()
  used = Clock.monotonic() - began
  if used < 1m {
    wait(90s)
    return hear_all()
  }

  wait(177s - used)
  expect hear_all().all((_, text) => text == "")

  // Listening ends as soon as the news arrives, so the referee starts the next turn on time.
  witness = model.members[0]
  news = write_bytes(witness, "", 5s).bytes().utf8_lossy()
  var heard = hear_all()
  heard[witness] = news + heard[witness]
  model.time_out(heard)
  heard
}

fn play_against_referee(
  seed: u32,
  steps: Int,
  dawdling: F64,
  next_action: fn(Referee, edit random.Rng) -> (Text, Action),
) {
  with_server(() => {
    var rng = random.new(seed), model = Referee()
    for name in referee.names { sign_in(name) }
    for _ in 0..steps {
      if rng.chance(dawdling) {
        heard = dawdle(edit model)
        expect heard == model.take_owed()
        continue
      }

      (name, action) = next_action(model, edit rng)
      reply = act(name, action, model.day())
      var heard = hear_all()
      heard[name] = reply + heard[name]
      model.follow(name, action, heard)
      expect heard == model.take_owed()
    }
  })
}

test "whatever players do, each is sent just what the referee expects, on time" (seed: u32)
    with scenarios {
  play_against_referee(seed, steps: 80, dawdling: 0.2, random_action)
}

test "in matches too, each is sent just what the referee expects" (seed: u32) with scenarios {
  play_against_referee(seed, steps: 150, dawdling: 0.05, random_match_action)
}

test "when matches are finished early, each is sent just what the referee expects" (seed: u32)
    with scenarios {
  play_against_referee(seed, steps: 150, dawdling: 0.05, random_finishing_action)
}

test "when players step out between games, each is sent just what the referee expects" (seed: u32)
    with scenarios {
  play_against_referee(seed, steps: 150, dawdling: 0.05, random_returning_action)
}

test "when games run out of time, each is sent just what the referee expects" (seed: u32)
    with scenarios {
  play_against_referee(seed, steps: 150, dawdling: 0.3, random_tardy_action)
}
