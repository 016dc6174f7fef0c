// These tests run the real main on a simulated network and clock, so a wait takes no time and a
// race can be repeated.
import random
import tasks
import server/scenarios { checkpoint, close, send_sigterm, wait, write_bytes }
import ./referee { Action, Heard, Question, Referee }
import ./scenes/fixed_games { play_fixed_game, start_fixed_match }
import ./scenes/steps {
  find_exit, finish_game, gather, keeper_names, open_question, receive, send, share_a_win, sign_in,
  start_game, veiled_question, with_server,
}

test "a shutdown tells an idle player, and doesn't wait for them" with scenarios {
  with_server(() => {
    sign_in("ann")
    since = checkpoint()
    send_sigterm()
    expect receive("ann") == "The server is shutting down.\n"
    expect since.exit_codes() == [0]
  })
}

test "the time for a turn can be set" with scenarios {
  scenarios.run(main, settings: ["--listen", "127.0.0.1:8090", "--turn-time", "20s"], () => {
    gather("attic", ["ann"])
    expect send("ann", "start").contains("Each turn has a limit of 20s.")
    wait(21s)
    expect receive("ann").starts_with("ann ran out of time.")
  })
}

fn random_question(today: Int, edit rng: random.Rng) -> Question {
  keeper = keeper_names[rng.below(5)]
  doors = rng.sample(keeper_names, rng.below(4)).map(door => copy door)
  var speakers = List<(Text, Int)>()

  // Half of the questions are open to everyone, so that some games are won.
  if rng.chance(0.5) {
    speakers.push((keeper, today))
  } else {
    for _ in 0..rng.below(5) {
      speakers.push((keeper_names[rng.below(5)], today + rng.between(-3, 3)))
    }
  }

  if doors.is_empty() {
    speakers.push((keeper_names[rng.below(5)], today + rng.between(-3, 3)))
  }

  Question { keeper, speakers, doors }
}

// Mostly this keeps a game going, but anybody may try anything at any time.
fn random_action(model: Referee, edit rng: random.Rng) -> (Text, Action) {
  anyone = referee.names[rng.below(referee.names.size)]
  if model.turn_began() is none and rng.chance(0.8) {
    return (anyone, if model.members.has(anyone) and rng.chance(0.5) { :start } else { :join })
  }

  asker = if rng.chance(0.8) { model.asker() else anyone } else { anyone }
  match rng.below(30) {
    0 => (anyone, :join)
    1 => (anyone, :start)
    2 => (anyone, :leave)
    3 => (anyone, :reconnect)
    4..=7 => (anyone, :log)
    8 => (anyone, :choose(keeper_names[rng.below(5)]))
    9..=11 => (anyone, :choose(model.evident_exit() else keeper_names[rng.below(5)]))
    12..=14 => (asker, :pass)
    else => (asker, :ask(random_question(model.day(), edit rng)))
  }
}

// These players are quick to find the exit and choose it, so that whole matches are played and
// scored. Some of their questions go through their own facts.
fn random_match_action(model: Referee, edit rng: random.Rng) -> (Text, Action) {
  anyone = referee.names[rng.below(referee.names.size)]
  if rng.chance(0.15) {
    odd: List<Action> = [:join, :leave, :reconnect, :score, :score, :start, :start_match(5)]
    return (anyone, odd[rng.below(odd.size)])
  }

  if model.turn_began() is none {
    if not model.members.has(anyone) { return (anyone, :join) }
    if model.has_match() { return (anyone, :start) }
    return (anyone, if model.members.size < 3 { :score } else { :start_match(rng.between(1, 2)) })
  }

  asker = model.asker() else return (anyone, :choose(model.exit_known_to(anyone) else "Elm"))
  for name in [anyone, asker] {
    if model.exit_known_to(name) is some(door) and rng.chance(0.7) { return (name, :choose(door)) }
  }

  if rng.chance(0.1) { return (asker, :choose(keeper_names[rng.below(5)])) }
  var speakers: List<(Text, Int)> = [("Ash", model.day())]
  if rng.chance(0.5) {
    speakers.push(model.subject_of_fact(asker) else panic("no fact"))
  }

  doors = rng.sample(keeper_names, 2).map(door => copy door)
  (asker, :ask(Question { keeper: "Ash", speakers, doors }))
}

// The same players, who now and then try to finish, and often do so between a match's games.
fn random_finishing_action(model: Referee, edit rng: random.Rng) -> (Text, Action) {
  is_between_games = model.has_match() and model.turn_began() is none
  if rng.chance(if is_between_games { 0.4 } else { 0.05 }) {
    return (referee.names[rng.below(referee.names.size)], :finish)
  }

  random_match_action(model, edit rng)
}

// The same again, but between games they often step out, and mostly come straight back.
fn random_returning_action(model: Referee, edit rng: random.Rng) -> (Text, Action) {
  if model.turn_began() is not none { return random_match_action(model, edit rng) }
  for name in referee.names {
    if not model.members.has(name) and rng.chance(0.8) { return (name, :join) }
  }

  if rng.chance(0.3) {
    anyone = referee.names[rng.below(referee.names.size)]
    return (anyone, if rng.chance(0.5) { :leave } else { :reconnect })
  }

  random_finishing_action(model, edit rng)
}

// These players use up their turns, and some then let the last chance go by. They're quick to
// choose as the next game begins, and in between they may try anything.
fn random_tardy_action(model: Referee, edit rng: random.Rng) -> (Text, Action) {
  anyone = referee.names[rng.below(referee.names.size)]
  if rng.chance(0.1) { return (anyone, :choose(keeper_names[rng.below(5)])) }
  if model.turn_began() is none { return random_returning_action(model, edit rng) }
  asker = model.asker() else return (anyone, :log)
  if rng.chance(0.15) { random_action(model, edit rng) } else { (asker, :pass) }
}

fn act(name: Str, action: Action, today: Int) -> Text {
  match action {
    :join => send(name, "join attic")
    :leave => send(name, "leave")
    :reconnect => {
      close(name)
      sign_in(name)
      ""
    }
    :start => send(name, "start")
    :start_match(rounds) => send(name, "match {rounds}")
    :finish => send(name, "finish")
    :score => send(name, "score")
    :ask(question) => {
      words = question.words(day => match day - today {
        -1 => "yesterday"
        0 => "today"
        1 => "tomorrow"
        else => "on day {day}"
      })

      send(name, "ask {words}")
    }
    :pass => send(name, "pass")
    :choose(door) => send(name, "choose {door}")
    :log => send(name, "log")
  }
}

// Collects what has arrived for each player, and takes little of the turn's time to do so.
fn hear_all() -> Heard {
  Map.of(referee.names, name => (copy name, write_bytes(name, "", 10ms).bytes().utf8_lossy()))
}

// Lets half of a fresh turn go by, or all that's left of an older one.
fn dawdle(edit model: Referee) -> Heard {
  began = model.turn_began() else Clock.monotonic()
  used = Clock.monotonic() - began
  if used < 1m {
    wait(90s)
    return hear_all()
  }

  wait(177s - used)
  expect hear_all().all((_, text) => text == "")

  // Listening ends as soon as the news arrives, so the referee starts the next turn on time.
  witness = model.members[0]
  news = write_bytes(witness, "", 5s).bytes().utf8_lossy()
  var heard = hear_all()
  heard[witness] = news + heard[witness]
  model.time_out(heard)
  heard
}

fn play_against_referee(
  seed: u32,
  steps: Int,
  dawdling: F64,
  next_action: fn(Referee, edit random.Rng) -> (Text, Action),
) {
  with_server(() => {
    var rng = random.new(seed), model = Referee()
    for name in referee.names { sign_in(name) }
    for _ in 0..steps {
      if rng.chance(dawdling) {
        heard = dawdle(edit model)
        expect heard == model.take_owed()
        continue
      }

      (name, action) = next_action(model, edit rng)
      reply = act(name, action, model.day())
      var heard = hear_all()
      heard[name] = reply + heard[name]
      model.follow(name, action, heard)
      expect heard == model.take_owed()
    }
  })
}

test "whatever players do, each is sent just what the referee expects, on time" (seed: u32)
    with scenarios {
  play_against_referee(seed, steps: 80, dawdling: 0.2, random_action)
}

test "in matches too, each is sent just what the referee expects" (seed: u32) with scenarios {
  play_against_referee(seed, steps: 150, dawdling: 0.05, random_match_action)
}

test "when matches are finished early, each is sent just what the referee expects" (seed: u32)
    with scenarios {
  play_against_referee(seed, steps: 150, dawdling: 0.05, random_finishing_action)
}

test "when players step out between games, each is sent just what the referee expects" (seed: u32)
    with scenarios {
  play_against_referee(seed, steps: 150, dawdling: 0.05, random_returning_action)
}

test "when games run out of time, each is sent just what the referee expects" (seed: u32)
    with scenarios {
  play_against_referee(seed, steps: 150, dawdling: 0.3, random_tardy_action)
}

test "finish ends a match between games, and the room is then an ordinary one" with scenarios {
  with_server(() => {
    gather("attic", ["ann", "bob"])
    _ = send("ann", "match 3")
    _ = share_a_win(["ann", "bob"])
    _ = send("ann", "start")
    _ = share_a_win(["bob", "ann"])
    _ = receive("bob")
    lines = "bob finishes the match.\nTotals: ann 4, bob 4.\nann and bob share the match!\n"
    expect send("bob", "finish") == lines
    expect receive("ann") == lines

    for line in ["score", "finish"] { expect send("bob", line) == "! No match is under way.\n" }
    sign_in("dee")
    expect send("dee", "rooms") == "attic: ann, bob\n"
    expect send("dee", "join attic").starts_with("dee is here.")
    expect send("dee", "start").starts_with("A new game begins. Order of turns: ann, bob, dee.\n")
  })
}

test "one player can finish a match, and the next begins from nothing" with scenarios {
  with_server(() => {
    gather("attic", ["ann"])
    _ = send("ann", "match 5")
    _ = send("ann", "choose {find_exit(["ann"])}")
    expect send("ann", "finish") == "ann finishes the match.\nTotals: ann 2.\nann wins the match!\n"
    _ = send("ann", "match 1")
    expect send("ann", "score") == "Totals: ann 0.\n"
  })
}

test "a player who is away can win a match that's finished, and isn't told" with scenarios {
  with_server(() => {
    names = ["ann", "bob", "cy"]
    gather("attic", names)
    _ = send("ann", "match 2")
    exit = find_exit(names)
    _ = send("ann", "choose {exit}")
    for name in names[1..] {
      _ = send(name, "choose {if exit == "Ash" { "Elm" } else { "Ash" }}")
    }

    _ = send("ann", "leave")
    for name in names { _ = receive(name) }
    lines = "cy finishes the match.\nTotals: ann 2 (away), bob 0, cy 0.\nann wins the match!\n"
    expect send("cy", "finish") == lines
    expect receive("bob") == lines
    expect receive("ann") == ""
  })
}

test "nobody wins a match that's finished with no points" with scenarios {
  with_server(() => {
    gather("attic", ["ann", "bob"])
    for line in ["match 3", "start", "start", "start"] {
      _ = send("ann", line)
      _ = finish_game(["ann", "bob"])
    }

    lines = "ann finishes the match.\nTotals: ann 0, bob 0.\nNobody wins the match.\n"
    expect send("ann", "finish") == lines
    expect receive("bob") == lines
  })
}

test "finish needs a match with no game under way, and only the caller reads a refusal"
    with scenarios {
  with_server(() => {
    sign_in("dee")
    expect send("dee", "finish") == "! You aren't in a room. Type `join ROOM`.\n"
    _ = start_game("cellar", ["di", "ed"])
    expect send("di", "finish") == "! No match is under way.\n"
    expect receive("ed") == ""

    start_fixed_match()
    expect send("bob", "finish") == "! A game is under way in that room.\n"
    expect send("bob", "finish now") == "! That isn't a command. Type `help` for the list.\n"
    for name in ["ann", "cy"] { expect receive(name) == "" }
    _ = send("ann", "{veiled_question}\nchoose elm")
    _ = send("bob", "{open_question}\nchoose elm")
    expect send("cy", "choose ash")
      .ends_with("\nTotals: ann 5, bob 1, cy 0.\nType `start` for the next game.\n")
    expect send("cy", "start").starts_with("Round 1 of 1, led by bob.\n")
  })
}

const mid_round_refusal = "! Not everyone has led a game in this round yet. Type `start`.\n"

test "if nobody has left, a match can't be finished until everyone has led equally often"
    with scenarios {
  with_server(() => {
    names = ["ann", "bob", "cy"]
    gather("attic", names)
    _ = send("ann", "match 2")
    _ = finish_game(names)
    for leader in names[1..] {
      expect send("ann", "finish") == mid_round_refusal
      for name in names { expect receive(name) == "" }
      expect send("ann", "start").starts_with("Round 1 of 2, led by {leader}.\n")
      _ = finish_game(names)
    }

    expect send("ann", "finish").starts_with("ann finishes the match.\n")
  })
}

test "once a player who left or disconnected is back, the round has to be played out"
    with scenarios {
  with_server(() => {
    play_fixed_game()
    if each(false, true) {
      _ = send("bob", "leave")
    } else {
      close("bob")
      sign_in("bob")
    }

    _ = send("bob", "join attic")
    expect send("bob", "finish") == mid_round_refusal
  })
}

// ann and bob begin a match of two rounds, and she wins its first game.
fn let_ann_lead_and_win() {
  gather("x", ["ann", "bob"])
  _ = send("ann", "match 2")
  exit = find_exit(["ann", "bob"])
  _ = send("ann", "choose {exit}")
  _ = send("bob", "choose {if exit == "Ash" { "Elm" } else { "Ash" }}")
  _ = receive("ann")
}

test "leaving and coming back doesn't let the player in front finish before her rival has led"
    with scenarios {
  with_server(() => {
    let_ann_lead_and_win()
    _ = send("ann", "leave\njoin x")
    _ = receive("bob")
    for (name, other) in [("ann", "bob"), ("bob", "ann")] {
      expect send(name, "finish") == mid_round_refusal
      expect receive(other) == ""
      expect send(name, "score") == "Totals: ann 2, bob 0.\n"
    }

    _ = send("ann", "start")
    _ = finish_game(["ann", "bob"])
    expect send("ann", "finish")
      == "ann finishes the match.\nTotals: ann 2, bob 0.\nann wins the match!\n"
  })
}

test "a match can be finished in mid-round while a player is away" with scenarios {
  with_server(() => {
    let_ann_lead_and_win()
    _ = send("bob", "leave")
    _ = receive("ann")
    expect send("ann", "finish")
      == "ann finishes the match.\nTotals: ann 2, bob 0 (away).\nann wins the match!\n"
  })
}

test "a player who comes back after a skipped lead still gets their next one" with scenarios {
  with_server(() => {
    let_ann_lead_and_win()
    _ = send("bob", "leave")
    expect send("ann", "start").contains("Round 2 of 2, led by ann.\n")
    _ = finish_game(["ann"])
    _ = send("bob", "join x")
    _ = receive("ann")
    expect send("ann", "finish") == mid_round_refusal
  })
}

test "when finishes race a start, the match either ends once or goes on" with scenarios {
  with_server(() => {
    names = ["ann", "bob", "cy"]
    gather("attic", names)
    for line in ["match 2", "start", "start"] {
      _ = send("ann", line)
      _ = finish_game(names)
    }

    lines = ["finish", "finish", "start"]
    replies = simulate(only: [], () => tasks.map_index(3, i => send(names[i], lines[i])))
    heard = List.filled_by(3, i => replies[i] + receive(names[i]))
    expect heard.all(text => text.count("A new game begins.") == 1)
    if heard[2].starts_with("Round 2 of 2, led by ann.\n") {
      expect heard.all(text => not text.contains("finishes"))
      expect heard[..2].all(text => text.ends_with("! A game is under way in that room.\n"))
    } else {
      expect heard.all(text => text.count("finishes the match.") == 1)
      expect heard.all(text => not text.contains("Round "))
      expect heard.count(text => text.contains("! No match is under way.\n")) == 1
    }
  })
}

const late_refusal = "! Your last game ran out of time. To choose in this one, type it again.\n"

// ann chooses, and bob does nothing until the game ends.
fn let_bob_run_out_of_time(first_line: Str = "match 1") {
  gather("x", ["ann", "bob"])
  _ = send("ann", "{first_line}\nchoose ash")
  for _ in 0..5 { wait(182s) }
  for name in ["ann", "bob"] { expect receive(name).contains("Time is up.") }
}

fn start_again() {
  expect send("ann", "start").contains("Order of turns: bob, ann.")
  _ = receive("bob")
}

test "a choice that may have been meant for a game that ran out of time has to be typed again"
    with scenarios {
  with_server(() => {
    let_bob_run_out_of_time(each("match 1", "start"))
    start_again()
    expect send("bob", "choose oak").starts_with("! Type `choose KEEPER`")
    expect send("bob", "choose elm") == late_refusal
    expect receive("ann") == ""
    expect send("bob", "log").ends_with("your turn: ask, pass or choose. You have 4 turns left.\n")
    expect send("bob", "choose elm").starts_with("You choose Elm's door.\n")
  })
}

test "a first choice stands if its player chose in time, or once a question has been answered"
    with scenarios {
  with_server(() => {
    let_bob_run_out_of_time()
    start_again()
    expect send("ann", "choose elm") == "You choose Elm's door.\n"
    _ = send("bob", open_question)
    expect send("bob", "choose elm").starts_with("You choose Elm's door.\n")
  })
}

test "whatever a late player does between the games, their first choice has to be typed again"
    with scenarios {
  with_server(() => {
    let_bob_run_out_of_time()
    match each(0..3) {
      0 => expect send("bob", "choose elm") == "! No game is under way. Type `start`.\n"
      1 => _ = send("bob", "leave\njoin x")
      else => {
        close("bob")
        _ = send("bob", "bob\njoin x")
      }
    }

    start_again()
    expect send("bob", "choose elm") == late_refusal
  })
}

test "the clock runs on while a choice has to be typed again, and a lost turn isn't an answer"
    with scenarios {
  with_server(() => {
    let_bob_run_out_of_time()
    start_again()
    if each(false, true) {
      wait(2m)
      expect send("bob", "choose elm") == late_refusal
      wait(61s)
      expect receive("bob").starts_with("bob ran out of time.")
    } else {
      wait(181s)
      _ = send("ann", "pass")
      expect send("bob", "choose elm").ends_with(late_refusal)
    }
  })
}

test "only the room's very next game asks for a choice again" with scenarios {
  with_server(() => {
    let_bob_run_out_of_time("start")
    _ = send("bob", "leave")
    _ = send("ann", "start\nchoose ash")
    _ = send("bob", "join x\nstart")
    expect send("bob", "choose elm") == "You choose Elm's door.\n"
  })
}

test "a late choice that races a start is never final" with scenarios {
  with_server(() => {
    let_bob_run_out_of_time()
    lines = [("bob", "choose elm"), ("ann", "start")]
    replies = simulate(only: [], () => tasks.map(lines, ((name, line)) => send(name, line)))
    heard = replies[0] + receive("bob")
    expect heard.contains(late_refusal) != heard.contains("! No game is under way.")
    expect send("bob", "log").ends_with("You have 4 turns left.\n")
  })
}
