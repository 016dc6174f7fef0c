// These tests run the real main on a simulated network and clock, so a wait takes no time and a
// race can be repeated.
import random
import tasks
import server/scenarios { checkpoint, close, send_sigterm, wait, write_bytes }
import ./referee { Action, Heard, Question, Referee }
import ./scenes/fixed_games { fix_next_game, play_fixed_game, start_fixed_duel, start_fixed_match }
import ./scenes/steps {
  deal, find_exit, finish_game, gather, keeper_names, line_starting, open_question, receive, send,
  share_a_win, sign_in, start_game, veiled_question, with_server,
}

test "a shutdown tells an idle player, and doesn't wait for them" with scenarios {
  with_server(() => {
    sign_in("ann")
    since = checkpoint()
    send_sigterm()
    expect receive("ann") == "The server is shutting down.\n"
    expect since.exit_codes() == [0]
  })
}

test "a room tells its members who comes and goes, and closes when it's empty" with scenarios {
  with_server(() => {
    gather("attic", ["ann"])
    gather("cellar", ["cy"])
    sign_in("bob")
    expect send("bob", "leave") == "! You aren't in a room. Type `join ROOM`.\n"
    expect send("bob", "join the attic").starts_with("! Type `join ROOM`")
    expect send("bob", "rooms") == "attic: ann\ncellar: cy\n"
    expect send("bob", "join attic").starts_with("bob is here. In this room: ann, bob.")
    expect send("bob", "join cellar") == "! You're already in a room. Type `leave` first.\n"
    expect receive("ann").starts_with("bob is here. In this room: ann, bob.")

    close("ann")
    expect receive("bob") == "ann has left.\n"
    expect send("bob", "leave") == "You've left the room.\n"
    expect send("bob", "rooms") == "cellar: cy\n"
    expect receive("cy") == ""
  })
}

test "of several who want a room's last seat at once, one gets it" with scenarios {
  with_server(() => {
    gather("attic", ["a", "b", "c", "d"])
    for i in 0..3 { sign_in("late{i}") }
    replies = simulate(only: [], () => tasks.map_index(3, i => send("late{i}", "join attic")))
    expect replies.count(reply => reply.contains("is here.")) == 1
    expect replies.count(reply => reply == "! That room is full.\n") == 2
    expect send("a", "rooms").ends_with("No room has a free seat. Type `join ROOM` to open one.\n")
  })
}

test "a long list of rooms is cut short" with scenarios {
  with_server(() => {
    for i in 10..32 { gather("room{i}", ["player{i}"]) }
    expect send("player10", "rooms").ends_with("room29: player29\n...and 2 more.\n")
  })
}

test "everyone in the room hears the question and its answer, and a day passes" with scenarios {
  with_server(() => {
    gather("cellar", ["cy"])
    _ = start_game("attic", ["ann", "bob"])
    expect send("bob", "ask ash whether ash lies") == "! It isn't your turn.\n"
    expect send("ann", "ask ash whether ash").starts_with("! I expected `says`, `lies` or")

    // No keeper admits to lying today, whatever their cycle.
    heard = "Day 1: ann asks Ash whether Ash lies on day 1.\n  Ash says NO.\n"
    expect send("ann", "Ask Ash whether Ash lies?") == "{heard}It's day 2, and bob's turn.\n"
    expect receive("bob")
      == "{heard}It's day 2, and your turn: ask, pass or choose. You have 4 turns left.\n"
    expect send("bob", "pass") == "bob passes.\nIt's day 2, and ann's turn.\n"
    expect send("bob", "log").ends_with("\n{heard}It's day 2, and ann's turn.\n")
    expect receive("cy") == ""
    expect send("cy", "log") == "! No game is under way. Type `start`.\n"
  })
}

test "facts and choices stay private while the game goes on" with scenarios {
  with_server(() => {
    names = ["a", "b", "c", "d", "e"]
    facts = start_game("attic", names)
    expect Set.of(facts).size == 5
    expect send("b", "choose oak").starts_with("! Type `choose KEEPER`")
    expect send("b", "choose elm") == "You choose Elm's door.\n"
    expect send("b", "choose ash") == "! You've already chosen a door.\n"
    for seat in 2..5 {
      expect send(names[seat], "log")
        == "b has chosen a door.\nOnly you know: {facts[seat]}\nIt's day 1, and a's turn.\n"
    }
  })
}

test "a player who disconnects is skipped, and their name doesn't open their seat" with scenarios {
  with_server(() => {
    _ = start_game("attic", ["ann", "bob"])
    close("ann")
    expect receive("bob").starts_with("ann has left.\nIt's day 1, and your turn")
    sign_in("ann")
    expect send("ann", "join attic") == "! A game is under way in that room.\n"
    expect send("ann", "log").starts_with("! You aren't in a room.")
    expect send("bob", "start") == "! A game is under way in that room.\n"
    expect send("bob", "choose elm").contains("The game is over.")
    expect receive("ann") == ""
  })
}

test "the next game has a different first asker" with scenarios {
  with_server(() => {
    _ = start_game("attic", ["ann", "bob"])
    _ = send("ann", "choose ash")
    _ = send("bob", "choose ash")
    expect send("ann", "start").contains("Order of turns: bob, ann.")
  })
}

test "when everyone acts at once, one game starts, and all hear the same story" with scenarios {
  with_server(() => {
    names = ["ann", "bob", "cy"]
    gather("attic", names)
    replies = simulate(only: [], () => {
      tasks.map(names, name => send(name, "start\nask a e leads out\nask b e leads out"))
    })

    stories = List.filled_by(3, seat => {
      heard = replies[seat] + receive(names[seat])
      heard.lines()
        .filter(line => ["A new game", "Day ", "  "].any(start => line.starts_with(start)))
        .map(line => copy line)
    })

    expect stories.all(story => story == stories[0])
    expect stories[0].count(line => line.starts_with("A new game")) == 1
    questions = stories[0].filter(line => line.starts_with("Day "))
    expect not questions.is_empty()
    for at, line in questions {
      expect line.starts_with("Day {at + 1}: {names[at % 3]} asks")
    }
  })
}

// Reads off a game's ending whether a keeper lied on a day, as a player would.
fn lied(ending: Str, keeper: Str, day: Int) -> Bool {
  cycles = ending.cut_text("The cycles were: ").1 else panic("no cycles")
  rest = cycles.cut_text("{keeper} ").1 else panic("no such keeper")
  pattern = rest[..rest.skip(0, ascii_set("LT"))]
  pattern[(day + 5) % pattern.size] == 'L'
}

// Reads a fact's sentence as a player would, and checks it against a game's ending.
fn is_borne_out(fact: Str, ending: Str) -> Bool {
  words = fact.words().map(word => word.trim_chars(ascii_set(",.")))
  ["On", "day", day, keeper, ..] = words else panic("not a fact: {fact}")
  is_lying = lied(ending, keeper, day.to_int() else panic("not a day: {day}"))
  match words[4..] {
    ["lies"] => is_lying
    ["tells", "the", "truth"] => not is_lying
    ["would", "say", answer, "if", "asked", "whether", first, "or", second, "leads", "out"] => {
      is_exit = [first, second].any(door => ending.contains("{door}'s door leads out."))
      answer == if is_exit != is_lying { "yes" } else { "no" }
    }
    else => panic("not a fact: {fact}")
  }
}

test "the answers and facts that players heard agree with the secrets shown at the end"
    with scenarios {
  with_server(() => {
    names = ["ann", "bob"]
    facts = start_game("attic", names)
    answers = List.filled_by(8, turn => {
      door = keeper_names[turn % 5]
      reply = send(names[turn % 2], "ask a whether b would say c said yesterday {door} leads out")
      heard = reply.cut_text("Day {turn + 1}: ").1 else panic("no answer")
      heard.contains("Ash says YES.")
    })

    expect receive("ann").ends_with("It's the last chance to choose.\n")
    _ = send("ann", "choose ash")
    ending = send("bob", "choose ash")

    for seat, name in names {
      expect ending.contains("{name}'s fact: {facts[seat]}\n")
      expect is_borne_out(facts[seat], ending)
    }

    for turn, answer in answers {
      day = turn + 1
      is_exit = ending.contains("{keeper_names[turn % 5]}'s door leads out.")
      cedar_said = is_exit != lied(ending, "Cedar", day - 1)
      birch_would_say = cedar_said != lied(ending, "Birch", day)
      expect answer == (birch_would_say != lied(ending, "Ash", day))
    }
  })
}

test "game after game, each player reads a true fact that's theirs alone" with scenarios {
  with_server(() => {
    names = ["a", "b", "c", "d", "e"]
    gather("attic", names)
    var dealt = List<Text>()
    for _ in 0..6 {
      facts = deal(names)
      ending = finish_game(names)
      expect Set.of(facts).size == 5
      for seat, fact in facts {
        expect ending.contains("{names[seat]}'s fact: {fact}\n")
        expect is_borne_out(fact, ending)
      }

      dealt.append(facts)
    }

    for wording in ["lies.", "tells the truth.", "would say yes", "would say no"] {
      expect dealt.any(fact => fact.contains(wording))
    }
  })
}

test "game after game, the exit, the cycles and the facts are drawn afresh" with scenarios {
  with_server(() => {
    gather("attic", ["ann"])
    var facts = List<Text>(), endings = List<Text>()
    for _ in 0..40 {
      facts.append(deal(["ann"]))
      endings.push(finish_game(["ann"]))
    }

    for keeper in keeper_names {
      expect endings.any(ending => ending.contains("{keeper}'s door leads out."))
      expect facts.any(fact => fact.contains(", {keeper} "))
    }

    for day in 1..=6 { expect facts.any(fact => fact.starts_with("On day {day},")) }

    // There are 6,720 ways to give out the cycles, so a repeat is rare.
    expect Set.of(endings.map(ending => line_starting(ending, "The cycles were: "))).size >= 35
  })
}

// A server that began from a fixed seed would give away its first game to anyone who had a copy.
test "a restarted server doesn't repeat its games" with scenarios {
  with_server(() => {
    endings = List.filled_by(3, _ => {
      _ = start_game("attic", ["ann", "bob"])
      ending = finish_game(["ann", "bob"])
      scenarios.kill()
      for name in ["ann", "bob"] { close(name) }
      scenarios.start(["--listen", "127.0.0.1:8090"])
      ending
    })

    for start in ["The cycles were: ", "ann's fact: "] {
      expect Set.of(endings.map(ending => line_starting(ending, start))).size > 1
    }
  })
}

test "players who follow open questions to the exit share the win" with scenarios {
  with_server(() => {
    names = ["ann", "bob"]
    _ = start_game("attic", names)
    var exit = "Elm", days = 0
    for door in keeper_names[..4] {
      reply = send(names[days % 2], "ask ash whether ash says {door} leads out")
      days += 1
      if reply.contains("Ash says YES.") {
        exit = door
        break
      }
    }

    _ = send("bob", "choose {exit}")
    ending = send("ann", "choose {exit}")
    expect ending.contains(
      "ann knew after day {days}, and chose {exit} on day {days + 1}: a deduction."
    )
    expect ending.ends_with("ann and bob share the win! Type `start` to play again.\n")
  })
}

test "a silent player loses their turn, and a silent game still ends" with scenarios {
  with_server(() => {
    _ = start_game("attic", ["ann", "bob"])
    wait(175s)
    expect receive("bob") == ""
    wait(6s)
    expect receive("bob").starts_with("ann ran out of time.\nIt's day 1, and your turn")

    wait(7 * 181s)
    expect receive("bob").ends_with("It's the last chance to choose.\n")
    wait(181s)
    ending = receive("bob")
    expect ending.starts_with("Time is up.\nThe game is over.")
    expect ending.contains("ann never had enough evidence, and didn't choose.")
    expect ending.contains("Nobody deduced the exit, so nobody wins.")

    wait(1h)
    expect receive("bob") == ""
  })
}

test "only a new turn restarts the clock" with scenarios {
  with_server(() => {
    _ = start_game("attic", ["ann", "bob", "cy"])
    wait(2m)
    _ = send("ann", "pass")
    wait(2m)
    expect not send("bob", "ask nonsense\nlog").contains("ran out of time")
    _ = send("cy", "choose elm")
    wait(61s)
    expect receive("bob").contains("bob ran out of time.")
  })
}

test "a rival who leaves doesn't restart the clock, but the asker who leaves does" with scenarios {
  with_server(() => {
    _ = start_game("attic", ["ann", "bob", "cy", "di", "ed"])
    wait(2m)
    _ = send("di", "leave")
    close("ed")
    expect receive("cy") == "di has left.\ned has left.\n"
    wait(61s)
    expect receive("cy") == "ann ran out of time.\nIt's day 1, and bob's turn.\n"

    wait(2m)
    close("bob")
    expect receive("ann")
      == "di has left.\ned has left.\nann ran out of time.\n"
        + "It's day 1, and bob's turn.\nbob has left.\nIt's day 1, and cy's turn.\n"
    wait(175s)
    expect receive("ann") == ""
    wait(6s)
    expect receive("ann").starts_with("cy ran out of time.")
  })
}

test "each room has a clock of its own, which stops when its game ends" with scenarios {
  with_server(() => {
    _ = start_game("attic", ["ann"])
    _ = start_game("cellar", ["bob"])
    _ = start_game("garden", ["cy"])
    wait(1m)
    _ = send("cy", "pass")
    _ = start_game("porch", ["di"])
    _ = send("di", "choose elm")
    wait(121s)
    for name in ["ann", "bob"] { expect receive(name).starts_with("{name} ran out of time.") }
    expect receive("cy") == ""
    wait(61s)
    expect receive("cy").starts_with("cy ran out of time.")
    expect receive("di") == ""
  })
}

test "the time for a turn can be set" with scenarios {
  scenarios.run(main, settings: ["--listen", "127.0.0.1:8090", "--turn-time", "20s"], () => {
    gather("attic", ["ann"])
    expect send("ann", "start").contains("Each turn has a limit of 20s.")
    wait(21s)
    expect receive("ann").starts_with("ann ran out of time.")
  })
}

fn random_question(today: Int, edit rng: random.Rng) -> Question {
  keeper = keeper_names[rng.below(5)]
  doors = rng.sample(keeper_names, rng.below(4)).map(door => copy door)
  var speakers = List<(Text, Int)>()

  // Half of the questions are open to everyone, so that some games are won.
  if rng.chance(0.5) {
    speakers.push((keeper, today))
  } else {
    for _ in 0..rng.below(5) {
      speakers.push((keeper_names[rng.below(5)], today + rng.between(-3, 3)))
    }
  }

  if doors.is_empty() {
    speakers.push((keeper_names[rng.below(5)], today + rng.between(-3, 3)))
  }

  Question { keeper, speakers, doors }
}

// Mostly this keeps a game going, but anybody may try anything at any time.
fn random_action(model: Referee, edit rng: random.Rng) -> (Text, Action) {
  anyone = referee.names[rng.below(referee.names.size)]
  if model.turn_began() is none and rng.chance(0.8) {
    return (anyone, if model.members.has(anyone) and rng.chance(0.5) { :start } else { :join })
  }

  asker = if rng.chance(0.8) { model.asker() else anyone } else { anyone }
  match rng.below(30) {
    0 => (anyone, :join)
    1 => (anyone, :start)
    2 => (anyone, :leave)
    3 => (anyone, :reconnect)
    4..=7 => (anyone, :log)
    8 => (anyone, :choose(keeper_names[rng.below(5)]))
    9..=11 => (anyone, :choose(model.evident_exit() else keeper_names[rng.below(5)]))
    12..=14 => (asker, :pass)
    else => (asker, :ask(random_question(model.day(), edit rng)))
  }
}

// These players are quick to find the exit and choose it, so that whole matches are played and
// scored. Some of their questions go through their own facts.
fn random_match_action(model: Referee, edit rng: random.Rng) -> (Text, Action) {
  anyone = referee.names[rng.below(referee.names.size)]
  if rng.chance(0.15) {
    odd: List<Action> = [:join, :leave, :reconnect, :score, :score, :start, :start_match(5)]
    return (anyone, odd[rng.below(odd.size)])
  }

  if model.turn_began() is none {
    if not model.members.has(anyone) { return (anyone, :join) }
    if model.has_match() { return (anyone, :start) }
    return (anyone, if model.members.size < 3 { :score } else { :start_match(rng.between(1, 2)) })
  }

  asker = model.asker() else return (anyone, :choose(model.exit_known_to(anyone) else "Elm"))
  for name in [anyone, asker] {
    if model.exit_known_to(name) is some(door) and rng.chance(0.7) { return (name, :choose(door)) }
  }

  if rng.chance(0.1) { return (asker, :choose(keeper_names[rng.below(5)])) }
  var speakers: List<(Text, Int)> = [("Ash", model.day())]
  if rng.chance(0.5) {
    speakers.push(model.subject_of_fact(asker) else panic("no fact"))
  }

  doors = rng.sample(keeper_names, 2).map(door => copy door)
  (asker, :ask(Question { keeper: "Ash", speakers, doors }))
}

// The same players, who now and then try to finish, and often do so between a match's games.
fn random_finishing_action(model: Referee, edit rng: random.Rng) -> (Text, Action) {
  is_between_games = model.has_match() and model.turn_began() is none
  if rng.chance(if is_between_games { 0.4 } else { 0.05 }) {
    return (referee.names[rng.below(referee.names.size)], :finish)
  }

  random_match_action(model, edit rng)
}

// The same again, but between games they often step out, and mostly come straight back.
fn random_returning_action(model: Referee, edit rng: random.Rng) -> (Text, Action) {
  if model.turn_began() is not none { return random_match_action(model, edit rng) }
  for name in referee.names {
    if not model.members.has(name) and rng.chance(0.8) { return (name, :join) }
  }

  if rng.chance(0.3) {
    anyone = referee.names[rng.below(referee.names.size)]
    return (anyone, if rng.chance(0.5) { :leave } else { :reconnect })
  }

  random_finishing_action(model, edit rng)
}

// These players use up their turns, and some then let the last chance go by. They're quick to
// choose as the next game begins, and in between they may try anything.
fn random_tardy_action(model: Referee, edit rng: random.Rng) -> (Text, Action) {
  anyone = referee.names[rng.below(referee.names.size)]
  if rng.chance(0.1) { return (anyone, :choose(keeper_names[rng.below(5)])) }
  if model.turn_began() is none { return random_returning_action(model, edit rng) }
  asker = model.asker() else return (anyone, :log)
  if rng.chance(0.15) { random_action(model, edit rng) } else { (asker, :pass) }
}

fn act(name: Str, action: Action, today: Int) -> Text {
  match action {
    :join => send(name, "join attic")
    :leave => send(name, "leave")
    :reconnect => {
      close(name)
      sign_in(name)
      ""
    }
    :start => send(name, "start")
    :start_match(rounds) => send(name, "match {rounds}")
    :finish => send(name, "finish")
    :score => send(name, "score")
    :ask(question) => {
      words = question.words(day => match day - today {
        -1 => "yesterday"
        0 => "today"
        1 => "tomorrow"
        else => "on day {day}"
      })

      send(name, "ask {words}")
    }
    :pass => send(name, "pass")
    :choose(door) => send(name, "choose {door}")
    :log => send(name, "log")
  }
}

// Collects what has arrived for each player, and takes little of the turn's time to do so.
fn hear_all() -> Heard {
  Map.of(referee.names, name => (copy name, write_bytes(name, "", 10ms).bytes().utf8_lossy()))
}

// Lets half of a fresh turn go by, or all that's left of an older one.
fn dawdle(edit model: Referee) -> Heard {
  began = model.turn_began() else Clock.monotonic()
  used = Clock.monotonic() - began
  if used < 1m {
    wait(90s)
    return hear_all()
  }

  wait(177s - used)
  expect hear_all().all((_, text) => text == "")

  // Listening ends as soon as the news arrives, so the referee starts the next turn on time.
  witness = model.members[0]
  news = write_bytes(witness, "", 5s).bytes().utf8_lossy()
  var heard = hear_all()
  heard[witness] = news + heard[witness]
  model.time_out(heard)
  heard
}

fn play_against_referee(
  seed: u32,
  steps: Int,
  dawdling: F64,
  next_action: fn(Referee, edit random.Rng) -> (Text, Action),
) {
  with_server(() => {
    var rng = random.new(seed), model = Referee()
    for name in referee.names { sign_in(name) }
    for _ in 0..steps {
      if rng.chance(dawdling) {
        heard = dawdle(edit model)
        expect heard == model.take_owed()
        continue
      }

      (name, action) = next_action(model, edit rng)
      reply = act(name, action, model.day())
      var heard = hear_all()
      heard[name] = reply + heard[name]
      model.follow(name, action, heard)
      expect heard == model.take_owed()
    }
  })
}

test "whatever players do, each is sent just what the referee expects, on time" (seed: u32)
    with scenarios {
  play_against_referee(seed, steps: 80, dawdling: 0.2, random_action)
}

test "in matches too, each is sent just what the referee expects" (seed: u32) with scenarios {
  play_against_referee(seed, steps: 150, dawdling: 0.05, random_match_action)
}

test "when matches are finished early, each is sent just what the referee expects" (seed: u32)
    with scenarios {
  play_against_referee(seed, steps: 150, dawdling: 0.05, random_finishing_action)
}

test "when players step out between games, each is sent just what the referee expects" (seed: u32)
    with scenarios {
  play_against_referee(seed, steps: 150, dawdling: 0.05, random_returning_action)
}

test "when games run out of time, each is sent just what the referee expects" (seed: u32)
    with scenarios {
  play_against_referee(seed, steps: 150, dawdling: 0.3, random_tardy_action)
}

test "a match's game ends with points and totals, and the next waits for a start" with scenarios {
  with_server(() => {
    play_fixed_game()
    wait(1h)
    expect receive("ann") == ""
    expect send("cy", "start")
      .starts_with("Round 1 of 1, led by bob.\nA new game begins. Order of turns: bob, cy, ann.\n")
  })
}

test "a player who disconnects after choosing still scores, and is marked as away" with scenarios {
  with_server(() => {
    start_fixed_match()
    _ = send("ann", "{veiled_question}\nchoose elm")
    close("ann")
    _ = send("bob", "{open_question}\nchoose elm")
    expect send("cy", "choose ash")
      .contains("\nPoints: ann 5, bob 1, cy 0.\nTotals: ann 5 (away), bob 1, cy 0.\n")
  })
}

test "a rival who is in the dark is worth a point, whether they stay or leave" with scenarios {
  with_server(() => {
    start_fixed_duel()
    lines = each("leave", "quit", "choose ash\nleave", "choose ash", "")
    if lines == "" { close("bob") } else { _ = send("bob", lines) }
    expect send("ann", veiled_question).contains("Ash says NO.")
    ending = send("ann", "choose elm")
    expect ending.contains("\nPoints: ann 4, bob 0.\n")

    evidence = if lines == "choose ash" { "ABCDE" } else { "gone " }
    expect ending.contains("\nafter day 1   ....E  {evidence}  ABCDE\n")
    choice = if lines.starts_with("choose") {
      "chose Ash on day 1: the wrong door"
    } else {
      "didn't choose"
    }

    expect ending.contains("\nbob never had enough evidence, and {choice}.\n")
  })
}

test "a rival who left isn't in the dark if they would have known" with scenarios {
  with_server(() => {
    start_fixed_duel()
    _ = send("bob", "leave")
    expect send("ann", open_question).contains("Ash says YES.")
    ending = send("ann", "choose elm")
    expect ending.contains("\nPoints: ann 2, bob 0.\n")
    expect ending.contains("\nbob never had enough evidence, and didn't choose.\n")
  })
}

test "a match has two rounds unless it's told otherwise, and a tie shares it" with scenarios {
  with_server(() => {
    gather("attic", ["ann", "bob"])
    for game in 0..4 {
      order = if game % 2 == 0 { ["ann", "bob"] } else { ["bob", "ann"] }
      expect send("ann", if game == 0 { "match" } else { "start" })
        .contains("Round {game / 2 + 1} of 2, led by {order[0]}.\n")
      total = 2 * (game + 1)
      last = if game < 3 {
        "Type `start` for the next game."
      } else {
        "ann and bob share the match!"
      }

      expect share_a_win(order).ends_with(
        "Points: {order[0]} 2, {order[1]} 2.\nTotals: ann {total}, bob {total}.\n{last}\n"
      )
    }
  })
}

test "a start that skips every lead that's left ends the match" with scenarios {
  with_server(() => {
    gather("attic", ["ann", "bob"])
    _ = send("ann", "match 1")
    _ = finish_game(["ann", "bob"])
    _ = send("bob", "leave")
    expect send("ann", "start")
      == "bob has left.\nTotals: ann 0, bob 0 (away).\nNobody wins the match.\n"
    expect send("ann", "start").starts_with("A new game begins.")
  })
}

test "one player can play a match alone" with scenarios {
  with_server(() => {
    gather("attic", ["ann"])
    fix_next_game(1)
    expect send("ann", "match 1").contains("Only you know: On day 3, Cedar lies.\n")
    expect send("ann", "{veiled_question}\nchoose elm")
      .ends_with("\nann wins!\nPoints: ann 3.\nTotals: ann 3.\nann wins the match!\n")
  })
}

test "a match needs 1 to 5 rounds, and a room with nothing under way" with scenarios {
  with_server(() => {
    sign_in("dee")
    for line in ["match", "score"] {
      expect send("dee", line) == "! You aren't in a room. Type `join ROOM`.\n"
    }

    _ = start_game("attic", ["ann", "bob"])
    expect send("ann", "score") == "! No match is under way.\n"
    expect send("ann", "match") == "! A game is under way in that room.\n"
    _ = finish_game(["ann", "bob"])
    for rounds in ["0", "6", "two", "1 2", "-1", "+1", "1.0", "18446744073709551617"] {
      for name in ["ann", "dee"] {
        expect send(name, "match {rounds}") == "! Type `match N`, where N is 1 to 5 rounds.\n"
      }
    }

    // The game before this moved the first turn on.
    expect send("ann", "Match 5").starts_with("A match of 5 rounds begins: bob, ann.\n")
    expect send("ann", "match") == "! A match is under way in that room.\n"
    expect send("ann", "start") == "! A game is under way in that room.\n"
    _ = finish_game(["ann", "bob"])
    expect send("ann", "match") == "! A match is under way in that room.\n"
  })
}

test "a match is closed to outsiders, but a player can return to their old place" with scenarios {
  with_server(() => {
    play_fixed_game()
    sign_in("dee")
    expect send("dee", "join attic") == "! A match is under way in that room.\n"
    expect send("dee", "rooms") == "No room has a free seat. Type `join ROOM` to open one.\n"
    close("bob")
    expect send("cy", "score") == "bob has left.\nTotals: ann 5, bob 1 (away), cy 0.\n"
    sign_in("bob")
    expect send("bob", "join attic").starts_with("bob is here. In this room: ann, bob, cy.")
    expect send("bob", "start")
      .starts_with("Round 1 of 1, led by bob.\nA new game begins. Order of turns: bob, cy, ann.\n")
    expect send("dee", "join attic") == "! A match is under way in that room.\n"
    expect finish_game(["ann", "bob", "cy"]).contains("\nTotals: ann 5, bob 1, cy 0.\n")
  })
}

test "a player who stays away loses their lead, and then the room is an ordinary one"
    with scenarios {
  with_server(() => {
    play_fixed_game()
    _ = send("bob", "leave")
    expect send("ann", "start")
      .contains("\nRound 1 of 1, led by cy.\nA new game begins. Order of turns: cy, ann.\n")
    expect send("bob", "join attic") == "! A game is under way in that room.\n"
    expect finish_game(["cy", "ann"]).ends_with(
      "\nPoints: cy 0, ann 0.\nTotals: ann 5, bob 1 (away), cy 0.\nann wins the match!\n"
    )

    expect send("ann", "score") == "! No match is under way.\n"
    sign_in("dee")
    expect send("dee", "rooms") == "attic: ann, cy\n"
    expect send("dee", "join attic").starts_with("dee is here.")
    expect send("dee", "start").starts_with("A new game begins. Order of turns: ann, cy, dee.\n")
    expect finish_game(["ann", "cy", "dee"]).ends_with(" Type `start` to play again.\n")
  })
}

test "a player who is away can win the match" with scenarios {
  with_server(() => {
    play_fixed_game()
    _ = send("ann", "leave")
    for _ in 0..2 {
      _ = send("bob", "start")
      _ = send("bob", "choose ash")
      _ = send("cy", "choose ash")
    }

    expect receive("bob").ends_with("\nTotals: ann 5 (away), bob 1, cy 0.\nann wins the match!\n")
  })
}

test "a room that empties loses its match" with scenarios {
  with_server(() => {
    play_fixed_game()
    if each(false, true) { _ = send("ann", "start") }
    for name in ["ann", "bob", "cy"] { _ = send(name, "leave") }
    _ = send("bob", "join attic")
    expect send("bob", "start").starts_with("A new game begins.")
  })
}

test "a long list of rooms doesn't count one with a match" with scenarios {
  with_server(() => {
    for i in 10..32 { gather("room{i}", ["player{i}"]) }
    _ = send("player31", "match\nchoose ash")
    expect send("player10", "rooms").ends_with("room29: player29\n...and 1 more.\n")
  })
}

test "when everyone asks for a match at once, one begins" with scenarios {
  with_server(() => {
    names = ["ann", "bob", "cy"]
    gather("attic", names)
    replies = simulate(only: [], () => tasks.map_index(3, i => send(names[i], "match {i + 1}")))
    heard = List.filled_by(3, i => replies[i] + receive(names[i]))
    expect heard.all(text => text.count("A match of ") == 1 and text.count("A new game") == 1)
    expect Set.of(heard.map(text => line_starting(text, "A match of "))).size == 1
    expect heard.count(text => text.contains("! A match is under way in that room.")) == 2
  })
}

test "a return that races a start gets the lead, or else is refused and skipped" with scenarios {
  with_server(() => {
    play_fixed_game()
    _ = send("bob", "leave")
    lines = [("bob", "join attic"), ("ann", "start"), ("cy", "start")]
    replies = simulate(only: [], () => tasks.map(lines, ((name, line)) => send(name, line)))
    heard = replies[1] + receive("ann")
    expect heard.count("Round 1 of 1") == 1
    if replies[0].starts_with("bob is here.") {
      expect heard.contains("led by bob.\nA new game begins. Order of turns: bob, cy, ann.\n")
    } else {
      expect replies[0] == "! A game is under way in that room.\n"
      expect heard.contains("led by cy.\nA new game begins. Order of turns: cy, ann.\n")
    }
  })
}

test "score shows just the caller the totals, without the game that's under way" with scenarios {
  with_server(() => {
    start_fixed_match()
    _ = send("ann", "{veiled_question}\nchoose elm")
    _ = receive("bob")
    expect send("ann", "score") == "Totals: ann 0, bob 0, cy 0.\n"
    expect receive("bob") == ""
  })
}

test "finish ends a match between games, and the room is then an ordinary one" with scenarios {
  with_server(() => {
    gather("attic", ["ann", "bob"])
    _ = send("ann", "match 3")
    _ = share_a_win(["ann", "bob"])
    _ = send("ann", "start")
    _ = share_a_win(["bob", "ann"])
    _ = receive("bob")
    lines = "bob finishes the match.\nTotals: ann 4, bob 4.\nann and bob share the match!\n"
    expect send("bob", "finish") == lines
    expect receive("ann") == lines

    for line in ["score", "finish"] { expect send("bob", line) == "! No match is under way.\n" }
    sign_in("dee")
    expect send("dee", "rooms") == "attic: ann, bob\n"
    expect send("dee", "join attic").starts_with("dee is here.")
    expect send("dee", "start").starts_with("A new game begins. Order of turns: ann, bob, dee.\n")
  })
}

test "one player can finish a match, and the next begins from nothing" with scenarios {
  with_server(() => {
    gather("attic", ["ann"])
    _ = send("ann", "match 5")
    _ = send("ann", "choose {find_exit(["ann"])}")
    expect send("ann", "finish") == "ann finishes the match.\nTotals: ann 2.\nann wins the match!\n"
    _ = send("ann", "match 1")
    expect send("ann", "score") == "Totals: ann 0.\n"
  })
}

test "a player who is away can win a match that's finished, and isn't told" with scenarios {
  with_server(() => {
    names = ["ann", "bob", "cy"]
    gather("attic", names)
    _ = send("ann", "match 2")
    exit = find_exit(names)
    _ = send("ann", "choose {exit}")
    for name in names[1..] {
      _ = send(name, "choose {if exit == "Ash" { "Elm" } else { "Ash" }}")
    }

    _ = send("ann", "leave")
    for name in names { _ = receive(name) }
    lines = "cy finishes the match.\nTotals: ann 2 (away), bob 0, cy 0.\nann wins the match!\n"
    expect send("cy", "finish") == lines
    expect receive("bob") == lines
    expect receive("ann") == ""
  })
}

test "nobody wins a match that's finished with no points" with scenarios {
  with_server(() => {
    gather("attic", ["ann", "bob"])
    for line in ["match 3", "start", "start", "start"] {
      _ = send("ann", line)
      _ = finish_game(["ann", "bob"])
    }

    lines = "ann finishes the match.\nTotals: ann 0, bob 0.\nNobody wins the match.\n"
    expect send("ann", "finish") == lines
    expect receive("bob") == lines
  })
}

test "finish needs a match with no game under way, and only the caller reads a refusal"
    with scenarios {
  with_server(() => {
    sign_in("dee")
    expect send("dee", "finish") == "! You aren't in a room. Type `join ROOM`.\n"
    _ = start_game("cellar", ["di", "ed"])
    expect send("di", "finish") == "! No match is under way.\n"
    expect receive("ed") == ""

    start_fixed_match()
    expect send("bob", "finish") == "! A game is under way in that room.\n"
    expect send("bob", "finish now") == "! That isn't a command. Type `help` for the list.\n"
    for name in ["ann", "cy"] { expect receive(name) == "" }
    _ = send("ann", "{veiled_question}\nchoose elm")
    _ = send("bob", "{open_question}\nchoose elm")
    expect send("cy", "choose ash")
      .ends_with("\nTotals: ann 5, bob 1, cy 0.\nType `start` for the next game.\n")
    expect send("cy", "start").starts_with("Round 1 of 1, led by bob.\n")
  })
}

const mid_round_refusal = "! Not everyone has led a game in this round yet. Type `start`.\n"

test "if nobody has left, a match can't be finished until everyone has led equally often"
    with scenarios {
  with_server(() => {
    names = ["ann", "bob", "cy"]
    gather("attic", names)
    _ = send("ann", "match 2")
    _ = finish_game(names)
    for leader in names[1..] {
      expect send("ann", "finish") == mid_round_refusal
      for name in names { expect receive(name) == "" }
      expect send("ann", "start").starts_with("Round 1 of 2, led by {leader}.\n")
      _ = finish_game(names)
    }

    expect send("ann", "finish").starts_with("ann finishes the match.\n")
  })
}

test "once a player who left or disconnected is back, the round has to be played out"
    with scenarios {
  with_server(() => {
    play_fixed_game()
    if each(false, true) {
      _ = send("bob", "leave")
    } else {
      close("bob")
      sign_in("bob")
    }

    _ = send("bob", "join attic")
    expect send("bob", "finish") == mid_round_refusal
  })
}

// ann and bob begin a match of two rounds, and she wins its first game.
fn let_ann_lead_and_win() {
  gather("x", ["ann", "bob"])
  _ = send("ann", "match 2")
  exit = find_exit(["ann", "bob"])
  _ = send("ann", "choose {exit}")
  _ = send("bob", "choose {if exit == "Ash" { "Elm" } else { "Ash" }}")
  _ = receive("ann")
}

test "leaving and coming back doesn't let the player in front finish before her rival has led"
    with scenarios {
  with_server(() => {
    let_ann_lead_and_win()
    _ = send("ann", "leave\njoin x")
    _ = receive("bob")
    for (name, other) in [("ann", "bob"), ("bob", "ann")] {
      expect send(name, "finish") == mid_round_refusal
      expect receive(other) == ""
      expect send(name, "score") == "Totals: ann 2, bob 0.\n"
    }

    _ = send("ann", "start")
    _ = finish_game(["ann", "bob"])
    expect send("ann", "finish")
      == "ann finishes the match.\nTotals: ann 2, bob 0.\nann wins the match!\n"
  })
}

test "a match can be finished in mid-round while a player is away" with scenarios {
  with_server(() => {
    let_ann_lead_and_win()
    _ = send("bob", "leave")
    _ = receive("ann")
    expect send("ann", "finish")
      == "ann finishes the match.\nTotals: ann 2, bob 0 (away).\nann wins the match!\n"
  })
}

test "a player who comes back after a skipped lead still gets their next one" with scenarios {
  with_server(() => {
    let_ann_lead_and_win()
    _ = send("bob", "leave")
    expect send("ann", "start").contains("Round 2 of 2, led by ann.\n")
    _ = finish_game(["ann"])
    _ = send("bob", "join x")
    _ = receive("ann")
    expect send("ann", "finish") == mid_round_refusal
  })
}

test "when finishes race a start, the match either ends once or goes on" with scenarios {
  with_server(() => {
    names = ["ann", "bob", "cy"]
    gather("attic", names)
    for line in ["match 2", "start", "start"] {
      _ = send("ann", line)
      _ = finish_game(names)
    }

    lines = ["finish", "finish", "start"]
    replies = simulate(only: [], () => tasks.map_index(3, i => send(names[i], lines[i])))
    heard = List.filled_by(3, i => replies[i] + receive(names[i]))
    expect heard.all(text => text.count("A new game begins.") == 1)
    if heard[2].starts_with("Round 2 of 2, led by ann.\n") {
      expect heard.all(text => not text.contains("finishes"))
      expect heard[..2].all(text => text.ends_with("! A game is under way in that room.\n"))
    } else {
      expect heard.all(text => text.count("finishes the match.") == 1)
      expect heard.all(text => not text.contains("Round "))
      expect heard.count(text => text.contains("! No match is under way.\n")) == 1
    }
  })
}

const late_refusal = "! Your last game ran out of time. To choose in this one, type it again.\n"

// ann chooses, and bob does nothing until the game ends.
fn let_bob_run_out_of_time(first_line: Str = "match 1") {
  gather("x", ["ann", "bob"])
  _ = send("ann", "{first_line}\nchoose ash")
  for _ in 0..5 { wait(182s) }
  for name in ["ann", "bob"] { expect receive(name).contains("Time is up.") }
}

fn start_again() {
  expect send("ann", "start").contains("Order of turns: bob, ann.")
  _ = receive("bob")
}

test "a choice that may have been meant for a game that ran out of time has to be typed again"
    with scenarios {
  with_server(() => {
    let_bob_run_out_of_time(each("match 1", "start"))
    start_again()
    expect send("bob", "choose oak").starts_with("! Type `choose KEEPER`")
    expect send("bob", "choose elm") == late_refusal
    expect receive("ann") == ""
    expect send("bob", "log").ends_with("your turn: ask, pass or choose. You have 4 turns left.\n")
    expect send("bob", "choose elm").starts_with("You choose Elm's door.\n")
  })
}

test "a first choice stands if its player chose in time, or once a question has been answered"
    with scenarios {
  with_server(() => {
    let_bob_run_out_of_time()
    start_again()
    expect send("ann", "choose elm") == "You choose Elm's door.\n"
    _ = send("bob", open_question)
    expect send("bob", "choose elm").starts_with("You choose Elm's door.\n")
  })
}

test "whatever a late player does between the games, their first choice has to be typed again"
    with scenarios {
  with_server(() => {
    let_bob_run_out_of_time()
    match each(0..3) {
      0 => expect send("bob", "choose elm") == "! No game is under way. Type `start`.\n"
      1 => _ = send("bob", "leave\njoin x")
      else => {
        close("bob")
        _ = send("bob", "bob\njoin x")
      }
    }

    start_again()
    expect send("bob", "choose elm") == late_refusal
  })
}

test "the clock runs on while a choice has to be typed again, and a lost turn isn't an answer"
    with scenarios {
  with_server(() => {
    let_bob_run_out_of_time()
    start_again()
    if each(false, true) {
      wait(2m)
      expect send("bob", "choose elm") == late_refusal
      wait(61s)
      expect receive("bob").starts_with("bob ran out of time.")
    } else {
      wait(181s)
      _ = send("ann", "pass")
      expect send("bob", "choose elm").ends_with(late_refusal)
    }
  })
}

test "only the room's very next game asks for a choice again" with scenarios {
  with_server(() => {
    let_bob_run_out_of_time("start")
    _ = send("bob", "leave")
    _ = send("ann", "start\nchoose ash")
    _ = send("bob", "join x\nstart")
    expect send("bob", "choose elm") == "You choose Elm's door.\n"
  })
}

test "a late choice that races a start is never final" with scenarios {
  with_server(() => {
    let_bob_run_out_of_time()
    lines = [("bob", "choose elm"), ("ann", "start")]
    replies = simulate(only: [], () => tasks.map(lines, ((name, line)) => send(name, line)))
    heard = replies[0] + receive("bob")
    expect heard.contains(late_refusal) != heard.contains("! No game is under way.")
    expect send("bob", "log").ends_with("You have 4 turns left.\n")
  })
}
