// The secrets are drawn afresh for each game, and bear out its facts and answers.
import server/scenarios { close }
import ./steps {
  deal, end_by_guessing, gather, keeper_names, line_starting, receive, send, start_game,
  with_server,
}

// Reads off a game's ending whether a keeper lied on a day, as a player would.
fn lied(ending: Str, keeper: Str, day: Int) -> Bool {
  cycles = ending.cut_text("The cycles were: ").1 else panic("no cycles")
  rest = cycles.cut_text("{keeper} ").1 else panic("no such keeper")
  pattern = rest[..rest.skip(0, ascii_set("LT"))]
  pattern[(day + 5) % pattern.size] == 'L'
}

// Reads a fact's sentence as a player would, and checks it against a game's ending.
fn is_borne_out(fact: Str, ending: Str) -> Bool {
  words = fact.words().map(word => word.trim_chars(ascii_set(",.")))
  ["On", "day", day, keeper, ..] = words else panic("not a fact: {fact}")
  is_lying = lied(ending, keeper, day.to_int() else panic("not a day: {day}"))
  match words[4..] {
    ["lies"] => is_lying
    ["tells", "the", "truth"] => not is_lying
    ["would", "say", answer, "if", "asked", "whether", first, "or", second, "leads", "out"] => {
      is_exit = [first, second].any(door => ending.contains("{door}'s door leads out."))
      answer == if is_exit != is_lying { "yes" } else { "no" }
    }
    else => panic("not a fact: {fact}")
  }
}

test "the answers and facts that players heard agree with the secrets shown at the end"
    with scenarios {
  with_server(() => {
    names = ["ann", "bob"]
    facts = start_game("attic", names)
    answers = List.filled_by(8, turn => {
      door = keeper_names[turn % 5]
      reply = send(names[turn % 2], "ask a whether b would say c said yesterday {door} leads out")
      heard = reply.cut_text("Day {turn + 1}: ").1 else panic("no answer")
      heard.contains("Ash says YES.")
    })

    expect receive("ann").ends_with("It's the last chance to choose.\n")
    _ = send("ann", "choose ash")
    ending = send("bob", "choose ash")

    for seat, name in names {
      expect ending.contains("{name}'s fact: {facts[seat]}\n")
      expect is_borne_out(facts[seat], ending)
    }

    for turn, answer in answers {
      day = turn + 1
      is_exit = ending.contains("{keeper_names[turn % 5]}'s door leads out.")
      cedar_said = is_exit != lied(ending, "Cedar", day - 1)
      birch_would_say = cedar_said != lied(ending, "Birch", day)
      expect answer == (birch_would_say != lied(ending, "Ash", day))
    }
  })
}

test "game after game, each player reads a true fact that's theirs alone" with scenarios {
  with_server(() => {
    names = ["a", "b", "c", "d", "e"]
    gather("attic", names)
    var dealt = List<Text>()
    for _ in 0..6 {
      facts = deal(names)
      ending = end_by_guessing(names)
      expect Set.of(facts).size == 5
      for seat, fact in facts {
        expect ending.contains("{names[seat]}'s fact: {fact}\n")
        expect is_borne_out(fact, ending)
      }

      dealt.append(facts)
    }

    for wording in ["lies.", "tells the truth.", "would say yes", "would say no"] {
      expect dealt.any(fact => fact.contains(wording))
    }
  })
}

test "game after game, the exit, the cycles and the facts are drawn afresh" with scenarios {
  with_server(() => {
    gather("attic", ["ann"])
    var facts = List<Text>(), endings = List<Text>()
    for _ in 0..40 {
      facts.append(deal(["ann"]))
      endings.push(end_by_guessing(["ann"]))
    }

    for keeper in keeper_names {
      expect endings.any(ending => ending.contains("{keeper}'s door leads out."))
      expect facts.any(fact => fact.contains(", {keeper} "))
    }

    for day in 1..=6 { expect facts.any(fact => fact.starts_with("On day {day},")) }

    // There are 6,720 ways to give out the cycles, so a repeat is rare.
    expect Set.of(endings.map(ending => line_starting(ending, "The cycles were: "))).size >= 35
  })
}

// A server that began from a fixed seed would give away its first game to anyone who had a copy.
test "a restarted server doesn't repeat its games" with scenarios {
  with_server(() => {
    endings = List.filled_by(3, _ => {
      _ = start_game("attic", ["ann", "bob"])
      ending = end_by_guessing(["ann", "bob"])
      scenarios.kill()
      for name in ["ann", "bob"] { close(name) }
      scenarios.start(["--listen", "127.0.0.1:8090"])
      ending
    })

    for start in ["The cycles were: ", "ann's fact: "] {
      expect Set.of(endings.map(ending => line_starting(ending, start))).size > 1
    }
  })
}
