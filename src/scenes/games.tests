// Taking turns, choosing and winning in a single game.
import tasks
import server/scenarios { close }
import ./steps { find_exit, gather, keeper_names, receive, send, sign_in, start_game, with_server }

test "everyone in the room hears the question and its answer, and a day passes" with scenarios {
  with_server(() => {
    gather("cellar", ["cy"])
    _ = start_game("attic", ["ann", "bob"])
    expect send("bob", "ask ash whether ash lies") == "! It isn't your turn.\n"
    expect send("ann", "ask ash whether ash").starts_with("! I expected `says`, `lies` or")

    // No keeper admits to lying today, whatever their cycle.
    heard = "Day 1: ann asks Ash whether Ash lies on day 1.\n  Ash says NO.\n"
    expect send("ann", "Ask Ash whether Ash lies?") == "{heard}It's day 2, and bob's turn.\n"
    expect receive("bob")
      == "{heard}It's day 2, and your turn: ask, pass or choose. You have 4 turns left.\n"
    expect send("bob", "pass") == "bob passes.\nIt's day 2, and ann's turn.\n"
    expect send("bob", "log").ends_with("\n{heard}It's day 2, and ann's turn.\n")
    expect receive("cy") == ""
    expect send("cy", "log") == "! No game is under way. Type `start`.\n"
  })
}

test "a blank line gets no reply, and neither it nor a bare `ask` costs a turn" with scenarios {
  with_server(() => {
    facts = start_game("attic", ["ann", "bob"])
    for line in ["", "   "] { expect send("ann", line) == "" }
    expect send("ann", "ask")
      == "! I expected a keeper (Ash, Birch, Cedar, Dogwood or Elm). Type `rules` for the grammar.\n"
    expect receive("bob") == ""
    expect send("ann", "log")
      == "Only you know: {facts[0]}\n"
        + "It's day 1, and your turn: ask, pass or choose. You have 4 turns left.\n"
  })
}

test "facts and choices stay private while the game goes on" with scenarios {
  with_server(() => {
    names = ["a", "b", "c", "d", "e"]
    facts = start_game("attic", names)
    expect Set.of(facts).size == 5
    expect send("b", "choose oak").starts_with("! Type `choose KEEPER`")
    expect send("b", "choose elm") == "You choose Elm's door.\n"
    expect send("b", "choose ash") == "! You've already chosen a door.\n"
    for seat in 2..5 {
      expect send(names[seat], "log")
        == "b has chosen a door.\nOnly you know: {facts[seat]}\nIt's day 1, and a's turn.\n"
    }
  })
}

test "a player who disconnects is skipped, and their name doesn't open their seat" with scenarios {
  with_server(() => {
    _ = start_game("attic", ["ann", "bob"])
    close("ann")
    expect receive("bob").starts_with("ann has left.\nIt's day 1, and your turn")
    sign_in("ann")
    expect send("ann", "join attic") == "! A game is under way in that room.\n"
    expect send("ann", "log").starts_with("! You aren't in a room.")
    expect send("bob", "start") == "! A game is under way in that room.\n"
    expect send("bob", "choose elm").contains("The game is over.")
    expect receive("ann") == ""
  })
}

test "the next game has a different first asker" with scenarios {
  with_server(() => {
    _ = start_game("attic", ["ann", "bob"])
    _ = send("ann", "choose ash")
    _ = send("bob", "choose ash")
    expect send("ann", "start").contains("Order of turns: bob, ann.")
  })
}

test "when everyone acts at once, one game starts, and all hear the same story" with scenarios {
  with_server(() => {
    names = ["ann", "bob", "cy"]
    gather("attic", names)
    replies = simulate(only: [], () => {
      tasks.map(names, name => send(name, "start\nask a e leads out\nask b e leads out"))
    })

    stories = List.filled_by(3, seat => {
      heard = replies[seat] + receive(names[seat])
      heard.lines()
        .filter(line => ["A new game", "Day ", "  "].any(start => line.starts_with(start)))
        .map(line => copy line)
    })

    expect stories.all(story => story == stories[0])
    expect stories[0].count(line => line.starts_with("A new game")) == 1
    questions = stories[0].filter(line => line.starts_with("Day "))
    expect not questions.is_empty()
    for at, line in questions {
      expect line.starts_with("Day {at + 1}: {names[at % 3]} asks")
    }
  })
}

test "players who follow open questions to the exit share the win" with scenarios {
  with_server(() => {
    names = ["ann", "bob"]
    _ = start_game("attic", names)
    exit = find_exit(names)

    // They ask about each door in order, and need no question for the last.
    days = min(1 + (keeper_names.find(exit) else panic("{exit} isn't a keeper")), 4)
    _ = send("bob", "choose {exit}")
    ending = send("ann", "choose {exit}")
    expect ending.contains(
      "ann knew after day {days}, and chose {exit} on day {days + 1}: a deduction."
    )
    expect ending.ends_with("ann and bob share the win! Type `start` to play again.\n")
  })
}
