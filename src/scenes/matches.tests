// Starting a match, its leads, who may join it, and how it ends without `finish`.
import tasks
import server/scenarios { close }
import ./fixed_games { fix_next_game, play_fixed_game }
import ./steps {
  end_by_guessing, gather, line_starting, receive, send, share_a_win, sign_in, start_game,
  veiled_question, with_server,
}

test "a match needs 1 to 5 rounds, and a room with nothing under way" with scenarios {
  with_server(() => {
    sign_in("dee")
    for line in ["match", "score"] {
      expect send("dee", line) == "! You aren't in a room. Type `join ROOM`.\n"
    }

    _ = start_game("attic", ["ann", "bob"])
    expect send("ann", "score") == "! No match is under way.\n"
    expect send("ann", "match") == "! A game is under way in that room.\n"
    _ = end_by_guessing(["ann", "bob"])
    for rounds in ["0", "6", "two", "1 2", "-1", "+1", "1.0", "18446744073709551617"] {
      for name in ["ann", "dee"] {
        expect send(name, "match {rounds}") == "! Type `match N`, where N is 1 to 5 rounds.\n"
      }
    }

    // The game before this moved the first turn on.
    expect send("ann", "Match 5").starts_with("A match of 5 rounds begins: bob, ann.\n")
    expect send("ann", "match") == "! A match is under way in that room.\n"
    expect send("ann", "start") == "! A game is under way in that room.\n"
    _ = end_by_guessing(["ann", "bob"])
    expect send("ann", "match") == "! A match is under way in that room.\n"
  })
}

test "one player can play a match alone" with scenarios {
  with_server(() => {
    gather("attic", ["ann"])
    fix_next_game()
    expect send("ann", "match 1").contains("Only you know: On day 3, Cedar lies.\n")
    expect send("ann", "{veiled_question}\nchoose elm")
      .ends_with("\nann wins!\nPoints: ann 3.\nTotals: ann 3.\nann wins the match!\n")
  })
}

test "when everyone asks for a match at once, one begins" with scenarios {
  with_server(() => {
    names = ["ann", "bob", "cy"]
    gather("attic", names)
    replies = simulate(only: [], () => tasks.map_index(3, i => send(names[i], "match {i + 1}")))
    heard = List.filled_by(3, i => replies[i] + receive(names[i]))
    expect heard.all(text => text.count("A match of ") == 1 and text.count("A new game") == 1)
    expect Set.of(heard.map(text => line_starting(text, "A match of "))).size == 1
    expect heard.count(text => text.contains("! A match is under way in that room.")) == 2
  })
}

test "a match has two rounds unless it's told otherwise, and a tie shares it" with scenarios {
  with_server(() => {
    gather("attic", ["ann", "bob"])
    for game in 0..4 {
      order = if game % 2 == 0 { ["ann", "bob"] } else { ["bob", "ann"] }
      expect send("ann", if game == 0 { "match" } else { "start" })
        .contains("Round {game / 2 + 1} of 2, led by {order[0]}.\n")
      total = 2 * (game + 1)
      last = if game < 3 {
        "Type `start` for the next game."
      } else {
        "ann and bob share the match!"
      }

      expect share_a_win(order).ends_with(
        "Points: {order[0]} 2, {order[1]} 2.\nTotals: ann {total}, bob {total}.\n{last}\n"
      )
    }
  })
}

test "a match is closed to outsiders, but a player can return to their old place" with scenarios {
  with_server(() => {
    play_fixed_game()
    sign_in("dee")
    expect send("dee", "join attic") == "! A match is under way in that room.\n"
    expect send("dee", "rooms") == "No room has a free seat. Type `join ROOM` to open one.\n"
    close("bob")
    expect send("cy", "score") == "bob has left.\nTotals: ann 5, bob 1 (away), cy 0.\n"
    sign_in("bob")
    expect send("bob", "join attic").starts_with("bob is here. In this room: ann, bob, cy.")
    expect send("bob", "start")
      .starts_with("Round 1 of 1, led by bob.\nA new game begins. Order of turns: bob, cy, ann.\n")
    expect send("dee", "join attic") == "! A match is under way in that room.\n"
    expect end_by_guessing(["ann", "bob", "cy"]).contains("\nTotals: ann 5, bob 1, cy 0.\n")
  })
}

test "a player who stays away loses their lead, and then the room is an ordinary one"
    with scenarios {
  with_server(() => {
    play_fixed_game()
    _ = send("bob", "leave")
    expect send("ann", "start")
      .contains("\nRound 1 of 1, led by cy.\nA new game begins. Order of turns: cy, ann.\n")
    expect send("bob", "join attic") == "! A game is under way in that room.\n"
    expect end_by_guessing(["cy", "ann"]).ends_with(
      "\nPoints: cy 0, ann 0.\nTotals: ann 5, bob 1 (away), cy 0.\nann wins the match!\n"
    )

    expect send("ann", "score") == "! No match is under way.\n"
    sign_in("dee")
    expect send("dee", "rooms") == "attic: ann, cy\n"
    expect send("dee", "join attic").starts_with("dee is here.")
    expect send("dee", "start").starts_with("A new game begins. Order of turns: ann, cy, dee.\n")
    expect end_by_guessing(["ann", "cy", "dee"]).ends_with(" Type `start` to play again.\n")
  })
}

test "a return that races a start gets the lead, or else is refused and skipped" with scenarios {
  with_server(() => {
    play_fixed_game()
    _ = send("bob", "leave")
    lines = [("bob", "join attic"), ("ann", "start"), ("cy", "start")]
    replies = simulate(only: [], () => tasks.map(lines, ((name, line)) => send(name, line)))
    heard = replies[1] + receive("ann")
    expect heard.count("Round 1 of 1") == 1
    if replies[0].starts_with("bob is here.") {
      expect heard.contains("led by bob.\nA new game begins. Order of turns: bob, cy, ann.\n")
    } else {
      expect replies[0] == "! A game is under way in that room.\n"
      expect heard.contains("led by cy.\nA new game begins. Order of turns: cy, ann.\n")
    }
  })
}

test "a start that skips every lead that's left ends the match" with scenarios {
  with_server(() => {
    gather("attic", ["ann", "bob"])
    _ = send("ann", "match 1")
    _ = end_by_guessing(["ann", "bob"])
    _ = send("bob", "leave")
    expect send("ann", "start")
      == "bob has left.\nTotals: ann 0, bob 0 (away).\nNobody wins the match.\n"
    expect send("ann", "start").starts_with("A new game begins.")
  })
}

test "a player who is away can win the match" with scenarios {
  with_server(() => {
    play_fixed_game()
    _ = send("ann", "leave")
    for _ in 0..2 {
      _ = send("bob", "start")
      _ = send("bob", "choose ash")
      _ = send("cy", "choose ash")
    }

    expect receive("bob").ends_with("\nTotals: ann 5 (away), bob 1, cy 0.\nann wins the match!\n")
  })
}

test "a room that empties loses its match" with scenarios {
  with_server(() => {
    play_fixed_game()
    if each(false, true) { _ = send("ann", "start") }
    for name in ["ann", "bob", "cy"] { _ = send(name, "leave") }
    _ = send("bob", "join attic")
    expect send("bob", "start").starts_with("A new game begins.")
  })
}
