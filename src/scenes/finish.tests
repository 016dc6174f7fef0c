// Ending a match early with `finish`.
import tasks
import server/scenarios { close }
import ./fixed_games { play_fixed_game, start_fixed_match }
import ./steps {
  end_by_guessing, find_exit, gather, open_question, receive, send, share_a_win, sign_in,
  start_game, veiled_question, with_server,
}

const mid_round_refusal = "! Not everyone has led a game in this round yet. Type `start`.\n"

// The players begin a match of two rounds. ann, who comes first, wins its first game, and the
// others choose a wrong door.
fn let_ann_lead_and_win(names: [Str] = ["ann", "bob"]) {
  gather("x", names)
  _ = send("ann", "match 2")
  exit = find_exit(names)
  _ = send("ann", "choose {exit}")
  for name in names[1..] {
    _ = send(name, "choose {if exit == "Ash" { "Elm" } else { "Ash" }}")
  }

  _ = receive("ann")
}

test "finish ends a match between games, and the room is then an ordinary one" with scenarios {
  with_server(() => {
    gather("attic", ["ann", "bob"])
    _ = send("ann", "match 3")
    _ = share_a_win(["ann", "bob"])
    _ = send("ann", "start")
    _ = share_a_win(["bob", "ann"])
    _ = receive("bob")
    lines = "bob finishes the match.\nTotals: ann 4, bob 4.\nann and bob share the match!\n"
    expect send("bob", "finish") == lines
    expect receive("ann") == lines

    for line in ["score", "finish"] { expect send("bob", line) == "! No match is under way.\n" }
    sign_in("dee")
    expect send("dee", "rooms") == "attic: ann, bob\n"
    expect send("dee", "join attic").starts_with("dee is here.")
    expect send("dee", "start").starts_with("A new game begins. Order of turns: ann, bob, dee.\n")
  })
}

test "one player can finish a match, and the next begins from nothing" with scenarios {
  with_server(() => {
    gather("attic", ["ann"])
    _ = send("ann", "match 5")
    _ = send("ann", "choose {find_exit(["ann"])}")
    expect send("ann", "finish") == "ann finishes the match.\nTotals: ann 2.\nann wins the match!\n"
    _ = send("ann", "match 1")
    expect send("ann", "score") == "Totals: ann 0.\n"
  })
}

test "a player who is away can win a match that's finished, and isn't told" with scenarios {
  with_server(() => {
    names = ["ann", "bob", "cy"]
    let_ann_lead_and_win(names)
    _ = send("ann", "leave")
    for name in names { _ = receive(name) }
    lines = "cy finishes the match.\nTotals: ann 2 (away), bob 0, cy 0.\nann wins the match!\n"
    expect send("cy", "finish") == lines
    expect receive("bob") == lines
    expect receive("ann") == ""
  })
}

test "nobody wins a match that's finished with no points" with scenarios {
  with_server(() => {
    gather("attic", ["ann", "bob"])
    for line in ["match 3", "start", "start", "start"] {
      _ = send("ann", line)
      _ = end_by_guessing(["ann", "bob"])
    }

    lines = "ann finishes the match.\nTotals: ann 0, bob 0.\nNobody wins the match.\n"
    expect send("ann", "finish") == lines
    expect receive("bob") == lines
  })
}

test "finish needs a match with no game under way, and only the caller reads a refusal"
    with scenarios {
  with_server(() => {
    sign_in("dee")
    expect send("dee", "finish") == "! You aren't in a room. Type `join ROOM`.\n"
    _ = start_game("cellar", ["di", "ed"])
    expect send("di", "finish") == "! No match is under way.\n"
    expect receive("ed") == ""

    start_fixed_match()
    expect send("bob", "finish") == "! A game is under way in that room.\n"
    expect send("bob", "finish now") == "! That isn't a command. Type `help` for the list.\n"
    for name in ["ann", "cy"] { expect receive(name) == "" }
    _ = send("ann", "{veiled_question}\nchoose elm")
    _ = send("bob", "{open_question}\nchoose elm")
    expect send("cy", "choose ash")
      .ends_with("\nTotals: ann 5, bob 1, cy 0.\nType `start` for the next game.\n")
    expect send("cy", "start").starts_with("Round 1 of 1, led by bob.\n")
  })
}

test "while all of its players are present, a match can be finished only at a round's end"
    with scenarios {
  with_server(() => {
    names = ["ann", "bob", "cy"]
    gather("attic", names)
    _ = send("ann", "match 2")
    _ = end_by_guessing(names)
    for leader in names[1..] {
      expect send("ann", "finish") == mid_round_refusal
      for name in names { expect receive(name) == "" }
      expect send("ann", "start").starts_with("Round 1 of 2, led by {leader}.\n")
      _ = end_by_guessing(names)
    }

    expect send("ann", "finish").starts_with("ann finishes the match.\n")
  })
}

test "once a player who left or disconnected is back, the round has to be played out"
    with scenarios {
  with_server(() => {
    play_fixed_game()
    if each(false, true) {
      _ = send("bob", "leave")
    } else {
      close("bob")
      sign_in("bob")
    }

    _ = send("bob", "join attic")
    expect send("bob", "finish") == mid_round_refusal
  })
}

test "leaving and coming back doesn't let the player in front finish before her rival has led"
    with scenarios {
  with_server(() => {
    let_ann_lead_and_win()
    _ = send("ann", "leave\njoin x")
    _ = receive("bob")
    for (name, other) in [("ann", "bob"), ("bob", "ann")] {
      expect send(name, "finish") == mid_round_refusal
      expect receive(other) == ""
      expect send(name, "score") == "Totals: ann 2, bob 0.\n"
    }

    _ = send("ann", "start")
    _ = end_by_guessing(["ann", "bob"])
    expect send("ann", "finish")
      == "ann finishes the match.\nTotals: ann 2, bob 0.\nann wins the match!\n"
  })
}

test "a match can be finished in mid-round while a player is away" with scenarios {
  with_server(() => {
    let_ann_lead_and_win()
    _ = send("bob", "leave")
    _ = receive("ann")
    expect send("ann", "finish")
      == "ann finishes the match.\nTotals: ann 2, bob 0 (away).\nann wins the match!\n"
  })
}

test "a player who comes back after a skipped lead still gets their next one" with scenarios {
  with_server(() => {
    let_ann_lead_and_win()
    _ = send("bob", "leave")
    expect send("ann", "start").contains("Round 2 of 2, led by ann.\n")
    _ = end_by_guessing(["ann"])
    _ = send("bob", "join x")
    _ = receive("ann")
    expect send("ann", "finish") == mid_round_refusal
  })
}

test "when finishes race a start, the match either ends once or goes on" with scenarios {
  with_server(() => {
    names = ["ann", "bob", "cy"]
    gather("attic", names)
    for line in ["match 2", "start", "start"] {
      _ = send("ann", line)
      _ = end_by_guessing(names)
    }

    lines = ["finish", "finish", "start"]
    replies = simulate(only: [], () => tasks.map_index(3, i => send(names[i], lines[i])))
    heard = List.filled_by(3, i => replies[i] + receive(names[i]))
    expect heard.all(text => text.count("A new game begins.") == 1)
    if heard[2].starts_with("Round 2 of 2, led by ann.\n") {
      expect heard.all(text => not text.contains("finishes"))
      expect heard[..2].all(text => text.ends_with("! A game is under way in that room.\n"))
    } else {
      expect heard.all(text => text.count("finishes the match.") == 1)
      expect heard.all(text => not text.contains("Round "))
      expect heard.count(text => text.contains("! No match is under way.\n")) == 1
    }
  })
}
