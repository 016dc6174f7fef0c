// When a choice that may have been meant for the last game has to be typed again.
import tasks
import server/scenarios { close, wait }
import ./steps { gather, open_question, receive, send, start_game, with_server }

const late_refusal = "! Your last game ran out of time. To choose in this one, type it again.\n"

// ann chooses, and the others do nothing until the game ends.
fn let_time_run_out(names: [Str] = ["ann", "bob"], first_line: Str = "match 1") {
  gather("x", names)
  _ = send("ann", "{first_line}\nchoose ash")

  // Each of the others has four turns to lose, and then there's the last chance.
  for _ in 0..4 * (names.size - 1) + 1 { wait(182s) }
  for name in names { expect receive(name).contains("Time is up.") }
}

// ann starts the next game, in which she asks last.
fn start_again(others: [Str] = ["bob"]) {
  expect send("ann", "start").contains("Order of turns: {others.join(", ")}, ann.")
  for name in others { _ = receive(name) }
}

test "a choice that may have been meant for a game that ran out of time has to be typed again"
    with scenarios {
  with_server(() => {
    let_time_run_out(first_line: each("match 1", "start"))
    start_again()
    expect send("bob", "choose oak").starts_with("! Type `choose KEEPER`")
    expect send("bob", "choose elm") == late_refusal
    expect receive("ann") == ""
    expect send("bob", "log").ends_with("your turn: ask, pass or choose. You have 4 turns left.\n")
    expect send("bob", "choose elm").starts_with("You choose Elm's door.\n")
  })
}

test "a first choice stands if its player chose in time, or once a question has been answered"
    with scenarios {
  with_server(() => {
    let_time_run_out()
    start_again()
    expect send("ann", "choose elm") == "You choose Elm's door.\n"
    _ = send("bob", open_question)
    expect send("bob", "choose elm").starts_with("You choose Elm's door.\n")
  })
}

test "each late player is asked once to choose again, and may then name another door"
    with scenarios {
  with_server(() => {
    let_time_run_out(["ann", "bob", "cy"], "start")
    start_again(["bob", "cy"])
    expect send("bob", "choose elm") == late_refusal
    expect send("bob", "choose ash") == "You choose Ash's door.\nIt's day 1, and cy's turn.\n"
    expect receive("cy").starts_with("bob has chosen a door.\n")
    expect send("cy", "choose elm") == late_refusal
  })
}

test "after the answer to a rival's question, a late player's first choice stands" with scenarios {
  with_server(() => {
    let_time_run_out(["ann", "bob", "cy"], "start")
    start_again(["bob", "cy"])
    _ = send("bob", open_question)
    _ = receive("cy")
    expect send("cy", "choose elm") == "You choose Elm's door.\nIt's day 2, and ann's turn.\n"
  })
}

test "whatever a late player does between the games, their first choice has to be typed again"
    with scenarios {
  with_server(() => {
    let_time_run_out()
    match each(0..3) {
      0 => expect send("bob", "choose elm") == "! No game is under way. Type `start`.\n"
      1 => _ = send("bob", "leave\njoin x")
      else => {
        close("bob")
        _ = send("bob", "bob\njoin x")
      }
    }

    start_again()
    expect send("bob", "choose elm") == late_refusal
  })
}

test "the clock runs on while a choice has to be typed again, and a lost turn isn't an answer"
    with scenarios {
  with_server(() => {
    let_time_run_out()
    start_again()
    if each(false, true) {
      wait(2m)
      expect send("bob", "choose elm") == late_refusal
      wait(61s)
      expect receive("bob").starts_with("bob ran out of time.")
    } else {
      wait(181s)
      _ = send("ann", "pass")
      expect send("bob", "choose elm").ends_with(late_refusal)
    }
  })
}

test "only the room's very next game asks for a choice again" with scenarios {
  with_server(() => {
    let_time_run_out(first_line: "start")
    _ = send("bob", "leave")
    _ = send("ann", "start\nchoose ash")
    _ = send("bob", "join x\nstart")
    expect send("bob", "choose elm") == "You choose Elm's door.\n"
  })
}

test "a room that empties forgets who was late" with scenarios {
  with_server(() => {
    _ = start_game("x", ["ann"])
    for _ in 0..5 { wait(182s) }
    expect receive("ann").contains("Time is up.")
    expect send("ann", "leave\njoin x\nstart").contains("A new game begins.")
    expect send("ann", "choose elm").starts_with("You choose Elm's door.\n")
  })
}

test "a late choice that races a start is never final" with scenarios {
  with_server(() => {
    let_time_run_out()
    lines = [("bob", "choose elm"), ("ann", "start")]
    replies = simulate(only: [], () => tasks.map(lines, ((name, line)) => send(name, line)))
    heard = replies[0] + receive("bob")
    expect heard.contains(late_refusal) != heard.contains("! No game is under way.")
    expect send("bob", "log").ends_with("You have 4 turns left.\n")
  })
}
