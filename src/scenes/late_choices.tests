// When a choice that may have been meant for the last game has to be typed again.
import tasks
import server/scenarios { close, wait }
import ./steps { gather, open_question, receive, send, with_server }

const late_refusal = "! Your last game ran out of time. To choose in this one, type it again.\n"

// ann chooses, and bob does nothing until the game ends.
fn let_bob_run_out_of_time(first_line: Str = "match 1") {
  gather("x", ["ann", "bob"])
  _ = send("ann", "{first_line}\nchoose ash")
  for _ in 0..5 { wait(182s) }
  for name in ["ann", "bob"] { expect receive(name).contains("Time is up.") }
}

fn start_again() {
  expect send("ann", "start").contains("Order of turns: bob, ann.")
  _ = receive("bob")
}

test "a choice that may have been meant for a game that ran out of time has to be typed again"
    with scenarios {
  with_server(() => {
    let_bob_run_out_of_time(each("match 1", "start"))
    start_again()
    expect send("bob", "choose oak").starts_with("! Type `choose KEEPER`")
    expect send("bob", "choose elm") == late_refusal
    expect receive("ann") == ""
    expect send("bob", "log").ends_with("your turn: ask, pass or choose. You have 4 turns left.\n")
    expect send("bob", "choose elm").starts_with("You choose Elm's door.\n")
  })
}

test "a first choice stands if its player chose in time, or once a question has been answered"
    with scenarios {
  with_server(() => {
    let_bob_run_out_of_time()
    start_again()
    expect send("ann", "choose elm") == "You choose Elm's door.\n"
    _ = send("bob", open_question)
    expect send("bob", "choose elm").starts_with("You choose Elm's door.\n")
  })
}

test "whatever a late player does between the games, their first choice has to be typed again"
    with scenarios {
  with_server(() => {
    let_bob_run_out_of_time()
    match each(0..3) {
      0 => expect send("bob", "choose elm") == "! No game is under way. Type `start`.\n"
      1 => _ = send("bob", "leave\njoin x")
      else => {
        close("bob")
        _ = send("bob", "bob\njoin x")
      }
    }

    start_again()
    expect send("bob", "choose elm") == late_refusal
  })
}

test "the clock runs on while a choice has to be typed again, and a lost turn isn't an answer"
    with scenarios {
  with_server(() => {
    let_bob_run_out_of_time()
    start_again()
    if each(false, true) {
      wait(2m)
      expect send("bob", "choose elm") == late_refusal
      wait(61s)
      expect receive("bob").starts_with("bob ran out of time.")
    } else {
      wait(181s)
      _ = send("ann", "pass")
      expect send("bob", "choose elm").ends_with(late_refusal)
    }
  })
}

test "only the room's very next game asks for a choice again" with scenarios {
  with_server(() => {
    let_bob_run_out_of_time("start")
    _ = send("bob", "leave")
    _ = send("ann", "start\nchoose ash")
    _ = send("bob", "join x\nstart")
    expect send("bob", "choose elm") == "You choose Elm's door.\n"
  })
}

test "a late choice that races a start is never final" with scenarios {
  with_server(() => {
    let_bob_run_out_of_time()
    lines = [("bob", "choose elm"), ("ann", "start")]
    replies = simulate(only: [], () => tasks.map(lines, ((name, line)) => send(name, line)))
    heard = replies[0] + receive("bob")
    expect heard.contains(late_refusal) != heard.contains("! No game is under way.")
    expect send("bob", "log").ends_with("You have 4 turns left.\n")
  })
}
