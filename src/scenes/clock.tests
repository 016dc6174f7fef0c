// The time limit on each turn.
import server/scenarios { close, wait }
import ./steps { receive, send, start_game, with_server }

test "a silent player loses their turn, and a silent game still ends" with scenarios {
  with_server(() => {
    _ = start_game("attic", ["ann", "bob"])
    wait(175s)
    expect receive("bob") == ""
    wait(6s)
    expect receive("bob").starts_with("ann ran out of time.\nIt's day 1, and your turn")

    wait(7 * 181s)
    expect receive("bob").ends_with("It's the last chance to choose.\n")
    wait(181s)
    ending = receive("bob")
    expect ending.starts_with("Time is up.\nThe game is over.")
    expect ending.contains("ann never had enough evidence, and didn't choose.")
    expect ending.contains("Nobody deduced the exit, so nobody wins.")

    wait(1h)
    expect receive("bob") == ""
  })
}

test "only a new turn restarts the clock" with scenarios {
  with_server(() => {
    _ = start_game("attic", ["ann", "bob", "cy"])
    wait(2m)
    _ = send("ann", "pass")
    wait(2m)
    expect not send("bob", "ask nonsense\nlog").contains("ran out of time")
    _ = send("cy", "choose elm")
    wait(61s)
    expect receive("bob").contains("bob ran out of time.")
  })
}

test "a rival who leaves doesn't restart the clock, but the asker who leaves does" with scenarios {
  with_server(() => {
    _ = start_game("attic", ["ann", "bob", "cy", "di", "ed"])
    wait(2m)
    _ = send("di", "leave")
    close("ed")
    expect receive("cy") == "di has left.\ned has left.\n"
    wait(61s)
    expect receive("cy") == "ann ran out of time.\nIt's day 1, and bob's turn.\n"

    wait(2m)
    close("bob")
    expect receive("ann")
      == "di has left.\ned has left.\nann ran out of time.\n"
        + "It's day 1, and bob's turn.\nbob has left.\nIt's day 1, and cy's turn.\n"
    wait(175s)
    expect receive("ann") == ""
    wait(6s)
    expect receive("ann").starts_with("cy ran out of time.")
  })
}

test "each room has a clock of its own, which stops when its game ends" with scenarios {
  with_server(() => {
    _ = start_game("attic", ["ann"])
    _ = start_game("cellar", ["bob"])
    _ = start_game("garden", ["cy"])
    wait(1m)
    _ = send("cy", "pass")
    _ = start_game("porch", ["di"])
    _ = send("di", "choose elm")
    wait(121s)
    for name in ["ann", "bob"] { expect receive(name).starts_with("{name} ran out of time.") }
    expect receive("cy") == ""
    wait(61s)
    expect receive("cy").starts_with("cy ran out of time.")
    expect receive("di") == ""
  })
}
