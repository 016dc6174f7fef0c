// What a player who falls behind in reading misses, and when they're disconnected.
import shared_state
import tasks
import server/scenarios { wait, write_bytes, write_bytes_until }
import ../hall { Shared }
import ./steps {
  finish_game, gather, receive, send, sign_in, start_game, with_server, with_small_server,
}

test "a player who stops reading doesn't hold up the game, and is disconnected" with scenarios {
  with_server(() => {
    _ = start_game("attic", ["ann", "bob"])
    _ = write_bytes("ann", "rules\n".repeat(300), 0s)
    expect send("bob", "log").ends_with("It's day 1, and ann's turn.\n")
    wait(2m)
    expect receive("bob").starts_with("ann has left.\nIt's day 1, and your turn")
  })
}

test "a player who falls 64 KB behind in anything but notices is disconnected"
    with scenarios, Shared = hall.new(3m) {
  with_small_server(places: 2, () => {
    gather("attic", ["ann", "bob"])

    // A game can't say this much in the minute that ann has to read some of it.
    for _ in 0..300 {
      shared_state.change(Shared, (state, tx) => state.tell(edit tx, "ann", "x".repeat(1000)))
      wait(1ms)
    }

    reply = write_bytes("ann", "", 1s)
    expect reply.bytes().ends_with("You fell too far behind.\n") and reply.is_closed()
    expect receive("bob") == "ann has left.\n"
  })
}

test "a player who reads nothing for a minute is disconnected, even if only notices are waiting"
    with scenarios {
  with_server(() => {
    gather("attic", ["ann", "bob"])
    for _ in 0..30 { _ = send("bob", "leave\njoin attic\n".repeat(100)) }
    wait(50s)
    expect receive("bob") == ""
    wait(15s)
    expect receive("bob") == "ann has left.\n"
  })
}

test "a rival who leaves and joins over and over doesn't cost a slow reader their lead"
    with scenarios {
  with_server(() => {
    gather("x", ["cy", "vic"])
    _ = send("cy", "match 1")
    _ = finish_game(["cy", "vic"])
    for _ in 0..40 { _ = send("cy", "leave\njoin x\n".repeat(100)) }
    _ = send("cy", "start")
    heard = receive("vic")
    expect heard.contains("\nRound 1 of 1, led by vic.\nA new game begins.")
    expect heard.ends_with("your turn: ask, pass or choose. You have 4 turns left.\n")
  })
}

test "a player who keeps up misses no notice while several strangers come and go" with scenarios {
  with_server(() => {
    gather("x", ["vic"])
    strangers = ["ann", "bob", "cy"]
    for name in strangers { sign_in(name) }
    (heard, _) = tasks.all(
      () => write_bytes_until("vic", "", 1m, _ => false).bytes().utf8_lossy(),
      () => tasks.map(strangers, name => {
        for _ in 0..10 { _ = send(name, "join x\nleave\n".repeat(100)) }
      }),
    )

    for name in strangers {
      expect heard.count("{name} is here.") == 1000 and heard.count("{name} has left.") == 1000
    }
  })
}
