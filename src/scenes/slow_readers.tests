// What a player who falls behind in reading misses, and when they're disconnected.
import shared_state
import tasks
import server/scenarios { wait, write_bytes, write_bytes_until }
import ../hall { Shared, without_notices }
import ../main
import ./fixed_games { fix_next_game }
import ./steps {
  end_by_guessing, gather, open_question, receive, send, sign_in, start_game, with_server,
  with_small_server,
}

// This makes about 300 KB of notices. That's more than the network and an outbox hold together.
const visits_per_flood = 4000

fn flood_room_x(name: Str) {
  for _ in 0..visits_per_flood / 100 { _ = send(name, "leave\njoin x\n".repeat(100)) }
}

// Listens on the named connection until `wanted` arrives.
fn listen_for(connection: Str, wanted: Str) {
  expect write_bytes_until(connection, "", 20s, reply => reply.bytes().contains(wanted))
    .bytes()
    .contains(wanted)
}

test "a player who stops reading doesn't hold up the game, and is disconnected" with scenarios {
  with_server(() => {
    _ = start_game("attic", ["ann", "bob"])
    _ = write_bytes("ann", "rules\n".repeat(300), 0s)
    expect send("bob", "log").ends_with("It's day 1, and ann's turn.\n")
    wait(2m)
    expect receive("bob").starts_with("ann has left.\nIt's day 1, and your turn")
  })
}

test "a player who falls 64 KB behind in anything but notices is disconnected"
    with scenarios, Shared = hall.new(3m) {
  with_small_server(places: 2, () => {
    gather("attic", ["ann", "bob"])

    // A game can't say this much in the minute that ann has to read some of it.
    for _ in 0..300 {
      shared_state.change(Shared, (state, tx) => state.tell(edit tx, "ann", "x".repeat(1000)))
      wait(1ms)
    }

    reply = write_bytes("ann", "", 1s)
    expect reply.bytes().ends_with("You fell too far behind.\n") and reply.is_closed()
    expect receive("bob") == "ann has left.\n"
  })
}

test "a player who reads nothing for a minute is disconnected, even if only notices are waiting"
    with scenarios {
  with_server(() => {
    gather("attic", ["ann", "bob"])
    for _ in 0..30 { _ = send("bob", "leave\njoin attic\n".repeat(100)) }
    wait(50s)
    expect receive("bob") == ""
    wait(15s)
    expect receive("bob") == "ann has left.\n"
  })
}

test "a rival who leaves and joins over and over doesn't cost a slow reader their lead"
    with scenarios {
  with_server(() => {
    gather("x", ["cy", "vic"])
    _ = send("cy", "match 1")
    _ = end_by_guessing(["cy", "vic"])
    flood_room_x("cy")
    _ = send("cy", "start")
    heard = receive("vic")
    expect heard.contains("\nRound 1 of 1, led by vic.\nA new game begins.")
    expect heard.ends_with("your turn: ask, pass or choose. You have 4 turns left.\n")
  })
}

test "a player whose notices are being dropped still gets every line of a game" with scenarios {
  // The turns are short, so that the whole game fits in the minute that vic has to read something.
  scenarios.run(main.main, settings: ["--listen", "127.0.0.1:8090", "--turn-time", "5s"], () => {
    gather("x", ["vic", "ann"])
    flood_room_x("ann")
    fix_next_game()
    _ = send("ann", "start")
    for move in ["pass", open_question, "choose elm"] {
      listen_for("ann", "your turn")
      _ = send("ann", move)
    }

    listen_for("ann", "to play again.\n")
    flood_room_x("ann")

    heard = receive("vic")
    (before, _) = heard.cut_text("A new game begins.")
    after = heard.cut_text("to play again.\n").1 else ""
    for flood in [before, after] { expect 0 < flood.count("ann has left.") < visits_per_flood }
    expect without_notices(heard).join("\n") == """
      A new game begins. Order of turns: vic, ann.
      Each turn has a limit of 5s. Type `rules` for how to ask.
      Only you know: On day 3, Cedar lies.
      It's day 1, and your turn: ask, pass or choose. You have 4 turns left.
      vic ran out of time.
      It's day 1, and ann's turn.
      ann passes.
      It's day 1, and your turn: ask, pass or choose. You have 3 turns left.
      vic ran out of time.
      It's day 1, and ann's turn.
      Day 1: ann asks Ash whether Ash would say on day 1 that Elm leads out.
        Ash says YES.
      It's day 2, and your turn: ask, pass or choose. You have 2 turns left.
      vic ran out of time.
      It's day 2, and ann's turn.
      ann has chosen a door.
      It's day 2, and your turn: ask, pass or choose. You have 1 turn left.
      vic ran out of time.
      There are no more questions. It's the last chance to choose.
      Time is up.
      The game is over. Elm's door leads out.
      The cycles were: Ash TL, Birch LT, Cedar TTL, Dogwood LTT, Elm TLT.
      vic's fact: On day 3, Cedar lies.
      ann's fact: On day 1, Birch lies.

      The doors that each one's evidence left open:
                    vic    ann    (no fact)
      at the start  ABCDE  ABCDE  ABCDE
      after day 1   ....E  ....E  ....E

      vic knew after day 1, and didn't choose.
      ann knew after day 1, and chose Elm on day 2: a deduction.
      A listener with no fact knew after day 1.
      ann wins! Type `start` to play again.
      """
    expect send("vic", "rooms") == "x: vic, ann\n"
  })
}

test "a player who keeps up misses no notice while several strangers come and go" with scenarios {
  with_server(() => {
    gather("x", ["vic"])
    strangers = ["ann", "bob", "cy"]
    for name in strangers { sign_in(name) }
    (heard, _) = tasks.all(
      () => write_bytes_until("vic", "", 1m, _ => false).bytes().utf8_lossy(),
      () => tasks.map(strangers, name => {
        for _ in 0..10 { _ = send(name, "join x\nleave\n".repeat(100)) }
      }),
    )

    for name in strangers {
      expect heard.count("{name} is here.") == 1000 and heard.count("{name} has left.") == 1000
    }
  })
}
