// Joining, leaving and listing rooms.
import tasks
import server/scenarios { close }
import ./steps { gather, receive, send, sign_in, with_server }

test "a room tells its members who comes and goes, and closes when it's empty" with scenarios {
  with_server(() => {
    gather("attic", ["ann"])
    gather("cellar", ["cy"])
    sign_in("bob")
    expect send("bob", "leave") == "! You aren't in a room. Type `join ROOM`.\n"
    expect send("bob", "join the attic").starts_with("! Type `join ROOM`")
    expect send("bob", "rooms") == "attic: ann\ncellar: cy\n"
    expect send("bob", "join attic").starts_with("bob is here. In this room: ann, bob.")
    expect send("bob", "join cellar") == "! You're already in a room. Type `leave` first.\n"
    expect receive("ann").starts_with("bob is here. In this room: ann, bob.")

    close("ann")
    expect receive("bob") == "ann has left.\n"
    expect send("bob", "leave") == "You've left the room.\n"
    expect send("bob", "rooms") == "cellar: cy\n"
    expect receive("cy") == ""
  })
}

test "of several who want a room's last seat at once, one gets it" with scenarios {
  with_server(() => {
    gather("attic", ["a", "b", "c", "d"])
    for i in 0..3 { sign_in("late{i}") }
    replies = simulate(only: [], () => tasks.map_index(3, i => send("late{i}", "join attic")))
    expect replies.count(reply => reply.contains("is here.")) == 1
    expect replies.count(reply => reply == "! That room is full.\n") == 2
    expect send("a", "rooms").ends_with("No room has a free seat. Type `join ROOM` to open one.\n")
  })
}

test "a long list of rooms is cut short" with scenarios {
  with_server(() => {
    for i in 10..32 { gather("room{i}", ["player{i}"]) }
    expect send("player10", "rooms").ends_with("room29: player29\n...and 2 more.\n")
  })
}

test "a long list of rooms doesn't count one with a match" with scenarios {
  with_server(() => {
    for i in 10..32 { gather("room{i}", ["player{i}"]) }
    _ = send("player31", "match\nchoose ash")
    expect send("player10", "rooms").ends_with("room29: player29\n...and 1 more.\n")
  })
}
