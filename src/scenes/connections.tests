// Signing in, the limits on a line, and the commands that need no room.
import tasks
import server/scenarios { close, wait, write_bytes }
import ./steps { receive, send, sign_in, start_game, with_server }

test "a name is plain, and is held until its connection ends" with scenarios {
  with_server(() => {
    expect receive("first") == "Welcome to Ask the Other Doorkeeper.\nWhat's your name?\n"
    for bad in ["", "ann lee", "a\u{1b}[2J", "é", "abcdefghijklm"] {
      expect send("first", bad) == "! A name is 1 to 12 letters or digits.\nWhat's your name?\n"
    }

    expect send("first", " Ann\r").starts_with("Hello, ann.")
    expect send("second", "ANN").ends_with("! That name is taken.\nWhat's your name?\n")
    close("first")
    expect send("second", "ann").starts_with("Hello, ann.")
  })
}

test "a command's word can be a name" with scenarios {
  with_server(() => {
    for name in ["help", "quit", "match", "score", "finish"] { sign_in(name) }
  })
}

test "of several who want one name at once, one gets it" with scenarios {
  with_server(() => {
    replies = simulate(only: [], () => tasks.map_index(3, i => send("client-{i}", "ann")))
    expect replies.count(reply => reply.contains("Hello, ann.")) == 1
    expect replies.count(reply => reply.contains("That name is taken.")) == 2
  })
}

test "a bad line keeps the connection open, and quit closes it" with scenarios {
  with_server(() => {
    sign_in("ann")
    expect send("ann", "dance").starts_with("! That isn't a command.")
    expect send("ann", "x".repeat(5000)) == "! A line can have at most 512 bytes.\n"

    reply = write_bytes("ann", "quit\n", 1s)
    expect reply.bytes() == "Goodbye.\n"
    expect reply.is_closed()
  })
}

test "a line can have 512 bytes, and no more" with scenarios {
  with_server(() => {
    sign_in("ann")
    ending = each("", "\r")
    expect send("ann", "help".pad_end(512) + ending).starts_with("rules ")
    expect send("ann", "help".pad_end(513) + ending) == "! A line can have at most 512 bytes.\n"
    expect send("ann", "help").starts_with("rules ")
  })
}

test "at the name prompt, a long line or a minute of silence ends the connection" with scenarios {
  with_server(() => {
    _ = receive("wordy")
    refusal = write_bytes("wordy", "{"x".repeat(513)}\n", 1s)
    expect refusal.bytes() == "That line is too long. Goodbye.\n" and refusal.is_closed()

    _ = receive("quiet")
    wait(57s)
    expect receive("quiet") == ""
    goodbye = write_bytes("quiet", "", 5s)
    expect goodbye.bytes() == "You took too long. Goodbye.\n" and goodbye.is_closed()
  })
}

test "a player who stops partway through a line still hears the game, and is dropped after a minute"
    with scenarios {
  with_server(() => {
    _ = start_game("attic", ["ann", "bob", "cy"])
    start = "ask ash whe".pad_start(each(11, 513, 1024, 5000))
    expect write_bytes("ann", start, 1s).bytes() == ""
    _ = send("cy", "choose elm")
    for name in ["ann", "bob"] { expect receive(name) == "cy has chosen a door.\n" }
    wait(55s)
    expect receive("bob") == ""
    wait(5s)
    expect receive("bob").starts_with("ann has left.\nIt's day 1, and your turn")
    expect receive("ann") == "You took too long. Goodbye.\n"
  })
}

test "a player who is partway through a line that's too long still hears the game" with scenarios {
  with_server(() => {
    _ = start_game("attic", ["ann", "bob"])
    expect write_bytes("bob", "x".repeat(600), 1s).bytes() == ""
    _ = send("ann", "ask ash whether ash lies")
    expect receive("bob").contains("Ash says NO.")
  })
}

test "wherever a line pauses, the player hears the game, and the line gets one reply"
    with scenarios {
  with_server(() => {
    _ = start_game("attic", ["ann", "bob"])
    size = each(4, 512, 513, 516, 1024, 1025, 1028, 5000)
    line = "pass".pad_start(size) + each("\n", "\r\n")
    pause = each(1, size / 2, size - 4, line.size - 1)
    expect write_bytes("bob", line[..pause], 1s).bytes() == ""
    _ = send("ann", "pass")
    expect receive("bob").starts_with("ann passes.\nIt's day 1, and your turn")

    reply = if size <= 512 {
      "bob passes.\nIt's day 1, and ann's turn.\n"
    } else {
      "! A line can have at most 512 bytes.\n"
    }

    expect write_bytes("bob", line[pause..], 1s).bytes() == reply
    expect send("bob", "log").starts_with("Only you know")
  })
}

test "help and rules explain matches and points" with scenarios {
  with_server(() => {
    sign_in("ann")
    help = send("ann", "help")
    expect help.contains("\nmatch N ") and help.contains("\nscore ")
    rules = send("ann", "rules")
    expect ["round of a match", "1 point", "in the dark"].all(words => rules.contains(words))
    expect rules.contains("as if they'd stayed")
  })
}

test "help lists finish, and rules mentions it" with scenarios {
  with_server(() => {
    sign_in("ann")
    expect send("ann", "help").contains("\nfinish ")
    rules = send("ann", "rules")
    expect rules.contains("`finish`") and rules.contains("Unless a player is away just then")
  })
}
