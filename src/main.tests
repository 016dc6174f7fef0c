// These tests run the real main on a simulated network and clock, so a wait takes no time and a
// race can be repeated.
import tasks
import server/scenarios { checkpoint, close, send_sigterm, write_bytes }

fn with_server(scenario: fn()) {
  scenarios.run(main, settings: ["--listen", "127.0.0.1:8090"], scenario)
}

// Sends a line on the named connection, which stays open, and returns what arrives within a second.
fn send(connection: Str, line: Str) -> Text {
  write_bytes(connection, "{line}\n", 1s).bytes().utf8_lossy()
}

fn receive(connection: Str) -> Text { write_bytes(connection, "", 1s).bytes().utf8_lossy() }

// Connects a player, on a connection that has their name.
fn sign_in(name: Str) { expect send(name, name).contains("Hello, {name}.") }

test "a name is plain, and is held until its connection ends" with scenarios {
  with_server(() => {
    expect receive("first") == "Welcome to Ask the Other Doorkeeper.\nWhat's your name?\n"
    for bad in ["", "ann lee", "a\u{1b}[2J", "é", "abcdefghijklm"] {
      expect send("first", bad) == "! A name is 1 to 12 letters or digits.\nWhat's your name?\n"
    }

    expect send("first", " Ann\r").starts_with("Hello, ann.")
    expect send("second", "ANN").ends_with("! That name is taken.\nWhat's your name?\n")
    close("first")
    expect send("second", "ann").starts_with("Hello, ann.")
  })
}

test "of several who want one name at once, one gets it" with scenarios {
  with_server(() => {
    replies = simulate(only: [], () => tasks.map_index(3, i => send("client-{i}", "ann")))
    expect replies.count(reply => reply.contains("Hello, ann.")) == 1
    expect replies.count(reply => reply.contains("That name is taken.")) == 2
  })
}

test "a bad line keeps the connection open, and quit closes it" with scenarios {
  with_server(() => {
    sign_in("ann")
    expect send("ann", "dance").starts_with("! That isn't a command.")
    expect send("ann", "x".repeat(5000)) == "! A line can have at most 512 bytes.\n"

    reply = write_bytes("ann", "quit\n", 1s)
    expect reply.bytes() == "Goodbye.\n"
    expect reply.is_closed()
  })
}

test "a shutdown tells an idle player, and doesn't wait for them" with scenarios {
  with_server(() => {
    sign_in("ann")
    since = checkpoint()
    send_sigterm()
    expect receive("ann") == "The server is shutting down.\n"
    expect since.exit_codes() == [0]
  })
}
