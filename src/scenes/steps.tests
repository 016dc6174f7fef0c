// What the scenes share. A scene runs the real main on a simulated network and clock, so a wait
// takes no time and a race can be repeated.
import server/listener
import server/scenarios { write_bytes }
import ../main
import ../talk
import ../timer

pub const keeper_names = ["Ash", "Birch", "Cedar", "Dogwood", "Elm"]
pub const veiled_question = "ask a a says c says on day 3 e leads out"
pub const open_question = "ask a a says e leads out"

pub fn with_server(scenario: fn()) {
  scenarios.run(main.main, settings: ["--listen", "127.0.0.1:8090"], scenario)
}

// A simulated server has no memory limit to fill, so this one is told how many players to admit.
// The test provides its hall.
pub fn with_small_server(places: Int, scenario: fn()) {
  scenarios.run(() => {
    _ = listener.serve(
      "127.0.0.1",
      scenarios.port,
      listener.Options { ..talk.options, max_connections: places },
      _ => {},
      connection => talk.handle_connection(edit connection),
      talk.send_goodbye,
      background: timer.run,
    )
    0
  }, scenario)
}

// Sends a line on the named connection, which stays open, and returns what arrives within a second.
pub fn send(connection: Str, line: Str) -> Text {
  write_bytes(connection, "{line}\n", 1s).bytes().utf8_lossy()
}

pub fn receive(connection: Str) -> Text { write_bytes(connection, "", 1s).bytes().utf8_lossy() }

// Connects a player, on a connection that has their name.
pub fn sign_in(name: Str) { expect send(name, name).contains("Hello, {name}.") }

// Signs the players in and gathers them in a room, with nothing left for them to read.
pub fn gather(room: Str, names: [Str]) {
  for name in names {
    sign_in(name)
    expect send(name, "join {room}").contains("{name} is here.")
  }

  for name in names { _ = receive(name) }
}

// Starts a game, and returns each player's fact.
pub fn start_game(room: Str, names: [Str]) -> List<Text> {
  gather(room, names)
  deal(names)
}

// Starts a game among players who are in a room already, and returns each one's fact.
pub fn deal(names: [Str]) -> List<Text> {
  openings = names.map(name => if name == names[0] { send(name, "start") } else { receive(name) })
  openings.map(opening => {
    [line] = opening.lines().filter(line => line.starts_with("Only you know: "))
      else panic("a player is told exactly one fact")
    line.trim_prefix("Only you know: ")
  })
}

// Everyone guesses, which ends the game. Returns its ending.
pub fn end_by_guessing(names: [Str]) -> Text {
  replies = names.map(name => send(name, "choose ash"))
  for name in names { _ = receive(name) }
  replies[names.size - 1]
}

// The players ask open questions in turn until one door is left. Returns that door.
pub fn find_exit(order: [Str]) -> Text {
  for day, door in keeper_names[..4] {
    reply = send(order[day % order.size], "ask ash whether ash says {door} leads out")
    for name in order { _ = receive(name) }
    if reply.contains("Ash says YES.") { return door }
  }

  "Elm"
}

// ann and bob find the exit, and then both choose it.
pub fn share_a_win(order: [Str]) -> Text {
  exit = find_exit(order)
  _ = send("bob", "choose {exit}")
  send("ann", "choose {exit}")
}

pub fn line_starting(text: Str, start: Str) -> Text {
  text.lines().first_where(line => line.starts_with(start)) else panic("no `{start}` in {text}")
}
