// Handles one connection: it asks for a name, and then reads commands and sends the outbox.
import net
import shared_state
import tasks
import server/listener
import ./commands
import ./hall { Shared }
import ./narration
import ./outboxes

const max_line_size = 512

pub const options: listener.Options = listener.Options {
  shutdown_timeout: 4s,
  files_per_connection: 0,
  // For a player who doesn't read, there's the output that's being sent, and then a full outbox.
  memory_per_connection: 4 * outboxes.max_size,
  limits: tasks.Limits { cpu: :per_slice(10s), memory: 1 << 20 },
}

// However the connection ends, even in a panic, its Presence is dropped, which frees the name.
unique type Presence { name: Text } cleanup depart(name)

fn depart(name: Str) {
  shared_state.change(Shared, (state, tx) => state.depart(edit tx, name))
}

pub fn handle_connection(edit connection: listener.Connection) {
  connection.send("Welcome to Ask the Other Doorkeeper.\n")
  presence = sign_in(edit connection)
  name = presence.name

  // Otherwise a full listener would give a newcomer the place of a player who's slow to end a line.
  connection.evict_when_full = :never
  connection.send("Hello, {name}. Type `rules`, `help`, or `join ROOM` to play.\n")

  // A player may listen for a long time, and TCP keepalive drops a dead one. But one who stops in
  // mid-line still gets only a minute. That limit is `read_timeout`, which would follow
  // `idle_timeout` if it weren't set first.
  connection.read_timeout = connection.idle_timeout
  connection.idle_timeout = forever
  var is_too_long = false
  loop {
    output = shared_state.change(Shared, (state, _) => state.take_output(name))
    connection.send(output.text)
    if output.is_last { return }

    line = read_command(edit connection, name, edit is_too_long) else continue
    if line == "quit" { return connection.send("Goodbye.\n") }
    if line != "" { run_command(name, line) }
  }
}

fn run_command(name: Str, line: Str) {
  {
    command = commands.parse(line)
    shared_state.change(Shared, (state, tx) => state.run(edit tx, name, command))

    // The room's members get a turn to send the notice before this player can leave again.
    // Otherwise a crowd that joined and disconnected at once could fill the outbox of a player who
    // keeps up.
    if command is :join(_) { _ = tasks.sleep(0s) }
  } catch e {
    refusal = narration.refusal("{e}")
    shared_state.change(Shared, (state, tx) => state.tell(edit tx, name, refusal))
  }
}

fn sign_in(edit connection: listener.Connection) -> Presence {
  loop {
    connection.send("What's your name?\n")
    connection.mark_idle()
    name = normalize(connection.read_line(max_line_size))
    if not commands.is_name(name) {
      refuse(edit connection, commands.name_rule)
    } else if shared_state.change(Shared, (state, _) => state.arrive(name)) {
      return Presence { name }
    } else {
      refuse(edit connection, "That name is taken.")
    }
  }
}

// Returns none if there's output to send first, or if the line is too long. Such a line is dropped
// a piece at a time, so that output still goes out, and `is_too_long` is set until it ends.
fn read_command(edit connection: listener.Connection, name: Str, edit is_too_long: Bool) -> Text? {
  connection.mark_idle()
  line = try (connection.read_line_or(
    max_line_size,
    hall.output_signal(name),
    () => shared_state.read(Shared, state => state.has_output(name)),
  ) catch :too_long {
    connection.skip(max_line_size)
    is_too_long = true
    return none
  })

  if not is_too_long { return normalize(line) }

  // A stray paste shouldn't cost a player their game.
  is_too_long = false
  refuse(edit connection, "A line can have at most {max_line_size} bytes.")
  none
}

fn refuse(edit connection: listener.Connection, reason: Str) {
  connection.send("{narration.refusal(reason)}\n")
}

fn normalize(line: [u8]) -> Text { line.utf8_lossy().trim().lower_ascii() }

// The listener calls this whenever a connection ends, unless handle_connection returned normally.
pub fn send_goodbye(socket: net.Conn, reason: listener.EndReason) {
  match reason {
    :full => _ = Net.write(socket, "The server is full. Try again later.\n")
    :draining => _ = Net.write(socket, "The server is shutting down.\n")
    :idle => _ = Net.write(socket, "You took too long. Goodbye.\n")
    :too_long => _ = Net.write(socket, "That line is too long. Goodbye.\n")
    :stopped(_) | :closed | :aborted => {}
  }
}
