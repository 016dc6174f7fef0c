// Plays the largest possible game in many rooms at once, on the built server and real sockets.
//
// This runs with the program's path in PROGRAM and a free port in PORT.
import exec
import net
import settings
import tasks
import unix

const room_count = 40
const player_count = 5

// The deepest nesting there is. It rules nothing out, so judging the game takes the most work.
const question = "ask a a says b says b says c says c lies"

unique type Client { socket: net.Conn, unread: Text = "" }

fn Client.send(self, line: Str) { @socket.add("{line}\n".bytes) }

// Reads up to the end of `wanted`, and returns what came before it.
fn Client.read_past(edit self, wanted: Str) -> Text {
  loop {
    (before, after) = @unread.cut_text(wanted)
    if after is some(rest) {
      skipped = copy before
      @unread = copy rest
      return skipped
    }

    @unread.add((@socket.next() else panic("the connection ended before `{wanted}`")).utf8_lossy())
  }
}

fn play(port: net.Port, room: Int) {
  var clients = List<Client>()
  for seat in 0..player_count {
    var client = Client { socket: net.connect("127.0.0.1", port) }
    client.send("r{room}p{seat}\njoin room{room}")
    _ = client.read_past("is here.")
    clients.push(client)
  }

  clients[0].send("start")
  for turn in 0..4 * player_count {
    edit asker = clients[turn % player_count]
    _ = asker.read_past("It's day {turn + 1}, and your turn")
    asker.send(question)
  }

  for edit client in clients {
    _ = client.read_past("last chance to choose")
    client.send("choose elm")
  }

  for edit client in clients {
    ending = client.read_past("Nobody deduced the exit")
    if not ending.contains("after day 20  ABCDE") { panic("wrong ending: {ending}") }
  }
}

fn main() {
  program = Env.get("PROGRAM") else panic("PROGRAM isn't set")
  port = settings.port("PORT") else panic("PORT isn't set")
  command = exec.any_program(program, ["--listen", "127.0.0.1:{port}"])
  :started(server) = exec.start(command, exec.Start { output: :pipe, error: :inherit })
    else panic("the server didn't start")
  if Exec.stream(server, :output)?.next() is none { panic("the server didn't start") }

  _ = tasks.map_index(room_count, room => play(port, room))

  // On Windows, :term is a kill.
  stopped = exec.stop(server, :term, 10s)
  if stopped is not :exited(0) and Process.system() is not :windows {
    panic("the server didn't stop cleanly")
  }
}
