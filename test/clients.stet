// What the scripts share: the built server, and players on real sockets.
//
// A script runs with the program's path in PROGRAM and a free port in PORT.
import exec
import net
import settings
import system
import unix

pub const player_count = 5
pub const turn_count = 4 * player_count

// The deepest nesting there is. It rules nothing out, so every arrangement still fits afterward.
pub const idle_question = "ask a a says b says b says c says c lies"

pub fn port() -> net.Port { settings.port("PORT") else panic("PORT isn't set") }

pub fn command(turn_time: Duration = 3m) -> exec.Command {
  program = Env.get("PROGRAM") else panic("PROGRAM isn't set")
  exec.any_program(program, ["--listen", "127.0.0.1:{port()}", "--turn-time", "{turn_time}"])
}

// Runs `work` while the server is up, and then checks that it stops cleanly, and in time.
pub fn with_server<E>(work: fn() fails E, turn_time: Duration = 3m, memory: system.Setting = "4G") {
  limit = exec.EnvVar { name: "STET_MEMORY", value: memory }
  start = exec.Start { output: :pipe, error: :inherit, settings: [limit] }
  :started(server) = exec.start(command(turn_time), start) else panic("the server didn't start")
  if Exec.stream(server, :output)?.next() is none { panic("the server didn't start") }

  work()

  // The server gives itself 4 s to shut down. On Windows, :term is a kill.
  stopped = exec.stop(server, :term, 5s)
  if stopped is not :exited(0) and Process.system() is not :windows {
    panic("the server didn't stop cleanly")
  }
}

pub unique type Client { pub socket: net.Conn, pub unread: Text = "" }

pub fn sign_in(name: Str) -> Client {
  var client = Client { socket: net.connect("127.0.0.1", port()) }
  client.send(name)
  _ = client.read_past("to play.\n")
  client
}

pub fn Client.send(self, line: Str) { @socket.add("{line}\n".bytes) }

// Reads up to the end of `wanted`, and returns what came before it.
pub fn Client.read_past(edit self, wanted: Str) -> Text {
  loop {
    (before, after) = @unread.cut_text(wanted)
    if after is some(rest) {
      skipped = copy before
      @unread = copy rest
      return skipped
    }

    @unread.add((@socket.next() else panic("the connection ended before `{wanted}`")).utf8_lossy())
  }
}

// Fills a room, and plays the largest possible game up to the last chance to choose.
pub fn play_every_turn(room: Int, last_question: Str = idle_question) -> List<Client> {
  var players = fill_room(room)
  players[0].send("start")
  ask_every_question(edit players, last_question)
  players
}

pub fn fill_room(room: Int) -> List<Client> {
  var players = List<Client>()
  for seat in 0..player_count {
    var player = sign_in("r{room}p{seat}")
    player.send("join room{room}")
    _ = player.read_past("is here.")
    players.push(player)
  }

  players
}

pub fn ask_every_question(edit players: List<Client>, last_question: Str, leader: Int = 0) {
  for turn in 0..turn_count {
    edit asker = players[(leader + turn) % player_count]
    _ = asker.read_past("It's day {turn + 1}, and your turn")
    asker.send(if turn == turn_count - 1 { last_question } else { idle_question })
  }

  for edit player in players { _ = player.read_past("last chance to choose") }
}
