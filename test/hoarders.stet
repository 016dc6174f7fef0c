// Fills the built server with clients that never read what they're sent, while a game goes on.
import net
import sockets { Sockets }
import tasks
import ./clients

const most_hoarders = 600

// The system holds little for this socket, so what isn't read soon backs up into the server.
fn connect_narrowly() -> net.Conn {
  :ok(socket) = Sockets.open(:ipv4) else panic("couldn't open a socket")
  _ = Sockets.set_option(socket, :receive_buffer, :number(2048))
  _ = Sockets.set_option(socket, :segment_size, :number(200))
  :connected = Sockets.connect(socket, "127.0.0.1", clients.port()) else panic("couldn't connect")
  socket
}

// Returns none once the server is full.
fn hoard(number: Int) -> net.Conn? {
  socket = connect_narrowly()
  greeting = (socket.next() else panic("no greeting")).utf8_lossy()
  if greeting == "The server is full. Try again later.\n" { return none }
  socket.add("hoarder{number}\n{"rules\n".repeat(1000)}".bytes)
  _ = tasks.sleep(5ms)
  socket
}

fn main() {
  clients.with_server(memory: "32M", () => {
    var player = clients.sign_in("ann")
    player.send("join attic\nstart")

    var hoarders = List<net.Conn>()
    while hoarders.size < most_hoarders and hoard(hoarders.size) is some(hoarder) {
      hoarders.push(hoarder)
      player.send("log")
      _ = player.read_past("Only you know")
    }

    player.send("choose elm")
    _ = player.read_past("to play again.")
  })
}
