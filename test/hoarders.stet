// Fills the built server with clients that never read what they're sent, while a game goes on. The
// server has to turn newcomers away before its memory runs out.
import net
import sockets { Sockets }
import tasks
import ./clients { Client }

const most_hoarders = 600

// What piles up for a client: replies to their own commands, news of their room, or both.
type Backlog = replies | news | both

// The system holds little for this socket, so what isn't read soon backs up into the server.
fn connect_narrowly() -> net.Conn {
  :ok(socket) = Sockets.open(:ipv4) else panic("couldn't open a socket")
  _ = Sockets.set_option(socket, :receive_buffer, :number(2048))
  _ = Sockets.set_option(socket, :segment_size, :number(200))
  :connected = Sockets.connect(socket, "127.0.0.1", clients.port()) else panic("couldn't connect")
  socket
}

// Returns none once the server is full.
fn hoard(number: Int, backlog: Backlog, edit visitor: Client) -> net.Conn? {
  socket = connect_narrowly()
  greeting = (socket.next() else panic("no greeting")).utf8_lossy()
  if greeting == "The server is full. Try again later.\n" { return none }
  socket.add("hoarder{number}\njoin room{number}\n".bytes)
  if backlog != :news { socket.add("rules\n".repeat(1000).bytes) }
  _ = tasks.sleep(5ms)
  if backlog == :replies { return socket }

  // Each burst nearly fills an outbox.
  for burst in 0..3 {
    visitor.send("{"join room{number}\nleave\n".repeat(500)}help")
    _ = visitor.read_past("disconnect\n")

    // The system's buffer grows at the first delayed ACK, after some 40 ms. If the outbox fills
    // before that, the buffer may take all of it, and then the server holds nothing.
    if burst == 0 { _ = tasks.sleep(80ms) }
  }

  socket
}

fn play_among_hoarders(backlog: Backlog) {
  var player = clients.sign_in("ann"), visitor = clients.sign_in("busyvisitor1")
  player.send("join attic\nstart")
  _ = player.read_past("your turn")

  var hoarders = List<net.Conn>()
  while hoard(hoarders.size, backlog, edit visitor) is some(hoarder) {
    hoarders.push(hoarder)
    if hoarders.size > most_hoarders { panic("the server never said that it was full") }
    player.send("log")
    _ = player.read_past("your turn")
  }

  if hoarders.size < 40 {
    panic("the server was full with only {hoarders.size} hoarders")
  }

  player.send("choose elm")
  _ = player.read_past("to play again.")
}

fn main() {
  for backlog in Backlog.all {
    clients.with_server(memory: "32M", () => play_among_hoarders(backlog))
  }
}
