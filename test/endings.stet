// Ends hundreds of the largest games at once, on the built server. A game is judged while everybody
// else waits, so that has to be quick.
import tasks
import ./clients

const room_count = 300
const longest_wait = 2s

fn main() {
  clients.with_server(() => {
    var bystander = clients.sign_in("bystander")
    rooms = tasks.map_index(room_count, room => clients.play_every_turn(room))

    began = Clock.monotonic()
    _ = take rooms
    _ = tasks.sleep(100ms)
    bystander.send("help")
    _ = bystander.read_past("disconnect\n")
    waited = Clock.monotonic() - began
    if waited > longest_wait { panic("a bystander waited for {waited}") }
  })
}
