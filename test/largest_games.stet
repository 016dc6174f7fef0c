// Plays the largest possible game in many rooms at once, on the built server and real sockets.
import tasks
import ./clients

const room_count = 40

fn play(room: Int) {
  var players = clients.play_every_turn(room)
  for player in players { player.send("choose elm") }
  for edit player in players {
    ending = player.read_past("Nobody deduced the exit")
    if not ending.contains("after day 20  ABCDE") { panic("wrong ending: {ending}") }
  }
}

fn main() {
  clients.with_server(() => { _ = tasks.map_index(room_count, room => play(room)) })
}
