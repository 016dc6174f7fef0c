// Ends hundreds of the largest games at once, in each way that a game can end, on the built server.
// A game is judged while everybody else waits, so that has to be quick.
import tasks
import ./clients { Client }

const room_count = 300
const turn_time = 10s
const longest_wait = 2s

// Every arrangement fits until this rules some doors out, so a search can't stop early.
const last_question = "ask a a says e leads out"

type Way = choosing | leaving | disconnecting | timing_out

// The witness has chosen, and stays for the ending. The game goes on until the others are done.
unique type Room { witness: Client, others: List<Client> }

fn fill_rooms(first: Int) -> List<Room> {
  tasks.map_index(room_count, room => {
    var others = clients.play_every_turn(first + room, last_question)
    var witness = others.remove(0)
    witness.send("choose elm")
    _ = witness.read_past("You choose")
    Room { witness, others }
  })
}

fn end_games(way: Way) {
  var bystander = clients.sign_in("bystander{Int(way)}")
  var rooms = fill_rooms(Int(way) * room_count)
  for edit room in rooms {
    match way {
      :choosing => for player in room.others { player.send("choose elm") }
      :leaving => for player in room.others { player.send("leave") }
      :disconnecting => room.others.clear()
      :timing_out => {}
    }
  }

  until = Clock.monotonic() + if way == :timing_out { turn_time + 2s } else { 1s }
  while Clock.monotonic() < until {
    began = Clock.monotonic()
    bystander.send("help")
    _ = bystander.read_past("disconnect\n")
    waited = Clock.monotonic() - began
    if waited > longest_wait {
      panic("a bystander waited {waited} for games to end by {way}")
    }

    _ = tasks.sleep(10ms)
  }

  for edit room in rooms { _ = room.witness.read_past("to play again.") }
}

fn main() {
  // The shutdown ends the games in these.
  var last_rooms = List<Room>()
  clients.with_server(turn_time: turn_time, () => {
    for way in Way.all { end_games(way) }
    last_rooms = fill_rooms(Way.all.size * room_count)
  })

  for edit room in last_rooms { _ = room.witness.read_past("The server is shutting down.") }
}
