// Moves a game on when a player has taken too long.
import shared_state
import tasks
import ./hall { Shared }

pub fn run() {
  while tasks.sleep(1s) is :woke {
    for room_name in shared_state.read(Shared, state => state.overdue_rooms(Clock.monotonic())) {
      // A bug in one room mustn't end the whole server.
      tasks.isolated(() => time_out(room_name)) catch e {
        Log.line("couldn't end a turn in {room_name}: {e}")
      }
    }
  }
}

fn time_out(room_name: Str) {
  shared_state.change(Shared, (state, tx) => state.time_out(edit tx, room_name, Clock.monotonic()))
}
