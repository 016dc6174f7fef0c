// doorkeeper --listen HOST:PORT [--turn-time 3m]
//
// Serves Ask the Other Doorkeeper to players with a line-by-line client, such as nc.

import cli
import net
import tasks
import server/listener
import ./hall { Shared }
import ./talk
import ./timer

type TurnTime = Duration where it >= 1s, "has to be at least 1s"

data Options is cli.Cli {
  listen: net.Address,       // where players connect
  turn_time: TurnTime = 3m,  // how long a player has for each turn
}

// The exit code is 2 for a bad option, and 1 for any other failure.
fn main() {
  Options { listen: address, turn_time } = cli.read<Options>("doorkeeper")
  with Shared = hall.new(turn_time) {
    has_listened = listener.serve(
      address.host,
      address.port,
      talk.options,
      port => Console.line("listening on {address.line_with_port(port)}"),
      connection => talk.handle_connection(edit connection),
      talk.send_goodbye,
      background: timer.run,
    )
    if not has_listened { tasks.quit(1) }
  }
}
