// Faces Under the Grout: a game server that players reach with a line-by-line client, such as nc.
import cli
import net
import tasks
import server/listener
import ./hall { Shared }
import ./talk

type TurnTime = Duration where it >= 1s, "must be at least 1s"

data Options is cli.Cli {
  listen: net.Address,       // where players connect
  turn_time: TurnTime = 2m,  // how long a player has to wipe
}

fn main() {
  Options { listen: address, turn_time } = cli.read<Options>("grout")
  with Shared = hall.new(turn_time) {
    has_listened = listener.serve(
      address.host,
      address.port,
      talk.options,
      port => Console.line("listening on {address.line_with_port(port)}"),
      connection => talk.handle_connection(edit connection),
      talk.send_goodbye,
      background: hall.keep_time,
    )
    if not has_listened { tasks.quit(1) }
  }
}
