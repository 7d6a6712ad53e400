// Down the Chocolate Belt: a shared packing line, played over TCP a line at a time.
import cli
import net
import tasks
import server/listener
import ./game { Shared }
import ./line { StationCount }
import ./talk

data Options is cli.Cli {
  listen: net.Address,         // where players connect
  stations: StationCount = 8,  // how many stations stand along the belt
  seed: Int?,                  // makes the kitchen's luck repeatable
}

// The exit code is 2 for a bad option, and 1 for any other failure.
fn main() {
  Options { listen: address, stations, seed } = cli.read<Options>("chocolate-belt")
  with Shared = game.share(stations, seed else Random.below(1 << 48)) {
    has_listened = listener.serve(
      address.host,
      address.port,
      talk.options,
      port => Console.line("listening on {address.line_with_port(port)}"),
      connection => talk.handle_connection(edit connection),
      talk.send_goodbye,
      background: game.drive_belt,
    )
    if not has_listened { tasks.quit(1) }
  }
}
