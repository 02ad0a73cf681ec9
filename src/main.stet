// relay --listen HOST:PORT [--silence SECONDS]
//
// A game relay that moves a match to another player when its host disappears. README.md describes
// the protocol.
must only panic explicitly

import cli
import net
import tasks
import server/listener
import ./relay { Relay }
import ./talk

type Seconds = Int where 2 <= it <= 3600

data Options is cli.Cli {
  listen: net.Address,   // where players connect
  silence: Seconds = 5,  // how many seconds a player may be silent before counting as lost
}

// The exit code is 2 for a bad option, and 1 for any other failure.
fn main() {
  Options { listen: address, silence } = cli.read<Options>("relay")
  with Relay = relay.new() {
    has_listened = listener.serve(
      address.host,
      address.port,
      talk.options,
      port => Console.line("listening on {address.line_with_port(port)}"),
      connection => talk.handle_connection(edit connection),
      talk.send_goodbye,
      background: () => relay.run_heartbeat(silence),
    )
    if not has_listened { tasks.quit(1) }
  }
}
