// relay --listen HOST:PORT [--silence SECONDS] [--quota MIB]
//
// A game relay that moves a match to another player when its host disappears. README.md describes
// the protocol.
must only panic explicitly

import cli
import net
import tasks
import server/listener
import ./game
import ./outbox
import ./relay { Relay }
import ./room
import ./talk

// Every host and successor is chosen by `fill_places`, whose claims say that it takes the best, or
// else is an heir who got past the checks in `take_over`.
claim never uses game.Game.choose except [room.Room.fill_places]
claim never uses game.Game.take_over except [room.Room.take_over]

// Only a handover wipes the record of the inputs that a connection was sent.
claim never uses outbox.Outbox.forget_inputs except [room.Room.take_over]

type Seconds = Int where 2 <= it <= 3600
type Mebibytes = Int where 1 <= it <= 1 << 30

data Options is cli.Cli {
  listen: net.Address,      // where players connect
  silence: Seconds = 5,     // how many seconds a player may be silent before counting as lost
  quota: Mebibytes = 1024,  // how many MiB the matches that one address created may hold
}

// The exit code is 2 for a bad option, and 1 for any other failure.
fn main() {
  Options { listen: address, silence, quota } = cli.read<Options>("relay")
  with Relay = relay.new(quota << 20) {
    has_listened = listener.serve(
      address.host,
      address.port,
      talk.options,
      port => Console.line("listening on {address.line_with_port(port)}"),
      connection => talk.handle_connection(edit connection),
      talk.send_goodbye,
      background: () => relay.run_heartbeat(silence),
    )
    if not has_listened { tasks.quit(1) }
  }
}
