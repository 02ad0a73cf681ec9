// Handles one player's connection.
import net
import tasks
import server/listener
import ./protocol
import ./relay { Relay }

pub const options: listener.Options = listener.Options {
  shutdown_timeout: 4s,
  limits: tasks.Limits { cpu: :per_slice(10s), memory: 32 << 20 },
  files_per_connection: 0,
  memory_per_connection: 256 << 10,
}

pub fn handle_connection(edit connection: listener.Connection) {
  connection.mark_idle()
  line = connection.read_line(protocol.max_line_size)
  :create(name) = protocol.parse_greeting(line) else return connection.send("BYE malformed\n")
  code = Relay.create(connection.source(), name) catch refusal {
    return connection.send("BYE {refusal.name}\n")
  }

  connection.send("WELCOME {code}\n")
}

// The listener calls this whenever a connection ends, unless handle_connection returned normally.
pub fn send_goodbye(socket: net.Conn, reason: listener.EndReason) {
  match reason {
    :full => _ = Net.write(socket, "BYE full\n")
    :draining => _ = Net.write(socket, "BYE shutdown\n")
    :too_long => _ = Net.write(socket, "BYE malformed\n")
    :idle | :stopped(_) | :closed | :aborted => {}
  }
}
