// Handles one player's connection.
import net
import tasks
import server/listener
import ./messages { Message }
import ./protocol
import ./relay { Relay, Session }

pub const options: listener.Options = listener.Options {
  shutdown_timeout: 4s,
  request_read_timeout: 60s,
  limits: tasks.Limits { cpu: :per_slice(10s), memory: 32 << 20 },
  files_per_connection: 0,
  memory_per_connection: 256 << 10,
}

pub fn handle_connection(edit connection: listener.Connection) {
  connection.mark_idle()
  greeting = protocol.parse_greeting(connection.read_line(protocol.max_line_size))
    else return connection.send(Message.dismissed(:malformed).encode())

  bell = tasks.Notify.new()
  session = Relay.enter(greeting, connection.source(), bell) catch refusal {
    return connection.send(Message.turned_away(refusal).encode())
  }

  loop {
    if listener.is_draining() { fail listener.EndReason.draining }
    if not send_output(edit connection, session) { return }

    // Output keeps flowing while only part of a frame has arrived.
    connection.mark_idle()
    event = connection.wait_for_more_input_or(bell, forever, () => Relay.has_output(session))
    if event is :input { handle_frames(edit connection, session) }
  }
}

// Returns whether the connection goes on.
fn send_output(edit connection: listener.Connection, session: Session) -> Bool {
  delivery = Relay.take_output(session)
  connection.send(delivery.bytes)
  not delivery.is_last
}

// Handles each whole frame that has arrived, and leaves the rest buffered. Others get their
// turns in between, since a few bytes can ask for a whole match to be ranked again.
fn handle_frames(edit connection: listener.Connection, session: Session) {
  while tasks.yield_now() {
    match take protocol.parse_frame(connection.buffered()) {
      :whole(request, size) => {
        connection.skip(size)
        Relay.handle(session, request)
      }
      :partial => return
      :malformed => return Relay.dismiss(session, :malformed)
    }
  }
}

// The listener calls this whenever a connection ends, unless handle_connection returned normally.
pub fn send_goodbye(socket: net.Conn, reason: listener.EndReason) {
  match reason {
    :full => _ = Net.write(socket, "BYE full\n")
    :draining => _ = Net.write(socket, "BYE shutdown\n")
    :too_long => _ = Net.write(socket, "BYE malformed\n")
    :idle | :stopped(_) | :closed | :aborted => {}
  }
}
