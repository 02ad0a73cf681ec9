// Handles one player's connection.
import net
import tasks
import server/listener
import server/rate
import ./messages { Message }
import ./protocol
import ./relay { Relay, Session }

pub const options: listener.Options = listener.Options {
  shutdown_timeout: 4s,
  request_read_timeout: 60s,
  limits: tasks.Limits { cpu: :per_slice(10s), memory: 32 << 20 },
  files_per_connection: 0,
  memory_per_connection: 256 << 10,
}

// Everyone in a match hears of an arrival. Without this limit, a player with a fast link could
// flood the others out of it.
const arrivals = rate.Rate { name: "arrivals", n: 100, burst: 1000 }  // for each address

pub fn handle_connection(edit connection: listener.Connection) {
  connection.mark_idle()
  greeting = protocol.parse_greeting(connection.read_line(protocol.max_line_size))
    else return connection.send(Message.dismissed(:malformed).encode())

  if not rate.spend(arrivals, "{connection.source()}", 1) {
    return connection.send(Message.turned_away(:full).encode())
  }

  bell = tasks.Notify.new()
  session = Relay.enter(greeting, connection.source(), bell) catch refusal {
    return connection.send(Message.turned_away(refusal).encode())
  }

  // These are separate tasks, so that a player who is slow to read is still heard.
  socket = connection.socket
  _ = tasks.all(
    () => read_input(edit connection, session, bell),
    () => write_output(socket, session, bell),
  )
}

// Returns once the connection has been dismissed.
fn read_input(edit connection: listener.Connection, session: Session, bell: tasks.Notify) {
  while not Relay.is_dismissed(session) {
    if listener.is_draining() { fail listener.EndReason.draining }
    connection.mark_idle()
    event = connection.wait_for_more_input_or(bell, forever, () => Relay.is_dismissed(session))
    if event is :input {
      Relay.hear(session)
      handle_frames(edit connection, session)

      // The replies go first, since the next read may find that the player has closed its side.
      _ = tasks.sleep(0s)
    }
  }
}

// Returns once the last bytes have been written.
fn write_output(socket: net.ConnId, session: Session, bell: tasks.Notify) fails listener.EndReason {
  // At a shutdown the connections close one by one. Nobody is told that the match moves meanwhile.
  claim before Relay.take_output(_) { last listener.is_draining() returned false }

  while bell.wait_until(forever, () => Relay.has_output(session)) {
    if listener.is_draining() { fail listener.EndReason.draining }
    delivery = Relay.take_output(session)
    if not write_whole(socket, delivery.bytes) { fail listener.EndReason.aborted }
    if delivery.is_last { return }
  }
}

// A write that a shutdown interrupts gets a little longer, so that a goodbye can follow it.
fn write_whole(socket: net.ConnId, bytes: [u8]) -> Bool {
  :sent(count) = Net.write_counted(socket, bytes, options.write_timeout) else return false
  rest = bytes.slice(count, bytes.size) else return false
  rest.is_empty() or tasks.uncanceled(options.drain_timeout, () => Net.write(socket, rest)) is :sent
}

// Handles each whole frame that has arrived, and leaves the rest buffered. Others get their
// turns in between, since a few bytes can ask for a whole match to be ranked again. Never make a
// request wait here, since that would also put off noticing that its sender has gone.
fn handle_frames(edit connection: listener.Connection, session: Session) {
  while tasks.yield_now() and not Relay.is_dismissed(session) {
    match take protocol.parse_frame(connection.buffered()) {
      :whole(request, size) => {
        connection.skip(size)
        Relay.handle(session, request)
      }
      :partial => return
      :malformed => return Relay.dismiss(session, :malformed)
    }
  }
}

// The listener calls this whenever a connection ends, unless handle_connection returned normally.
pub fn send_goodbye(socket: net.Conn, reason: listener.EndReason) {
  match reason {
    :full => _ = Net.write(socket, "BYE full\n")
    :draining => _ = Net.write(socket, "BYE shutdown\n")
    :too_long => _ = Net.write(socket, "BYE malformed\n")
    :idle | :stopped(_) | :closed | :aborted => {}
  }
}
