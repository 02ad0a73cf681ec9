// What one connection has yet to be sent. Nobody waits for it, so a slow player holds up no other.
import tasks

const max_outbox_size = 4 << 20

// `bell` wakes the connection's task.
pub type Outbox {
  bell: tasks.Notify,
  bytes: List<u8> = [],
  pub readonly has_overflowed: Bool = false,
}

pub fn Outbox.new(bell: tasks.Notify) -> Outbox { Outbox { bell } }

pub fn Outbox.is_empty(self) -> Bool { @bytes.is_empty() }

pub fn Outbox.wake(self) { @bell.wake_all() }

// Once a frame hasn't fitted, none is added, so the player never reads on past a hole.
pub fn Outbox.add(edit self, frame: [u8]) {
  if @bytes.size + frame.size > max_outbox_size { @has_overflowed = true }
  if not @has_overflowed { @bytes.extend(frame) }
  @wake()
}

pub fn Outbox.take_bytes(edit self) -> List<u8> { replace(edit @bytes, []) }
