// What one connection has yet to be sent. Nobody waits for it, so a slow player holds up no other.
//
// A snapshot or a replay can be far larger than a link carries in a second. Sent all at once, it
// would hold up the pings and the game traffic behind it. So it's *paced*: each stretch of it is
// followed by a ping with the id 0, and only a few of those may be unanswered.
import tasks
import ./journal { Input, Snapshot }
import ./messages { Message }

const max_outbox_size = 4 << 20
pub const stretch_size = 32 << 10
const max_unanswered_stretches = 8
pub const pacing_ping_id = 0

// `bell` wakes the connection's task.
pub type Outbox {
  bell: tasks.Notify,
  bytes: List<u8> = [],
  pub readonly has_overflowed: Bool = false,
  stretch_so_far: Size = 0,
  unanswered_stretches: Size = 0,

  // All the bytes that `add` was ever given, and all that `take_bytes` has returned.
  offered: ProofOnly<List<u8>> = proof_only([]),
  taken: ProofOnly<List<u8>> = proof_only([]),

  // Of the messages that `add_paced` was given, the inputs, the last snapshot and the parts since.
  pub readonly inputs: ProofOnly<List<Input>> = proof_only([]),
  pub readonly announced: ProofOnly<Snapshot?> = proof_only(none),
  pub readonly parts: ProofOnly<List<u8>> = proof_only([]),
}
  // **No holes.** The player gets all that was meant for it, in order. After an overflow that stops
  // short, but nothing is ever missing from the middle.
  claim (@taken + @bytes).is_prefix_of(@offered)
  claim @has_overflowed or @taken + @bytes == @offered

  claim every method except [add_paced, forget_inputs] {
    @inputs == old @inputs and identical(@announced, old @announced) and @parts == old @parts
  }

  claim @bytes.size <= max_outbox_size
  claim every method {
    if old @has_overflowed { @has_overflowed }
  }

pub fn Outbox.new(bell: tasks.Notify) -> Outbox { Outbox { bell } }

pub fn Outbox.is_empty(self) -> Bool { @bytes.is_empty() }

pub fn Outbox.size(self) -> Size { @bytes.size }

pub fn Outbox.wake(self) { @bell.wake_all() }

// Once a frame hasn't fitted, none is added, so the player never reads on past a hole.
pub fn Outbox.add(edit self, frame: [u8]) {
  claim @offered == old @offered + frame
  claim @has_overflowed == (old @has_overflowed or old @bytes.size + frame.size > max_outbox_size)
  claim @bytes == if @has_overflowed { old @bytes } else { old @bytes + frame }

  @offered = proof_only(@offered + frame)
  if @bytes.size + frame.size > max_outbox_size { @has_overflowed = true }
  if not @has_overflowed { @bytes.extend(frame) }
  @wake()
}

pub fn Outbox.take_bytes(edit self) -> List<u8> {
  claim result == old @bytes and @taken == old @taken + result and @offered == old @offered

  @taken = proof_only(@taken + @bytes)
  replace(edit @bytes, [])
}

// ## Pacing

pub fn Outbox.wants_paced(self) -> Bool { @unanswered_stretches < max_unanswered_stretches }

pub fn Outbox.add_paced(edit self, message: Message) {
  claim @inputs == if message is :input(_, input) { old @inputs + [input] } else { old @inputs }
  claim match message {
    :snapshot(snapshot) => identical(@announced, snapshot) and @parts.is_empty()
    :part(part) => identical(@announced, old @announced) and @parts == old @parts + part
    else => identical(@announced, old @announced) and @parts == old @parts
  }

  claim (old @offered + message.encode()).is_prefix_of(@offered)

  match message {
    :input(_, input) => @inputs = proof_only(@inputs + [input])
    :snapshot(snapshot) => (@announced, @parts) = (proof_only(snapshot), proof_only([]))
    :part(part) => @parts = proof_only(@parts + part)
    else => {}
  }

  frame = message.encode()
  @add(frame)
  if @stretch_so_far + frame.size < stretch_size {
    @stretch_so_far += frame.size
  } else {
    @add(Message.ping(pacing_ping_id).encode())
    @stretch_so_far = 0
    @unanswered_stretches += 1
  }
}

// Starts the record of inputs afresh, for a connection that stops hosting and may host again.
pub fn Outbox.forget_inputs(edit self) {
  claim @inputs.is_empty() and identical(self, Outbox { ..old self, inputs: @inputs })

  @inputs = proof_only([])
}

// An answer that nothing asked for is ignored, and returns false.
pub fn Outbox.record_answer(edit self) -> Bool {
  if @unanswered_stretches == 0 { return false }
  @unanswered_stretches -= 1
  true
}
