// Measures one player's link to the relay, by pinging it.

const max_samples = 9
const unmeasured_delay = 500ms
const overdue_after = 2s

// A ping's id is random, so that nobody can look closer by answering it before it arrives.
data Ping { id: Int, waiting_since: MonotonicTime, was_held_up: Bool = false }

pub type Link { round_trips: List<Duration> = [], unanswered: Ping? = none }

pub fn Link.new() -> Link { Link {} }

// Returns whether to send this ping. Only one is unanswered at a time.
pub fn Link.start_ping(edit self, id: Int, now: MonotonicTime) -> Bool {
  if @unanswered is not none { return false }
  @unanswered = Ping { id, waiting_since: now }
  true
}

// An answer to any other ping is ignored.
pub fn Link.record_pong(edit self, id: Int, now: MonotonicTime) {
  ping = @unanswered else return
  if id != ping.id { return }

  @unanswered = none
  if ping.was_held_up { return }
  if @round_trips.size >= max_samples { _ = @round_trips.remove(0) }
  @round_trips.push(now - ping.waiting_since)
}

// Call this when the player has got through a stretch of paced data. A ping that's still unanswered
// was behind that, so its wait so far is the relay's doing and says nothing about the link.
pub fn Link.excuse_ping(edit self, now: MonotonicTime) {
  ping = @unanswered else return
  @unanswered = Ping { ..ping, waiting_since: now, was_held_up: true }
}

// How slow the link is. One that has stopped answering is as slow as its wait so far, which keeps
// the match from moving to a player who was cut off together with the host.
pub fn Link.delay(self, now: MonotonicTime) -> Duration {
  usual = usual_delay(@round_trips)
  ping = @unanswered else return usual
  waited = now - ping.waiting_since
  if waited >= overdue_after { max(usual, waited) } else { usual }
}

// The median round trip, plus the spread of the middle half for jitter. A single slow ping moves
// neither.
fn usual_delay(round_trips: [Duration]) -> Duration {
  if round_trips.is_empty() { return unmeasured_delay }
  sorted = round_trips.sorted()
  quarter = sorted.size / 4
  sorted[sorted.size / 2] + (sorted[sorted.size - 1 - quarter] - sorted[quarter])
}
