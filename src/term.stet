// What belongs to one host's term, and how long that host has to restore the match or to save it.
part of room

// A new host gets this long to restore the match, and more for a large one.
const restore_time = 30s
const restore_bytes_per_second = 128 << 10

const save_time = 30s

// When a host is lost or hands over, all of this is replaced by `Term.new`, so nothing that's kept
// here carries into a later term. A lost host's lasts just long enough for the next to be chosen.
data Term {
  // When the host has to be ready by or, once it's ready, to have saved a snapshot by.
  deadline: MonotonicTime? = none,
  preferred: Name? = none,  // the seat that the host wants to come next
}

// The term of the host who has just been chosen, or an empty one if the match has to wait.
fn Term.new(game: Game, now: MonotonicTime) -> Term {
  if game.host is none { return Term {} }
  extra_time = Duration.from_seconds(game.journal.size() / restore_bytes_per_second)
  Term { deadline: now + restore_time + extra_time }
}

fn Term.start_time_to_save(edit self, now: MonotonicTime) { @deadline = now + save_time }

// The host has done what it had to, by becoming ready or by saving.
fn Term.meet_deadline(edit self) { @deadline = none }

// The deadline while a demand to save stands, which is whenever a ready host has one.
spec fn Room.save_deadline(self) -> MonotonicTime? {
  if @game.host is some(host) and host.is_ready { @this_term.deadline } else { none }
}

spec fn Room.restore_deadline(self) -> MonotonicTime? {
  if @game.host is some(host) and not host.is_ready { @this_term.deadline } else { none }
}

// A host who hands over keeps its connection, so that has to give up what it held for the term.
fn Peer.step_down(edit self) {
  @upload = none
  @outbox.forget_inputs()
}
