// Finds out whether a host's game has frozen, by asking it to save. Its pings prove nothing, since
// another thread may be answering them. A host who is too late to save, or to restore, is replaced.
part of room

// A demand to save is met by saving, and short of that, only sending a snapshot buys time. The time
// is written out as README.md gives it, so that a slip in `save_time` doesn't change this too.
spec fn Room.follows_demand_rules(
  self,
  before: Room,
  sender: ConnectionId,
  request: Request,
  now: MonotonicTime,
) -> Bool {
  restarts_clock = match request {
    :stuck(term) => before.save_deadline() is none
      and before.peers.has(sender)
      and before.game.has_ready_host(term)
    :as_host(term, :snapshot(_, _, _) | :part(_)) =>
      before.save_deadline() is not none and before.game.is_acting_host(sender, term)
    else => false
  }

  has_saved = @game.journal.revision != before.game.journal.revision
  if has_saved or not @game.is_in_term(before.game.term) {
    @save_deadline() is none
  } else if restarts_clock {
    @save_deadline() == now + 30s
  } else {
    @save_deadline() == before.save_deadline()
  }
}

fn Room.demand_save(edit self, term: Int, now: MonotonicTime) fails Refusal {
  claim if old @game.has_ready_host(term) { succeeds } else { fails :unknown }
  claim if fails or old @save_deadline() is not none { identical(self, old self) }
  claim if succeeds and old @save_deadline() is none { @save_deadline() == now + 30s }

  // The clock never starts without the host being asked.
  claim if @save_deadline() != old @save_deadline() { Room.tell called }
  claim before Room.tell(_, receiver, message) {
    old @game.is_host(receiver) and message is :save(asked) and asked == term
  }

  host = @game.host else fail Refusal.unknown
  if term != @game.term or not host.is_ready { fail Refusal.unknown }
  if @this_term.deadline is not none { return }
  @this_term.start_time_to_save(now)
  @tell(host.connection, :save(term))
}

// Drops a host who is out of time, if it's still the host and someone else could take over.
fn Room.replace_host(edit self, host: ConnectionId, now: MonotonicTime) {
  proved require @game.is_staffed() and if @game.successor is some(next) { not @game.is_host(next) }
  claim every connection: ConnectionId {
    @peers.has(connection)
      == ((old @peers).has(connection)
        and not (connection == host and old @game.is_host(host) and @has_stand_in(host)))
  }

  // **Never for nothing.** The match isn't left without a host, and no other host is disturbed.
  claim if old @game.host is not none { @game.host is not none }
  claim if not old @game.is_host(host) { identical(self, old self) }

  if @game.is_host(host) and @game.successor is not none { @dismiss(host, :stalled, now) }

  prove if old @game.is_host(host) { @has_stand_in(host) == (old @game.successor is not none) }
}

// The host, if it has run out of time to restore the match, or to save it when asked.
fn Room.overdue_host(self, now: MonotonicTime) -> ConnectionId? {
  claim every connection: ConnectionId {
    (result == connection)
      == (@game.is_host(connection) and @this_term.deadline is some(deadline) and now >= deadline)
  }

  if now >= try @this_term.deadline { @game.host?.connection } else { none }
}

// Someone other than this connection could host the match.
spec fn Room.has_stand_in(self, connection: ConnectionId) -> Bool {
  any other, _ in @peers { other != connection and @game.can_host(other) }
}
