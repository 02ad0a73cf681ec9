// Keeps a match within its address's quota and the relay's memory, and drops a player who is too
// far behind in reading.
part of room

// Over the quota, a player may only be this far behind. It's more than pacing ever queues.
const max_lag_over_quota = 1 << 20

pub fn Room.set_over_quota(edit self, is_over: Bool) { @is_over_quota = is_over }

// Roughly how many bytes of its players' data it holds.
pub fn Room.size(self) -> i128 {
  claim result >= 0

  in_transit =
    @peers.map((_, peer) => i128(peer.outbox.size()) + (peer.upload?.received_size() else 0))
  uncollected = @farewells.map((_, bytes) => i128(bytes.size))
  in_transit.sum() + uncollected.sum() + @game.journal.size()
}

fn Room.check_growth(self, bytes: Int) fails Refusal {
  @check_quota()
  check_memory(bytes)
}

fn Room.check_quota(self) fails Refusal {
  if @is_over_quota { fail Refusal.full }
}

fn check_memory(bytes: Int) fails Refusal {
  if not config.has_memory_for_growth(bytes) { fail Refusal.full }
}

// Some messages can't be refused, so this is what keeps those within the quota.
pub fn Room.drop_slow_players(edit self, now: MonotonicTime) {
  // A player who has missed nothing and is within a mebibyte stays, whatever the others have done.
  claim every connection, peer in old @peers {
    if peer.outbox.has_overflowed {
      not @peers.has(connection)
    } else if not old @is_over_quota or peer.outbox.size() <= 1 << 20 {
      @peers.has(connection)
    }
  }

  var slow = List<ConnectionId>()
  for connection, peer in @peers {
    invariant every other: ConnectionId {
      slow.has(other)
        == (not _rest.has(other) and @peers.get(other) is some(each) and @is_too_slow(each))
    }

    if @is_too_slow(peer) { slow.push(connection) }
  }

  if slow.is_empty() { return }
  for at, connection in slow {
    invariant @this_term.preferred == old @this_term.preferred
    invariant if @game.host is some(host) { old @game.is_host(host.connection) }
    invariant if old @game.host is some(host) and @peers.has(host.connection) {
      @game.is_host(host.connection)
    }

    invariant every other: ConnectionId {
      @peers.has(other) == ((old @peers).has(other) and not slow[..at].has(other))
    }

    @remove(connection, :slow, now)
  }

  @settle(now)
}

fn Room.is_too_slow(self, peer: Peer) -> Bool {
  peer.outbox.has_overflowed or (@is_over_quota and peer.outbox.size() > max_lag_over_quota)
}
