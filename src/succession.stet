// Keeps a host and a successor in place.
part of room

// Each `HAVE` may change the successor, so a player with a fast link could flood the others with
// `SUCCESSOR` lines. This limits how many of a connection's `HAVE`s may bring one at once.
const successor_news_limit = BucketLimit { n: 10, per: 1s, burst: 10 }

// Call this after anything that could change who should host or come next.
fn Room.settle(edit self, now: MonotonicTime) {
  claim @has_only_filled_places(old self) and @has_chosen_best(old self, now)

  @fill_places(now)
  @announce()
  @feed()
}

// Settles a match whose host stays, but leaves the `SUCCESSOR` line for the next `announce`. That
// comes with the next beat at the latest.
fn Room.settle_quietly(edit self, now: MonotonicTime) {
  proved require @game.host is not none
  claim @has_only_filled_places(old self) and @has_chosen_best(old self, now)

  @fill_places(now)
  @announce_heir()
  @feed()
}

// Chooses a host if there's none, and a successor. It tells nobody.
fn Room.fill_places(edit self, now: MonotonicTime) {
  claim @has_only_filled_places(old self) and @has_chosen_best(old self, now)

  prove if @able_connection(@this_term.preferred) is some(first) {
    @peers.has(first)
      and every rival, _ in @peers { rival == first or @outranks(first, rival, now) }
  }

  had_host = @game.host is not none
  @game.choose(@ranked(now))
  if not had_host { @this_term = Term.new(@game, now) }
}

// The players and the journal are as they were. A host who stays keeps its deadline and its
// preference, and a lost host's preference ends.
spec fn Room.has_only_filled_places(self, before: Room) -> Bool {
  identical(@seats, before.seats)
    and identical(@game.add_ons, before.game.add_ons)
    and @game.next_connection == before.game.next_connection
    and identical(@game.journal, before.game.journal)
    and every connection: ConnectionId {
      @peers.get(connection)?.name == before.peers.get(connection)?.name
    }
    and if before.game.host is none {
      @this_term.preferred is none
    } else {
      @this_term == before.this_term
    }
}

// **The best.** Nobody who could have taken a place ranks above the one who gets it.
spec fn Room.has_chosen_best(self, before: Room, now: MonotonicTime) -> Bool {
  has_best_host = if before.game.host is none and @game.host is some(host) {
    every rival, _ in @peers {
      if @game.can_host(rival) { not before.outranks(rival, host.connection, now) }
    }
  }

  has_best_successor = if @game.successor is some(successor) {
    not @game.is_host(successor) and every rival, _ in @peers {
      if @game.can_host(rival) and not @game.is_host(rival) {
        not before.outranks(rival, successor, now)
      }
    }
  }

  @game.is_staffed() and @honors_preference() and has_best_host and has_best_successor
}

// All the connections, with the best host first.
fn Room.ranked(self, now: MonotonicTime) -> List<ConnectionId> {
  claim every connection, _ in @peers { result.has(connection) }
  claim every later in 0..result.size {
    every earlier in 0..later { not @outranks(result[later], result[earlier], now) }
  }

  candidates = @peers.map((connection, peer) => @candidate(connection, peer, now))
  ranking.rank(candidates).map(candidate => candidate.connection)
}

fn Room.candidate(self, connection: ConnectionId, peer: Peer, now: MonotonicTime) -> Candidate {
  claim result.is_preferred == (@this_term.preferred == peer.name)
  claim if @game.add_ons.get(connection) is some(owned) {
    result.missing_add_ons == @game.in_play.keys().count(add_on => not owned.has(add_on))
  }

  Candidate {
    connection,
    is_preferred: @this_term.preferred == peer.name,
    missing_add_ons: @game.missing_add_ons(connection),
    delay: peer.link.delay(now),
    connected_for: now - peer.connected_at,
    drops: peer.drops,
    is_successor: @game.successor == connection,
  }
}

spec fn Room.outranks(self, one: ConnectionId, other: ConnectionId, now: MonotonicTime) -> Bool {
  @peers.get(one) is some(first)
    and @peers.get(other) is some(second)
    and @candidate(one, first, now).outranks(@candidate(other, second, now))
}

// The players who could take over, with the best first.
fn Room.possible_successors(self, now: MonotonicTime) -> List<Name> {
  @ranked(now)
    .filter(connection => @game.can_host(connection) and not @game.is_host(connection))
    .filter_map(connection => @name_of(connection))
}

// A host who can no longer run the match is dismissed, so that a term only ever ends with its
// host's connection or a handover.
fn Room.set_add_ons(
  edit self,
  connection: ConnectionId,
  take add_ons: Set<AddOn>,
  now: MonotonicTime,
) {
  claim @game.keeps_others(old @game, connection)
  claim if @peers.has(connection) { @game.add_ons.get(connection) == old add_ons }
  claim @keeps_sender(old self, connection, :have(old add_ons))

  has_allowance = edit @peers.get(connection) is some(peer)
    and peer.successor_news.try_take(successor_news_limit, now) is :allowed
  if @game.is_host(connection) and not add_ons.has_all(@game.journal.snapshot.needs) {
    @remove(connection, :add_ons, now)
  } else {
    @game.set_add_ons(connection, add_ons)
  }

  // If the match has no host, it may now move or begin to wait. That news is never held back, and
  // the new successor is part of it, or the last one named could be the player who now hosts.
  if has_allowance or @game.host is none { @settle(now) } else { @settle_quietly(now) }
}

fn Room.name_of(self, connection: ConnectionId?) -> Name? { @peers.get(try connection)?.name }

fn Room.connection_of(self, name: Str) -> ConnectionId fails Refusal {
  seat = @seats.get(name) else fail Refusal.unknown
  :connected(connection) = seat.whereabouts else fail Refusal.unknown
  connection
}
