// Keeps a host and a successor in place, and tells the players who they are.
part of room

// Each `HAVE` may change the successor, so a player with a fast link could flood the others with
// the news. Beyond this limit a connection's `HAVE`s still count, but that news waits for the next
// beat.
const have_limit = BucketLimit { n: 10, per: 1s, burst: 10 }

type Status = waiting | moving(term: Int, host: Name) | hosted(term: Int, host: Name)

// What a connection has been told about the match. It's sent whatever differs from the truth.
data Told { status: Status? = none, successor: Name? = none, heir: Name? = none }

// Call this after anything that could change who should host or come next.
fn Room.settle(edit self, now: MonotonicTime, tells_successor: Bool = true) {
  claim identical(@seats, old @seats) and identical(@game.add_ons, old @game.add_ons)
  claim @game.next_connection == old @game.next_connection
  claim identical(@game.journal, old @game.journal)
  claim every connection: ConnectionId {
    @peers.get(connection)?.name == (old @peers).get(connection)?.name
  }

  // A new host's time to restore isn't extended by what happens meanwhile.
  claim if old @game.host is not none { @this_term.deadline == old @this_term.deadline }

  // **The best.** Nobody who could have taken the place ranks above the one who gets it.
  claim @game.is_staffed()
  claim if old @game.host is none and @game.host is some(host) {
    every rival, _ in @peers {
      if @game.can_host(rival) { not (old self).outranks(rival, host.connection, now) }
    }
  }

  claim if @game.successor is some(successor) {
    not @game.is_host(successor) and every rival, _ in @peers {
      if @game.can_host(rival) and not @game.is_host(rival) {
        not (old self).outranks(rival, successor, now)
      }
    }
  }

  claim @honors_preference()
  claim @this_term.preferred == if old @game.host is none { none } else { old @this_term.preferred }

  prove if @able_connection(@this_term.preferred) is some(first) {
    @peers.has(first)
      and every rival, _ in @peers { rival == first or @outranks(first, rival, now) }
  }

  had_host = @game.host is not none
  @game.choose(@ranked(now))
  if not had_host { @this_term = Term.new(@game, now) }
  @announce(tells_successor or not had_host)
  @feed()
}

// All the connections, with the best host first.
fn Room.ranked(self, now: MonotonicTime) -> List<ConnectionId> {
  claim every connection, _ in @peers { result.has(connection) }
  claim every later in 0..result.size {
    every earlier in 0..later { not @outranks(result[later], result[earlier], now) }
  }

  candidates = @peers.map((connection, peer) => @candidate(connection, peer, now))
  ranking.rank(candidates).map(candidate => candidate.connection)
}

fn Room.candidate(self, connection: ConnectionId, peer: Peer, now: MonotonicTime) -> Candidate {
  claim result.is_preferred == (@this_term.preferred == peer.name)
  claim if @game.add_ons.get(connection) is some(owned) {
    result.missing_add_ons == @game.in_play.keys().count(add_on => not owned.has(add_on))
  }

  Candidate {
    connection,
    is_preferred: @this_term.preferred == peer.name,
    missing_add_ons: @game.missing_add_ons(connection),
    delay: peer.link.delay(now),
    connected_for: now - peer.connected_at,
    drops: peer.drops,
    is_successor: @game.successor == connection,
  }
}

spec fn Room.outranks(self, one: ConnectionId, other: ConnectionId, now: MonotonicTime) -> Bool {
  @peers.get(one) is some(first)
    and @peers.get(other) is some(second)
    and @candidate(one, first, now).outranks(@candidate(other, second, now))
}

// The players who could take over, with the best first.
fn Room.possible_successors(self, now: MonotonicTime) -> List<Name> {
  @ranked(now)
    .filter(connection => @game.can_host(connection) and not @game.is_host(connection))
    .filter_map(connection => @name_of(connection))
}

// A host who can no longer run the match is dismissed, so that a term only ever ends with its
// host's connection or a handover.
fn Room.set_add_ons(
  edit self,
  connection: ConnectionId,
  take add_ons: Set<AddOn>,
  now: MonotonicTime,
) {
  claim @game.keeps_others(old @game, connection)
  claim if @peers.has(connection) { @game.add_ons.get(connection) == old add_ons }
  claim @keeps_sender(old self, connection, :have(old add_ons))

  is_within_limit =
    edit @peers.get(connection) is some(peer) and peer.haves.try_take(have_limit, now) is :allowed
  if @game.is_host(connection) and not add_ons.has_all(@game.journal.snapshot.needs) {
    @remove(connection, :add_ons, now)
  } else {
    @game.set_add_ons(connection, add_ons)
  }

  @settle(now, tells_successor: is_within_limit)
}

fn Room.set_in_play(edit self, take add_ons: Set<AddOn>) {
  if add_ons == @game.in_play { return }
  @tell_everyone(:using(add_ons))
  @game.set_in_play(add_ons)
}

fn Room.name_of(self, connection: ConnectionId?) -> Name? { @peers.get(try connection)?.name }

fn Room.connection_of(self, name: Str) -> ConnectionId fails Refusal {
  seat = @seats.get(name) else fail Refusal.unknown
  :connected(connection) = seat.whereabouts else fail Refusal.unknown
  connection
}

fn Room.status(self) -> Status {
  name = @name_of(@game.host?.connection) else return :waiting
  if @game.host?.is_ready == true { :hosted(@game.term, name) } else { :moving(@game.term, name) }
}

fn Room.announce(edit self, tells_successor: Bool = true) {
  claim identical(self, Room { ..old self, peers: @peers })

  // **The report.** A player is told the bounds of the host's replay, and its own part of it.
  claim before Peer.tell(peer, message) {
    if message is :replayed(term, positions, own) {
      old @game.host is some(host)
        and term == old @game.term
        and positions == Span { after: host.restored_from, through: host.replay_end }
        and own == host.replayed.get(peer.name)
    }
  }

  status = @status()
  successor = @name_of(@game.successor)
  heir = @name_of(@game.heir)
  for _, edit peer in @peers {
    if peer.told.status != status {
      peer.tell(match status {
        :waiting => :waiting(@game.journal.snapshot.needs)
        :moving(term, host) => :moving(term, host)
        :hosted(term, host) => :hosted(term, host)
      })

      if @game.host is some(host) and host.is_ready {
        positions = Span { after: host.restored_from, through: host.replay_end }
        peer.tell(:replayed(@game.term, positions, host.replayed.get(peer.name)))
      }

      peer.told.heir = none  // It goes without saying that a handover ends with its term.
    }

    if tells_successor and peer.told.successor != successor {
      peer.tell(:successor(successor))
      peer.told.successor = successor
    }

    if peer.told.heir != heir { peer.tell(:handing(@game.term, heir)) }
    peer.told = Told { ..peer.told, status, heir }
  }
}
