// What a match does by itself, once a second.
part of room

const seat_kept_for = 5m
const max_ping_id = 1_000_000_000

// Silence is counted in beats and not by the clock, so that if the relay itself is held up, it
// doesn't blame the players.
pub fn Room.beat(edit self, max_silent_beats: Int, now: MonotonicTime) {
  // **Noticing a loss.** Exactly those who have been silent for too long are dropped, and a host
  // who is out of time and whom someone else can replace. By Room's claim about terms, none of them
  // is handed the match on the way.
  claim every connection: ConnectionId {
    @peers.has(connection)
      == ((old @peers).get(connection) is some(peer)
        and peer.silent_beats < max_silent_beats
        and not (old @overdue_host(now) == connection and @has_stand_in(connection)))
  }

  // **Never for nothing.** However late a host is, the match isn't left without one while that host
  // is still being heard.
  claim if old @game.host is some(host)
      and (old @peers).get(host.connection) is some(peer)
      and peer.silent_beats < max_silent_beats {
    @game.host is not none
  }

  overdue = @overdue_host(now)
  var silent = List<ConnectionId>()
  for connection, edit peer in @peers {
    invariant every other: ConnectionId {
      silent.has(other)
        == (not _rest.has(other)
          and (old @peers).get(other) is some(before)
          and before.silent_beats >= max_silent_beats)
    }

    peer.silent_beats += 1
    if peer.silent_beats > max_silent_beats { silent.push(connection) }

    id = 1 + Random.below(max_ping_id)
    if peer.link.start_ping(id, now) { peer.tell(:ping(id)) }
  }

  // They all go before a host is chosen, so that the match isn't handed to one of them.
  for at, connection in silent {
    invariant @this_term.preferred == old @this_term.preferred
    invariant every other: ConnectionId {
      @peers.has(other) == ((old @peers).has(other) and not silent[..at].has(other))
    }

    invariant if old @game.host is some(host) and @peers.has(host.connection) {
      identical(@game.host, host)
    } else {
      @game.host is none
    }

    @remove(connection, :silent, now)
  }

  @free_lapsed_seats(now)
  @settle(now)
  prove every connection: ConnectionId {
    @peers.has(connection)
      == ((old @peers).get(connection) is some(peer) and peer.silent_beats < max_silent_beats)
  }

  prove every name, seat in @seats { (old @seats).get(name)?.token == seat.token }

  // This comes last, so that a stand-in has outlasted the beat.
  if overdue is some(host) { @replace_host(host, now) }
}

fn Room.free_lapsed_seats(edit self, now: MonotonicTime) {
  claim identical(self, Room { ..old self, seats: @seats, peers: @peers, this_term: @this_term })
  claim @this_term.deadline == old @this_term.deadline
  claim @this_term.preferred
    == if old @this_term.preferred is some(name) and @seats.has(name) { name } else { none }

  for name in @seats.filter((_, seat) => seat.has_lapsed(now)).keys() {
    invariant @this_term.preferred
      == if old @this_term.preferred is some(held) and @seats.has(held) { held } else { none }

    @free_seat(name)
  }
}

fn Seat.has_lapsed(self, now: MonotonicTime) -> Bool {
  @whereabouts is :away(since) and now - since >= seat_kept_for
}
