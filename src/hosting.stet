// What passes between the relay and the host.
part of room

// Sends the host whatever it's due next.
fn Room.feed_host(edit self) {
  Host { connection, restored_from, replay_end, .. } = @game.host else return
  edit peer = @peers.get(connection) else return
  if peer.restore_term != @game.term {
    peer.tell(:restore(@game.term, replay_end - restored_from))
    peer.restore_term = @game.term
  }
}

fn Room.mark_ready(edit self, connection: ConnectionId, term: Int, now: MonotonicTime)
    fails Refusal {
  @game.mark_ready(connection, term)
  @settle(now)
}
