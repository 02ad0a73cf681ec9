// What passes between the relay and the host.
part of room

// Sends the host whatever it's due next, as far as pacing allows.
fn Room.feed_host(edit self) {
  Host { connection, restored_from, replay_end, .. } = @game.host else return
  edit peer = @peers.get(connection) else return
  if peer.restore_term != @game.term {
    peer.tell(:restore(@game.term, replay_end - restored_from))
    peer.restore_term = @game.term
  }

  while peer.outbox.wants_paced() and @game.next_input() is some((position, input)) {
    peer.outbox.add_paced(:input(position, input))
  }
}

// An input is accepted even while there's no host, and waits in the journal for the next.
fn Room.accept_input(edit self, connection: ConnectionId, take input: Input) fails Refusal {
  player = input.player
  @game.accept_input(input)
  @tell(connection, :accepted(@game.journal.last_number(player)))
  @feed_host()
}

fn Room.mark_ready(edit self, connection: ConnectionId, term: Int, now: MonotonicTime)
    fails Refusal {
  @game.mark_ready(connection, term)
  @settle(now)
}

fn Room.act_as_host(edit self, connection: ConnectionId, term: Int, take action: HostAction)
    fails Refusal {
  @game.check_host(connection, term)
  match take action {
    :send(receiver, body) => @send_state(receiver, body)
  }
}

fn Room.send_state(edit self, receiver: Name?, body: [u8]) fails Refusal {
  message = Message.state(@game.term, body)
  if receiver is some(name) {
    :connected(connection) =
      (@seats.get(name) else fail Refusal.unknown).whereabouts else fail Refusal.unknown
    return @tell(connection, message)
  }

  frame = message.encode()
  for connection, edit peer in @peers {
    if not @game.is_host(connection) { peer.outbox.add(frame) }
  }
}
