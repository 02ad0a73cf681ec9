// What only the host may do: become ready, and then act for its term.
part of room

fn Room.mark_ready(edit self, connection: ConnectionId, term: Int, now: MonotonicTime)
    fails Refusal {
  is_downloading = @game.is_host(connection) and @peers.get(connection)?.restore_term != @game.term
  if is_downloading and term == @game.term { fail Refusal.not_ready }
  was_ready = @game.host?.is_ready == true
  @game.mark_ready(connection, term)
  if was_ready { return }
  @this_term.meet_deadline()

  // The world is now the snapshot's, with those of the newer add-ons that this host has.
  kept = @game.in_play.filter(add_on => @game.has(connection, add_on))
  @set_in_play(kept.union(@game.journal.snapshot.needs))
  @settle(now)
}

fn Room.act_as_host(
  edit self,
  connection: ConnectionId,
  term: Int,
  take action: HostAction,
  now: MonotonicTime,
) fails Refusal {
  // **Only the host.** Nobody else reaches the players or the snapshot, or changes anything.
  claim if not old @game.is_acting_host(connection, term) { fails and identical(self, old self) }

  // **What's saved** has the position and the add-ons of the host's `SNAPSHOT`, and the bytes of
  // the parts that followed it.
  claim if succeeds and old action is :snapshot(through, size, needs) {
    size <= 64 << 20 and @has_uploaded(old self, connection, Upload.new(through, size, needs), [])
  }

  claim if succeeds and old action is :part(body) {
    (old @peers).get(connection)?.upload is some(begun)
      and @has_uploaded(old self, connection, begun, body)
  }

  // A world that's too large is refused as such, and costs the host only its unfinished snapshot.
  claim if old action is :snapshot(_, size, _) and old @game.is_acting_host(connection, term) {
    (fails :too_large) == (size > 64 << 20)
  }

  claim if fails :too_large {
    identical(@game, old @game) and @peers.get(connection) is some(peer) and peer.upload is none
  }

  // Only a `HANDOVER` names an heir, and only a `PREFER` changes the preference.
  claim if succeeds and old action is :hand_over(name) {
    @name_of(@game.heir) == name
  } else {
    @game.keeps_heir(old @game)
  }

  claim if old action is :prefer(name) and old @game.is_acting_host(connection, term) {
    succeeds == old @may_prefer(connection, name)
      and @has_handled_prefer(old self, connection, name)
  } else {
    @this_term.preferred == old @this_term.preferred
  }

  // A demand to save is met by saving. Short of that, only sending a snapshot buys time.
  claim @game.term == old @game.term and (@game.host is none) == (old @game.host is none)
  claim if @game.journal.revision != old @game.journal.revision or old @save_deadline() is none {
    @save_deadline() is none
  } else if old action is :snapshot(_, _, _) | :part(_)
      and old @game.is_acting_host(connection, term) {
    @save_deadline() == now + 30s
  } else {
    @save_deadline() == old @save_deadline()
  }

  @game.check_host(connection, term)

  // This comes before any refusal, since even a refused one shows that the host's game is running.
  if action is :snapshot(_, _, _) | :part(_) and @this_term.deadline is not none {
    @this_term.start_time_to_save(now)
  }

  match take action {
    :send(receiver, body) => @send_state(receiver, body)
    :using(add_ons) => {
      if not @game.has_all(connection, add_ons) { fail Refusal.add_ons }
      @check_growth(protocol.max_line_size * max_seats)
      @set_in_play(add_ons)
      @settle(now)
    }
    :snapshot(through, size, needs) => {
      _ = @take_upload(connection)
      prove @peers.get(connection) is some(peer) and peer.upload is none
      allowed = SnapshotSize.of(size) else fail Refusal.too_large
      @upload(connection, Upload.new(through, allowed, needs), [], now)
    }
    :part(body) => @upload(connection, @take_upload(connection) else fail Refusal.stray, body, now)
    :hand_over(name) => @name_heir(connection, name)
    :prefer(name) => @prefer(connection, name, now)
  }
}

fn Room.send_state(edit self, receiver: Text?, body: [u8]) fails Refusal {
  claim never fails :too_large

  @check_growth(body.size * max_seats)
  message = Message.state(@game.term, body)
  if receiver is some(name) { return @tell(@connection_of(name), message) }

  frame = message.encode()
  for connection, edit peer in @peers {
    if not @game.is_host(connection) { peer.outbox.add(frame) }
  }
}

fn Room.set_in_play(edit self, take add_ons: Set<AddOn>) {
  if add_ons == @game.in_play { return }
  @tell_everyone(:using(add_ons))
  @game.set_in_play(add_ons)
}
