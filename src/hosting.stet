// What only the host may do: become ready, and then act for its term.
part of room

fn Room.mark_ready(edit self, connection: ConnectionId, term: Int, now: MonotonicTime)
    fails Refusal {
  is_downloading = @game.is_host(connection) and @peers.get(connection)?.restore_term != @game.term
  if is_downloading and term == @game.term { fail Refusal.not_ready }
  was_ready = @game.host?.is_ready == true
  @game.mark_ready(connection, term)
  if was_ready { return }
  @this_term.meet_deadline()

  // The world is now the snapshot's, with those of the newer add-ons that this host has.
  kept = @game.in_play.filter(add_on => @game.has(connection, add_on))
  @set_in_play(kept.union(@game.journal.snapshot.needs))
  @settle(now)
}

fn Room.act_as_host(
  edit self,
  connection: ConnectionId,
  term: Int,
  take action: HostAction,
  now: MonotonicTime,
) fails Refusal {
  // **Only the host.** Nobody else reaches the players or the snapshot, or changes anything.
  claim if not old @game.is_acting_host(connection, term) { fails and identical(self, old self) }

  // The term goes on. Each spec function is in the file of the feature that it's about.
  claim @game.term == old @game.term and (@game.host is none) == (old @game.host is none)
  claim if succeeds { @has_applied_to_upload(old self, connection, old action) }
  claim @follows_size_limit(old self, connection, term, old action, fails :too_large)
  claim @has_applied_to_heir(old self, old action, succeeds)
  claim @has_applied_to_preference(old self, connection, term, old action, succeeds)
  claim @follows_demand_rules(old self, connection, :as_host(term, old action), now)

  @game.check_host(connection, term)

  // This comes before any refusal, since even a refused one shows that the host's game is running.
  if action is :snapshot(_, _, _) | :part(_) and @this_term.deadline is not none {
    @this_term.start_time_to_save(now)
  }

  match take action {
    :send(receiver, body) => @send_state(receiver, body)
    :using(add_ons) => @use_add_ons(connection, add_ons, now)
    :snapshot(through, size, needs) =>
      @upload(connection, @begin_upload(connection, through, size, needs), [], now)
    :part(body) => @upload(connection, @take_upload(connection) else fail Refusal.stray, body, now)
    :hand_over(name) => @name_heir(connection, name)
    :prefer(name) => @prefer(connection, name, now)
  }
}

fn Room.send_state(edit self, receiver: Text?, body: [u8]) fails Refusal {
  claim never fails :too_large  // `Room.follows_size_limit` relies on this.

  @check_growth(body.size * max_seats)
  message = Message.state(@game.term, body)
  if receiver is some(name) { return @tell(@connection_of(name), message) }

  frame = message.encode()
  for connection, edit peer in @peers {
    if not @game.is_host(connection) { peer.outbox.add(frame) }
  }
}

fn Room.use_add_ons(edit self, host: ConnectionId, take add_ons: Set<AddOn>, now: MonotonicTime)
    fails Refusal {
  proved require @game.is_acting_host(host, @game.term)
  claim @game.is_acting_host(host, old @game.term) and @this_term == old @this_term
  claim never fails :too_large  // `Room.follows_size_limit` relies on this.

  if not @game.has_all(host, add_ons) { fail Refusal.add_ons }
  @check_growth(protocol.max_line_size * max_seats)
  @set_in_play(add_ons)
  @settle(now)
}

fn Room.set_in_play(edit self, take add_ons: Set<AddOn>) {
  if add_ons == @game.in_play { return }
  @tell_everyone(:using(add_ons))
  @game.set_in_play(add_ons)
}
