// What passes between the relay and the host.
part of room

// ## To the host, the successor and the heir

// Sends them whatever they're due next, as far as pacing allows. The successor and the heir are
// sent each snapshot as it's saved, so that a takeover only has to wait for the inputs.
fn Room.feed(edit self) {
  claim identical(self, Room { ..old self, game: @game, peers: @peers })
  claim @game.has_only_fed_host(old @game)

  if @game.successor is some(successor) and edit @peers.get(successor) is some(peer) {
    _ = peer.send_snapshot(@game.journal)
  }

  if @game.heir is some(heir) and edit @peers.get(heir) is some(peer) {
    _ = peer.send_snapshot(@game.journal)
  }

  Host { connection, restored_from, replay_end, .. } = @game.host else return
  edit peer = @peers.get(connection) else return
  if peer.restore_term != @game.term {
    if not peer.send_snapshot(@game.journal) { return }
    peer.tell(:restore(@game.term, replay_end - restored_from))
    peer.restore_term = @game.term
  }

  while peer.outbox.wants_paced() and @game.next_input() is some((position, input)) {
    invariant peer.restore_term == @game.term and peer.has_queued_download()
    invariant @game.host?.is_ready == true or peer.download.is_whole(@game.journal)

    peer.outbox.add_paced(:input(position, input))
  }
}

// Returns whether all of it has now been sent.
fn Peer.send_snapshot(edit self, journal: Journal) -> Bool {
  proved require @download.follows(journal) and @has_queued_download()
  claim @has_queued_download()
  claim @download.follows(journal) and if result { @download.is_whole(journal) }
  claim if old @download.is_whole(journal) { @download.is_whole(journal) }
  claim @outbox.inputs == old @outbox.inputs
  claim identical(self, Peer { ..old self, outbox: @outbox, download: @download })

  while @outbox.wants_paced() { @outbox.add_paced(@download.next(journal) else return true) }
  false
}

// All that the download gave out has been put in the outbox.
spec fn Peer.has_queued_download(self) -> Bool {
  identical(@outbox.announced, @download.announced) and @outbox.parts == @download.parts
}

// An input is accepted even while there's no host, and waits in the journal for the next.
fn Room.accept_input(edit self, connection: ConnectionId, take input: Input) fails Refusal {
  claim @has_handled_input(old self, old input, succeeds)

  // Nobody is told that an input was refused when it's in the history.
  claim if fails {
    old input.number > @game.journal.last_number(old input.player)
  }

  // A player's next input is only refused over the quota, or for lack of memory.
  claim if old @game.journal.is_due(input) and fails {
    @is_over_quota or config.has_memory_for_growth returned false
  }

  // The sender is told how many of its inputs are in the history.
  claim before Room.tell(room, receiver, message) {
    receiver == connection
      and message is :accepted(count)
      and count == room.game.journal.last_number(old input.player)
  }

  player = input.player
  if input.number > @game.journal.last_number(player) { @check_growth(input.body.size) }
  @game.accept_input(input)
  @tell(connection, :accepted(@game.journal.last_number(player)))
  @feed()
}

// ## From the host

fn Room.mark_ready(edit self, connection: ConnectionId, term: Int, now: MonotonicTime)
    fails Refusal {
  is_downloading = @game.is_host(connection) and @peers.get(connection)?.restore_term != @game.term
  if is_downloading and term == @game.term { fail Refusal.not_ready }
  was_ready = @game.host?.is_ready == true
  @game.mark_ready(connection, term)
  if was_ready { return }
  @this_term.meet_deadline()

  // The world is now the snapshot's, with those of the newer add-ons that this host has.
  kept = @game.in_play.filter(add_on => @game.has(connection, add_on))
  @set_in_play(kept.union(@game.journal.snapshot.needs))
  @settle(now)
}

fn Room.act_as_host(
  edit self,
  connection: ConnectionId,
  term: Int,
  take action: HostAction,
  now: MonotonicTime,
) fails Refusal {
  // **Only the host.** Nobody else reaches the players or the snapshot, or changes anything.
  claim if not old @game.is_acting_host(connection, term) { fails and identical(self, old self) }

  // **What's saved** has the position and the add-ons of the host's `SNAPSHOT`, and the bytes of
  // the parts that followed it.
  claim if succeeds and old action is :snapshot(through, size, needs) {
    size <= 64 << 20 and @has_uploaded(old self, connection, Upload.new(through, size, needs), [])
  }

  claim if succeeds and old action is :part(body) {
    (old @peers).get(connection)?.upload is some(begun)
      and @has_uploaded(old self, connection, begun, body)
  }

  // A world that's too large is refused as such, and costs the host only its unfinished snapshot.
  claim if old action is :snapshot(_, size, _) and old @game.is_acting_host(connection, term) {
    (fails :too_large) == (size > 64 << 20)
  }

  claim if fails :too_large {
    identical(@game, old @game) and @peers.get(connection) is some(peer) and peer.upload is none
  }

  // Only a `HANDOVER` names an heir, and only a `PREFER` changes the preference.
  claim if succeeds and old action is :hand_over(name) {
    @name_of(@game.heir) == name
  } else {
    @game.keeps_heir(old @game)
  }

  claim if old action is :prefer(name) and old @game.is_acting_host(connection, term) {
    succeeds == old @may_prefer(connection, name)
      and @has_handled_prefer(old self, connection, name)
  } else {
    @this_term.preferred == old @this_term.preferred
  }

  // A demand to save is met by saving. Short of that, only sending a snapshot buys time.
  claim @game.term == old @game.term and (@game.host is none) == (old @game.host is none)
  claim if @game.journal.revision != old @game.journal.revision or old @save_deadline() is none {
    @save_deadline() is none
  } else if old action is :snapshot(_, _, _) | :part(_)
      and old @game.is_acting_host(connection, term) {
    @save_deadline() == now + 30s
  } else {
    @save_deadline() == old @save_deadline()
  }

  @game.check_host(connection, term)

  // This comes before any refusal, since even a refused one shows that the host's game is running.
  if action is :snapshot(_, _, _) | :part(_) and @this_term.deadline is not none {
    @this_term.start_time_to_save(now)
  }

  match take action {
    :send(receiver, body) => @send_state(receiver, body)
    :using(add_ons) => {
      if not @game.has_all(connection, add_ons) { fail Refusal.add_ons }
      @check_growth(protocol.max_line_size * max_seats)
      @set_in_play(add_ons)
      @settle(now)
    }
    :snapshot(through, size, needs) => {
      _ = @take_upload(connection)
      prove @peers.get(connection) is some(peer) and peer.upload is none
      allowed = SnapshotSize.of(size) else fail Refusal.too_large
      @upload(connection, Upload.new(through, allowed, needs), [], now)
    }
    :part(body) => @upload(connection, @take_upload(connection) else fail Refusal.stray, body, now)
    :hand_over(name) => @name_heir(connection, name)
    :prefer(name) => @prefer(connection, name, now)
  }
}

fn Room.take_upload(edit self, connection: ConnectionId) -> Upload? {
  edit peer = @peers.get(connection) else return none
  peer.upload.take()
}

fn Room.send_state(edit self, receiver: Text?, body: [u8]) fails Refusal {
  claim never fails :too_large

  @check_growth(body.size * max_seats)
  message = Message.state(@game.term, body)
  if receiver is some(name) { return @tell(@connection_of(name), message) }

  frame = message.encode()
  for connection, edit peer in @peers {
    if not @game.is_host(connection) { peer.outbox.add(frame) }
  }
}

// Adds a part to an upload, and saves the snapshot if that completes it. A refusal drops the
// upload.
fn Room.upload(
  edit self,
  connection: ConnectionId,
  take upload: Upload,
  part: [u8],
  now: MonotonicTime,
) fails Refusal {
  claim if succeeds { @has_uploaded(old self, connection, old upload, part) }
  claim never fails :too_large

  // **A way back under the quota.** It never stops a snapshot of all the inputs that would leave
  // the match no larger. Nor does it let through one that makes the match larger.
  claim if fails :full
      and old upload.snapshot.through == @game.journal.history.size
      and old upload.size <= @game.journal.size() {
    config.has_memory_for_growth returned false
  }

  claim @save_deadline()
    == if @game.journal.revision == old @game.journal.revision {
      old @save_deadline()
    } else {
      none
    }

  claim if old @is_over_quota { @game.journal.size() <= old @game.journal.size() }

  if upload.size > @game.journal.size_replaced_by(upload.snapshot) { @check_quota() }
  check_memory(2 * upload.size)  // Its buffer may double.
  match take upload.add(part) {
    :overrun => fail Refusal.stray
    :unfinished(rest) => if edit @peers.get(connection) is some(peer) { peer.upload = rest }
    :whole(snapshot) => {
      @game.save(connection, @game.term, snapshot)
      @this_term.meet_deadline()
      @tell(connection, :saved(@game.journal.snapshot.through))
      @settle(now)
    }
  }
}

// With `part`, the upload has either become the saved snapshot, or is waiting for more.
spec fn Room.has_uploaded(
  self,
  before: Room,
  connection: ConnectionId,
  upload: Upload,
  part: [u8],
) -> Bool {
  if upload.snapshot.world.size + part.size == upload.size {
    upload.grows_to(@game.journal.snapshot, part)
  } else {
    identical(@game, before.game)
      and if @peers.get(connection) is some(peer) {
        peer.upload is some(rest)
          and rest.size == upload.size
          and upload.grows_to(rest.snapshot, part)
      }
  }
}

fn Room.check_growth(self, bytes: Int) fails Refusal {
  @check_quota()
  check_memory(bytes)
}

fn Room.check_quota(self) fails Refusal {
  if @is_over_quota { fail Refusal.full }
}

fn check_memory(bytes: Int) fails Refusal {
  if not config.has_memory_for_growth(bytes) { fail Refusal.full }
}
