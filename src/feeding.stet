// Sends the snapshot to the host, the successor and the heir, and the inputs to the host.
part of room

// Sends them whatever they're due next, as far as pacing allows. The successor and the heir are
// sent each snapshot as it's saved, so that a takeover only has to wait for the inputs.
fn Room.feed(edit self) {
  claim identical(self, Room { ..old self, game: @game, peers: @peers })
  claim @game.has_only_fed_host(old @game)

  if @game.successor is some(successor) and edit @peers.get(successor) is some(peer) {
    _ = peer.send_snapshot(@game.journal)
  }

  if @game.heir is some(heir) and edit @peers.get(heir) is some(peer) {
    _ = peer.send_snapshot(@game.journal)
  }

  Host { connection, restored_from, replay_end, .. } = @game.host else return
  edit peer = @peers.get(connection) else return
  if peer.restore_term != @game.term {
    if not peer.send_snapshot(@game.journal) { return }
    peer.tell(:restore(@game.term, replay_end - restored_from))
    peer.restore_term = @game.term
  }

  while peer.outbox.wants_paced() and @game.next_input() is some((position, input)) {
    invariant peer.restore_term == @game.term and peer.has_queued_download()
    invariant @game.host?.is_ready == true or peer.download.is_whole(@game.journal)

    peer.outbox.add_paced(:input(position, input))
  }
}

// Returns whether all of it has now been sent.
fn Peer.send_snapshot(edit self, journal: Journal) -> Bool {
  proved require @download.follows(journal) and @has_queued_download()
  claim @has_queued_download()
  claim @download.follows(journal) and if result { @download.is_whole(journal) }
  claim if old @download.is_whole(journal) { @download.is_whole(journal) }
  claim @outbox.inputs == old @outbox.inputs
  claim identical(self, Peer { ..old self, outbox: @outbox, download: @download })

  while @outbox.wants_paced() { @outbox.add_paced(@download.next(journal) else return true) }
  false
}

// All that the download gave out has been put in the outbox.
spec fn Peer.has_queued_download(self) -> Bool {
  identical(@outbox.announced, @download.announced) and @outbox.parts == @download.parts
}
