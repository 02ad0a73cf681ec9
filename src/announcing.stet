// Tells the players who hosts the match, who is next in line and who the heir is.
part of room

type Status = waiting | moving(term: Int, host: Name) | hosted(term: Int, host: Name)

// What a connection was last told about the match. Its status and heir are always up to date
// between requests, but after a burst of `HAVE`s its successor may be up to a beat behind.
data Told { status: Status? = none, successor: Name? = none, heir: Name? = none }

fn Room.status(self) -> Status {
  name = @name_of(@game.host?.connection) else return :waiting
  if @game.host?.is_ready == true { :hosted(@game.term, name) } else { :moving(@game.term, name) }
}

// Tells each player whatever has changed since it was last told.
fn Room.announce(edit self) {
  claim identical(self, Room { ..old self, peers: @peers })

  // **The report.** A player is told the bounds of the host's replay, and its own part of it.
  claim before Peer.tell(peer, message) {
    if message is :replayed(term, positions, own) {
      old @game.host is some(host)
        and term == old @game.term
        and positions == Span { after: host.restored_from, through: host.replay_end }
        and own == host.replayed.get(peer.name)
    }
  }

  status = @status()
  successor = @name_of(@game.successor)
  heir = @name_of(@game.heir)
  for _, edit peer in @peers {
    if peer.told.status != status {
      peer.tell(match status {
        :waiting => :waiting(@game.journal.snapshot.needs)
        :moving(term, host) => :moving(term, host)
        :hosted(term, host) => :hosted(term, host)
      })

      if @game.host is some(host) and host.is_ready {
        positions = Span { after: host.restored_from, through: host.replay_end }
        peer.tell(:replayed(@game.term, positions, host.replayed.get(peer.name)))
      }

      peer.told.status = status
      peer.told.heir = none  // It goes without saying that a handover ends with its term.
    }

    if peer.told.successor != successor {
      peer.tell(:successor(successor))
      peer.told.successor = successor
    }

    peer.tell_heir(@game.term, heir)
  }
}

fn Room.announce_heir(edit self) {
  claim identical(self, Room { ..old self, peers: @peers })

  heir = @name_of(@game.heir)
  for _, edit peer in @peers { peer.tell_heir(@game.term, heir) }
}

fn Peer.tell_heir(edit self, term: Int, heir: Name?) {
  if @told.heir == heir { return }
  @tell(:handing(term, heir))
  @told.heir = heir
}
