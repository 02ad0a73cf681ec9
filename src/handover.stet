// Lets a host give the match to a player of its own choice, its *heir*.
part of room

// This doesn't settle the match, since that would rank the players and might change the successor.
fn Room.name_heir(edit self, connection: ConnectionId, name: Name?) fails Refusal {
  claim if succeeds { @name_of(@game.heir) == name } else { identical(self, old self) }
  claim @game.successor == old @game.successor and not fails :full

  heir = if name is some(given) { @connection_of(given) } else { none }
  @game.name_heir(connection, @game.term, heir)
  @announce()
  @feed()
}
