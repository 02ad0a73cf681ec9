// Lets a host give the match to a player of its own choice, its *heir*.
part of room

// **Only to the heir.** A host who is still connected only loses the match to a `TAKE` from an heir
// who may take it. A player only becomes the heir when the host gives its name.
spec fn Room.follows_handover_rules(
  self,
  before: Room,
  sender: ConnectionId,
  request: Request,
) -> Bool {
  if request is :take_over(term) and before.may_take_over(sender, term) {
    @game.is_host(sender) and @game.heir is none
  } else {
    (before.game.host is not some(host)
        or @game.is_host(host.connection) == @peers.has(host.connection))
      and (@game.keeps_heir(before.game)
        or (request is :as_host(term, :hand_over(name))
          and before.game.is_acting_host(sender, term)
          and @name_of(@game.heir) == name))
  }
}

// Of the host's actions, only an accepted `HANDOVER` names an heir.
spec fn Room.has_applied_to_heir(
  self,
  before: Room,
  action: HostAction,
  is_accepted: Bool,
) -> Bool {
  if is_accepted and action is :hand_over(name) {
    @name_of(@game.heir) == name
  } else {
    @game.keeps_heir(before.game)
  }
}

spec fn Room.may_take_over(self, connection: ConnectionId, term: Int) -> Bool {
  @game.heir == connection
    and term == @game.term
    and @peers.get(connection) is some(peer)
    and peer.download.is_whole(@game.journal)
}

// This doesn't settle the match, since that would rank the players and might change the successor.
fn Room.name_heir(edit self, connection: ConnectionId, name: Text?) fails Refusal {
  claim if succeeds { @name_of(@game.heir) == name } else { identical(self, old self) }
  claim @game.successor == old @game.successor and not fails :full
  claim never fails :too_large  // `Room.follows_size_limit` relies on this.

  heir = if name is some(given) { @connection_of(given) } else { none }
  @game.name_heir(connection, @game.term, heir)
  @announce()
  @feed()
}

fn Room.take_over(edit self, connection: ConnectionId, term: Int, now: MonotonicTime)
    fails Refusal {
  claim succeeds == old @may_take_over(connection, term) and not fails :full
  claim if fails { identical(self, old self) }

  // **A fit heir.** The new host has every add-on that it may need, and its outbox has been given
  // the whole snapshot.
  claim if succeeds {
    @game.is_host(connection)
      and @game.heir is none
      and old @game.is_fit_heir(connection)
      and (old @peers).get(connection) is some(heir)
      and identical(heir.outbox.announced, @game.journal.snapshot)
      and heir.outbox.parts == @game.journal.snapshot.world
  }

  // **A former host** keeps its seat and its connection, but can't act as host in any term.
  claim identical(@seats, old @seats) and identical(@game.add_ons, old @game.add_ons)
  claim if succeeds and old @game.host is some(former) { not @game.is_host(former.connection) }

  if @game.heir != connection or term != @game.term { fail Refusal.unknown }
  if not (@peers.get(connection) is some(heir) and heir.download.is_finished(@game.journal)) {
    fail Refusal.not_ready
  }

  if @game.host is some(host) and edit @peers.get(host.connection) is some(former) {
    former.step_down()
  }

  @game.take_over(connection)
  @this_term = Term.new(@game, now)
  @settle(now)
}
