// Who hosts a match, who is next in line, and what the host has been sent.
//
// The right to host belongs to a connection and not to a player, and no connection's id is used
// twice. So a host who reconnects comes back as an ordinary player. Each choice of a host begins a
// new *term*, which the host has to name in all that it does. So a host who hands the match over is
// an ordinary player too, on the connection that it has.
import ./journal { Input, Journal, Snapshot, Span, covers }
import ./names { AddOn, Name }
import ./refusal { Refusal }

pub type ConnectionId = Size

pub type Host {
  pub readonly connection: ConnectionId,
  pub readonly is_ready: Bool = false,  // whether it has restored the match

  // These are positions in the journal.
  pub readonly restored_from: Size,  // the last input in the snapshot that it started from
  pub readonly replay_end: Int,      // the last input when it was chosen
  pub readonly last_sent: Size,

  // For each player, the numbers of their inputs in the replay.
  pub readonly replayed: Map<Name, Span>,

  // Every input that `next_input` has given this host, in order.
  pub readonly received: ProofOnly<List<Input>> = proof_only([]),
}

pub type Game {
  pub readonly journal: Journal,
  pub readonly add_ons: Map<ConnectionId, Set<AddOn>> = Map(),  // for each open connection
  pub readonly term: Size = 0,
  pub readonly host: Host? = none,
  pub readonly successor: ConnectionId? = none,
  pub readonly heir: ConnectionId? = none,  // whom the host has offered the match to
  pub readonly next_connection: ConnectionId = 0,
  pub readonly in_play: Set<AddOn>,  // These may be newer than the snapshot's.

  // The connections that have the snapshot's add-ons, and how many of those in play each one
  // lacks. Lists can be long, and most changes rank the players without touching one.
  equipped: Set<ConnectionId> = Set(),
  missing: Map<ConnectionId, Int> = Map(),
}
  claim every connection: ConnectionId {
    @equipped.has(connection) == is_equipped(@add_ons, connection, @journal.snapshot)
  }
  claim every connection, owned in @add_ons {
    @missing.get(connection) == count_missing(owned, @in_play)
  }

  // **Add-ons.** The host and the successor are connected, and have all that the snapshot needs.
  claim if @host is some(host) { is_equipped(@add_ons, host.connection, @journal.snapshot) }
  claim if @successor is some(successor) { is_equipped(@add_ons, successor, @journal.snapshot) }

  // **The heir** is another player, with all that the snapshot needs and all that's in play.
  claim if @heir is some(heir) {
    @host is some(host) and host.is_ready and host.connection != heir and @is_fit_heir(heir)
  }

  // Only the host names it, and only for its own term.
  claim every method except [name_heir] { @keeps_heir(old self) }

  // **Exactly once.** The host has been sent the inputs that follow the snapshot that it started
  // from, in order, with none skipped and none repeated.
  claim if @host is some(host) {
    host.restored_from <= @journal.snapshot.through <= host.last_sent <= @journal.history.size
      and host.received == @journal.history[host.restored_from..host.last_sent]
  }

  // It's only ready once it has been sent the whole replay, and until then the snapshot stays put.
  claim if @host is some(host) {
    if host.is_ready {
      host.last_sent >= host.replay_end
    } else {
      host.restored_from == @journal.snapshot.through
    }
  }

  // **The report.** An input is listed as replayed exactly if it's in the replay.
  claim if @host is some(host) {
    host.restored_from <= host.replay_end <= @journal.history.size
      and every at, input in @journal.history {
        covers(host.replayed, input) == (host.restored_from <= at < host.replay_end)
      }
      and every name, span in host.replayed { span.through <= @journal.last_number(name) }
  }

  claim every connection, _ in @add_ons { connection < @next_connection }

  // **Only by being chosen.** Nothing else makes a connection the host or begins a term.
  claim every method except [choose, take_over] {
    @term == old @term and if @host is some(host) { old @is_host(host.connection) }
  }

  // **One history.** Only `accept_input` adds to it, and only `save` replaces the snapshot.
  claim every method except [accept_input] { @journal.history == old @journal.history }
  claim every method except [accept_input, save] { identical(@journal, old @journal) }

  // **A host stays.** Only its own going, its own `HAVE` or its own heir unseats it.
  claim every method except [disconnect, set_add_ons, take_over] {
    if old @host is some(host) { @is_host(host.connection) }
  }

  claim every method except [connect, disconnect, set_add_ons] {
    identical(@add_ons, old @add_ons) and @next_connection == old @next_connection
  }

  // A host's replay is fixed when it's chosen.
  claim every method except [take_over] {
    if old @host is some(before) and @host is some(after) {
      after.restored_from == before.restored_from and after.replay_end == before.replay_end
    }
  }

spec fn is_equipped(
  add_ons: Map<ConnectionId, Set<AddOn>>,
  connection: ConnectionId,
  snapshot: Snapshot,
) -> Bool {
  add_ons.get(connection) is some(owned) and every needed in snapshot.needs { owned.has(needed) }
}

pub spec fn Game.is_fit_heir(self, connection: ConnectionId) -> Bool {
  is_equipped(@add_ons, connection, @journal.snapshot)
    and @add_ons.get(connection) is some(owned)
    and every add_on in @in_play { owned.has(add_on) }
}

fn find_equipped(add_ons: Map<ConnectionId, Set<AddOn>>, snapshot: Snapshot) -> Set<ConnectionId> {
  claim every connection: ConnectionId {
    result.has(connection) == is_equipped(add_ons, connection, snapshot)
  }

  var equipped = Set<ConnectionId>()
  for connection, owned in add_ons {
    invariant every other: ConnectionId {
      equipped.has(other) == (not _rest.has(other) and is_equipped(add_ons, other, snapshot))
    }

    if owned.has_all(snapshot.needs) { equipped.put(connection) }
  }

  equipped
}

fn count_missing(owned: Set<AddOn>, in_play: Set<AddOn>) -> Int {
  claim result == in_play.keys().count(add_on => not owned.has(add_on))

  in_play.count(add_on => not owned.has(add_on))
}

// Every connection but this one is still open, or still closed, and has the add-ons that it had.
pub spec fn Game.keeps_others(self, before: Game, connection: ConnectionId) -> Bool {
  every other: ConnectionId {
    other == connection or identical(@add_ons.get(other), before.add_ons.get(other))
  }
}

pub spec fn Game.is_in_term(self, term: Int) -> Bool { @host is not none and @term == term }

// The handover is the one that there was, unless it has ended.
pub spec fn Game.keeps_heir(self, before: Game) -> Bool {
  @heir is none or (@heir == before.heir and @term == before.term)
}

// All that may have changed is how many inputs the host has been sent.
pub spec fn Game.has_only_fed_host(self, before: Game) -> Bool {
  identical(@journal, before.journal)
    and identical(@add_ons, before.add_ons)
    and @term == before.term
    and @successor == before.successor
    and @heir == before.heir
    and @next_connection == before.next_connection
    and @host?.connection == before.host?.connection
    and @host?.is_ready == before.host?.is_ready
}

// Neither place is empty while someone could fill it.
pub spec fn Game.is_staffed(self) -> Bool {
  every connection, _ in @add_ons {
    if is_equipped(@add_ons, connection, @journal.snapshot) {
      @host is some(host) and (host.connection == connection or @successor is not none)
    }
  }
}

// A new match has no host until `choose` gives it one, so its first host starts like any other.
pub fn Game.new(take needs: Set<AddOn>) -> Game {
  claim result.journal.snapshot.needs == old needs and result.journal.history.is_empty()
  claim result.add_ons.is_empty() and result.host is none and result.term == 0

  Game { journal: Journal.new(needs), in_play: needs }
}

pub fn Game.is_host(self, connection: ConnectionId) -> Bool {
  claim result == (@host is some(host) and host.connection == connection)

  @host?.connection == connection
}

pub fn Game.can_host(self, connection: ConnectionId) -> Bool {
  claim result == is_equipped(@add_ons, connection, @journal.snapshot)

  @equipped.has(connection)
}

// How many of the add-ons in play the connection lacks. One that has closed lacks them all.
pub fn Game.missing_add_ons(self, connection: ConnectionId) -> Int {
  claim if @add_ons.get(connection) is some(owned) {
    result == @in_play.keys().count(add_on => not owned.has(add_on))
  }

  @missing.get(connection) else @in_play.size
}

fn Game.can_inherit(self, connection: ConnectionId) -> Bool {
  claim result == @is_fit_heir(connection)

  @can_host(connection) and @missing_add_ons(connection) == 0
}

// ## Players

pub fn Game.connect(edit self, take add_ons: Set<AddOn>) -> ConnectionId {
  claim not @is_host(result) and not (old @add_ons).has(result)
  claim @add_ons.get(result) == old add_ons

  // No id is used twice, even after its connection has closed.
  claim result == old @next_connection and @next_connection == result + 1

  claim @keeps_others(old self, result)
  claim identical(@host, old @host) and @successor == old @successor

  connection = @next_connection
  @next_connection += 1
  if add_ons.has_all(@journal.snapshot.needs) { @equipped.put(connection) }
  @missing[connection] = count_missing(add_ons, @in_play)
  @add_ons[connection] = add_ons
  connection
}

pub fn Game.disconnect(edit self, connection: ConnectionId) {
  claim not @is_host(connection) and not @can_host(connection) and not @add_ons.has(connection)

  // Nobody else loses their place or their add-ons.
  claim @keeps_others(old self, connection) and @next_connection == old @next_connection
  claim old @is_host(connection) or identical(@host, old @host)
  claim old @successor == connection or @successor == old @successor
  claim old @is_host(connection) or old @heir == connection or @heir == old @heir

  if @is_host(connection) { (@host, @heir) = (none, none) }
  if @successor == connection { @successor = none }
  if @heir == connection { @heir = none }
  @add_ons.swap_remove(connection)
  @equipped.swap_remove(connection)
  @missing.swap_remove(connection)
}

// A host who no longer has what the snapshot needs stops being the host.
pub fn Game.set_add_ons(edit self, connection: ConnectionId, take add_ons: Set<AddOn>) {
  claim if (old @add_ons).has(connection) {
    @add_ons.get(connection) == old add_ons
  } else {
    identical(self, old self)
  }

  // Nobody else loses their place or their add-ons, and nor does this player if it can still host.
  claim @keeps_others(old self, connection) and @next_connection == old @next_connection
  claim if @can_host(connection) or not old @is_host(connection) { identical(@host, old @host) }
  claim if @can_host(connection) or old @successor != connection { @successor == old @successor }
  claim if old @heir is some(heir) and @is_fit_heir(heir) and @host is not none { @heir == heir }

  if not @add_ons.has(connection) { return }
  missing = count_missing(add_ons, @in_play)
  if add_ons.has_all(@journal.snapshot.needs) {
    @equipped.put(connection)
  } else {
    if @is_host(connection) { (@host, @heir) = (none, none) }
    if @successor == connection { @successor = none }
    @equipped.swap_remove(connection)
  }

  if @heir == connection and (missing > 0 or not @equipped.has(connection)) { @heir = none }
  @missing[connection] = missing
  @add_ons[connection] = add_ons
}

pub fn Game.set_in_play(edit self, take add_ons: Set<AddOn>) {
  claim identical(self, Game { ..old self, in_play: old add_ons, missing: @missing, heir: @heir })
  claim if old @heir is some(heir) and @is_fit_heir(heir) { @heir == heir }

  for connection, owned in @add_ons { @missing[connection] = count_missing(owned, add_ons) }
  if @heir is some(heir) and @missing.get(heir) != 0 { @heir = none }
  @in_play = add_ons
}

pub fn Game.accept_input(edit self, take input: Input) fails Refusal {
  // A player's next input goes on the end of the history. A repeat is accepted and changes nothing.
  claim succeeds == old (@journal.is_due(input) or @journal.is_repeat(input))
  claim if old @journal.is_due(input) {
    @journal.history == old @journal.history + [old input]
  } else {
    identical(self, old self)
  }

  claim identical(self, Game { ..old self, journal: @journal })
  claim identical(@journal.snapshot, old @journal.snapshot)
  claim @journal.revision == old @journal.revision

  @journal.append(input)
}

// ## Choosing

fn Host.new(connection: ConnectionId, journal: Journal) -> Host {
  Host {
    connection,
    restored_from: journal.snapshot.through,
    replay_end: journal.last_position(),
    last_sent: journal.snapshot.through,
    replayed: journal.unsaved_numbers(),
  }
}

// Fills the host's place if it's empty, and then the successor's. `ranking` has the best first.
pub fn Game.choose(edit self, ranking: [ConnectionId]) {
  // A host is never replaced just because someone ranks higher.
  claim if old @host is not none { identical(@host, old @host) and @term == old @term }

  // Otherwise the best who can host begins a new term, with every input since the snapshot to come.
  claim if old @host is none {
    @host?.connection == ranking.first_where(connection => @can_host(connection))
  }

  claim if old @host is none and @host is some(host) {
    @term == old @term + 1
      and not host.is_ready
      and host.received.is_empty()
      and host.replay_end == @journal.history.size
  }

  claim if @host is none { @term == old @term }

  claim @successor == ranking.first_where(other => @can_host(other) and not @is_host(other))

  if @host is none and ranking.first_where(connection => @can_host(connection)) is some(best) {
    @host = Host.new(best, @journal)
    @term += 1
  }

  @successor = ranking.first_where(other => @can_host(other) and not @is_host(other))
}

// Names an heir in place of any earlier one, or with none calls the handover off.
pub fn Game.name_heir(edit self, connection: ConnectionId, term: Int, heir: ConnectionId?)
    fails Refusal {
  claim succeeds
    == (old @is_acting_host(connection, term)
      and if heir is some(named) { named != connection and old @is_fit_heir(named) })
  claim identical(self, Game { ..old self, heir: if succeeds { heir } else { old @heir } })

  @check_host(connection, term)
  if heir == connection { fail Refusal.unknown }
  if heir is some(named) and not @can_inherit(named) { fail Refusal.add_ons }
  @heir = heir
}

// Begins the heir's term. If it was the successor too, that place is left for `choose` to fill.
pub fn Game.take_over(edit self, heir: ConnectionId) {
  proved require @heir == heir
  claim @term == old @term + 1 and @heir is none and identical(@in_play, old @in_play)
  claim @host is some(host)
    and host.connection == heir
    and not host.is_ready
    and host.received.is_empty()
    and host.replay_end == @journal.history.size

  @host = Host.new(heir, @journal)
  @term += 1
  @heir = none
  if @successor == heir { @successor = none }
}

// ## Hosting

// Returns the next input for the host and its position, or none if the host has them all.
pub fn Game.next_input(edit self) -> (Int, Input)? {
  claim (result is none) == (old @host is none or old @host?.last_sent == @journal.history.size)
  claim if old @host is some(before) and @host is some(after) {
    if result is some((position, input)) {
      after.received == before.received + [input] and position == after.last_sent
    } else {
      identical(after, before)
    }
  }

  // The position that it's sent with is its place in the history.
  claim if result is some((position, input)) { @journal.history.get(position - 1) == input }
  claim @host?.is_ready == old @host?.is_ready and @successor == old @successor

  edit host = @host else return none
  input = try @journal.inputs.get(host.last_sent - @journal.snapshot.through)
  host.last_sent += 1
  host.received = proof_only(host.received + [input])
  (host.last_sent, input)
}

// Records that the host has restored the match.
pub fn Game.mark_ready(edit self, connection: ConnectionId, term: Int) fails Refusal {
  claim succeeds
    == (term == @term
      and old @host is some(host)
      and host.connection == connection
      and host.last_sent >= host.replay_end)
  claim if succeeds { @is_acting_host(connection, term) } else { identical(self, old self) }
  claim @host?.last_sent == old @host?.last_sent and @successor == old @successor

  edit host = @host else fail Refusal.not_host
  if host.connection != connection or term != @term { fail Refusal.not_host }
  if host.last_sent < host.replay_end { fail Refusal.not_ready }
  host.is_ready = true
}

pub spec fn Game.is_acting_host(self, connection: ConnectionId, term: Int) -> Bool {
  term == @term and @host is some(host) and host.connection == connection and host.is_ready
}

pub spec fn Game.has_ready_host(self, term: Int) -> Bool {
  term == @term and @host is some(host) and host.is_ready
}

// Fails unless the connection may act as the host of this term.
pub fn Game.check_host(self, connection: ConnectionId, term: Int) fails Refusal {
  claim succeeds == @is_acting_host(connection, term)

  if not @is_host(connection) or term != @term { fail Refusal.not_host }
  if @host?.is_ready != true { fail Refusal.not_ready }
}

// Replaces the snapshot. A successor or an heir who lacks one of its add-ons loses that place.
pub fn Game.save(edit self, connection: ConnectionId, term: Int, take snapshot: Snapshot)
    fails Refusal {
  claim succeeds
    == (old @is_acting_host(connection, term)
      and is_equipped(@add_ons, connection, old snapshot)
      and old @host is some(host)
      and old @journal.snapshot.through <= old snapshot.through <= host.last_sent)
  claim if succeeds {
    identical(@journal.snapshot, old snapshot)
  } else {
    identical(self, old self)
  }

  claim if succeeds {
    @journal.size()
      <= old (@journal.size() - @journal.size_replaced_by(snapshot) + snapshot.world.size)
  }

  claim succeeds == (@journal.revision != old @journal.revision)
  claim never fails :too_large  // `Room.follows_size_limit` relies on this.
  claim identical(@host, old @host)
  claim if old @successor is some(successor) and @can_host(successor) { @successor == successor }
  claim if old @heir is some(heir) and @can_host(heir) { @heir == heir }

  @check_host(connection, term)
  if not (@host is some(host) and @journal.snapshot.through <= snapshot.through <= host.last_sent) {
    fail Refusal.out_of_range
  }

  if not @has_all(connection, snapshot.needs) { fail Refusal.add_ons }

  @equipped = find_equipped(@add_ons, snapshot)
  if @successor is some(successor) and not @equipped.has(successor) { @successor = none }
  if @heir is some(heir) and not @equipped.has(heir) { @heir = none }
  @journal.save(snapshot)
}

pub fn Game.has_all(self, connection: ConnectionId, needs: Set<AddOn>) -> Bool {
  @add_ons.get(connection) is some(owned) and owned.has_all(needs)
}

pub fn Game.has(self, connection: ConnectionId, add_on: AddOn) -> Bool {
  @add_ons.get(connection) is some(owned) and owned.has(add_on)
}
