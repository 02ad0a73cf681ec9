// One match as its players see it: their seats, their connections, and what each is told.
part announcing, capacity, feeding, handover, heartbeat, hosting, inputs, preference, succession
part term, uploads, watchdog

import rate_limit { Bucket, BucketLimit }
import tasks
import server/config
import ./game { ConnectionId, Game, Host }
import ./journal { Input, Journal, Span }
import ./link { Link }
import ./messages { Dismissal, Message }
import ./names { AddOn, Name }
import ./outbox { Outbox }
import ./protocol { HostAction, Request }
import ./ranking { Candidate }
import ./refusal { Refusal }
import ./token { Token }
import ./transfer { Download, SnapshotSize, Upload }

const max_seats = 64

// A player's place in the match, which outlasts their connection.
data Seat { token: Token, whereabouts: Whereabouts, drops: Size }
type Whereabouts = connected(ConnectionId) | away(since: MonotonicTime)

// A connection that's in the match.
data Peer {
  name: Name,
  connected_at: MonotonicTime,
  drops: Size,
  outbox: Outbox,
  successor_news: Bucket,  // how many more `SUCCESSOR` lines its `HAVE`s may bring at once
  link: Link = Link.new(),
  silent_beats: Size = 0,
  told: Told = Told {},
  upload: Upload? = none,
  download: Download = Download.new(),
  restore_term: Int = 0,  // the term that it was told to restore, or 0
}

pub type Room {
  code: Text,
  game: Game,
  seats: Map<Name, Seat> = Map(),
  peers: Map<ConnectionId, Peer> = Map(),
  this_term: Term = Term {},
  is_over_quota: Bool = false,  // If so, it takes no more data.

  // The last bytes for each dismissed connection, until its task collects them.
  farewells: Map<ConnectionId, List<u8>> = Map(),
}
  // **One seat, one connection.** The game's connections are exactly the peers, and each peer is
  // the one connection of the seat with its name.
  claim every connection: ConnectionId { @peers.has(connection) == @game.add_ons.has(connection) }
  claim every connection, peer in @peers {
    @seats.get(peer.name) is some(seat) and seat.whereabouts == :connected(connection)
  }
  claim every name, seat in @seats {
    if seat.whereabouts is :connected(connection) {
      @peers.get(connection) is some(peer) and peer.name == name
    }
  }

  // **My seat.** Its token never changes, and no seat is made except by joining.
  claim every method except [seat] {
    every name, seat in @seats {
      if (old @seats).get(name) is some(before) { seat.token == before.token }
    }
  }

  claim every method except [join, seat] {
    every name, _ in @seats { (old @seats).has(name) }
  }

  // Nor does a connection get in except by joining or resuming.
  claim every method except [join, resume, seat] {
    @game.next_connection == old @game.next_connection
  }

  // **The end.** Once the last seat is given up or lapses, there's never another.
  claim @seats.is_empty() or @game.next_connection > 0
  claim every method {
    if (old @seats).is_empty() and old @game.next_connection > 0 { @seats.is_empty() }
  }

  // **The snapshot first.** A host isn't given an input, and can't be ready, until it has been told
  // to restore. It's only told that once it has been given the saved snapshot whole.
  claim every _, peer in @peers {
    peer.download.follows(@game.journal) and peer.restore_term <= @game.term
  }
  claim if @game.host is some(host) and @peers.get(host.connection) is some(peer) {
    if peer.restore_term == @game.term {
      host.is_ready or peer.download.is_whole(@game.journal)
    } else {
      not host.is_ready and host.last_sent == host.restored_from
    }
  }

  claim every _, peer in @peers { peer.has_queued_download() }
  claim if @game.host is not none { @game.term > 0 }  // So a new peer's 0 is no host's term.

  // **Exactly once.** The inputs that were put in the host's outbox are those that the game gave
  // out for it, and nobody else's outbox has had any, except in a term that it handed over.
  claim every connection, peer in @peers {
    if @game.host is some(host) and host.connection == connection {
      peer.outbox.inputs == host.received
    } else {
      peer.outbox.inputs.is_empty()
    }
  }

  // **Gone for good.** A connection that has left the game never comes back into it.
  claim every method {
    @game.next_connection >= old @game.next_connection and every connection, _ in @game.add_ons {
      (old @game.add_ons).has(connection) or connection >= old @game.next_connection
    }
  }

  // **Terms.** A term only begins for a new host, who is still there afterward and isn't yet ready.
  // It only ends with that host's connection, or by a `TAKE`.
  claim every method {
    if @game.host is some(host) and not old @game.is_host(host.connection) {
      @game.term == old @game.term + 1 and not host.is_ready
    } else {
      @game.term == old @game.term
    }
  }

  claim every method except [handle, carry_out, take_over] {
    if old @game.host is some(host) {
      @game.is_host(host.connection) == @peers.has(host.connection)
    }
  }

  // **Only the host's choice.** Nothing but a `HANDOVER` makes anyone the heir.
  claim every method except [handle, carry_out, act_as_host, name_heir] {
    @game.keeps_heir(old @game)
  }

  // **A preference** is a ready host's, for another seat that's held, and only a `PREFER` makes or
  // replaces one.
  claim if @this_term.preferred is some(name) { @seats.has(name) }
  claim if @this_term.preferred is some(name) and @game.host is some(host) {
    host.is_ready and @name_of(host.connection) != name
  }
  claim every method except [handle, carry_out, act_as_host, prefer] { @keeps_preference(old self) }

  // Whatever happens, the preferred player comes next if it can.
  claim every method except [remove] {
    if old @honors_preference() { @honors_preference() }
  }

  claim every method except [handle, carry_out, take_over] {
    @gives_new_term_to(old @this_term.preferred, old @game.term)
  }

  // **The time to restore.** A host who isn't ready has a deadline, and nothing moves it.
  claim if @game.host?.is_ready == false { @this_term.deadline is not none }
  claim every method {
    if @game.term == old @game.term and @game.host?.is_ready == false {
      @restore_deadline() == old @restore_deadline()
    }
  }

  // **A demand to save** ends with its term. Otherwise only a request changes it.
  claim every method except [handle, carry_out, demand_save, act_as_host, upload] {
    @save_deadline() == if @game.is_in_term(old @game.term) { old @save_deadline() } else { none }
  }

  // **One history.** Nothing but a player's request adds an input or replaces the snapshot.
  claim every method except [handle, carry_out, accept_input] {
    @game.journal.history == old @game.journal.history
  }

  claim every method except [handle, carry_out, accept_input, act_as_host, upload] {
    identical(@game.journal, old @game.journal)
  }

  // **The match moves.** Whatever happens, it has a host and a successor if anyone could be one.
  claim every method except [remove] {
    if old @game.is_staffed() { @game.is_staffed() }
  }

// Someone who wants a seat. `bell` wakes their connection's task.
pub data Arrival { name: Name, add_ons: Set<AddOn>, bell: tasks.Notify }

// If `is_last` is set, the connection ends after these bytes.
pub data Output { bytes: List<u8>, is_last: Bool }

pub fn Room.new(code: Str, add_ons: Set<AddOn>) -> Room {
  claim result.game.is_staffed() and result.this_term.preferred is none and not result.has_ended()

  Room { code, game: Game.new(add_ons) }
}

// It has had a player, and has no seat left.
fn Room.has_ended(self) -> Bool { @seats.is_empty() and @game.next_connection > 0 }

// Whether it can be forgotten. One that has ended is kept until its last goodbye is collected.
pub fn Room.is_over(self) -> Bool { @seats.is_empty() and @farewells.is_empty() }

pub fn Room.is_connected(self, connection: ConnectionId) -> Bool { @peers.has(connection) }

// ## Coming and going

pub fn Room.join(edit self, arrival: Arrival, token: Str, now: MonotonicTime) -> ConnectionId
    fails Refusal {
  // A seat that someone holds is never given away, even while they're not connected.
  claim succeeds
    == (not old @has_ended() and not (old @seats).has(arrival.name) and (old @seats).size < 64)
  claim if old @has_ended() { fails :unknown }
  claim if succeeds {
    @seats.get(arrival.name)?.token == Token.new(token) and @peers.get(result)?.name == arrival.name
  } else {
    identical(self, old self)
  }

  // A newcomer isn't preferred, whoever had its name before.
  claim if succeeds { @this_term.preferred != arrival.name }

  if @has_ended() { fail Refusal.unknown }
  if @seats.has(arrival.name) { fail Refusal.name_taken }
  if @seats.size >= max_seats { fail Refusal.full }
  @seat(arrival, token, drops: 0, now: now)
}

pub spec fn Room.is_token_of(self, name: Name, token: Str) -> Bool {
  @seats.get(name) is some(held) and held.token.matches(token)
}

// The seat's old connection may still look alive, and is dismissed if so.
pub fn Room.resume(edit self, arrival: Arrival, token: Str, now: MonotonicTime) -> ConnectionId
    fails Refusal {
  claim succeeds == old @is_token_of(arrival.name, token)

  // A wrong guess gets the same answer whatever the token is, and whether or not there's a seat.
  claim if fails { fails :unknown and identical(self, old self) }

  // **A former host.** The seat's old connection leaves the game. The new one is only the host if
  // it has just been chosen for a new term, and then it has yet to restore the match.
  claim if succeeds and (old @seats).get(arrival.name)?.whereabouts is some(:connected(stale)) {
    not @game.add_ons.has(stale) and not @game.is_host(stale)
  }

  claim if succeeds and @game.host is some(host) and host.connection == result {
    @game.term == old @game.term + 1 and not host.is_ready
  }

  seat = @seats.get(arrival.name) else fail Refusal.unknown
  if not seat.token.matches(token) { fail Refusal.unknown }
  if seat.whereabouts is :connected(stale) { @remove(stale, :replaced, now) }
  @seat(arrival, token, drops: @seats.get(arrival.name)?.drops else 0, now: now)
}

fn Room.seat(
  edit self,
  arrival: Arrival,
  token: Str,
  drops: Size,
  now: MonotonicTime,
) -> ConnectionId {
  proved require @seats.get(arrival.name)?.whereabouts is not some(:connected(_))
  proved require not @has_ended()
  claim result == old @game.next_connection and @peers.get(result)?.name == arrival.name
  claim @game.is_staffed() and @honors_preference()
  claim @seats.get(arrival.name)?.token == Token.new(token)
  claim every name: Name {
    name == arrival.name or identical(@seats.get(name), (old @seats).get(name))
  }

  Arrival { name, add_ons, bell } = arrival
  @tell_everyone(:player(name, :here))
  connection = @game.connect(add_ons)
  @seats[name] = Seat { token: Token.new(token), whereabouts: :connected(connection), drops }

  successor_news = Bucket.full(successor_news_limit, now)
  var peer = Peer { name, connected_at: now, drops, outbox: Outbox.new(bell), successor_news }
  peer.tell(:welcome(@code, token, @game.journal.last_number(name)))
  peer.tell(:using(@game.in_play))
  for other, seat in @seats {
    peer.tell(:player(other, if seat.whereabouts is :away(_) { :away } else { :here }))
  }

  @peers[connection] = peer
  @settle(now)
  connection
}

// Takes a connection out of the match at once, and has its task close it.
pub fn Room.dismiss(edit self, connection: ConnectionId, reason: Dismissal, now: MonotonicTime) {
  claim @game.keeps_others(old @game, connection) and not @peers.has(connection)

  @remove(connection, reason, now)
  @settle(now)
}

// Called when a connection has closed, for whatever reason.
pub fn Room.hang_up(edit self, connection: ConnectionId, now: MonotonicTime) {
  @dismiss(connection, :silent, now)
  @farewells.swap_remove(connection)  // Nobody is left to read it.
}

// The seat is kept unless the player asked to leave. The caller has to settle the match afterward.
fn Room.remove(edit self, connection: ConnectionId, reason: Dismissal, now: MonotonicTime) {
  claim every other: ConnectionId {
    @peers.has(other) == ((old @peers).has(other) and other != connection)
  }

  claim @game.keeps_others(old @game, connection)
  claim @game.term == old @game.term and @game.next_connection == old @game.next_connection
  claim if old @game.is_host(connection) {
    @game.host is none
  } else {
    identical(@game.host, old @game.host)
  }

  // Only a player who asked to leave loses a seat.
  claim every name, _ in old @seats {
    @seats.has(name) == not (reason is :left and (old @peers).get(connection)?.name == name)
  }

  claim @this_term.preferred
    == if old @this_term.preferred is some(name) and @seats.has(name) { name } else { none }

  var peer = @peers.swap_remove(connection) else return
  @game.disconnect(connection)
  @farewells[connection] = peer.outbox.take_bytes() + Message.dismissed(reason).encode()
  peer.outbox.wake()

  if edit @seats.get(peer.name) is some(seat) {
    seat.whereabouts = :away(now)
    seat.drops += 1
  }

  if reason is :left { @free_seat(peer.name) } else { @tell_everyone(:player(peer.name, :away)) }
}

// Ends a seat that was given up or has lapsed, so that a newcomer may take its name.
fn Room.free_seat(edit self, name: Name) {
  proved require @seats.get(name)?.whereabouts is not some(:connected(_))

  @seats.swap_remove(name)
  if @this_term.preferred == name { @this_term.preferred = none }
  @tell_everyone(:player(name, :gone))
}

// ## Requests

// Any bytes show that a player is still there, even if they aren't yet a whole frame.
pub fn Room.hear(edit self, connection: ConnectionId) {
  if edit @peers.get(connection) is some(peer) { peer.silent_beats = 0 }
}

pub fn Room.handle(edit self, connection: ConnectionId, take request: Request, now: MonotonicTime) {
  // No request puts anyone but its sender out of the match, or changes another's add-ons.
  claim @game.keeps_others(old @game, connection)
  claim @keeps_sender(old self, connection, old request)
  claim @follows_handover_rules(old self, connection, old request)
  claim @follows_demand_rules(old self, connection, old request, now)
  claim @follows_preference_rules(old self, connection, old request)

  @hear(connection)
  command = request.command()
  @carry_out(connection, request, now) catch refusal {
    @tell(connection, :refused(command, refusal))
  }
}

// What a connection sends after it was dismissed is ignored.
fn Room.carry_out(edit self, connection: ConnectionId, take request: Request, now: MonotonicTime)
    fails Refusal {
  // Every request that's only for the host goes through the check in `act_as_host`.
  claim if old request is :as_host(term, _) and not old @game.is_acting_host(connection, term) {
    identical(self, old self)
  }

  // An input is recorded as it was sent, under its sender's name. No other request records one.
  claim if old request is :input(number, body) and (old @peers).get(connection) is some(sender) {
    @has_handled_input(old self, Input { player: sender.name, number, body }, succeeds)
  } else {
    @game.journal.history == old @game.journal.history
  }

  // A player who is still here after its `HAVE` is held to that list, and the others to theirs.
  claim @game.keeps_others(old @game, connection)
  claim if old request is :have(owned) and @peers.has(connection) {
    @game.add_ons.get(connection) == owned
  }

  claim @keeps_sender(old self, connection, old request)
  claim @follows_handover_rules(old self, connection, old request)
  claim @follows_demand_rules(old self, connection, old request, now)
  claim @follows_preference_rules(old self, connection, old request)

  edit peer = @peers.get(connection) else return
  match take request {
    :pong(id) if id == outbox.pacing_ping_id => {
      if peer.outbox.record_answer() { peer.link.excuse_ping(now) }
      @feed()
    }
    :pong(id) => peer.link.record_pong(id, now)
    :leave => @dismiss(connection, :left, now)
    :have(add_ons) => @set_add_ons(connection, add_ons, now)
    :ranks => {
      @check_quota()
      @tell(connection, :ranks(@possible_successors(now)))
    }
    :input(number, body) => @accept_input(connection, Input { player: peer.name, number, body })
    :ready(term) => @mark_ready(connection, term, now)
    :take_over(term) => @take_over(connection, term, now)
    :stuck(term) => @demand_save(term, now)
    :as_host(term, action) => @act_as_host(connection, term, action, now)
  }
}

// **No mistake is fatal.** Whatever a request gets wrong, its sender stays in the match, unless it
// asks to leave or is a host who gives up an add-on that the snapshot needs.
spec fn Room.keeps_sender(self, before: Room, sender: ConnectionId, request: Request) -> Bool {
  gives_up = match request {
    :leave => true
    :have(owned) =>
      before.game.is_host(sender) and not owned.has_all(before.game.journal.snapshot.needs)
    else => false
  }

  @peers.has(sender) == (before.peers.has(sender) and not gives_up)
}

// ## Output

fn Peer.tell(edit self, message: Message) {
  proved require not message.is_paced()

  @outbox.add(message.encode())
}

fn Room.tell(edit self, connection: ConnectionId, message: Message) {
  proved require not message.is_paced()

  if edit @peers.get(connection) is some(peer) { peer.tell(message) }
}

fn Room.tell_everyone(edit self, message: Message) {
  proved require not message.is_paced()

  frame = message.encode()
  for _, edit peer in @peers { peer.outbox.add(frame) }
}

pub fn Room.has_output(self, connection: ConnectionId) -> Bool {
  peer = @peers.get(connection) else return true
  not peer.outbox.is_empty()
}

pub fn Room.take_output(edit self, connection: ConnectionId) -> Output {
  edit peer = @peers.get(connection)
    else return Output { bytes: @farewells.swap_remove(connection) else [], is_last: true }

  Output { bytes: peer.outbox.take_bytes(), is_last: false }
}
