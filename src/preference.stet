// Lets a host say beforehand who should come next, whatever the ranking would otherwise say.
part of room

// **Only the host's choice.** No request but the ready host's `PREFER` makes or replaces a
// preference. A new term goes to the preferred player, unless an heir takes it.
spec fn Room.follows_preference_rules(
  self,
  before: Room,
  sender: ConnectionId,
  request: Request,
) -> Bool {
  if request is :as_host(term, :prefer(name)) and before.game.is_acting_host(sender, term) {
    @has_handled_prefer(before, sender, name)
  } else {
    @keeps_preference(before)
      and (request is :take_over(_)
        or @gives_new_term_to(before.this_term.preferred, before.game.term))
  }
}

// Of the host's actions, only a `PREFER` changes the preference, and a valid one is accepted.
spec fn Room.has_applied_to_preference(
  self,
  before: Room,
  sender: ConnectionId,
  term: Int,
  action: HostAction,
  is_accepted: Bool,
) -> Bool {
  if action is :prefer(name) and before.game.is_acting_host(sender, term) {
    is_accepted == before.may_prefer(sender, name) and @has_handled_prefer(before, sender, name)
  } else {
    @this_term.preferred == before.this_term.preferred
  }
}

// **The host stays,** and so does its heir, whether or not the name was one that it may prefer.
spec fn Room.has_handled_prefer(self, before: Room, host: ConnectionId, name: Text?) -> Bool {
  @this_term.preferred
      == (if before.may_prefer(host, name) { name } else { before.this_term.preferred })
    and @game.is_acting_host(host, before.game.term)
    and @game.heir == before.game.heir
}

spec fn Room.may_prefer(self, host: ConnectionId, name: Text?) -> Bool {
  if name is some(given) {
    @seats.get(given) is some(seat) and seat.whereabouts != :connected(host)
  }
}

// The preference is the one that there was, in the same term. It has only ended if its seat or its
// host's term has.
spec fn Room.keeps_preference(self, before: Room) -> Bool {
  if @this_term.preferred is not none {
    @this_term.preferred == before.this_term.preferred and @game.term == before.game.term
  } else {
    before.this_term.preferred is not some(name)
      or not @seats.has(name)
      or not @game.is_in_term(before.game.term)
  }
}

// The connection in that seat, if there is one and it has the snapshot's add-ons.
spec fn Room.able_connection(self, name: Name?) -> ConnectionId? {
  :connected(connection) = (try @seats.get(try name)).whereabouts else return none
  if @game.can_host(connection) { connection } else { none }
}

// The preferred player is the successor if it could be, and a match that waits has no preference.
spec fn Room.honors_preference(self) -> Bool {
  (@this_term.preferred is none or @game.host is not none)
    and if @able_connection(@this_term.preferred) is some(connection) {
      @game.successor == connection
    }
}

// If a term has begun since that one, this player is its host if it could be.
spec fn Room.gives_new_term_to(self, name: Name?, earlier_term: Int) -> Bool {
  if @game.term != earlier_term and @able_connection(name) is some(connection) {
    @game.is_host(connection)
  }
}

// Prefers a seat in place of any earlier one, even if its player is away, or with none prefers
// nobody.
fn Room.prefer(edit self, host: ConnectionId, name: Text?, now: MonotonicTime) fails Refusal {
  proved require @game.is_acting_host(host, @game.term)
  claim if old @may_prefer(host, name) {
    succeeds
  } else {
    fails :unknown and identical(self, old self)
  }

  claim @has_handled_prefer(old self, host, name)

  if name is some(given) and (not @seats.has(given) or @name_of(host) == given) {
    fail Refusal.unknown
  }

  @this_term.preferred = name
  @settle(now)
}
