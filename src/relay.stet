// All the matches, which every connection shares.
//
// They're edited in place, and not on a draft, since a match changes with every input. A panic
// here would end the process, so main.stet has the guards proved.
import tasks
import server/config
import ./game { ConnectionId }
import ./messages { Dismissal }
import ./names
import ./protocol { Greeting, Request }
import ./quota { Quota }
import ./refusal { Refusal }
import ./room { Arrival, Output, Room }

const max_matches = 10_000
const max_matches_per_source = 100

pub shared port Relay = Matches {
  enter,
  hear,
  handle,
  dismiss,
  is_dismissed,
  has_output,
  take_output,
  count_as_sent,
  hang_up,
  codes,
  beat,
}

// `source` stands for the address that created the match, whose quota has `counted` bytes for it.
data Match { source: u64, room: Room, counted: Size = 0 }

pub type Matches { quota: Quota, by_code: Map<Text, Match> = Map() }

// A connection's place in a match. However its task ends, even in a panic, the match is told.
pub unique type Session { code: Text, connection: ConnectionId }
  cleanup Relay.hang_up(code, connection)

// Bytes for a connection to write, and whether it ends after them. They count toward the quota
// until this is dropped, since a slow player can take a long time over them.
pub unique type Delivery {
  pub readonly bytes: List<u8>,
  pub readonly is_last: Bool,
  source: u64,
  size: Size,
} cleanup Relay.count_as_sent(source, size)

// Every match but this one is as it was.
spec fn Matches.keeps_others(self, before: Matches, code: Str) -> Bool {
  every other: Text {
    other == code or identical(@by_code.get(other), before.by_code.get(other))
  }
}

pub fn new(quota_bytes: Int) -> Matches { Matches { quota: Quota.new(quota_bytes) } }

// Call this after each change to a match, so that no burst of requests can outrun the quota.
fn Match.recount(edit self, edit quota: Quota) {
  @room.set_over_quota(quota.is_exceeded_by(@source))
  @room.drop_slow_players(Clock.monotonic())
  size = if @room.is_over() { 0 } else { Size(min(@room.size(), Size.max_items())) }
  quota.add(@source, size - @counted)
  @counted = size
}

// Seats a new connection. `bell` is rung whenever it has output.
pub fn Matches.enter(edit self, take greeting: Greeting, source: u64, bell: tasks.Notify) -> Session
    fails Refusal {
  // **Only with its code.** Whoever doesn't start a match gets into the one whose code they gave.
  claim if succeeds and old greeting.entry is :join(given) | :resume(given, _) {
    (old @by_code).has(given) and result.code == given
  }

  claim if succeeds { @keeps_others(old self, result.code) }

  // The session is that of a new connection, with the name and the add-ons that were given.
  claim before Room.join(_, arrival, _, _) { stands_for(arrival, old greeting) }
  claim before Room.resume(_, arrival, _, _) { stands_for(arrival, old greeting) }
  claim if succeeds {
    Room.join returned result.connection or Room.resume returned result.connection
  }

  // **Only with its token.** The refusal doesn't say which of the code, name and token was wrong.
  claim if old greeting.entry is :resume(given, token) {
    if (old @by_code).get(given) is some(held) and held.room.is_token_of(old greeting.name, token) {
      succeeds
    } else {
      fails :unknown
    }
  }

  Greeting { entry, name, add_ons } = take greeting
  if entry is not :resume(_, _) and not config.has_memory_for_growth() { fail Refusal.full }
  code = match entry {
    :create => @create(source, add_ons)
    :join(given) | :resume(given, _) => given
  }

  edit found = @by_code.get(code) else fail Refusal.unknown
  arrival = Arrival { name, add_ons, bell }
  connection = match entry {
    :create | :join(_) => found.room.join(arrival, names.new_secret(), Clock.monotonic())
    :resume(_, token) => found.room.resume(arrival, token, Clock.monotonic())
  }

  found.recount(edit @quota)
  Session { code, connection }
}

spec fn stands_for(arrival: Arrival, greeting: Greeting) -> Bool {
  arrival.name == greeting.name and identical(arrival.add_ons, greeting.add_ons)
}

// Starts a match, and returns the code that lets players in.
fn Matches.create(edit self, source: u64, add_ons: Set<names.AddOn>) -> Text fails Refusal {
  from_source = @by_code.count((_, other) => other.source == source)
  if @by_code.size >= max_matches or from_source >= max_matches_per_source { fail Refusal.full }

  code = names.new_secret()
  @by_code[code] = Match { source, room: Room.new(code, add_ons) }
  code
}

pub fn Matches.hear(edit self, session: Session) {
  claim @keeps_others(old self, session.code)

  edit found = @by_code.get(session.code) else return
  found.room.hear(session.connection)
}

pub fn Matches.handle(edit self, session: Session, take request: Request) {
  claim @keeps_others(old self, session.code)

  // The match gets the request as it was sent, and as coming from its sender's own connection.
  claim (Room.handle called) == (old @by_code).has(session.code)
  claim before Room.handle(_, sender, given, _) {
    sender == session.connection and identical(given, old request)
  }

  edit found = @by_code.get(session.code) else return
  found.room.set_over_quota(@quota.is_exceeded_by(found.source))
  found.room.handle(session.connection, request, Clock.monotonic())
  found.recount(edit @quota)
}

pub fn Matches.dismiss(edit self, session: Session, reason: Dismissal) {
  claim @keeps_others(old self, session.code)

  edit found = @by_code.get(session.code) else return
  found.room.dismiss(session.connection, reason, Clock.monotonic())
  found.recount(edit @quota)
}

pub fn Matches.is_dismissed(self, session: Session) -> Bool {
  found = @by_code.get(session.code) else return true
  not found.room.is_connected(session.connection)
}

pub fn Matches.has_output(self, session: Session) -> Bool {
  found = @by_code.get(session.code) else return true
  found.room.has_output(session.connection)
}

pub fn Matches.take_output(edit self, session: Session) -> Delivery {
  claim @keeps_others(old self, session.code)

  edit found = @by_code.get(session.code)
    else return Delivery { bytes: [], is_last: true, source: 0, size: 0 }
  Output { bytes, is_last } = found.room.take_output(session.connection)
  size = bytes.size
  @quota.add(found.source, size)
  found.recount(edit @quota)
  Delivery { bytes, is_last, source: found.source, size }
}

pub fn Matches.count_as_sent(edit self, source: u64, size: Size) { @quota.add(source, -size) }

pub fn Matches.hang_up(edit self, code: Str, connection: ConnectionId) {
  claim @keeps_others(old self, code)

  edit found = @by_code.get(code) else return
  found.room.hang_up(connection, Clock.monotonic())
  found.recount(edit @quota)
  if found.room.is_over() { @by_code.swap_remove(code) }
}

pub fn Matches.codes(self) -> List<Text> { @by_code.keys() }

pub fn Matches.beat(edit self, code: Str, max_silent_beats: Int) {
  edit found = @by_code.get(code) else return
  found.room.beat(max_silent_beats, Clock.monotonic())
  found.recount(edit @quota)
  if found.room.is_over() { @by_code.swap_remove(code) }
}

// Gives every match a beat each second, until it's canceled.
pub fn run_heartbeat(silence_seconds: Int) {
  while tasks.sleep(1s) is :woke {
    for code in Relay.codes() {
      Relay.beat(code, silence_seconds)
      if not tasks.yield_now() { return }
    }
  }
}
