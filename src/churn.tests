// Plays matches in which players come, go and change add-ons at random. They act only on the bytes
// that they're sent, and what they end up with is compared with a plain record of the match.
//
// The game's world is the list of inputs that it has applied, so an input that's lost, repeated or
// out of order shows at once.
import random
import tasks
import ./game { ConnectionId }
import ./names { Name }
import ./protocol
import ./room { Arrival, Room }

data Player {
  name: Name,
  has_seat: Bool = false,
  add_ons: List<Text> = [],
  online: Client? = none,
  is_about_to_save: Bool = false,
}

// What a player knows on its current connection.
data Client {
  connection: ConnectionId,
  pings: List<Text> = [],  // those that it has yet to answer
  snapshot: Text = "",
  snapshot_number: Int = -1,  // how many had been saved when that one began to arrive
  running_term: Int? = none,  // the term of the last HOST, unless that has since ended
  successor: Text = "-",
  heir: Text = "-",
  is_hosting: Bool = false,
  term: Int = 0,  // the term that it was told to restore
  replay_left: Int = 0,
  world: List<Text> = [],
}

data Trial {
  rng: random.Rng,
  room: Room = Room.new("code", Set()),
  now: MonotonicTime = MonotonicTime.distant_past(),
  players: List<Player> = [Player { name: "a" }, Player { name: "b" }, Player { name: "c" }],
  add_ons: List<Text> = ["trains", "boats"],  // all that there are
  replaces_hosts: Bool = false,               // whether they use HANDOVER, TAKE and STUCK
  prefers_players: Bool = false,              // whether they use PREFER

  // The plain record. An input is written as `name:number`.
  accepted: List<Text> = [],
  saved: Text = "",
  saved_count: Int = 0,
  needs: List<Text> = [],
  term: Int = 0,
  chosen: (Text, ConnectionId)? = none,
  replay_from: Int = 0,
  replay_to: Int = 0,
  replays_checked: Int = 0,
  saves: Int = 0,
  in_play: List<Text> = [],
  ready_term: Int = 0,  // the latest in which a host was ready
  heir: (Text, ConnectionId)? = none,
  save_by: MonotonicTime? = none,
  handovers: Int = 0,
  frozen_hosts: Int = 0,
  stalled_hosts: Int = 0,  // the frozen ones, and those who didn't restore in time
  preferred: Text? = none,
  preferred_hosts: Int = 0,

  // What the record says of this step: whose TAKE counts, and whether a beat found the host late.
  taker: (Text, ConnectionId)? = none,
  was_overdue: Bool = false,
}

fn Trial.some_add_ons(edit self, from: [Text]) -> List<Text> { from.filter(_ => @rng.below(3) > 0) }

// Now and then a body is large enough to be paced.
fn Trial.padding(edit self, size: Size) -> Text {
  " ".repeat(if @rng.below(8) == 0 { size } else { 0 })
}

fn Trial.send(edit self, connection: ConnectionId, frame: Str) {
  :whole(request, _) = protocol.parse_frame(frame) else panic("a bad frame")
  @room.handle(connection, request, @now)
}

fn Trial.is_chosen(self, player: Player) -> Bool {
  player.online is some(client) and @chosen == (player.name, client.connection)
}

fn Trial.has_restored(self, player: Player, client: Client) -> Bool {
  @is_chosen(player) and client.term == @term and client.replay_left == 0
}

// ## What the players do

fn Trial.connect(edit self, edit player: Player) {
  player.add_ons = @some_add_ons(copy @add_ons)
  owned = Set.of(player.add_ons.filter_map(word => names.AddOn.of(word)))
  arrival = Arrival { name: player.name, add_ons: owned, bell: tasks.Notify.new() }
  connection = if player.has_seat {
    @room.resume(arrival, "secret-{player.name}", @now)
  } else {
    @room.join(arrival, "secret-{player.name}", @now)
  }

  player.has_seat = true
  player.online = Client { connection }
}

fn Trial.act(edit self, edit player: Player) {
  client = copy player.online else return @connect(edit player)
  connection = client.connection
  match @rng.below(24) {
    0 => @connect(edit player)
    1 => {
      @room.hang_up(connection, @now)
      player.online = none
    }
    2 => {
      @send(connection, "LEAVE\n")
      player.has_seat = false
      if @preferred == player.name { @preferred = none }
    }
    3 => {
      player.add_ons = @some_add_ons(copy @add_ons)
      @send(connection, "HAVE {player.add_ons.join(" ")}\n")
    }
    4 => @beat(1s)
    5..=7 => {
      for id in client.pings { @send(connection, "PONG {id}\n") }
      player.online = Client { ..client, pings: [] }
    }
    8..=11 => if client.replay_left == 0 { @send(connection, "READY {client.term}\n") }
    12 => @send(connection, "SEND {@term - @rng.below(2)} * 1\n{player.name}\n")
    13..=14 => {
      if @has_restored(player, client) { @send(connection, "READY {@term}\n") }
      player.is_about_to_save = true
    }
    else => @play(player.name, connection)
  }
}

// Sends the next input, or one in four times the last one again.
fn Trial.play(edit self, name: Str, connection: ConnectionId) {
  is_new = @rng.below(4) > 0
  number = @accepted.count(input => input.starts_with(name)) + if is_new { 1 } else { 0 }
  body = "{name}:{number}{@padding(40_000)}"
  if is_new { @accepted.push("{name}:{number}") }
  @send(connection, "INPUT {number} {body.size}\n{body}\n")
}

// Everyone tries this with the current term, but it may only count for a host that's ready.
fn Trial.save(edit self, player: Player, client: Client) {
  needs = @some_add_ons(player.add_ons)
  world = client.world.join(" ") + @padding(300_000)
  if @has_restored(player, client) {
    @saved = world
    @saved_count = client.world.size
    @needs = needs
    @saves += 1
    @save_by = none
  }

  @send(client.connection, "SNAPSHOT {@term} {client.world.size} {world.size} {needs.join(" ")}\n")
  for part in world.bytes.chunks(50_000) {
    @send(client.connection, "PART {@term} {part.size}\n{part.utf8_lossy()}\n")
  }
}

fn Trial.can_inherit(self, player: Player) -> Bool {
  @is_equipped(player.add_ons) and @in_play.all(add_on => player.add_ons.has(add_on))
}

// Whoever may make one of these requests usually does, but anyone may try, and with an old term.
fn Trial.try_to_replace_host(edit self, players: [Player]) {
  kind = @rng.below(9)
  anyone = players[@rng.below(players.size)]
  entitled = copy if @rng.below(4) == 0 { none } else if kind <= 1 { @heir?.0 } else { @chosen?.0 }
  player = players.first_where(one => one.name == entitled) else anyone
  client = player.online else return
  term = if @rng.below(6) > 0 { @term } else { @term - 1 }
  is_current = term == @term == @ready_term and players.any(one => @is_chosen(one))
  is_host = is_current and @is_chosen(player)

  // Otherwise most of these would find a host who isn't ready.
  if @has_restored(player, client) and @ready_term != @term and @rng.below(2) == 0 {
    return @send(client.connection, "READY {@term}\n")
  }

  match kind {
    0..=1 => {
      has_snapshot = client.snapshot_number == @saves and client.snapshot == @saved
      if is_current and @heir == (player.name, client.connection) and has_snapshot {
        @taker = @heir
        @handovers += 1
      }

      @send(client.connection, "TAKE {term}\n")
    }
    2..=3 => {
      if is_host
          and anyone.name != player.name
          and @can_inherit(anyone)
          and anyone.online is some(heir) {
        @heir = (anyone.name, heir.connection)
      }

      @send(client.connection, "HANDOVER {term} {anyone.name}\n")
    }
    4 => {
      if is_host { @heir = none }
      @send(client.connection, "HANDOVER {term} -\n")
    }
    5 => @send(client.connection, "USING {term} {@some_add_ons(player.add_ons).join(" ")}\n")
    6 => {
      if is_current and @save_by is none { @save_by = @now + 30s }
      @send((anyone.online else client).connection, "STUCK {term}\n")
    }
    7 => {
      if is_host and @save_by is not none { @save_by = @now + 30s }
      @send(client.connection, "PART {term} 0\n\n")
    }
    else => @beat(15s)
  }
}

// The host usually sends this, but anyone may try, with an old term, and for any name or none.
fn Trial.try_to_prefer(edit self, players: [Player]) {
  anyone = players[@rng.below(players.size)]
  sender = if @rng.below(4) == 0 {
    anyone
  } else {
    players.first_where(one => @is_chosen(one)) else anyone
  }

  client = sender.online else return
  term = if @rng.below(6) > 0 { @term } else { @term - 1 }
  named = players.get(@rng.below(players.size + 1))
  if term == @term == @ready_term and @is_chosen(sender) {
    match named {
      none => @preferred = none
      some(player) => if player.has_seat and player.name != sender.name { @preferred = player.name }
    }
  }

  @send(client.connection, "PREFER {term} {named?.name else "-"}\n")
}

fn Trial.beat(edit self, after: Duration) {
  @now += after
  @room.beat(3, @now)
  @was_overdue = @save_by is some(deadline) and @now >= deadline
}

// ## What they're told

fn Trial.read(edit self, edit player: Player) {
  output = @room.take_output((player.online else return).connection)
  text = output.bytes.utf8_lossy()
  expect text.count("secret-") == text.count("WELCOME code secret-{player.name} ")

  var lines = text.split('\n')
  while lines.next() is some(line) {
    words = line.words().list()
    has_body = words is ["INPUT" | "PART" | "STATE", ..]
    @hear(edit player, words, if has_body { lines.next() else panic("no body") } else { "" })
  }

  if output.is_last { player.online = none }
}

fn number(word: Str) -> Int { word.to_int() else panic("not a number") }

fn Trial.hear(edit self, edit player: Player, words: [Str], body: Str) {
  edit client = player.online else panic("it's being read")
  if words is ["MOVING" | "WAITING", ..] {
    (client.running_term, client.heir, client.is_hosting) = (none, "-", false)
  }

  match words {
    ["PING", id] => client.pings.push(id)
    ["WELCOME", _, _, last] | ["ACK", last] =>
      expect number(last) == @accepted.count(input => input.starts_with(player.name))
    ["WAITING", ..] => expect words[1..].join(" ") == @needs.join(" ")
    ["USING", ..] => @in_play = words[1..].map(word => "{word}")
    ["HOST", term, _] => (@ready_term, client.running_term) = (number(term), number(term))
    ["HANDING", term, name] => {
      expect number(term) == client.running_term and name != client.heir
      client.heir = name
    }
    ["SNAPSHOT", through, size, ..] => {
      expect number(through) == @saved_count and number(size) == @saved.size
      expect words[3..].join(" ") == @needs.join(" ") and @is_equipped(player.add_ons)
      (client.snapshot, client.snapshot_number) = ("", @saves)
    }
    ["PART", _] => client.snapshot.add(body)
    ["MOVING", term, name] if name == player.name => {
      expect number(term) == @term + 1
      @term += 1
      @chosen = (player.name, client.connection)
      @replay_from = @saved_count
      @replay_to = @accepted.size
    }
    ["RESTORE", term, count] => {
      expect client.snapshot == @saved and number(count) == @replay_to - @replay_from
      client.term = number(term)
      client.is_hosting = true
      client.replay_left = number(count)
      client.world = client.snapshot.words().map(word => "{word}")
    }
    ["INPUT", position, name, own_number, _] => {
      expect client.is_hosting
      client.world.push(body.trim())
      if client.replay_left > 0 { client.replay_left -= 1 }
      expect client.world == @accepted.first_items(number(position))
      expect body.trim() == "{name}:{own_number}"
    }
    ["REPLAYED", _, positions, own] => {
      replay = @accepted[@replay_from..@replay_to]
      numbers = replay.filter_map(input => input.strip_prefix("{player.name}:"))
      expect positions == if replay.is_empty() { "-" } else { "{@replay_from + 1}-{@replay_to}" }
      expect own == if numbers.last() is some(last) { "{numbers[0]}-{last}" } else { "-" }
      if not numbers.is_empty() { @replays_checked += 1 }
    }
    ["BYE", "stalled"] => {
      @stalled_hosts += 1
      if client.is_hosting and client.term == @ready_term {
        expect @was_overdue
        @frozen_hosts += 1
      }
    }
    ["STATE", term, _] => expect number(term) == @term and @chosen?.0 == body
    ["SUCCESSOR", name] => {
      if name == player.name { expect @is_equipped(player.add_ons) }
      client.successor = name
    }
    else => {}
  }
}

fn Trial.is_equipped(self, add_ons: [Text]) -> Bool { @needs.all(needed => add_ons.has(needed)) }

// `host` and `stalled_hosts` are as they were when this step began.
fn Trial.check_replacement(
  edit self,
  players: [Player],
  host: (Text, ConnectionId)?,
  stalled_hosts: Int,
) {
  is_still_here =
    players.any(one => one.online is some(client) and host == (one.name, client.connection))
  if @taker is not none {
    expect @chosen == @taker and is_still_here
  } else if is_still_here {
    expect @chosen == host
  }

  // A host who is out of time stays exactly if nobody else could take over.
  able = players.count(player => player.online is not none and @is_equipped(player.add_ons))
  if @was_overdue and is_still_here { expect able == 1 }
  if @stalled_hosts > stalled_hosts { expect able > 0 }

  if @chosen != host or not is_still_here { (@heir, @save_by) = (none, none) }
  if not players.any(
    one => one.online is some(client)
      and @heir == (one.name, client.connection)
      and @can_inherit(one)
  ) {
    @heir = none
  }

  for player in players {
    if player.online is some(client) { expect client.heir == (@heir?.0 else "-") }
  }

  (@taker, @was_overdue) = (none, false)
}

fn Trial.count_missing(self, player: Player) -> Int {
  @in_play.count(add_on => not player.add_ons.has(add_on))
}

// `term` is as it was when this step began.
fn Trial.check_preference(edit self, players: [Player], term: Int) {
  able = players.filter(player => player.online is not none and @is_equipped(player.add_ons))
  if @term != term and @taker is none and able.any(player => @preferred == player.name) {
    expect @chosen?.0 == @preferred
    @preferred_hosts += 1
  }

  if @term != term or able.is_empty() { @preferred = none }

  // Unless it's preferred, the successor lacks no more of the add-ons in play than its rivals do.
  rivals = able.filter(player => not @is_chosen(player))
  for player in players {
    client = player.online else continue
    if rivals.any(rival => @preferred == rival.name) {
      expect client.successor == @preferred
    } else {
      expect rivals
          .first_where(rival => rival.name == client.successor)
          .map(one => @count_missing(one))
        == rivals.map(rival => @count_missing(rival)).min()
    }
  }
}

fn Trial.step(edit self) {
  var players = replace(edit @players, [])
  (former, term, stalled_hosts) = copy (@chosen, @term, @stalled_hosts)
  actor = @rng.below(players.size)
  if @prefers_players and @rng.below(4) == 0 {
    @try_to_prefer(players)
  } else if @replaces_hosts and @rng.below(4) > 0 {
    @try_to_replace_host(players)
  } else {
    @act(edit players[actor])
  }

  for edit player in players { @read(edit player) }

  // `READY` can change the successor, so that's read before a snapshot changes the record.
  if replace(edit players[actor].is_about_to_save, false)
      and players[actor].online is some(client) {
    @save(players[actor], client)
    for edit player in players { @read(edit player) }
  }

  // There's a host whenever someone could be one, and it has the snapshot's add-ons.
  able = players.filter(player => player.online is not none and @is_equipped(player.add_ons))
  expect players.count(player => @is_chosen(player)) == min(able.size, 1)
  expect able.is_empty() or able.any(player => @is_chosen(player))

  // Unless pacing is holding some back, the host has applied every input.
  if players.first_where(player => @is_chosen(player))?.online is some(host) {
    expect host.pings.has("0") or host.world == @accepted
  }

  @check_preference(players, term)
  @check_replacement(players, former, stalled_hosts)
  @players = players
  if @term > 0 and not @players.any(player => player.has_seat) { @start_another_match() }
}

// Everyone has left, so nobody gets in again. The players go on in a new match.
fn Trial.start_another_match(edit self) {
  arrival = Arrival { name: "a", add_ons: Set(), bell: tasks.Notify.new() }
  expect @room.join(arrival, "secret-a", @now) fails :unknown

  self = Trial {
    rng: @rng,
    players: @players,
    add_ons: @add_ons,
    replaces_hosts: @replaces_hosts,
    prefers_players: @prefers_players,
    replays_checked: @replays_checked,
    handovers: @handovers,
    frozen_hosts: @frozen_hosts,
    preferred_hosts: @preferred_hosts,
  }
}

test "every host ends up with every input, once and in order" {
  var trial = Trial { rng: random.new(each(0..40)) }
  for _ in 0..600 { trial.step() }

  expect trial.term >= 5 and trial.replays_checked >= 3 and trial.saved_count > 0
}

fn play_larger_match(seed: u64, replaces_hosts: Bool = false, prefers_players: Bool = false) {
  var trial = Trial {
    replaces_hosts,
    prefers_players,
    rng: random.new(seed),
    players: ["a", "b", "c", "d", "e"].map(name => Player { name }),
    add_ons: ["trains", "boats", "planes", "cars", "trains@2"],
  }

  for _ in 0..300 { trial.step() }
}

// Its seed is generated, so `stet test --for` plays new matches.
test "the same rules hold with more players and more add-ons" (seed: u64) {
  play_larger_match(seed)
}

test "they hold when a READY changes the successor just before a snapshot" {
  play_larger_match(each(15, 16152433555416597620))
}

test "they hold while hosts hand over and freeze, and each does so only as the record says" {
  var trial = Trial { rng: random.new(each(0..20)), replaces_hosts: true }
  for _ in 0..2000 { trial.step() }

  expect trial.handovers >= 3 and trial.frozen_hosts >= 1
}

test "hosts hand over and freeze by the same rules in a larger match" (seed: u64) {
  play_larger_match(seed, replaces_hosts: true)
}

test "they hold while hosts prefer players, who come next just when the record says" {
  var trial = Trial {
    rng: random.new(each(0..10)),
    replaces_hosts: each(false, true),
    prefers_players: true,
  }

  for _ in 0..2000 { trial.step() }

  expect trial.preferred_hosts >= 1
}

test "hosts prefer players by the same rules in a larger match" (seed: u64, replaces_hosts: Bool) {
  play_larger_match(seed, replaces_hosts, prefers_players: true)
}
