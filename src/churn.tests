// Plays matches in which players come, go and change add-ons at random. They act only on the bytes
// that they're sent, and what they end up with is compared with a plain record of the match.
//
// The game's world is the list of inputs that it has applied, so an input that's lost, repeated or
// out of order shows at once.
import random
import tasks
import ./game { ConnectionId }
import ./names { Name }
import ./protocol
import ./room { Arrival, Room }

data Player {
  name: Name,
  has_seat: Bool = false,
  add_ons: List<Text> = [],
  online: Client? = none,
  is_about_to_save: Bool = false,
}

// What a player knows on its current connection.
data Client {
  connection: ConnectionId,
  pings: List<Text> = [],  // those that it has yet to answer
  snapshot: Text = "",
  snapshot_number: Int = -1,  // how many had been saved when that one began to arrive
  running_term: Int? = none,  // the term of the last HOST, unless that has since ended
  successor: Text = "-",
  heir: Text = "-",
  is_hosting: Bool = false,
  term: Int = 0,  // the term that it was told to restore
  replay_left: Int = 0,
  world: List<Text> = [],
}

// The plain record of one match. An input is written as `name:number`.
data Record {
  accepted: List<Text> = [],
  in_play: List<Text> = [],

  // The latest snapshot, how many inputs it has, and what it needs.
  saved: Text = "",
  saved_count: Int = 0,
  needs: List<Text> = [],
  saves: Int = 0,

  // The latest term.
  term: Int = 0,
  ready_term: Int = 0,  // the latest in which a host was ready
  chosen: (Text, ConnectionId)? = none,
  replay_from: Int = 0,
  replay_to: Int = 0,
  heir: (Text, ConnectionId)? = none,
  save_by: MonotonicTime? = none,
  preferred: Text? = none,
}

fn Record.is_chosen(self, player: Player) -> Bool {
  player.online is some(client) and @chosen == (player.name, client.connection)
}

fn Record.has_restored(self, player: Player, client: Client) -> Bool {
  @is_chosen(player) and client.term == @term and client.replay_left == 0
}

fn Record.is_equipped(self, add_ons: [Text]) -> Bool { @needs.all(needed => add_ons.has(needed)) }

fn Record.count_missing(self, player: Player) -> Int {
  @in_play.count(add_on => not player.add_ons.has(add_on))
}

fn Record.can_inherit(self, player: Player) -> Bool {
  @is_equipped(player.add_ons) and @count_missing(player) == 0
}

// What has happened in one step.
data Step {
  taker: (Text, ConnectionId)? = none,  // whose TAKE counts, by the record
  was_overdue: Bool = false,            // whether a beat found the host late to save, by the record
  has_stalled_host: Bool = false,       // whether anyone was sent BYE stalled
}

// What's fixed for a whole run.
data Setup {
  add_ons: List<Text> = ["trains", "boats"],  // all that there are
  replaces_hosts: Bool = false,               // whether players make hosting moves
  prefers_players: Bool = false,              // whether they use PREFER
}

// How often a run has reached the rarer cases, so that a test can tell that it tried them.
data Counts {
  replays_checked: Int = 0,
  handovers: Int = 0,
  frozen_hosts: Int = 0,
  preferred_hosts: Int = 0,
}

// A run, in which the same players play one match after another.
data Trial {
  rng: random.Rng,
  setup: Setup = Setup {},
  players: List<Player> = [Player { name: "a" }, Player { name: "b" }, Player { name: "c" }],
  counts: Counts = Counts {},
  now: MonotonicTime = MonotonicTime.distant_past(),
  room: Room = Room.new("code", Set()),
  record: Record = Record {},
  this_step: Step = Step {},
}

fn Trial.some_add_ons(edit self, from: [Text]) -> List<Text> { from.filter(_ => @rng.below(3) > 0) }

// Usually the current term, and otherwise the one before.
fn Trial.some_term(edit self) -> Int {
  if @rng.below(6) > 0 { @record.term } else { @record.term - 1 }
}

// Now and then a body is large enough to be paced.
fn Trial.padding(edit self, size: Size) -> Text {
  " ".repeat(if @rng.below(8) == 0 { size } else { 0 })
}

fn Trial.send(edit self, connection: ConnectionId, frame: Str) {
  :whole(request, _) = protocol.parse_frame(frame) else panic("a bad frame")
  @room.handle(connection, request, @now)
}

// ## What the players do

fn Trial.connect(edit self, edit player: Player) {
  player.add_ons = @some_add_ons(copy @setup.add_ons)
  owned = Set.of(player.add_ons.filter_map(word => names.AddOn.of(word)))
  arrival = Arrival { name: player.name, add_ons: owned, bell: tasks.Notify.new() }
  connection = if player.has_seat {
    @room.resume(arrival, "secret-{player.name}", @now)
  } else {
    @room.join(arrival, "secret-{player.name}", @now)
  }

  player.has_seat = true
  player.online = Client { connection }
}

// What players do in every run. A move is drawn in proportion to its weight. Changing either table
// changes the match that each seed plays, including the seeds that were kept for finding a bug.
table Move       | weight: Size {
  reconnect      | 1
  hang_up        | 1
  leave          | 1
  change_add_ons | 1
  wait_a_second  | 1
  answer_pings   | 3
  get_ready      | 4
  send_state     | 1
  save           | 2
  play           | 9
}

// What leads to a handover or a frozen host, or gets in the way of one.
table HostingMove | weight: Size {
  take_over       | 2
  name_heir       | 2
  call_off        | 1
  change_in_play  | 1
  report_stuck    | 1
  buy_time        | 1
  wait_long       | 1
}

const moves: List<Move> = Move.all.flat_map(move => List.filled(move.weight, move))

const hosting_moves: List<HostingMove> =
  HostingMove.all.flat_map(move => List.filled(move.weight, move))

fn Trial.make_move(edit self, edit player: Player) {
  client = copy player.online else return @connect(edit player)
  connection = client.connection
  match moves[@rng.below(moves.size)] {
    :reconnect => @connect(edit player)
    :hang_up => {
      @room.hang_up(connection, @now)
      player.online = none
    }
    :leave => {
      @send(connection, "LEAVE\n")
      player.has_seat = false
      if @record.preferred == player.name { @record.preferred = none }
    }
    :change_add_ons => {
      player.add_ons = @some_add_ons(copy @setup.add_ons)
      @send(connection, "HAVE {player.add_ons.join(" ")}\n")
    }
    :wait_a_second => @beat(1s)
    :answer_pings => {
      for id in client.pings { @send(connection, "PONG {id}\n") }
      player.online = Client { ..client, pings: [] }
    }
    :get_ready => if client.replay_left == 0 { @send(connection, "READY {client.term}\n") }
    :send_state => @send(connection, "SEND {@record.term - @rng.below(2)} * 1\n{player.name}\n")
    :save => {
      if @record.has_restored(player, client) { @send(connection, "READY {@record.term}\n") }
      player.is_about_to_save = true
    }
    :play => @play(player.name, connection)
  }
}

// Sends the next input, or one in four times the last one again.
fn Trial.play(edit self, name: Str, connection: ConnectionId) {
  is_new = @rng.below(4) > 0
  number = @record.accepted.count(input => input.starts_with(name)) + if is_new { 1 } else { 0 }
  body = "{name}:{number}{@padding(40_000)}"
  if is_new { @record.accepted.push("{name}:{number}") }
  @send(connection, "INPUT {number} {body.size}\n{body}\n")
}

// Everyone tries this with the current term, but it may only count for a host that's ready.
fn Trial.save(edit self, player: Player, client: Client) {
  needs = @some_add_ons(player.add_ons)
  world = client.world.join(" ") + @padding(300_000)
  if @record.has_restored(player, client) {
    @record.saved = world
    @record.saved_count = client.world.size
    @record.needs = needs
    @record.saves += 1
    @record.save_by = none
  }

  @send(
    client.connection,
    "SNAPSHOT {@record.term} {client.world.size} {world.size} {needs.join(" ")}\n",
  )
  for part in world.bytes.chunks(50_000) {
    @send(client.connection, "PART {@record.term} {part.size}\n{part.utf8_lossy()}\n")
  }
}

// Whoever may make the move usually does, but anyone may try, and with an old term.
fn Trial.make_hosting_move(edit self, players: [Player]) {
  move = hosting_moves[@rng.below(hosting_moves.size)]
  anyone = players[@rng.below(players.size)]
  entitled = copy if move is :take_over { @record.heir?.0 } else { @record.chosen?.0 }
  player = if @rng.below(4) == 0 {
    anyone
  } else {
    players.first_where(one => one.name == entitled) else anyone
  }

  client = player.online else return
  term = @some_term()
  is_current =
    term == @record.term == @record.ready_term and players.any(one => @record.is_chosen(one))
  is_host = is_current and @record.is_chosen(player)

  // Otherwise most of these would find a host who isn't ready.
  if @record.has_restored(player, client)
      and @record.ready_term != @record.term
      and @rng.below(2) == 0 {
    return @send(client.connection, "READY {@record.term}\n")
  }

  match move {
    :take_over => {
      has_snapshot = client.snapshot_number == @record.saves and client.snapshot == @record.saved
      if is_current and @record.heir == (player.name, client.connection) and has_snapshot {
        @this_step.taker = @record.heir
        @counts.handovers += 1
      }

      @send(client.connection, "TAKE {term}\n")
    }
    :name_heir => {
      if is_host
          and anyone.name != player.name
          and @record.can_inherit(anyone)
          and anyone.online is some(heir) {
        @record.heir = (anyone.name, heir.connection)
      }

      @send(client.connection, "HANDOVER {term} {anyone.name}\n")
    }
    :call_off => {
      if is_host { @record.heir = none }
      @send(client.connection, "HANDOVER {term} -\n")
    }
    :change_in_play =>
      @send(client.connection, "USING {term} {@some_add_ons(player.add_ons).join(" ")}\n")
    :report_stuck => {
      if is_current and @record.save_by is none { @record.save_by = @now + 30s }
      @send((anyone.online else client).connection, "STUCK {term}\n")
    }
    :buy_time => {
      if is_host and @record.save_by is not none { @record.save_by = @now + 30s }
      @send(client.connection, "PART {term} 0\n\n")
    }
    :wait_long => @beat(15s)
  }
}

// The host usually sends this, but anyone may try, with an old term, and for any name or none.
fn Trial.try_to_prefer(edit self, players: [Player]) {
  anyone = players[@rng.below(players.size)]
  sender = if @rng.below(4) == 0 {
    anyone
  } else {
    players.first_where(one => @record.is_chosen(one)) else anyone
  }

  client = sender.online else return
  term = @some_term()
  named = players.get(@rng.below(players.size + 1))
  if term == @record.term == @record.ready_term and @record.is_chosen(sender) {
    match named {
      none => @record.preferred = none
      some(player) => if player.has_seat and player.name != sender.name {
        @record.preferred = player.name
      }
    }
  }

  @send(client.connection, "PREFER {term} {named?.name else "-"}\n")
}

fn Trial.beat(edit self, after: Duration) {
  @now += after
  @room.beat(3, @now)
  @this_step.was_overdue = @record.save_by is some(deadline) and @now >= deadline
}

// ## What they're told

fn Trial.read(edit self, edit player: Player) {
  output = @room.take_output((player.online else return).connection)
  text = output.bytes.utf8_lossy()
  expect text.count("secret-") == text.count("WELCOME code secret-{player.name} ")

  var lines = text.split('\n')
  while lines.next() is some(line) {
    words = line.words().list()
    has_body = words is ["INPUT" | "PART" | "STATE", ..]
    @hear(edit player, words, if has_body { lines.next() else panic("no body") } else { "" })
  }

  if output.is_last { player.online = none }
}

fn number(word: Str) -> Int { word.to_int() else panic("not a number") }

fn Trial.hear(edit self, edit player: Player, words: [Str], body: Str) {
  edit client = player.online else panic("it's being read")
  if words is ["MOVING" | "WAITING", ..] {
    (client.running_term, client.heir, client.is_hosting) = (none, "-", false)
  }

  match words {
    ["PING", id] => client.pings.push(id)
    ["WELCOME", _, _, last] | ["ACK", last] =>
      expect number(last) == @record.accepted.count(input => input.starts_with(player.name))
    ["WAITING", ..] => expect words[1..].join(" ") == @record.needs.join(" ")
    ["USING", ..] => @record.in_play = words[1..].map(word => "{word}")
    ["HOST", term, _] => (@record.ready_term, client.running_term) = (number(term), number(term))
    ["HANDING", term, name] => {
      expect number(term) == client.running_term and name != client.heir
      client.heir = name
    }
    ["SNAPSHOT", through, size, ..] => {
      expect number(through) == @record.saved_count and number(size) == @record.saved.size
      expect words[3..].join(" ") == @record.needs.join(" ") and @record.is_equipped(player.add_ons)
      (client.snapshot, client.snapshot_number) = ("", @record.saves)
    }
    ["PART", _] => client.snapshot.add(body)
    ["MOVING", term, name] if name == player.name => {
      expect number(term) == @record.term + 1
      @record.term += 1
      @record.chosen = (player.name, client.connection)
      @record.replay_from = @record.saved_count
      @record.replay_to = @record.accepted.size
    }
    ["RESTORE", term, count] => {
      expect client.snapshot == @record.saved
        and number(count) == @record.replay_to - @record.replay_from
      client.term = number(term)
      client.is_hosting = true
      client.replay_left = number(count)
      client.world = client.snapshot.words().map(word => "{word}")
    }
    ["INPUT", position, name, own_number, _] => {
      expect client.is_hosting
      client.world.push(body.trim())
      if client.replay_left > 0 { client.replay_left -= 1 }
      expect client.world == @record.accepted.first_items(number(position))
      expect body.trim() == "{name}:{own_number}"
    }
    ["REPLAYED", _, positions, own] => {
      replay = @record.accepted[@record.replay_from..@record.replay_to]
      numbers = replay.filter_map(input => input.strip_prefix("{player.name}:"))
      expect positions
        == if replay.is_empty() { "-" } else { "{@record.replay_from + 1}-{@record.replay_to}" }
      expect own == if numbers.last() is some(last) { "{numbers[0]}-{last}" } else { "-" }
      if not numbers.is_empty() { @counts.replays_checked += 1 }
    }
    ["BYE", "stalled"] => {
      @this_step.has_stalled_host = true
      if client.is_hosting and client.term == @record.ready_term {
        expect @this_step.was_overdue
        @counts.frozen_hosts += 1
      }
    }
    ["STATE", term, _] => expect number(term) == @record.term and @record.chosen?.0 == body
    ["SUCCESSOR", name] => {
      if name == player.name { expect @record.is_equipped(player.add_ons) }
      client.successor = name
    }
    else => {}
  }
}

// `host` is as it was when this step began.
fn Trial.check_replacement(edit self, players: [Player], host: (Text, ConnectionId)?) {
  is_still_here =
    players.any(one => one.online is some(client) and host == (one.name, client.connection))
  if @this_step.taker is not none {
    expect @record.chosen == @this_step.taker and is_still_here
  } else if is_still_here {
    expect @record.chosen == host
  }

  // A host who is out of time stays exactly if nobody else could take over.
  able = players.count(player => player.online is not none and @record.is_equipped(player.add_ons))
  if @this_step.was_overdue and is_still_here { expect able == 1 }
  if @this_step.has_stalled_host { expect able > 0 }

  if @record.chosen != host or not is_still_here { (@record.heir, @record.save_by) = (none, none) }
  if not players.any(
    one => one.online is some(client)
      and @record.heir == (one.name, client.connection)
      and @record.can_inherit(one)
  ) {
    @record.heir = none
  }

  for player in players {
    if player.online is some(client) { expect client.heir == (@record.heir?.0 else "-") }
  }
}

// `term` is as it was when this step began.
fn Trial.check_preference(edit self, players: [Player], term: Int) {
  able = players.filter(player => player.online is not none and @record.is_equipped(player.add_ons))
  if @record.term != term
      and @this_step.taker is none
      and able.any(player => @record.preferred == player.name) {
    expect @record.chosen?.0 == @record.preferred
    @counts.preferred_hosts += 1
  }

  if @record.term != term or able.is_empty() { @record.preferred = none }

  // Unless it's preferred, the successor lacks no more of the add-ons in play than its rivals do.
  rivals = able.filter(player => not @record.is_chosen(player))
  for player in players {
    client = player.online else continue
    if rivals.any(rival => @record.preferred == rival.name) {
      expect client.successor == @record.preferred
    } else {
      expect rivals
          .first_where(rival => rival.name == client.successor)
          .map(one => @record.count_missing(one))
        == rivals.map(rival => @record.count_missing(rival)).min()
    }
  }
}

fn Trial.step(edit self) {
  var players = replace(edit @players, [])
  (former, term) = copy (@record.chosen, @record.term)
  @this_step = Step {}
  actor = @rng.below(players.size)
  if @setup.prefers_players and @rng.below(4) == 0 {
    @try_to_prefer(players)
  } else if @setup.replaces_hosts and @rng.below(4) > 0 {
    @make_hosting_move(players)
  } else {
    @make_move(edit players[actor])
  }

  for edit player in players { @read(edit player) }

  // `READY` can change the successor, so that's read before a snapshot changes the record.
  if replace(edit players[actor].is_about_to_save, false)
      and players[actor].online is some(client) {
    @save(players[actor], client)
    for edit player in players { @read(edit player) }
  }

  // There's a host whenever someone could be one, and it has the snapshot's add-ons.
  able = players.filter(player => player.online is not none and @record.is_equipped(player.add_ons))
  expect players.count(player => @record.is_chosen(player)) == min(able.size, 1)
  expect able.is_empty() or able.any(player => @record.is_chosen(player))

  // Unless pacing is holding some back, the host has applied every input.
  if players.first_where(player => @record.is_chosen(player))?.online is some(host) {
    expect host.pings.has("0") or host.world == @record.accepted
  }

  @check_preference(players, term)
  @check_replacement(players, former)
  @players = players
  if @record.term > 0 and not @players.any(player => player.has_seat) { @start_another_match() }
}

// Everyone has left, so nobody gets in again. The players go on in a new match.
fn Trial.start_another_match(edit self) {
  arrival = Arrival { name: "a", add_ons: Set(), bell: tasks.Notify.new() }
  expect @room.join(arrival, "secret-a", @now) fails :unknown

  @room = Room.new("code", Set())
  @record = Record {}
}

test "every host ends up with every input, once and in order" {
  var trial = Trial { rng: random.new(each(0..40)) }
  for _ in 0..600 { trial.step() }

  expect trial.record.term >= 5
    and trial.counts.replays_checked >= 3
    and trial.record.saved_count > 0
}

fn play_larger_match(seed: u64, replaces_hosts: Bool = false, prefers_players: Bool = false) {
  add_ons: List<Text> = ["trains", "boats", "planes", "cars", "trains@2"]
  var trial = Trial {
    rng: random.new(seed),
    setup: Setup { add_ons, replaces_hosts, prefers_players },
    players: ["a", "b", "c", "d", "e"].map(name => Player { name }),
  }

  for _ in 0..300 { trial.step() }
}

// Its seed is generated, so `stet test --for` plays new matches.
test "every host gets every input in order, with more players and more add-ons" (seed: u64) {
  play_larger_match(seed)
}

test "a match agrees with the record when a READY changes the successor just before a snapshot" {
  play_larger_match(each(15, 16152433555416597620))
}

test "hosts hand over and freeze only as the record says, and every host gets every input" {
  var trial = Trial { rng: random.new(each(0..20)), setup: Setup { replaces_hosts: true } }
  for _ in 0..2000 { trial.step() }

  expect trial.counts.handovers >= 3 and trial.counts.frozen_hosts >= 1
}

test "in a larger match, hosts hand over and freeze only as the record says" (seed: u64) {
  play_larger_match(seed, replaces_hosts: true)
}

test "a preferred player comes next just when the record says, and every host gets every input" {
  var trial = Trial {
    rng: random.new(each(0..10)),
    setup: Setup { replaces_hosts: each(false, true), prefers_players: true },
  }

  for _ in 0..2000 { trial.step() }

  expect trial.counts.preferred_hosts >= 1
}

test "in a larger match, a preferred player comes next just when the record says" (
  seed: u64,
  replaces_hosts: Bool,
) {
  play_larger_match(seed, replaces_hosts, prefers_players: true)
}
