// These tests drive one match by the frames that its players would send, on a clock of their own.

// A match, and the latest connection of each of its players.
type Play {
  room: Room,
  now: MonotonicTime = MonotonicTime.distant_past(),
  connections: Map<Text, ConnectionId> = Map(),
}

fn arrival(name: Name, add_ons: Str) -> Arrival {
  owned = Set.of(add_ons.words().filter_map(word => AddOn.of(word)))
  Arrival { name, add_ons: owned, bell: tasks.Notify.new() }
}

fn Play.join(edit self, name: Name, add_ons: Str) fails Refusal {
  @connections[name] = @room.join(arrival(name, add_ons), "{name}-token", @now)
}

fn Play.resume(edit self, name: Name, add_ons: Str) fails Refusal {
  @connections[name] = @room.resume(arrival(name, add_ons), "{name}-token", @now)
}

fn Play.hang_up(edit self, name: Str) { @room.hang_up(@connections[name], @now) }

fn Room.handle_frames(edit self, connection: ConnectionId, frames: [u8], now: MonotonicTime) {
  var rest = frames
  while not rest.is_empty() {
    :whole(request, size) = protocol.parse_frame(rest) else panic("a bad frame")
    @handle(connection, request, now)
    rest = rest[size..]
  }
}

// Returns all that the player has been sent since it last looked.
fn Play.send(edit self, name: Str, frames: Str) -> Text {
  @room.handle_frames(@connections[name], frames, @now)
  @room.drop_slow_players(@now)
  @room.take_output(@connections[name]).bytes.utf8_lossy()
}

fn Play.receive(edit self, name: Str) -> Text { @send(name, "") }

fn Play.discard_output(edit self) {
  for name in @connections.keys() { _ = @receive(name) }
}

// Ann hosts a match with trains. Bob is the successor, and Cat has boats as well.
fn running_match() -> Play fails Refusal {
  var play = Play { room: Room.new("code", arrival("ann", "trains").add_ons) }
  play.join("ann", "trains boats")
  play.join("bob", "trains")
  play.join("cat", "trains boats")
  _ = play.send("ann", "READY 1\n")
  play.discard_output()
  play
}

// ## Seats

test "a match has 64 seats, and one whose player is away is held for five minutes" {
  var play = running_match()
  for i in 3..64 { play.join("p{i}", "") }
  play.hang_up("cat")
  expect play.send("ann", "SEND 1 cat 0\n\n").ends_with("ERR SEND unknown\n")

  play.room.beat(5, play.now + 5m - 1ms)
  expect play.join("dan", "") fails :full
  expect play.join("cat", "") fails :name_taken
  expect not play.receive("ann").contains("gone")

  play.room.beat(5, play.now + 5m)
  expect play.receive("ann") == "PLAYER cat gone\n"
  expect play.resume("cat", "") fails :unknown
  play.join("dan", "")
}

test "nobody gets in once the last seat is given up or lapses, though a goodbye is still unread" {
  var play = running_match()
  for name in ["ann", "bob"] { _ = play.send(name, "LEAVE\n") }
  play.room.dismiss(play.connections["cat"], each(:left, :slow), play.now)
  play.beat_after(5m)
  expect not play.room.is_over()
  expect play.join("dan", "trains") fails :unknown
  expect play.resume("cat", "trains") fails :unknown
  expect play.receive("cat").contains("BYE") and play.room.is_over()
}

test "a newcomer is told the add-ons now in play, and who is away" {
  var play = running_match()
  _ = play.send("ann", "USING 1 trains boats\n")
  play.hang_up("cat")
  play.join("dan", "")
  expect play.receive("dan")
    == "WELCOME code dan-token 0\nUSING trains boats\n"
      + "PLAYER ann here\nPLAYER bob here\nPLAYER cat away\nPLAYER dan here\n"
      + "HOST 1 ann\nREPLAYED 1 - -\nSUCCESSOR bob\n"
}

test "any request shows that a player is still there, even one that's refused" {
  var play = running_match()
  frame = each("INPUT 1 0\n\n", "RANKS\n", "READY 9\n")
  for _ in 0..10 {
    play.room.beat(5, play.now)
    expect not play.send("cat", frame).contains("BYE")
  }

  expect play.room.status() == :moving(2, "cat")
}

// ## Snapshots

test "the successor is sent each snapshot, so a takeover only needs the inputs since" {
  var play = running_match()
  _ = play.send("cat", "INPUT 1 1\na\nINPUT 2 1\nb\n")
  _ = play.receive("ann")
  expect play.send("ann", "SNAPSHOT 1 1 5 trains\nPART 1 3\nwor\nPART 1 2\nld\n") == "SAVED 1\n"
  expect play.receive("bob") == "SNAPSHOT 1 5 trains\nPART 5\nworld\n"
  expect play.receive("cat") == ""

  play.hang_up("ann")
  expect play.receive("bob")
    == "PLAYER ann away\nMOVING 2 bob\nSUCCESSOR cat\nRESTORE 2 1\nINPUT 2 cat 2 1\nb\n"
}

test "a snapshot with an add-on that the successor lacks goes to a new successor" {
  var play = running_match()
  _ = play.send("ann", "SNAPSHOT 1 0 0 boats\n")
  expect play.receive("bob") == "SUCCESSOR cat\n"
  expect play.receive("cat") == "SUCCESSOR cat\nSNAPSHOT 0 0 boats\n"
}

test "a player who lacks any one of a snapshot's add-ons is neither the successor nor the host" {
  needs = ["a@1", "b@1", "c@1", "d@1", "e@1"]
  lacked = needs[each(0..5)]
  all = needs.join(" ")
  var play = running_match()
  _ = play.send("bob", "HAVE trains {all.replace(lacked, lacked.replace("1", "2"))}\n")
  _ = play.send("ann", "HAVE trains {all}\nSNAPSHOT 1 0 0 {all}\nLEAVE\n")
  expect play.receive("bob") == "SUCCESSOR -\nPLAYER ann gone\nWAITING {all}\n"
  expect play.send("bob", "HAVE {all}\n") == "MOVING 2 bob\nSNAPSHOT 0 0 {all}\nRESTORE 2 0\n"
}

test "a host that's lost partway through a snapshot leaves the last whole one" {
  var play = running_match()
  _ = play.send("cat", "INPUT 1 1\na\n")
  _ = play.send("ann", "SNAPSHOT 1 1 5 boats\nPART 1 3\nwor\n")
  play.hang_up("ann")
  expect play.receive("bob").ends_with("RESTORE 2 1\nINPUT 1 cat 1 1\na\n")
}

test "a part that doesn't fit ends its snapshot, and so does the start of another" {
  var play = running_match()
  expect play.send("ann", "SNAPSHOT 1 0 2\nPART 1 3\nabc\nPART 1 2\nab\n")
    == "ERR PART stray\nERR PART stray\n"
  expect play.send("ann", "SNAPSHOT 1 0 2\nPART 1 1\na\nSNAPSHOT 1 0 0\nPART 1 1\nb\n")
    == "SAVED 0\nERR PART stray\n"
}

type Digit = u8 where it <= 9

// `more` may make it far too long for any integer.
test "whatever size a snapshot has, the reply is by the limit and the host stays" (
  size: Size,
  more: List<Digit>,
  is_over_quota: Bool,
) {
  word = "{size}" + more.map(digit => "{digit}").join("")
  var play = running_match()
  play.room.is_over_quota = is_over_quota
  expect play.send("bob", "SNAPSHOT 1 0 {word}\n") == "ERR SNAPSHOT not_host\n"

  reply = play.send("ann", "SNAPSHOT 1 0 {word}\n")
  is_within_limit = word.to_int() is some(bytes) and bytes <= 67_108_864
  expect (reply == "ERR SNAPSHOT too_large\n") == not is_within_limit
  expect play.room.status() == :hosted(1, "ann")
}

test "too_large comes after not_host and not_ready, and before any other reason" {
  var play = running_match()
  play.hang_up("ann")
  play.discard_output()
  play.room.is_over_quota = true
  rest = "9 {each("67108865", "9".repeat(40))} planes\n"
  expect play.send("bob", "SNAPSHOT 1 {rest}SNAPSHOT 2 {rest}")
    == "ERR SNAPSHOT not_host\nERR SNAPSHOT not_ready\n"
  expect play.send("bob", "READY 2\nSNAPSHOT 2 {rest}").ends_with("ERR SNAPSHOT too_large\n")
}

test "a large snapshot is paced, and its receiver isn't ready until it has all been sent" {
  var play = running_match()
  play.save_snapshot(size: 300_000)
  first = play.receive("bob")
  expect first.count("x") == 8 * 32_768 and first.count("PING 0\n") == 8

  play.hang_up("ann")
  expect play.send("bob", "READY 2\n").ends_with("SUCCESSOR cat\nERR READY not_ready\n")
  rest = play.send("bob", "PONG 0\n".repeat(8))
  expect rest.count("x") == 300_000 - 8 * 32_768 and rest.ends_with("x\nRESTORE 2 0\n")
}

// ## The replay

test "each player is told which of its inputs were replayed, even one who was away" {
  var play = running_match()
  _ = play.send("cat", "INPUT 1 1\na\nINPUT 2 1\nb\n")
  _ = play.send("ann", "INPUT 1 1\nc\nSNAPSHOT 1 1 0 trains\n")
  _ = play.send("cat", "INPUT 3 1\nd\n")
  play.hang_up("ann")

  // This comes too late for the replay, and follows it.
  _ = play.send("cat", "INPUT 4 1\ne\n")
  expect play.receive("bob").ends_with(
    "RESTORE 2 3\nINPUT 2 cat 2 1\nb\nINPUT 3 ann 1 1\nc\nINPUT 4 cat 3 1\nd\nINPUT 5 cat 4 1\ne\n"
  )
  expect play.send("bob", "READY 2\nREADY 2\n") == "HOST 2 bob\nREPLAYED 2 2-4 -\n"
  expect play.receive("cat") == "HOST 2 bob\nREPLAYED 2 2-4 2-3\n"

  play.resume("ann", "trains")
  expect play.receive("ann").contains("HOST 2 bob\nREPLAYED 2 2-4 1-1\n")
}

test "if the successor is lost as well, the next one gets the whole replay" {
  var play = running_match()
  _ = play.send("cat", "INPUT 1 1\na\n")
  play.hang_up("ann")
  _ = play.send("bob", each("", "READY 2\n"))
  play.hang_up("bob")
  expect play.receive("cat").ends_with("RESTORE 3 1\nINPUT 1 cat 1 1\na\n")
}

test "a successor that never finishes restoring is passed over, later if the snapshot is large" {
  (size, allowed) = each((0, 30s), (256 << 10, 32s))
  var play = running_match()
  play.save_snapshot(size)
  _ = play.send("ann", "LEAVE\n")

  play.room.beat(5, play.now + allowed - 1ms)
  expect play.room.status() == :moving(2, "bob")
  play.room.beat(5, play.now + allowed)
  expect play.room.status() == :moving(3, "cat")
  expect play.receive("bob").ends_with("BYE stalled\n")
}

test "comings and goings don't give a new host longer to restore" {
  var play = running_match()
  play.hang_up("ann")
  play.now += 29s
  for name in ["dan", "eve", "fay"] { play.join("{name}", "") }
  play.hang_up("dan")
  play.room.beat(5, play.now + 1s)
  expect play.room.status() == :moving(3, "cat")
}

test "a late host stays if the only player who could replace it is dropped in the same beat" {
  var play = running_match()
  play.hang_up("ann")
  play.now += 25s
  for _ in 0..6 {
    play.room.hear(play.connections["bob"])
    play.ping([])
  }

  expect not play.room.is_connected(play.connections["cat"])
  expect play.room.status() == :moving(2, "bob")
}

test "a late READY counts, even once there's a successor, if it comes before the next beat" {
  var play = running_match()
  for name in ["cat", "ann"] { play.hang_up(name) }
  play.beat_after(1m)
  play.resume("cat", "trains")
  _ = play.send("bob", "READY 2\n")
  play.beat_after(1m)
  expect play.room.status() == :hosted(2, "bob")
}

test "a player who comes back learns its last input's number, and resending is harmless" {
  var play = running_match()
  _ = play.send("cat", "INPUT 1 1\na\n")
  play.resume("cat", "")
  expect play.receive("cat").starts_with("WELCOME code cat-token 1\n")
  expect play.send("cat", "INPUT 1 1\na\nINPUT 3 1\nc\nINPUT 2 1\nb\n")
    == "ACK 1\nERR INPUT gap\nACK 2\n"
  expect play.receive("ann").count("INPUT") == 2
}

test "an input that was recorded is acknowledged again, even once the match is over its quota" {
  var play = running_match()
  _ = play.send("cat", "INPUT 1 1\na\n")
  play.room.is_over_quota = true
  expect play.send("cat", "INPUT 1 1\na\nINPUT 2 1\nb\n") == "ACK 1\nERR INPUT full\n"
}

test "a host that falls too far behind never reads past a hole, and the next gets every input" {
  var play = running_match()
  large = "SEND 1 ann 65000\n{"x".repeat(65_000)}\n"
  play.room.handle_frames(play.connections["ann"], large.repeat(65), play.now)
  _ = play.send("cat", "INPUT 1 1\na\n")

  heard = play.receive("ann")
  expect heard.count("STATE") == 64 and heard.ends_with("x\nBYE slow\n")
  expect play.receive("bob").ends_with("RESTORE 2 1\nINPUT 1 cat 1 1\na\n")
}

// ## Ranking

// Passes a second, in which each of these players answers its ping after that long, in order.
fn Play.ping(edit self, round_trips: [(Str, Duration)]) {
  start = @now
  @room.beat(5, start)
  for (name, round_trip) in round_trips {
    ping =
      @receive(name).lines().first_where(line => line.starts_with("PING ")) else panic("no ping")
    @room.handle_frames(@connections[name], "{ping.replace("PING", "PONG")}\n", start + round_trip)
  }

  @now = start + 1s
}

// Ann saves a snapshot of that many bytes, which needs no add-ons.
fn Play.save_snapshot(edit self, size: Size) {
  world = "x".repeat(size)
  parts = world.bytes.chunks(64 << 10).map(part => "PART 1 {part.size}\n{part.utf8_lossy()}\n")
  expect @send("ann", "SNAPSHOT 1 0 {size}\n{parts.join("")}").ends_with("SAVED 0\n")
}

// Ann saves the five bytes `world`, which need trains and have the inputs up to that position.
fn Play.save_world(edit self, position: Int) {
  expect @send("ann", "SNAPSHOT 1 {position} 5 trains\nPART 1 5\nworld\n")
    .ends_with("SAVED {position}\n")
}

test "the successor's place goes to a link that's clearly better" {
  var play = running_match()
  play.ping([("ann", 1ms), ("cat", 60ms), ("bob", 80ms)])
  expect play.send("ann", "RANKS\n") == "RANKS bob cat\n"
  for _ in 0..9 { play.ping([("ann", 1ms), ("cat", 20ms), ("bob", 80ms)]) }
  expect play.send("ann", "RANKS\n") == "RANKS cat bob\n"
  expect play.room.game.successor == play.connections["cat"]
}

test "a successor doesn't lose its place because its pings wait behind the snapshot" {
  var play = running_match()
  for _ in 0..9 { play.ping([("ann", 1ms), ("bob", 40ms), ("cat", 40ms)]) }
  play.save_snapshot(size: 2 << 20)
  for _ in 0..5 {
    play.room.beat(9, play.now)
    for name in ["cat", "bob"] {
      pings = play.receive(name).lines().filter(line => line.starts_with("PING ")).join("\n")
      delay = if name == "bob" { 300ms } else { 40ms }
      play.room.handle_frames(
        play.connections[name],
        "{pings.replace("PING", "PONG")}\n",
        play.now + delay,
      )
    }

    play.now += 1s
    expect play.room.game.successor == play.connections["bob"]
  }
}

// A link that carries one byte after another. `pongs` are the answers that are on their way back.
type Wire { name: Text, busy_until: MonotonicTime, pongs: Deque<(MonotonicTime, Text)> = Deque() }

type Speed { bytes_per_ms: Int, round_trip_ms: Int }
  where 20 <= bytes_per_ms <= 200 and 0 <= round_trip_ms <= 400

fn Play.carry(edit self, edit wire: Wire, speed: Speed) {
  for line in @receive(wire.name).lines() {
    wire.busy_until = max(wire.busy_until, @now) + 1ms * (line.size + 1) / speed.bytes_per_ms
    if line.strip_prefix("PING ") is some(id) {
      wire.pongs.push_back((wire.busy_until + speed.round_trip_ms * 1ms, "PONG {id}\n"))
    }
  }

  while wire.pongs.first() is some((due, pong)) and due <= @now {
    @room.handle_frames(@connections[wire.name], pong, due)
    wire.pongs.pop_front()
  }
}

test "of two players with equal links of any speed, one stays next and gets each snapshot whole" (
  speed: Speed,
) {
  var play = running_match()
  var wires = ["bob", "cat"].map(name => Wire { name, busy_until: play.now })
  bob = play.connections["bob"]
  for second in 0..30 {
    // Each takes about ten seconds to send.
    if second is 5 | 17 {
      play.save_snapshot(size: (speed.bytes_per_ms * 10 / 66) << 16)
    }

    play.room.beat(600, play.now)
    _ = play.receive("ann")
    for _ in 0..20 {
      for edit wire in wires { play.carry(edit wire, speed) }
      play.now += 50ms
    }

    expect play.room.game.successor == bob
  }

  play.hang_up("ann")
  expect play.receive("bob").ends_with("MOVING 2 bob\nSUCCESSOR cat\nRESTORE 2 0\n")
}

test "a player who has dropped out ranks below one who has stayed" {
  var play = running_match()
  play.resume("bob", "trains")
  for _ in 0..3 { play.ping([("ann", 1ms), ("bob", 20ms), ("cat", 70ms)]) }
  expect play.send("ann", "RANKS\n") == "RANKS cat bob\n"
}

test "each drop counts, so the match goes to the player who has had fewer" {
  var play = running_match()
  for _ in 0..3 { play.resume("bob", "trains") }
  for _ in 0..2 { play.resume("cat", "trains") }
  play.ping([("ann", 1ms), ("bob", 20ms), ("cat", 70ms)])
  play.hang_up("ann")
  expect play.room.status() == :moving(2, "cat")
}

test "a newcomer with a better link only becomes the successor once it has settled in" {
  var play = running_match()
  play.now += 10m
  play.join("dan", "trains")
  links = [("ann", 1ms), ("dan", 10ms), ("bob", 85ms), ("cat", 90ms)]
  for _ in 0..140 { play.ping(links) }
  expect play.send("ann", "RANKS\n") == "RANKS bob dan cat\n"
  for _ in 0..20 { play.ping(links) }
  expect play.send("ann", "RANKS\n") == "RANKS dan bob cat\n"
}

test "if nobody has all the add-ons in play, the match goes to whoever lacks the fewest" {
  var play = running_match()
  _ = play.send("ann", "HAVE trains boats planes\nUSING 1 trains boats planes\n")
  play.ping([("ann", 1ms), ("bob", 10ms), ("cat", 900ms)])
  play.hang_up("ann")
  expect play.room.status() == :moving(2, "cat")
}

test "the match doesn't move to a successor who went quiet just after the host" {
  var play = running_match()
  play.ping([("ann", 1ms), ("bob", 10ms), ("cat", 200ms)])
  play.ping([("bob", 10ms), ("cat", 200ms)])
  for _ in 0..5 { play.ping([("cat", 200ms)]) }
  expect play.room.status() == :moving(2, "cat")
}

test "a match isn't handed to a player who is dropped in the same beat as the host" {
  var play = running_match()
  _ = play.send("ann", "USING 1 trains boats\n")  // So Cat ranks first, however slow its link.
  is_bob_left = each(true, false)
  if not is_bob_left { _ = play.send("bob", "HAVE\n") }
  for _ in 0..5 { play.ping([("bob", 10ms)]) }
  play.discard_output()

  play.room.beat(5, play.now)
  expect play.receive("cat") == "PLAYER ann away\nBYE silent\n"
  expect play.receive("bob").lines().filter(line => not line.starts_with("PING ")).join("\n")
    == "PLAYER ann away\nPLAYER cat away\n"
      + if is_bob_left {
        "MOVING 2 bob\nSUCCESSOR -\nRESTORE 2 0"
      } else {
        "WAITING trains\nSUCCESSOR -"
      }
}

test "an add-on that comes into play changes the successor before any snapshot needs it" {
  var play = running_match()
  expect play.send("ann", "USING 1 planes\n") == "ERR USING add_ons\n"
  expect play.send("ann", "USING 1 trains boats\nRANKS\n")
    == "USING trains boats\nSUCCESSOR cat\nRANKS cat bob\n"
}

test "an add-on stays in play if the new host has it, and a second READY changes nothing" {
  var play = running_match()
  _ = play.send("ann", "USING 1 trains boats\nLEAVE\n")
  _ = play.receive("cat")
  expect play.send("cat", "READY 2\n") == "HOST 2 cat\nREPLAYED 2 - -\n"
  expect play.send("cat", "HAVE trains\nREADY 2\n") == ""
}

test "as a last resort the match goes on without an add-on that its snapshot doesn't need" {
  var play = running_match()
  _ = play.send("cat", "LEAVE\n")
  _ = play.send("ann", "USING 1 boats\nLEAVE\n")
  _ = play.receive("bob")
  expect play.send("bob", "READY 2\n").starts_with("USING trains\nHOST 2 bob\n")
}

test "a match that nobody can host waits, with its inputs, for someone to install its add-ons" {
  var play = running_match()
  _ = play.send("cat", "LEAVE\n")
  expect play.send("ann", "SNAPSHOT 1 0 0 boats\nHAVE trains\n").ends_with("BYE add_ons\n")
  expect play.send("bob", "INPUT 1 1\na\nRANKS\n").ends_with("WAITING boats\nACK 1\nRANKS\n")
  expect play.send("bob", "HAVE boats\n")
    == "MOVING 2 bob\nSNAPSHOT 0 0 boats\nRESTORE 2 1\nINPUT 1 bob 1 1\na\n"
}

// ## Bursts of HAVEs

test "each HAVE counts at once, but after ten a change of successor is only told at the next beat" {
  var play = running_match()
  _ = play.send("cat", "HAVE\n")
  expect play.send("bob", "HAVE\nRANKS\nHAVE trains\nRANKS\n".repeat(50) + "HAVE\n")
    == "SUCCESSOR -\nRANKS\nSUCCESSOR bob\nRANKS bob\n".repeat(5) + "RANKS\nRANKS bob\n".repeat(45)
  expect play.receive("ann") == "SUCCESSOR -\nSUCCESSOR bob\n".repeat(5)

  play.beat_after(100ms)
  expect play.receive("ann").ends_with("SUCCESSOR -\n")
  _ = play.send("bob", "HAVE trains\nHAVE\n")
  expect play.receive("ann") == "SUCCESSOR bob\n"
}

test "one player's burst doesn't hold back the news of another's HAVE" {
  var play = running_match()
  _ = play.send("cat", "HAVE trains\n".repeat(20))
  expect play.send("bob", "HAVE\n") == "SUCCESSOR cat\n"
}

test "a burst doesn't hold back the news that the match has moved or a handover is off" {
  var play = running_match()
  _ = play.send("ann", "HANDOVER 1 cat\n")
  play.discard_output()
  burst = "HAVE trains\n".repeat(20) + "HAVE\n"
  expect play.send("cat", burst) == "HANDING 1 -\n"
  expect play.send("ann", burst) == "HANDING 1 -\nBYE add_ons\n"
  expect play.receive("cat") == "PLAYER ann away\nMOVING 2 bob\nSUCCESSOR -\n"
}

// ## The right to host

test "nobody but the host of the current term can act as host" {
  var play = running_match()
  play.resume("ann", "trains")
  _ = play.send("bob", "READY 2\n")
  play.discard_output()

  (name, term) = each(("ann", 1), ("ann", 2), ("bob", 1), ("cat", 2))
  frames = "READY {term}\nSEND {term} * 0\n\nSNAPSHOT {term} 0 0\nPART {term} 0\n\nUSING {term}\n"
  expect play.send(name, frames)
    == ["READY", "SEND", "SNAPSHOT", "PART", "USING"].map(word => "ERR {word} not_host\n").join("")
  play.expect_all_told(["ann", "bob", "cat"], "")
}

test "a host that was given up for silent can't act when its old connection wakes up" {
  var play = running_match()
  for _ in 0..6 { play.ping([("bob", 10ms), ("cat", 20ms)]) }
  play.discard_output()

  _ = play.send("ann", "SEND 1 * 0\n\nSNAPSHOT 1 0 0 boats\nREADY 2\nINPUT 1 0\n\n")
  expect play.receive("bob") == "" and play.receive("cat") == ""
  expect play.room.status() == :moving(2, "bob") and play.room.game.journal.revision == 0
}

test "a former host who is chosen again has to restore the match like anyone else" {
  var play = running_match()
  _ = play.send("ann", "INPUT 1 1\na\nSNAPSHOT 1 0 0 boats\n")
  _ = play.send("cat", "LEAVE\n")
  play.resume("ann", "boats")
  expect play.receive("ann")
    .ends_with("MOVING 2 ann\nSNAPSHOT 0 0 boats\nRESTORE 2 1\nINPUT 1 ann 1 1\na\n")
  expect play.send("ann", "SEND 1 * 0\n\nSEND 2 * 0\n\n")
    == "ERR SEND not_host\nERR SEND not_ready\n"
}

test "the host's state goes to one player, or to all the others" {
  var play = running_match()
  expect play.send("ann", "SEND 1 * 1\na\nSEND 1 cat 1\nb\nSEND 1 dan 0\n\n")
    == "ERR SEND unknown\n"
  expect play.receive("bob") == "STATE 1 1\na\n"
  expect play.receive("cat") == "STATE 1 1\na\nSTATE 1 1\nb\n"
}

// The word may be any bytes but spaces, even ones that aren't UTF-8, and up to 60,000 of them.
test "any word that isn't a seat's name is answered just as a name that nobody has" (
  bytes: List<u8>,
  repeats: u16,
  is_over_quota: Bool,
) {
  drawn = bytes.filter(byte => not byte.is_space())
  word = List.filled(min(repeats, 60_000 / max(drawn.size, 1)), drawn).join([])
  if word.is_empty() or ["ann", "bob", "cat"].any(name => word == name) { return }

  var play = running_match()
  _ = play.send("ann", "PREFER 1 cat\nHANDOVER 1 bob\n")
  play.discard_output()
  play.room.is_over_quota = is_over_quota
  for (command, reserved, end) in [
    ("PREFER", "-", ""),
    ("HANDOVER", "-", ""),
    ("SEND", "*", " 0\n"),
  ] {
    if word == reserved { continue }
    for (sender, term) in [("ann", 1), ("ann", 2), ("bob", 1)] {
      usual = play.send(sender, "{command} {term} zed{end}\n")
      frame = concat(["{command} {term} ", word, "{end}\n"])
      play.room.handle_frames(play.connections[sender], frame, play.now)
      expect play.receive(sender) == usual
    }
  }

  expect play.room.status() == :hosted(1, "ann") and play.receive("cat") == ""
}

// ## Naming an heir

test "everyone is told when the heir changes, and so is a newcomer while there is one" {
  var play = running_match()
  told = "HANDING 1 bob\nHANDING 1 -\nHANDING 1 bob\n"
  expect play.send(
    "ann",
    ["-", "bob", "bob", "-", "-", "bob"].map(n => "HANDOVER 1 {n}\n").join(""),
  ) == told
  expect play.receive("bob") == told and play.receive("cat") == told

  play.join("dan", "")
  expect play.receive("dan").ends_with("SUCCESSOR bob\nHANDING 1 bob\n")
  expect play.send("ann", "HANDOVER 1 cat\nHANDOVER 1 -\n")
    == "PLAYER dan here\nHANDING 1 cat\nHANDING 1 -\n"
  play.join("eve", "")
  expect not play.receive("eve").contains("HANDING")
}

test "a refused HANDOVER leaves the heir, and the snapshot that's being sent, as they were" {
  var play = running_match()
  for name in ["dan", "eve"] { play.join("{name}", "trains boats") }
  play.join("fay", "boats")
  play.hang_up("dan")
  _ = play.send("eve", "LEAVE\n")
  _ = play.send("ann", "USING 1 boats\nHANDOVER 1 cat\nSNAPSHOT 1 0 1 trains\n")
  play.discard_output()

  (sender, words, reason) = each(
    ("bob", "1 zed", "not_host"),
    ("cat", "1 -", "not_host"),
    ("ann", "2 zed", "not_host"),
    ("ann", "1 ann", "unknown"),
    ("ann", "1 dan", "unknown"),
    ("ann", "1 eve", "unknown"),
    ("ann", "1 zed", "unknown"),
    ("ann", "1 bob", "add_ons"),  // He lacks one that's in play.
    ("ann", "1 fay", "add_ons"),  // She lacks one that the snapshot needs.
  )
  expect play.send(sender, "HANDOVER {words}\n") == "ERR HANDOVER {reason}\n"
  expect play.room.game.heir == play.connections["cat"] and play.receive("fay") == ""
  expect play.send("ann", "PART 1 1\nx\n") == "SAVED 0\n"
}

test "a host can't name an heir before it's ready" {
  var play = running_match()
  play.hang_up("ann")
  expect play.send("bob", "HANDOVER 2 {each("cat", "zed", "-")}\n")
    .ends_with("ERR HANDOVER not_ready\n")
}

test "the heir is sent each snapshot until the handover is called off, and so is the successor" {
  var play = running_match()
  _ = play.send(
    "ann",
    "HANDOVER 1 cat\nSNAPSHOT 1 0 1\nPART 1 1\nx\nHANDOVER 1 -\nSNAPSHOT 1 0 0\n",
  )
  expect play.receive("cat")
    == "HANDING 1 cat\nSNAPSHOT 0 0 trains\nSNAPSHOT 0 1\nPART 1\nx\nHANDING 1 -\n"
  expect play.receive("bob")
    == "HANDING 1 cat\nSNAPSHOT 0 1\nPART 1\nx\nHANDING 1 -\nSNAPSHOT 0 0\n"
}

test "naming an heir doesn't change the successor, even if the next beat will" {
  var play = running_match()
  play.ping([("ann", 1ms), ("cat", 10ms), ("bob", 200ms)])
  heir = each("bob", "cat")
  expect play.send("ann", "RANKS\nHANDOVER 1 {heir}\nRANKS\n")
    == "RANKS cat bob\nHANDING 1 {heir}\nRANKS cat bob\n"
}

test "a handover is called off once the heir lacks an add-on, whichever list changed" {
  var play = running_match()
  _ = play.send("ann", "HAVE trains boats planes\nUSING 1 boats\nHANDOVER 1 cat\n")
  _ = play.send("cat", "HAVE boats trains cars\n")
  expect not play.send("ann", "USING 1 trains boats\nUSING 1 boats\nSNAPSHOT 1 0 0 trains\n")
    .contains("HANDING")

  (sender, frame) = each(
    ("cat", "HAVE trains\n"),
    ("cat", "HAVE boats\n"),
    ("ann", "USING 1 planes\n"),
    ("ann", "SNAPSHOT 1 0 0 planes\n"),
  )
  expect play.send(sender, frame).ends_with("HANDING 1 -\n")
  expect play.receive("bob").count("HANDING 1 -\n") == 1

  _ = play.send("cat", "HAVE trains boats planes\n")
  expect play.room.game.heir is none
}

type Loss = hang_up | leave | resume | silence

fn Play.lose(edit self, name: Name, loss: Loss) fails Refusal {
  match loss {
    :hang_up => @hang_up(name)
    :leave => _ = @send(name, "LEAVE\n")
    :resume => @resume(name, "trains")
    :silence => for _ in 0..6 {
      for other, connection in @connections {
        if other != name { @room.hear(connection) }
      }

      @room.beat(5, @now)
    }
  }
}

test "a handover is called off when the heir's connection ends" {
  var play = running_match()
  _ = play.send("ann", "HANDOVER 1 cat\n")
  play.lose("cat", each(Loss.all))
  expect play.receive("ann").ends_with("HANDING 1 -\n") and play.room.status() == :hosted(1, "ann")
}

test "if the host is lost first, the ranking decides, and the handover ends without a word" {
  var play = running_match()
  _ = play.send("ann", "HANDOVER 1 cat\n")
  play.discard_output()
  play.lose("ann", each(Loss.all))
  _ = play.send("bob", "READY 2\n")
  expect play.room.status() == :hosted(2, "bob") and play.room.game.heir is none
  expect not play.receive("cat").contains("HANDING")
}

// ## Taking over

test "an heir can't take over until it has been sent all of the latest snapshot" {
  var play = running_match()
  _ = play.send("ann", "HANDOVER 1 cat\n")
  play.save_snapshot(size: 512 << 10)
  expect play.send("cat", "{"PONG 0\n".repeat(7)}TAKE 1\n").ends_with("ERR TAKE not_ready\n")

  // The last part uses up the pacing, so it's only RESTORE that has to wait for an answer.
  expect play.send("cat", "PONG 0\nTAKE 1\n").ends_with("x\nPING 0\nMOVING 2 cat\n")
  expect play.send("cat", "PONG 0\n") == "RESTORE 2 0\n"
}

test "having been sent an earlier snapshot isn't enough, even if it's the same size" {
  var play = running_match()
  _ = play.send("ann", "HANDOVER 1 cat\n")
  for _ in 0..2 { play.save_snapshot(size: 256 << 10) }
  expect play.send("cat", "TAKE 1\n").ends_with("ERR TAKE not_ready\n")
}

test "only the latest heir can take over, and only once" {
  var play = running_match()
  _ = play.send("ann", "HANDOVER 1 cat\nHANDOVER 1 bob\n")
  play.discard_output()
  for name in ["ann", "cat"] { expect play.send(name, "TAKE 1\n") == "ERR TAKE unknown\n" }
  expect play.send("bob", "TAKE 1\nTAKE 1\nTAKE 2\n")
    == "MOVING 2 bob\nSUCCESSOR ann\nRESTORE 2 0\nERR TAKE unknown\nERR TAKE unknown\n"
}

test "an heir has as long to restore as any new host, counted from its TAKE" {
  (size, allowed) = each((0, 30s), (128 << 10, 31s))
  var play = running_match()
  play.save_snapshot(size)
  _ = play.send("ann", "HANDOVER 1 cat\n")
  play.now += 10m
  play.room.beat(5, play.now)
  _ = play.send("cat", "TAKE 1\n")

  play.room.beat(5, play.now + allowed - 1ms)
  expect play.room.status() == :moving(2, "cat")
  play.room.beat(5, play.now + allowed)
  expect play.receive("cat").ends_with("BYE stalled\n") and play.room.game.term == 3
}

test "a former host's unfinished snapshot is freed, and can't be finished in a later term" {
  var play = running_match()
  _ = play.send("ann", "HANDOVER 1 cat\nSNAPSHOT 1 0 2\nPART 1 1\na\n")
  _ = play.send("cat", "TAKE 1\nREADY 2\nHANDOVER 2 ann\n")
  play.discard_output()
  expect play.room.size() == 0
  expect play.send("ann", "PART 1 1\nb\nTAKE 2\nREADY 3\nPART 3 1\nb\n")
    == "ERR PART not_host\nMOVING 3 ann\nRESTORE 3 0\nHOST 3 ann\nREPLAYED 3 - -\nERR PART stray\n"
}

test "a former host is sent none of the inputs that pacing held back, until it's chosen again" {
  var play = running_match()
  large = List.filled_by(10, at => "INPUT {at + 1} 40000\n{"x".repeat(40_000)}\n").join("")
  _ = play.send("bob", "{large}LEAVE\n")
  expect play.send("ann", "HANDOVER 1 cat\n").count("INPUT") == 8
  _ = play.send("cat", "TAKE 1\n")
  expect play.send("ann", "PONG 0\n".repeat(8)) == "MOVING 2 cat\nSUCCESSOR ann\n"

  play.hang_up("cat")
  heard = play.send("ann", "SEND 3 * 0\n\nPONG 0\nPONG 0\n")
  expect heard.contains("RESTORE 3 10\nINPUT 1 bob 1 ") and heard.contains("ERR SEND not_ready\n")
  expect heard.count("INPUT") == 10
}

test "handing over costs a host none of its staying power" {
  var play = running_match()
  play.now += 10m
  play.ping([("ann", 10ms), ("bob", 60ms), ("cat", 60ms)])
  _ = play.send("ann", "HANDOVER 1 cat\n")
  expect play.send("cat", "TAKE 1\nRANKS\n").ends_with("RANKS ann bob\n")
}

// ## Whole handovers

// Ann has handed over to Cat, who is ready. Each step on the way is checked.
fn match_handed_to_cat() -> Play fails Refusal {
  var play = running_match()
  _ = play.send("bob", "INPUT 1 1\na\nINPUT 2 1\nb\n")
  play.save_world(position: 1)
  play.discard_output()

  expect play.send("ann", "HANDOVER 1 cat\n") == "HANDING 1 cat\n"
  expect play.receive("bob") == "HANDING 1 cat\n"
  expect play.receive("cat") == "HANDING 1 cat\nSNAPSHOT 1 5 trains\nPART 5\nworld\n"
  expect play.send("ann", "SEND 1 * 1\ns\nINPUT 1 1\nc\n") == "ACK 1\nINPUT 3 ann 1 1\nc\n"
  play.expect_all_told(["bob", "cat"], "STATE 1 1\ns\n")

  expect play.send("cat", "TAKE 1\n")
    == "MOVING 2 cat\nRESTORE 2 2\nINPUT 2 bob 2 1\nb\nINPUT 3 ann 1 1\nc\n"
  expect play.send("cat", "READY 2\n") == "HOST 2 cat\nREPLAYED 2 2-3 -\n"
  expect play.receive("ann") == "MOVING 2 cat\nHOST 2 cat\nREPLAYED 2 2-3 1-1\n"
  expect play.receive("bob") == "MOVING 2 cat\nHOST 2 cat\nREPLAYED 2 2-3 2-2\n"
  play
}

test "a host runs the match until its heir takes over, and everyone is told what was replayed" {
  _ = match_handed_to_cat()
}

test "a former host is an ordinary player, and restores like one if the match is handed back" {
  var play = match_handed_to_cat()
  expect play.send("ann", "SEND 1 * 0\n\nSEND 2 * 0\n\nREADY 2\nHANDOVER 2 bob\n")
    == "ERR SEND not_host\nERR SEND not_host\nERR READY not_host\nERR HANDOVER not_host\n"
  expect play.send("ann", "INPUT 2 1\nd\n") == "ACK 2\n"
  expect play.receive("cat") == "INPUT 4 ann 2 1\nd\n" and play.receive("bob") == ""

  _ = play.send("cat", "HANDOVER 2 ann\n")
  expect play.receive("ann") == "HANDING 2 ann\nSNAPSHOT 1 5 trains\nPART 5\nworld\n"
  expect play.send("ann", "TAKE 2\n")
    == "MOVING 3 ann\nRESTORE 3 3\nINPUT 2 bob 2 1\nb\nINPUT 3 ann 1 1\nc\nINPUT 4 ann 2 1\nd\n"
  expect play.send("ann", "READY 3\n") == "HOST 3 ann\nREPLAYED 3 2-4 1-2\n"
}

test "a handover outlasts repeats, arrivals and refusals" {
  var play = running_match()
  expect play.send("ann", "HANDOVER 1 cat\nHANDOVER 1 cat\n") == "HANDING 1 cat\n"
  for name in ["bob", "cat"] { expect play.receive(name).count("HANDING 1 cat\n") == 1 }
  play.join("dan", "")
  expect play.receive("dan").ends_with("HANDING 1 cat\n")
  play.discard_output()

  expect play.send("ann", "HANDOVER 1 dan\nHANDOVER 1 ann\nHANDOVER 1 zed\n")
    == "ERR HANDOVER add_ons\nERR HANDOVER unknown\nERR HANDOVER unknown\n"
  expect play.send("bob", "TAKE 1\n") == "ERR TAKE unknown\n"
  expect play.send("cat", "TAKE 2\nTAKE 1\n") == "ERR TAKE unknown\nMOVING 2 cat\nRESTORE 2 0\n"
}

test "a handover that was called off stays off when the heir gets the add-on or comes back" {
  var play = running_match()
  _ = play.send("cat", "HAVE trains\n")
  told = "HANDING 1 cat\nUSING trains boats\nHANDING 1 -\n"
  expect play.send("ann", "HANDOVER 1 cat\nUSING 1 trains boats\n") == told
  expect play.receive("bob") == told
  expect play.receive("cat").replace("SNAPSHOT 0 0 trains\n", "") == told
  expect play.send("cat", "HAVE trains boats\nTAKE 1\n") == "SUCCESSOR cat\nERR TAKE unknown\n"

  _ = play.receive("bob")
  expect play.send("ann", "HANDOVER 1 cat\n") == "SUCCESSOR cat\nHANDING 1 cat\n"
  play.resume("cat", "trains boats")
  told_again = "PLAYER cat away\nPLAYER cat here\nHANDING 1 -\n"
  expect play.receive("ann") == told_again and play.receive("bob") == "HANDING 1 cat\n{told_again}"
  expect play.send("cat", "TAKE 1\n").ends_with("ERR TAKE unknown\n")
  expect play.room.status() == :hosted(1, "ann")
}

test "an heir who is still downloading when the host is lost has no claim to the match" {
  var play = running_match()
  play.save_snapshot(size: 4 << 20)
  while play.send("bob", "PONG 0\n") != "" {}
  _ = play.send("ann", "HANDOVER 1 cat\n")
  expect play.send("cat", "TAKE 1\n").ends_with("ERR TAKE not_ready\n")
  play.discard_output()

  play.hang_up("ann")
  expect play.receive("bob") == "PLAYER ann away\nMOVING 2 bob\nSUCCESSOR cat\nRESTORE 2 0\n"
  expect play.send("cat", "TAKE 1\n")
    == "PLAYER ann away\nMOVING 2 bob\nSUCCESSOR cat\nERR TAKE unknown\n"
}

// ## Preferring a player

test "a preferred player ranks first even without an add-on that's in play, and the rest as usual" {
  var play = running_match()
  play.join("dan", "trains")
  _ = play.send("ann", "USING 1 trains boats\n")
  expect play.send("ann", "RANKS\nPREFER 1 dan\nRANKS\n")
    == "RANKS cat bob dan\nSUCCESSOR dan\nRANKS dan cat bob\n"

  play.lose("ann", each(Loss.all))
  expect play.room.status() == :moving(2, "dan") and play.room.this_term.preferred is none
}

test "a preferred player is passed over for as long as it lacks an add-on that the snapshot needs" {
  var play = running_match()
  play.join("dan", "")
  play.discard_output()
  expect play.send("ann", "PREFER 1 dan\nRANKS\n") == "RANKS bob cat\n"
  expect play.send("dan", "HAVE trains\n") == "SUCCESSOR dan\nSNAPSHOT 0 0 trains\n"

  _ = play.send("ann", "SNAPSHOT 1 0 0 boats\n")
  expect play.receive("dan") == "SUCCESSOR cat\n"
  expect play.send("dan", "HAVE boats\nHAVE\n")
    == "SUCCESSOR dan\nSNAPSHOT 0 0 boats\nSUCCESSOR cat\n"
  play.hang_up("ann")
  expect play.room.status() == :moving(2, "cat")
}

test "a refused PREFER leaves the preference, and the snapshot that's being sent, as they were" {
  var play = running_match()
  play.join("eve", "trains")
  _ = play.send("eve", "LEAVE\n")
  _ = play.send("ann", "PREFER 1 cat\nSNAPSHOT 1 0 1 trains\n")
  play.discard_output()

  (sender, words, reason) = each(
    ("bob", "1 zed", "not_host"),
    ("cat", "1 -", "not_host"),
    ("ann", "0 -", "not_host"),
    ("ann", "2 zed", "not_host"),
    ("ann", "1 ann", "unknown"),
    ("ann", "1 eve", "unknown"),
    ("ann", "1 Bob", "unknown"),
  )
  expect play.send(sender, "PREFER {words}\n") == "ERR PREFER {reason}\n"
  expect play.send("ann", "PART 1 1\nx\nRANKS\n") == "SAVED 0\nRANKS cat bob\n"
}

test "a host can't prefer anyone before it's ready" {
  var play = running_match()
  play.hang_up("ann")
  expect play.send("bob", "PREFER 2 {each("cat", "zed", "-")}\n")
    .ends_with("ERR PREFER not_ready\n")
}

test "a preference outlasts its player's connection, but not its seat" {
  var play = running_match()
  _ = play.send("ann", "PREFER 1 cat\n")
  loss = each(Loss.all)
  play.lose("cat", loss)
  has_lapsed = each(false, true) and loss is :hang_up | :silence
  play.beat_after(if has_lapsed { 5m } else { 5m - 1ms })

  has_seat = loss is not :leave and not has_lapsed
  if has_seat { play.resume("cat", "trains") } else { play.join("cat", "trains") }
  expect play.send("ann", "RANKS\n").ends_with(if has_seat { " cat bob\n" } else { " bob cat\n" })
}

test "a preference outlasts other players' seats" {
  var play = running_match()
  for name in ["dan", "eve"] { play.join("{name}", "trains") }
  _ = play.send("ann", "PREFER 1 cat\n")
  _ = play.send("dan", "LEAVE\n")
  play.hang_up("eve")
  play.beat_after(5m)
  expect play.send("ann", "RANKS\n").ends_with("PLAYER eve gone\nRANKS cat bob\n")
}

test "a preference for a player who is away ends with its term, even if the same host is chosen" {
  var play = running_match()
  play.hang_up("cat")
  _ = play.send("ann", "PREFER 1 cat\n")
  _ = play.send("bob", "HAVE\n")
  if each(false, true) {
    play.hang_up("ann")
    expect play.room.status() == :waiting
  }

  play.resume("ann", "trains")
  _ = play.send("bob", "HAVE trains\n")
  play.resume("cat", "trains")
  expect play.send("ann", "READY 2\nRANKS\n").ends_with("RANKS bob cat\n")
}

test "a preference ends when the match begins to wait" {
  var play = running_match()
  _ = play.send("cat", "HAVE trains\n")
  _ = play.send("ann", "PREFER 1 cat\nSNAPSHOT 1 0 0 boats\nLEAVE\n")
  expect play.room.status() == :waiting and play.room.this_term.preferred is none
}

test "a match doesn't go to a preferred player who is dropped in the same beat as the host" {
  var play = running_match()
  _ = play.send("ann", "PREFER 1 cat\n")
  for _ in 0..6 { play.ping([("bob", 10ms)]) }
  expect play.room.status() == :moving(2, "bob")
}

// ## Whole preferences

const uneven_links: [(Str, Duration)] = [("ann", 20ms), ("bob", 20ms), ("cat", 400ms)]

// Ann hosts, and Bob is the successor because Cat's link is slow.
fn uneven_match() -> Play fails Refusal {
  var play = running_match()
  for _ in 0..3 { play.ping(uneven_links) }
  play
}

fn Play.expect_all_told(edit self, names: [Str], lines: Str) {
  for name in names { expect @receive(name) == lines }
}

test "a preferred player is the successor and is sent the snapshot, until nobody is preferred" {
  var play = uneven_match()
  play.save_world(position: 0)
  play.discard_output()
  expect play.send("ann", "PREFER 1 cat\n") == "SUCCESSOR cat\n"
  expect play.receive("bob") == "SUCCESSOR cat\n"
  expect play.receive("cat") == "SUCCESSOR cat\nSNAPSHOT 0 5 trains\nPART 5\nworld\n"
  expect play.send("ann", "PREFER 1 cat\n") == ""
  play.expect_all_told(["bob", "cat"], "")

  for _ in 0..10 { play.ping(uneven_links) }
  expect play.send("ann", "RANKS\n") == "RANKS cat bob\n"
    and play.room.status() == :hosted(1, "ann")
  expect play.send("ann", "PREFER 1 -\n") == "SUCCESSOR bob\n"
  play.expect_all_told(["bob", "cat"], "SUCCESSOR bob\n")
}

test "a preferred player takes over when the host is lost, and gets the replay" {
  var play = uneven_match()
  _ = play.send("ann", "PREFER 1 cat\n")
  _ = play.send("bob", "INPUT 1 1\na\n")
  play.discard_output()

  play.hang_up("ann")
  moved = "PLAYER ann away\nMOVING 2 cat\nSUCCESSOR bob\n"
  expect play.receive("bob") == moved
  expect play.receive("cat") == "{moved}RESTORE 2 1\nINPUT 1 bob 1 1\na\n"
  _ = play.send("cat", "READY 2\n")
  expect play.receive("bob") == "HOST 2 cat\nREPLAYED 2 1-1 1-1\n"
}

test "a preference waits for a player who is away, and doesn't pass to a newcomer with its name" {
  var play = uneven_match()
  play.hang_up("cat")
  expect play.send("ann", "PREFER 1 cat\n") == "PLAYER cat away\n"
  expect play.receive("bob") == "PLAYER cat away\n"

  play.resume("cat", "trains")
  play.expect_all_told(["ann", "bob"], "PLAYER cat here\nSUCCESSOR cat\n")
  expect play.send("cat", "LEAVE\n").ends_with("SUCCESSOR cat\nSNAPSHOT 0 0 trains\nBYE left\n")
  play.expect_all_told(["ann", "bob"], "PLAYER cat gone\nSUCCESSOR bob\n")

  play.join("cat", "trains")
  play.expect_all_told(["ann", "bob"], "PLAYER cat here\n")
  for _ in 0..3 { play.ping(uneven_links) }
  expect play.send("ann", "RANKS\n") == "RANKS bob cat\n"
}

test "a preference outlasts refusals, and gives way to the host's next one" {
  var play = uneven_match()
  _ = play.send("ann", "PREFER 1 cat\n")
  play.discard_output()
  expect play.send("bob", "PREFER 1 bob\n") == "ERR PREFER not_host\n"
  expect play.send("ann", "PREFER 2 bob\nPREFER 1 ann\nPREFER 1 zed\nRANKS\n")
    == "ERR PREFER not_host\nERR PREFER unknown\nERR PREFER unknown\nRANKS cat bob\n"

  expect play.send("ann", "PREFER 1 bob\n") == "SUCCESSOR bob\n"
  play.expect_all_told(["bob", "cat"], "SUCCESSOR bob\n")
}

test "a preference neither names an heir nor stops one, and ends with the handover" {
  var play = uneven_match()
  told = "HANDING 1 bob\nSUCCESSOR cat\n"
  expect play.send("ann", "HANDOVER 1 bob\nPREFER 1 cat\n") == told and play.receive("bob") == told
  expect play.send("cat", "TAKE 1\n") == "{told}SNAPSHOT 0 0 trains\nERR TAKE unknown\n"

  moved = "MOVING 2 bob\nSUCCESSOR ann\n"
  expect play.send("bob", "TAKE 1\nPREFER 2 cat\n") == "{moved}RESTORE 2 0\nERR PREFER not_ready\n"
  play.expect_all_told(["ann", "cat"], moved)
}

test "a frozen host is replaced by the player whom it preferred" {
  var play = uneven_match()
  _ = play.send("ann", "PREFER 1 cat\n")
  _ = play.send("bob", "STUCK 1\n")
  for _ in 0..30 { play.ping(uneven_links) }
  expect play.room.status() == :hosted(1, "ann")

  play.room.beat(5, play.now)
  expect play.receive("ann").ends_with("BYE stalled\n")
  for name in ["bob", "cat"] { expect play.receive(name).contains("MOVING 2 cat\n") }
}

// ## A frozen host

// Gives the match a beat after that long, in which nobody counts as silent.
fn Play.beat_after(edit self, time: Duration) {
  @now += time
  @room.beat(600, @now)
}

// Ann has exactly this long left, and then Bob gets the match.
fn Play.expect_time_left(edit self, time: Duration) {
  @beat_after(time - 1ms)
  expect @room.status() == :hosted(1, "ann")
  @beat_after(1ms)
  expect @room.status() == :moving(2, "bob") and @receive("ann").ends_with("BYE stalled\n")
}

test "any player can have the host asked to save, but only once, and only in its term" {
  var play = running_match()
  expect play.send("cat", "STUCK 0\nSTUCK 2\n") == "ERR STUCK unknown\nERR STUCK unknown\n"
  expect play.send(each("ann", "bob", "cat"), "STUCK 1\nSTUCK 1\n") + play.receive("ann")
    == "SAVE 1\n"
  expect play.receive("bob") == "" and play.receive("cat") == ""
  play.expect_time_left(30s)
}

test "there's nobody to ask while the match waits for a host" {
  var play = running_match()
  _ = play.send("cat", "LEAVE\n")
  _ = play.send("ann", "SNAPSHOT 1 0 0 boats\nLEAVE\n")
  expect play.send("bob", "STUCK 1\n").ends_with("ERR STUCK unknown\n")
}

test "each SNAPSHOT or PART for its term gives the host 30 seconds afresh, even a refused one" {
  var play = running_match()
  _ = play.send("ann", "SNAPSHOT 1 0 2\nSTUCK 1\n")
  play.now += 20s
  play.room.is_over_quota = each(false, true)
  _ = play.send(
    "ann",
    each(
      "SNAPSHOT 1 0 5\n",
      "SNAPSHOT 1 9 0\n",
      "SNAPSHOT 1 0 67108865\n",
      "SNAPSHOT 1 0 0 planes\n",
      "PART 1 1\na\n",
      "PART 1 0\n\n",
      "PART 1 3\nabc\n",
    ),
  )
  play.expect_time_left(30s)
}

test "nothing else buys the host time" {
  var play = running_match()
  _ = play.send("bob", "STUCK 1\n")
  play.now += 20s
  (sender, frames) = each(
    ("ann", "SNAPSHOT 2 0 0\nPART 0 0\n\n"),
    ("ann", "SEND 1 * 0\n\nUSING 1\nREADY 1\nINPUT 1 0\n\nHAVE trains\nRANKS\nPONG 0\nSTUCK 1\n"),
    ("ann", "HANDOVER 1 cat\n"),
    ("ann", "PREFER 1 bob\n"),
    ("cat", "SNAPSHOT 1 0 0\nPART 1 0\n\nSTUCK 1\n"),
  )
  _ = play.send(sender, frames)
  play.expect_time_left(10s)
}

test "a host who keeps sending a snapshot stays, and saving it ends the demand" {
  var play = running_match()
  _ = play.send("ann", "SNAPSHOT 1 0 10\n")
  _ = play.send("bob", "STUCK 1\n")
  for _ in 0..10 {
    play.beat_after(30s - 1ms)
    _ = play.send("ann", "PART 1 1\nx\n")
  }

  // A snapshot that nobody asked for has no time limit.
  _ = play.send("ann", "SNAPSHOT 1 0 10\n")
  play.beat_after(1h)
  expect play.send("ann", "STUCK 1\n") == "SAVE 1\n"
  play.expect_time_left(30s)
}

test "a demand ends with its term, whether the host is lost or hands over" {
  var play = running_match()
  _ = play.send("ann", "STUCK 1\n" + each("LEAVE\n", "HANDOVER 1 bob\n"))
  _ = play.send("bob", "TAKE 1\nREADY 2\n")
  play.beat_after(1m)
  expect play.send("bob", "STUCK 2\n").ends_with("SAVE 2\n")
}

test "a frozen host stays if the only player who could replace it is dropped in the same beat" {
  var play = running_match()
  is_cat_able = each(true, false)
  if not is_cat_able { _ = play.send("cat", "HAVE\n") }
  _ = play.send("bob", "STUCK 1\n")
  play.now += 25s
  for _ in 0..6 {
    for name in ["ann", "cat"] { play.room.hear(play.connections[name]) }
    play.ping([])
  }

  expect not play.room.is_connected(play.connections["bob"])
  expect play.room.status() == if is_cat_able { :moving(2, "cat") } else { :hosted(1, "ann") }
}

test "a host who is out of time but can't be replaced may still buy more" {
  var play = running_match()
  for name in ["bob", "cat"] { _ = play.send(name, "HAVE\nSTUCK 1\n") }
  play.beat_after(1m)
  _ = play.send("ann", "SNAPSHOT 1 0 1\n")
  _ = play.send("bob", "HAVE trains\n")
  play.expect_time_left(30s)
}

// ## The quota

test "a match that's over its quota can still be asked to save, and handed over" {
  var play = running_match()
  play.room.is_over_quota = true
  expect play.send("ann", "STUCK 1\nHANDOVER 1 cat\n") == "SAVE 1\nHANDING 1 cat\n"
  expect play.send("cat", "TAKE 1\n").ends_with("MOVING 2 cat\nRESTORE 2 0\n")
}

test "over the quota, a host can still prefer a player" {
  var play = running_match()
  play.room.is_over_quota = true
  expect play.send("ann", "PREFER 1 cat\n") == "SUCCESSOR cat\n"
  expect play.receive("cat") == "SUCCESSOR cat\nSNAPSHOT 0 0 trains\n"
}

test "over the quota, a short request can't have much more queued in reply" {
  var play = running_match()
  play.room.is_over_quota = true
  expect play.send("ann", "USING 1 boats\nRANKS\n") == "ERR USING full\nERR RANKS full\n"
  expect play.receive("bob") == ""
}
