// The helpers for the tests of room.stet and of all its parts, and then the tests of seats. Those
// tests drive one match by the frames that its players would send, on a clock of their own.

// A match, and the latest connection of each of its players.
type Play {
  room: Room,
  now: MonotonicTime = MonotonicTime.distant_past(),
  connections: Map<Text, ConnectionId> = Map(),
}

// ## What players do

fn arrival(name: Name, add_ons: Str) -> Arrival {
  owned = Set.of(add_ons.words().filter_map(word => AddOn.of(word)))
  Arrival { name, add_ons: owned, bell: tasks.Notify.new() }
}

fn Play.join(edit self, name: Name, add_ons: Str) fails Refusal {
  @connections[name] = @room.join(arrival(name, add_ons), "{name}-token", @now)
}

fn Play.resume(edit self, name: Name, add_ons: Str) fails Refusal {
  @connections[name] = @room.resume(arrival(name, add_ons), "{name}-token", @now)
}

fn Play.hang_up(edit self, name: Str) { @room.hang_up(@connections[name], @now) }

type Loss = hang_up | leave | resume | silence

fn Play.lose(edit self, name: Name, loss: Loss) fails Refusal {
  match loss {
    :hang_up => @hang_up(name)
    :leave => _ = @send(name, "LEAVE\n")
    :resume => @resume(name, "trains")
    :silence => for _ in 0..6 {
      for other, connection in @connections {
        if other != name { @room.hear(connection) }
      }

      @room.beat(5, @now)
    }
  }
}

fn Room.handle_frames(edit self, connection: ConnectionId, frames: [u8], now: MonotonicTime) {
  var rest = frames
  while not rest.is_empty() {
    :whole(request, size) = protocol.parse_frame(rest) else panic("a bad frame")
    @handle(connection, request, now)
    rest = rest[size..]
  }
}

// Returns all that the player has been sent since it last looked.
fn Play.send(edit self, name: Str, frames: Str) -> Text {
  @room.handle_frames(@connections[name], frames, @now)
  @room.drop_slow_players(@now)
  @room.take_output(@connections[name]).bytes.utf8_lossy()
}

// Ann saves a snapshot of that many bytes, which needs no add-ons.
fn Play.save_snapshot(edit self, size: Size) {
  world = "x".repeat(size)
  parts = world.bytes.chunks(64 << 10).map(part => "PART 1 {part.size}\n{part.utf8_lossy()}\n")
  expect @send("ann", "SNAPSHOT 1 0 {size}\n{parts.join("")}").ends_with("SAVED 0\n")
}

// Ann saves the five bytes `world`, which need trains and have the inputs up to that position.
fn Play.save_world(edit self, position: Int) {
  expect @send("ann", "SNAPSHOT 1 {position} 5 trains\nPART 1 5\nworld\n")
    .ends_with("SAVED {position}\n")
}

// ## What they're told

fn Play.receive(edit self, name: Str) -> Text { @send(name, "") }

fn Play.discard_output(edit self) {
  for name in @connections.keys() { _ = @receive(name) }
}

fn Play.expect_all_told(edit self, names: [Str], lines: Str) {
  for name in names { expect @receive(name) == lines }
}

// Ann has exactly this long left, and then Bob gets the match.
fn Play.expect_time_left(edit self, time: Duration) {
  @beat_after(time - 1ms)
  expect @room.status() == :hosted(1, "ann")
  @beat_after(1ms)
  expect @room.status() == :moving(2, "bob") and @receive("ann").ends_with("BYE stalled\n")
}

// ## Time and links

// Gives the match a beat after that long, in which nobody counts as silent.
fn Play.beat_after(edit self, time: Duration) {
  @now += time
  @room.beat(600, @now)
}

// Passes a second, in which each of these players answers its ping after that long, in order.
fn Play.ping(edit self, round_trips: [(Str, Duration)]) {
  start = @now
  @room.beat(5, start)
  for (name, round_trip) in round_trips {
    ping =
      @receive(name).lines().first_where(line => line.starts_with("PING ")) else panic("no ping")
    @room.handle_frames(@connections[name], "{ping.replace("PING", "PONG")}\n", start + round_trip)
  }

  @now = start + 1s
}

// A link that carries one byte after another. `pongs` are the answers that are on their way back.
type Wire { name: Text, busy_until: MonotonicTime, pongs: Deque<(MonotonicTime, Text)> = Deque() }

type Speed { bytes_per_ms: Int, round_trip_ms: Int }
  where 20 <= bytes_per_ms <= 200 and 0 <= round_trip_ms <= 400

fn Play.carry(edit self, edit wire: Wire, speed: Speed) {
  for line in @receive(wire.name).lines() {
    wire.busy_until = max(wire.busy_until, @now) + 1ms * (line.size + 1) / speed.bytes_per_ms
    if line.strip_prefix("PING ") is some(id) {
      wire.pongs.push_back((wire.busy_until + speed.round_trip_ms * 1ms, "PONG {id}\n"))
    }
  }

  while wire.pongs.first() is some((due, pong)) and due <= @now {
    @room.handle_frames(@connections[wire.name], pong, due)
    wire.pongs.pop_front()
  }
}

// ## Matches to start from

// Ann hosts a match with trains. Bob is the successor, and Cat has boats as well.
fn running_match() -> Play fails Refusal {
  var play = Play { room: Room.new("code", arrival("ann", "trains").add_ons) }
  play.join("ann", "trains boats")
  play.join("bob", "trains")
  play.join("cat", "trains boats")
  _ = play.send("ann", "READY 1\n")
  play.discard_output()
  play
}

const uneven_links: [(Str, Duration)] = [("ann", 20ms), ("bob", 20ms), ("cat", 400ms)]

// Ann hosts, and Bob is the successor because Cat's link is slow.
fn uneven_match() -> Play fails Refusal {
  var play = running_match()
  for _ in 0..3 { play.ping(uneven_links) }
  play
}

// Ann has handed over to Cat, who is ready. Each step on the way is checked.
fn match_handed_to_cat() -> Play fails Refusal {
  var play = running_match()
  _ = play.send("bob", "INPUT 1 1\na\nINPUT 2 1\nb\n")
  play.save_world(position: 1)
  play.discard_output()

  expect play.send("ann", "HANDOVER 1 cat\n") == "HANDING 1 cat\n"
  expect play.receive("bob") == "HANDING 1 cat\n"
  expect play.receive("cat") == "HANDING 1 cat\nSNAPSHOT 1 5 trains\nPART 5\nworld\n"
  expect play.send("ann", "SEND 1 * 1\ns\nINPUT 1 1\nc\n") == "ACK 1\nINPUT 3 ann 1 1\nc\n"
  play.expect_all_told(["bob", "cat"], "STATE 1 1\ns\n")

  expect play.send("cat", "TAKE 1\n")
    == "MOVING 2 cat\nRESTORE 2 2\nINPUT 2 bob 2 1\nb\nINPUT 3 ann 1 1\nc\n"
  expect play.send("cat", "READY 2\n") == "HOST 2 cat\nREPLAYED 2 2-3 -\n"
  expect play.receive("ann") == "MOVING 2 cat\nHOST 2 cat\nREPLAYED 2 2-3 1-1\n"
  expect play.receive("bob") == "MOVING 2 cat\nHOST 2 cat\nREPLAYED 2 2-3 2-2\n"
  play
}

// ## Seats

test "a match has 64 seats, and one whose player is away is held for five minutes" {
  var play = running_match()
  for i in 3..64 { play.join("p{i}", "") }
  play.hang_up("cat")
  expect play.send("ann", "SEND 1 cat 0\n\n").ends_with("ERR SEND unknown\n")

  play.room.beat(5, play.now + 5m - 1ms)
  expect play.join("dan", "") fails :full
  expect play.join("cat", "") fails :name_taken
  expect not play.receive("ann").contains("gone")

  play.room.beat(5, play.now + 5m)
  expect play.receive("ann") == "PLAYER cat gone\n"
  expect play.resume("cat", "") fails :unknown
  play.join("dan", "")
}

test "nobody gets in once the last seat is given up or lapses, though a goodbye is still unread" {
  var play = running_match()
  for name in ["ann", "bob"] { _ = play.send(name, "LEAVE\n") }
  play.room.dismiss(play.connections["cat"], each(:left, :slow), play.now)
  play.beat_after(5m)
  expect not play.room.is_over()
  expect play.join("dan", "trains") fails :unknown
  expect play.resume("cat", "trains") fails :unknown
  expect play.receive("cat").contains("BYE") and play.room.is_over()
}

test "a newcomer is told the add-ons now in play, and who is away" {
  var play = running_match()
  _ = play.send("ann", "USING 1 trains boats\n")
  play.hang_up("cat")
  play.join("dan", "")
  expect play.receive("dan")
    == "WELCOME code dan-token 0\nUSING trains boats\n"
      + "PLAYER ann here\nPLAYER bob here\nPLAYER cat away\nPLAYER dan here\n"
      + "HOST 1 ann\nREPLAYED 1 - -\nSUCCESSOR bob\n"
}

test "any request shows that a player is still there, even one that's refused" {
  var play = running_match()
  frame = each("INPUT 1 0\n\n", "RANKS\n", "READY 9\n")
  for _ in 0..10 {
    play.room.beat(5, play.now)
    expect not play.send("cat", frame).contains("BYE")
  }

  expect play.room.status() == :moving(2, "cat")
}
