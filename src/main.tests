// These tests run the real main on a simulated network and clock.
import tasks
import server/scenarios { checkpoint, close, send_sigterm, wait, write_bytes, write_bytes_until }

with scenarios

fn with_server(scenario: fn()) {
  scenarios.run(main, settings: ["--listen", "127.0.0.1:8090"], scenario)
}

// ## Helpers for sending and reading

// One side of a conversation, which answers each ping that it reads, and keeps the other lines.
data Client { unsent: Text = "", heard: Text = "" }

fn Client.read(edit self, line: Str) {
  if line.strip_prefix("PING ") is some(id) {
    @unsent.add("PONG {id}\n")
  } else {
    @heard.add("{line}\n")
  }
}

fn Client.take_unsent(edit self) -> Text { replace(edit @unsent, "") }

// Sends text on the named connection, which stays open, and returns what arrives soon after.
fn send(connection: Str, text: Str, patience: Duration = 20ms) -> Text {
  var client = Client { unsent: text }
  loop {
    reply = write_bytes(connection, client.take_unsent(), patience)
    for line in reply.bytes().utf8_lossy().lines() { client.read(line) }
    if client.unsent.is_empty() or reply.is_closed() { return client.heard }
  }
}

// A simulation resumes tasks late, so a reply takes longer there.
fn send_in_race(connection: Str, text: Str) -> Text { send(connection, text, patience: 300ms) }

fn receive(connection: Str) -> Text { send(connection, "") }

// Keeps a connection alive for about that long, and returns what it was sent.
fn listen(connection: Str, time: Duration) -> Text {
  start = checkpoint().at
  var heard = ""
  while checkpoint().at - start < time.ms() {
    heard.add(receive(connection))
    wait(200ms)
  }

  heard
}

// These players all answer pings alike for about that long. Returns what each was sent.
fn listen_together(connections: [Str], time: Duration) -> List<Text> {
  tasks.map(connections, connection => listen(connection, time))
}

// Answers pings until the connection is sent this line, or the scene's clock reaches the deadline.
fn is_told_by(connection: Str, wanted: Str, deadline: Int) -> Bool {
  var client = Client {}
  while checkpoint().at < deadline {
    left = (deadline - checkpoint().at) * 1ms
    reply = write_bytes_until(
      connection,
      client.take_unsent(),
      left,
      so_far => so_far.bytes().ends_with("\n"),
    )
    for line in reply.bytes().utf8_lossy().lines() {
      if line == wanted { return true }
      client.read(line)
    }
  }

  false
}

// Sends a first line and reads 60 KB a second, as far as a `RESTORE` or a `BYE`. A ping is only
// answered when it's reached.
fn download_slowly(connection: Str, first_line: Str) -> Text {
  start = checkpoint().at
  var client = Client { unsent: "{first_line}\n" }, unread = Deque<Text>(), bytes_read = 0
  loop {
    if not client.unsent.is_empty() or unread.is_empty() {
      arrived = write_bytes(connection, client.take_unsent(), 20ms).bytes().utf8_lossy()
      for line in arrived.lines() { unread.push_back(line) }
    }

    line = unread.pop_front() else continue
    bytes_read += line.size + 1
    wait(max(start + bytes_read / 60 - checkpoint().at, 0) * 1ms)
    client.read(line)
    if line.starts_with("RESTORE ") or line.starts_with("BYE ") { return client.heard }
  }
}

// ## Helpers for starting a match

data Welcome { code: Text, token: Text, rest: Text }

// Sends a first line. `rest` is all that follows the token.
fn greet(connection: Str, line: Str) -> Welcome {
  reply = send(connection, "{line}\n")
  ["WELCOME", code, token, ..] = reply.words().list() else panic("not welcome: {reply}")
  Welcome { code, token, rest: reply.trim_prefix("WELCOME {code} {token} ") }
}

// Ann hosts a match with trains, and may have saved `world`. Each guest's first line ends with
// these words. Returns the match's code.
fn start_match(guests: [Str], has_saved: Bool = false) -> Text {
  code = greet("ann", "CREATE ann trains").code
  snapshot = if has_saved { "SNAPSHOT 1 0 5 trains\nPART 1 5\nworld\n" } else { "" }
  _ = send("ann", "READY 1\n{snapshot}")
  for guest in guests { _ = greet(guest.cut(' ').0, "JOIN {code} {guest}") }
  _ = receive("ann")
  for guest in guests { _ = receive(guest.cut(' ').0) }
  code
}

const trio: [Str] = ["ann", "bob", "cy"]

// ## Codes, tokens and seats

test "each match has its own code, and each seat its own token" {
  with_server(() => {
    first = greet("a", "CREATE ann")
    second = greet("b", "CREATE ann")
    expect Set.of([first.code, first.token, second.code, second.token]).size == 4
    expect first.code.size == 32 and first.token.size == 32
  })
}

test "players see each other come and go, and only the token gets a seat back" {
  with_server(() => {
    code = greet("ann", "CREATE ann").code
    bob = greet("bob", "JOIN {code} bob")
    expect bob.rest.starts_with("0\nUSING\nPLAYER ann here\nPLAYER bob here\n")
    expect receive("ann").starts_with("PLAYER bob here\n")

    close("bob")
    expect receive("ann").starts_with("PLAYER bob away\n")
    expect send("thief-1", "JOIN {code} bob\n") == "BYE name_taken\n"
    expect send("thief-2", "RESUME {code} bob {code}\n") == "BYE unknown\n"
    expect send("thief-3", "RESUME {code} ann {bob.token}\n") == "BYE unknown\n"

    _ = greet("bob-2", "RESUME {code} bob {bob.token}")
    _ = greet("bob-3", "RESUME {code} bob {bob.token}")
    expect receive("bob-2") == "BYE replaced\n"

    _ = receive("ann")
    expect send("bob-3", "LEAVE\n") == "BYE left\n"
    expect receive("ann").starts_with("PLAYER bob gone\n")
    expect send("bob-4", "RESUME {code} bob {bob.token}\n") == "BYE unknown\n"
  })
}

// Ways to get a secret slightly wrong.
fn near_misses(secret: Str) -> List<Text> {
  other = if secret.ends_with("0") { "1" } else { "0" }
  [secret[..31], "{secret[..31]}{other}", "{secret}0", secret[1..], "-"]
}

test "a wrong code or token tells a stranger nothing, and the match doesn't notice" {
  with_server(() => {
    ann = greet("ann", "CREATE ann")
    elsewhere = greet("other-ann", "CREATE ann")
    var guesses: List<Text> = [
      "RESUME {ann.code} ann {elsewhere.token}",
      "RESUME {elsewhere.code} ann {ann.token}",
      "RESUME {ann.code} nobody {ann.token}",
      "JOIN {ann.token} bob",
    ]

    for token in near_misses(ann.token) { guesses.push("RESUME {ann.code} ann {token}") }
    for code in near_misses(ann.code) {
      guesses.append(["JOIN {code} ann", "JOIN {code} bob", "RESUME {code} ann {ann.token}"])
    }

    replies = tasks.map_index(guesses.size, i => send("guess-{i}", "{guesses[i]}\nLEAVE\n"))
    expect replies.all(reply => reply == "BYE unknown\n")
    expect receive("ann") == "" and receive("other-ann") == ""
  })
}

test "matches with the same names in them hear nothing of each other" {
  with_server(() => {
    for host in ["ann-1", "ann-2"] {
      code = greet(host, "CREATE ann").code
      _ = greet(host.replace("ann", "bob"), "JOIN {code} bob")
    }

    for name in ["ann-2", "bob-2"] { _ = receive(name) }
    _ = send("bob-1", "INPUT 1 1\na\n")
    _ = send("ann-1", "READY 1\nSEND 1 * 1\nb\nSNAPSHOT 1 1 0\nLEAVE\n")
    expect receive("bob-1").ends_with("RESTORE 2 0\n")
    expect receive("ann-2") == "" and receive("bob-2") == ""
  })
}

test "of players who ask for one name at once, only one gets it" {
  with_server(() => {
    code = greet("ann", "CREATE ann").code
    replies =
      simulate(only: [], () => tasks.map_index(3, i => send_in_race("b{i}", "JOIN {code} bob\n")))
    expect replies.count(reply => reply == "BYE name_taken\n") == 2
  })
}

test "a name's input numbers carry on when it leaves and joins again, but its token doesn't" {
  with_server(() => {
    code = start_match([], has_saved: true)
    first = greet("bob", "JOIN {code} bob trains")
    expect send("bob", "INPUT 1 1\na\nINPUT 2 1\nb\nLEAVE\n") == "ACK 1\nACK 2\nBYE left\n"

    second = greet("bob-2", "JOIN {code} bob trains")
    expect second.token != first.token and second.rest.starts_with("2\n")
    expect send("bob-2", "INPUT 1 1\nz\nINPUT 3 1\nc\n") == "ACK 2\nACK 3\n"

    arrived = "PLAYER bob here\nSUCCESSOR bob\n"
    expect receive("ann")
      == "{arrived}INPUT 1 bob 1 1\na\nINPUT 2 bob 2 1\nb\nPLAYER bob gone\nSUCCESSOR -\n"
        + "{arrived}INPUT 3 bob 3 1\nc\n"
    expect send("bob-3", "RESUME {code} bob {first.token} trains\n") == "BYE unknown\n"
  })
}

// ## The end of a match

test "a match that everyone has dropped out of is kept for five minutes" {
  with_server(() => {
    ann = greet("ann", "CREATE ann")
    close("ann")
    wait(295s)
    _ = greet("back", "RESUME {ann.code} ann {ann.token}")
    close("back")
    wait(305s)
    expect send("late", "JOIN {ann.code} bob\n") == "BYE unknown\n"
  })
}

test "a match can't be joined once its last player has left, however far behind that player is" {
  with_server(() => {
    code = start_match(["bob trains"], has_saved: true)
    burst = "SEND 1 bob 65536\n{"x".repeat(65_536)}\n".repeat(48)
    expect send("ann", "{burst}LEAVE\n") == "BYE left\n"
    _ = write_bytes_until("bob", "LEAVE\n", 0s, _ => true)

    for pause in [1s, 19s] {
      wait(pause)
      expect send("cy-{pause}", "JOIN {code} cy trains\n") == "BYE unknown\n"
    }
  })
}

// ## Frames and mistakes

test "a frame may arrive in pieces, and the host's traffic goes on meanwhile" {
  with_server(() => {
    code = greet("ann", "CREATE ann").code
    _ = send("ann", "READY 1\n")
    _ = greet("bob", "JOIN {code} bob")
    expect send("bob", "INPUT 1 4\nju") == ""
    _ = send("ann", "SEND 1 * 2\nhi\n")
    expect send("bob", "mp\n") == "STATE 1 2\nhi\nACK 1\n"
    expect receive("ann") == "INPUT 1 bob 1 4\njump\n"
  })
}

test "each frame has a minute to arrive, even in a stream that's always partway through one" {
  with_server(() => {
    _ = greet("ann", "CREATE ann")
    _ = send("ann", "READY 1\nRAN")
    for _ in 0..30 {
      wait(3s)
      expect write_bytes("ann", "KS\nRAN", 20ms).bytes().ends_with("RANKS\n")
    }

    for _ in 0..19 {
      wait(3s)
      expect write_bytes("ann", " ", 20ms).end is :gave_up
    }

    wait(2s)
    expect write_bytes("ann", " ", 2s).end is :truncated
  })
}

test "a bad line closes the connection" {
  with_server(() => {
    bad = each("HELLO\n", "CREATE\n", "CREATE a*n\n", "\n", "x".repeat(70_000))
    _ = greet("member", "CREATE ann")
    reply = write_bytes(each("stranger", "member"), bad, 1s)
    expect reply.bytes() == "BYE malformed\n" and reply.is_closed()
  })
}

test "a bad line costs a player its connection, but not its seat or the input before it" {
  with_server(() => {
    code = start_match([], has_saved: true)
    token = greet("bob", "JOIN {code} bob trains").token
    _ = receive("ann")

    expect send("bob", "INPUT 1 1\na\nREADY 1 now\n") == "ACK 1\nBYE malformed\n"
    expect receive("ann") == "INPUT 1 bob 1 1\na\nPLAYER bob away\nSUCCESSOR -\n"
    expect greet("bob-2", "RESUME {code} bob {token} trains").rest.starts_with("1\n")
  })
}

test "a mistyped name is refused, and the preference and the handover stand" {
  with_server(() => {
    _ = start_match(["bob trains", "cy trains"], has_saved: true)
    _ = send("ann", "PREFER 1 cy\nHANDOVER 1 bob\n")
    for name in trio { _ = receive(name) }

    for word in ["big-bob", "zoë", "*"] {
      expect send("ann", "PREFER 1 {word}\n") == "ERR PREFER unknown\n"
    }

    expect send("ann", "HANDOVER 1 {"b".repeat(33)}\n") == "ERR HANDOVER unknown\n"
    for word in ["big-bob", "-"] {
      expect send("ann", "SEND 1 {word} 2\nhi\n") == "ERR SEND unknown\n"
    }

    expect send("ann", "PREFER 2 big-bob\n") == "ERR PREFER not_host\n"
    expect send("bob", "PREFER 1 big-bob\n") == "ERR PREFER not_host\n"
    expect send("cy", "RANKS\n") == "RANKS cy bob\n"
    expect send("bob", "TAKE 1\n").starts_with("MOVING 2 bob\n")
  })
}

test "a snapshot over 64 MiB is refused, and the host and the saved one stay" {
  with_server(() => {
    bob = greet("bob", "JOIN {start_match([], has_saved: true)} bob trains")
    expect bob.rest.ends_with("SUCCESSOR bob\nSNAPSHOT 0 5 trains\nPART 5\nworld\n")
    _ = receive("ann")

    expect send("ann", "SNAPSHOT 1 0 4 trains\nPART 1 2\nab\nSNAPSHOT 1 0 67108865 trains\n")
      == "ERR SNAPSHOT too_large\n"
    expect send("ann", "PART 1 2\ncd\n") == "ERR PART stray\n"
    expect send("bob", "SNAPSHOT 1 0 67108865 trains\n") == "ERR SNAPSHOT not_host\n"
    expect send("ann", "SNAPSHOT 1 0 67108864 trains\n") == ""

    close("ann")
    expect receive("bob") == "PLAYER ann away\nMOVING 2 bob\nSUCCESSOR -\nRESTORE 2 0\n"
  })
}

test "a SNAPSHOT or a PART for the wrong term leaves the unfinished snapshot as it was" {
  with_server(() => {
    code = start_match([], has_saved: true)
    expect send("ann", "SNAPSHOT 1 0 4 trains\nPART 1 2\nab\n") == ""
    expect send("ann", "SNAPSHOT 2 0 4 trains\n") == "ERR SNAPSHOT not_host\n"
    expect send("ann", "PART 2 2\nxx\n") == "ERR PART not_host\n"
    expect send("ann", "PART 1 2\ncd\n") == "SAVED 0\n"
    expect greet("bob", "JOIN {code} bob trains").rest
      .ends_with("SNAPSHOT 0 4 trains\nPART 4\nabcd\n")
  })
}

// ## Moving the match

test "the match moves to a player with its add-ons when the host's connection closes" {
  with_server(() => {
    ann = greet("ann", "CREATE ann trains")
    expect ann.rest.ends_with("MOVING 1 ann\nSNAPSHOT 0 0 trains\nRESTORE 1 0\n")
    expect send("ann", "READY 1\n") == "HOST 1 ann\nREPLAYED 1 - -\n"
    _ = greet("bob", "JOIN {ann.code} bob boats")
    cy = greet("cy", "JOIN {ann.code} cy trains")
    expect cy.rest.ends_with("HOST 1 ann\nREPLAYED 1 - -\nSUCCESSOR cy\nSNAPSHOT 0 0 trains\n")

    _ = receive("bob")
    close("ann")
    expect receive("cy") == "PLAYER ann away\nMOVING 2 cy\nSUCCESSOR -\nRESTORE 2 0\n"
    expect send("cy", "READY 2\n") == "HOST 2 cy\nREPLAYED 2 - -\n"
    expect receive("bob")
      == "PLAYER ann away\nMOVING 2 cy\nSUCCESSOR -\nHOST 2 cy\nREPLAYED 2 - -\n"

    close("cy")
    expect receive("bob") == "PLAYER cy away\nWAITING trains\n"
  })
}

test "a new host who gives up the snapshot's add-on while restoring is dropped, and the match waits" {
  with_server(() => {
    _ = start_match(["bob trains", "di"], has_saved: true)
    _ = send("ann", "LEAVE\n")
    expect receive("bob").ends_with("RESTORE 2 0\n")
    _ = receive("di")

    expect send("bob", "HAVE\n") == "BYE add_ons\n"
    expect receive("di") == "PLAYER bob away\nWAITING trains\n"
  })
}

test "a player who was away for two moves is only told about the current host's replay" {
  with_server(() => {
    code = start_match(["bob trains"], has_saved: true)
    token = greet("cy", "JOIN {code} cy").token
    expect send("cy", "INPUT 1 1\na\n") == "ACK 1\n"
    close("cy")

    close("ann")
    expect receive("bob").ends_with("RESTORE 2 1\nINPUT 1 cy 1 1\na\n")
    expect send("bob", "READY 2\nSNAPSHOT 2 1 0 trains\n").ends_with("SAVED 1\n")
    _ = greet("di", "JOIN {code} di trains")
    expect send("di", "INPUT 1 1\nb\n") == "ACK 1\n"

    close("bob")
    expect receive("di").ends_with("RESTORE 3 1\nINPUT 2 di 1 1\nb\n")
    _ = send("di", "READY 3\n")
    expect greet("cy-2", "RESUME {code} cy {token}").rest
      == "1\nUSING trains\nPLAYER ann away\nPLAYER bob away\nPLAYER cy here\nPLAYER di here\n"
        + "HOST 3 di\nREPLAYED 3 2-2 -\n"
  })
}

// ## Races

test "inputs from players who send at once all reach the host, each player's in order" {
  with_server(() => {
    code = greet("ann", "CREATE ann").code
    _ = send("ann", "READY 1\n")
    for i in 0..3 { _ = greet("p{i}", "JOIN {code} p{i}") }
    for name in ["ann", "p0", "p1", "p2"] { _ = receive(name) }

    acks = simulate(only: [], () => tasks.map_index(3, i => {
      send_in_race("p{i}", "INPUT 1 1\na\n") + send_in_race("p{i}", "INPUT 2 1\nb\n")
    }))

    expect acks.all(ack => ack == "ACK 1\nACK 2\n")

    inputs = receive("ann")
      .lines()
      .filter(line => line.starts_with("INPUT "))
      .map(line => line.words().list())
    expect inputs.map(words => words[1]) == ["1", "2", "3", "4", "5", "6"]
    for i in 0..3 {
      expect inputs.filter(words => words[2] == "p{i}").map(words => words[3]) == ["1", "2"]
    }
  })
}

test "inputs that race with the host's own return all reach the next host once, in order" {
  with_server(() => {
    ann = greet("ann", "CREATE ann trains")
    _ = send("ann", "READY 1\n")
    _ = greet("bob", "JOIN {ann.code} bob trains")
    _ = greet("cy", "JOIN {ann.code} cy")
    for name in ["ann", "bob", "cy"] { _ = receive(name) }

    replies = simulate(only: [], () => tasks.map_index(3, i => match i {
      0 => send_in_race("ann-2", "RESUME {ann.code} ann {ann.token} trains\nSEND 1 * 1\nx\n")
      1 => send_in_race("ann", "INPUT 1 1\na\n")
      else =>
        send_in_race("cy", "INPUT 1 1\nb\n") + send_in_race("cy", "INPUT 1 1\nb\nINPUT 2 1\nc\n")
    }))

    expect (replies[0] + receive("ann-2")).contains("ERR SEND not_host\n")
    heard = receive("bob")
    inputs =
      heard.lines().filter(line => line.starts_with("INPUT ")).map(line => line.words().list())
    expect heard.count("RESTORE 2 ") == 1 and not heard.contains("STATE")
    expect inputs.map(words => words[1]) == ["1", "2", "3"].first_items(inputs.size)
    expect inputs.filter(words => words[2] == "cy").map(words => words[3]) == ["1", "2"]

    // The old connection's input counts if it came first, and Ann's new one is told whether it did.
    from_ann = inputs.count(words => words[2] == "ann")
    expect replies[0].starts_with("WELCOME {ann.code} {ann.token} {from_ann}\n")
  })
}

test "if a TAKE races with inputs and a change of heir, one heir gets the match and every input" {
  with_server(() => {
    _ = start_match(["bob trains", "cy trains", "di"])
    _ = send("ann", "HANDOVER 1 cy\n")
    replies = simulate(only: [], () => tasks.map(["ann", "cy", "di"], name => match name {
      "ann" => send_in_race(name, "HANDOVER 1 bob\nSEND 1 * 0\n\n")
      "cy" => send_in_race(name, "TAKE 1\n")
      else => send_in_race(name, "INPUT 1 1\na\n") + send_in_race(name, "INPUT 2 1\nb\n")
    }))

    bob = send("bob", "TAKE 1\n")
    cy = replies[1] + receive("cy")
    was_cy_first = replies[0].contains("ERR HANDOVER not_host\n")
    (winner, loser) = if was_cy_first { (cy, bob) } else { (bob, cy) }
    expect loser.contains("ERR TAKE unknown\n") and not loser.contains("INPUT")
    expect winner.count("RESTORE 2 ") == 1 and winner.count("INPUT") == 2
    expect winner.ends_with("INPUT 1 di 1 1\na\nINPUT 2 di 2 1\nb\n")
    expect winner.contains("STATE") == not was_cy_first

    (_, since_moving) = (replies[0] + receive("ann")).cut_text("MOVING 2 ")
    expect since_moving?.contains("INPUT") == false
  })
}

test "if a PREFER races with a TAKE, the heir gets the match and the preference ends" {
  with_server(() => {
    _ = start_match(["bob trains", "cy trains", "di"])
    _ = send("ann", "HAVE trains boats\n")
    _ = send("bob", "HAVE trains boats\n")
    _ = send("ann", "USING 1 boats\nHANDOVER 1 bob\n")
    replies = simulate(only: [], () => tasks.map(trio, name => match name {
      "ann" => send_in_race(name, "PREFER 1 di\n")
      "bob" => send_in_race(name, "TAKE 1\n")
      else => send_in_race(name, "PREFER 1 di\nPREFER 2 di\n")
    }))

    expect replies[1].contains("RESTORE 2 0\n") and replies[2].count("ERR PREFER not_host\n") == 2

    // Only Ann has boats too, so nothing but a preference could put Di ahead of her.
    expect send("di", "HAVE trains\nRANKS\n").contains("RANKS ann ")
  })
}

// ## Silence and slow readers

test "a silent player is dropped after five seconds, and one who answers pings stays" {
  with_server(() => {
    code = greet("ann", "CREATE ann").code
    _ = greet("bob", "JOIN {code} bob")
    expect not listen("ann", 4.5s).contains("away")
    expect listen("ann", 2s).starts_with("PLAYER bob away\n")
    expect receive("bob") == "BYE silent\n"
  })
}

test "--silence sets how soon a silent host loses the match" {
  seconds = each(2, 9)
  scenarios.run(main, settings: ["--listen", "127.0.0.1:8090", "--silence", "{seconds}"], () => {
    code = greet("ann", "CREATE ann").code
    _ = greet("bob", "JOIN {code} bob")
    expect listen("bob", seconds * 1s - 500ms) == ""
    expect listen("bob", 2s) == "PLAYER ann away\nMOVING 2 bob\nSUCCESSOR -\nRESTORE 2 0\n"
  })
}

test "a host isn't silent while it's sending one large frame over a slow link" {
  with_server(() => {
    _ = greet("ann", "CREATE ann")
    _ = send("ann", "READY 1\nSNAPSHOT 1 0 64000\nPART 1 64000\n")
    for _ in 0..8 {
      wait(1s)
      expect not write_bytes("ann", "x".repeat(8000), 20ms).is_closed()
    }

    expect send("ann", "\n") == "SAVED 0\n"
  })
}

test "a player who is behind in reading isn't silent, and its inputs reach the host" {
  with_server(() => {
    code = greet("ann", "CREATE ann").code
    _ = send("ann", "READY 1\n")
    _ = greet("bob", "JOIN {code} bob")
    _ = send("ann", "SEND 1 bob 60000\n{"x".repeat(60_000)}\n".repeat(40))
    for number in 1..=8 {
      _ = write_bytes("bob", "INPUT {number} 0\n\n", 0s)
      expect listen("ann", 1s) == "INPUT {number} bob {number} 0\n\n"
    }
  })
}

// A pause that's shorter than five seconds, and then a few more bytes.
type Trickle { pause_ms: Int, size: Int } where 0 <= pause_ms <= 4000 and 1 <= size <= 40

test "only sending nothing is silence, however a player's bytes are cut and whatever it has to read" (
  trickles: [Trickle; 6],
  is_behind: Bool,
) {
  with_server(() => {
    code = greet("ann", "CREATE ann").code
    _ = send("ann", "READY 1\n")
    _ = greet("bob", "JOIN {code} bob")
    if is_behind {
      _ = send("ann", "SEND 1 bob 60000\n{"x".repeat(60_000)}\n".repeat(20))
    }

    stream = List.filled_by(4, at => "INPUT {at + 1} 60\n{"x".repeat(60)}\n").join("")
    var sent = 0, heard = ""
    for Trickle { pause_ms, size } in trickles {
      heard.add(listen("ann", pause_ms * 1ms))
      _ = write_bytes("bob", stream.bytes[sent..sent + size], 0s)
      sent += size
    }

    heard.add(listen("ann", 4s))
    expect not heard.contains("away")
      and heard.count("INPUT") == stream.bytes[..sent].count(byte => byte == '\n') / 2
    expect listen("ann", 2.5s).starts_with("PLAYER bob away\n")
  })
}

test "a player who stops reading is dropped, and holds up nobody" {
  with_server(() => {
    code = greet("ann", "CREATE ann").code
    _ = send("ann", "READY 1\n")
    _ = greet("bob", "JOIN {code} bob")
    _ = receive("ann")
    burst = "SEND 1 bob 60000\n{"x".repeat(60_000)}\n".repeat(90)
    expect send("ann", "{burst}INPUT 1 0\n\n").replace("ERR SEND unknown\n", "")
      == "PLAYER bob away\nSUCCESSOR -\nACK 1\nINPUT 1 ann 1 0\n\n"
    expect receive("bob").ends_with("x\nBYE slow\n")
  })
}

// ## A host who is late to restore

test "a host who doesn't restore the match in thirty seconds is replaced" {
  with_server(() => {
    code = greet("ann", "CREATE ann").code
    _ = greet("bob", "JOIN {code} bob")
    expect listen_together(["ann", "bob"], 29s) == ["PLAYER bob here\nSUCCESSOR bob\n", ""]
    wait(2s)
    expect receive("ann") == "BYE stalled\n"
  })
}

test "a new host who is out of time stays until someone else could take over" {
  with_server(() => {
    _ = start_match(["bob trains", "di"], has_saved: true)
    close("ann")
    moved = "PLAYER ann away\nMOVING 2 bob\nSUCCESSOR -\n"
    expect listen_together(["bob", "di"], 40s) == ["{moved}RESTORE 2 0\n", moved]

    _ = write_bytes("di", "HAVE trains\n", 0s)
    wait(1s)
    expect receive("bob") == "SUCCESSOR di\nBYE stalled\n"
    expect receive("di").ends_with("PLAYER bob away\nMOVING 3 di\nSUCCESSOR -\nRESTORE 3 0\n")
  })
}

test "a player on a slow link rescues a match that nobody else could" {
  with_server(() => {
    code = start_match([], has_saved: true)
    part = "PART 1 65536\n{"x".repeat(65_536)}\n"
    expect send("ann", "SNAPSHOT 1 0 {4 << 20} trains\n{part.repeat(64)}") == "SAVED 0\n"
    close("ann")

    joined_at = checkpoint().at
    heard = download_slowly("bob", "JOIN {code} bob trains")
    expect heard.lines().last() == "RESTORE 2 0" and 69_000 < checkpoint().at - joined_at < 72_000
    expect heard.contains("MOVING 2 bob\n") and heard.count("SNAPSHOT") == 1
    expect heard.count("x") == 4 << 20
    expect send("bob", "READY 2\n") == "HOST 2 bob\nREPLAYED 2 - -\n"
  })
}

// ## A host who is asked to save

test "a host who sends state but no snapshot loses the match 30 seconds after it's asked" {
  with_server(() => {
    _ = start_match(["bob trains", "cy trains"])
    asked_at = checkpoint().at
    expect send("bob", "STUCK 1\n") == "" and receive("ann") == "SAVE 1\n"

    heard = tasks.map(trio, name => {
      var text = ""
      for second in 1..=32 {
        if name == "ann" { text.add(send(name, "SEND 1 * 0\n\n")) }
        if name == "cy" and second == 21 { text.add(send(name, "STUCK 1\n")) }
        while checkpoint().at - asked_at < second * 1000 and not text.contains("BYE") {
          text.add(receive(name))
        }

        if text.contains("BYE") {
          expect 30_000 <= checkpoint().at - asked_at <= 31_000
          break
        }
      }

      text.replace("STATE 1 0\n\n", "")
    })

    moved = "PLAYER ann away\nMOVING 2 bob\nSUCCESSOR cy\n"
    expect heard == ["BYE stalled\n", "{moved}RESTORE 2 0\n", "{moved}SNAPSHOT 0 0 trains\n"]
    expect send("cy", "STUCK 1\nSTUCK 2\n") == "ERR STUCK unknown\nERR STUCK unknown\n"
  })
}

test "a host who is slow to save when it's asked keeps the match, and can be asked again" {
  with_server(() => {
    _ = start_match(["bob trains", "cy trains"])
    _ = send("bob", "STUCK 1\n")
    expect listen_together(trio, 25s) == ["SAVE 1\n", "", ""]
    expect send("ann", "SNAPSHOT 1 0 5 trains\n") == ""
    expect listen_together(trio, 25s) == ["", "", ""]
    expect send("ann", "PART 1 5\nworld\n") == "SAVED 0\n"
    expect listen_together(trio, 1m) == ["", "SNAPSHOT 0 5 trains\nPART 5\nworld\n", ""]
    expect send("bob", "STUCK 1\n") == "" and receive("ann") == "SAVE 1\n"
  })
}

test "a PART that's still arriving buys the host no time" {
  with_server(() => {
    _ = start_match(["bob trains"])
    asked_at = checkpoint().at
    _ = send("ann", "SNAPSHOT 1 0 100 trains\nSTUCK 1\nPART 1 100\n")
    while checkpoint().at - asked_at < 28_500 {
      wait(1s)
      _ = write_bytes("ann", "x", 0s)
      expect receive("bob") == ""
    }

    expect listen("bob", 3s) == "PLAYER ann away\nMOVING 2 bob\nSUCCESSOR -\nRESTORE 2 0\n"
    expect write_bytes("ann", "", 20ms).bytes().ends_with("BYE stalled\n")
  })
}

test "a frozen host stays until someone else could take over" {
  with_server(() => {
    _ = start_match(["di"])
    _ = send("di", "STUCK 1\n")
    expect listen_together(["ann", "di"], 40s) == ["SAVE 1\n", ""]

    _ = write_bytes("di", "HAVE trains\n", 0s)
    wait(1s)
    expect receive("ann") == "SUCCESSOR di\nBYE stalled\n"
    expect receive("di").ends_with("PLAYER ann away\nMOVING 2 di\nSUCCESSOR -\nRESTORE 2 0\n")
  })
}

// ## Bursts and floods

test "a burst of HAVEs doesn't delay the requests that follow it" {
  with_server(() => {
    _ = greet("ann", "CREATE ann")
    expect send("ann", "{"HAVE\n".repeat(10)}RANKS\n") == "RANKS\n"
    expect send("ann", "{"HAVE\n".repeat(80)}RANKS\n") == "RANKS\n"
  })
}

// As a client might send them that reports each add-on as it finds it.
fn growing_haves() -> Text {
  mods = List.filled_by(299, at => " mod{at}")
  List.filled_by(300, count => "HAVE trains{mods.first_items(count).join("")}\n").join("")
}

// Ann sends these and vanishes, and Bob gets the match in time.
fn vanish_after(frames: Str, closes: Bool) {
  sent_at = checkpoint().at
  _ = write_bytes("ann", frames, 0s)
  if closes { close("ann") }
  expect is_told_by("bob", "MOVING 2 bob", sent_at + if closes { 1000 } else { 6000 })
}

test "a host who vanishes after a burst of HAVEs loses the match as soon as any other" {
  with_server(() => {
    _ = start_match(["bob trains"], has_saved: true)
    vanish_after(growing_haves(), closes: each(false, true))
  })
}

test "a host who stays after a burst of HAVEs keeps the match, and has its last list" {
  with_server(() => {
    _ = start_match(["bob trains"], has_saved: true)
    _ = write_bytes("ann", "{growing_haves()}USING 1 trains mod298\n", 0s)
    expect listen_together(["ann", "bob"], 30s).all(heard => heard == "USING trains mod298\n")
    expect send("ann", "SEND 1 * 0\n\n") == "" and receive("bob") == "STATE 1 0\n\n"
  })
}

// Requests that leave Ann the host.
table Chatter   | frame: Str {
  fewer_add_ons | "HAVE trains\n"
  more_add_ons  | "HAVE trains boats\n"
  ranks         | "RANKS\n"
  pong          | "PONG 0\n"
  input         | "INPUT 1 0\n\n"
  ready         | "READY 1\n"
  take_over     | "TAKE 1\n"
  stuck         | "STUCK 1\n"
  state         | "SEND 1 * 0\n\n"
  using         | "USING 1 boats\n"
  snapshot      | "SNAPSHOT 1 0 0 trains\n"
  part          | "PART 1 0\n\n"
  hand_over     | "HANDOVER 1 bob\n"
  prefer        | "PREFER 1 bob\n"
}

test "whatever burst a host sent last, its loss is noticed in time" (
  pattern: [Chatter; 4],
  repeats: u8,
  closes: Bool,
) {
  with_server(() => {
    _ = start_match(["bob trains"], has_saved: true)
    vanish_after(pattern.map(request => request.frame).join("").repeat(Int(repeats) + 1), closes)
  })
}

test "a guest can't flood the host with changes of successor" {
  with_server(() => {
    code = greet("ann", "CREATE ann trains").code
    _ = send("ann", "READY 1\n")
    _ = greet("bob", "JOIN {code} {"b".repeat(32)} trains")
    _ = receive("ann")
    _ = write_bytes("bob", "HAVE\nHAVE trains\n".repeat(1000), 0s)
    expect write_bytes("ann", "", 1s).bytes().size < 1000
  })
}

test "a HAVE whose news was held back still decides who gets the match, and that's told at once" {
  with_server(() => {
    _ = start_match(["bob trains", "cy trains"], has_saved: true)
    _ = send("ann", "PREFER 1 bob\n")
    expect send("bob", "{"HAVE trains\n".repeat(300)}HAVE\nRANKS\n") == "RANKS cy\n"

    close("ann")
    expect receive("bob") == "PLAYER ann away\nMOVING 2 cy\nSUCCESSOR -\n"
  })
}

type Pestering = have | input | resume | join_and_leave

fn pester(frames: Str) { _ = write_bytes("bob", frames, 1s) }

fn pester_anew(frames: Str) {
  _ = tasks.map_index(4000, max_tasks: 500, at => write_bytes("bob-{at}", frames, 0s))
}

test "whatever a guest repeats, the host is sent little enough for a slow link" {
  with_server(() => {
    name = "b".repeat(32)
    code = greet("ann", "CREATE ann trains").code
    _ = send("ann", "READY 1\n")
    token = greet("bob", "JOIN {code} {name} trains").token
    _ = receive("ann")

    match each(Pestering.all) {
      :have => pester("HAVE\nHAVE trains\n".repeat(7000))
      :input => pester(List.filled_by(4000, at => "INPUT {at + 1} 99\n{"x".repeat(99)}\n").join(""))
      :resume => pester_anew("RESUME {code} {name} {token} trains\n")
      :join_and_leave => pester_anew("JOIN {code} {"c".repeat(32)}\nLEAVE\n")
    }

    expect write_bytes("ann", "", 1s).bytes().size < 300_000
  })
}

// ## What one address may have

test "one address can't take all the matches, and a match ends when everyone has left" {
  with_server(() => {
    codes = tasks.map_index(100, i => greet("host-{i}", "CREATE ann").code)
    expect send("late", "CREATE ann\n") == "BYE full\n"

    expect send("host-0", "LEAVE\n") == "BYE left\n"
    expect send("guest", "JOIN {codes[0]} bob\n") == "BYE unknown\n"
    _ = greet("later", "CREATE ann")
  })
}

test "a thousand players behind one address can arrive at once" {
  with_server(() => {
    codes = tasks.map_index(20, at => greet("host-{at}", "CREATE ann").code)
    replies = tasks.map_index(980, max_tasks: 980, at => {
      write_bytes("guest-{at}", "JOIN {codes[at % 20]} p{at}\n", 1s)
    })

    expect replies.all(reply => reply.bytes().starts_with("WELCOME "))
  })
}

test "an address's matches share a quota, and go on once they're back under it" {
  scenarios.run(main, settings: ["--listen", "127.0.0.1:8090", "--quota", "1"], () => {
    // Bob's last part is the one that crosses it.
    for (host, parts) in [("ann", 10), ("bob", 8)] {
      _ = greet(host, "CREATE {host}")
      part = "PART 1 60000\n{"x".repeat(60_000)}\n"
      expect send(host, "READY 1\nSNAPSHOT 1 0 {parts * 60_000}\n{part.repeat(parts)}")
        .ends_with("SAVED 0\n")
    }

    expect send("ann", "INPUT 1 0\n\nSEND 1 * 0\n\nSNAPSHOT 1 0 600001\n")
      == "ERR INPUT full\nERR SEND full\nERR SNAPSHOT full\n"

    _ = send("bob", "LEAVE\n")
    expect send("ann", "INPUT 1 0\n\n").starts_with("ACK 1\n")
  })
}

test "a new match can't outrun the quota" {
  scenarios.run(main, settings: ["--listen", "127.0.0.1:8090", "--quota", "1"], () => {
    _ = greet("ann", "CREATE ann")
    part = "PART 1 60000\n{"x".repeat(60_000)}\n"
    expect send("ann", "READY 1\nSNAPSHOT 1 0 1140000\n{part.repeat(19)}")
      .ends_with("ERR PART full\n")
  })
}

// ## Shutting down

test "a shutdown says goodbye, and doesn't wait for the players" {
  with_server(() => {
    _ = greet("ann", "CREATE ann")
    since = checkpoint()
    send_sigterm()
    expect since.exit_codes() == [0] and checkpoint().at - since.at < 1000
    expect receive("ann") == "BYE shutdown\n"
  })
}

test "a shutdown lets a player who is behind read on to its goodbye, but doesn't wait for long" {
  with_server(() => {
    code = greet("ann", "CREATE ann").code
    _ = send("ann", "READY 1\n")
    for name in ["bob", "cy"] { _ = greet(name, "JOIN {code} {name}") }
    _ = send("ann", "SEND 1 * 60000\n{"x".repeat(60_000)}\n".repeat(5))
    since = checkpoint()
    _ = tasks.all(
      () => send_sigterm(),
      () => {
        wait(500ms)
        expect receive("bob").ends_with("x\nBYE shutdown\n")
      },
    )

    expect since.exit_codes() == [0] and checkpoint().at - since.at < 4000
  })
}
