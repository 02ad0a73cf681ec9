// Starts the built relay, and plays its players, for the scripts in this folder.
import exec
import net
import settings
import server/listener { Connection }

pub const inputs_per_share = 8192

pub fn number(word: Str) -> Int { word.to_int() else panic("not a number") }

// `world` holds the parts of the latest snapshot that the player was sent.
pub type Player { connection: Connection, pub readonly world: List<u8> = [] }
pub data Frame { words: List<Text>, body: List<u8> }

// Reads on to the next frame with this first word, and answers pings on the way.
pub fn Player.read_until(edit self, wanted: Str) -> Frame {
  loop {
    words: List<Text> = @connection.read_line(80 << 10).utf8_lossy().words().map(word => "{word}")
    var body = List<u8>()
    if words[0] is "INPUT" | "PART" | "STATE" {
      body = @connection.read_exact(number(words[words.size - 1]))
      @connection.skip_line()
    }

    if words[0] == wanted { return Frame { words, body } }
    match words[0] {
      "PING" => @send("PONG {words[1]}")
      "SNAPSHOT" => @world.clear()
      "PART" => @world.extend(body)
      "ERR" | "BYE" => panic("the relay refused something")
      else => {}
    }
  }
}

// Reads on until the player has this much of a snapshot.
pub fn Player.download(edit self, size: Int) {
  while @world.size < size {
    part = @read_until("PART").body
    @world.extend(part)
  }
}

pub fn Player.send(edit self, line: Str) {
  @connection.send("{line}\n")
  @connection.flush()
}

pub fn Player.send_with_body(edit self, line: Str, body: [u8]) {
  @connection.send(concat(["{line} {body.size}\n", body, "\n"]))
}

pub fn Player.hang_up(take self) { Net.close(@connection.socket) }

pub fn connect(port: net.Port) -> Player {
  Player { connection: listener.wrap_outgoing(net.connect("127.0.0.1", port).into_id(), 60s) }
}

// Joins a match, and sends as many inputs as a player's share allows.
pub fn join_and_fill_share(port: net.Port, code: Str, name: Str, add_ons: Str) -> Player {
  var player = connect(port)
  player.send("JOIN {code} {name} {add_ons}")
  for n in 1..=inputs_per_share { player.send_with_body("INPUT {n}", []) }
  for _ in 1..=inputs_per_share { _ = player.read_until("ACK") }
  player
}

// `memory` is the most that the relay's process may use.
pub fn with_relay<E>(memory: Str, script: fn(net.Port) fails E) {
  program = Env.get("PROGRAM") else panic("PROGRAM isn't set")
  port = settings.port("PORT") else panic("PORT isn't set")

  // The players take turns here, so each is silent for a long time.
  command = exec.any_program(program, ["--listen", "127.0.0.1:{port}", "--silence", "600"])
  env: List<exec.Variable> = [exec.Variable { name: "STET_MEMORY", value: memory }]
  :started(server) = exec.start(command, exec.Start { output: :pipe, error: :inherit, env })
    else panic("the relay didn't start")
  if Exec.stream(server, :output)?.next() is none { panic("the relay didn't start") }

  script(port)
  if exec.stop(server, :term, 10s) is not :exited(0) { panic("the relay didn't stop cleanly") }
}
