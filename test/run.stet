// Moves the largest match that the limits allow through the built relay: 64 players with 1,024
// add-ons each, a 64 MiB snapshot, and everyone's whole share of inputs. It moves by a loss, by a
// handover, and then to a preferred player.
import net
import ./client { Player, connect, number, with_relay }

const player_count = 64
const part_size = 64 << 10
const world_size = 64 << 20

// Half of the players send the largest inputs, and half send the most.
fn input_count(player: Int) -> Int {
  if player % 2 == 0 { 15 } else { 8192 }
}

fn input_body(player: Int, number: Int) -> List<u8> {
  List.filled(if player % 2 == 0 { 64 << 10 } else { 0 }, u8.wrap(player + number))
}

// Fills a match, with the first player as its host, and returns its code.
fn fill_match(edit players: List<Player>, world: [u8]) -> Text {
  add_ons = List.filled_by(1024, i => "add-on-{i}@".pad_end(60, '1')).join(" ")
  players[0].send("CREATE p0 {add_ons}")
  code = copy players[0].read_until("WELCOME").words[1]
  _ = players[0].read_until("RESTORE")
  players[0].send("READY 1\nSNAPSHOT 1 0 {world.size} {add_ons}")
  for part in world.chunks(part_size) { players[0].send_with_body("PART 1", part) }
  _ = players[0].read_until("SAVED")

  for at, edit player in players {
    if at > 0 { player.send("JOIN {code} p{at} {add_ons}") }
    for n in 1..=input_count(at) { player.send_with_body("INPUT {n}", input_body(at, n)) }
    for _ in 1..=input_count(at) { _ = player.read_until("ACK") }
  }

  code
}

// Expects the snapshot and then every input, in the order that `fill_match` sent them.
fn restore(edit host: Player, world: [u8], term: Int) {
  count = number(host.read_until("RESTORE").words[2])
  if host.world != world { panic("the snapshot was changed") }

  var position = 0
  for at in 0..player_count {
    for n in 1..=input_count(at) {
      position += 1
      input = host.read_until("INPUT")
      if input.words[1..4].join(" ") != "{position} p{at} {n}" or input.body != input_body(at, n) {
        panic("the replay is wrong")
      }
    }
  }

  if count != position { panic("the replay's size is wrong") }
  host.send("READY {term}")
}

fn check_reports(edit players: List<Player>, term: Int, gone: [Int]) {
  total = List.filled_by(player_count, at => input_count(at)).sum()
  for at in 0..player_count {
    if gone.has(at) { continue }
    if players[at].read_until("REPLAYED").words.join(" ")
        != "REPLAYED {term} 1-{total} 1-{input_count(at)}" {
      panic("a player was told the wrong replay")
    }
  }
}

fn move_largest_match(port: net.Port) {
  world = List.filled_by(world_size, i => u8.wrap(i % 251))
  var players = List.filled_by(player_count, _ => connect(port))
  code = fill_match(edit players, world)

  var extra = connect(port)
  extra.send("JOIN {code} one_too_many")
  if extra.read_until("BYE").words[1] != "full" { panic("a full match let a player in") }

  players[0].send("LEAVE")
  chosen = number(players[1].read_until("MOVING").words[2].trim_prefix("p"))
  restore(edit players[chosen], world, 2)
  check_reports(edit players, 2, gone: [0])

  heir = if chosen == 63 { 62 } else { 63 }
  players[heir].send("STUCK 2")
  _ = players[chosen].read_until("SAVE")
  players[chosen].send("HANDOVER 2 p{heir}")
  players[heir].download(world.size)
  players[heir].send("TAKE 2")
  restore(edit players[heir], world, 3)
  check_reports(edit players, 3, gone: [0])

  preferred = if chosen == 61 { 60 } else { 61 }
  players[heir].send("PREFER 3 p{preferred}")
  players[preferred].download(world.size)
  players[heir].send("LEAVE")
  restore(edit players[preferred], world, 4)
  check_reports(edit players, 4, gone: [0, heir])
}

fn main() { with_relay("2G", port => move_largest_match(port)) }
