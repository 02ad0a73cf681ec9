// All matches share one core, so a short request mustn't cost much more in a match with the longest
// lists and the most inputs than in a bare one with as many players.
import net
import ./client { Player, connect, join_and_fill_share, with_relay }

const guest_count = 63
const batch_size = 200
const batch_count = 30
const max_ratio = 8

// Returns the host. The players all have these add-ons.
fn start_match(port: net.Port, add_ons: Str, has_inputs: Bool) -> Player {
  var host = connect(port)
  host.send("CREATE host {add_ons}\nREADY 1")
  code = copy host.read_until("WELCOME").words[1]
  for at in 0..guest_count {
    // Even a bare match needs an input for each of the snapshots.
    if has_inputs or at == 0 {
      _ = join_and_fill_share(port, code, "p{at}", add_ons)
    } else {
      var guest = connect(port)
      guest.send("JOIN {code} p{at} {add_ons}")
      _ = guest.read_until("WELCOME")
    }
  }

  host
}

// The time of the fastest batch, which leaves out whatever else the machine was doing.
fn time_requests(edit host: Player, request: fn(Int) -> Text) -> Duration {
  var fastest = forever
  for batch in 0..batch_count {
    lines = List.filled_by(batch_size, at => request(batch * batch_size + at)).join("\n")
    start = Clock.monotonic()
    host.send("{lines}\nREADY 0")
    if host.read_until("ERR").words[1] != "READY" { panic("the relay refused a request") }
    fastest = min(fastest, Clock.monotonic() - start)
  }

  fastest
}

// These are the requests that rank the players again or check an heir.
fn time_match(port: net.Port, add_on_count: Size, has_inputs: Bool) -> List<(Str, Duration)> {
  add_ons = List.filled_by(add_on_count, at => "add-on-{at}@".pad_end(60, '1'))
  var host = start_match(port, add_ons.join(" "), has_inputs)
  ranks = time_requests(edit host, _ => "RANKS")
  using =
    time_requests(edit host, at => if at % 2 == 0 { "USING 1" } else { "USING 1 {add_ons[0]}" })

  host.send("USING 1 {add_ons.join(" ")}")
  handover = time_requests(edit host, at => "HANDOVER 1 p{at % 2}")
  host.send("HANDOVER 1 -")
  prefer = time_requests(edit host, at => "PREFER 1 p{at % 2}")
  host.send("PREFER 1 -")
  snapshot = time_requests(edit host, at => "SNAPSHOT 1 {at + 1} 0")
  have = time_requests(edit host, at => if at % 2 == 0 { "HAVE" } else { "HAVE {add_ons[0]}" })
  [
    ("HAVE", have),
    ("RANKS", ranks),
    ("USING", using),
    ("HANDOVER", handover),
    ("PREFER", prefer),
    ("SNAPSHOT", snapshot),
  ]
}

fn main() {
  with_relay("2G", port => {
    bare = time_match(port, 1, false)
    var is_too_slow = false
    for at, (request, time) in time_match(port, 1024, true) {
      Log.line("{request}: {time}, against {bare[at].1}")
      if time > bare[at].1 * max_ratio { is_too_slow = true }
    }

    if is_too_slow { panic("a short request costs too much in a large match") }
  })
}
