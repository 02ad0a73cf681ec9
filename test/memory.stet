// Inputs that a snapshot includes stop counting toward the quota, so their memory has to be freed.
// These matches only fit in the relay together if it is.
import net
import ./client { Player, connect, inputs_per_share, join_and_fill_share, with_relay }

const guest_count = 63
const input_count = guest_count * inputs_per_share

// Returns the host of a match that had all the inputs that it may, and has since saved snapshots
// that each left `percent_left` of those waiting, until only a few were.
fn fill_and_save(port: net.Port, percent_left: Int) -> Player {
  var host = connect(port)
  host.send("CREATE host\nREADY 1")
  code = copy host.read_until("WELCOME").words[1]
  for at in 0..guest_count { join_and_fill_share(port, code, "p{at}", "").hang_up() }
  for _ in 0..input_count { _ = host.read_until("INPUT") }

  var unsaved = input_count
  while unsaved > 100 {
    unsaved = unsaved * percent_left / 100
    host.send("SNAPSHOT 1 {input_count - unsaved} 0")
    _ = host.read_until("SAVED")
  }

  host
}

fn main() {
  for percent_left in [0, 90] {
    with_relay("150M", port => {
      _ = List.filled_by(5, _ => fill_and_save(port, percent_left))
    })
  }
}
