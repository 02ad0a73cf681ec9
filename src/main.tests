// These tests run the real main on a simulated network and clock.
import server/scenarios { write_bytes }

with scenarios

fn with_server(scenario: fn()) {
  scenarios.run(main, settings: ["--listen", "127.0.0.1:8090"], scenario)
}

// Sends text on the named connection, which stays open, and returns what arrives soon after.
fn send(connection: Str, text: Str) -> Text {
  write_bytes(connection, text, 100ms).bytes().utf8_lossy()
}

test "each match gets a code of its own" {
  with_server(() => {
    first = send("ann", "CREATE ann\n")
    expect first.starts_with("WELCOME ") and first.size == "WELCOME \n".size + 32
    expect send("bob", "CREATE bob\n") != first
  })
}

test "a bad first line closes the connection" {
  with_server(() => {
    reply = write_bytes("ann", each("HELLO\n", "CREATE\n", "CREATE a*n\n", "\n"), 1s)
    expect reply.bytes() == "BYE malformed\n" and reply.is_closed()
  })
}

test "one address can't take all the matches" {
  with_server(() => {
    for i in 0..100 {
      expect send("host-{i}", "CREATE ann\n").starts_with("WELCOME ")
    }

    expect send("late", "CREATE ann\n") == "BYE full\n"
  })
}
