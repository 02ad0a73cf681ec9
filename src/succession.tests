// ## The snapshot's add-ons

test "a snapshot with an add-on that the successor lacks goes to a new successor" {
  var play = running_match()
  _ = play.send("ann", "SNAPSHOT 1 0 0 boats\n")
  expect play.receive("bob") == "SUCCESSOR cat\n"
  expect play.receive("cat") == "SUCCESSOR cat\nSNAPSHOT 0 0 boats\n"
}

test "a player who lacks any one of a snapshot's add-ons is neither the successor nor the host" {
  needs = ["a@1", "b@1", "c@1", "d@1", "e@1"]
  lacked = needs[each(0..5)]
  all = needs.join(" ")
  var play = running_match()
  _ = play.send("bob", "HAVE trains {all.replace(lacked, lacked.replace("1", "2"))}\n")
  _ = play.send("ann", "HAVE trains {all}\nSNAPSHOT 1 0 0 {all}\nLEAVE\n")
  expect play.receive("bob") == "SUCCESSOR -\nPLAYER ann gone\nWAITING {all}\n"
  expect play.send("bob", "HAVE {all}\n") == "MOVING 2 bob\nSNAPSHOT 0 0 {all}\nRESTORE 2 0\n"
}

test "a match that nobody can host waits, with its inputs, for someone to install its add-ons" {
  var play = running_match()
  _ = play.send("cat", "LEAVE\n")
  expect play.send("ann", "SNAPSHOT 1 0 0 boats\nHAVE trains\n").ends_with("BYE add_ons\n")
  expect play.send("bob", "INPUT 1 1\na\nRANKS\n").ends_with("WAITING boats\nACK 1\nRANKS\n")
  expect play.send("bob", "HAVE boats\n")
    == "MOVING 2 bob\nSNAPSHOT 0 0 boats\nRESTORE 2 1\nINPUT 1 bob 1 1\na\n"
}

// ## The add-ons in play

test "an add-on that comes into play changes the successor before any snapshot needs it" {
  var play = running_match()
  expect play.send("ann", "USING 1 planes\n") == "ERR USING add_ons\n"
  expect play.send("ann", "USING 1 trains boats\nRANKS\n")
    == "USING trains boats\nSUCCESSOR cat\nRANKS cat bob\n"
}

test "if nobody has all the add-ons in play, the match goes to whoever lacks the fewest" {
  var play = running_match()
  _ = play.send("ann", "HAVE trains boats planes\nUSING 1 trains boats planes\n")
  play.ping([("ann", 1ms), ("bob", 10ms), ("cat", 900ms)])
  play.hang_up("ann")
  expect play.room.status() == :moving(2, "cat")
}

test "an add-on stays in play if the new host has it, and a second READY changes nothing" {
  var play = running_match()
  _ = play.send("ann", "USING 1 trains boats\nLEAVE\n")
  _ = play.receive("cat")
  expect play.send("cat", "READY 2\n") == "HOST 2 cat\nREPLAYED 2 - -\n"
  expect play.send("cat", "HAVE trains\nREADY 2\n") == ""
}

test "as a last resort the match goes on without an add-on that its snapshot doesn't need" {
  var play = running_match()
  _ = play.send("cat", "LEAVE\n")
  _ = play.send("ann", "USING 1 boats\nLEAVE\n")
  _ = play.receive("bob")
  expect play.send("bob", "READY 2\n").starts_with("USING trains\nHOST 2 bob\n")
}

// ## Link quality

test "the successor's place goes to a link that's clearly better" {
  var play = running_match()
  play.ping([("ann", 1ms), ("cat", 60ms), ("bob", 80ms)])
  expect play.send("ann", "RANKS\n") == "RANKS bob cat\n"
  for _ in 0..9 { play.ping([("ann", 1ms), ("cat", 20ms), ("bob", 80ms)]) }
  expect play.send("ann", "RANKS\n") == "RANKS cat bob\n"
  expect play.room.game.successor == play.connections["cat"]
}

test "a successor doesn't lose its place because its pings wait behind the snapshot" {
  var play = running_match()
  for _ in 0..9 { play.ping([("ann", 1ms), ("bob", 40ms), ("cat", 40ms)]) }
  play.save_snapshot(size: 2 << 20)
  for _ in 0..5 {
    play.room.beat(9, play.now)
    for name in ["cat", "bob"] {
      pings = play.receive(name).lines().filter(line => line.starts_with("PING ")).join("\n")
      delay = if name == "bob" { 300ms } else { 40ms }
      play.room.handle_frames(
        play.connections[name],
        "{pings.replace("PING", "PONG")}\n",
        play.now + delay,
      )
    }

    play.now += 1s
    expect play.room.game.successor == play.connections["bob"]
  }
}

test "of two players with equal links of any speed, one stays next and gets each snapshot whole" (
  speed: Speed,
) {
  var play = running_match()
  var wires = ["bob", "cat"].map(name => Wire { name, busy_until: play.now })
  bob = play.connections["bob"]
  for second in 0..30 {
    // Each takes about ten seconds to send.
    if second is 5 | 17 {
      play.save_snapshot(size: (speed.bytes_per_ms * 10 / 66) << 16)
    }

    play.room.beat(600, play.now)
    _ = play.receive("ann")
    for _ in 0..20 {
      for edit wire in wires { play.carry(edit wire, speed) }
      play.now += 50ms
    }

    expect play.room.game.successor == bob
  }

  play.hang_up("ann")
  expect play.receive("bob").ends_with("MOVING 2 bob\nSUCCESSOR cat\nRESTORE 2 0\n")
}

test "the match doesn't move to a successor who went quiet just after the host" {
  var play = running_match()
  play.ping([("ann", 1ms), ("bob", 10ms), ("cat", 200ms)])
  play.ping([("bob", 10ms), ("cat", 200ms)])
  for _ in 0..5 { play.ping([("cat", 200ms)]) }
  expect play.room.status() == :moving(2, "cat")
}

test "a match isn't handed to a player who is dropped in the same beat as the host" {
  var play = running_match()
  _ = play.send("ann", "USING 1 trains boats\n")  // So Cat ranks first, however slow its link.
  is_bob_left = each(true, false)
  if not is_bob_left { _ = play.send("bob", "HAVE\n") }
  for _ in 0..5 { play.ping([("bob", 10ms)]) }
  play.discard_output()

  play.room.beat(5, play.now)
  expect play.receive("cat") == "PLAYER ann away\nBYE silent\n"
  expect play.receive("bob").lines().filter(line => not line.starts_with("PING ")).join("\n")
    == "PLAYER ann away\nPLAYER cat away\n"
      + if is_bob_left {
        "MOVING 2 bob\nSUCCESSOR -\nRESTORE 2 0"
      } else {
        "WAITING trains\nSUCCESSOR -"
      }
}

// ## Staying power

test "a player who has dropped out ranks below one who has stayed" {
  var play = running_match()
  play.resume("bob", "trains")
  for _ in 0..3 { play.ping([("ann", 1ms), ("bob", 20ms), ("cat", 70ms)]) }
  expect play.send("ann", "RANKS\n") == "RANKS cat bob\n"
}

test "each drop counts, so the match goes to the player who has had fewer" {
  var play = running_match()
  for _ in 0..3 { play.resume("bob", "trains") }
  for _ in 0..2 { play.resume("cat", "trains") }
  play.ping([("ann", 1ms), ("bob", 20ms), ("cat", 70ms)])
  play.hang_up("ann")
  expect play.room.status() == :moving(2, "cat")
}

test "a newcomer with a better link only becomes the successor once it has settled in" {
  var play = running_match()
  play.now += 10m
  play.join("dan", "trains")
  links = [("ann", 1ms), ("dan", 10ms), ("bob", 85ms), ("cat", 90ms)]
  for _ in 0..140 { play.ping(links) }
  expect play.send("ann", "RANKS\n") == "RANKS bob dan cat\n"
  for _ in 0..20 { play.ping(links) }
  expect play.send("ann", "RANKS\n") == "RANKS dan bob cat\n"
}

test "handing over costs a host none of its staying power" {
  var play = running_match()
  play.now += 10m
  play.ping([("ann", 10ms), ("bob", 60ms), ("cat", 60ms)])
  _ = play.send("ann", "HANDOVER 1 cat\n")
  expect play.send("cat", "TAKE 1\nRANKS\n").ends_with("RANKS ann bob\n")
}
