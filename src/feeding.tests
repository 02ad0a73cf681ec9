// ## Snapshots

test "the successor is sent each snapshot, so a takeover only needs the inputs since" {
  var play = running_match()
  _ = play.send("cat", "INPUT 1 1\na\nINPUT 2 1\nb\n")
  _ = play.receive("ann")
  expect play.send("ann", "SNAPSHOT 1 1 5 trains\nPART 1 3\nwor\nPART 1 2\nld\n") == "SAVED 1\n"
  expect play.receive("bob") == "SNAPSHOT 1 5 trains\nPART 5\nworld\n"
  expect play.receive("cat") == ""

  play.hang_up("ann")
  expect play.receive("bob")
    == "PLAYER ann away\nMOVING 2 bob\nSUCCESSOR cat\nRESTORE 2 1\nINPUT 2 cat 2 1\nb\n"
}

test "a large snapshot is paced, and its receiver isn't ready until it has all been sent" {
  var play = running_match()
  play.save_snapshot(size: 300_000)
  first = play.receive("bob")
  expect first.count("x") == 8 * 32_768 and first.count("PING 0\n") == 8

  play.hang_up("ann")
  expect play.send("bob", "READY 2\n").ends_with("SUCCESSOR cat\nERR READY not_ready\n")
  rest = play.send("bob", "PONG 0\n".repeat(8))
  expect rest.count("x") == 300_000 - 8 * 32_768 and rest.ends_with("x\nRESTORE 2 0\n")
}

// ## The replay

test "if the successor is lost as well, the next one gets the whole replay" {
  var play = running_match()
  _ = play.send("cat", "INPUT 1 1\na\n")
  play.hang_up("ann")
  _ = play.send("bob", each("", "READY 2\n"))
  play.hang_up("bob")
  expect play.receive("cat").ends_with("RESTORE 3 1\nINPUT 1 cat 1 1\na\n")
}

test "a host that falls too far behind never reads past a hole, and the next gets every input" {
  var play = running_match()
  large = "SEND 1 ann 65000\n{"x".repeat(65_000)}\n"
  play.room.handle_frames(play.connections["ann"], large.repeat(65), play.now)
  _ = play.send("cat", "INPUT 1 1\na\n")

  heard = play.receive("ann")
  expect heard.count("STATE") == 64 and heard.ends_with("x\nBYE slow\n")
  expect play.receive("bob").ends_with("RESTORE 2 1\nINPUT 1 cat 1 1\na\n")
}
