// ## The report of a replay

test "each player is told which of its inputs were replayed, even one who was away" {
  var play = running_match()
  _ = play.send("cat", "INPUT 1 1\na\nINPUT 2 1\nb\n")
  _ = play.send("ann", "INPUT 1 1\nc\nSNAPSHOT 1 1 0 trains\n")
  _ = play.send("cat", "INPUT 3 1\nd\n")
  play.hang_up("ann")

  // This comes too late for the replay, and follows it.
  _ = play.send("cat", "INPUT 4 1\ne\n")
  expect play.receive("bob").ends_with(
    "RESTORE 2 3\nINPUT 2 cat 2 1\nb\nINPUT 3 ann 1 1\nc\nINPUT 4 cat 3 1\nd\nINPUT 5 cat 4 1\ne\n"
  )
  expect play.send("bob", "READY 2\nREADY 2\n") == "HOST 2 bob\nREPLAYED 2 2-4 -\n"
  expect play.receive("cat") == "HOST 2 bob\nREPLAYED 2 2-4 2-3\n"

  play.resume("ann", "trains")
  expect play.receive("ann").contains("HOST 2 bob\nREPLAYED 2 2-4 1-1\n")
}

// ## Bursts of HAVEs

test "each HAVE counts at once, but after ten a change of successor is only told at the next beat" {
  var play = running_match()
  _ = play.send("cat", "HAVE\n")
  expect play.send("bob", "HAVE\nRANKS\nHAVE trains\nRANKS\n".repeat(50) + "HAVE\n")
    == "SUCCESSOR -\nRANKS\nSUCCESSOR bob\nRANKS bob\n".repeat(5) + "RANKS\nRANKS bob\n".repeat(45)
  expect play.receive("ann") == "SUCCESSOR -\nSUCCESSOR bob\n".repeat(5)

  play.beat_after(100ms)
  expect play.receive("ann").ends_with("SUCCESSOR -\n")
  _ = play.send("bob", "HAVE trains\nHAVE\n")
  expect play.receive("ann") == "SUCCESSOR bob\n"
}

test "one player's burst doesn't hold back the news of another's HAVE" {
  var play = running_match()
  _ = play.send("cat", "HAVE trains\n".repeat(20))
  expect play.send("bob", "HAVE\n") == "SUCCESSOR cat\n"
}

test "a burst doesn't hold back the news that the match has moved or a handover is off" {
  var play = running_match()
  _ = play.send("ann", "HANDOVER 1 cat\n")
  play.discard_output()
  burst = "HAVE trains\n".repeat(20) + "HAVE\n"
  expect play.send("cat", burst) == "HANDING 1 -\n"
  expect play.send("ann", burst) == "HANDING 1 -\nBYE add_ons\n"
  expect play.receive("cat") == "PLAYER ann away\nMOVING 2 bob\nSUCCESSOR -\n"
}
