test "a match that's over its quota can still be asked to save, and handed over" {
  var play = running_match()
  play.room.is_over_quota = true
  expect play.send("ann", "STUCK 1\nHANDOVER 1 cat\n") == "SAVE 1\nHANDING 1 cat\n"
  expect play.send("cat", "TAKE 1\n").ends_with("MOVING 2 cat\nRESTORE 2 0\n")
}

test "over the quota, a host can still prefer a player" {
  var play = running_match()
  play.room.is_over_quota = true
  expect play.send("ann", "PREFER 1 cat\n") == "SUCCESSOR cat\n"
  expect play.receive("cat") == "SUCCESSOR cat\nSNAPSHOT 0 0 trains\n"
}

test "over the quota, a short request can't have much more queued in reply" {
  var play = running_match()
  play.room.is_over_quota = true
  expect play.send("ann", "USING 1 boats\nRANKS\n") == "ERR USING full\nERR RANKS full\n"
  expect play.receive("bob") == ""
}
