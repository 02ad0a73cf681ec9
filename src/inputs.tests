test "a player who comes back learns its last input's number, and resending is harmless" {
  var play = running_match()
  _ = play.send("cat", "INPUT 1 1\na\n")
  play.resume("cat", "")
  expect play.receive("cat").starts_with("WELCOME code cat-token 1\n")
  expect play.send("cat", "INPUT 1 1\na\nINPUT 3 1\nc\nINPUT 2 1\nb\n")
    == "ACK 1\nERR INPUT gap\nACK 2\n"
  expect play.receive("ann").count("INPUT") == 2
}

test "an input that was recorded is acknowledged again, even once the match is over its quota" {
  var play = running_match()
  _ = play.send("cat", "INPUT 1 1\na\n")
  play.room.is_over_quota = true
  expect play.send("cat", "INPUT 1 1\na\nINPUT 2 1\nb\n") == "ACK 1\nERR INPUT full\n"
}
