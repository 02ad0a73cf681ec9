// ## Unfinished snapshots

test "a host that's lost partway through a snapshot leaves the last whole one" {
  var play = running_match()
  _ = play.send("cat", "INPUT 1 1\na\n")
  _ = play.send("ann", "SNAPSHOT 1 1 5 boats\nPART 1 3\nwor\n")
  play.hang_up("ann")
  expect play.receive("bob").ends_with("RESTORE 2 1\nINPUT 1 cat 1 1\na\n")
}

test "a part that doesn't fit ends its snapshot, and so does the start of another" {
  var play = running_match()
  expect play.send("ann", "SNAPSHOT 1 0 2\nPART 1 3\nabc\nPART 1 2\nab\n")
    == "ERR PART stray\nERR PART stray\n"
  expect play.send("ann", "SNAPSHOT 1 0 2\nPART 1 1\na\nSNAPSHOT 1 0 0\nPART 1 1\nb\n")
    == "SAVED 0\nERR PART stray\n"
}

// ## The limit on size

type Digit = u8 where it <= 9

// `more` may make it far too long for any integer.
test "whatever size a snapshot has, the reply is by the limit and the host stays" (
  size: Size,
  more: List<Digit>,
  is_over_quota: Bool,
) {
  word = "{size}" + more.map(digit => "{digit}").join("")
  var play = running_match()
  play.room.is_over_quota = is_over_quota
  expect play.send("bob", "SNAPSHOT 1 0 {word}\n") == "ERR SNAPSHOT not_host\n"

  reply = play.send("ann", "SNAPSHOT 1 0 {word}\n")
  is_within_limit = word.to_int() is some(bytes) and bytes <= 67_108_864
  expect (reply == "ERR SNAPSHOT too_large\n") == not is_within_limit
  expect play.room.status() == :hosted(1, "ann")
}

test "too_large comes after not_host and not_ready, and before any other reason" {
  var play = running_match()
  play.hang_up("ann")
  play.discard_output()
  play.room.is_over_quota = true
  rest = "9 {each("67108865", "9".repeat(40))} planes\n"
  expect play.send("bob", "SNAPSHOT 1 {rest}SNAPSHOT 2 {rest}")
    == "ERR SNAPSHOT not_host\nERR SNAPSHOT not_ready\n"
  expect play.send("bob", "READY 2\nSNAPSHOT 2 {rest}").ends_with("ERR SNAPSHOT too_large\n")
}
