// ## The right to host

test "nobody but the host of the current term can act as host" {
  var play = running_match()
  play.resume("ann", "trains")
  _ = play.send("bob", "READY 2\n")
  play.discard_output()

  (name, term) = each(("ann", 1), ("ann", 2), ("bob", 1), ("cat", 2))
  frames = "READY {term}\nSEND {term} * 0\n\nSNAPSHOT {term} 0 0\nPART {term} 0\n\nUSING {term}\n"
  expect play.send(name, frames)
    == ["READY", "SEND", "SNAPSHOT", "PART", "USING"].map(word => "ERR {word} not_host\n").join("")
  play.expect_all_told(["ann", "bob", "cat"], "")
}

test "a host that was given up for silent can't act when its old connection wakes up" {
  var play = running_match()
  for _ in 0..6 { play.ping([("bob", 10ms), ("cat", 20ms)]) }
  play.discard_output()

  _ = play.send("ann", "SEND 1 * 0\n\nSNAPSHOT 1 0 0 boats\nREADY 2\nINPUT 1 0\n\n")
  expect play.receive("bob") == "" and play.receive("cat") == ""
  expect play.room.status() == :moving(2, "bob") and play.room.game.journal.revision == 0
}

test "a former host who is chosen again has to restore the match like anyone else" {
  var play = running_match()
  _ = play.send("ann", "INPUT 1 1\na\nSNAPSHOT 1 0 0 boats\n")
  _ = play.send("cat", "LEAVE\n")
  play.resume("ann", "boats")
  expect play.receive("ann")
    .ends_with("MOVING 2 ann\nSNAPSHOT 0 0 boats\nRESTORE 2 1\nINPUT 1 ann 1 1\na\n")
  expect play.send("ann", "SEND 1 * 0\n\nSEND 2 * 0\n\n")
    == "ERR SEND not_host\nERR SEND not_ready\n"
}

// ## Naming a player

test "the host's state goes to one player, or to all the others" {
  var play = running_match()
  expect play.send("ann", "SEND 1 * 1\na\nSEND 1 cat 1\nb\nSEND 1 dan 0\n\n")
    == "ERR SEND unknown\n"
  expect play.receive("bob") == "STATE 1 1\na\n"
  expect play.receive("cat") == "STATE 1 1\na\nSTATE 1 1\nb\n"
}

// The word may be any bytes but spaces, even ones that aren't UTF-8, and up to 60,000 of them.
test "any word that isn't a seat's name is answered just as a name that nobody has" (
  bytes: List<u8>,
  repeats: u16,
  is_over_quota: Bool,
) {
  drawn = bytes.filter(byte => not byte.is_space())
  word = List.filled(min(repeats, 60_000 / max(drawn.size, 1)), drawn).join([])
  if word.is_empty() or ["ann", "bob", "cat"].any(name => word == name) { return }

  var play = running_match()
  _ = play.send("ann", "PREFER 1 cat\nHANDOVER 1 bob\n")
  play.discard_output()
  play.room.is_over_quota = is_over_quota
  for (command, reserved, end) in [
    ("PREFER", "-", ""),
    ("HANDOVER", "-", ""),
    ("SEND", "*", " 0\n"),
  ] {
    if word == reserved { continue }
    for (sender, term) in [("ann", 1), ("ann", 2), ("bob", 1)] {
      usual = play.send(sender, "{command} {term} zed{end}\n")
      frame = concat(["{command} {term} ", word, "{end}\n"])
      play.room.handle_frames(play.connections[sender], frame, play.now)
      expect play.receive(sender) == usual
    }
  }

  expect play.room.status() == :hosted(1, "ann") and play.receive("cat") == ""
}
