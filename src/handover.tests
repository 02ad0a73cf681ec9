// ## Naming an heir

test "everyone is told when the heir changes, and so is a newcomer while there is one" {
  var play = running_match()
  told = "HANDING 1 bob\nHANDING 1 -\nHANDING 1 bob\n"
  expect play.send(
    "ann",
    ["-", "bob", "bob", "-", "-", "bob"].map(n => "HANDOVER 1 {n}\n").join(""),
  ) == told
  expect play.receive("bob") == told and play.receive("cat") == told

  play.join("dan", "")
  expect play.receive("dan").ends_with("SUCCESSOR bob\nHANDING 1 bob\n")
  expect play.send("ann", "HANDOVER 1 cat\nHANDOVER 1 -\n")
    == "PLAYER dan here\nHANDING 1 cat\nHANDING 1 -\n"
  play.join("eve", "")
  expect not play.receive("eve").contains("HANDING")
}

test "the heir is sent each snapshot until the handover is called off, and so is the successor" {
  var play = running_match()
  _ = play.send(
    "ann",
    "HANDOVER 1 cat\nSNAPSHOT 1 0 1\nPART 1 1\nx\nHANDOVER 1 -\nSNAPSHOT 1 0 0\n",
  )
  expect play.receive("cat")
    == "HANDING 1 cat\nSNAPSHOT 0 0 trains\nSNAPSHOT 0 1\nPART 1\nx\nHANDING 1 -\n"
  expect play.receive("bob")
    == "HANDING 1 cat\nSNAPSHOT 0 1\nPART 1\nx\nHANDING 1 -\nSNAPSHOT 0 0\n"
}

test "naming an heir doesn't change the successor, even if the next beat will" {
  var play = running_match()
  play.ping([("ann", 1ms), ("cat", 10ms), ("bob", 200ms)])
  heir = each("bob", "cat")
  expect play.send("ann", "RANKS\nHANDOVER 1 {heir}\nRANKS\n")
    == "RANKS cat bob\nHANDING 1 {heir}\nRANKS cat bob\n"
}

test "a host can't name an heir before it's ready" {
  var play = running_match()
  play.hang_up("ann")
  expect play.send("bob", "HANDOVER 2 {each("cat", "zed", "-")}\n")
    .ends_with("ERR HANDOVER not_ready\n")
}

test "a refused HANDOVER leaves the heir, and the snapshot that's being sent, as they were" {
  var play = running_match()
  for name in ["dan", "eve"] { play.join("{name}", "trains boats") }
  play.join("fay", "boats")
  play.hang_up("dan")
  _ = play.send("eve", "LEAVE\n")
  _ = play.send("ann", "USING 1 boats\nHANDOVER 1 cat\nSNAPSHOT 1 0 1 trains\n")
  play.discard_output()

  (sender, words, reason) = each(
    ("bob", "1 zed", "not_host"),
    ("cat", "1 -", "not_host"),
    ("ann", "2 zed", "not_host"),
    ("ann", "1 ann", "unknown"),
    ("ann", "1 dan", "unknown"),
    ("ann", "1 eve", "unknown"),
    ("ann", "1 zed", "unknown"),
    ("ann", "1 bob", "add_ons"),  // He lacks one that's in play.
    ("ann", "1 fay", "add_ons"),  // She lacks one that the snapshot needs.
  )
  expect play.send(sender, "HANDOVER {words}\n") == "ERR HANDOVER {reason}\n"
  expect play.room.game.heir == play.connections["cat"] and play.receive("fay") == ""
  expect play.send("ann", "PART 1 1\nx\n") == "SAVED 0\n"
}

test "a handover outlasts repeats, arrivals and refusals" {
  var play = running_match()
  expect play.send("ann", "HANDOVER 1 cat\nHANDOVER 1 cat\n") == "HANDING 1 cat\n"
  for name in ["bob", "cat"] { expect play.receive(name).count("HANDING 1 cat\n") == 1 }
  play.join("dan", "")
  expect play.receive("dan").ends_with("HANDING 1 cat\n")
  play.discard_output()

  expect play.send("ann", "HANDOVER 1 dan\nHANDOVER 1 ann\nHANDOVER 1 zed\n")
    == "ERR HANDOVER add_ons\nERR HANDOVER unknown\nERR HANDOVER unknown\n"
  expect play.send("bob", "TAKE 1\n") == "ERR TAKE unknown\n"
  expect play.send("cat", "TAKE 2\nTAKE 1\n") == "ERR TAKE unknown\nMOVING 2 cat\nRESTORE 2 0\n"
}

// ## Calling it off

test "a handover is called off once the heir lacks an add-on, whichever list changed" {
  var play = running_match()
  _ = play.send("ann", "HAVE trains boats planes\nUSING 1 boats\nHANDOVER 1 cat\n")
  _ = play.send("cat", "HAVE boats trains cars\n")
  expect not play.send("ann", "USING 1 trains boats\nUSING 1 boats\nSNAPSHOT 1 0 0 trains\n")
    .contains("HANDING")

  (sender, frame) = each(
    ("cat", "HAVE trains\n"),
    ("cat", "HAVE boats\n"),
    ("ann", "USING 1 planes\n"),
    ("ann", "SNAPSHOT 1 0 0 planes\n"),
  )
  expect play.send(sender, frame).ends_with("HANDING 1 -\n")
  expect play.receive("bob").count("HANDING 1 -\n") == 1

  _ = play.send("cat", "HAVE trains boats planes\n")
  expect play.room.game.heir is none
}

test "a handover is called off when the heir's connection ends" {
  var play = running_match()
  _ = play.send("ann", "HANDOVER 1 cat\n")
  play.lose("cat", each(Loss.all))
  expect play.receive("ann").ends_with("HANDING 1 -\n") and play.room.status() == :hosted(1, "ann")
}

test "a handover that was called off stays off when the heir gets the add-on or comes back" {
  var play = running_match()
  _ = play.send("cat", "HAVE trains\n")
  told = "HANDING 1 cat\nUSING trains boats\nHANDING 1 -\n"
  expect play.send("ann", "HANDOVER 1 cat\nUSING 1 trains boats\n") == told
  expect play.receive("bob") == told
  expect play.receive("cat").replace("SNAPSHOT 0 0 trains\n", "") == told
  expect play.send("cat", "HAVE trains boats\nTAKE 1\n") == "SUCCESSOR cat\nERR TAKE unknown\n"

  _ = play.receive("bob")
  expect play.send("ann", "HANDOVER 1 cat\n") == "SUCCESSOR cat\nHANDING 1 cat\n"
  play.resume("cat", "trains boats")
  told_again = "PLAYER cat away\nPLAYER cat here\nHANDING 1 -\n"
  expect play.receive("ann") == told_again and play.receive("bob") == "HANDING 1 cat\n{told_again}"
  expect play.send("cat", "TAKE 1\n").ends_with("ERR TAKE unknown\n")
  expect play.room.status() == :hosted(1, "ann")
}

test "if the host is lost first, the ranking decides, and the handover ends without a word" {
  var play = running_match()
  _ = play.send("ann", "HANDOVER 1 cat\n")
  play.discard_output()
  play.lose("ann", each(Loss.all))
  _ = play.send("bob", "READY 2\n")
  expect play.room.status() == :hosted(2, "bob") and play.room.game.heir is none
  expect not play.receive("cat").contains("HANDING")
}

test "an heir who is still downloading when the host is lost has no claim to the match" {
  var play = running_match()
  play.save_snapshot(size: 4 << 20)
  while play.send("bob", "PONG 0\n") != "" {}
  _ = play.send("ann", "HANDOVER 1 cat\n")
  expect play.send("cat", "TAKE 1\n").ends_with("ERR TAKE not_ready\n")
  play.discard_output()

  play.hang_up("ann")
  expect play.receive("bob") == "PLAYER ann away\nMOVING 2 bob\nSUCCESSOR cat\nRESTORE 2 0\n"
  expect play.send("cat", "TAKE 1\n")
    == "PLAYER ann away\nMOVING 2 bob\nSUCCESSOR cat\nERR TAKE unknown\n"
}

// ## Taking over

test "a host runs the match until its heir takes over, and everyone is told what was replayed" {
  _ = match_handed_to_cat()
}

test "an heir can't take over until it has been sent all of the latest snapshot" {
  var play = running_match()
  _ = play.send("ann", "HANDOVER 1 cat\n")
  play.save_snapshot(size: 512 << 10)
  expect play.send("cat", "{"PONG 0\n".repeat(7)}TAKE 1\n").ends_with("ERR TAKE not_ready\n")

  // The last part uses up the pacing, so it's only RESTORE that has to wait for an answer.
  expect play.send("cat", "PONG 0\nTAKE 1\n").ends_with("x\nPING 0\nMOVING 2 cat\n")
  expect play.send("cat", "PONG 0\n") == "RESTORE 2 0\n"
}

test "having been sent an earlier snapshot isn't enough, even if it's the same size" {
  var play = running_match()
  _ = play.send("ann", "HANDOVER 1 cat\n")
  for _ in 0..2 { play.save_snapshot(size: 256 << 10) }
  expect play.send("cat", "TAKE 1\n").ends_with("ERR TAKE not_ready\n")
}

test "only the latest heir can take over, and only once" {
  var play = running_match()
  _ = play.send("ann", "HANDOVER 1 cat\nHANDOVER 1 bob\n")
  play.discard_output()
  for name in ["ann", "cat"] { expect play.send(name, "TAKE 1\n") == "ERR TAKE unknown\n" }
  expect play.send("bob", "TAKE 1\nTAKE 1\nTAKE 2\n")
    == "MOVING 2 bob\nSUCCESSOR ann\nRESTORE 2 0\nERR TAKE unknown\nERR TAKE unknown\n"
}

// ## The former host

test "a former host is an ordinary player, and restores like one if the match is handed back" {
  var play = match_handed_to_cat()
  expect play.send("ann", "SEND 1 * 0\n\nSEND 2 * 0\n\nREADY 2\nHANDOVER 2 bob\n")
    == "ERR SEND not_host\nERR SEND not_host\nERR READY not_host\nERR HANDOVER not_host\n"
  expect play.send("ann", "INPUT 2 1\nd\n") == "ACK 2\n"
  expect play.receive("cat") == "INPUT 4 ann 2 1\nd\n" and play.receive("bob") == ""

  _ = play.send("cat", "HANDOVER 2 ann\n")
  expect play.receive("ann") == "HANDING 2 ann\nSNAPSHOT 1 5 trains\nPART 5\nworld\n"
  expect play.send("ann", "TAKE 2\n")
    == "MOVING 3 ann\nRESTORE 3 3\nINPUT 2 bob 2 1\nb\nINPUT 3 ann 1 1\nc\nINPUT 4 ann 2 1\nd\n"
  expect play.send("ann", "READY 3\n") == "HOST 3 ann\nREPLAYED 3 2-4 1-2\n"
}

test "a former host's unfinished snapshot is freed, and can't be finished in a later term" {
  var play = running_match()
  _ = play.send("ann", "HANDOVER 1 cat\nSNAPSHOT 1 0 2\nPART 1 1\na\n")
  _ = play.send("cat", "TAKE 1\nREADY 2\nHANDOVER 2 ann\n")
  play.discard_output()
  expect play.room.size() == 0
  expect play.send("ann", "PART 1 1\nb\nTAKE 2\nREADY 3\nPART 3 1\nb\n")
    == "ERR PART not_host\nMOVING 3 ann\nRESTORE 3 0\nHOST 3 ann\nREPLAYED 3 - -\nERR PART stray\n"
}

test "a former host is sent none of the inputs that pacing held back, until it's chosen again" {
  var play = running_match()
  large = List.filled_by(10, at => "INPUT {at + 1} 40000\n{"x".repeat(40_000)}\n").join("")
  _ = play.send("bob", "{large}LEAVE\n")
  expect play.send("ann", "HANDOVER 1 cat\n").count("INPUT") == 8
  _ = play.send("cat", "TAKE 1\n")
  expect play.send("ann", "PONG 0\n".repeat(8)) == "MOVING 2 cat\nSUCCESSOR ann\n"

  play.hang_up("cat")
  heard = play.send("ann", "SEND 3 * 0\n\nPONG 0\nPONG 0\n")
  expect heard.contains("RESTORE 3 10\nINPUT 1 bob 1 ") and heard.contains("ERR SEND not_ready\n")
  expect heard.count("INPUT") == 10
}
