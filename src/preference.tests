// ## Who comes next

test "a preferred player is the successor and is sent the snapshot, until nobody is preferred" {
  var play = uneven_match()
  play.save_world(position: 0)
  play.discard_output()
  expect play.send("ann", "PREFER 1 cat\n") == "SUCCESSOR cat\n"
  expect play.receive("bob") == "SUCCESSOR cat\n"
  expect play.receive("cat") == "SUCCESSOR cat\nSNAPSHOT 0 5 trains\nPART 5\nworld\n"
  expect play.send("ann", "PREFER 1 cat\n") == ""
  play.expect_all_told(["bob", "cat"], "")

  for _ in 0..10 { play.ping(uneven_links) }
  expect play.send("ann", "RANKS\n") == "RANKS cat bob\n"
    and play.room.status() == :hosted(1, "ann")
  expect play.send("ann", "PREFER 1 -\n") == "SUCCESSOR bob\n"
  play.expect_all_told(["bob", "cat"], "SUCCESSOR bob\n")
}

test "a preferred player ranks first even without an add-on that's in play, and the rest as usual" {
  var play = running_match()
  play.join("dan", "trains")
  _ = play.send("ann", "USING 1 trains boats\n")
  expect play.send("ann", "RANKS\nPREFER 1 dan\nRANKS\n")
    == "RANKS cat bob dan\nSUCCESSOR dan\nRANKS dan cat bob\n"

  play.lose("ann", each(Loss.all))
  expect play.room.status() == :moving(2, "dan") and play.room.this_term.preferred is none
}

test "a preferred player is passed over for as long as it lacks an add-on that the snapshot needs" {
  var play = running_match()
  play.join("dan", "")
  play.discard_output()
  expect play.send("ann", "PREFER 1 dan\nRANKS\n") == "RANKS bob cat\n"
  expect play.send("dan", "HAVE trains\n") == "SUCCESSOR dan\nSNAPSHOT 0 0 trains\n"

  _ = play.send("ann", "SNAPSHOT 1 0 0 boats\n")
  expect play.receive("dan") == "SUCCESSOR cat\n"
  expect play.send("dan", "HAVE boats\nHAVE\n")
    == "SUCCESSOR dan\nSNAPSHOT 0 0 boats\nSUCCESSOR cat\n"
  play.hang_up("ann")
  expect play.room.status() == :moving(2, "cat")
}

test "a preferred player takes over when the host is lost, and gets the replay" {
  var play = uneven_match()
  _ = play.send("ann", "PREFER 1 cat\n")
  _ = play.send("bob", "INPUT 1 1\na\n")
  play.discard_output()

  play.hang_up("ann")
  moved = "PLAYER ann away\nMOVING 2 cat\nSUCCESSOR bob\n"
  expect play.receive("bob") == moved
  expect play.receive("cat") == "{moved}RESTORE 2 1\nINPUT 1 bob 1 1\na\n"
  _ = play.send("cat", "READY 2\n")
  expect play.receive("bob") == "HOST 2 cat\nREPLAYED 2 1-1 1-1\n"
}

test "a frozen host is replaced by the player whom it preferred" {
  var play = uneven_match()
  _ = play.send("ann", "PREFER 1 cat\n")
  _ = play.send("bob", "STUCK 1\n")
  for _ in 0..30 { play.ping(uneven_links) }
  expect play.room.status() == :hosted(1, "ann")

  play.room.beat(5, play.now)
  expect play.receive("ann").ends_with("BYE stalled\n")
  for name in ["bob", "cat"] { expect play.receive(name).contains("MOVING 2 cat\n") }
}

test "a match doesn't go to a preferred player who is dropped in the same beat as the host" {
  var play = running_match()
  _ = play.send("ann", "PREFER 1 cat\n")
  for _ in 0..6 { play.ping([("bob", 10ms)]) }
  expect play.room.status() == :moving(2, "bob")
}

// ## Refusals

test "a host can't prefer anyone before it's ready" {
  var play = running_match()
  play.hang_up("ann")
  expect play.send("bob", "PREFER 2 {each("cat", "zed", "-")}\n")
    .ends_with("ERR PREFER not_ready\n")
}

test "a refused PREFER leaves the preference, and the snapshot that's being sent, as they were" {
  var play = running_match()
  play.join("eve", "trains")
  _ = play.send("eve", "LEAVE\n")
  _ = play.send("ann", "PREFER 1 cat\nSNAPSHOT 1 0 1 trains\n")
  play.discard_output()

  (sender, words, reason) = each(
    ("bob", "1 zed", "not_host"),
    ("cat", "1 -", "not_host"),
    ("ann", "0 -", "not_host"),
    ("ann", "2 zed", "not_host"),
    ("ann", "1 ann", "unknown"),
    ("ann", "1 eve", "unknown"),
    ("ann", "1 Bob", "unknown"),
  )
  expect play.send(sender, "PREFER {words}\n") == "ERR PREFER {reason}\n"
  expect play.send("ann", "PART 1 1\nx\nRANKS\n") == "SAVED 0\nRANKS cat bob\n"
}

test "a preference outlasts refusals, and gives way to the host's next one" {
  var play = uneven_match()
  _ = play.send("ann", "PREFER 1 cat\n")
  play.discard_output()
  expect play.send("bob", "PREFER 1 bob\n") == "ERR PREFER not_host\n"
  expect play.send("ann", "PREFER 2 bob\nPREFER 1 ann\nPREFER 1 zed\nRANKS\n")
    == "ERR PREFER not_host\nERR PREFER unknown\nERR PREFER unknown\nRANKS cat bob\n"

  expect play.send("ann", "PREFER 1 bob\n") == "SUCCESSOR bob\n"
  play.expect_all_told(["bob", "cat"], "SUCCESSOR bob\n")
}

// ## How long a preference lasts

test "a preference outlasts its player's connection, but not its seat" {
  var play = running_match()
  _ = play.send("ann", "PREFER 1 cat\n")
  loss = each(Loss.all)
  play.lose("cat", loss)
  has_lapsed = each(false, true) and loss is :hang_up | :silence
  play.room.beat(600, play.now + if has_lapsed { 5m } else { 5m - 1ms })

  has_seat = loss is not :leave and not has_lapsed
  if has_seat { play.resume("cat", "trains") } else { play.join("cat", "trains") }
  expect play.send("ann", "RANKS\n").ends_with(if has_seat { " cat bob\n" } else { " bob cat\n" })
}

test "a preference waits for a player who is away, and doesn't pass to a newcomer with its name" {
  var play = uneven_match()
  play.hang_up("cat")
  expect play.send("ann", "PREFER 1 cat\n") == "PLAYER cat away\n"
  expect play.receive("bob") == "PLAYER cat away\n"

  play.resume("cat", "trains")
  play.expect_all_told(["ann", "bob"], "PLAYER cat here\nSUCCESSOR cat\n")
  expect play.send("cat", "LEAVE\n").ends_with("SUCCESSOR cat\nSNAPSHOT 0 0 trains\nBYE left\n")
  play.expect_all_told(["ann", "bob"], "PLAYER cat gone\nSUCCESSOR bob\n")

  play.join("cat", "trains")
  play.expect_all_told(["ann", "bob"], "PLAYER cat here\n")
  for _ in 0..3 { play.ping(uneven_links) }
  expect play.send("ann", "RANKS\n") == "RANKS bob cat\n"
}

test "a preference outlasts other players' seats" {
  var play = running_match()
  for name in ["dan", "eve"] { play.join("{name}", "trains") }
  _ = play.send("ann", "PREFER 1 cat\n")
  _ = play.send("dan", "LEAVE\n")
  play.hang_up("eve")
  play.beat_after(5m)
  expect play.send("ann", "RANKS\n").ends_with("PLAYER eve gone\nRANKS cat bob\n")
}

test "a preference for a player who is away ends with its term, even if the same host is chosen" {
  var play = running_match()
  play.hang_up("cat")
  _ = play.send("ann", "PREFER 1 cat\n")
  _ = play.send("bob", "HAVE\n")
  if each(false, true) {
    play.hang_up("ann")
    expect play.room.status() == :waiting
  }

  play.resume("ann", "trains")
  _ = play.send("bob", "HAVE trains\n")
  play.resume("cat", "trains")
  expect play.send("ann", "READY 2\nRANKS\n").ends_with("RANKS bob cat\n")
}

test "a preference ends when the match begins to wait" {
  var play = running_match()
  _ = play.send("cat", "HAVE trains\n")
  _ = play.send("ann", "PREFER 1 cat\nSNAPSHOT 1 0 0 boats\nLEAVE\n")
  expect play.room.status() == :waiting and play.room.this_term.preferred is none
}

test "a preference neither names an heir nor stops one, and ends with the handover" {
  var play = uneven_match()
  told = "HANDING 1 bob\nSUCCESSOR cat\n"
  expect play.send("ann", "HANDOVER 1 bob\nPREFER 1 cat\n") == told and play.receive("bob") == told
  expect play.send("cat", "TAKE 1\n") == "{told}SNAPSHOT 0 0 trains\nERR TAKE unknown\n"

  moved = "MOVING 2 bob\nSUCCESSOR ann\n"
  expect play.send("bob", "TAKE 1\nPREFER 2 cat\n") == "{moved}RESTORE 2 0\nERR PREFER not_ready\n"
  play.expect_all_told(["ann", "cat"], moved)
}
