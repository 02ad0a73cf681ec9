// ## The time to restore

test "a successor that never finishes restoring is passed over, later if the snapshot is large" {
  (size, allowed) = each((0, 30s), (256 << 10, 32s))
  var play = running_match()
  play.save_snapshot(size)
  _ = play.send("ann", "LEAVE\n")

  play.room.beat(5, play.now + allowed - 1ms)
  expect play.room.status() == :moving(2, "bob")
  play.room.beat(5, play.now + allowed)
  expect play.room.status() == :moving(3, "cat")
  expect play.receive("bob").ends_with("BYE stalled\n")
}

test "an heir has as long to restore as any new host, counted from its TAKE" {
  (size, allowed) = each((0, 30s), (128 << 10, 31s))
  var play = running_match()
  play.save_snapshot(size)
  _ = play.send("ann", "HANDOVER 1 cat\n")
  play.now += 10m
  play.room.beat(5, play.now)
  _ = play.send("cat", "TAKE 1\n")

  play.room.beat(5, play.now + allowed - 1ms)
  expect play.room.status() == :moving(2, "cat")
  play.room.beat(5, play.now + allowed)
  expect play.receive("cat").ends_with("BYE stalled\n") and play.room.game.term == 3
}

test "comings and goings don't give a new host longer to restore" {
  var play = running_match()
  play.hang_up("ann")
  play.now += 29s
  for name in ["dan", "eve", "fay"] { play.join("{name}", "") }
  play.hang_up("dan")
  play.room.beat(5, play.now + 1s)
  expect play.room.status() == :moving(3, "cat")
}

test "a late host stays if the only player who could replace it is dropped in the same beat" {
  var play = running_match()
  play.hang_up("ann")
  play.now += 25s
  for _ in 0..6 {
    play.room.hear(play.connections["bob"])
    play.ping([])
  }

  expect not play.room.is_connected(play.connections["cat"])
  expect play.room.status() == :moving(2, "bob")
}

test "a late READY counts, even once there's a successor, if it comes before the next beat" {
  var play = running_match()
  for name in ["cat", "ann"] { play.hang_up(name) }
  play.beat_after(1m)
  play.resume("cat", "trains")
  _ = play.send("bob", "READY 2\n")
  play.beat_after(1m)
  expect play.room.status() == :hosted(2, "bob")
}

// ## The time to save

test "any player can have the host asked to save, but only once, and only in its term" {
  var play = running_match()
  expect play.send("cat", "STUCK 0\nSTUCK 2\n") == "ERR STUCK unknown\nERR STUCK unknown\n"
  expect play.send(each("ann", "bob", "cat"), "STUCK 1\nSTUCK 1\n") + play.receive("ann")
    == "SAVE 1\n"
  expect play.receive("bob") == "" and play.receive("cat") == ""
  play.expect_time_left(30s)
}

test "there's nobody to ask while the match waits for a host" {
  var play = running_match()
  _ = play.send("cat", "LEAVE\n")
  _ = play.send("ann", "SNAPSHOT 1 0 0 boats\nLEAVE\n")
  expect play.send("bob", "STUCK 1\n").ends_with("ERR STUCK unknown\n")
}

test "each SNAPSHOT or PART for its term gives the host 30 seconds afresh, even a refused one" {
  var play = running_match()
  _ = play.send("ann", "SNAPSHOT 1 0 2\nSTUCK 1\n")
  play.now += 20s
  play.room.is_over_quota = each(false, true)
  _ = play.send(
    "ann",
    each(
      "SNAPSHOT 1 0 5\n",
      "SNAPSHOT 1 9 0\n",
      "SNAPSHOT 1 0 67108865\n",
      "SNAPSHOT 1 0 0 planes\n",
      "PART 1 1\na\n",
      "PART 1 0\n\n",
      "PART 1 3\nabc\n",
    ),
  )
  play.expect_time_left(30s)
}

test "nothing else buys the host time" {
  var play = running_match()
  _ = play.send("bob", "STUCK 1\n")
  play.now += 20s
  (sender, frames) = each(
    ("ann", "SNAPSHOT 2 0 0\nPART 0 0\n\n"),
    ("ann", "SEND 1 * 0\n\nUSING 1\nREADY 1\nINPUT 1 0\n\nHAVE trains\nRANKS\nPONG 0\nSTUCK 1\n"),
    ("ann", "HANDOVER 1 cat\n"),
    ("ann", "PREFER 1 bob\n"),
    ("cat", "SNAPSHOT 1 0 0\nPART 1 0\n\nSTUCK 1\n"),
  )
  _ = play.send(sender, frames)
  play.expect_time_left(10s)
}

test "a host who keeps sending a snapshot stays, and saving it ends the demand" {
  var play = running_match()
  _ = play.send("ann", "SNAPSHOT 1 0 10\n")
  _ = play.send("bob", "STUCK 1\n")
  for _ in 0..10 {
    play.beat_after(30s - 1ms)
    _ = play.send("ann", "PART 1 1\nx\n")
  }

  // A snapshot that nobody asked for has no time limit.
  _ = play.send("ann", "SNAPSHOT 1 0 10\n")
  play.beat_after(1h)
  expect play.send("ann", "STUCK 1\n") == "SAVE 1\n"
  play.expect_time_left(30s)
}

test "a demand ends with its term, whether the host is lost or hands over" {
  var play = running_match()
  _ = play.send("ann", "STUCK 1\n" + each("LEAVE\n", "HANDOVER 1 bob\n"))
  _ = play.send("bob", "TAKE 1\nREADY 2\n")
  play.beat_after(1m)
  expect play.send("bob", "STUCK 2\n").ends_with("SAVE 2\n")
}

test "a frozen host stays if the only player who could replace it is dropped in the same beat" {
  var play = running_match()
  is_cat_able = each(true, false)
  if not is_cat_able { _ = play.send("cat", "HAVE\n") }
  _ = play.send("bob", "STUCK 1\n")
  play.now += 25s
  for _ in 0..6 {
    for name in ["ann", "cat"] { play.room.hear(play.connections[name]) }
    play.ping([])
  }

  expect not play.room.is_connected(play.connections["bob"])
  expect play.room.status() == if is_cat_able { :moving(2, "cat") } else { :hosted(1, "ann") }
}

test "a host who is out of time but can't be replaced may still buy more" {
  var play = running_match()
  for name in ["bob", "cat"] { _ = play.send(name, "HAVE\nSTUCK 1\n") }
  play.beat_after(1m)
  _ = play.send("ann", "SNAPSHOT 1 0 1\n")
  _ = play.send("bob", "HAVE trains\n")
  play.expect_time_left(30s)
}
