// Each frame is written out here as README.md's table gives it.

test "a list has all of its add-ons or players, however long it is" {
  words = List.filled_by(each(0, 1, 3, 1024), i => "Mod_{i}")
  add_ons = Set.of(words.filter_map(word => AddOn.of(word)))
  players = words.filter_map(word => Name.of(word))
  saved = Snapshot { through: 7, needs: add_ons, world: [1, 2] }

  for (message, start) in [
    (Message.waiting(add_ons), "WAITING"),
    (Message.using(add_ons), "USING"),
    (Message.snapshot(saved), "SNAPSHOT 7 2"),
    (Message.ranks(players), "RANKS"),
  ] {
    expect message.encode() == "{start} {words.join(" ")}".trim() + "\n"
  }
}

test "bodies and numbers go out unchanged" (body: List<u8>, first: Size, second: Size) {
  input = Input { player: "Bob_2", number: second, body }
  for (message, start) in [
    (Message.input(first, input), "INPUT {first} Bob_2 {second}"),
    (Message.state(first, body), "STATE {first}"),
    (Message.part(body), "PART"),
  ] {
    expect message.encode() == concat(["{start} {body.size}\n", body, "\n"])
  }

  expect Message.welcome("code", "token", first).encode() == "WELCOME code token {first}\n"
  expect Message.restore(first, second).encode() == "RESTORE {first} {second}\n"
  expect Message.accepted(first).encode() == "ACK {first}\n"
  expect Message.saved(first).encode() == "SAVED {first}\n"
}

test "a replay is given by its first and last, or a dash if it's empty" (after: u32, count: u32) {
  span = Span { after, through: Int(after) + count }
  words = if count == 0 { "-" } else { "{Int(after) + 1}-{span.through}" }
  expect Message.replayed(3, span, none).encode() == "REPLAYED 3 {words} -\n"
  expect Message.replayed(3, Span { after: 0, through: 9 }, span).encode()
    == "REPLAYED 3 1-9 {words}\n"
}
