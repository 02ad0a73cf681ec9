const limit = 4 << 20

test "a frame that just fits is added, and taking the bytes makes room again" {
  var outbox = Outbox.new(tasks.Notify.new())
  for _ in 0..2 {
    outbox.add("x".repeat(limit - 1))
    outbox.add("y")
    expect outbox.take_bytes().size == limit and not outbox.has_overflowed
  }
}

test "nothing follows a frame that didn't fit, even once there's room" {
  var outbox = Outbox.new(tasks.Notify.new())
  outbox.add("x".repeat(limit - 1))
  outbox.add("yy")
  outbox.add("z")
  expect outbox.take_bytes().size == limit - 1

  outbox.add("z")
  outbox.add_paced(:ping(1))
  expect outbox.is_empty() and outbox.has_overflowed
}

test "each answer lets one more stretch through, and answers can't be saved up" {
  var outbox = Outbox.new(tasks.Notify.new())
  for _ in 0..each(0, 5) { expect not outbox.record_answer() }

  stretch = "x".repeat(32 << 10)
  for allowed in [8, 1] {
    while outbox.wants_paced() { outbox.add_paced(:part(stretch)) }
    expect outbox.take_bytes() == "PART 32768\n{stretch}\nPING 0\n".repeat(allowed)
    expect outbox.record_answer()
  }
}
