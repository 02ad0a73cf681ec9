const start = MonotonicTime.distant_past()

fn measured(round_trips_ms: [Int]) -> Link {
  var link = Link.new()
  for ms in round_trips_ms {
    expect link.start_ping(7, start)
    link.record_pong(7, start + ms * 1ms)
  }

  link
}

test "jitter counts against a link, but one slow ping doesn't" {
  expect measured([]).delay(start) == 500ms
  expect measured([40, 40, 900, 40, 40]).delay(start) == 40ms
  expect measured([10, 70, 40, 10, 70]).delay(start) == 100ms
}

test "old round trips are forgotten" {
  expect measured(List.filled(20, 300) + List.filled(7, 20)).delay(start) == 20ms
}

test "a link that stops answering gets worse, and a guessed answer doesn't help" {
  var link = measured([40])
  expect link.start_ping(8, start)
  link.record_pong(9, start)
  expect not link.start_ping(10, start + 1s)
  expect link.delay(start + 1s) == 40ms
  expect link.delay(start + 3s) == 3s
}

test "exactly the last nine round trips count" {
  // The third slowest of nine is the edge of the jitter.
  expect measured([300, 300, 300] + List.filled(6, 20)).delay(start) == 300ms
  expect measured([300, 300, 300] + List.filled(7, 20)).delay(start) == 20ms
  expect measured(List.filled(5, 300) + List.filled(4, 20)).delay(start) == 580ms
}

test "a ping is late from two seconds on, and never makes a link look better" {
  (usual, waited, delay) = each((40, 1999ms, 40ms), (40, 2s, 2s), (3000, 2s, 3s))
  var link = measured([usual])
  expect link.start_ping(8, start)
  expect link.delay(start + waited) == delay
}

test "a ping that's behind paced data isn't measured, but is late if that stops getting through" {
  var link = measured([40])
  expect link.start_ping(8, start)
  link.excuse_ping(start + 5s)
  expect link.delay(start + 6s) == 40ms and link.delay(start + 8s) == 3s

  link.record_pong(8, start + 6s)
  expect link.delay(start + 8s) == 40ms and link.start_ping(9, start + 8s)
}
