const settled = Candidate {
  connection: 1,
  is_preferred: false,
  missing_add_ons: 0,
  delay: 80ms,
  connected_for: 10m,
  drops: 0,
  is_successor: false,
}

const rival = Candidate { ..settled, connection: 2 }

fn beats_settled(other: Candidate) -> Bool {
  expect rank([other, settled]) == rank([settled, other])
  rank([settled, other])[0] == other
}

test "the faster link wins, and a tie goes to the older connection" {
  expect beats_settled(Candidate { ..rival, delay: 79ms })
  expect not beats_settled(rival)
}

test "the add-ons in play count for more than any link" {
  expect not beats_settled(Candidate {
    ..rival,
    delay: 0ms,
    missing_add_ons: 1,
    is_successor: true,
  })
}

test "the host's preference counts for more than everything else" {
  expect beats_settled(Candidate {
    ..rival,
    is_preferred: true,
    missing_add_ons: 1024,
    delay: 10m,
    connected_for: 0s,
    drops: 1000,
  })
}

test "a newcomer has to settle in, and a drop is held against a player" {
  expect not beats_settled(Candidate { ..rival, delay: 30ms, connected_for: 2m })
  expect beats_settled(Candidate { ..rival, delay: 30ms, connected_for: 3m })
  expect not beats_settled(Candidate { ..rival, connected_for: 10_000h })
  expect not beats_settled(Candidate { ..rival, delay: 0ms, drops: 1 })
}

test "the successor keeps its place against a rival who is only a little better" {
  expect beats_settled(Candidate { ..rival, delay: 104ms, is_successor: true })
  expect not beats_settled(Candidate { ..rival, delay: 106ms, is_successor: true })
}

test "a handicap is the sum that README.md gives" {
  (connected_for, newness) = each((0s, 100ms), (75s, 75ms), (297s, 1ms), (5m, 0ms), (9000h, 0ms))
  (drops, lost) = each((0, 0ms), (1, 100ms), (7, 700ms))
  (is_successor, credit) = each((false, 0ms), (true, 25ms))
  expect Candidate { ..settled, connected_for, drops, is_successor }.handicap()
    == 80ms + newness + lost - credit
}
