fn input(player: Name, number: Int, size: Size = 1) -> Input {
  Input { player, number, body: List.filled(size, u8(7)) }
}

fn snapshot(through: Size) -> Snapshot { Snapshot { through, needs: Set(), world: [1] } }

test "inputs are kept in order of arrival, until a snapshot includes them" {
  var journal = Journal.new(Set())
  for each_input in [input("ann", 1), input("bob", 1), input("ann", 2)] {
    journal.append(each_input)
  }

  journal.save(snapshot(1))
  expect journal.inputs.into_list() == [input("bob", 1), input("ann", 2)]
  expect journal.unsaved_numbers() == Map.of_pairs([
    ("ann", Span { after: 1, through: 2 }),
    ("bob", Span { after: 0, through: 1 }),
  ])
  expect journal.last_position() == 3 and journal.last_number("ann") == 2
}

test "a repeated input is ignored, even after a snapshot, and a skipped number is refused" {
  var journal = Journal.new(Set())
  journal.append(input("ann", 1))
  journal.append(input("ann", 1, size: 9))
  expect journal.inputs.into_list() == [input("ann", 1)]

  journal.save(snapshot(1))
  journal.append(input("ann", 1))
  expect journal.append(input("ann", 3)) fails :gap
  expect journal.inputs.is_empty()
}

// Sixteen inputs of this size are one player's whole share.
const large = (64 << 10) - 128

test "a player who floods the match is refused until the next snapshot, and others aren't" {
  var journal = Journal.new(Set())
  for number in 1..=16 { journal.append(input("ann", number, large)) }
  expect journal.append(input("ann", 17, size: 0)) fails :backlog
  journal.append(input("bob", 1))

  journal.save(snapshot(1))
  journal.append(input("ann", 17, large))
  expect journal.append(input("ann", 18, size: 0)) fails :backlog
}

test "new names don't get around the match's limit" {
  var journal = Journal.new(Set())
  for player in 0..64 {
    for number in 1..=16 { journal.append(input("p{player}", number, large)) }
  }

  expect journal.append(input("late", 1)) fails :backlog
}

test "a match remembers only so many names, and those it has can go on" {
  var journal = Journal.new(Set())
  for player in 0..10_000 { journal.append(input("p{player}", 1)) }
  expect journal.append(input("late", 1)) fails :full
  journal.append(input("p0", 2))
}
