// Records the players' inputs.
part of room

// An input is accepted even while there's no host, and waits in the journal for the next.
fn Room.accept_input(edit self, connection: ConnectionId, take input: Input) fails Refusal {
  claim @has_handled_input(old self, old input, succeeds)

  // Nobody is told that an input was refused when it's in the history.
  claim if fails {
    old input.number > @game.journal.last_number(old input.player)
  }

  // A player's next input is only refused over the quota, or for lack of memory.
  claim if old @game.journal.is_due(input) and fails {
    @is_over_quota or config.has_memory_for_growth returned false
  }

  // The sender is told how many of its inputs are in the history.
  claim before Room.tell(room, receiver, message) {
    receiver == connection
      and message is :accepted(count)
      and count == room.game.journal.last_number(old input.player)
  }

  player = input.player
  if input.number > @game.journal.last_number(player) { @check_growth(input.body.size) }
  @game.accept_input(input)
  @tell(connection, :accepted(@game.journal.last_number(player)))
  @feed()
}

// If the input was accepted, it's either a repeat or now the last in the history.
spec fn Room.has_handled_input(self, before: Room, input: Input, is_accepted: Bool) -> Bool {
  if is_accepted and not before.game.journal.is_repeat(input) {
    @game.journal.history == before.game.journal.history + [input]
  } else {
    @game.journal.history == before.game.journal.history
  }
}
