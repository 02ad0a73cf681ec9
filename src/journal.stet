// A match's saved state: its latest snapshot, and every input since.
//
// An input has a *position* among all of the match's inputs, which the relay gives it, and a
// *number* among its own player's, which the player gives it. Both count from 1.
import ./names { AddOn, Name }
import ./refusal { Refusal }

// These limit the inputs since the snapshot. Each player has a share, so that one who floods the
// match is refused before the others are.
const max_player_backlog = 1 << 20
const max_match_backlog = 64 << 20
const input_overhead = 128

// A name's numbering is kept for the whole match, even if its player leaves.
const max_senders = 10_000

pub data Input { player: Name, number: Int, body: List<u8> }

// The world after the first `through` inputs. The relay never looks inside `world`.
pub data Snapshot { through: Size, needs: Set<AddOn>, world: List<u8> }

// The numbers or positions that follow `after`, up to and including `through`.
pub data Span { after: Int, through: Int }

// The numbers of one player's last saved and last accepted inputs, and what those between cost.
data Sender { saved: Int = 0, accepted: Int = 0, backlog: Size = 0 }

pub type Journal {
  pub readonly snapshot: Snapshot,
  pub readonly revision: Size = 0,  // How many times the snapshot has been replaced.
  pub readonly inputs: Deque<Input> = Deque(),
  senders: Map<Name, Sender> = Map(),
  backlog: Size = 0,
  shrunk_at: Size = 0,  // The snapshot's position when `inputs` last gave up its spare room.

  // Every input that was ever accepted, in order.
  pub readonly history: ProofOnly<List<Input>> = proof_only([]),
}
  // **Nothing is lost.** The inputs are exactly those that came after the snapshot, in order.
  claim @history.size == @snapshot.through + @inputs.size
  claim @inputs.items() == @history[@snapshot.through..]

  // **Nothing counts twice.** A player's numbers only go up.
  claim every later in 0..@history.size {
    every earlier in 0..later {
      if @history[earlier].player == @history[later].player {
        @history[earlier].number < @history[later].number
      }
    }
  }
  claim every input in @history { input.number <= sender(@senders, input.player).accepted }

  // **An `ACK` is true.** A player whose last number is n has had exactly n inputs recorded. Only
  // those who have had one count toward the limit on names.
  claim every name: Name {
    sender(@senders, name).accepted == @history.count(input => input.player == name)
  }
  claim every _, each in @senders { each.accepted >= 1 }

  // A player's inputs are in the snapshot up to a number, and not beyond it.
  claim every at, input in @history {
    (input.number <= sender(@senders, input.player).saved) == (at < @snapshot.through)
  }
  claim every _, each in @senders { each.saved <= each.accepted }

  claim @backlog == @inputs.items().sum(input => cost(input)) and @backlog <= max_match_backlog
  claim every name: Name {
    sender(@senders, name).backlog == backlog_of(name, @inputs.items())
  }

  // A revision stands for one snapshot, so a download can tell when to start again.
  claim every method {
    @revision > old @revision
      or (@revision == old @revision and identical(@snapshot, old @snapshot))
  }

fn sender(senders: Map<Name, Sender>, player: Name) -> Sender { senders.get(player) else Sender {} }

fn cost(input: Input) -> Int { input.body.size + input_overhead }

spec fn backlog_of(player: Name, inputs: [Input]) -> Int {
  inputs.sum(input => if input.player == player { input.body.size + 128 } else { 0 })
}

// A match begins with an empty snapshot, which stands for a new world with these add-ons.
pub fn Journal.new(take needs: Set<AddOn>) -> Journal {
  Journal { snapshot: Snapshot { through: 0, needs, world: [] } }
}

// The position of the latest input, or 0 if there has never been one.
pub fn Journal.last_position(self) -> Int {
  claim result == @history.size

  @snapshot.through + @inputs.size
}

// Roughly how many bytes a restore takes.
pub fn Journal.size(self) -> Int { @snapshot.world.size + @backlog }

// How much of that size is sure to be freed by saving this snapshot. The inputs only count if it
// has them all, since this is asked at each part and mustn't have to add them up.
pub fn Journal.size_replaced_by(self, snapshot: Snapshot) -> Int {
  if snapshot.through == @last_position() { @size() } else { @snapshot.world.size }
}

// The number of a player's latest input, or 0 if there has never been one.
pub fn Journal.last_number(self, player: Name) -> Int {
  claim result == @history.count(input => input.player == player)

  sender(@senders, player).accepted
}

// For each player with inputs since the snapshot, the numbers of those inputs.
pub fn Journal.unsaved_numbers(self) -> Map<Name, Span> {
  claim every at, input in @history { covers(result, input) == (at >= @snapshot.through) }
  claim every name, span in result { span.through == @last_number(name) }

  var spans = Map<Name, Span>()
  for name, each in @senders {
    invariant every done, span in spans {
      span.after == sender(@senders, done).saved and span.through == sender(@senders, done).accepted
    }

    invariant every done, other in @senders {
      _rest.has(done) or spans.has(done) or other.saved == other.accepted
    }

    if each.saved < each.accepted {
      spans[name] = Span { after: each.saved, through: each.accepted }
    }
  }

  spans
}

pub spec fn covers(spans: Map<Name, Span>, input: Input) -> Bool {
  spans.get(input.player) is some(span) and span.after < input.number <= span.through
}

// The input is its player's next, and is within the limits. Those are written out as README.md
// gives them, so that a slip in a constant above doesn't change this too.
pub spec fn Journal.is_due(self, input: Input) -> Bool {
  input.number == @last_number(input.player) + 1
    and (@senders.has(input.player) or @senders.size < 10_000)
    and backlog_of(input.player, @inputs.items()) + input.body.size + 128 <= 1 << 20
    and @inputs.items().sum(other => other.body.size + 128) + input.body.size + 128 <= 64 << 20
}

pub spec fn Journal.is_repeat(self, input: Input) -> Bool {
  input.number <= @last_number(input.player)
}

// Adds an input, unless it's a repeat of one that was already accepted.
pub fn Journal.append(edit self, take input: Input) fails Refusal {
  spec is_next = old input.number == old @last_number(input.player) + 1
  claim every name: Name { @last_number(name) >= old @last_number(name) }
  claim @history == if succeeds and is_next { old @history + [old input] } else { old @history }
  claim if succeeds { old input.number <= @last_number(old input.player) }
  claim identical(@snapshot, old @snapshot) and @revision == old @revision

  // A valid input is never refused, and any other changes nothing.
  claim succeeds == old (@is_due(input) or @is_repeat(input))
  claim if not old @is_due(input) { identical(self, old self) }

  so_far = sender(@senders, input.player)
  if input.number <= so_far.accepted { return }
  if input.number > so_far.accepted + 1 { fail Refusal.gap }
  if @senders.size >= max_senders and not @senders.has(input.player) { fail Refusal.full }

  backlog = so_far.backlog + cost(input)
  if backlog > max_player_backlog or @backlog + cost(input) > max_match_backlog {
    fail Refusal.backlog
  }

  @senders[input.player] = Sender { ..so_far, accepted: input.number, backlog }
  @backlog += cost(input)
  @history = proof_only(@history + [input])
  @inputs.push_back(input)
}

// Replaces the snapshot, and forgets the inputs that the new one includes.
pub fn Journal.save(edit self, take snapshot: Snapshot) {
  proved require @snapshot.through <= snapshot.through <= @last_position()
  claim identical(@snapshot, old snapshot) and @history == old @history
  claim @size() <= old (@size() - @size_replaced_by(snapshot) + snapshot.world.size)
  claim every name: Name { @last_number(name) == old @last_number(name) }

  included = snapshot.through - @snapshot.through
  for at in 0..included {
    invariant @inputs.items() == @history[@snapshot.through + at..]
    invariant every name: Name {
      sender(@senders, name).backlog == backlog_of(name, @inputs.items())
        and sender(@senders, name).accepted == sender(old @senders, name).accepted
    }

    invariant @backlog == @inputs.items().sum(left => cost(left))
    invariant every earlier, other in @history {
      (other.number <= sender(@senders, other.player).saved) == (earlier < @snapshot.through + at)
    }

    invariant every _, each in @senders { each.saved <= each.accepted }

    input = @inputs.pop_front() else never
    so_far = sender(@senders, input.player)
    backlog = so_far.backlog - cost(input)
    @senders[input.player] = Sender { ..so_far, saved: input.number, backlog }
    @backlog -= cost(input)
  }

  // The quota no longer counts their room, so it's freed once they outnumber those that are left.
  if snapshot.through - @shrunk_at > @inputs.size {
    @inputs.shrink_to_fit()
    @shrunk_at = snapshot.through
  }

  @snapshot = snapshot
  @revision += 1
}
