// A match's saved state: its latest snapshot, and every input since.
//
// An input has a *position* among all of the match's inputs, which the relay gives it, and a
// *number* among its own player's, which the player gives it. Both count from 1.
import ./names { AddOn, Name }
import ./refusal { Refusal }

// These limit the inputs since the snapshot. Each player has a share, so that one who floods the
// match is refused before the others are.
const max_player_backlog = 1 << 20
const max_match_backlog = 64 << 20
const input_overhead = 128

pub data Input { player: Name, number: Int, body: List<u8> }

// The world after the first `through` inputs. The relay never looks inside `world`.
pub data Snapshot { through: Size, needs: Set<AddOn>, world: List<u8> }

// How many of one player's inputs were ever accepted, and what those since the snapshot cost.
data Sender { accepted: Int = 0, backlog: Size = 0 }

pub type Journal {
  pub readonly snapshot: Snapshot,
  pub readonly revision: Size = 0,  // How many times the snapshot has been replaced.
  pub readonly inputs: List<Input> = [],
  senders: Map<Name, Sender> = Map(),
  backlog: Size = 0,

  // Every input that was ever accepted, in order.
  pub readonly history: ProofOnly<List<Input>> = proof_only([]),
}
  // **Nothing is lost.** The inputs are exactly those that came after the snapshot, in order.
  claim @history.size == @snapshot.through + @inputs.size
  claim @inputs == @history[@snapshot.through..]

  // **Nothing counts twice.** A player's numbers only go up.
  claim every later in 0..@history.size {
    every earlier in 0..later {
      if @history[earlier].player == @history[later].player {
        @history[earlier].number < @history[later].number
      }
    }
  }
  claim every input in @history { input.number <= sender(@senders, input.player).accepted }

  claim @backlog == @inputs.sum(input => cost(input)) and @backlog <= max_match_backlog
  claim every name: Name { sender(@senders, name).backlog == backlog_of(name, @inputs) }

fn sender(senders: Map<Name, Sender>, player: Name) -> Sender { senders.get(player) else Sender {} }

fn cost(input: Input) -> Int { input.body.size + input_overhead }

spec fn backlog_of(player: Name, inputs: [Input]) -> Int {
  inputs.sum(input => if input.player == player { cost(input) } else { 0 })
}

// A match begins with an empty snapshot, which stands for a new world with these add-ons.
pub fn Journal.new(take needs: Set<AddOn>) -> Journal {
  Journal { snapshot: Snapshot { through: 0, needs, world: [] } }
}

// The position of the latest input, or 0 if there has never been one.
pub fn Journal.last_position(self) -> Int {
  claim result == @history.size

  @snapshot.through + @inputs.size
}

// Roughly how many bytes a restore takes.
pub fn Journal.size(self) -> Int { @snapshot.world.size + @backlog }

// The number of a player's latest input, or 0 if there has never been one.
pub fn Journal.last_number(self, player: Name) -> Int { sender(@senders, player).accepted }

// Adds an input, unless it's a repeat of one that was already accepted.
pub fn Journal.append(edit self, take input: Input) fails Refusal {
  spec is_next = old input.number == old @last_number(input.player) + 1
  claim @history == if succeeds and is_next { old @history + [old input] } else { old @history }
  claim if succeeds { old input.number <= @last_number(old input.player) }
  claim identical(@snapshot, old @snapshot)

  so_far = sender(@senders, input.player)
  if input.number <= so_far.accepted { return }
  if input.number > so_far.accepted + 1 { fail Refusal.gap }

  backlog = so_far.backlog + cost(input)
  if backlog > max_player_backlog or @backlog + cost(input) > max_match_backlog {
    fail Refusal.backlog
  }

  @senders[input.player] = Sender { accepted: input.number, backlog }
  @backlog += cost(input)
  @history = proof_only(@history + [input])
  @inputs.push(input)
}

// Replaces the snapshot, and forgets the inputs that the new one includes.
pub fn Journal.save(edit self, take snapshot: Snapshot) {
  proved require @snapshot.through <= snapshot.through <= @last_position()
  claim identical(@snapshot, old snapshot) and @history == old @history

  included = snapshot.through - @snapshot.through
  for at, input in @inputs[..included] {
    invariant every name: Name {
      sender(@senders, name).backlog == backlog_of(name, @inputs[at..])
        and sender(@senders, name).accepted == sender(old @senders, name).accepted
    }

    invariant @backlog == @inputs[at..].sum(left => cost(left))

    @senders.get_or_insert(input.player, Sender {}).backlog -= cost(input)
    @backlog -= cost(input)
  }

  @inputs.remove_range(0, included)
  @snapshot = snapshot
  @revision += 1
}
