// Puts the players in order of how well they'd host.
import ./game { ConnectionId }

// Staying power is weighed against link quality by counting it as extra delay.
const newcomer_penalty = 100ms  // This falls to nothing as a player settles in.
const settling_seconds = 300
const drop_penalty = 100ms

// The successor already has the snapshot, so a rival has to be clearly better. Otherwise two close
// players would keep trading places, and each trade would cost a download.
const successor_credit = 25ms

pub data Candidate {
  connection: ConnectionId,
  is_preferred: Bool,    // by the host
  missing_add_ons: Int,  // how many of those in play it lacks
  delay: Duration,
  connected_for: Duration,
  drops: Int,  // how often it has lost its connection in this match
  is_successor: Bool,
}

// Lower is better.
fn Candidate.handicap(self) -> Duration {
  unsettled_seconds = max(settling_seconds - @connected_for.seconds(), 0)
  staying = newcomer_penalty * unsettled_seconds / settling_seconds + drop_penalty * @drops
  @delay + staying - (if @is_successor { successor_credit } else { 0ms })
}

pub spec fn Candidate.outranks(self, other: Candidate) -> Bool {
  if @is_preferred != other.is_preferred { return @is_preferred }
  @missing_add_ons < other.missing_add_ons
    or (@missing_add_ons == other.missing_add_ons and @handicap() < other.handicap())
}

// Returns the candidates with the best first. A tie goes to the older connection.
pub fn rank(candidates: [Candidate]) -> List<Candidate> {
  claim is_permutation(result, candidates)

  // The host's preference comes first. After that, no link is good enough to make up for an add-on
  // that the match would lose.
  claim every later in 0..result.size {
    every earlier in 0..later {
      if result[earlier].is_preferred != result[later].is_preferred {
        result[earlier].is_preferred
      } else {
        result[earlier].missing_add_ons < result[later].missing_add_ons
          or (result[earlier].missing_add_ons == result[later].missing_add_ons
            and result[earlier].handicap() <= result[later].handicap())
      }
    }
  }

  candidates.sorted_by(
    one => (not one.is_preferred, one.missing_add_ons, one.handicap(), one.connection)
  )
}
