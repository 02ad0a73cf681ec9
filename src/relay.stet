// All the matches, which every connection shares.
//
// They're edited in place, and not on a draft, since a match changes with every input. A panic
// here would end the process, so main.stet has the guards proved.
import ./names { Name }
import ./refusal { Refusal }

const max_matches = 10_000
const max_matches_per_source = 100

pub shared port Relay = Matches { create }

// `source` stands for the address that created the match.
data Match { source: u64, creator: Name }

pub type Matches { by_code: Map<Text, Match> = Map() }

pub fn new() -> Matches { Matches {} }

// Starts a match, and returns the code that lets others join it.
pub fn Matches.create(edit self, source: u64, creator: Name) -> Text fails Refusal {
  from_source = @by_code.count((_, other) => other.source == source)
  if @by_code.size >= max_matches or from_source >= max_matches_per_source { fail Refusal.full }

  code = names.new_secret()
  @by_code[code] = Match { source, creator }
  code
}
