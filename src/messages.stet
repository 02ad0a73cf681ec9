// Writes what the relay sends to players.
import ./refusal { Refusal }

pub type Presence = here | away | gone

// Why the relay ends a player's connection.
pub type Dismissal =
  | left       // The player asked to leave.
  | replaced   // The player resumed on another connection.
  | silent     // Nothing has come from the player for too long.
  | slow       // The player isn't reading fast enough.
  | malformed  // The player sent something that isn't a request.

pub type Message =
  | welcome(code: Str, token: Str, last_number: Int)
  | player(name: Str, presence: Presence)
  | ping(id: Int)
  | turned_away(Refusal)
  | dismissed(Dismissal)

pub fn Message.encode(self) -> List<u8> {
  match self {
    :welcome(code, token, last_number) => line("WELCOME {code} {token} {last_number}")
    :player(name, presence) => line("PLAYER {name} {presence.name}")
    :ping(id) => line("PING {id}")
    :turned_away(refusal) => line("BYE {refusal.name}")
    :dismissed(reason) => line("BYE {reason.name}")
  }
}

fn line(words: Str) -> List<u8> { concat([words, "\n"]) }
