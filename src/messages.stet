// Writes what the relay sends to players.
import ./journal { Input, Snapshot, Span }
import ./names { AddOn, Name }
import ./refusal { Refusal }

pub type Presence = here | away | gone

// Why the relay ends a player's connection.
pub type Dismissal =
  | left       // The player asked to leave.
  | replaced   // The player resumed on another connection.
  | silent     // Nothing has come from the player for too long.
  | slow       // The player isn't reading fast enough.
  | stalled    // The host didn't restore the match in time, or didn't save it when asked.
  | add_ons    // The host no longer has an add-on that the snapshot needs.
  | malformed  // The player sent something that isn't a request.

pub type Message =
  | welcome(code: Str, token: Str, last_number: Int)
  | player(name: Str, presence: Presence)
  | ping(id: Int)
  | waiting(needs: read Set<AddOn>)
  | moving(term: Int, host: Str)
  | hosted(term: Int, host: Str)
  | replayed(term: Int, positions: Span, own_numbers: Span?)
  | successor(name: Str?)
  | handing(term: Int, heir: Str?)
  | using(in_play: read Set<AddOn>)
  | ranks(names: [Name])
  | snapshot(read Snapshot)
  | part(body: [u8])
  | save(term: Int)
  | saved(through: Int)
  | restore(term: Int, input_count: Int)
  | accepted(last_number: Int)
  | input(position: Int, input: read Input)
  | state(term: Int, body: [u8])
  | refused(command: Str, refusal: Refusal)
  | turned_away(Refusal)
  | dismissed(Dismissal)

// These go through `Outbox.add_paced`, which keeps the record that Room's claims are about.
pub spec fn Message.is_paced(self) -> Bool { self is :snapshot(_) | :part(_) | :input(_, _) }

pub fn Message.encode(self) -> List<u8> {
  match self {
    :welcome(code, token, last_number) => line("WELCOME {code} {token} {last_number}")
    :player(name, presence) => line("PLAYER {name} {presence.name}")
    :ping(id) => line("PING {id}")
    :waiting(needs) => line("WAITING{listed(needs)}")
    :moving(term, host) => line("MOVING {term} {host}")
    :hosted(term, host) => line("HOST {term} {host}")
    :replayed(term, positions, own) => line("REPLAYED {term} {range(positions)} {range(own)}")
    :successor(name) => line("SUCCESSOR {name else "-"}")
    :handing(term, heir) => line("HANDING {term} {heir else "-"}")
    :using(in_play) => line("USING{listed(in_play)}")
    :ranks(players) => line("RANKS{players.map(name => " {name}").join("")}")
    :snapshot(saved) => line("SNAPSHOT {saved.through} {saved.world.size}{listed(saved.needs)}")
    :part(body) => with_body("PART", body)
    :save(term) => line("SAVE {term}")
    :saved(through) => line("SAVED {through}")
    :restore(term, input_count) => line("RESTORE {term} {input_count}")
    :accepted(last_number) => line("ACK {last_number}")
    :input(position, input) =>
      with_body("INPUT {position} {input.player} {input.number}", input.body)
    :state(term, body) => with_body("STATE {term}", body)
    :refused(command, refusal) => line("ERR {command} {refusal.name}")
    :turned_away(refusal) => line("BYE {refusal.name}")
    :dismissed(reason) => line("BYE {reason.name}")
  }
}

fn line(words: Str) -> List<u8> { concat([words, "\n"]) }

fn with_body(words: Str, body: [u8]) -> List<u8> { concat(["{words} {body.size}\n", body, "\n"]) }

fn range(span: Span?) -> Text {
  if span is some(found) and found.after < found.through {
    "{found.after + 1}-{found.through}"
  } else {
    "-"
  }
}

fn listed(add_ons: Set<AddOn>) -> Text { add_ons.map(add_on => " {add_on}").join("") }
