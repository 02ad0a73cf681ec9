// Reads what players send. A frame is a line of words. If it has a body, the last word is the
// body's size, and the line is followed by that many bytes and a newline.
import ./names { AddOn, Name }

pub const max_line_size = 64 << 10
const max_body_size = 64 << 10
const max_add_ons = 1024

// A connection's first line.
pub data Greeting { entry: Entry, name: Name, add_ons: Set<AddOn> }
pub type Entry = create | join(code: Text) | resume(code: Text, token: Text)

pub type Request =
  | pong(id: Int)
  | leave
  | have(Set<AddOn>)
  | ranks
  | input(number: Int, body: List<u8>)
  | ready(term: Int)
  | take_over(term: Int)
  | stuck(term: Int)
  | as_host(term: Int, action: HostAction)

// What only the host may do. With no receiver, `send` is for all the other players. With no
// heir, `hand_over` calls the handover off. With no player, `prefer` prefers nobody. Each of
// those may be any word, so that a mistyped name is only one that nobody has.
pub type HostAction =
  | send(receiver: Text?, body: List<u8>)
  | using(Set<AddOn>)
  | snapshot(through: Size, size: Size, needs: Set<AddOn>)
  | part(body: List<u8>)
  | hand_over(heir: Text?)
  | prefer(player: Text?)

// The request's first word.
pub fn Request.command(self) -> Literal {
  match self {
    :pong(_) => "PONG"
    :leave => "LEAVE"
    :have(_) => "HAVE"
    :ranks => "RANKS"
    :input(_, _) => "INPUT"
    :ready(_) => "READY"
    :take_over(_) => "TAKE"
    :stuck(_) => "STUCK"
    :as_host(_, :send(_, _)) => "SEND"
    :as_host(_, :using(_)) => "USING"
    :as_host(_, :snapshot(_, _, _)) => "SNAPSHOT"
    :as_host(_, :part(_)) => "PART"
    :as_host(_, :hand_over(_)) => "HANDOVER"
    :as_host(_, :prefer(_)) => "PREFER"
  }
}

// What the start of a connection's input holds.
pub type Frame = whole(request: Request, size: Size) | partial | malformed

pub fn parse_greeting(line: [u8]) -> Greeting? {
  words = (try line.utf8()).words().list()
  match words {
    ["CREATE", name, ..] => greeting(:create, name, words[2..])
    ["JOIN", code, name, ..] => greeting(:join(code), name, words[3..])
    ["RESUME", code, name, token, ..] => greeting(:resume(code, token), name, words[4..])
    else => none
  }
}

fn greeting(take entry: Entry, name: Str, add_ons: [Str]) -> Greeting? {
  Greeting { entry, name: try Name.of(name), add_ons: try parse_add_ons(add_ons) }
}

pub fn parse_frame(input: [u8]) -> Frame {
  line_size = input.first_items(max_line_size + 1).find('\n') else {
    return if input.size > max_line_size { :malformed } else { :partial }
  }

  // A mistyped name needn't be UTF-8. Every other word has to be ASCII to be read.
  line = input[..line_size].utf8_lossy()
  words = line.words().list()
  start = line_size + 1
  if words is not ["INPUT" | "SEND" | "PART", ..] {
    return :whole(parse_line(words) else return :malformed, start)
  }

  body_size = parse_number(words[words.size - 1]) else return :malformed
  if body_size > max_body_size { return :malformed }
  end = start + body_size
  if (input.get(end) else return :partial) != '\n' { return :malformed }
  :whole(parse_with_body(words, input[start..end]) else return :malformed, end + 1)
}

fn parse_line(words: [Str]) -> Request? {
  // A snapshot is taken to have the position, the size and the add-ons that its line gives.
  claim if result is some(:as_host(term, :snapshot(through, size, needs))) {
    words.size >= 4
      and words[1].parse_digits(10) == term
      and words[2].parse_digits(10) == through
      and words[3].bytes.parse_size_clamped() == size
      and lists_exactly(words[4..], needs)
  }

  claim if result is some(:have(owned)) { words.size >= 1 and lists_exactly(words[1..], owned) }
  claim if result is some(:as_host(_, :using(in_play))) {
    words.size >= 2 and lists_exactly(words[2..], in_play)
  }

  match words {
    ["PONG", id] => :pong(try parse_number(id))
    ["LEAVE"] => :leave
    ["HAVE", ..] => :have(try parse_add_ons(words[1..]))
    ["RANKS"] => :ranks
    ["READY", term] => :ready(try parse_number(term))
    ["TAKE", term] => :take_over(try parse_number(term))
    ["STUCK", term] => :stuck(try parse_number(term))
    ["USING", term, ..] => :as_host(try parse_number(term), :using(try parse_add_ons(words[2..])))
    ["SNAPSHOT", term, through, size, ..] => {
      needs = try parse_add_ons(words[4..])
      bytes = try size.bytes.parse_size_clamped()  // However large, it's for the match to refuse.
      :as_host(try parse_number(term), :snapshot(try parse_number(through), bytes, needs))
    }
    ["HANDOVER", term, "-"] => :as_host(try parse_number(term), :hand_over(none))
    ["HANDOVER", term, name] => :as_host(try parse_number(term), :hand_over(name))
    ["PREFER", term, "-"] => :as_host(try parse_number(term), :prefer(none))
    ["PREFER", term, name] => :as_host(try parse_number(term), :prefer(name))
    else => none
  }
}

fn parse_with_body(words: [Str], body: [u8]) -> Request? {
  match words {
    ["INPUT", number, _] => :input(try parse_number(number), body)
    ["SEND", term, "*", _] => :as_host(try parse_number(term), :send(none, body))
    ["SEND", term, name, _] => :as_host(try parse_number(term), :send(name, body))
    ["PART", term, _] => :as_host(try parse_number(term), :part(body))
    else => none
  }
}

fn parse_number(word: Str) -> Size? { Size.of(try word.parse_digits(10)) }

fn parse_add_ons(words: [Str]) -> Set<AddOn>? {
  claim if result is some(add_ons) { lists_exactly(words, add_ons) }

  if words.size > max_add_ons { return none }
  var add_ons = Set<AddOn>()
  for word in words { add_ons.put(try AddOn.of(word)) }
  add_ons
}

// No add-on is left out, and none is made up.
spec fn lists_exactly(words: [Str], add_ons: Set<AddOn>) -> Bool {
  every word in words { add_ons.has(word) } and every add_on in add_ons { words.has(add_on) }
}
