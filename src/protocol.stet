// Reads what players send. A frame is a line of words.
import ./names { AddOn, Name }

pub const max_line_size = 64 << 10
const max_add_ons = 1024

// A connection's first line.
pub data Greeting { entry: Entry, name: Name, add_ons: Set<AddOn> }
pub type Entry = create | join(code: Text) | resume(code: Text, token: Text)

pub type Request = pong(id: Int) | leave | ready(term: Int)

// The request's first word.
pub fn Request.command(self) -> Literal {
  match self {
    :pong(_) => "PONG"
    :leave => "LEAVE"
    :ready(_) => "READY"
  }
}

// What the start of a connection's input holds.
pub type Frame = whole(request: Request, size: Size) | partial | malformed

pub fn parse_greeting(line: [u8]) -> Greeting? {
  words = (try line.utf8()).words().list()
  match words {
    ["CREATE", name, ..] => greeting(:create, name, words[2..])
    ["JOIN", code, name, ..] => greeting(:join(code), name, words[3..])
    ["RESUME", code, name, token, ..] => greeting(:resume(code, token), name, words[4..])
    else => none
  }
}

fn greeting(take entry: Entry, name: Str, add_ons: [Str]) -> Greeting? {
  Greeting { entry, name: try Name.of(name), add_ons: try parse_add_ons(add_ons) }
}

pub fn parse_frame(input: [u8]) -> Frame {
  line_size = input.first_items(max_line_size + 1).find('\n') else {
    return if input.size > max_line_size { :malformed } else { :partial }
  }

  words = (input[..line_size].utf8() else return :malformed).words().list()
  :whole(parse_line(words) else return :malformed, line_size + 1)
}

fn parse_line(words: [Str]) -> Request? {
  match words {
    ["PONG", id] => :pong(try parse_number(id))
    ["LEAVE"] => :leave
    ["READY", term] => :ready(try parse_number(term))
    else => none
  }
}

fn parse_number(word: Str) -> Size? { Size.of(try word.parse_digits(10)) }

fn parse_add_ons(words: [Str]) -> Set<AddOn>? {
  if words.size > max_add_ons { return none }
  var add_ons = Set<AddOn>()
  for word in words { add_ons.put(try AddOn.of(word)) }
  add_ons
}
