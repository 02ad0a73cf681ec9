// Reads what players send. A frame is a line of words.
import ./names { Name }

pub const max_line_size = 64 << 10

// A connection's first line.
pub type Greeting = create(name: Name)

pub fn parse_greeting(line: [u8]) -> Greeting? {
  match (try line.utf8()).words().list() {
    ["CREATE", name] => :create(try Name.of(name))
    else => none
  }
}
