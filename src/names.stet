// The names and secrets that players and the relay exchange.
import codec

const name_bytes = ascii_set_where(c => c is 'a'..='z' | 'A'..='Z' | '0'..='9' | '_')

// A player's name, which is unique in a match.
pub type Name = Text where 1 <= it.size <= 32 and it.bytes.all(byte => name_bytes.has(byte))

// An add-on, with whatever tells its versions apart, such as `trains@2.1`. It's compared exactly.
pub type AddOn = Text where 1 <= it.size <= 128 and it.bytes.all(byte => '!' <= byte <= '~')

// Returns a match's code or a seat's token, which nobody can guess.
pub fn new_secret() -> Text { codec.hex(Random.bytes(16)) }
