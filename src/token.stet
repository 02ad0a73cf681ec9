// A seat's token, as the relay keeps it. Other modules can test a guess against it, but can't read
// or print it, so no message can have someone else's token in it.
import sha256

pub type Token { text: Text }

pub fn Token.new(text: Str) -> Token {
  claim every guess: Text { result.matches(guess) == (guess == text) }

  Token { text }
}

pub fn Token.matches(self, guess: Str) -> Bool {
  claim result == (guess == @text)

  sha256.constant_time_eq(@text, guess)
}
