// Reads the tokens on one line of a table or a program. A # begins a comment.
import scan
import ./word { Bits, largest }

pub data Mistake { line: Int, message: Text }

pub type Line { number: Int, input: scan.Scanner }

const name_bytes = ascii_set_where(c => c is 'a'..='z' | 'A'..='Z' | '0'..='9' | '_')

// Splits a table or a program into lines. LF, CRLF and a lone CR each end one.
pub fn split_lines(text: Str) -> List<Text> {
  text.replace("\r\n", "\n").replace("\r", "\n").lines().map(line => Text(line))
}

pub fn Line.new(number: Int, text: Str) -> Line {
  Line { number, input: scan.new(text.cut('#').0) }
}

pub fn Line.mistake(self, message: Str) -> Mistake { Mistake { line: @number, message } }

// Returns a mistake that says what should have come next, and what did.
pub fn Line.expected(self, what: Str) -> Mistake {
  var ahead = copy @input
  word = ahead.eat_word(name_bytes)
  found = if not word.is_empty() {
    "`{word}`"
  } else if ahead.peek() is some(symbol) {
    "`{symbol}`"
  } else {
    "the end of the line"
  }

  @mistake("expected {what}, but found {found}")
}

pub fn Line.is_done(edit self) -> Bool { @input.skip_to_token() is none }

pub fn Line.is_at(edit self, symbol: u8) -> Bool { @input.skip_to_token() == symbol }

pub fn Line.is_at_number(edit self) -> Bool { @input.skip_to_token() is some('0'..='9') }

// Consumes a keyword or a symbol if it comes next, and returns whether it did.
pub fn Line.eat(edit self, token: Str) -> Bool {
  if name_bytes.has(token[0]) {
    @input.eat_keyword(token, name_bytes)
  } else {
    @input.eat_token(token)
  }
}

pub fn Line.need(edit self, token: Str) {
  if not @eat(token) { fail @expected("`{token}`") }
}

pub fn Line.need_end(edit self) {
  if not @is_done() { fail @expected("the end of the line") }
}

// `what` describes the name, for the message if there isn't one.
pub fn Line.name(edit self, what: Str) -> Text {
  if @input.skip_to_token() is not some('a'..='z' | 'A'..='Z' | '_') { fail @expected(what) }
  @input.eat_word(name_bytes)
}

// Reads a number that has to fit in `bits`. It's decimal, unless it begins with 0x, 0o or 0b.
pub fn Line.value(edit self, bits: Bits) -> u64 {
  if not @is_at_number() { fail @expected("a number") }
  text: Text = @input.eat_word(name_bytes)
  (radix, digits) = split_radix(text)
  not_a_number = @mistake("`{text}` isn't a number")
  if digits.is_empty() { fail not_a_number }

  var total: i128 = 0
  for byte in digits.bytes {
    total = total * radix + (byte.to_digit(radix) else fail not_a_number)
    if total > largest(bits) {
      fail @mistake("{text} doesn't fit in {bits.with_noun("bit", "bits")}")
    }
  }

  u64(total)
}

fn split_radix(text: Str) -> (Int, Str) {
  for (prefix, radix) in [("0x", 16), ("0o", 8), ("0b", 2)] {
    if text.strip_prefix(prefix) is some(digits) { return (radix, digits) }
  }

  (10, text)
}

// Reads a width in bits.
pub fn Line.width(edit self, at_most: Bits) -> Bits {
  bits = @value(64)
  if not 1 <= bits <= at_most { fail @mistake("a width has to be from 1 to {at_most} bits") }
  Int(bits)
}
