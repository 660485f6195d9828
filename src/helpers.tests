import random
import ./description
import ./processor { Processor }

// An 8-bit processor with these rows. Its registers after the built-in ones are a, b, flag and
// level.
pub fn with_rows(rows: Str) -> Processor {
  description.parse("processor P\nword 8\nregister a, b, flag:1\ncontrol level:2 = 1\n{rows}")
}

// Returns a file of these lines, with comments and blank lines among them, and the number of the
// line that each is on. A line ends with LF, CRLF or CR, and the last one may have no ending.
pub fn with_any_endings(lines: [Str], edit rng: random.Rng) -> (Text, List<Int>) {
  var contents = List<Text>(), numbers = List<Int>()
  for line in lines {
    for _ in 0..rng.below(3) {
      contents.push(if rng.chance(0.5) { "# A comment" } else { "" })
    }

    contents.push(if rng.chance(0.5) { "{line} # why" } else { line })
    numbers.push(contents.size)
  }

  var text = ""
  for index, content in contents {
    text.add(content)
    if index == contents.size - 1 and rng.chance(0.3) { break }

    // An LF straight after a CR would be part of the same ending.
    text.add(["\r", "\r\n", "\n"][rng.below(if text.ends_with("\r") { 2 } else { 3 })])
  }

  (text, numbers)
}
