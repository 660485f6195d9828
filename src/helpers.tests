// What the tests of several modules share.
import random
import ./description
import ./monitor { Policy }
import ./probe { Verdict }
import ./processor { Processor }
import ./program { Program }
import ./sweep { Effort }

// Returns the lines of a table that come before its rows.
pub fn heading_with(word: Int, registers: Str) -> Text { "processor P\nword {word}\n{registers}\n" }

pub const byte_heading: Text = heading_with(8, "register a, b, flag:1\ncontrol level:2 = 1")

// An 8-bit processor with these rows. Its registers after the built-in ones are a, b, flag and
// level.
pub fn with_rows(rows: Str) -> Processor { description.parse("{byte_heading}{rows}") }

pub const quick_effort = Effort { complete_bits: 16, samples: 20_000, seed: 0 }

// Of the model's rows, only a rare one that uses memory many times reads more bits than this.
pub const tiny_effort = Effort { complete_bits: 22, samples: 1000, seed: 0 }

pub const hybrid_monitor = Policy { is_hybrid: true }

// Reads a table, and judges its first row.
pub fn judge_row(
  heading: Str,
  row: Str,
  effort: Effort = quick_effort,
  policy: Policy = Policy {},
) -> Verdict {
  probe.judge(description.parse("{heading}{row}"), policy, 0, effort)
}

pub fn on_one_line(processor: Processor, program: Program) -> Text {
  lines = program.steps.map(step => step.source(processor)).join("; ")
  if program.heading(processor) is some(heading) { "{heading}; {lines}" } else { lines }
}

// Returns a file of these lines, with comments and blank lines among them, and the number of the
// line that each is on. A line ends with LF, CRLF or CR, and the last one may have no ending.
pub fn with_any_endings(lines: [Str], edit rng: random.Rng) -> (Text, List<Int>) {
  var contents = List<Text>(), numbers = List<Int>()
  for line in lines {
    for _ in 0..rng.below(3) {
      contents.push(if rng.chance(0.5) { "# A comment" } else { "" })
    }

    contents.push(if rng.chance(0.5) { "{line} # why" } else { line })
    numbers.push(contents.size)
  }

  var text = ""
  for index, content in contents {
    text.add(content)
    if index == contents.size - 1 and rng.chance(0.3) { break }

    // An LF straight after a CR would be part of the same ending.
    text.add(["\r", "\r\n", "\n"][rng.below(if text.ends_with("\r") { 2 } else { 3 })])
  }

  (text, numbers)
}
