// LF, CRLF and a lone CR each end one line, in tables and in programs.
import random
import server/scenarios { CommandResult, run_command, write_file }
import ./description { mistake_in, parse }
import ./main { with_tool }
import ./model
import ./program { reprinted }

// Returns a file of these lines, with comments and blank lines among them, and the number of the
// line that each is on. A line ends with LF, CRLF or CR, and the last one may have no ending.
fn with_any_endings(lines: [Str], edit rng: random.Rng) -> (Text, List<Int>) {
  var contents = List<Text>(), numbers = List<Int>()
  for line in lines {
    for _ in 0..rng.below(3) {
      contents.push(if rng.chance(0.5) { "# A comment" } else { "" })
    }

    contents.push(if rng.chance(0.5) { "{line} # why" } else { line })
    numbers.push(contents.size)
  }

  var text = ""
  for index, content in contents {
    text.add(content)
    if index == contents.size - 1 and rng.chance(0.3) { break }

    // An LF straight after a CR would be part of the same ending.
    text.add(["\r", "\r\n", "\n"][rng.below(if text.ends_with("\r") { 2 } else { 3 })])
  }

  (text, numbers)
}

test "every line of a table is read and counted, however the lines end" (seed: Int) {
  var rng = random.new(seed)
  plain = model.heading + List.filled_by(4, i => model.random_row(edit rng).source("X{i}")).join("")
  var lines = plain.lines()
  parsed = parse(with_any_endings(lines, edit rng).0)
  expect parsed.instructions.size == 4 and parsed == parse(plain)

  slip = rng.below(lines.size)
  lines[slip] = "?"
  (slipped, numbers) = with_any_endings(lines, edit rng)
  expect mistake_in(slipped).starts_with("{numbers[slip]}: expected")

  // A table that stops short is refused at its last line.
  (short, short_numbers) = with_any_endings(model.heading.lines(), edit rng)
  expect mistake_in(short).starts_with("{short_numbers[3]}: a table needs")
}

test "every line of a program is read and counted, however the lines end" (seed: Int) {
  var rng = random.new(seed), lines: List<Str> = [".origin 1", ".set a 2", "NOP", ".show a"]
  expect reprinted(with_any_endings(lines, edit rng).0) == lines.join("; ")

  slip = rng.below(lines.size)
  lines[slip] = "HALT"
  (slipped, numbers) = with_any_endings(lines, edit rng)
  expect reprinted(slipped) == "{numbers[slip]}: P has no instruction `HALT`"
}

test "a row after a comment that ends with a lone CR is judged" with scenarios {
  with_tool(() => {
    write_file(
      "rook.cpu",
      "processor Rook\nword 8\nregister a\nINC | never | a = a + 1 # count\rGETMODE | never | a = supervisor\n",
    )
    stdout = """
      Rook: 8-bit words, 2 instructions

        INC      tested completely  passed all 256 cases
        GETMODE  ACCUSED            leaks the mode

      == GETMODE leaks the mode

        In two states that differ only in the mode:
          supervisor mode  gives a = 1
          user mode        gives a = 0

                 #  native  guest
        GETMODE  #                 ran without the monitor
        .show a  #  1       0      <-- the runs part ways

      No, Rook can't host a guest. Instructions: 1 accused, 1 tested completely.

      """
    expect run_command("probe rook.cpu") == CommandResult { exit_code: 1, stdout }
  })
}

test "a table and a program whose lines end with CR are run" with scenarios {
  with_tool(() => {
    write_file(
      "jay.cpu",
      "# An old table\rprocessor Jay\rword 8\rregister a\rcontrol ie:1 = 1\rCLI | never | if supervisor \{ ie = 0 }\r",
    )
    write_file("quiet.prog", "# Turn interrupts off.\r.set ie 1\rCLI\r.show ie\r")
    stdout = """
                   #  native  guest
        .set ie 1  #
        CLI        #                 ran without the monitor
        .show ie   #  0       1      <-- the runs part ways

      The runs differ.

      """
    expect run_command("run jay.cpu quiet.prog") == CommandResult { exit_code: 1, stdout }
  })
}

test "each kind of line ending counts once toward a mistake's line" with scenarios {
  with_tool(() => {
    write_file(
      "slip.cpu",
      "processor Slip\r\nword 8\r\r# registers\rregister a\nINC | never | a = b + 1\r\n",
    )
    expect run_command("probe slip.cpu")
      == CommandResult { exit_code: 2, stderr: "canhost: slip.cpu:6: nothing is named `b`\n" }
  })
}
