import ./helpers { with_rows }
import ./sweep { Effort }

// Returns the questions that some case answers with a yes.
fn answers(row: Str, modes: Modes = :both) -> Text {
  processor = with_rows(row)
  pair = build(processor, processor.instructions[0], modes)
  questions = [
    ("runs", pair.passes_trap_rule),
    ("diverges", pair.diverges),
    ("escapes", pair.escapes),
  ]
  effort = Effort { complete_bits: 12, samples: 5000, seed: 0 }
  questions
    .filter(((_, goal)) => sweep.search(pair.circuit.cut_to(goal), effort) is :hit(_))
    .map(((name, _)) => name)
    .join(" ")
}

test answers {
  "X | user | a = base; level = 0"                       => ""
  "X | level == 1 | a = base"                            => ""
  "X | never | a = a + b"                                => "runs"
  "X n | never | mem[n] = mem[a]; b = mem[b]"            => "runs"
  "X | never | a = a + base - base; level = level"       => "runs"
  "X | never | a = supervisor"                           => "runs diverges"
  "X | never | a = bound"                                => "runs diverges"
  "X | never | a = mem[user]"                            => "runs diverges"
  "X | supervisor |"                                     => "runs diverges"
  `X | never | if supervisor { level = a }`              => "runs diverges"
  `X | never | if supervisor { mem[a] = mem[a] }`        => "runs diverges"
  "X | never | level = a"                                => "runs diverges escapes"
  "X | never | phys[a] = b"                              => "runs diverges escapes"
  `X | never | a = mem[0]; if base == 255 { level = 0 }` => "runs escapes"
}

fn answers_in_user_mode(row: Str) -> Text { answers(row, :user_only) }

test answers_in_user_mode {
  "X | user | a = base; level = 0"                         => ""
  "X | never | a = supervisor"                             => "runs"
  "X | never | a = mem[user]"                              => "runs"
  "X | supervisor |"                                       => "runs"
  `X | never | if supervisor { level = a }`                => "runs"
  "X | never | a = bound"                                  => "runs diverges"
  "X | level == 0 |"                                       => "runs diverges"
  "X | never | supervisor = 1"                             => "runs diverges escapes"
  `X | never | if user { let t = phys[0] } else { a = 1 }` => "runs escapes"
}

// Each case that's tried costs a step for each of these gates.
fn gate_count(effect: Str) -> Int {
  processor = with_rows("X | never | {effect}")
  pair = build(processor, processor.instructions[0], :both)
  pair.circuit.cut_to(pair.diverges).gates.size
}

test "clearing a block of 16 words takes a few gates for each" {
  expect gate_count(List.filled_by(16, i => "mem[a + {i}] = 0").join("; ")) <= 16 * 6
}

test "the work grows in step with the words that are used at fixed distances" (first: u8) {
  access = each(
    "mem[a + #] = b",
    "mem[# + a] = 0",
    "mem[a - #] = b + #",
    "a = a - 1; mem[a] = #",
    "b = b + mem[a + #]",
    "b = b ^ mem[a]; a = a + 1",
    "mem[a + #] = mem[a + #] + 1",
    `if flag { mem[a + #] = b }`,
  )

  counts = [8, 16, 24].map(
    size => gate_count(
      List.filled_by(size, i => access.replace("#", "{(i + first) % 256}")).join("; ")
    )
  )

  // A constant such as 0 or 1 may be shared, or need no gate.
  expect counts[2] - counts[1] <= counts[1] - counts[0] + 8
}
