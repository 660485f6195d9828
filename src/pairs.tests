import ./helpers { with_rows }
import ./sweep { Effort }

// Returns the questions that some case answers with a yes.
fn answers(row: Str) -> Text {
  processor = with_rows(row)
  pair = build(processor, processor.instructions[0])
  questions = [
    ("runs", pair.passes_trap_rule),
    ("diverges", pair.diverges),
    ("escapes", pair.escapes),
  ]
  effort = Effort { complete_bits: 12, samples: 5000, seed: 0 }
  questions
    .filter(((_, goal)) => sweep.search(pair.circuit.cut_to(goal), effort) is :hit(_))
    .map(((name, _)) => name)
    .join(" ")
}

test answers {
  "X | user | a = base; level = 0"                       => ""
  "X | level == 1 | a = base"                            => ""
  "X | never | a = a + b"                                => "runs"
  "X n | never | mem[n] = mem[a]; b = mem[b]"            => "runs"
  "X | never | a = a + base - base; level = level"       => "runs"
  "X | never | a = supervisor"                           => "runs diverges"
  "X | never | a = bound"                                => "runs diverges"
  "X | never | a = mem[user]"                            => "runs diverges"
  "X | supervisor |"                                     => "runs diverges"
  `X | never | if supervisor { level = a }`              => "runs diverges"
  `X | never | if supervisor { mem[a] = mem[a] }`        => "runs diverges"
  "X | never | level = a"                                => "runs diverges escapes"
  "X | never | phys[a] = b"                              => "runs diverges escapes"
  `X | never | a = mem[0]; if base == 255 { level = 0 }` => "runs escapes"
}

// Each case that's tried costs a step for each of these gates.
fn gate_count(effect: Str) -> Int {
  processor = with_rows("X | never | {effect}")
  pair = build(processor, processor.instructions[0])
  pair.circuit.cut_to(pair.diverges).gates.size
}

test "clearing a block of 16 words takes a few gates for each" {
  expect gate_count(List.filled_by(16, i => "mem[a + {i}] = 0").join("; ")) <= 16 * 6
}
