import random
import ./description
import ./helpers { with_rows }
import ./model { Computer }

// Runs `X 3` in supervisor mode, with base 10, bound 5, a = 7 and b = 2, on 14 words of memory.
fn run(rule: Str, effect: Str, bound_value: u64 = 5) -> Effect? {
  execute(
    with_rows("X n | {rule} | {effect}"),
    Call { instruction: 0, operands: [3] },
    [1, 10, bound_value, 7, 2, 0, 0],
    Map.of_pairs([(u64(3), u64(33)), (13, 99)]),
    Bus { origin: 0, last: 13 },
  )
}

fn a_after(effect: Str) -> u64? { (try run("never", effect)).registers[3] }

test a_after {
  ""                                        => 7
  "a = a + b * n"                           => 13
  "a = a - b - 1"                           => 4
  "a = 1 << b + 1 | 1"                      => 9
  "a = a & 6 == 6"                          => 1
  "a = 1 | a ^ 3 & b"                       => 5
  "a = -b + ~a"                             => 246
  "a = (a > b) + (a >= 8) * 2 + (b <= 2) * 4 + (b != 2) * 8" => 5
  "a = not a == 3 and b or never"           => 1
  "a = supervisor * 2 + user"               => 2
  "flag = a; a = flag"                      => 1
  "let t = a; a = b; b = t; a = a * 10 + b" => 27
  `if b == 1 { a = 1 } else if b == 2 { a = 2 } else { a = 3 }` => 2
  `if b { b = 0 } else { a = 0 }`           => 7
  `if user { if b { a = 0 } else { a = 1 } }` => 7
  "a = mem[n]"                              => 99
  "a = phys[n]"                             => 33
  "a = mem[0]"                              => 0
  "mem[1] = 5; a = phys[11]"                => 5
  "base = 0; a = mem[n]"                    => 99
  "a = mem[4]"                              => none
  "phys[14] = 1"                            => none
  `if user { a = (mem[200] + 1) * ~-mem[mem[201]] }` => 7
  `if user { if not mem[200] { mem[mem[200]] = mem[201] } }` => 7
  `if user { a = mem[200] }`                => 7
}

test "the trap rule and the bound each stop an instruction" {
  expect run("supervisor and n == 3", "a = 0") is none
  expect run("user", "a = 0") is not none
  expect run("never", "a = mem[n]", bound_value: 3) is none
  expect run("never", "a = mem[n]", bound_value: 4) is not none
}

test "a rule that's only always true at this word size traps with any memory and any bus" (
  contents: u64,
  base_value: u8,
  bus: Bus,
) {
  rule = each("user and mem[0] <= 255", "user and base + 1 != mem[1] * 0")
  registers: List<u64> = [0, base_value, 255, 0, 0, 0, 0]
  memory = Map.of(List.filled_by(256, cell => u64(cell)), cell => (cell, contents))
  call = Call { instruction: 0, operands: [] }
  expect execute(with_rows("X | {rule} |"), call, registers, memory, bus) is none
}

type ModelBits = Int where 2 <= it <= 62  // The model calculates with Ints.

fn random_word(edit rng: random.Rng, bits: ModelBits) -> Int {
  rng.below(1 << [2, 2, min(bits, 6), bits][rng.below(4)])
}

// Most addresses in the model's rows are below 4, and most of these states map them.
fn random_computer(edit rng: random.Rng, bits: ModelBits) -> Computer {
  start = if rng.chance(0.8) { 0 } else { random_word(edit rng, bits) }
  size = if rng.chance(0.8) { (1 << bits) - 1 } else { random_word(edit rng, bits) }
  var memory = [0; 4]
  for edit value in memory { value = random_word(edit rng, bits) }
  Computer {
    word_count: 1 << bits,
    registers: [rng.below(2), start, size, random_word(edit rng, bits), rng.below(2)],
    base: start,
    bound: size,
    operand: rng.below(2),
    memory,
    installed: rng.between(2, 4),
  }
}

test "a random row does what the model does, at any word size" (seed: Int, bits: ModelBits) {
  var rng = random.new(seed)
  for number in 0..20 {
    row = if number % 2 == 0 { model.random_row(edit rng) } else { model.random_deep_row(edit rng) }
    source = row.source("X")
    processor = description.parse("{model.heading.replace("word 2", "word {bits}")}{source}")
    for _ in 0..10 {
      before = random_computer(edit rng, bits)
      var state = State { registers: before.registers.map(value => u64(value)), memory: Map() }
      for cell, value in before.memory { state.set(:cell(u64(cell)), u64(value)) }

      call = Call { instruction: 0, operands: [u64(before.operand)] }
      bus = Bus { origin: 0, last: u64(before.installed - 1) }
      outcome = execute(processor, call, state.registers, state.memory, bus)
      after = before.after(row)
      expect (source, outcome is none) == (source, after.has_trapped)

      state.apply(outcome else continue)
      expect (source, state.registers) == (source, after.registers.map(value => u64(value)))
      expect (source, state.memory.values()) == (source, after.memory.map(value => u64(value)))
    }
  }
}
