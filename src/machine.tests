import ./helpers { with_rows }

// Runs `X 3` in supervisor mode, with base 10, bound 5, a = 7 and b = 2, on 14 words of memory.
fn run(rule: Str, effect: Str, bound_value: u64 = 5) -> Effect? {
  execute(
    with_rows("X n | {rule} | {effect}"),
    Call { instruction: 0, operands: [3] },
    [1, 10, bound_value, 7, 2, 0, 0],
    Map.of_pairs([(u64(3), u64(33)), (13, 99)]),
    Bus { origin: 0, last: 13 },
  )
}

fn a_after(effect: Str) -> u64? { (try run("never", effect)).registers[3] }

test a_after {
  ""                                        => 7
  "a = a + b * n"                           => 13
  "a = a - b - 1"                           => 4
  "a = 1 << b + 1 | 1"                      => 9
  "a = a & 6 == 6"                          => 1
  "a = 1 | a ^ 3 & b"                       => 5
  "a = -b + ~a"                             => 246
  "a = (a > b) + (a >= 8) * 2 + (b <= 2) * 4 + (b != 2) * 8" => 5
  "a = not a == 3 and b or never"           => 1
  "a = supervisor * 2 + user"               => 2
  "flag = a; a = flag"                      => 1
  "let t = a; a = b; b = t; a = a * 10 + b" => 27
  `if b == 1 { a = 1 } else if b == 2 { a = 2 } else { a = 3 }` => 2
  `if b { b = 0 } else { a = 0 }`           => 7
  `if user { if b { a = 0 } else { a = 1 } }` => 7
  "a = mem[n]"                              => 99
  "a = phys[n]"                             => 33
  "a = mem[0]"                              => 0
  "mem[1] = 5; a = phys[11]"                => 5
  "base = 0; a = mem[n]"                    => 99
  "a = mem[4]"                              => none
  "phys[14] = 1"                            => none
  `if user { a = mem[200] }`                => 7
}

test "the trap rule and the bound each stop an instruction" {
  expect run("supervisor and n == 3", "a = 0") is none
  expect run("user", "a = 0") is not none
  expect run("never", "a = mem[n]", bound_value: 3) is none
  expect run("never", "a = mem[n]", bound_value: 4) is not none
}

test "a rule that's only always true at this word size traps with any memory and any bus" (
  contents: u64,
  base_value: u8,
  bus: Bus,
) {
  rule = each("user and mem[0] <= 255", "user and base + 1 != mem[1] * 0")
  registers: List<u64> = [0, base_value, 255, 0, 0, 0, 0]
  memory = Map.of(List.filled_by(256, cell => u64(cell)), cell => (cell, contents))
  call = Call { instruction: 0, operands: [] }
  expect execute(with_rows("X | {rule} |"), call, registers, memory, bus) is none
}
