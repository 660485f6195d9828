// The verdicts that tests and samples reach. Reasoning is in plain_rows.tests and mode_rows.tests.
import random
import server/scenarios { CommandResult, run_command, write_file }
import ./description
import ./helpers {
  byte_heading, heading_with, hybrid_monitor, judge_row, on_one_line, quick_effort, small,
  small_not_plain, tiny_effort, with_rows,
}
import ./machine { Call }
import ./main { with_tool }
import ./model { Truth }
import ./monitor { Layout }
import ./program { Program, Step }
import ./trial
import ./word { Bits, largest }

// Returns the verdict on a row, or the program that accuses it.
pub fn verdict_on(row: Str, policy: Policy = Policy {}) -> Text {
  match judge_row(byte_heading, row, Effort { ..quick_effort, samples: 5000 }, policy) {
    :always_traps => "always traps"
    :passed(:complete(bits), _) => "all of {bits} bits"
    :passed(:sampled(samples, bits), _) => "{samples} of {bits} bits"
    :safe_by_reasoning(:plain) => "by reasoning"
    :safe_by_reasoning(:plain_but_for_mode) => "by reasoning in user mode"
    :patched => "patched"
    :suspected => "suspected"
    :accused(accusation, _) => on_one_line(with_rows(row), accusation.program)
  }
}

test verdict_on {
  "X | user | a = base; b = phys[bound]; level = 0" => "always traps"
  "X | a < 9 or a > 8 or supervisor | a = base"     => "always traps"
  "X | user and mem[0] <= 255 | a = base"           => "always traps"
  "X | never |"                                     => "all of 0 bits"
  "X | never | a = a + b"                           => "all of 16 bits"
  "X | never | a = a + b + flag"                    => "by reasoning"
  "X n | never | a = mem[n]"                        => "by reasoning"
  "X | never | a = a + b + flag; let t = level"     => "5000 of 17 bits"
  "X n | never | a = mem[n]; let t = level"         => "5000 of 24 bits"
  "X n | always | a = mem[n]"                       => "always traps"
  "X n | a + b == b + a | a = mem[n]"               => "always traps"
  "X n | a + b + n == n + b + a | a = mem[n]"       => "by reasoning"
  `X | never | a = mem[0]; if base == 255 { level = 0 }` => "suspected"
  "X | never | a = a + base - base; level = level"  => "5000 of 26 bits"
  "X | never | base = base + a - a"                 => "5000 of 24 bits"
  "X | never | a = supervisor"                      => "X; .show a"
  "X | never | a = base"                            => "X; .show a"
  "X | never | a = bound"                           => ".set bound 255; X; .show a"
  "X | never | a = base & 1"                        => ".origin 1; X; .show a"
  "X | never | mem[7] = level"                      => "X; .show phys[7]"
  "X | never | phys[7] = 1"                         => "X; .show phys[7]"
  "X | phys[0] == 0 | a = supervisor"               => "suspected"
  "X | user or phys[0] == 0 | a = supervisor"       => "always traps"
  "X | supervisor |"                                => "X"
  "X n | user and n != 77 | a = base"               => "X 77; .show a"
  `X | never | if supervisor { level = a }`         => ".set level 1; X; .show level"
  `X | never | if user { supervisor = 1 }`          => ".set supervisor 0; X; .show supervisor"
  `X | never | if mem[3] == 200 { a = user }`       => ".set phys[3] 200; X; .show a"
}

test "an instruction that only harms the host is suspected, and not accused" with scenarios {
  with_tool(() => {
    write_file("t", small + `ODD | never | a = mem[0]; if base == 15 { level = 1 }`)
    result = run_command("probe t")
    expect result.exit_code == 3
    expect result.stdout.ends_with("Instructions: 1 suspected, 3 tested completely.\n")
  })
}

// A complete test misses nothing.

test "a word of memory is tried with more than 8 bits" {
  row = `X | never | if mem[0] == 256 { f = supervisor }`
  expect judge_row(heading_with(12, "register f:1"), row) is :accused(_, _)
}

test "a fault is found that needs the highest bit of anything that an instruction reads" {
  word = Bits(each(2, 7, 9, 12, 17, 31, 33, 63, 64))
  source = each("a", "n", "level", "base", "bound", "mem[0]", "mem[1] ^ mem[0]", "phys[1]")
  value = largest(word) - 1
  row = "X n | never | if ({source}) == {value} \{ f = supervisor }"
  expect judge_row(heading_with(word, "register a, f:1\ncontrol level"), row) is :accused(_, _)
}

test "the count of cases has every bit that an instruction reads" (word: Bits) {
  // It reads the bound, `a`, `n`, `f` and a word of memory. Naming `user` keeps it from being
  // plain.
  row = "X n | never and user | a = a + mem[n] + f"
  :passed(:complete(bits) | :sampled(_, bits), _) =
    judge_row(heading_with(word, "register a, f:1"), row) else panic("it's harmless")
  expect bits == 4 * word + 1
}

// Returns what the model has to find for a row with this verdict. Samples promise nothing.
fn promised_by(verdict: Verdict) -> Truth? {
  match verdict {
    :always_traps | :passed(:complete(_), _) | :safe_by_reasoning(_) => :harmless
    :suspected => :only_harms_host
    :accused(_, _) => :visibly_breaks
    :passed(:sampled(_, _), _) => none
    :patched => panic("nothing is patched")
  }
}

test "the verdict on a random row is what trying every state of the model gives" (seed: Int) {
  set_time_limit(120s)
  var rng = random.new(seed)
  for _ in 0..3 {
    row = model.random_row(edit rng)
    source = row.source("X")
    found = promised_by(judge_row(model.heading, source, tiny_effort)) else continue
    truth = row.truth()
    expect (source, found) == (source, truth)
    if judge_row(model.heading, source, Effort { ..tiny_effort, complete_bits: 0 })
        is :safe_by_reasoning(_) {
      expect (source, truth) == (source, :harmless)
    }
  }
}

test "a hybrid monitor's verdict is what trying every user state of the model gives" (seed: Int) {
  set_time_limit(120s)
  var rng = random.new(seed)
  for row in [model.random_row(edit rng), model.random_privileged_row(edit rng)] {
    source = row.source("X")
    found = promised_by(judge_row(model.heading, source, tiny_effort, hybrid_monitor)) else continue
    expect (source, found) == (source, row.truth(is_hybrid: true))
  }
}

// Runs a long random program, which shows the whole state after each call.
fn expect_no_program_can_tell(processor: Processor, policy: Policy, edit rng: random.Rng) {
  layout = Layout { origin: u64(rng.between(1, 3)), mask: 3 }
  var steps = List<Step>()
  for _ in 0..100 {
    register = Size(rng.below(5))
    steps.push(:set(:register(register), rng.next() & processor.registers[register].mask()))
    steps.push(:set(:cell(rng.next() % (layout.last() + 1)), rng.next() % 4))
    steps.push(:call(Call {
      instruction: rng.below(processor.instructions.size),
      operands: [rng.next() % 2],
    }))

    for shown in 0..5 { steps.push(:show(:register(shown))) }
    for cell in 0..=layout.last() { steps.push(:show(:cell(cell))) }
  }

  outcomes = trial.run_both(processor, policy, Program { layout, steps })
  expect outcomes.all(outcome => outcome.native == outcome.guest and outcome.route != :escaped)
}

// This is Popek and Goldberg's theorem.
test "no program can tell that it's a guest on a processor that was cleared" (seed: Int) {
  var rng = random.new(seed), rows = ""
  for number in 0..12 {
    source = model.random_row(edit rng).source("X{number}")
    verdict = judge_row(model.heading, source, tiny_effort)
    if verdict is :always_traps | :passed(:complete(_), _) | :safe_by_reasoning(_) {
      rows.add(source)
    }
  }

  processor = description.parse("{model.heading}{rows}NOP n:1 | never |")
  expect_no_program_can_tell(processor, Policy {}, edit rng)
}

test "no program can tell that it's a hybrid monitor's guest, once what isn't cleared is patched" (
  seed: Int,
) {
  var rng = random.new(seed), rows = "", patched = Set<Size>()
  for number in 0..12 {
    row = if number % 2 == 0 {
      model.random_row(edit rng)
    } else {
      model.random_privileged_row(edit rng)
    }

    source = row.source("X{number}")
    rows.add(source)
    if not judge_row(model.heading, source, tiny_effort, hybrid_monitor).allows_hosting() {
      patched.add(number)
    }
  }

  processor = description.parse("{model.heading}{rows}")
  expect_no_program_can_tell(processor, Policy { is_hybrid: true, patched }, edit rng)
}

// Samples never clear an instruction.

test "probe doesn't clear a processor with an instruction that was only sampled" with scenarios {
  with_tool(() => {
    write_file("t", small_not_plain)
    cleared = """
      Small: 4-bit words, 3 instructions

        INC    tested completely  passed all 16 cases
        LOAD   tested completely  passed all 4,096 cases
        LEVEL  tested completely  always traps when a guest runs it

      Yes, Small can host a guest. Instructions: 3 tested completely.

      """
    expect run_command("probe t") == CommandResult { stdout: cleared }

    unsettled = """
      Small: 4-bit words, 3 instructions

        INC    tested completely  passed all 16 cases
        LOAD   only sampled       passed 1,000 samples from 4,096 cases
        LEVEL  tested completely  always traps when a guest runs it

      Maybe. Nothing is accused, but Small isn't cleared. Instructions: 1 only sampled, 2 tested completely.

      """
    expect run_command("probe t --complete-bits 11 --samples 1000")
      == CommandResult { exit_code: 3, stdout: unsettled }
    expect run_command("probe t --samples 0").exit_code == 2
    expect run_command("probe t --complete-bits 63").exit_code == 2
  })
}

test "a seed chooses the samples, and one that misses a fault never clears it" with scenarios {
  with_tool(() => {
    write_file("t", small + "X | never | a = a & supervisor")
    codes = List.filled_by(
      12,
      seed => run_command("probe t --complete-bits 0 --samples 1 --seed {seed}").exit_code,
    )
    expect Set.of(codes) == Set.of([1, 3])
  })
}

test "a pass is only complete if both of its searches were" {
  expect weaker(:complete(3), :complete(5)) == :complete(5)
  expect weaker(:complete(3), :sampled(9, 50)) == :sampled(9, 50)
  expect weaker(:sampled(9, 50), :complete(3)) == :sampled(9, 50)
}

test "a trap rule that trapped every sample may still let a guest through" {
  row = "X | user and a * 0o7654321 != 0o123456701234 | b = supervisor"
  expect judge_row(heading_with(36, "register a, b"), row) is :passed(:sampled(20_000, _), _)
}

// What one search finds is a lead for another's samples.

test "a back door that one search found is used to accuse the instruction" {
  row = each(
    `X | never | b = b + c; if a * 0o7654321 == 0o1234567 { io = 0 }`,
    "X | user and a * 0o7654321 != 0o1234567 | b = b + c + supervisor",
  )

  heading = heading_with(22, "register a, b, c\ncontrol io:1 = 1")
  expect judge_row(heading, row, Effort { ..quick_effort, complete_bits: 22 }) is :accused(_, _)
}

test "an accusation shows the one value that opens a back door" with scenarios {
  with_tool(() => {
    rows = """
      processor Dove
      word 22
      register a, b, c
      control io:1 = 1
      DOOR | never | b = b + c; if a * 0o7654321 == 0o1234567 \{ io = 0 }
      GATE | user and a * 0o7654321 != 0o1234567 | b = b + c + supervisor
      """
    write_file("dove.cpu", rows)
    stdout = """
      Dove: 22-bit words, 2 instructions

        DOOR  ACCUSED  changes `io` without trapping
        GATE  ACCUSED  leaks the mode

      == DOOR changes `io` without trapping

        In two states that differ only in the mode:
          supervisor mode  changes io to 0
          user mode        changes io to 0

                        #  native  guest
        .set a 4194247  #
        .set io 1       #
        DOOR            #                 ran without the monitor, and reached the host's own state
        .show io        #  0       1      <-- the runs part ways

      == GATE leaks the mode

        In two states that differ only in the mode:
          supervisor mode  gives b = 1
          user mode        gives b = 0

                        #  native  guest
        .set a 4194247  #
        GATE            #                 ran without the monitor
        .show b         #  1       0      <-- the runs part ways

      No, Dove can't host a guest. Instructions: 2 accused.

      """
    expect run_command("probe dove.cpu --complete-bits 22 --samples 1000")
      == CommandResult { exit_code: 1, stdout }
  })
}

test "unrelated work doesn't hide a fault that a narrow trap rule or escape gives away" (key: u16) {
  // Only one value of `a` opens the door, and it isn't among the row's constants.
  door = "(a + 12345) * 54321 == {key}"
  heading = heading_with(16, "register a, b, c\ncontrol io:1 = 1")
  for work in ["b = b + c", "b = b * c + a", `if b < c { b = c }`] {
    for row in [
      "X | never | {work}; if {door} \{ io = 0 }",
      "X | never | {work}; if {door} \{ io = 1 - io }",
      "X | user and not {door} | {work}; mem[b] = mem[c] + user",
      "X | user and not {door} | {work}; c = supervisor",
      "X | user and not {door} | {work}; if supervisor \{ io = c }",
      "X | user and not {door} | {work}; c = c + base",
    ] {
      verdict = judge_row(heading, row, Effort { complete_bits: 16, samples: 500, seed: 0 })
      expect (row, verdict is :accused(_, _)) == (row, true)
    }
  }
}
