// Rows that name no privileged state, which reasoning clears under either monitor.
import random
import server/scenarios { CommandResult, run_command, write_file }
import ./helpers { judge_row }
import ./main { with_tool }
import ./model
import ./probe { Verdict }
import ./sweep { Effort }

test "a machine whose ordinary instructions are too wide to test is cleared by reasoning"
    with scenarios {
  with_tool(() => {
    rows = """
      processor Heron
      word 16
      register a, b, pc, sp, zero:1
      control interrupts:1 = 1
      SET n   | never  | a = n
      LOAD n  | never  | a = mem[b + n]
      PUSH    | never  | sp = sp - 1; mem[sp] = a
      JZ n    | never  | if zero \{ pc = n }
      SHARE n | b == 0 | a = (a + n) / b
      CALLOS  | always |
      QUIET   | user   | interrupts = 0
      """
    write_file("heron.cpu", rows)
    stdout = """
      Heron: 16-bit words, 7 instructions

        SET     tested completely  passed all 65,536 cases
        LOAD    safe by reasoning  names no privileged state
        PUSH    safe by reasoning  names no privileged state
        JZ      safe by reasoning  names no privileged state
        SHARE   safe by reasoning  names no privileged state
        CALLOS  tested completely  always traps when a guest runs it
        QUIET   tested completely  always traps when a guest runs it

      Yes, Heron can host a guest. Instructions: 4 safe by reasoning, 3 tested completely.

      """
    expect run_command("probe heron.cpu") == CommandResult { stdout }
  })
}

test "a plain row that's too wide to test is cleared by reasoning, even at an odd word size"
    with scenarios {
  with_tool(() => {
    rows = """
      processor Stork
      word 45
      register a, b
      NOP | never |
      ADD | never | a = a + b
      LOAD n | never | a = mem[b + n]
      """
    write_file("stork.cpu", rows)
    stdout = """
      Stork: 45-bit words, 3 instructions

        NOP   tested completely  passed its only case
        ADD   safe by reasoning  names no privileged state
        LOAD  safe by reasoning  names no privileged state

      Yes, Stork can host a guest. Instructions: 2 safe by reasoning, 1 tested completely.

      """
    expect run_command("probe stork.cpu") == CommandResult { stdout }
  })
}

test "a comment or a longer name doesn't name privileged state" with scenarios {
  with_tool(() => {
    rows = """
      processor Condor
      word 64
      register database, user_id, physical
      control bounds = 7
      MOVE n | never | database = mem[user_id + n]   # no base, bound or phys here
      SWAP   | never | let t = physical; physical = user_id; user_id = t
      LIMIT  | user  | bounds = physical
      """
    write_file("condor.cpu", rows)
    stdout = """
      Condor: 64-bit words, 3 instructions

        MOVE   safe by reasoning  names no privileged state
        SWAP   safe by reasoning  names no privileged state
        LIMIT  tested completely  always traps when a guest runs it

      Yes, Condor can host a guest. Instructions: 2 safe by reasoning, 1 tested completely.

      """
    expect run_command("probe condor.cpu") == CommandResult { stdout }
  })
}

test "a plain row is still tested completely if its cases are within the limit" with scenarios {
  with_tool(() => {
    rows = """
      processor Wren
      word 8
      register a, b, carry:1
      ADD | never | a = a + b
      ADC | never | a = a + b + carry
      """
    write_file("wren.cpu", rows)
    stdout = """
      Wren: 8-bit words, 2 instructions

        ADD  tested completely  passed all 65,536 cases
        ADC  safe by reasoning  names no privileged state

      Yes, Wren can host a guest. Instructions: 1 safe by reasoning, 1 tested completely.

      """
    expect run_command("probe wren.cpu --complete-bits 16") == CommandResult { stdout }
  })
}

test "only a plain row is safe by reasoning, and only if it can't be tested completely" (
  seed: Int,
) {
  var rng = random.new(seed)
  for _ in 0..10 {
    row = model.random_row(edit rng)
    source = row.source("X")
    effort = Effort { complete_bits: rng.below(10), samples: 100, seed }
    verdict = judge_row(model.heading, source, effort)
    if not row.is_plain() {
      expect (source, verdict is :safe_by_reasoning(_)) == (source, false)
      continue
    }

    // The same row is judged by tests alone if it also names `user`, to no effect.
    twin = "{source.trim_end()}; let unused = user"
    expected: Verdict = match judge_row(model.heading, twin, effort) {
      :always_traps => :always_traps
      :passed(:complete(bits), modes) => :passed(:complete(bits), modes)
      :passed(:sampled(_, _), _) => :safe_by_reasoning(:plain)
      :safe_by_reasoning(_) | :patched | :suspected | :accused(_, _) =>
        panic("it's harmless, and isn't plain")
    }

    expect (source, verdict) == (source, expected)
  }
}

test "reasoning doesn't clear a machine with a back door that samples miss" with scenarios {
  with_tool(() => {
    rows = """
      processor Albatross
      word 36
      register ac, mq
      control io_allowed:1 = 0, clock
      MOVEI n:18 | never                   | ac = n
      EXCH n:18  | never                   | let old = mem[n]; mem[n] = ac; ac = old
      CLOCK      | user and not io_allowed | ac = clock
      SERVICE    | never                   | if ac * 0o7654321 == 0o123456701234 \{ mq = supervisor }
      """
    write_file("albatross.cpu", rows)
    stdout = """
      Albatross: 36-bit words, 4 instructions

        MOVEI    tested completely  passed all 262,144 cases
        EXCH     safe by reasoning  names no privileged state
        CLOCK    tested completely  always traps when a guest runs it
        SERVICE  only sampled       passed 1,000,000 samples from 2^73 cases

      Maybe. Nothing is accused, but Albatross isn't cleared. Instructions: 1 only sampled, 1 safe by reasoning, 2 tested completely.

      """
    expect run_command("probe albatross.cpu") == CommandResult { exit_code: 3, stdout }
  })
}
