// Rows that name no privileged state but the mode, which reasoning clears under a hybrid monitor if
// they stay in user mode.
import random
import server/scenarios { CommandResult, run_command, write_file }
import ./helpers { heading_with, hybrid_monitor, judge_row }
import ./main { with_tool }
import ./model
import ./probe { verdict_on }
import ./sweep { Effort }

fn hybrid_verdict_on(row: Str) -> Text { verdict_on(row, hybrid_monitor) }

test hybrid_verdict_on {
  "X n | never | a = mem[n]"                                        => "by reasoning"
  "X n | user | supervisor = 1; a = mem[n]"                         => "always traps"
  "X | never | a = a + b + user"                                    => "all of 16 bits"
  "X n | never | a = mem[n] + user"                                 => "by reasoning in user mode"
  "X n | user and a + b == n | a = 0"                               => "by reasoning in user mode"
  "X n | never | supervisor = 0; a = mem[n]"                        => "by reasoning in user mode"
  `X n | never | if supervisor { supervisor = mem[n] }; a = mem[b]` => "by reasoning in user mode"
  "X n | never | let m = supervisor; supervisor = 1; a = mem[n]; supervisor = m" => "by reasoning in user mode"
  "X n | user and n | supervisor = n; a = a + b"                    => "by reasoning in user mode"
  `X n | never | a = mem[n]; if supervisor { level = a }`           => "5000 of 24 bits"
  "X n | never | supervisor = 1; a = mem[n]"                        => ".set supervisor 0; X 0; .show supervisor"
  "X n | never | supervisor = user; a = a + b + n"                  => ".set supervisor 0; X 0; .show supervisor"
  "X n | never | supervisor = n; a = a + b"                         => ".set supervisor 0; X 1; .show supervisor"
}

test "a hybrid monitor clears wide rows that name only the mode, and its plan doesn't patch them"
    with scenarios {
  with_tool(() => {
    rows = """
      processor Auk
      word 64
      register a, b, sp, pc
      control vector = 16
      ADD      | never | a = a + b
      SETVEC   | user  | vector = a
      GETMODE  | never | a = supervisor
      PUSHMODE | never | sp = sp - 1; mem[sp] = a << 1 | user
      RESUME n | never | supervisor = 0; pc = n
      """
    write_file("auk.cpu", rows)
    probed = """
      Auk: 64-bit words, 5 instructions, hybrid monitor

        ADD       safe by reasoning  names no privileged state
        SETVEC    tested completely  always traps when a guest runs it
        GETMODE   tested completely  passed every case in user mode
        PUSHMODE  safe by reasoning  names no privileged state but the mode
        RESUME    safe by reasoning  names no privileged state but the mode

      Yes, Auk can host a guest. Instructions: 3 safe by reasoning, 2 tested completely.

      """
    expect run_command("probe auk.cpu --hybrid") == CommandResult { stdout: probed }

    planned = """
      Auk: 64-bit words, 5 instructions

                  usual monitor  hybrid monitor
        GETMODE   ACCUSED        tested completely
        PUSHMODE  ACCUSED        safe by reasoning
        RESUME    ACCUSED        safe by reasoning

      Usual monitor: --patch GETMODE,PUSHMODE,RESUME
      Hybrid monitor: --hybrid

      """
    expect run_command("plan auk.cpu") == CommandResult { stdout: planned }
  })
}

test "a trap rule that names the mode is only cleared by reasoning with a hybrid monitor"
    with scenarios {
  with_tool(() => {
    rows = """
      processor Skua
      word 64
      register a
      LOAD n | user and n >> 63 | a = mem[n]
      SETMAP | user             | base = a; bound = a
      """
    write_file("skua.cpu", rows)
    usual = """
      Skua: 64-bit words, 2 instructions

        LOAD    only sampled       passed 1,000 samples from 2^193 cases
        SETMAP  tested completely  always traps when a guest runs it

      Maybe. Nothing is accused, but Skua isn't cleared. Instructions: 1 only sampled, 1 tested completely.

      """
    expect run_command("probe skua.cpu --samples 1000")
      == CommandResult { exit_code: 3, stdout: usual }

    hybrid = """
      Skua: 64-bit words, 2 instructions, hybrid monitor

        LOAD    safe by reasoning  names no privileged state but the mode
        SETMAP  tested completely  always traps when a guest runs it

      Yes, Skua can host a guest. Instructions: 1 safe by reasoning, 1 tested completely.

      """
    expect run_command("probe skua.cpu --samples 1000 --hybrid") == CommandResult { stdout: hybrid }
  })
}

test "a row that names the mode is still tested completely if it can be, or patched"
    with scenarios {
  with_tool(() => {
    rows = """
      processor Pipit
      word 8
      register a, pc
      NEAR n:4 | never | supervisor = 0; pc = n
      FAR n:5  | never | supervisor = 0; pc = n
      SET n    | never | a = n
      RESUME n | never | supervisor = 0; pc = n
      """
    write_file("pipit.cpu", rows)
    stdout = """
      Pipit: 8-bit words, 4 instructions, hybrid monitor

        NEAR    tested completely  passed every case in user mode
        FAR     safe by reasoning  names no privileged state but the mode
        SET     safe by reasoning  names no privileged state
        RESUME  patched            the monitor imitates it

      Yes, Pipit can host a guest. Instructions: 1 patched, 2 safe by reasoning, 1 tested completely.

      """
    expect run_command("probe pipit.cpu --hybrid --complete-bits 4 --samples 1000 --patch RESUME")
      == CommandResult { stdout }
  })
}

test "a row that names more than the mode is still sampled or accused, and patched" with scenarios {
  with_tool(() => {
    rows = """
      processor Shrike
      word 64
      register a, b, pc, carry:1
      control interrupts:1 = 1, vector = 16
      CALL n   | never | a = pc << 1 | supervisor; pc = n
      POPFLAGS | never | carry = a; if supervisor \{ interrupts = a >> 1 }
      DETOUR   | never | a = a + user + base - base
      STATUS   | never | a = supervisor; b = vector
      """
    write_file("shrike.cpu", rows)
    probed = """
      Shrike: 64-bit words, 4 instructions, hybrid monitor

        CALL      safe by reasoning  names no privileged state but the mode
        POPFLAGS  only sampled       passed 1,000 samples from 2^64 cases in user mode
        DETOUR    only sampled       passed 1,000 samples from 2^192 cases in user mode
        STATUS    ACCUSED            leaks `vector`

      == STATUS leaks `vector`

        In two states that differ only in `vector`:
          vector = 0   gives b = 0
          vector = 16  gives b = 16

                           #  native  guest
        .set supervisor 0  #
        STATUS             #                 ran without the monitor
        .show b            #  0       16     <-- the runs part ways

      No, Shrike can't host a guest. Instructions: 1 accused, 2 only sampled, 1 safe by reasoning.

      """
    expect run_command("probe shrike.cpu --hybrid --samples 1000")
      == CommandResult { exit_code: 1, stdout: probed }

    planned = """
      Shrike: 64-bit words, 4 instructions

                  usual monitor  hybrid monitor
        CALL      ACCUSED        safe by reasoning
        POPFLAGS  ACCUSED        only sampled
        DETOUR    ACCUSED        only sampled
        STATUS    ACCUSED        ACCUSED

      Usual monitor: --patch CALL,POPFLAGS,DETOUR,STATUS
      Hybrid monitor: --hybrid --patch POPFLAGS,DETOUR,STATUS

      """
    expect run_command("plan shrike.cpu --samples 1000") == CommandResult { stdout: planned }
  })
}

test "with a hybrid monitor, reasoning only takes the place of samples of a harmless row" (
  seed: Int,
) {
  set_time_limit(120s)
  var rng = random.new(seed)
  for _ in 0..5 {
    row = model.random_mode_row(edit rng)
    source = row.source("X")
    effort = Effort { complete_bits: rng.below(8), samples: 100, seed }
    verdict = judge_row(model.heading, source, effort, hybrid_monitor)

    // The same row is judged by tests alone if it also names `level`, to no effect.
    tested =
      judge_row(model.heading, "{source.trim_end()}; let unused = level", effort, hybrid_monitor)
    if verdict is :safe_by_reasoning(_) {
      expect (source, tested is :passed(:sampled(_, _), _)) == (source, true)
      expect (source, row.truth(is_hybrid: true)) == (source, :harmless)
    } else {
      expect (source, verdict) == (source, tested)
    }

    if verdict is :passed(:sampled(_, _), _) {
      expect (source, source.contains("supervisor = ")) == (source, true)
    }
  }
}

test "a wide row that sets the mode is cleared if it stays in user mode" {
  row = each(
    `never | if a == n { supervisor = 0 }`,
    `never | if mem[a] { supervisor = 0 } else if supervisor { supervisor = n }`,
    "never | supervisor = supervisor & mem[a]",
    "never | supervisor = a * supervisor",
    "never | supervisor = supervisor >> a",
    "never | supervisor = a and not user",
    "never | supervisor = a << 1",
    "never | supervisor = a & ~1 | supervisor",
    "user and f | supervisor = f",
    "user and n & 1 | supervisor = n",
    "user and a >> 63 | supervisor = a >> 63",
    `a > n | if a > n { supervisor = 1 }`,
  )

  heading = heading_with(64, "register a, f:1")
  expect judge_row(heading, "X n | {row}; a = mem[n]", policy: hybrid_monitor)
    == :safe_by_reasoning(:plain_but_for_mode)
}

test "a wide row that sets the mode is accused if it may leave user mode" {
  row = each(
    `never | if a == n { supervisor = 1 }`,
    `never | supervisor = 1; if a { supervisor = 0 }`,
    "never | supervisor = supervisor | mem[a]",
    "never | supervisor = supervisor / a",
    "never | supervisor = a << n",
    "never | supervisor = a >> 63",
    "user and n & 2 | supervisor = n",
    "user and a >> 63 | supervisor = n >> 63",
    "user and f | f = 1; supervisor = f",
    "user and mem[a] & 1 | mem[n] = 1; supervisor = mem[a]",
    "user and mem[a] & 1 | supervisor = mem[n]",
  )

  heading = heading_with(64, "register a, f:1")
  expect judge_row(heading, "X n | {row}; a = mem[n]", policy: hybrid_monitor) is :accused(_, _)
}

test "a way into supervisor mode that samples miss isn't cleared by reasoning" {
  door = "a * 0x1234567 == 0x7654321987"
  row = each(
    "X | never | if {door} \{ supervisor = 1 }",
    "X | never | supervisor = 0; supervisor = {door}",
    "X | user and not {door} | supervisor = 1",
  )

  expect judge_row(heading_with(64, "register a"), row, policy: hybrid_monitor)
    == :passed(:sampled(20_000, 64), :user_only)
}

fn is_cleared_by_hybrid(word: Int, row: Str, complete_bits: Int) -> Bool {
  effort = Effort { complete_bits, samples: 100, seed: 0 }
  judge_row(heading_with(word, "register a:4, p, q"), row, effort, hybrid_monitor).allows_hosting()
}

test "a narrow row is cleared if it relies on a bad address, or on reading one word twice" {
  row = each(
    "X | never | supervisor = 1; p = mem[~0]; q = p + q + a",
    "X | user and mem[p + 2] & 1 | p = p + 1; p = p + 1; supervisor = mem[p]; q = mem[q + a]",
  )

  expect is_cleared_by_hybrid(4, row, 12)
}

test "a return from an interrupt is cleared by reasoning, though it reads memory" with scenarios {
  with_tool(() => {
    registers = List.filled_by(32, i => "r{i}").join(", ")
    restores = List.filled_by(32, i => "r{i} = mem[sp + {i + 1}]").join("; ")
    rows = """
      processor Dunlin
      word 64
      register sp, pc, flags:8
      register {registers}
      RETURN | user and flags >= 128 | supervisor = flags >> 7; pc = mem[sp]
      RETBIT | user and flags & 128 | supervisor = flags >> 7; pc = mem[sp]
      RETTO n:4 | user and n > 0 | supervisor = n; pc = mem[sp]
      RESTORE | user and mem[sp] & 1 | supervisor = mem[sp]; {restores}
      """
    write_file("dunlin.cpu", rows)
    stdout = """
      Dunlin: 64-bit words, 4 instructions, hybrid monitor

        RETURN   safe by reasoning  names no privileged state but the mode
        RETBIT   safe by reasoning  names no privileged state but the mode
        RETTO    safe by reasoning  names no privileged state but the mode
        RESTORE  safe by reasoning  names no privileged state but the mode

      Yes, Dunlin can host a guest. Instructions: 4 safe by reasoning.

      """
    expect run_command("probe dunlin.cpu --hybrid --samples 1000") == CommandResult { stdout }
  })
}

test "the hybrid plan only patches a return that can enter supervisor mode" with scenarios {
  with_tool(() => {
    rows = """
      processor Curlew
      word 64
      register sp, pc, flags:8
      RETURN | user and flags >= 128 | supervisor = flags >> 7; pc = mem[sp]
      RETLAX | user and flags > 128 | supervisor = flags >> 7; pc = mem[sp]
      """
    write_file("curlew.cpu", rows)
    stdout = """
      Curlew: 64-bit words, 2 instructions

                usual monitor  hybrid monitor
        RETURN  ACCUSED        safe by reasoning
        RETLAX  ACCUSED        ACCUSED

      Usual monitor: --patch RETURN,RETLAX
      Hybrid monitor: --hybrid --patch RETLAX

      """
    expect run_command("plan curlew.cpu") == CommandResult { stdout }
  })
}

// Surrounds an effect with plain statements that have no bearing on the mode. None of those in
// front stores a word, since the effect might read it.
fn with_unrelated_work(effect: Str, edit rng: random.Rng) -> Text {
  loads: List<Str> = ["p = mem[a + #]", "q = mem[p]", "p = p + mem[#]", `if q { p = mem[q - #] }`]
  work = loads + ["mem[p + #] = q", "mem[a] = mem[q]", "a = mem[a] + #"]
  before = List.filled_by(rng.below(4), i => loads[rng.below(loads.size)].replace("#", "{i}"))
  after = List.filled_by(rng.below(40), i => work[rng.below(work.size)].replace("#", "{i}"))
  (before + [Text(effect)] + after).join("; ")
}

test "unrelated plain statements don't keep a row that sets the mode from being cleared" (
  seed: Int,
) {
  set_time_limit(120s)
  var rng = random.new(seed)
  for (word, rule, effect) in [
    (64, "user and a >= 8", "supervisor = a >> 3"),
    (64, "user and mem[a] & 1", "supervisor = mem[a]"),
    (64, "never", `if mem[n] == n { supervisor = 0 }`),
    (12, "user and mem[n] >= 0x800", "supervisor = mem[n] >> 11"),
    (12, "never", `let f = mem[n]; if f < 0x800 { supervisor = f >> 11 }`),
    (12, "never", `mem[q] = p; let f = mem[n]; if f < 0x800 { supervisor = f >> 11 }`),
  ] {
    row = "X n | {rule} | {with_unrelated_work(effect, edit rng)}"
    expect (row, is_cleared_by_hybrid(word, row, 12)) == (row, true)
  }
}

test "unrelated plain statements don't change whether a random row that names the mode is cleared" (
  seed: Int,
) {
  set_time_limit(120s)
  var rng = random.new(seed)
  for _ in 0..5 {
    (word, bare) = (rng.between(9, 64), model.random_mode_row(edit rng))
    row = "X n:1 | {bare.rule_source()} | {with_unrelated_work(bare.effect_source(), edit rng)}"
    expect (row, is_cleared_by_hybrid(word, row, 8))
      == (row, is_cleared_by_hybrid(word, bare.source("X"), 8))
  }
}
