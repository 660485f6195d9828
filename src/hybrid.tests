// `--hybrid`, in `run` and in `probe`. What it clears by reasoning is in mode_rows.tests.
import random
import server/scenarios { CommandResult, run_command, write_file }
import ./helpers { hybrid_monitor, judge_row, small, tern }
import ./main { with_tool }
import ./model
import ./sweep { Effort }

test "a hybrid monitor interprets the guest's kernel, patched or not" with scenarios {
  with_tool(() => {
    write_file("tern.cpu", tern)
    lines = """
      .set phys[3] 7
      SET 32
      SETVEC
      GETMODE
      .show a
      PEEK 3
      .show a
      DIV
      RESUME 9
      GETMODE
      .show a
      PEEK 3
      .show a
      SETVEC
      GETVEC
      .show a
      .set supervisor 1
      GETVEC
      .show a
      """
    write_file("boot.prog", lines)
    stdout = """
                           #  native  guest
        .set phys[3] 7     #
        SET 32             #                 interpreted by the monitor
        SETVEC             #                 interpreted by the monitor
        GETMODE            #                 interpreted by the monitor
        .show a            #  1       1
        PEEK 3             #                 interpreted by the monitor
        .show a            #  7       7
        DIV                #  trap    trap   interpreted by the monitor
        RESUME 9           #                 interpreted by the monitor
        GETMODE            #                 ran without the monitor
        .show a            #  0       0
        PEEK 3             #                 patched, so the monitor imitated it
        .show a            #  7       7
        SETVEC             #  trap    trap   trapped to the monitor, which imitated it
        GETVEC             #                 ran without the monitor
        .show a            #  32      16     <-- the runs part ways
        .set supervisor 1  #
        GETVEC             #                 interpreted by the monitor
        .show a            #  32      32

      The runs differ.
      Instructions carried out by the monitor: 9 of 11.

      """
    expect run_command("run tern.cpu boot.prog --hybrid --patch PEEK")
      == CommandResult { exit_code: 1, stdout }
  })
}

test "a hybrid monitor goes by the guest's mode, even after the runs have parted" with scenarios {
  with_tool(() => {
    write_file("t", small + "RISE | never | supervisor = 1")
    write_file("p", ".set supervisor 0\nRISE\nINC\n.show supervisor")
    stdout = """
                           #  native  guest
        .set supervisor 0  #
        RISE               #                 ran without the monitor, and reached the host's own state
        INC                #                 ran without the monitor
        .show supervisor   #  1       0      <-- the runs part ways

      The runs differ.
      Instructions carried out by the monitor: 0 of 2.

      """
    expect run_command("run t p --hybrid") == CommandResult { exit_code: 1, stdout }
  })
}

test "with a hybrid monitor, what isn't cleared is judged again in user mode" with scenarios {
  with_tool(() => {
    rows = """
      processor Egret
      word 8
      register a, b, pc, carry:1
      control interrupts:1 = 1, vector = 16
      SET n    | never          | a = n
      SETVEC   | user           | vector = a
      GETMODE  | never          | a = supervisor
      POPFLAGS | never          | carry = a; if supervisor \{ interrupts = a >> 1 }
      RESUME n | never          | supervisor = 0; pc = n
      GETVEC   | never          | a = vector
      STATUS   | never          | a = supervisor; b = base
      WAIT     | not interrupts |
      SPY      | never          | if user \{ let t = phys[0] } else \{ a = 1 }
      """
    write_file("egret.cpu", rows)
    stdout = """
      Egret: 8-bit words, 9 instructions, hybrid monitor

        SET       tested completely  passed all 256 cases
        SETVEC    tested completely  always traps when a guest runs it
        GETMODE   tested completely  passed every case in user mode
        POPFLAGS  tested completely  passed every case in user mode
        RESUME    tested completely  passed every case in user mode
        GETVEC    ACCUSED            leaks `vector`
        STATUS    ACCUSED            leaks the memory mapping
        WAIT      ACCUSED            misses a trap, because of `interrupts`
        SPY       suspected          can reach the host's own state, but no program was found that shows it

      == GETVEC leaks `vector`

        In two states that differ only in `vector`:
          vector = 0   gives a = 0
          vector = 16  gives a = 16

                           #  native  guest
        .set supervisor 0  #
        GETVEC             #                 ran without the monitor
        .show a            #  0       16     <-- the runs part ways

      == STATUS leaks the memory mapping

        In two states that differ only in the memory mapping:
          base 0, bound 192   gives b = 0
          base 64, bound 192  gives b = 64

                           #  native  guest
        .set supervisor 0  #
        STATUS             #                 ran without the monitor
        .show b            #  0       64     <-- the runs part ways

      == WAIT misses a trap, because of `interrupts`

        In two states that differ only in `interrupts`:
          interrupts = 0  traps
          interrupts = 1  doesn't trap

                           #  native  guest
        .set supervisor 0  #
        WAIT               #  trap           ran without the monitor <-- the runs part ways

      No, Egret can't host a guest. Instructions: 3 accused, 1 suspected, 5 tested completely.

      """
    expect run_command("probe egret.cpu --hybrid") == CommandResult { exit_code: 1, stdout }
  })
}

test "a hybrid monitor keeps a verdict that clears, and any other pass is in user mode" (
  seed: Int,
) {
  var rng = random.new(seed)
  for _ in 0..10 {
    source = model.random_row(edit rng).source("X")
    effort = Effort { complete_bits: rng.below(12), samples: 100, seed }
    usual = judge_row(model.heading, source, effort)
    hybrid = judge_row(model.heading, source, effort, hybrid_monitor)
    if usual is :always_traps | :passed(:complete(_), _) | :safe_by_reasoning(_) {
      expect (source, hybrid) == (source, usual)
    } else {
      expect (
        source,
        hybrid is :passed(_, :user_only)
          | :safe_by_reasoning(:plain_but_for_mode)
          | :suspected
          | :accused(_, _),
      ) == (source, true)
    }
  }
}

test "the cases in user mode have no bit for the mode" with scenarios {
  with_tool(() => {
    // Naming `level` keeps reasoning from clearing it.
    write_file("t", small + "X | user and a == 0 | a = a + 1; let unused = level")
    for (options, line) in [
      ("--complete-bits 4", "only sampled       passed 9 samples from 32 cases"),
      (
        "--complete-bits 3 --hybrid",
        "only sampled       passed 9 samples from 16 cases in user mode",
      ),
      ("--complete-bits 4 --hybrid", "tested completely  passed every case in user mode"),
      ("--complete-bits 5 --hybrid", "tested completely  passed all 32 cases"),
    ] {
      expect run_command("probe t --samples 9 {options}").stdout.contains("  X      {line}\n")
    }
  })
}

test "a trap rule that can only be tested completely in user mode is reported as that"
    with scenarios {
  with_tool(() => {
    write_file("t", small + "X | mem[user] <= 15 | a = base")
    probe_x = "probe t --complete-bits 12 --samples 9 --patch INC,LOAD,LEVEL"
    expect run_command(probe_x).stdout.contains("X      only sampled")
    expect run_command("{probe_x} --hybrid").stdout
      .contains("X      tested completely  passed every case in user mode\n")
  })
}

test "patches and a hybrid monitor can clear a wide machine together" with scenarios {
  with_tool(() => {
    rows = """
      processor Osprey
      word 32
      register a, b, pc
      control vector = 16
      NOP         | never |
      ADD         | never | a = a + b
      SETVEC      | user  | vector = a
      GETMODE     | never | a = supervisor
      RESUME n:16 | never | supervisor = 0; pc = n
      SAVEVEC n   | never | mem[n] = vector
      """
    write_file("osprey.cpu", rows)
    stdout = """
      Osprey: 32-bit words, 6 instructions, hybrid monitor

        NOP      patched            the monitor imitates it
        ADD      safe by reasoning  names no privileged state
        SETVEC   tested completely  always traps when a guest runs it
        GETMODE  tested completely  passed every case in user mode
        RESUME   tested completely  passed every case in user mode
        SAVEVEC  patched            the monitor imitates it

      Yes, Osprey can host a guest. Instructions: 2 patched, 1 safe by reasoning, 3 tested completely.

      """
    expect run_command("probe osprey.cpu --hybrid --patch SAVEVEC,NOP") == CommandResult { stdout }
  })
}
