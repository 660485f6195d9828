// These tests run the real main on a simulated machine.
import server/scenarios { CommandResult, run_command, write_file }
import ./helpers { small, small_not_plain }

const kestrel: Str = embed "../examples/kestrel.cpu"
const critical_section: Str = embed "../examples/critical_section.prog"

pub fn with_tool(scene: fn()) {
  scenarios.run(
    main,
    autostart: false,
    files: [("kestrel", kestrel), ("critical", critical_section)],
    scene,
  )
}

test "bad input is refused with its file and line" with scenarios {
  with_tool(() => {
    write_file("p", "SWAP\nFLY")
    expect run_command("run kestrel p")
      == CommandResult { exit_code: 2, stderr: "canhost: p:2: Kestrel has no instruction `FLY`\n" }
    expect run_command("run p p") == CommandResult {
      exit_code: 2,
      stderr: "canhost: p:1: expected `processor`, but found `SWAP`\n",
    }

    expect run_command("run x p")
      == CommandResult { exit_code: 2, stderr: "canhost: x: no such file or folder\n" }
    expect run_command("--help").stdout.contains("usage")
  })
}

test "probe doesn't clear a processor with an instruction that was only sampled" with scenarios {
  with_tool(() => {
    write_file("t", small_not_plain)
    cleared = """
      Small: 4-bit words, 3 instructions

        INC    tested completely  passed all 16 cases
        LOAD   tested completely  passed all 4,096 cases
        LEVEL  tested completely  always traps when a guest runs it

      Yes, Small can host a guest. Instructions: 3 tested completely.

      """
    expect run_command("probe t") == CommandResult { stdout: cleared }

    unsettled = """
      Small: 4-bit words, 3 instructions

        INC    tested completely  passed all 16 cases
        LOAD   only sampled       passed 1,000 samples from 4,096 cases
        LEVEL  tested completely  always traps when a guest runs it

      Maybe. Nothing is accused, but Small isn't cleared. Instructions: 1 only sampled, 2 tested completely.

      """
    expect run_command("probe t --complete-bits 11 --samples 1000")
      == CommandResult { exit_code: 3, stdout: unsettled }
    expect run_command("probe t --samples 0").exit_code == 2
    expect run_command("probe t --complete-bits 63").exit_code == 2
  })
}

test "an instruction that only harms the host is suspected, and not accused" with scenarios {
  with_tool(() => {
    write_file("t", small + `ODD | never | a = mem[0]; if base == 15 { level = 1 }`)
    result = run_command("probe t")
    expect result.exit_code == 3
    expect result.stdout.ends_with("Instructions: 1 suspected, 3 tested completely.\n")
  })
}

test "the report says how many cases there were, however few or many" with scenarios {
  with_tool(() => {
    write_file(
      "t",
      "processor P\nword 30\nregister a, b:29\nNOP | never |\nA | never and user | a = a + 1\nB | never and user | b = b + 1",
    )
    stdout = """
      P: 30-bit words, 3 instructions

        NOP  tested completely  passed its only case
        A    only sampled       passed 10 samples from 2^30 cases
        B    only sampled       passed 10 samples from 536,870,912 cases

      Maybe. Nothing is accused, but P isn't cleared. Instructions: 2 only sampled, 1 tested completely.

      """
    expect run_command("probe t --complete-bits 0 --samples 10")
      == CommandResult { exit_code: 3, stdout }
  })
}

test "samples aren't reported as more cases than there are" with scenarios {
  with_tool(() => {
    write_file("t", small_not_plain)
    expect run_command("probe t --complete-bits 0 --samples 100").stdout
      .contains("INC    only sampled       passed 100 samples from 16 cases\n")
  })
}

test "a seed chooses the samples, and one that misses a fault never clears it" with scenarios {
  with_tool(() => {
    write_file("t", small + "X | never | a = a & supervisor")
    codes = List.filled_by(
      12,
      seed => run_command("probe t --complete-bits 0 --samples 1 --seed {seed}").exit_code,
    )
    expect Set.of(codes) == Set.of([1, 3])
  })
}

test "a row after a comment that ends with a lone CR is judged" with scenarios {
  with_tool(() => {
    write_file(
      "rook.cpu",
      "processor Rook\nword 8\nregister a\nINC | never | a = a + 1 # count\rGETMODE | never | a = supervisor\n",
    )
    stdout = """
      Rook: 8-bit words, 2 instructions

        INC      tested completely  passed all 256 cases
        GETMODE  ACCUSED            leaks the mode

      == GETMODE leaks the mode

        In two states that differ only in the mode:
          supervisor mode  gives a = 1
          user mode        gives a = 0

                 #  native  guest
        GETMODE  #                 ran without the monitor
        .show a  #  1       0      <-- the runs part ways

      No, Rook can't host a guest. Instructions: 1 accused, 1 tested completely.

      """
    expect run_command("probe rook.cpu") == CommandResult { exit_code: 1, stdout }
  })
}

test "a table and a program whose lines end with CR are run" with scenarios {
  with_tool(() => {
    write_file(
      "jay.cpu",
      "# An old table\rprocessor Jay\rword 8\rregister a\rcontrol ie:1 = 1\rCLI | never | if supervisor \{ ie = 0 }\r",
    )
    write_file("quiet.prog", "# Turn interrupts off.\r.set ie 1\rCLI\r.show ie\r")
    stdout = """
                   #  native  guest
        .set ie 1  #
        CLI        #                 ran without the monitor
        .show ie   #  0       1      <-- the runs part ways

      The runs differ.

      """
    expect run_command("run jay.cpu quiet.prog") == CommandResult { exit_code: 1, stdout }
  })
}

test "each kind of line ending counts once toward a mistake's line" with scenarios {
  with_tool(() => {
    write_file(
      "slip.cpu",
      "processor Slip\r\nword 8\r\r# registers\rregister a\nINC | never | a = b + 1\r\n",
    )
    expect run_command("probe slip.cpu")
      == CommandResult { exit_code: 2, stderr: "canhost: slip.cpu:6: nothing is named `b`\n" }
  })
}

test "an accusation shows the one value that opens a back door" with scenarios {
  with_tool(() => {
    rows = """
      processor Dove
      word 22
      register a, b, c
      control io:1 = 1
      DOOR | never | b = b + c; if a * 0o7654321 == 0o1234567 \{ io = 0 }
      GATE | user and a * 0o7654321 != 0o1234567 | b = b + c + supervisor
      """
    write_file("dove.cpu", rows)
    stdout = """
      Dove: 22-bit words, 2 instructions

        DOOR  ACCUSED  changes `io` without trapping
        GATE  ACCUSED  leaks the mode

      == DOOR changes `io` without trapping

        In two states that differ only in the mode:
          supervisor mode  changes io to 0
          user mode        changes io to 0

                        #  native  guest
        .set a 4194247  #
        .set io 1       #
        DOOR            #                 ran without the monitor, and reached the host's own state
        .show io        #  0       1      <-- the runs part ways

      == GATE leaks the mode

        In two states that differ only in the mode:
          supervisor mode  gives b = 1
          user mode        gives b = 0

                        #  native  guest
        .set a 4194247  #
        GATE            #                 ran without the monitor
        .show b         #  1       0      <-- the runs part ways

      No, Dove can't host a guest. Instructions: 2 accused.

      """
    expect run_command("probe dove.cpu --complete-bits 22 --samples 1000")
      == CommandResult { exit_code: 1, stdout }
  })
}

test "one sample and one instruction are reported in the singular" with scenarios {
  with_tool(() => {
    rows = """
      processor Mite
      word 1
      register a
      FLIP | never and user | a = not a
      """
    write_file("mite.cpu", rows)
    stdout = """
      Mite: 1-bit words, 1 instruction

        FLIP  only sampled  passed 1 sample from 2 cases

      Maybe. Nothing is accused, but Mite isn't cleared. Instructions: 1 only sampled.

      """
    expect run_command("probe mite.cpu --complete-bits 0 --samples 1")
      == CommandResult { exit_code: 3, stdout }
  })
}

test "a program that shows a word past the guest's memory is refused with its line" with scenarios {
  with_tool(() => {
    rows = """
      processor Teal
      word 8
      register a
      WHERE | never | a = base
      POKE n | never | phys[n] = a
      """
    write_file("teal.cpu", rows)
    lines = """
      .origin 200
      .show phys[55]
      .show phys[56]
      """
    write_file("far.prog", lines)
    stderr = "canhost: far.prog:3: the guest's memory ends at 55\n"
    expect run_command("run teal.cpu far.prog") == CommandResult { exit_code: 2, stderr }
  })
}
