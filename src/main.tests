// These tests run the real main on a simulated machine.
import server/scenarios { CommandResult, run_command, write_file }

const kestrel: Str = embed "../examples/kestrel.cpu"
const critical_section: Str = embed "../examples/critical_section.prog"

fn with_tool(scene: fn()) {
  scenarios.run(
    main,
    autostart: false,
    files: [("kestrel", kestrel), ("critical", critical_section)],
    scene,
  )
}

test "run shows where the two runs part ways" with scenarios {
  with_tool(() => {
    stdout = """
                           #  native  guest
        .set interrupts 1  #
        SET 32             #                 ran without the monitor
        SETVEC             #                 trapped to the monitor, which imitated it
        .show vector       #  32      32
        SET 0              #                 ran without the monitor
        POPFLAGS           #                 ran without the monitor
        .show interrupts   #  0       1      <-- the runs part ways

      The runs differ.

      """
    expect run_command("run kestrel critical") == CommandResult { exit_code: 1, stdout }
  })
}

test "a guest's own user program is relocated twice, and its traps are passed on" with scenarios {
  with_tool(() => {
    write_file(
      "p",
      "SET 4\nSWAP\nSET 100\nSETMAP\n.set supervisor 0\nSTORE 3\nSTORE 4\nSETMAP\n.show phys[103]",
    )
    result = run_command("run kestrel p")
    expect result.exit_code == 0
    expect result.stdout.ends_with("""
        STORE 3            #                 ran without the monitor
        STORE 4            #  trap    trap   trapped to the monitor, which imitated it
        SETMAP             #  trap    trap   trapped to the monitor, which imitated it
        .show phys[103]    #  100     100

      The runs show the same results.

      """)
  })
}

test "bad input is refused with its file and line" with scenarios {
  with_tool(() => {
    write_file("p", "SWAP\nFLY")
    expect run_command("run kestrel p")
      == CommandResult { exit_code: 2, stderr: "canhost: p:2: Kestrel has no instruction `FLY`\n" }
    expect run_command("run p p") == CommandResult {
      exit_code: 2,
      stderr: "canhost: p:1: expected `processor`, but found `SWAP`\n",
    }

    expect run_command("run x p")
      == CommandResult { exit_code: 2, stderr: "canhost: x: no such file or folder\n" }
    expect run_command("--help").stdout.contains("usage")
  })
}
