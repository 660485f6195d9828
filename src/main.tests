// `with_tool` runs the real main on a simulated machine. The tests here are of bad input. Each
// other subject has one file, with its tests of whole commands and of single rows:
// - trial.tests: `run`
// - probe.tests: complete tests and samples, and report.tests: how they're counted
// - plain_rows.tests and mode_rows.tests: what's safe by reasoning
// - accusation.tests: an accusation's program, and diagnosis.tests: its charge and explanation
// - patches.tests, hybrid.tests and plan.tests
// - line_endings.tests and memory_use.tests
import server/scenarios { CommandResult, run_command, write_file }

const kestrel: Str = embed "../examples/kestrel.cpu"
const critical_section: Str = embed "../examples/critical_section.prog"

pub fn with_tool(scene: fn()) {
  scenarios.run(
    main,
    autostart: false,
    files: [("kestrel", kestrel), ("critical", critical_section)],
    scene,
  )
}

test "bad input is refused with its file and line" with scenarios {
  with_tool(() => {
    write_file("p", "SWAP\nFLY")
    expect run_command("run kestrel p")
      == CommandResult { exit_code: 2, stderr: "canhost: p:2: Kestrel has no instruction `FLY`\n" }
    expect run_command("run p p") == CommandResult {
      exit_code: 2,
      stderr: "canhost: p:1: expected `processor`, but found `SWAP`\n",
    }

    expect run_command("run x p")
      == CommandResult { exit_code: 2, stderr: "canhost: x: no such file or folder\n" }
    expect run_command("--help").stdout.contains("usage")
  })
}

test "a program that shows a word past the guest's memory is refused with its line" with scenarios {
  with_tool(() => {
    rows = """
      processor Teal
      word 8
      register a
      WHERE | never | a = base
      POKE n | never | phys[n] = a
      """
    write_file("teal.cpu", rows)
    lines = """
      .origin 200
      .show phys[55]
      .show phys[56]
      """
    write_file("far.prog", lines)
    stderr = "canhost: far.prog:3: the guest's memory ends at 55\n"
    expect run_command("run teal.cpu far.prog") == CommandResult { exit_code: 2, stderr }
  })
}
