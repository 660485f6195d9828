import random
import server/scenarios { CommandResult, run_command, write_file }
import ./main { with_tool }
import ./model

test "a plan patches what's accused, suspected or only sampled under each monitor" with scenarios {
  with_tool(() => {
    rows = """
      processor Petrel
      word 64
      register a, b
      control vector = 16
      ADD     | never | a = a + b
      SPY     | never | if user \{ let t = phys[0] } else \{ a = 1 }
      GETMODE | never | a = supervisor
      DETOUR  | never | a = a + base - base
      SETVEC  | user  | vector = a
      TOUCH   | never | let t = phys[0]
      GETVEC  | never | a = vector
      """
    write_file("petrel.cpu", rows)
    stdout = """
      Petrel: 64-bit words, 7 instructions

                 usual monitor  hybrid monitor
        SPY      ACCUSED        suspected
        GETMODE  ACCUSED        tested completely
        DETOUR   only sampled   only sampled
        TOUCH    suspected      suspected
        GETVEC   ACCUSED        ACCUSED

      Usual monitor: --patch SPY,GETMODE,DETOUR,TOUCH,GETVEC
      Hybrid monitor: --hybrid --patch SPY,DETOUR,TOUCH,GETVEC

      """
    expect run_command("plan petrel.cpu --samples 1000 --seed 7") == CommandResult { stdout }
  })
}

test "a hybrid plan may need no patches" with scenarios {
  with_tool(() => {
    rows = """
      processor Gannet
      word 36
      register a, pc:18
      MOVE n:18   | never | a = mem[n]
      JUMP n:18   | never | pc = n
      RESUME n:18 | never | supervisor = 0; pc = n
      SETMAP      | user  | base = a >> 18; bound = a & 0o777777
      """
    write_file("gannet.cpu", rows)
    stdout = """
      Gannet: 36-bit words, 4 instructions

                usual monitor  hybrid monitor
        RESUME  ACCUSED        tested completely

      Usual monitor: --patch RESUME
      Hybrid monitor: --hybrid

      """
    expect run_command("plan gannet.cpu --complete-bits 24") == CommandResult { stdout }
  })
}

test "a machine that's cleared needs no plan" with scenarios {
  with_tool(() => {
    rows = """
      processor Finch
      word 16
      register a, sp
      PUSH   | never | sp = sp - 1; mem[sp] = a
      SETMAP | user  | base = a; bound = sp
      """
    write_file("finch.cpu", rows)
    stdout = """
      Finch: 16-bit words, 2 instructions

      Finch can host a guest as it is.

      """
    expect run_command("plan finch.cpu") == CommandResult { stdout }
  })
}

test "with the options that a plan prints for random rows, probe says yes" (seed: Int)
    with scenarios {
  var rng = random.new(seed)
  rows = List.filled_by(6, number => if number % 2 == 0 {
    model.random_row(edit rng).source("X{number}")
  } else {
    model.random_privileged_row(edit rng).source("X{number}")
  })

  effort = "--complete-bits {rng.below(12)} --samples {rng.between(1, 20)} --seed {seed}"
  with_tool(() => {
    write_file("t", "{model.heading}{rows.join("")}MODE | never | a = supervisor")
    [.., usual, hybrid] =
      run_command("plan t {effort}").stdout.lines() else panic("MODE needs a plan")
    for (line, label, unpatched) in [
      (usual, "Usual monitor: ", ""),
      (hybrid, "Hybrid monitor: ", "--hybrid"),
    ] {
      options = line.strip_prefix(label) else panic("it's labeled")
      expect run_command("probe t {effort} {options}").exit_code == 0

      // It patches nothing that probe clears.
      uncleared = run_command("probe t {effort} {unpatched}").stdout.lines().filter_map(text => {
        [name, verdict, ..] = text.words().list() else return none
        if ["ACCUSED", "suspected", "only"].has(verdict) { "{name}" } else { none }
      })

      expect (options.cut_text("--patch ").1 else "") == uncleared.join(",")
    }
  })
}

test "plan refuses bad input, and the options that it's meant to work out" with scenarios {
  with_tool(() => {
    result =
      run_command("plan {each("missing", "critical", "kestrel --hybrid", "kestrel --patch PEEK")}")
    expect (result.exit_code, result.stdout) == (2, "")
  })
}
