// `--patch`, in `run` and in `probe`.
import server/scenarios { CommandResult, run_command, write_file }
import ./helpers { small, small_not_plain, tern }
import ./main { with_tool }

test "a patched instruction has its native effect or trap, and the lists add up" with scenarios {
  with_tool(() => {
    write_file("tern.cpu", tern)
    lines = """
      .origin 200
      .set interrupts 1
      SET 32
      SETVEC
      SET 0
      POPFLAGS
      .show interrupts
      GETVEC
      .show a
      PEEK 56
      DIV
      .set supervisor 0
      SETVEC
      GETVEC
      .show a
      """
    write_file("quiet.prog", lines)
    stdout = """
                           #  native  guest
        .origin 200        #
        .set interrupts 1  #
        SET 32             #                 ran without the monitor
        SETVEC             #                 patched, so the monitor imitated it
        SET 0              #                 ran without the monitor
        POPFLAGS           #                 patched, so the monitor imitated it
        .show interrupts   #  0       0
        GETVEC             #                 patched, so the monitor imitated it
        .show a            #  32      32
        PEEK 56            #  trap    trap   patched, so the monitor imitated it
        DIV                #  trap    trap   trapped to the monitor, which imitated it
        .set supervisor 0  #
        SETVEC             #  trap    trap   patched, so the monitor imitated it
        GETVEC             #                 patched, so the monitor imitated it
        .show a            #  32      32

      The runs show the same results.
      Instructions carried out by the monitor: 7 of 9.

      """
    expect run_command("run tern.cpu quiet.prog --patch GETVEC,SETVEC --patch PEEK,GETVEC,POPFLAGS")
      == CommandResult { stdout }
  })
}

test "the cost is given even if the monitor has nothing to do" with scenarios {
  with_tool(() => {
    write_file("p", "SET 1\n.show a")
    expect run_command("run kestrel p --patch PEEK").stdout.ends_with("monitor: 0 of 1.\n")
    write_file("p", ".origin 3\n.set a 1")
    expect run_command("run kestrel p --patch PEEK").stdout.ends_with("monitor: 0 of 0.\n")
  })
}

test "a patched instruction isn't tested, even if it's harmless, and counts toward a yes"
    with scenarios {
  with_tool(() => {
    write_file("t", small + "MODE | never | a = supervisor")
    stdout = """
      Small: 4-bit words, 4 instructions

        INC    patched            the monitor imitates it
        LOAD   safe by reasoning  names no privileged state
        LEVEL  tested completely  always traps when a guest runs it
        MODE   patched            the monitor imitates it

      Yes, Small can host a guest. Instructions: 2 patched, 1 safe by reasoning, 1 tested completely.

      """
    expect run_command("probe t --complete-bits 4 --patch MODE,INC --patch MODE")
      == CommandResult { stdout }
  })
}

test "a patch does nothing for the other instructions" with scenarios {
  with_tool(() => {
    write_file("t", small_not_plain + "MODE | never | a = supervisor")
    result = run_command("probe t --complete-bits 4 --samples 10 --patch LEVEL")
    expect result.exit_code == 1
    expect result.stdout.ends_with(": 1 accused, 1 only sampled, 1 patched, 1 tested completely.\n")
    expect run_command("probe t --complete-bits 4 --samples 10 --patch MODE").exit_code == 3
  })
}

test "a patch for an instruction that isn't in the table is refused by name" with scenarios {
  with_tool(() => {
    (list, name) = each(
      ("GETMODE,GETVEK", "GETVEK"),
      ("getmode", "getmode"),
      ("GETMODE, PEEK", " PEEK"),
      ("", ""),
      ("PEEK,", ""),
      (",PEEK", ""),
      ("PEEK,,SWAP", ""),
    )

    stderr = "canhost: --patch: Kestrel has no instruction `{name}`\n"
    command = each("probe kestrel", "run kestrel critical")
    expect run_command("{command} --patch SET --patch '{list}'")
      == CommandResult { exit_code: 2, stderr }
  })
}
