// `run`, under the usual monitor.
import server/scenarios { CommandResult, run_command, write_file }
import ./main { with_tool }

test "run shows where the two runs part ways" with scenarios {
  with_tool(() => {
    stdout = """
                           #  native  guest
        .set interrupts 1  #
        SET 32             #                 ran without the monitor
        SETVEC             #                 trapped to the monitor, which imitated it
        .show vector       #  32      32
        SET 0              #                 ran without the monitor
        POPFLAGS           #                 ran without the monitor
        .show interrupts   #  0       1      <-- the runs part ways

      The runs differ.

      """
    expect run_command("run kestrel critical") == CommandResult { exit_code: 1, stdout }
  })
}

test "run marks each later difference, and each call that reaches the host" with scenarios {
  with_tool(() => {
    rows = """
      processor Teal
      word 8
      register a
      WHERE | never | a = base
      POKE n | never | phys[n] = a
      """
    write_file("teal.cpu", rows)
    lines = """
      .origin 7
      WHERE
      .show a
      POKE 2
      .show phys[2]
      POKE 9
      .show phys[2]
      .show a
      """
    write_file("twice.prog", lines)
    stdout = """
                       #  native  guest
        .origin 7      #
        WHERE          #                 ran without the monitor
        .show a        #  0       7      <-- the runs part ways
        POKE 2         #                 ran without the monitor, and reached the host's own state
        .show phys[2]  #  0       0
        POKE 9         #                 ran without the monitor
        .show phys[2]  #  0       7      <--
        .show a        #  0       7      <--

      The runs differ.

      """
    expect run_command("run teal.cpu twice.prog") == CommandResult { exit_code: 1, stdout }
  })
}

test "a guest's own user program is relocated twice, and its traps are passed on" with scenarios {
  with_tool(() => {
    write_file(
      "p",
      "SET 4\nSWAP\nSET 100\nSETMAP\n.set supervisor 0\nSTORE 3\nSTORE 4\nSETMAP\n.show phys[103]",
    )
    result = run_command("run kestrel p")
    expect result.exit_code == 0
    expect result.stdout.ends_with("""
        STORE 3            #                 ran without the monitor
        STORE 4            #  trap    trap   trapped to the monitor, which imitated it
        SETMAP             #  trap    trap   trapped to the monitor, which imitated it
        .show phys[103]    #  100     100

      The runs show the same results.

      """)
  })
}

test "a program can choose where its guest is loaded" with scenarios {
  with_tool(() => {
    write_file("p", ".origin 7\nREALADDR 1\n.show a\n.show a")
    stdout = """
                    #  native  guest
        .origin 7   #
        REALADDR 1  #                 ran without the monitor
        .show a     #  1       8      <-- the runs part ways
        .show a     #  1       8      <--

      The runs differ.

      """
    expect run_command("run kestrel p") == CommandResult { exit_code: 1, stdout }
  })
}

test "run divides by zero, shifts too far, narrows a value and undoes a trap as the rules say"
    with scenarios {
  with_tool(() => {
    rows = """
      processor Loon
      word 8
      register a, b, low:3
      DIV x, y | never | a = x / y; b = x % y
      SHL x, y | never | a = x << y; low = x
      PUT n | never | a = 9; mem[n] = a
      MAP x | user | base = x; mem[0] = 5
      """
    write_file("loon.cpu", rows)
    lines = """
      DIV 7, 0
      .show a
      .show b
      SHL 0b1101, 8
      .show a
      .show low
      PUT 192
      .show a
      MAP 0x10
      .show phys[0]
      PUT 1
      .show phys[17]
      """
    write_file("edges.prog", lines)
    stdout = """
                        #  native  guest
        DIV 7, 0        #                 ran without the monitor
        .show a         #  255     255
        .show b         #  7       7
        SHL 13, 8       #                 ran without the monitor
        .show a         #  0       0
        .show low       #  5       5
        PUT 192         #  trap    trap   trapped to the monitor, which imitated it
        .show a         #  0       0
        MAP 16          #                 trapped to the monitor, which imitated it
        .show phys[0]   #  5       5
        PUT 1           #                 ran without the monitor
        .show phys[17]  #  9       9

      The runs show the same results.

      """
    expect run_command("run loon.cpu edges.prog") == CommandResult { stdout }
  })
}
