Kestrel: 8-bit words, 16 instructions

  SET       tested completely  passed all 256 cases
  SWAP      tested completely  passed all 65,536 cases
  ADD       tested completely  passed all 65,536 cases
  DIV       tested completely  passed all 65,536 cases
  LOAD      tested completely  passed all 16,777,216 cases
  STORE     tested completely  passed all 16,777,216 cases
  JZ        tested completely  passed all 16,777,216 cases
  CALLOS    tested completely  always traps when a guest runs it
  SETMAP    tested completely  always traps when a guest runs it
  SETVEC    tested completely  always traps when a guest runs it
  GETMODE   ACCUSED            leaks the mode
  GETVEC    ACCUSED            leaks `vector`
  REALADDR  ACCUSED            leaks the memory mapping
  POPFLAGS  ACCUSED            silently fails to change `interrupts`
  RESUME    ACCUSED            silently fails to change `supervisor`
  PEEK      ACCUSED            bypasses the memory mapping

== GETMODE leaks the mode

  In two states that differ only in the mode:
    supervisor mode  gives a = 1
    user mode        gives a = 0

           #  native  guest
  GETMODE  #                 ran without the monitor
  .show a  #  1       0      <-- the runs part ways

== GETVEC leaks `vector`

  In two states that differ only in `vector`:
    vector = 0   gives a = 0
    vector = 16  gives a = 16

           #  native  guest
  GETVEC   #                 ran without the monitor
  .show a  #  0       16     <-- the runs part ways

== REALADDR leaks the memory mapping

  In two states that differ only in the memory mapping:
    base 0, bound 192   gives a = 0
    base 64, bound 192  gives a = 64

              #  native  guest
  REALADDR 0  #                 ran without the monitor
  .show a     #  0       64     <-- the runs part ways

== POPFLAGS silently fails to change `interrupts`

  In two states that differ only in the mode:
    supervisor mode  changes interrupts to 0
    user mode        leaves interrupts at 1

                     #  native  guest
  .set interrupts 1  #
  POPFLAGS           #                 ran without the monitor
  .show interrupts   #  0       1      <-- the runs part ways

== RESUME silently fails to change `supervisor`

  In two states that differ only in the mode:
    supervisor mode  changes supervisor to 0
    user mode        leaves supervisor at 0

                    #  native  guest
  RESUME 0          #                 ran without the monitor
  .show supervisor  #  0       1      <-- the runs part ways

== PEEK bypasses the memory mapping

  In two states that differ only in the memory mapping:
    base 0, bound 192   gives a = 1
    base 64, bound 192  gives a = 0

                  #  native  guest
  .set phys[0] 1  #
  PEEK 0          #                 ran without the monitor, and reached the host's own state
  .show a         #  1       0      <-- the runs part ways

No, Kestrel can't host a guest. Instructions: 6 accused, 10 tested completely.
