#!/bin/sh
# Tests the output and exit codes of the built program, $PROGRAM. It runs in an empty folder.
set -eu
. "$(dirname "$0")/expect.sh"
examples=$(dirname "$0")/../examples

expect_exit 1 "$PROGRAM" probe "$examples/kestrel.cpu"
diff "$examples/kestrel.report" out

# Either plan takes Kestrel from "No" to "Yes".
usual='--patch GETMODE,GETVEC,REALADDR,POPFLAGS,RESUME,PEEK'
hybrid='--hybrid --patch GETVEC,REALADDR,PEEK'
expect_exit 0 "$PROGRAM" plan "$examples/kestrel.cpu"
expect_text out "Usual monitor: $usual"
expect_text out "Hybrid monitor: $hybrid"
expect_exit 0 "$PROGRAM" probe "$examples/kestrel.cpu" $usual
expect_text out 'Yes, Kestrel can host a guest. Instructions: 6 patched, 10 tested completely.'
expect_exit 0 "$PROGRAM" probe "$examples/kestrel.cpu" $hybrid
expect_text out 'Yes, Kestrel can host a guest. Instructions: 3 patched, 13 tested completely.'
expect_exit 0 "$PROGRAM" run "$examples/kestrel.cpu" "$examples/critical_section.prog" $usual
expect_text out 'Instructions carried out by the monitor: 2 of 4.'
expect_exit 0 "$PROGRAM" run "$examples/kestrel.cpu" "$examples/critical_section.prog" $hybrid
expect_text out 'Instructions carried out by the monitor: 4 of 4.'

expect_exit 0 "$PROGRAM" probe "$examples/kestrel2.cpu"
expect_text out 'Yes, Kestrel2 can host a guest. Instructions: 16 tested completely.'

expect_exit 3 "$PROGRAM" probe "$examples/albatross.cpu"
expect_text out 'Instructions: 1 only sampled, 3 safe by reasoning, 4 tested completely.'

# A harmless row that names privileged state is never safe by reasoning. TOUCH has 2^32 cases, which
# is too many for the simulated machine in src/main.tests.
cat > crane.cpu <<'TABLE'
processor Crane
word 32
register a, b
control vector = 16
ADD     | never           | a = a + b
DEAD    | never           | a = a + b; if never { b = vector }
CHECKED | user and b == 0 | a = a + b
TOUCH   | never           | let t = phys[0]
GETMODE | never           | a = supervisor
SETVEC  | user            | vector = a
TABLE
expect_exit 1 "$PROGRAM" probe crane.cpu
diff - out <<'REPORT'
Crane: 32-bit words, 6 instructions

  ADD      safe by reasoning  names no privileged state
  DEAD     only sampled       passed 1,000,000 samples from 2^64 cases
  CHECKED  only sampled       passed 1,000,000 samples from 2^65 cases
  TOUCH    suspected          can reach the host's own state, but no program was found that shows it
  GETMODE  ACCUSED            leaks the mode
  SETVEC   tested completely  always traps when a guest runs it

== GETMODE leaks the mode

  In two states that differ only in the mode:
    supervisor mode  gives a = 1
    user mode        gives a = 0

           #  native  guest
  GETMODE  #                 ran without the monitor
  .show a  #  1       0      <-- the runs part ways

No, Crane can't host a guest. Instructions: 1 accused, 1 suspected, 2 only sampled, 1 safe by reasoning, 1 tested completely.
REPORT

expect_exit 1 "$PROGRAM" run "$examples/kestrel.cpu" "$examples/critical_section.prog"
expect_text out 'the runs part ways'

expect_exit 2 "$PROGRAM" run missing missing
expect_text err 'no such file or folder'
