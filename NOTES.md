# Notes

## Rules that must always hold
1. Every accusation comes with a program whose visible results really differ between its native run
   and its guest run, under the monitor that was asked for.
2. An instruction that always traps in user mode is never accused.
3. An instruction is only called "tested completely", "safe by reasoning" or "patched" if no state at
   all makes it misbehave or reach the host's own state under the monitor that was asked for, wherever
   the guest is loaded. A "Yes" takes one of those verdicts for every instruction. Reasoning and
   patching are never reported as a test, and samples are never reported as a complete one.
4. The monitor is fair: it's never to blame for a difference. It runs the guest in user mode, and
   maps exactly the memory that the native machine would. An instruction that traps to it, is patched
   or is interpreted has exactly its native effect, or its native trap.
5. A mistake in a table or a program is refused with its line, and is never guessed at.
6. A plan works: with its options and the same effort, `probe` says "Yes".
7. Changing a file's line endings among LF, CRLF and CR never changes an answer.

## Other rules

### Instructions
- An effect's statements run in order, but a change to `base` or `bound` only moves `mem` from the
  next instruction.
- `and` and `or` evaluate both sides, so a bad address on either side traps.
- `x / 0` is the largest word, `x % 0` is `x`, and a shift by the word size or more gives 0.
- A value that's stored in a narrow register loses its high bits. A written number has to fit.
- An operand or a `let` doesn't name a control register that's declared below its row, even if
  they're spelled alike.

### Runs
- A run starts in supervisor mode, with base 0, all of memory mapped, and 0 everywhere else.
- A program's lines run once each, in order. A table's `pc` is an ordinary register, so a jump shows
  as a change to it.
- A trap undoes the whole instruction, and the program goes on with its next line.
- The native machine has as much memory as the guest. The monitor cuts a guest's bound off at the end
  of that memory, which is how reading `bound` gives it away.
- The monitor repairs any real register that a guest has changed before the next step.
- A hybrid monitor goes by the mode that the guest believes it's in, even once the runs have parted.
- With `--patch` or `--hybrid`, `run` ends by counting the instructions that were interpreted,
  patched or trapped to the monitor.
- A name after `--patch` has to be spelled just as in the table, so a space after a comma is refused.

### Verdicts
- The monitor's own memory starts as zeros in a run, but a verdict doesn't count on that. So an
  instruction that only traps because of what it reads there is suspected.
- `probe` tests an unpatched row completely if it can, even a plain one. Otherwise reasoning comes
  before samples, and the report says that the row "names no privileged state", or "names no
  privileged state but the mode".
- With `--hybrid`, an unpatched instruction that the usual monitor clears keeps that verdict and its
  reason. Any other is judged again in user mode, so the reason for passing a test ends with "in user
  mode", and an accusation's program begins with `.set supervisor 0`. The mode is fixed there, and
  counts toward neither `--complete-bits` nor the cases reported.
- A row that sets the mode is only safe by reasoning if it's shown that a call in user mode always
  traps or ends in user mode. That's shown if the values that decide it have at most
  `--complete-bits`, and at any width for forms such as `if a == 0 { supervisor = 0 }`,
  `if supervisor { supervisor = a }` and `supervisor = supervisor & a`. Plain statements that have no
  bearing on the mode don't count, however much memory they use.
- Samples favor small numbers, equal numbers and the instruction's own constants, and may repeat. The
  same table and options always give the same report.
- If samples show no difference, but a case was found that reaches the host's state or gets past the
  trap rule, as many again are drawn with that case's values. The report doesn't count those.

### Reports
- An instruction "changes" a privileged register if it does so in user mode, with either the guest's
  values or the monitor's. It only "silently fails to change" one if it does with neither. Under
  either monitor, the first of those charges is explained by a state in each mode.
- After the pairs of states for either of those charges comes one for each other control register
  that alters the outcome, unless it has a pair already. These start from the guest's real state, but
  with the guest's own values in those registers. Each is then switched to the monitor's value, in
  the table's order, and stays switched. So if two have to be the guest's for a change, only the
  first is named.
- An instruction "bypasses the memory mapping" if its result depends on the mapping alone, and the
  call in the program shown reads or writes a `phys` word in either run, even one whose value it
  doesn't use. If that call uses none, it "leaks the memory mapping".
- The closing line counts accused, suspected, only sampled, patched, safe by reasoning and tested
  completely, in that order, and leaves out a count of 0. Neither those counts nor `run`'s have
  commas.
