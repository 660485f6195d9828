# Notes

## Open questions about the spec
None.

The owner has settled these:
- **Privileged state includes control registers,** such as an interrupt switch. If a table declares
  them, the two states of a pair differ in those too.
- **An instruction that harms the host, when one call of it shows nothing, is suspected,** and the
  processor isn't cleared. `probe` doesn't look for programs of several instructions, so the answer
  is "Maybe" even if a longer program would show a difference.
- **Reasoning may clear an instruction, but it isn't a test.** It has its own verdict, "safe by
  reasoning".
- **A row that may enter supervisor mode from user mode is never cleared by reasoning,** though it
  names only the mode. It has to be shown that a call in user mode always traps or ends in user mode.
  Any other row is tested or sampled, even a harmless one for which that can't be shown.
- **Programs have `.set` and `.show`,** which stand for the operator's console, since a table needn't
  have instructions that load or print anything.

## Rules that must always hold
1. Every accusation comes with a program whose visible results really differ between its native run
   and its guest run, under the monitor that was asked for.
2. An instruction that always traps in user mode is never accused.
3. An instruction is only called "tested completely" or "safe by reasoning" if no state at all makes
   it misbehave under the monitor that was asked for, wherever the guest is loaded. Reasoning and
   patching are never reported as a test. One that was only sampled is reported as that, and keeps
   the processor from being cleared.
4. The monitor is fair: it's never to blame for a difference. It runs the guest in user mode, and
   maps exactly the memory that the native machine would. An instruction that traps to it, is patched
   or is interpreted has exactly its native effect, or its native trap.
5. A mistake in a table or a program is refused with its line, and is never guessed at.
6. Under any options that get a "Yes", no state makes an instruction misbehave or reach the host's
   own state, wherever the guest is loaded.
7. A plan works: with its options and the same effort, `probe` says "Yes".
8. Changing a file's line endings among LF, CRLF and CR never changes an answer.

## Other rules
- A row is plain if it names no privileged state. Unless it's patched, `probe` tests one completely
  if it can. Every other plain row is "safe by reasoning" and isn't sampled.
- With `--hybrid`, so is a row that names no privileged state but the mode, if it's shown to stay in
  user mode and can't be tested completely there. Its reason is "names no privileged state but the
  mode", and it isn't sampled in user mode. No other row is "safe by reasoning".
- An operand or a `let` doesn't name a control register that's declared below its row, even if
  they're spelled alike.
- The closing line counts accused, suspected, only sampled, patched, safe by reasoning and tested
  completely, in that order, and leaves out a count of 0.
- A name after `--patch` has to be spelled just as in the table, so a space after a comma is refused.
- A hybrid monitor goes by the mode that the guest believes it's in, even once the runs have parted.
- When `--hybrid` judges an instruction in user mode, the mode is fixed, so it counts toward neither
  `--complete-bits` nor the cases reported. Samples are drawn afresh, so they may find a fault that
  the usual monitor's missed, or miss one that those found.
- With `--hybrid`, a charge of changing a privileged register is still explained by a state in each
  mode, although its program only runs in user mode.
- The counts in `run`'s cost have no commas, like those in `probe`'s closing line.
- A verdict holds wherever the guest is loaded, but only for the values that the table gives the
  monitor's control registers. So a trap that a control register switches on counts as a trap.
- The native machine has as much memory as the guest. The monitor cuts a guest's bound off at the end
  of that memory, which is how reading `bound` gives it away.
- The monitor's own memory starts as zeros in a run, but a verdict doesn't count on that. So an
  instruction that only traps because of what it reads there is suspected.
- The monitor repairs any real register that a guest has changed before the next step.
- A run starts in supervisor mode, with base 0, all of memory mapped, and 0 everywhere else.
- A program's lines run once each, in order. A table's `pc` is an ordinary register, so a jump shows
  as a change to it.
- A trap undoes the whole instruction, and the program goes on with its next line.
- An effect's statements run in order, but a change to `base` or `bound` only moves `mem` from the
  next instruction.
- `and` and `or` evaluate both sides, so a bad address on either side traps.
- `x / 0` is the largest word, `x % 0` is `x`, and a shift by the word size or more gives 0.
- A value that's stored in a narrow register loses its high bits. A written number has to fit.
- A row may nest about 250 levels deep, and a deeper one is refused.
- An instruction "changes" a privileged register if it does so in user mode, with either the guest's
  values or the monitor's. It only "silently fails to change" one if it does with neither.
- After the pairs for either of those charges comes one for each other control register that alters
  the outcome, unless it has a pair already. These start from the guest's real state, but with the
  guest's own values in those registers. Each is then switched to the monitor's value, in the table's
  order, and stays switched. So if two have to be the guest's for a change, only the first is named.
- An instruction "bypasses the memory mapping" if its result depends on the mapping alone, and the
  call in the program shown reads or writes a `phys` word in either run, even one whose value it
  doesn't use. If that call uses none, it "leaks the memory mapping".
- An instruction that has several faults is accused of the first that's found.
- Samples favor small numbers, equal numbers and the instruction's own constants, and may repeat. The
  same table and options always give the same report.
- If samples show no difference, but a case was found that reaches the host's state or gets past the
  trap rule, as many again are drawn with that case's values. The report doesn't count those.
