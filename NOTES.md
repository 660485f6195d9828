# Notes

## Open questions about the spec
- **Is there more privileged state than the mode and the mapping?** The spec pairs states that differ
  "only in mode or memory mapping", but asks about "privileged state". A table may declare control
  registers, such as an interrupt switch. If it does, the two states of a pair differ in those too.
- **What about an instruction that harms the host, when one call of it shows nothing?** It can't be
  accused, since an accusation needs a program. It's listed as suspected, and the processor isn't
  cleared. A longer program may show it, as when one instruction writes to the monitor's memory and
  another's trap rule reads that. `probe` doesn't look for those, since it would have to choose which
  instruction to blame.
- **May reasoning count as testing completely?** The spec says that instructions are executed, so
  they are. Then `a = a + b` is only sampled on words of more than 16 bits, and a realistic 32-bit
  processor is never cleared. The alternative is to clear at once any instruction that's plainly the
  same calculation in both states. That would also save most of the waiting.
- **What is a program made of?** A table needn't have instructions that load or print anything, so
  programs also have `.set` and `.show`, which stand for the operator's console.

## Rules that must always hold
1. Every accusation comes with a program whose visible results really differ between its native run
   and its guest run.
2. An instruction that always traps in user mode is never accused.
3. An instruction is only called "tested completely" if no state at all makes it misbehave. One that
   was only sampled is reported as that, and keeps the processor from being cleared.
4. The monitor is fair: it's never to blame for a difference. It runs the guest in user mode, maps
   exactly the memory that the native machine would, and imitates every trapped instruction exactly.
5. A mistake in a table or a program is refused with its line, and is never guessed at.

## Other rules
- A verdict holds wherever the guest is loaded, but only for the values that the table gives the
  monitor's control registers. So a trap that a control register switches on counts as a trap.
- The native machine has as much memory as the guest. The monitor cuts a guest's bound off at the end
  of that memory, which is how reading `bound` gives it away.
- The monitor's own memory starts as zeros in a run, but a verdict doesn't count on that. So an
  instruction that only traps because of what it reads there is suspected.
- The monitor repairs any real register that a guest has changed before the next step.
- A run starts in supervisor mode, with base 0, all of memory mapped, and 0 everywhere else.
- A program's lines run once each, in order. A table's `pc` is an ordinary register, so a jump shows
  as a change to it.
- A trap undoes the whole instruction, and the program goes on with its next line.
- An effect's statements run in order, but a change to `base` or `bound` only moves `mem` from the
  next instruction.
- `and` and `or` evaluate both sides, so a bad address on either side traps.
- `x / 0` is the largest word, `x % 0` is `x`, and a shift by the word size or more gives 0.
- A value that's stored in a narrow register loses its high bits. A written number has to fit.
- A row may nest about 250 levels deep, and a deeper one is refused.
- An instruction "changes" a privileged register if it does so in user mode, with either the guest's
  values or the monitor's. It only "silently fails to change" one if it does with neither.
- An instruction that has several faults is accused of the first that's found.
- Samples favor small numbers, equal numbers and the instruction's own constants, and may repeat. The
  same table and options always give the same report.
- If samples show no difference, but a case was found that reaches the host's state or gets past the
  trap rule, as many again are drawn with that case's values. The report doesn't count those.
