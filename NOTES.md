# Notes

## Open questions about the spec
- **Is there more privileged state than the mode and the mapping?** The spec pairs states that differ
  "only in mode or memory mapping", but asks about "privileged state". A table may declare control
  registers, such as an interrupt switch. If it does, the two states of a pair differ in those too.
- **What about an instruction that harms the host, when no program can see that?** It can't be
  accused, since an accusation needs a program. It's listed as suspected, and the processor isn't
  cleared.
- **What is a program made of?** A table needn't have instructions that load or print anything, so
  programs also have `.set` and `.show`, which stand for the operator's console.

## Rules that must always hold
1. Every accusation comes with a program whose visible results really differ between its native run
   and its guest run.
2. An instruction that always traps in user mode is never accused.
3. An instruction is only called "tested completely" if no state at all makes it misbehave. One that
   was only sampled is reported as that, and keeps the processor from being cleared.
4. The monitor is fair: it's never to blame for a difference. It runs the guest in user mode, maps
   exactly the memory that the native machine would, and imitates every trapped instruction exactly.
5. A mistake in a table or a program is refused with its line, and is never guessed at.
