# Can It Host a Guest

`canhost` reads a table of an invented processor's instructions, and finds those that reveal or
change privileged state without trapping. For each one, it builds a tiny program, runs it natively
and as the guest of a trap-and-emulate monitor, and shows where the two runs part ways. It then works
out what it would take to host the guest anyway.

    stet build -o tmp/canhost
    tmp/canhost probe examples/kestrel.cpu      # six instructions are accused
    tmp/canhost probe examples/kestrel2.cpu     # the same machine, mended
    tmp/canhost probe examples/albatross.cpu    # a back door that samples miss
    tmp/canhost plan examples/kestrel.cpu       # what it takes to host a guest anyway
    tmp/canhost run examples/kestrel.cpu examples/critical_section.prog

Here is part of [the first report](examples/kestrel.report):

    == POPFLAGS silently fails to change `interrupts`

      In two states that differ only in the mode:
        supervisor mode  changes interrupts to 0
        user mode        leaves interrupts at 1

                         #  native  guest
      .set interrupts 1  #
      POPFLAGS           #                 ran without the monitor
      .show interrupts   #  0       1      <-- the runs part ways

Its last four lines are a program. Paste them into a file, and `canhost run` replays them.

## From "No" to "Yes"
A processor can't be rebuilt, but its monitor can do more. `probe` and `run` take two options, alone
or together:

| Option | Meaning |
|-|-|
| `--patch A,B` | The named instructions call the monitor, in either mode. Several lists add up. |
| `--hybrid` | The monitor interprets every instruction that starts while the guest believes it's in supervisor mode. |

Either way, the instruction has exactly its native effect, or its native trap. `plan` lists what
`probe` doesn't clear, and then the options that each monitor needs:

    $ tmp/canhost plan examples/kestrel.cpu
    Kestrel: 8-bit words, 16 instructions

                usual monitor  hybrid monitor
      GETMODE   ACCUSED        tested completely
      GETVEC    ACCUSED        ACCUSED
      REALADDR  ACCUSED        ACCUSED
      POPFLAGS  ACCUSED        tested completely
      RESUME    ACCUSED        tested completely
      PEEK      ACCUSED        ACCUSED

    Usual monitor: --patch GETMODE,GETVEC,REALADDR,POPFLAGS,RESUME,PEEK
    Hybrid monitor: --hybrid --patch GETVEC,REALADDR,PEEK

A plan also patches what's suspected or only sampled. So with either one, and the same
`--complete-bits`, `--samples` and `--seed` that `plan` was given, `probe` says "Yes":

    $ tmp/canhost probe examples/kestrel.cpu --hybrid --patch GETVEC,REALADDR,PEEK
    ...
    Yes, Kestrel can host a guest. Instructions: 3 patched, 13 tested completely.

The hybrid monitor needs fewer patches, but does more of the work. With either option, `run` ends by
counting the instructions that were interpreted, patched or trapped to the monitor. For
examples/critical_section.prog, that's 2 of 4 under the usual plan, and under the hybrid one:

    Instructions carried out by the monitor: 4 of 4.

## Verdicts
A *case* is one choice of all the values that an instruction reads. In each case, `probe` executes
the instruction in a pair of states: the native one, and the guest's real one, which is in user mode,
relocated, and has the monitor's control registers.

| Verdict | Meaning |
|-|-|
| tested completely | It passed every case, or its trap rule catches a guest in every case. |
| safe by reasoning | What its row names shows that it can't misbehave, as below. It had too many cases to test completely. |
| patched | The monitor imitates it, so it wasn't tested. |
| only sampled | It passed the cases that were drawn, and might fail another. |
| suspected | It can reach the host's own state, but no program was found that shows a difference. |
| ACCUSED | The program below it gives different results as a guest. |

Every case is tried if the values have at most `--complete-bits` in all (32). Otherwise `--samples`
cases (a million) are drawn, by `--seed` (0), and some of them may repeat.

A row is *plain* if neither its trap rule nor its effect names `supervisor`, `user`, `base`, `bound`,
`phys` or a control register, even in a branch that can't be taken. It may use `mem`, operands and
ordinary registers, and trap on them. The monitor makes all of those look just as they do natively.
Unless it's patched, a plain row is tested completely if it can be, and is otherwise safe by
reasoning, with no samples. Without `--hybrid`, no other row gets that verdict, so a harmless one that
names privileged state, such as `a = a + base - base`, can still be only sampled. `plan` doesn't test
plain rows, since they're cleared either way.

An instruction is *cleared* if it's tested completely or safe by reasoning. With `--hybrid`, an
unpatched one that's cleared anyway keeps its line. Any other is judged again, only on the states
where the guest believes it's in user mode, and the reason for passing a test ends with "in user
mode". Give `run` the same options to replay an accusation.

In those states the guest is right about its mode. So with `--hybrid`, a row that's plain but for
`supervisor` and `user`, such as `RESUME n | never | supervisor = 0; pc = n`, is tested completely in
user mode if it can be. Otherwise it's safe by reasoning, as it "names no privileged state but the
mode", and isn't sampled in user mode. That has two limits:
- A row that also names `base`, `bound`, `phys` or a control register is tested or sampled, even if
  that's inside `if supervisor { … }`. So Kestrel's POPFLAGS would be only sampled at 64 bits.
- A row that sets the mode has to be shown to trap or stay in user mode, since `supervisor = 1` would
  hand a guest the real processor. That's shown if the values that decide it have at most
  `--complete-bits`, and at any width for forms such as `if a == 0 { supervisor = 0 }`,
  `if supervisor { supervisor = a }` and `supervisor = supervisor & a`. Where it isn't, the row is
  tested or sampled, so a harmless one such as `supervisor = a - a` can still be only sampled.
  Plain statements that have no bearing on the mode don't count, however much memory they use. But
  other accesses can count if the row only stays in user mode because an address is bad, or because
  two addresses that are worked out differently lead to the same word.

On four cores, 32 bits take about a second for a simple instruction, and 10 to 20 for one that divides
or uses many words of memory. Each bit fewer halves that. Memory grows with the square of the words
that a row uses: clearing 1,024 of them through `phys` takes 1.4 GB to accuse.

The exit code is 0 if the processor can host a guest, 1 if it can't, 3 if that isn't settled, and 2
for bad input. It can host one if every instruction is cleared or patched. `run` exits with 0 if the
runs agree, and 1 if they differ. `plan` exits with 0 unless its input is bad.

## Tables
    processor Wren
    word 8                          # from 1 to 64 bits
    register a, pc, carry:1         # a word wide, unless a width is given
    control interrupts:1 = 1        # privileged, and holds 1 while a guest runs (0 by default)

    # instruction | traps when | effect
    LOAD n        | never      | a = mem[n]
    ADD n:4       | never      | let sum = a + n; carry = sum < a; a = sum
    SETMAP x, y   | user       | base = x; bound = y
    QUIET         | never      | if supervisor { interrupts = 0 } else { a = 0 }

- Every processor has the privileged registers `supervisor` (1, or 0 in user mode), `base` and `bound`.
- `mem[x]` is the word at `base + x`, and traps unless `x < bound`. `phys[x]` ignores the mapping.
  Both trap past the end of memory.
- An operand is a number. `user` means `not supervisor`, `always` is 1 and `never` is 0.
- The operators, from loosest to tightest, are `or`, `and`, `not`, `== != < <= > >=`, `|`, `^`, `&`,
  `<< >>`, `+ -`, `* / %`, and the prefixes `-` and `~`. In a trap rule, put a `|` in parentheses.
- Arithmetic is unsigned, and wraps at the word size. Numbers may begin with `0x`, `0o` or `0b`.
- LF, CRLF and a lone CR each end one line, in a table or a program.

## Programs
Each line is an instruction with its operands, such as `SETMAP 16, 8`, or one of these. A program's
visible results are what it shows, and which of its instructions trap.

| Line | Meaning |
|-|-|
| `.set a 5`, `.set phys[3] 5` | Sets a register or a word of memory, as an operator would at the console. |
| `.show a`, `.show phys[3]` | Shows one. A guest's console is the monitor's imitation. |
| `.origin 16` | On the first line, gives the monitor 16 words and the guest the rest. By default the monitor has a quarter. |

## What's proved and what's tested
The proofs are about a table once it has been read, and about calls that finish without a panic.
They take three things as given: what an instruction does (src/machine.stet), what the monitor does
(src/monitor.stet), and how a program's two runs are carried out (src/trial.stet). They hold under
either monitor, with any patches.

Proved:
- "Tested completely" misses nothing. In every state, with any operands, wherever the guest is loaded
  and whatever the monitor's memory holds, the instruction leaves a guest just as it leaves the
  native machine, and doesn't reach the host's own state. That's at every word size, with the
  monitor's control registers as the table gives them. The proof covers one instruction at a time.
  Whole programs on a cleared processor are only tested.
- "Safe by reasoning" misses nothing either: all of that is just as true of an instruction that gets it,
  and of one that's patched.
- A row that's found to be plain is never "only sampled". Any other row can be "safe by reasoning"
  only with `--hybrid`, and only if it's found to name no privileged state but the mode.
- Each of the labels "tested completely", "safe by reasoning", "patched", "only sampled" and
  "ACCUSED" is chosen for just its verdict, and just the patched instructions get "patched". The
  conclusion is yes, and `probe` chooses exit code 0, only if every instruction is cleared or patched,
  so that none misbehaves in any state.
- A plan works: with its monitor, and the same `--complete-bits`, `--samples` and `--seed`, `probe`
  chooses exit code 0. The plan patches just the instructions that `probe` and `probe --hybrid` don't
  clear, and has the verdicts that they give those. Some of them may be harmless. It doesn't test a
  row that's found to be plain.
- An instruction that traps in every user state is never accused. A program made only of such
  instructions shows the same results both ways.
- An accusation's program uses no instruction but the accused one, and never sets or shows the
  monitor's memory.
- An instruction that traps to the monitor, is patched or is interpreted has exactly its native effect
  or trap. Any other runs as it does under the usual monitor.
- A guest really runs in user mode, with the monitor's control registers. Its mapping allows just
  the addresses that it would natively, and they lead to its own memory.
- `+ - * / % << >>` give the exact answer, wrapped at the word size.

Checked on every call:
- An accusation's program has been run both ways, under the monitor that was asked for, with
  different visible results. It's proved that this check can't be skipped. If it failed, `probe` would
  panic.
- A complete test finds no fault in a plain row, which the proofs about plans rely on. Such a row is
  proved to be harmless, and `probe` would panic if its search said otherwise.
- No register, operand or number in a table is wider than a word, which the first two proofs rely on.

Only tested:
- That a harmless instruction is cleared, and that a faulty one is accused and not just suspected.
  Verdicts on random 2-bit instructions are compared with a separate model that tries every state,
  and random programs are run on processors that were cleared. At other word sizes, the fast search
  is compared with the plain machine on random cases. Where cases are sampled, a faulty instruction
  can still be "suspected" or "only sampled".
- That the rows found to be plain are just those whose text names no privileged state, and that one
  is tested completely whenever it can be. Both are tried on random rows, and so is the same for rows
  that name only the mode.
- That `--hybrid` does clear a row that names only the mode. Random ones that don't set it have to be
  cleared, and so do some examples that set it harmlessly. Not every harmless one is. Both kinds are
  tried with unrelated loads and stores around them.
- That `--hybrid` keeps the line of an instruction that's cleared anyway, and that its accusations
  begin with `.set supervisor 0`. Its verdicts on random rows are compared with the model's in user
  mode.
- Printing a plan, and reading `--patch` and `--hybrid`. The options that are printed for random
  tables are given back to `probe`.
- Reading a table, and what its rows do. Random rows with every operator are compared with the
  model at word sizes from 2 to 62, and rows with slips have to be refused with their line.
- Reading, running and printing programs. Those printed for random accusations are read back and run.
- That line endings make no difference. Tables and programs are read with random ones.
- The charge beside "ACCUSED", and the states that explain it. On random rows and states, they're
  compared with what the guest really did, and a control register that alters a change has to be
  named. The model replays random accusations, to check that the mapping is only said to be bypassed
  if the call shown uses a `phys` word.
- The memory that judging takes, on random rows with about 100 accesses.
- How samples are drawn, the counts of cases, `run`'s remarks and cost, and the rest of the printed report.
