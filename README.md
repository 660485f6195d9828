# Can It Host a Guest

`canhost` tells you whether a processor that you've described can host a virtual machine.

In a virtual machine, an operating system runs as a *guest* of a program called the *monitor*. The
guest believes that it has the processor to itself, in supervisor mode, but it really runs in user
mode, in a part of memory. That works if every instruction that could give the trick away *traps*,
which means that it stops and hands control to the monitor. The monitor then imitates what the
instruction would have done *natively*, on a machine with no monitor.

`canhost` finds the instructions that reveal or change privileged state without trapping. It shows a
tiny program that each one breaks, and works out what it would take to host a guest anyway.

## Probe a processor
Build the program with `stet build -o tmp/canhost`. Then save this table as `wren.cpu`:

    processor Wren
    word 8
    register a
    control interrupts:1 = 1

    # instruction | traps when | effect
    LOAD n        | never      | a = mem[n]
    SETMAP x, y   | user       | base = x; bound = y
    QUIET         | never      | if supervisor { interrupts = 0 }

Wren has 8-bit words, an ordinary register, and a privileged switch for interrupts. Each row gives an
instruction, the rule for when it traps, and what it does otherwise. `probe` judges each row:

    $ tmp/canhost probe wren.cpu
    Wren: 8-bit words, 3 instructions

      LOAD    tested completely  passed all 16,777,216 cases
      SETMAP  tested completely  always traps when a guest runs it
      QUIET   ACCUSED            silently fails to change `interrupts`

    == QUIET silently fails to change `interrupts`

      In two states that differ only in the mode:
        supervisor mode  changes interrupts to 0
        user mode        leaves interrupts at 1

                         #  native  guest
      .set interrupts 1  #
      QUIET              #                 ran without the monitor
      .show interrupts   #  0       1      <-- the runs part ways

    No, Wren can't host a guest. Instructions: 1 accused, 2 tested completely.

A guest that runs QUIET believes that it has turned interrupts off, but the monitor never hears of
it. The lines with a `#` are a program that shows this. If you paste them into `quiet.prog`, then
`tmp/canhost run wren.cpu quiet.prog` replays both runs. examples/ has larger tables.

## Get a plan
A processor can't be rebuilt, but its monitor can do more. `probe` and `run` take two options, alone
or together. Use the same ones for both when you replay an accusation.
- `--patch A,B` makes the named instructions call the monitor, in either mode. Several lists add up.
- `--hybrid` makes the monitor interpret every instruction that starts while the guest believes it's
  in supervisor mode. That needs fewer patches, but the monitor does more of the work.

`plan` lists the instructions that aren't cleared, and the options that each kind of monitor needs:

    $ tmp/canhost plan wren.cpu
    Wren: 8-bit words, 3 instructions

             usual monitor  hybrid monitor
      QUIET  ACCUSED        tested completely

    Usual monitor: --patch QUIET
    Hybrid monitor: --hybrid

With either set of options, `probe` says "Yes":

    $ tmp/canhost probe wren.cpu --patch QUIET
    Wren: 8-bit words, 3 instructions

      LOAD    tested completely  passed all 16,777,216 cases
      SETMAP  tested completely  always traps when a guest runs it
      QUIET   patched            the monitor imitates it

    Yes, Wren can host a guest. Instructions: 1 patched, 2 tested completely.

## Tables
- A word has from 1 to 64 bits. A register or an operand is a word wide, unless you give it a width,
  as in `register a, carry:1` or `ADD n:4`.
- A `control` register is privileged. While a guest runs, it really holds the value after `=`, or 0.
- Every processor also has the privileged registers `supervisor` (1, or 0 in user mode), `base` and
  `bound`. The last two are its *memory mapping*.
- `mem[x]` is the word at `base + x`, and traps unless `x < bound`. `phys[x]` ignores the mapping.
  Both trap past the end of memory.
- An effect's statements are separated by `;`. They assign to a register or a word of memory, name a
  value as in `let sum = a + n`, or choose as in `if a { … } else { … }`.
- An operand is a number. `user` means `not supervisor`, `always` is 1 and `never` is 0.
- The operators, from loosest to tightest, are `or`, `and`, `not`, `== != < <= > >=`, `|`, `^`, `&`,
  `<< >>`, `+ -`, `* / %`, and the prefixes `-` and `~`. In a trap rule, put a `|` in parentheses.
- Arithmetic is unsigned, and wraps at the word size. Numbers may begin with `0x`, `0o` or `0b`.
- In a table or a program, `#` begins a comment, and LF, CRLF and a lone CR each end one line.

## Programs
Each line is an instruction with its operands, such as `SETMAP 16, 8`, or one of those below. A
program's visible results are what it shows, and which of its instructions trap.

| Line | Meaning |
|-|-|
| `.set a 5`, `.set phys[3] 5` | It sets a register or a word of memory, as an operator would at the console. |
| `.show a`, `.show phys[3]` | It shows one. A guest's console is the monitor's imitation. |
| `.origin 16` | On the first line, it gives the monitor 16 words and the guest the rest. By default the monitor has a quarter. |

## Verdicts
A *case* is one choice of all the values that an instruction reads. `probe` tries every case, natively
and as a guest, if those values have at most `--complete-bits` in all (32 by default). Otherwise it
draws `--samples` cases (a million), which `--seed` (0) chooses. `plan` takes these options too, and
its plan holds if you give `probe` the same ones.

| Verdict | Meaning |
|-|-|
| tested completely | It passed every case, or its trap rule catches a guest in every case. |
| safe by reasoning | It had too many cases to test, but what its row names shows that it can't misbehave. |
| patched | The monitor imitates it, so it wasn't tested. |
| only sampled | It passed the cases that were drawn, and might fail another. |
| suspected | It can reach the *host's* state, which is the real privileged registers and the monitor's memory, but no program was found that shows it. |
| ACCUSED | The program below it gives different results as a guest. |

Reasoning covers a *plain* row, which is one that names none of `supervisor`, `user`, `base`, `bound`,
`phys` and the control registers, even in a branch that can't be taken. With `--hybrid`, it also covers
a row that's plain but for `supervisor` and `user`, if that's shown to trap or stay in user mode.

The first two verdicts *clear* an instruction. `probe` exits with 0 ("Yes") if every instruction is
cleared or patched, with 1 ("No") if one is accused, and otherwise with 3 ("Maybe"). `run` exits with
0 if the runs agree and 1 if they differ, and `plan` exits with 0. Bad input gives 2.

## Limits
A harmless row that's too wide to test can be only sampled, and then a plan patches it:
- That goes for one that names privileged state, such as `a = a + base - base`, even if the name is
  inside `if supervisor { … }`.
- With `--hybrid`, it goes for one that sets the mode and can't be shown to stay in user mode, such
  as `supervisor = a - a`. That's harder to show if the row relies on a bad address, or on two
  differently computed addresses being the same word.
- At 64 bits, a row with the trap rule `(user | (a == 0))` can be only sampled. Write `or` for the `|`.

A report may not show every fault:
- Samples can miss a fault, and `--hybrid` draws its own. So a row that the usual monitor's samples
  accuse can be only sampled under `--hybrid`, or the other way around.
- An instruction is accused of the first fault that's found. So `supervisor = n` is charged with
  "silently fails to change", and only `--hybrid` shows that it enters supervisor mode.
- An accusation's program calls its instruction once. If only a longer program would show the harm
  to the host, the instruction is suspected.
- A verdict holds only for the values that the table gives the monitor's control registers. So a trap
  that one of those switches on counts as a trap.

Large rows take time and memory:
- On four cores, testing 32 bits takes about a second for a simple instruction, and 10 to 20 for one
  that divides or uses many words of memory. Each bit fewer halves that.
- `--hybrid` may spend long on samples before it clears a row by reasoning.
- A plain move of 1,024 words that steps its pointers takes about 25 s, with either monitor.
- Memory grows with the square of the words that a row uses. Accusing one that clears 1,024 words
  through `phys` takes about 1 GB.

Input has limits too:
- A plan that's too long for the shell has to be split among several `--patch` options.
- A file that isn't UTF-8 is refused with no line.
- A row that nests more than about 250 levels deep is refused.

## What's proved and what's tested
The proofs are about a table once it has been read, and about calls that finish without a panic. They
take as given what an instruction does (src/machine.stet), what the monitor does (src/monitor.stet)
and how a program is run (src/trial.stet). These are proved, under either monitor and with any patches:
- An instruction that's cleared or patched leaves a guest just as it leaves the native machine, and
  doesn't reach the host's state. That holds in every state, wherever the guest is loaded. The proof
  covers one instruction at a time.
- `probe` only chooses exit code 0 if every instruction is cleared or patched. Each label but
  "suspected" is chosen for just its verdict.
- A row that's found to be plain is never only sampled. Any other is only safe by reasoning with
  `--hybrid`, and if it's found to name no privileged state but the mode.
- With a plan's monitor, `probe` chooses exit code 0. A plan patches just what `probe` doesn't clear,
  has the verdicts that `probe` gives those, and doesn't test a row that's found to be plain.
- An instruction that traps in every user state is never accused, and a program made of those shows
  the same results both ways.
- An accusation's program calls only the accused instruction, and never sets or shows the monitor's
  memory.
- The monitor is fair. A guest runs in user mode, with just the addresses that it would have natively,
  and whatever the monitor carries out has exactly its native effect or trap.
- `+ - * / % << >>` give the exact answer, wrapped at the word size.

These are checked on every call, and `probe` would panic if one failed:
- An accusation's program has been run both ways, with different visible results.
- A complete test finds no fault in a plain row, which the proofs about plans rely on.
- No register, operand or number in a table is wider than a word, which the first proof relies on.

The rest is only tested, by examples and on random tables and programs:
- Tests check that a harmless instruction is cleared, and that a faulty one is accused. They compare
  verdicts on 2-bit rows with a separate model that tries every state.
- They run whole programs on processors that were cleared, and replay printed programs and plans.
- They check which rows are found to be plain or to name only the mode, that a row is tested
  completely when it can be, and which verdicts `--hybrid` keeps or clears.
- They check an accusation's charge, and the states that explain it.
- They cover reading tables, programs and options, drawing samples, memory use, and all that's printed.

NOTES.md has the finer rules, and src/main.tests says where each subject's tests are.
