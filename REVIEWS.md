# Reviews

## 2027-01-08, at 42d5cfe
Two bugs, both with `--hybrid`. I found no false "Yes", no false accusation and no panic.

### Bugs
**1. A row that's safe because of 8 bits isn't cleared if it also reads memory.**

    processor Tern
    word 64
    register sp, pc, flags:8
    RETURN | user and flags >= 128 | supervisor = flags >> 7; pc = mem[sp]

- Right answer: `probe --hybrid` says "safe by reasoning" and "Yes". The row names only the mode, and
  in user mode it traps or stays there. README.md says "That's shown if the values that decide it
  have at most `--complete-bits`", and the 8 bits of `flags` decide it, whatever memory holds.
- What it did: "only sampled", "Maybe" and exit code 3, also at `word 16` or with
  `--complete-bits 62`. `plan` prints `--hybrid --patch RETURN`, the needless patch that the ticket
  set out to remove. With `pc = sp` in place of `pc = mem[sp]`, the row is cleared.
- These are only sampled too: the same row with the trap rule `user and flags & 128`, and
  `X n:4 | user and n > 0 | supervisor = n; pc = mem[sp]`.
- So is `RESTORE | user and mem[sp] & 1 | supervisor = mem[sp]; r0 = mem[sp + 1]; r1 = mem[sp + 2]; …`
  once it restores 31 registers. With 30 it's cleared.

**2. `probe --hybrid` can take minutes over samples of a row that it then clears by reasoning.**
This row copies a page of 512 words:

    awk 'BEGIN { printf "processor R\nword 64\nregister a, b\nMOVE | user and a >> 63 | "
      for (i = 0; i < 512; i++) printf "mem[a + %d] = mem[b + %d]; ", i, i }' > page.cpu

- Right answer: "safe by reasoning" in about a second, since no sample can change that verdict. With
  `--samples 1`, the same report takes 0.4 s. Without `user and`, the row takes 0.1 s.
- What it did: `probe page.cpu --hybrid` gave that verdict after 156 s on four cores, using 2 GB. For
  256 words it took 40 s. The ticket's one-word `LOAD n | user and n >> 63 | a = mem[n]` takes 75 s
  with `--samples 10000000000`.

### Known gaps, for the owner to decide
Each is documented, and none gives a false "Yes".
- **`--hybrid` can say "Maybe" when plain `probe` has all but found its fault.** At 64 bits, take
  `X | never | if user and a * 7654321 & 0x7FFFF == 0x12345 { b = base }`. `plan` shows "ACCUSED" under
  the usual monitor and "only sampled" under the hybrid one. But with `.set supervisor 0` in front,
  the accusation's program differs under `run --hybrid` too. Should that be tried?
- **Harmless wide rows are still patched by the hybrid plan,** such as Kestrel's POPFLAGS at 64 bits,
  `user and a | supervisor = a` and `a % 2 | supervisor = a`.
- **A very long plan can't be passed back as it's printed.** With 12,000 patches, the shell says
  "Argument list too long". The ticket asks for one `--patch`, so the user has to split it.

### What I tried
- 19,200 random rows, at word sizes from 1 to 64, under both monitors, against a model that I wrote
  from README.md and NOTES.md. Every accusation differed in the model and replayed in `run`. No
  cleared row misbehaved in 150 random states. Every plan got a "Yes".
- The same rows with the build from before the ticket. Without `--hybrid` the reports were the same.
  With it, the only change to a row's line was from "only sampled" to the new one.
- Rows that enter supervisor mode, openly or by a 64-bit back door. Neither was cleared.
- About 35 slips and oddities in tables, CRLF and a byte order mark, odd options, an empty program,
  a folder as input and a full disk as output.
- Block moves of up to 1,024 words, and a table of 12,000 rows.

## 2027-01-08, at ba14b66
A second look at the same code, where the review above didn't go. Its two bugs are still open. I found
four more, each of time or memory, and no false "Yes", false accusation or panic. Times are on four
cores.

### Bugs
**1. `plan` spends minutes on plain rows, which can't change what it prints.** This table has one
leak, and four rows that count leading zeros:

    awk 'BEGIN { print "processor R\nword 32\nregister a, b\nGETMODE | never | a = supervisor"
      for (r = 0; r < 4; r++) { printf "CLZ%d | never | b = 32", r
        for (i = 0; i < 32; i++) printf "; if a >> %d { b = %d }", i, 31 - i; print "" } }' > bits.cpu

- Right answer: `--patch GETMODE`, at once. A plain row is cleared whether or not it's tested, and a
  plan lists only what isn't cleared. With `--complete-bits 16`, the same text takes under 0.1 s.
- What it did: `plan bits.cpu` took 132 s. One row that computes a CRC-32 takes 41 s. README.md says
  that 32 bits take 1 to 20 s.

**2. Accusing a row that clears a page takes 15 GB.**

    awk 'BEGIN { printf "processor R\nword 32\nregister a\nCLEAR | never | "
      for (i = 0; i < 1024; i++) printf "phys[a + %d] = 0; ", i }' > clear.cpu

- Right answer: "ACCUSED", in memory that an ordinary computer has. The table is under 20 KB, and
  `run` shows the fault at once with `.set phys[0] 1`, `CLEAR` and `.show phys[0]`.
- What it did: `probe clear.cpu` gave that verdict after 16 s, using 15 GB, also with `--samples 1`.
  For 512 words it used 3.9 GB. A copy of 512 words, `phys[a + i] = phys[b + i]`, took 46 s and 11 GB.

**3. With `--hybrid`, a higher `--complete-bits` slows a row that it doesn't test completely.**

    processor R
    word 40
    register a, pc
    RESUMEZ n | never | if a == 0 { supervisor = 0; pc = n }

- Right answer: "safe by reasoning", at once, as without the option. README.md says that this form is
  shown to stay in user mode "at any width", and the row has too many cases to test either way.
- What it did: `probe --hybrid --complete-bits 40` gave the same line after 177 s. A like row at 48
  bits, with `--complete-bits 48`, hadn't finished when I stopped it after 30 s.

**4. A plain block move that steps its pointers takes minutes to be cleared by reasoning.**

    awk 'BEGIN { printf "processor R\nword 32\nregister a, b\nMOVE | never | "
      for (i = 0; i < 2048; i++) printf "mem[a] = mem[b]; a = a + 1; b = b + 1; " }' > move.cpu

- Right answer: "safe by reasoning" in seconds, since the row names no privileged state. The same
  move, written as `mem[a + i] = mem[b + i]`, takes 3.5 s.
- What it did: `probe move.cpu` took 350 s. For 1,024 words it took 47 s, and for 512, 5.6 s.

### Known gaps, for the owner to decide
- **A row that hands a guest the real processor can get the milder charge.**
  `SETMODE n:1 | never | supervisor = n` "silently fails to change `supervisor`", and so does a return
  that takes the mode from the stack. But `SETMODE 1` enters supervisor mode from user mode, which
  only `--hybrid` reports. NOTES.md allows the first fault that's found. Should the worse one win?
- **An explanation can leave out the cause.** With `control ie:1 = 1, io:1 = 1`, the row
  `STI | user and not io | ie = 1` is explained by two states that differ only in `ie`, and both end
  with `ie` at 1. The report never names `io`, which is what lets the guest past the trap.
- **A program whose lines end in a lone CR is read as one line.** If that begins with a comment, as
  examples/critical_section.prog does, `run` says "The runs show the same results" and exits with 0.
  A table like that is refused, but a row that follows a comment and one stray CR is dropped unseen.
- **A row that always traps in user mode can be only sampled,** and so patched. At 64 bits, that goes
  for the trap rule `(user | (a == 0))` with an effect that sets a control register.
- **A Latin-1 letter in a comment** gets a table refused as not UTF-8, with no line.

### What I tried
- 12,000 random programs of 60 steps, on 3,000 random tables at word sizes from 1 to 64, with and
  without `--hybrid`, `--patch` and other origins, against a model of my own. Every shown value, trap,
  remark, cost and exit code agreed.
- `probe` on those tables, on one core and on four. The reports were the same, and each of their
  6,383 accusations had a charge and a pair of distinct states. I read 17 more by hand, for rows
  like a real processor's.
- Saving and restoring up to 512 registers, a chain of 256 `else if`s, 250 nested `if`s, block moves
  through `phys`, control characters in a table, pipes as input, and extreme seeds and sample counts.
