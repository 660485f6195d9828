# Reviews

## 2027-01-08, at 42d5cfe
Two bugs, both with `--hybrid`. I found no false "Yes", no false accusation and no panic.

### Bugs
**1. A row that's safe because of 8 bits isn't cleared if it also reads memory.**

    processor Tern
    word 64
    register sp, pc, flags:8
    RETURN | user and flags >= 128 | supervisor = flags >> 7; pc = mem[sp]

- Right answer: `probe --hybrid` says "safe by reasoning" and "Yes". The row names only the mode, and
  in user mode it traps or stays there. README.md says "That's shown if the values that decide it
  have at most `--complete-bits`", and the 8 bits of `flags` decide it, whatever memory holds.
- What it did: "only sampled", "Maybe" and exit code 3, also at `word 16` or with
  `--complete-bits 62`. `plan` prints `--hybrid --patch RETURN`, the needless patch that the ticket
  set out to remove. With `pc = sp` in place of `pc = mem[sp]`, the row is cleared.
- These are only sampled too: the same row with the trap rule `user and flags & 128`, and
  `X n:4 | user and n > 0 | supervisor = n; pc = mem[sp]`.
- So is `RESTORE | user and mem[sp] & 1 | supervisor = mem[sp]; r0 = mem[sp + 1]; r1 = mem[sp + 2]; …`
  once it restores 31 registers. With 30 it's cleared.

**2. `probe --hybrid` can take minutes over samples of a row that it then clears by reasoning.**
This row copies a page of 512 words:

    awk 'BEGIN { printf "processor R\nword 64\nregister a, b\nMOVE | user and a >> 63 | "
      for (i = 0; i < 512; i++) printf "mem[a + %d] = mem[b + %d]; ", i, i }' > page.cpu

- Right answer: "safe by reasoning" in about a second, since no sample can change that verdict. With
  `--samples 1`, the same report takes 0.4 s. Without `user and`, the row takes 0.1 s.
- What it did: `probe page.cpu --hybrid` gave that verdict after 156 s on four cores, using 2 GB. For
  256 words it took 40 s. The ticket's one-word `LOAD n | user and n >> 63 | a = mem[n]` takes 75 s
  with `--samples 10000000000`.

### Known gaps, for the owner to decide
Each is documented, and none gives a false "Yes".
- **`--hybrid` can say "Maybe" when plain `probe` has all but found its fault.** At 64 bits, take
  `X | never | if user and a * 7654321 & 0x7FFFF == 0x12345 { b = base }`. `plan` shows "ACCUSED" under
  the usual monitor and "only sampled" under the hybrid one. But with `.set supervisor 0` in front,
  the accusation's program differs under `run --hybrid` too. Should that be tried?
- **Harmless wide rows are still patched by the hybrid plan,** such as Kestrel's POPFLAGS at 64 bits,
  `user and a | supervisor = a` and `a % 2 | supervisor = a`.
- **A very long plan can't be passed back as it's printed.** With 12,000 patches, the shell says
  "Argument list too long". The ticket asks for one `--patch`, so the user has to split it.

### What I tried
- 19,200 random rows, at word sizes from 1 to 64, under both monitors, against a model that I wrote
  from README.md and NOTES.md. Every accusation differed in the model and replayed in `run`. No
  cleared row misbehaved in 150 random states. Every plan got a "Yes".
- The same rows with the build from before the ticket. Without `--hybrid` the reports were the same.
  With it, the only change to a row's line was from "only sampled" to the new one.
- Rows that enter supervisor mode, openly or by a 64-bit back door. Neither was cleared.
- About 35 slips and oddities in tables, CRLF and a byte order mark, odd options, an empty program,
  a folder as input and a full disk as output.
- Block moves of up to 1,024 words, and a table of 12,000 rows.
