#!/bin/sh
# Runs large inputs through the built program, $PROGRAM.
set -eu
. "$(dirname "$0")/expect.sh"

# 1,500 instructions on 64-bit words. A third are plain, a third are sampled and a third leak.
awk 'BEGIN {
  print "processor Wide\nword 64\nregister a, b"
  for (i = 0; i < 500; i++) {
    print "ADD" i " n | never | a = a + mem[n] + " i
    print "SUB" i " n | never and user | a = a - mem[n] - " i
    print "LEAK" i " | never | if b == " i " { a = base }"
  }
}' > wide.cpu
expect_exit 1 "$PROGRAM" probe wide.cpu --samples 100000
grep -q 'Instructions: 500 accused, 500 only sampled, 500 safe by reasoning.$' out

# Both plans for it work, and each has one list of patches. The hybrid one leaves out the rows that
# name only the mode.
expect_exit 0 "$PROGRAM" plan wide.cpu --samples 1000
mv out plan
[ "$(grep -o -e --patch plan | wc -l)" -eq 2 ]
expect_exit 0 "$PROGRAM" probe wide.cpu --samples 1000 $(sed -n 's/^Usual monitor: //p' plan)
grep -q 'Instructions: 1000 patched, 500 safe by reasoning.$' out
expect_exit 0 "$PROGRAM" probe wide.cpu --samples 1000 $(sed -n 's/^Hybrid monitor: //p' plan)
grep -q 'Instructions: 500 patched, 1000 safe by reasoning.$' out

# 2^32 cases each. Only the largest value of `a` misbehaves.
cat > needle.cpu <<'TABLE'
processor Needle
word 31
register a
X | never                     | if a + 9 == 8 { a = supervisor }
Y | supervisor and a + 9 == 8 |
TABLE
expect_exit 1 "$PROGRAM" probe needle.cpu
[ "$(grep -c '.set a 2147483647' out)" = 2 ]

# One instruction that moves a block of 32 words, and is sampled because it names `user`.
awk 'BEGIN {
  printf "processor Block\nword 16\nregister a, b\nMOVE | never and user | "
  for (i = 0; i < 32; i++) printf "mem[a + %d] = mem[b + %d]; ", i, i
}' > block.cpu
expect_exit 3 "$PROGRAM" probe block.cpu --samples 100000

# A plain one that moves 128 words. It would never finish if this many samples were drawn.
awk 'BEGIN {
  printf "processor Block\nword 16\nregister a, b\nMOVE | never | "
  for (i = 0; i < 128; i++) printf "mem[a + %d] = mem[b + %d]; ", i, i
}' > block.cpu
expect_exit 0 timeout 60 "$PROGRAM" probe block.cpu --samples 1000000000000
grep -q 'Instructions: 1 safe by reasoning.$' out

# Nor is it sampled in user mode if it also leaves supervisor mode, for some values.
printf 'if a < b { supervisor = 0 }' >> block.cpu
expect_exit 0 timeout 60 "$PROGRAM" probe block.cpu --hybrid --samples 1000000000000
grep -q 'MOVE  safe by reasoning  names no privileged state but the mode$' out

# Nor does moving 512 words keep a return from an interrupt from being cleared.
awk 'BEGIN {
  print "processor Block\nword 64\nregister a, b, flags:8"
  printf "RETURN | user and flags >= 128 | supervisor = flags >> 7; "
  for (i = 0; i < 512; i++) printf "mem[a + %d] = mem[b + %d]; ", i, i
}' > return.cpu
expect_exit 0 "$PROGRAM" probe return.cpu --hybrid
grep -q 'RETURN  safe by reasoning  names no privileged state but the mode$' out

# A page of 1,024 words that's cleared through `phys`. It takes about 1 GB.
awk 'BEGIN {
  printf "processor Swift\nword 32\nregister a\nCLEAR | never | "
  for (i = 0; i < 1024; i++) printf "phys[a + %d] = 0; ", i
}' > clear.cpu
expect_exit 0 "$PROGRAM" plan clear.cpu
diff - out <<'PLAN'
Swift: 32-bit words, 1 instruction

         usual monitor  hybrid monitor
  CLEAR  ACCUSED        ACCUSED

Usual monitor: --patch CLEAR
Hybrid monitor: --hybrid --patch CLEAR
PLAN

# A plan never lists a plain row, so it needn't try the 2^32 cases of each of these four.
awk 'BEGIN {
  print "processor Kite\nword 32\nregister a, b\nGETMODE | never | a = supervisor"
  for (row = 0; row < 4; row++) {
    printf "CLZ%d | never | b = 32", row
    for (i = 0; i < 32; i++) printf "; if a >> %d { b = %d }", i, 31 - i
    print ""
  }
}' > bits.cpu
expect_exit 0 timeout 10 "$PROGRAM" plan bits.cpu
diff - out <<'PLAN'
Kite: 32-bit words, 5 instructions

           usual monitor  hybrid monitor
  GETMODE  ACCUSED        tested completely

Usual monitor: --patch GETMODE
Hybrid monitor: --hybrid
PLAN

# A program of 200,000 steps.
awk 'BEGIN { for (i = 0; i < 100000; i++) print ".set phys[" i "] " i "\nADD7 " i; print ".show a" }' > long.prog
expect_exit 0 "$PROGRAM" run wide.cpu long.prog
grep -q '5000650000  *5000650000' out
for option in --hybrid --patch=ADD7; do
  expect_exit 0 "$PROGRAM" run wide.cpu long.prog "$option"
  grep -q '5000650000  *5000650000' out
  grep -q 'monitor: 100000 of 100000.$' out
done
