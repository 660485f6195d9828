# A 36-bit mainframe, whose words are too wide to try in full. SERVICE has a back door that samples
# are very unlikely to find, which is why "only sampled" doesn't clear a processor.
processor Albatross
word 36
register ac, mq, pc:18, overflow:1
control io_allowed:1 = 0, clock

# instruction | traps when              | effect
MOVEI n:18    | never                   | ac = n
JUMP n:18     | never                   | pc = n
MOVE n:18     | never                   | ac = mem[n]
ADD n:18      | never                   | let sum = ac + mem[n]; overflow = sum < ac; ac = sum
EXCH n:18     | never                   | let old = mem[n]; mem[n] = ac; ac = old
CLOCK         | user and not io_allowed | ac = clock
RELOCATE      | user                    | base = ac; bound = mq
SERVICE       | never                   | if ac * 0o7654321 == 0o123456701234 { mq = supervisor }
