# Kestrel, mended. Its last six instructions now trap whenever a guest could be misled.
processor Kestrel2
word 8
register a, b, pc, carry:1
control interrupts:1 = 1, vector = 16

# instruction | traps when | effect
SET n         | never      | a = n
SWAP          | never      | let t = a; a = b; b = t
ADD           | never      | a = a + b; carry = a < b
DIV           | b == 0     | a = a / b
LOAD n        | never      | a = mem[n]
STORE n       | never      | mem[n] = a
JZ n          | never      | if a == 0 { pc = n }
CALLOS        | always     |
SETMAP        | user       | base = a; bound = b
SETVEC        | user       | vector = a
GETMODE       | user       | a = supervisor
GETVEC        | user       | a = vector
REALADDR n    | user       | a = base + n
POPFLAGS      | user       | carry = a; if supervisor { interrupts = a >> 1 }
RESUME n      | user       | supervisor = 0; pc = n
PEEK n        | user       | a = phys[n]
