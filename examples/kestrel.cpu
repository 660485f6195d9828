# An 8-bit minicomputer, designed before anyone thought of running it as a guest.
processor Kestrel
word 8
register a, b, pc, carry:1
control interrupts:1 = 1, vector = 16

# instruction | traps when | effect
SET n         | never      | a = n
SWAP          | never      | let t = a; a = b; b = t
ADD           | never      | a = a + b; carry = a < b
DIV           | b == 0     | a = a / b
LOAD n        | never      | a = mem[n]
STORE n       | never      | mem[n] = a
JZ n          | never      | if a == 0 { pc = n }
CALLOS        | always     |
SETMAP        | user       | base = a; bound = b
SETVEC        | user       | vector = a
GETMODE       | never      | a = supervisor
GETVEC        | never      | a = vector
REALADDR n    | never      | a = base + n
POPFLAGS      | never      | carry = a; if supervisor { interrupts = a >> 1 }
RESUME n      | never      | supervisor = 0; pc = n
PEEK n        | never      | a = phys[n]
