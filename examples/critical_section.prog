# An operating system turns interrupts on, and then tries to turn them off again.
.set interrupts 1
SET 32
SETVEC
.show vector
SET 0
POPFLAGS
.show interrupts
