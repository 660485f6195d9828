// Proves that a plain instruction is harmless in every world, which is why it needs no test.
//
// Its native trace and a guest's begin with the same ordinary registers, and `mem` leads both to
// the same cells. It reads and writes nothing else, so each operation keeps them in step.
import ./fidelity
import ./processor { Instruction, Modes, Op, Processor }
import ./trace { Trace }
import ./world { World, has_operands, is_covered }

// True if the traces differ only in privileged registers, and neither has changed one of those.
spec fn are_in_step(processor: Processor, world: World, native: Trace, guest: Trace) -> Bool {
  native.values == guest.values
    and native.stores == guest.stores
    and native.traps == guest.traps
    and not guest.strays
    and native.registers.size == processor.registers.size
    and guest.registers.size == processor.registers.size
    and every i, register in processor.registers {
      if register.is_privileged() {
        native.register(i) == world.register(i)
          and guest.register(i) == trace.first_value(processor, world, :any_host, i)
      } else {
        native.register(i) == guest.register(i)
      }
    }
}

proof fn traces_stay_in_step(
  processor: Processor,
  instruction: Instruction,
  world: World,
  count: Int,
) {
  require processor.can_run(instruction), processor.is_plain(instruction)
  require 0 <= count <= instruction.code.size
  claim are_in_step(
    processor,
    world,
    trace.after(processor, instruction.code, world, :native, count),
    trace.after(processor, instruction.code, world, :any_host, count),
  )
  decreases count

  if count > 0 {
    traces_stay_in_step(processor, instruction, world, count - 1)
  }
}

pub proof fn plain_is_harmless(processor: Processor, instruction: Instruction, modes: Modes) {
  require processor.can_run(instruction), processor.is_plain(instruction)
  claim fidelity.is_always_harmless(processor, instruction, modes)

  prove every world: World { trace.is_harmless(processor, instruction.code, world) } by {
    traces_stay_in_step(processor, instruction, world, instruction.code.size)
  }
}
