// Proves that a plain instruction is harmless in every world, which is why it needs no test.
//
// Its native trace and a guest's begin with the same ordinary registers, and `mem` leads both to
// the same cells. It reads and writes nothing else, so each operation keeps them in step.
//
// In user mode they begin with the same mode too, so an instruction may also name that. It's then
// harmless unless it ends in supervisor mode, which is to escape.
import ./fidelity
import ./processor { Instruction, Modes, Op, Processor, supervisor }
import ./trace { Trace }
import ./world { World, has_operands, is_covered }

// True if the traces differ only in privileged registers, and neither has changed one of those.
// With `:user_only`, the mode counts as an ordinary register.
spec fn are_in_step(
  processor: Processor,
  world: World,
  modes: Modes,
  native: Trace,
  guest: Trace,
) -> Bool {
  native.values == guest.values
    and native.stores == guest.stores
    and native.traps == guest.traps
    and not guest.strays
    and native.registers.size == processor.registers.size
    and guest.registers.size == processor.registers.size
    and every i, register in processor.registers {
      if register.is_privileged() and not (i == supervisor and modes is :user_only) {
        native.register(i) == world.register(i)
          and guest.register(i) == trace.first_value(processor, world, :any_host, i)
      } else {
        native.register(i) == guest.register(i)
      }
    }
}

proof fn traces_stay_in_step(
  processor: Processor,
  instruction: Instruction,
  world: World,
  modes: Modes,
  count: Int,
) {
  require processor.can_run(instruction), modes.include(world.register(supervisor))
  require match modes {
    :both => processor.is_plain(instruction)
    :user_only => processor.is_plain_but_for_mode(instruction)
  }

  require 0 <= count <= instruction.code.size
  claim are_in_step(
    processor,
    world,
    modes,
    trace.after(processor, instruction.code, world, :native, count),
    trace.after(processor, instruction.code, world, :any_host, count),
  )
  decreases count

  if count > 0 {
    traces_stay_in_step(processor, instruction, world, modes, count - 1)
  }
}

pub proof fn plain_is_harmless(processor: Processor, instruction: Instruction, modes: Modes) {
  require processor.can_run(instruction), processor.is_plain(instruction)
  claim fidelity.is_always_harmless(processor, instruction, modes)

  prove every world: World { trace.is_harmless(processor, instruction.code, world) } by {
    traces_stay_in_step(processor, instruction, world, :both, instruction.code.size)
  }
}

pub proof fn mode_is_no_secret(processor: Processor, instruction: Instruction) {
  require processor.can_run(instruction), processor.is_plain_but_for_mode(instruction)
  require fidelity.always_spares_host(processor, instruction, :user_only)
  claim fidelity.is_always_harmless(processor, instruction, :user_only)

  prove every world: World {
    if world.register(supervisor) == 0 and not trace.escapes(processor, instruction.code, world) {
      trace.is_harmless(processor, instruction.code, world)
    }
  } by {
    traces_stay_in_step(processor, instruction, world, :user_only, instruction.code.size)
  }
}
