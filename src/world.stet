// What a circuit's inputs stand for. Proofs use this to show that they can reach every state.
import ./circuit { Signals, Wire }
import ./machine { Memory }
import ./processor { Instruction, Modes, Processor, base, supervisor }
import ./word { largest }

pub type Source =
  | unnamed
  | user_mode
  | origin
  | register(Size)
  | operand(Size)
  | cell(Wire)  // The word in the cell whose number is on this wire.

// All that an instruction could read. A circuit's cell 0 is the memory's `first_cell`.
pub spec data World {
  mask: u64,
  origin: u64,
  registers: List<u64>,
  operands: List<u64>,
  memory: Memory,
  first_cell: u64,
}

pub spec fn World.register(self, position: Int) -> u64 { @registers.get(position) else 0 }

pub spec fn World.operand(self, position: Int) -> u64 { @operands.get(position) else 0 }

pub spec fn World.word_in(self, cell: u64) -> u64 {
  claim result <= @mask

  (@memory.get(cell +% @first_cell) else 0) & @mask
}

// A world, and a circuit's signals in it.
pub spec data Run { world: World, signals: Signals }

pub spec fn Run.on(self, wire: Int) -> u64 { @signals.on(wire) }

pub spec fn Run.is_set(self, wire: Int) -> Bool { @signals.on(wire) != 0 }

pub spec fn Run.value_of(self, source: Source) -> u64 {
  match source {
    :unnamed => 0
    :user_mode => u64(@world.register(supervisor) == 0)
    :origin => @world.origin
    :register(position) => @world.register(position)
    :operand(position) => @world.operand(position)
    :cell(wire) => @world.word_in(@on(wire))
  }
}

// True if the instruction can start in this world, in one of `modes`, and the inputs of its circuit
// can stand for that.
pub spec fn World.can_start(
  self,
  processor: Processor,
  instruction: Instruction,
  modes: Modes,
) -> Bool {
  @mask == processor.mask()
    and is_covered(self, processor, instruction.sees_mapping(), modes)
    and has_operands(self, instruction)
}

// True if a circuit's inputs can stand for this world's registers and origin.
pub spec fn is_covered(
  world: World,
  processor: Processor,
  sees_mapping: Bool,
  modes: Modes,
) -> Bool {
  1 <= world.origin <= world.mask
    and world.registers.size == processor.registers.size
    and (every i, register in processor.registers { world.register(i) <= register.mask() })
    and world.register(supervisor) <= 1
    and modes.include(world.register(supervisor))
    and (sees_mapping or (world.origin == 1 and world.register(base) == 0))
}

pub spec fn has_operands(world: World, instruction: Instruction) -> Bool {
  world.operands.size == instruction.operands.size
    and every i, operand in instruction.operands { world.operand(i) <= largest(operand.bits) }
}
