// Executes one instruction in one state. This is the definition of what a table means.
import ./processor { Processor, Space, base, bound }
import ./word { largest }

// Memory is sparse, and a cell that was never written holds 0. Cells are numbered from the guest's
// first word, so a native machine and a guest keep the same data in the same cells.
pub type Memory = Map<u64, u64>

pub data State { registers: List<u64>, memory: Memory }

// How physical addresses reach cells. Address `origin` is cell 0, and those below it wrap around to
// the highest cells. There's no memory after address `last`.
pub data Bus { origin: u64, last: u64 }

pub data Call { instruction: Size, operands: List<u64> }

// What an instruction did, if it didn't trap.
pub data Effect {
  registers: List<u64>,
  stores: Memory,
  highest_cell_used: u64 = 0,
  has_used_phys: Bool = false,
}

fn Effect.note_access(edit self, space: Space, cell: u64) {
  @highest_cell_used = max(@highest_cell_used, cell)
  @has_used_phys = @has_used_phys or space is :physical
}

// Somewhere that holds a number.
pub type Place = register(Size) | cell(u64)

pub fn State.get(self, place: Place) -> u64 {
  match place {
    :register(register) => @registers[register]
    :cell(cell) => @memory.get(cell) else 0
  }
}

pub fn State.set(edit self, place: Place, value: u64) {
  match place {
    :register(register) => @registers[register] = value
    :cell(cell) => @memory[cell] = value
  }
}

pub fn State.apply(edit self, effect: Effect) {
  @registers = effect.registers
  for cell, value in effect.stores { @memory[cell] = value }
}

// What a cell holds once the effect has been applied to `memory`.
pub spec fn Effect.word_in(self, memory: Memory, cell: u64) -> u64 {
  @stores.get(cell) else memory.get(cell) else 0
}

// True if each of the instruction's operands and each register has a value that fits in it.
pub fn is_well_formed(processor: Processor, call: Call, registers: [u64]) -> Bool {
  instruction = processor.instructions.get(call.instruction) else return false
  call.operands.size == instruction.operands.size
    and registers.size == processor.registers.size
    and (every i in 0..call.operands.size {
      call.operands[i] <= largest(instruction.operands[i].bits)
    })
    and (every i in 0..registers.size { registers[i] <= processor.registers[i].mask() })
}

// Returns none if the instruction traps, by its rule or for a bad address. A trap changes nothing.
//
// It sees only a word of each cell, and no address that's wider than a word. So every Memory and
// Bus behaves as one that could really exist, and a claim about all of them assumes no more.
pub fn execute(
  processor: Processor,
  call: Call,
  registers: [u64],
  memory: Memory,
  bus: Bus,
) -> Effect? {
  require is_well_formed(processor, call, registers)

  mask = processor.mask()
  var effect = Effect { registers: copy registers, stores: Map() }, values = List<u64>()
  for op in processor.instructions[call.instruction].code {
    var value: u64 = 0
    match op {
      :number(number) => value = number
      :operand(position) => value = call.operands[position]
      :binary(operator, x, y) => value = operator.apply(values[x], values[y], mask)
      :read(register) => value = effect.registers[register]
      :write(register, source, when) => if values[when] != 0 {
        effect.registers[register] = values[source] & processor.registers[register].mask()
      }
      :load(space, address, when) => if values[when] != 0 {
        cell = try find_cell(space, values[address], registers, bus, mask)
        effect.note_access(space, cell)
        value = (effect.stores.get(cell) else memory.get(cell) else 0) & mask
      }
      :store(space, address, source, when) => if values[when] != 0 {
        cell = try find_cell(space, values[address], registers, bus, mask)
        effect.note_access(space, cell)
        effect.stores[cell] = values[source]
      }
      :trap(when) => if values[when] != 0 { return none }
    }

    values.push(value)
  }

  effect
}

// `registers` are those that the instruction began with, so it can't move its own mapping.
pub fn find_cell(space: Space, address: u64, registers: [u64], bus: Bus, mask: u64) -> u64? {
  physical = match space {
    :physical => address
    :mapped if address < registers[bound] => try registers[base].checked_add(address)
    :mapped => return none
  }

  if physical <= min(bus.last, mask) { (physical -% bus.origin) & mask } else { none }
}
