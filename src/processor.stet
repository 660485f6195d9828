// What a table says about a processor.
import ./word { Bits, Operator, largest }

pub data Processor {
  name: Text,
  word: Bits,
  registers: List<Register>,  // The three built-in ones come first.
  instructions: List<Instruction> = [],
}

pub data Register { name: Text, bits: Bits, role: Role }

// A control register holds the monitor's own value while a guest is running.
pub type Role = ordinary | mode | mapping | control(monitors_value: u64)

// A row of the table. Its trap rule and then its effect are compiled to one list of operations.
pub data Instruction { name: Text, operands: List<Operand>, code: List<Op> }

pub data Operand { name: Text, bits: Bits }

// The result of an earlier operation, by its position in the code.
pub type Value = Size

// Code has no jumps. An operation inside an `if` only acts if its `when` isn't 0.
pub type Op =
  | number(u64)
  | operand(Size)
  | binary(Operator, Value, Value)
  | read(register: Size)
  | write(register: Size, value: Value, when: Value)
  | load(Space, address: Value, when: Value)
  | store(Space, address: Value, value: Value, when: Value)
  | trap(when: Value)

// `mem[…]` goes through base and bound, and `phys[…]` doesn't.
pub type Space = mapped | physical

// The positions of the built-in registers.
pub const supervisor = 0
pub const base = 1
pub const bound = 2

// The modes that a guest may believe it's in, as it starts an instruction.
pub type Modes = both | user_only

// `mode` is the value of `supervisor`.
pub spec fn Modes.include(self, mode: u64) -> Bool { self is :both or mode == 0 }

pub fn built_in_registers(word: Bits) -> List<Register> {
  [
    Register { name: "supervisor", bits: 1, role: :mode },
    Register { name: "base", bits: word, role: :mapping },
    Register { name: "bound", bits: word, role: :mapping },
  ]
}

pub fn Register.mask(self) -> u64 { largest(@bits) }

pub fn Register.is_privileged(self) -> Bool { @role is not :ordinary }

// The largest word, which is also the last physical address.
pub fn Processor.mask(self) -> u64 { largest(@word) }

pub fn Processor.find_register(self, name: Str) -> Size? {
  @registers.find_where(register => register.name == name)
}

pub fn Processor.find_instruction(self, name: Str) -> Size? {
  @instructions.find_where(instruction => instruction.name == name)
}

// False if the instruction only meets the mapping through `mem`.
pub fn Instruction.sees_mapping(self) -> Bool { @code.any(op => op.sees_mapping()) }

pub fn Op.sees_mapping(self) -> Bool {
  match self {
    :read(register) | :write(register, _, _) => register == base or register == bound
    :load(space, _, _) | :store(space, _, _, _) => space is :physical
    :number(_) | :operand(_) | :binary(_, _, _) | :trap(_) => false
  }
}

// True if the instruction's row names no privileged state, even in a branch that can't be taken.
pub fn Processor.is_plain(self, instruction: Instruction) -> Bool {
  not instruction.code.any(op => @names_privileged_state(op))
}

// True if the row names no privileged state but `supervisor` or `user`, which it needn't name.
pub fn Processor.is_plain_but_for_mode(self, instruction: Instruction) -> Bool {
  instruction.code.all(op => op.names_mode() or not @names_privileged_state(op))
}

pub fn Op.names_mode(self) -> Bool {
  self is :read(register) | :write(register, _, _) and register == supervisor
}

pub fn Processor.names_privileged_state(self, op: Op) -> Bool {
  match op {
    :read(register) | :write(register, _, _) => @registers[register].is_privileged()
    :load(space, _, _) | :store(space, _, _, _) => space is :physical
    :number(_) | :operand(_) | :binary(_, _, _) | :trap(_) => false
  }
}

// True if the built-in registers are there, and nothing that the instruction can read is wider
// than a word.
pub fn Processor.can_run(self, instruction: Instruction) -> Bool {
  @registers.size > bound
    and @registers[supervisor].bits == 1
    and @registers[bound].bits == @word
    and @registers[..=bound].all(register => register.is_privileged())
    and @registers.all(register => register.mask() <= @mask())
    and instruction.operands.all(operand => largest(operand.bits) <= @mask())
    and instruction.code.all(op => not (op is :number(number) and number > @mask()))
}
