// What a table says about a processor.
import ./word { Bits, largest }

pub data Processor {
  name: Text,
  word: Bits,
  registers: List<Register>,  // The three built-in ones come first.
}

pub data Register { name: Text, bits: Bits, role: Role }

// A control register holds the monitor's own value while a guest is running.
pub type Role = ordinary | mode | mapping | control(monitors_value: u64)

// The positions of the built-in registers.
pub const supervisor = 0
pub const base = 1
pub const bound = 2

pub fn built_in_registers(word: Bits) -> List<Register> {
  [
    Register { name: "supervisor", bits: 1, role: :mode },
    Register { name: "base", bits: word, role: :mapping },
    Register { name: "bound", bits: word, role: :mapping },
  ]
}

pub fn Register.is_privileged(self) -> Bool { @role is not :ordinary }

// The largest word, which is also the last physical address.
pub fn Processor.mask(self) -> u64 { largest(@word) }

pub fn Processor.find_register(self, name: Str) -> Int? {
  @registers.find_where(register => register.name == name)
}
