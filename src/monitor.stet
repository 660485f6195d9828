// A trap-and-emulate monitor, and the native machine that it imitates.
//
// The monitor keeps the host's memory below `origin`, and the guest has the rest. The native
// machine has just as much memory as the guest. A guest's State is what the monitor shows it: the
// real ordinary registers and memory, and the monitor's imitation of each privileged register.
import ./machine { Bus, Call, Effect, Memory, Place, State, execute }
import ./processor { Modes, Processor, base, bound, supervisor }

// `mask` is the host's last address.
pub data Layout { origin: u64, mask: u64 } where 1 <= origin <= mask

// The monitor takes a quarter of memory, unless a program says otherwise.
pub fn Layout.usual(processor: Processor) -> Layout {
  Layout { origin: processor.mask() / 4 + 1, mask: processor.mask() }
}

// The guest's last cell.
pub fn Layout.last(self) -> u64 { @mask - @origin }

// False for a word of the monitor's memory, which a guest's console can't set or show.
pub fn Layout.has(self, place: Place) -> Bool { not (place is :cell(cell) and cell > @last()) }

pub fn Layout.native_bus(self) -> Bus { Bus { origin: 0, last: @last() } }

pub fn Layout.host_bus(self) -> Bus { Bus { origin: @origin, last: @mask } }

pub data Mapping { base: u64, bound: u64 }

// Returns the mapping that the monitor loads when the guest believes that it has `wanted`.
pub fn Layout.relocate(self, wanted: Mapping) -> Mapping {
  // The guest can use just the addresses that the native machine can.
  claim every address: u64 {
    (address < result.bound) == (address < wanted.bound and wanted.base + address <= @last())
  }

  // They lead to its own data, and never to the monitor's or past the end of memory.
  claim if result.bound > 0 { result.base == @origin + wanted.base }
  claim if result.bound > 0 {
    @origin <= result.base and result.base + result.bound - 1 <= @mask
  }

  Mapping {
    base: if wanted.base <= @last() { wanted.base + @origin } else { wanted.base - @last() - 1 },
    bound: if wanted.base <= @last() { min(wanted.bound, @last() - wanted.base + 1) } else { 0 },
  }
}

// A machine starts in supervisor mode, with all of its memory mapped and 0 everywhere else.
pub fn boot(processor: Processor, layout: Layout) -> State {
  var registers = List.filled(processor.registers.size, u64(0))
  registers[supervisor] = 1
  registers[bound] = layout.last() + 1
  State { registers, memory: Map() }
}

spec fn held_for_guest(processor: Processor, register: Int, believed: u64) -> u64 {
  if processor.registers.get(register)?.role is some(:control(monitors_value)) {
    monitors_value
  } else {
    believed
  }
}

// Returns what the processor really holds while a guest believes that it holds `believed`.
pub fn real_registers(processor: Processor, layout: Layout, believed: [u64]) -> List<u64> {
  claim result.size > bound and result[supervisor] == 0
  claim Mapping { base: result[base], bound: result[bound] }
    == layout.relocate(Mapping { base: believed[base], bound: believed[bound] })
  claim result.size == believed.size and every position in bound + 1..result.size {
    result[position] == held_for_guest(processor, position, believed[position])
  }

  var real = copy believed
  for position, register in processor.registers {
    if register.role is :control(monitors_value) { real[position] = monitors_value }
  }

  mapping = layout.relocate(Mapping { base: believed[base], bound: believed[bound] })
  real[base] = mapping.base
  real[bound] = mapping.bound
  real[supervisor] = 0
  real
}

// Returns none if the instruction traps.
pub fn native_step(processor: Processor, layout: Layout, state: State, call: Call) -> Effect? {
  execute(processor, call, state.registers, state.memory, layout.native_bus())
}

// True if the instruction traps in every user state, whatever its operands.
pub spec fn traps_in_user_mode(processor: Processor, position: Int) -> Bool {
  every call: Call, registers: List<u64>, memory: Memory, bus: Bus {
    if call.instruction == position
        and machine.is_well_formed(processor, call, registers)
        and registers.size > supervisor
        and registers[supervisor] == 0 {
      execute(processor, call, registers, memory, bus) is none
    }
  }
}

// How a guest's instruction was carried out. One that's imitated trapped to the monitor. One that
// escaped ran directly, and changed a real privileged register or used the monitor's memory.
pub table Route | is_by_monitor: Bool {
  interpreted   | true
  patched       | true
  imitated      | true
  direct        | false
  escaped       | false
}

// `effect` is none if the guest sees a trap.
pub data GuestStep { effect: Effect?, route: Route }

// True if executing a guest's call on the real processor comes to an end, and doesn't panic.
pub spec fn is_executed(processor: Processor, layout: Layout, state: State, call: Call) -> Bool {
  real_registers(processor, layout, state.registers) returns _
    and machine.is_well_formed(processor, call, real_registers(processor, layout, state.registers))
    and execute(
      processor,
      call,
      real_registers(processor, layout, state.registers),
      state.memory,
      layout.host_bus(),
    ) returns _
}

// Lets the real processor try the call, so that the monitor only hears of it if it traps.
pub fn guest_step(processor: Processor, layout: Layout, state: State, call: Call) -> GuestStep {
  claim (result.route is :imitated)
    == (execute(
      processor,
      call,
      real_registers(processor, layout, state.registers),
      state.memory,
      layout.host_bus(),
    ) is none)
  claim if result.route is :imitated {
    identical(result.effect, native_step(processor, layout, state, call))
  }

  claim if traps_in_user_mode(processor, call.instruction) { result.route is :imitated }

  // One that doesn't trap has its real effect, but leaves the imitation registers alone.
  spec held = real_registers(processor, layout, state.registers)
  claim is_executed(processor, layout, state, call)
  claim if execute(processor, call, held, state.memory, layout.host_bus()) is some(raw) {
    result.effect is some(seen)
      and identical(seen.stores, raw.stores)
      and seen.registers.size == raw.registers.size
      and (every i, register in processor.registers {
        seen.registers[i]
          == if register.is_privileged() { state.registers[i] } else { raw.registers[i] }
      })
      and (result.route is :escaped)
        == (raw.highest_cell_used > layout.last() or any i, register in processor.registers {
          register.is_privileged() and raw.registers[i] != held[i]
        })
  }

  real = real_registers(processor, layout, state.registers)
  var effect = execute(processor, call, real, state.memory, layout.host_bus())
    else return GuestStep { effect: native_step(processor, layout, state, call), route: :imitated }

  // The monitor never heard of this instruction, so its imitation registers stay as they were.
  var has_escaped = effect.highest_cell_used > layout.last()
  spec direct = effect
  for position, register in processor.registers {
    invariant every i in 0..effect.registers.size {
      effect.registers[i]
        == if i < position and processor.registers[i].is_privileged() {
          state.registers[i]
        } else {
          direct.registers[i]
        }
    }

    invariant has_escaped
      == (direct.highest_cell_used > layout.last() or any i in 0..position {
        processor.registers[i].is_privileged() and direct.registers[i] != real[i]
      })

    if not register.is_privileged() { continue }
    if effect.registers[position] != real[position] { has_escaped = true }
    effect.registers[position] = state.registers[position]
  }

  GuestStep { effect, route: if has_escaped { :escaped } else { :direct } }
}

// Which instructions the monitor carries out without waiting for a trap. The usual one has none.
pub data Policy {
  is_hybrid: Bool = false,     // It interprets whatever the guest runs in supervisor mode.
  patched: Set<Size> = Set(),  // Their positions in the table.
}

pub fn Policy.is_usual(self) -> Bool { not @is_hybrid and @patched.is_empty() }

pub fn Policy.step(
  self,
  processor: Processor,
  layout: Layout,
  state: State,
  call: Call,
) -> GuestStep {
  // Whatever the monitor carries out has exactly its native effect, or its native trap.
  claim if result.route.is_by_monitor {
    identical(result.effect, native_step(processor, layout, state, call))
  }

  claim if @is_hybrid and state.registers[supervisor] != 0 {
    result.route is :interpreted
  } else if @patched.has(call.instruction) {
    result.route is :patched
  } else {
    identical(result, guest_step(processor, layout, state, call))
  }

  route: Route = if @is_hybrid and state.registers[supervisor] != 0 {
    :interpreted
  } else if @patched.has(call.instruction) {
    :patched
  } else {
    return guest_step(processor, layout, state, call)
  }

  GuestStep { effect: native_step(processor, layout, state, call), route }
}

// True if the processor could be in this state, with a guest that's loaded here making this call.
pub spec fn is_possible(processor: Processor, layout: Layout, state: State, call: Call) -> Bool {
  layout.mask == processor.mask()
    and machine.is_well_formed(processor, call, state.registers)
    and every cell: u64 { (state.memory.get(cell) else 0) <= processor.mask() }
}

// True if both trap, or both leave the same value in every register and every cell.
pub spec fn end_alike(memory: Memory, natively: Effect?, hosted: Effect?) -> Bool {
  match (natively, hosted) {
    (none, none) => true
    (some(one), some(other)) => one.registers == other.registers
      and every cell: u64 { one.word_in(memory, cell) == other.word_in(memory, cell) }
    else => false
  }
}

// True if no state at all makes the instruction misbehave under this monitor, wherever the guest is
// loaded: the guest ends up as the native machine does, and never reaches the host's own state.
pub spec fn never_misbehaves(processor: Processor, policy: Policy, position: Int) -> Bool {
  every layout: Layout, state: State, call: Call {
    if call.instruction == position
        and is_possible(processor, layout, state, call)
        and native_step(processor, layout, state, call) returns natively
        and policy.step(processor, layout, state, call) returns hosted {
      hosted.route is not :escaped and end_alike(state.memory, natively, hosted.effect)
    }
  }
}

// True if the instruction is just as harmless whenever it's left to the real processor, by a guest
// that believes it's in one of `modes`.
pub spec fn is_safe_to_try(processor: Processor, position: Int, modes: Modes) -> Bool {
  every layout: Layout, state: State, call: Call {
    if call.instruction == position
        and modes.include(state.registers.get(supervisor) else 0)
        and is_possible(processor, layout, state, call)
        and native_step(processor, layout, state, call) returns natively
        and guest_step(processor, layout, state, call) returns hosted {
      hosted.route is not :escaped and end_alike(state.memory, natively, hosted.effect)
    }
  }
}
