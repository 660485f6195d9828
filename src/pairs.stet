// Turns an instruction into a circuit that executes it in a pair of states: any state of the native
// machine, and the state that the processor is really in when a guest believes that it's in that
// one. The two differ only in mode, mapping and control registers.
//
// This mirrors machine.execute and monitor.guest_step. The circuit's inputs are all that the
// instruction can read, so trying all of their values covers every state. The top of
// fidelity.stet outlines the proof of that, and `stet doc src/pairs.stet --code` hides its claims.
part proofs/pairs

import ./circuit { Circuit, Wire }
import ./fidelity
import ./processor { Instruction, Modes, Op, Processor, Space, base, bound, supervisor }
import ./trace { Host, Trace }
import ./word { Operator, largest }
import ./world { Run, World, has_operands, is_covered }

// Each of the last four wires is a question, whose answer is yes in the cases where it isn't 0.
// `diverges` takes the monitor's memory to be zeros, as it is when a program starts. The others
// let it hold anything.
pub data Pair {
  circuit: Circuit,
  origin: Wire,
  registers: List<Wire>,  // The native state.
  operands: List<Wire>,
  contents: List<Content>,
  // What each read of memory gives, unless the instruction surely stored that word. Those are its
  // own loads, and the reads that `cell_differs` makes to compare the two sides.
  words_read: List<Wire>,
  passes_trap_rule: Wire,  // The trap rule lets a guest run it.
  diverges: Wire,          // The guest ends up in a different state from the native machine.
  escapes: Wire,           // It changes a real privileged register, or uses the monitor's memory.
  may_escape: Wire,        // It escapes, or would if it didn't trap for a bad address.
}

// True if no case gets past the trap rule, or if none diverges and none escapes.
pub spec fn Pair.is_clean(self) -> Bool {
  @circuit.is_always_zero(@passes_trap_rule)
    or (@circuit.is_always_zero(@diverges) and @circuit.is_always_zero(@escapes))
}

// A case that escapes gets past the trap rule too, so it sets both of these wires. If either one is
// always 0, then, there's no such case.
pub spec fn Pair.never_escapes(self) -> Bool {
  @circuit.is_always_zero(@escapes) or @circuit.is_always_zero(@may_escape)
}

// What a cell held before the instruction.
pub data Content { cell: Wire, value: Wire }

data Store { cell: Wire, value: Wire, when: Wire }

// One execution.
data Side {
  host: Host,
  registers: List<Wire>,
  stores: List<Store> = [],
  traps_by_rule: Wire,
  traps: Wire,
  strays: Wire,  // It used the monitor's memory.
}

type Builder {
  processor: read Processor,
  circuit: Circuit,
  contents: List<Content> = [],
  words_read: List<Wire> = [],
}
  claim @circuit.mask == @processor.mask()
  claim every run: Run {
    if @circuit.follows(run) {
      every content in @contents {
        run.on(content.value) == run.world.word_in(run.on(content.cell))
      }
    }
  }
  claim every method { @extends(old self) }

// A guest's memory, and the part of it that's mapped. The native machine's are the same.
data Window { origin: Wire, last: Wire, start: Wire, size: Wire }

// The pair only has native states that are in one of `modes`.
pub fn build(processor: Processor, instruction: Instruction, modes: Modes) -> Pair {
  claim if result.is_clean() { fidelity.is_always_harmless(processor, instruction, modes) }
  claim if result.never_escapes() { fidelity.always_spares_host(processor, instruction, modes) }

  var builder = Builder { processor, circuit: Circuit(processor.mask()) }
  (registers, origin) = builder.any_state(instruction.sees_mapping(), modes)
  operands = builder.any_operands(instruction)
  window = builder.window(registers, origin)
  real = builder.real_registers(registers, window)

  native = builder.execute(instruction, operands, registers, window, :native)
  blank = builder.execute(instruction, operands, real, window, :blank_host)
  differs = builder.differs(native, blank, registers, window)
  diverges = builder.unless_it_traps(blank, differs)

  spec on_blank_host = blank
  guest = if loads_physical(instruction) {
    builder.execute(instruction, operands, real, window, :any_host)
  } else {
    blank
  }

  harms_host = builder.harms_host(guest, real)
  escapes = builder.unless_it_traps(guest, harms_host)
  passes_trap_rule = builder.circuit.negate(guest.traps_by_rule)
  may_escape = builder.gate(:both, passes_trap_rule, harms_host)
  prove every run: Run {
    if builder.follows(run)
        and run.world.can_start(processor, instruction, modes)
        and (not run.is_set(passes_trap_rule)
          or not (run.is_set(diverges) or run.is_set(escapes))) {
      trace.is_harmless(processor, instruction.code, run.world)
    }
  } by {
    trace.blank_host_is_typical(processor, instruction.code, run.world, instruction.code.size)
    prove is_ready(run, operands, registers, window, processor, :native)
    prove is_ready(run, operands, real, window, processor, :blank_host)
    prove is_ready(run, operands, real, window, processor, :any_host)

    // Each side follows its trace. A guest that doesn't trap spares the host, so it acts as it
    // would on a blank one, where it agrees with the native machine.
    natively = trace.at_end(processor, instruction.code, run.world, :native)
    hosted = trace.at_end(processor, instruction.code, run.world, :any_host)
    prove native.shows(run, natively)
    prove guest.shows(run, hosted)
    prove hosted.traps or trace.spares_host(processor, run.world, hosted)
    prove hosted.traps or on_blank_host.shows(run, hosted)
    prove hosted.traps or not run.is_set(differs)
    prove hosted.traps or trace.agree(processor, run.world, natively, hosted)
  }

  prove every run: Run {
    if builder.follows(run)
        and run.world.can_start(processor, instruction, modes)
        and not (run.is_set(escapes) and run.is_set(may_escape)) {
      not trace.escapes(processor, instruction.code, run.world)
    }
  } by {
    trace.blank_host_is_typical(processor, instruction.code, run.world, instruction.code.size)
    prove is_ready(run, operands, real, window, processor, :blank_host)
    prove is_ready(run, operands, real, window, processor, :any_host)
    hosted = trace.at_end(processor, instruction.code, run.world, :any_host)
    prove guest.shows(run, hosted)
    prove hosted.traps or not run.is_set(harms_host)
  }

  Builder { circuit, contents, words_read, .. } = take builder
  pair = Pair {
    circuit,
    origin,
    registers,
    operands,
    contents,
    words_read,
    passes_trap_rule,
    diverges,
    escapes,
    may_escape,
  }

  proof answers_hold_in_every_world(pair, processor, instruction, modes)
  pair
}

// Only such an instruction can tell what the monitor's memory holds.
fn loads_physical(instruction: Instruction) -> Bool {
  instruction.code.any(op => op is :load(:physical, _, _))
}

// Whenever the guest traps, the monitor puts everything right.
fn Builder.unless_it_traps(edit self, guest: Side, fault: Wire) -> Wire {
  claim every run: Run {
    if @follows(run) {
      run.is_set(result) == (run.is_set(fault) and not run.is_set(guest.traps))
    }
  }

  runs_directly = @circuit.negate(guest.traps)
  @gate(:both, runs_directly, fault)
}

fn Builder.gate(edit self, operator: Operator, x: Wire, y: Wire) -> Wire {
  @circuit.binary(operator, x, y)
}

// Returns `so_far or x != y`.
fn Builder.or_unequal(edit self, so_far: Wire, x: Wire, y: Wire) -> Wire {
  unequal = @gate(:unequal, x, y)
  @gate(:either, so_far, unequal)
}

// Returns the native registers and the guest's origin.
//
// An instruction that only meets the mapping through `mem` can tell nothing about it but how many
// words it reaches. With base 0 and origin 1, the bound alone runs through every such size.
fn Builder.any_state(edit self, sees_mapping: Bool, modes: Modes) -> (List<Wire>, Wire) {
  claim every run: Run {
    if @follows(run) and is_covered(run.world, @processor, sees_mapping, modes) {
      has_registers(run, result.0, @processor, :native) and run.on(result.1) == run.world.origin
    }
  }

  // The mode is the first input and is inverted, so that supervisor states are tried first.
  is_user = match modes {
    :both => @circuit.input(1, :user_mode)
    :user_only => @circuit.constant(1)
  }

  mode = @circuit.negate(is_user)
  (zero, one) = (@circuit.constant(0), @circuit.constant(1))
  chosen = if sees_mapping { @circuit.input(@processor.word, :origin) } else { one }
  origin = @circuit.select(chosen, chosen, one)

  var registers = List<Wire>()
  for position, register in @processor.registers {
    invariant registers.size == position
    invariant every run: Run {
      if @follows(run) and is_covered(run.world, @processor, sees_mapping, modes) {
        run.on(origin) == run.world.origin
          and run.on(zero) == 0
          and run.on(mode) == run.world.register(supervisor)
          and every i in 0..position { run.on(registers[i]) == run.world.register(i) }
      }
    }

    registers.push(match position {
      processor.supervisor => mode
      processor.base if not sees_mapping => zero
      else => @circuit.input(register.bits, :register(position))
    })
  }

  (registers, origin)
}

fn Builder.any_operands(edit self, instruction: Instruction) -> List<Wire> {
  claim every run: Run {
    if @follows(run) and has_operands(run.world, instruction) {
      carries(run, result, run.world.operands)
    }
  }

  var operands = List<Wire>()
  for position, operand in instruction.operands {
    operands.push(@circuit.input(operand.bits, :operand(position)))
  }

  operands
}

fn Builder.window(edit self, registers: [Wire], origin: Wire) -> Window {
  claim every run: Run {
    if @follows(run)
        and has_registers(run, registers, @processor, :native)
        and run.on(origin) == run.world.origin
        and run.world.origin >= 1 {
      result.is_right(run)
    }
  }

  (zero, mask) = (@circuit.constant(0), @circuit.constant(@processor.mask()))
  last = @gate(:subtract, mask, origin)
  memory_size = @gate(:subtract, zero, origin)
  room = @gate(:subtract, memory_size, registers[base])
  fits = @gate(:at_most, registers[bound], room)
  clipped = @circuit.select(fits, registers[bound], room)
  starts_inside = @gate(:at_most, registers[base], last)
  size = @circuit.select(starts_inside, clipped, zero)
  prove every run: Run {
    if @follows(run)
        and has_registers(run, registers, @processor, :native)
        and run.on(origin) == run.world.origin
        and run.world.origin >= 1 {
      run.on(size) == trace.reach(run.world)
    }
  } by {
    window_arithmetic(run.world.mask, run.on(origin), run.on(registers[base]))
  }

  Window { origin, last, start: registers[base], size }
}

fn Builder.real_registers(edit self, believed: [Wire], window: Window) -> List<Wire> {
  claim every run: Run {
    if @follows(run)
        and has_registers(run, believed, @processor, :native)
        and window.is_right(run) {
      has_registers(run, result, @processor, :any_host)
    }
  }

  var real = copy believed
  for position, register in @processor.registers {
    invariant every run: Run {
      if @follows(run) and has_registers(run, believed, @processor, :native) {
        every i in bound + 1..position {
          run.on(real[i]) == trace.first_value(@processor, run.world, :any_host, i)
        }
      }
    }

    if register.role is :control(monitors_value) {
      real[position] = @circuit.constant(monitors_value)
    }
  }

  real[supervisor] = @circuit.constant(0)
  real[base] = @gate(:add, window.start, window.origin)
  real[bound] = window.size
  real
}

fn Builder.execute(
  edit self,
  instruction: Instruction,
  operands: [Wire],
  registers: [Wire],
  window: Window,
  host: Host,
) -> Side {
  claim every run: Run {
    if @follows(run) and is_ready(run, operands, registers, window, @processor, host) {
      result.shows(
        run,
        trace.after(@processor, instruction.code, run.world, host, instruction.code.size),
      )
    }
  }

  zero = @circuit.constant(0)
  var side = Side {
    host,
    registers: copy registers,
    traps_by_rule: zero,
    traps: zero,
    strays: zero,
  }

  var values = List<Wire>()
  for position, op in instruction.code {
    invariant every run: Run {
      if @follows(run) and is_ready(run, operands, registers, window, @processor, host) {
        traced = trace.after(@processor, instruction.code, run.world, host, position)
        side.shows(run, traced) and carries(run, values, traced.values)
      }
    }

    value = @step(edit side, op, values, operands, window)
    values.push(value)
  }

  side
}

// Returns the operation's value, given the `values` of those before it.
fn Builder.step(
  edit self,
  edit side: Side,
  op: Op,
  values: [Wire],
  operands: [Wire],
  window: Window,
) -> Wire {
  claim side.host == old side.host
  claim every run: Run, before: Trace {
    if @follows(run)
        and window.is_right(run)
        and carries(run, operands, run.world.operands)
        and (old side).shows(run, before)
        and carries(run, values, before.values) {
      traced = before.step(@processor, run.world, side.host, op)
      side.shows(run, traced) and traced.values == before.values + [run.on(result)]
    }
  }

  zero = @circuit.constant(0)
  var value = zero
  match op {
    :number(number) => value = @circuit.constant(number)
    :operand(position) => value = operands[position]
    :binary(operator, x, y) => value = @gate(operator, values[x], values[y])
    :read(register) => value = side.registers[register]
    :write(register, source, when) => {
      mask = @circuit.constant(@processor.registers[register].mask())
      written = @gate(:bit_and, values[source], mask)
      side.registers[register] = @circuit.select(values[when], written, side.registers[register])
    }
    :load(space, address, when) => {
      cell = @access(edit side, space, values[address], values[when], window)
      loaded = @load(
        side.stores,
        cell,
        window,
        may_be_blank: side.host is :blank_host and space is :physical,
      )
      value = @circuit.select(values[when], loaded, zero)
    }
    :store(space, address, source, when) => {
      cell = @access(edit side, space, values[address], values[when], window)
      store = Store { cell, value: values[source], when: values[when] }
      side.stores.push(store)
    }
    :trap(when) => {
      side.traps_by_rule = values[when]
      side.traps = @gate(:either, side.traps, values[when])
    }
  }

  value
}

// Returns the cell at an address, and notes when using it would trap or stray.
fn Builder.access(
  edit self,
  edit side: Side,
  space: Space,
  address: Wire,
  when: Wire,
  window: Window,
) -> Wire {
  claim side == Side { ..old side, traps: side.traps, strays: side.strays }
  claim every run: Run {
    if @follows(run) and window.is_right(run) {
      goes_outside =
        run.is_set(when) and trace.is_outside(run.world, side.host, space, run.on(address))
      can_stray = trace.can_stray(side.host, space)
      run.on(result) == trace.cell_at(run.world, side.host, space, run.on(address))
        and run.is_set(side.traps)
          == (run.is_set(old side.traps) or (goes_outside and not can_stray))
        and run.is_set(side.strays) == (run.is_set(old side.strays) or (goes_outside and can_stray))
    }
  }

  (cell, is_outside) = match space {
    :mapped => (@gate(:add, window.start, address), @gate(:at_most, window.size, address))
    :physical => {
      reached = if side.host is :native {
        address
      } else {
        @gate(:subtract, address, window.origin)
      }

      (reached, @gate(:below, window.last, reached))
    }
  }

  goes_outside = @gate(:both, when, is_outside)
  if side.host is not :native and space is :physical {
    side.strays = @gate(:either, side.strays, goes_outside)
  } else {
    side.traps = @gate(:either, side.traps, goes_outside)
  }

  cell
}

// Returns what a cell holds after `stores`.
fn Builder.load(
  edit self,
  stores: [Store],
  cell: Wire,
  window: Window,
  may_be_blank: Bool = false,
) -> Wire {
  claim every run: Run {
    if @follows(run) and window.is_right(run) {
      run.on(result) == word_after(run, stores, run.on(cell), may_be_blank)
    }
  }

  // If a store surely wrote this cell, its old value needn't be an input.
  covered_by =
    stores.find_last_where(store => store.cell == cell and @circuit.known_value(store.when) == 1)
  var value = if covered_by is some(position) { stores[position].value } else { @initial(cell) }
  if may_be_blank and covered_by is none {
    is_guests = @gate(:at_most, cell, window.last)
    zero = @circuit.constant(0)
    value = @circuit.select(is_guests, value, zero)
  }

  for position in (if covered_by is some(covering) { covering + 1 } else { 0 })..stores.size {
    invariant every run: Run {
      if @follows(run) and window.is_right(run) {
        run.on(value)
          == (stored(run, stores, position, run.on(cell))
            else trace.first_word(run.world, run.on(cell), may_be_blank))
      }
    }

    store = stores[position]
    is_same = @gate(:equal, store.cell, cell)
    wrote_it = @gate(:both, store.when, is_same)
    value = @circuit.select(wrote_it, store.value, value)
  }

  if covered_by is none { @words_read.push(value) }
  value
}

// Returns what a cell held at first. That's a new input, unless it's a cell that was read before.
fn Builder.initial(edit self, cell: Wire) -> Wire {
  // It's the whole word, whatever that is.
  claim every run: Run {
    if @follows(run) { run.on(result) == run.world.word_in(run.on(cell)) }
  }

  if @contents.first_where(known => known.cell == cell) is some(known) { return known.value }

  var value = @circuit.input(@processor.word, :cell(cell))
  for earlier in @contents {
    invariant every run: Run {
      if @circuit.follows(run) {
        (old @circuit).follows(run) and run.on(value) == run.world.word_in(run.on(cell))
      }
    }

    is_same = @circuit.binary(:equal, earlier.cell, cell)
    value = @circuit.select(is_same, earlier.value, value)
  }

  @contents.push(Content { cell, value })
  value
}

// Compares the two executions, supposing that the guest's didn't trap.
fn Builder.differs(edit self, native: Side, guest: Side, before: [Wire], window: Window) -> Wire {
  claim every run: Run, natively: Trace, hosted: Trace {
    if @follows(run)
        and window.is_right(run)
        and has_registers(run, before, @processor, :native)
        and native.shows(run, natively)
        and guest.shows(run, hosted)
        and not run.is_set(result) {
      trace.agree(@processor, run.world, natively, hosted)
    }
  }

  in_registers = @or_registers_differ(native.traps, native, guest, before)
  differs = @or_memory_differs(in_registers, native, guest, window)
  prove every run: Run, natively: Trace, hosted: Trace {
    if @follows(run)
        and window.is_right(run)
        and has_registers(run, before, @processor, :native)
        and native.shows(run, natively)
        and guest.shows(run, hosted)
        and not run.is_set(differs) {
      trace.agree(@processor, run.world, natively, hosted)
    }
  } by {
    prove every cell: u64 {
      if cell <= trace.last_cell(run.world) {
        natively.word_in(run.world, cell) == hosted.word_in(run.world, cell)
      }
    }
  }

  differs
}

fn Builder.or_registers_differ(
  edit self,
  so_far: Wire,
  native: Side,
  guest: Side,
  before: [Wire],
) -> Wire {
  claim every run: Run {
    if @follows(run) and not run.is_set(result) {
      not run.is_set(so_far) and every i in 0..@processor.registers.size {
        registers_agree(run, @processor, native, guest, before, i)
      }
    }
  }

  var differs = so_far
  for position, register in @processor.registers {
    invariant every run: Run {
      if @follows(run) and not run.is_set(differs) {
        not run.is_set(so_far)
          and every i in 0..position { registers_agree(run, @processor, native, guest, before, i) }
      }
    }

    believed = if register.is_privileged() { before[position] } else { guest.registers[position] }
    is_written = native.registers[position] != before[position] or believed != before[position]
    if is_written {
      differs = @or_unequal(differs, native.registers[position], believed)
    }
  }

  differs
}

fn Builder.or_memory_differs(
  edit self,
  so_far: Wire,
  native: Side,
  guest: Side,
  window: Window,
) -> Wire {
  claim every run: Run {
    if @follows(run) and window.is_right(run) and not run.is_set(result) {
      not run.is_set(so_far) and every cell: u64 { words_agree(run, native, guest, cell) }
    }
  }

  var differs = so_far
  stores = native.stores + guest.stores
  for position, store in stores {
    invariant every run: Run {
      if @follows(run) and window.is_right(run) and not run.is_set(differs) {
        not run.is_set(so_far)
          and every i in 0..position { words_agree(run, native, guest, run.on(stores[i].cell)) }
      }
    }

    is_visible = @cell_differs(store.cell, native, guest, window)
    differs = @gate(:either, differs, is_visible)
  }

  differs
}

fn Builder.cell_differs(edit self, cell: Wire, native: Side, guest: Side, window: Window) -> Wire {
  claim every run: Run {
    if @follows(run) and window.is_right(run) {
      run.is_set(result) != words_agree(run, native, guest, run.on(cell))
    }
  }

  natively = @load(native.stores, cell, window)
  hosted = @load(guest.stores, cell, window)
  unequal = @gate(:unequal, natively, hosted)
  is_guests = @gate(:at_most, cell, window.last)
  @gate(:both, is_guests, unequal)
}

fn Builder.harms_host(edit self, guest: Side, real: [Wire]) -> Wire {
  claim every run: Run, hosted: Trace {
    if @follows(run)
        and has_registers(run, real, @processor, :any_host)
        and guest.shows(run, hosted)
        and not run.is_set(result) {
      trace.spares_host(@processor, run.world, hosted)
    }
  }

  var harms = guest.strays
  for position, register in @processor.registers {
    invariant every run: Run {
      if @follows(run) and not run.is_set(harms) {
        not run.is_set(guest.strays) and every i in 0..position {
          if @processor.registers[i].is_privileged() {
            i < guest.registers.size
              and i < real.size
              and run.on(guest.registers[i]) == run.on(real[i])
          }
        }
      }
    }

    if register.is_privileged() and guest.registers[position] != real[position] {
      harms = @or_unequal(harms, guest.registers[position], real[position])
    }
  }

  harms
}
