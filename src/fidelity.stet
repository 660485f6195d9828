// Proves that a trace is what the machine really does, natively and under the monitor.
//
// It's the last link in the proof that "tested completely" misses nothing:
// 1. sweep.search: after a complete search with no hit, no case makes the question's wire true.
// 2. circuit.every_world_has_a_run: whatever a world holds, some case stands for it.
// 3. pairs.build: in that case, the wires follow the world's trace, and ask about all its faults.
// 4. Here: every real state has a world, and the machine does what that world's trace does.
import ./machine { Bus, Call, Effect, Memory, State, execute, find_cell }
import ./monitor { Layout, Mapping, guest_step, is_possible, native_step, real_registers }
import ./processor { Instruction, Modes, Op, Processor, Space, base, bound, supervisor }
import ./trace { Host, Trace }
import ./word
import ./world { World }

// One call of machine.execute, and the world and the host that are meant to stand for it.
spec data Execution {
  processor: Processor,
  instruction: Instruction,
  call: Call,
  registers: List<u64>,
  memory: Memory,
  bus: Bus,
  guests_last_cell: u64,
  world: World,
  host: Host,
}

// A world has stand-ins for the mapping's registers if the instruction can't see them.
spec fn Execution.hides(self, register: Int) -> Bool {
  not @instruction.sees_mapping() and (register == base or register == bound)
}

// True if the machine and the trace find the same cell at this address, or both trap.
spec fn Execution.locates(self, space: Space, address: u64) -> Bool {
  cell = trace.cell_at(@world, @host, space, address) +% @world.first_cell
  is_outside = trace.is_outside(@world, @host, space, address)
  found = find_cell(space, address, @registers, @bus, @world.mask)
  if is_outside and not trace.can_stray(@host, space) {
    found is none
  } else {
    found == cell and is_outside == (cell > @guests_last_cell)
  }
}

// True if the world does stand for the call.
spec fn Execution.is_mirrored(self) -> Bool {
  @processor.instructions.get(@call.instruction) == @instruction
    and @processor.can_run(@instruction)
    and @registers.size == @processor.registers.size
    and @host is not :blank_host
    and @world.mask == @processor.mask()
    and identical(@world.memory, @memory)
    and @world.operands == @call.operands
    and (every value in @call.operands { value <= @world.mask })
    and (every value in @registers { value <= @world.mask })
    and (every i, value in @registers {
      @hides(i) or value == trace.first_value(@processor, @world, @host, i)
    })
    and (every address: u64 {
      if address <= @world.mask { @locates(:mapped, address) }
    })
    and (every address: u64 {
      if address <= @world.mask and @instruction.sees_mapping() { @locates(:physical, address) }
    })
}

spec fn Execution.trace(self, count: Int) -> Trace {
  trace.after(@processor, @instruction.code, @world, @host, count)
}

spec fn Execution.has_registers(self, registers: [u64], traced: [u64]) -> Bool {
  registers.size == @registers.size
    and traced.size == @registers.size
    and every i, value in registers {
      value <= @world.mask and value == if @hides(i) { @registers[i] } else { traced[i] }
    }
}

spec fn Execution.has_stores(self, stores: Memory, traced: SpecMap<u64, u64>) -> Bool {
  every cell: u64 {
    stores.get(cell) == traced.get(cell -% @world.first_cell)
      and (stores.get(cell) else 0) <= @world.mask
  }
}

spec fn Execution.has_effect(self, effect: Effect, traced: Trace) -> Bool {
  not traced.traps
    and @has_registers(effect.registers, traced.registers)
    and @has_stores(effect.stores, traced.stores)
    and (traced.strays or effect.highest_cell_used <= @guests_last_cell)
}

spec fn Execution.has_values(self, values: [u64], traced: Trace) -> Bool {
  values == traced.values and every value in values { value <= @world.mask }
}

proof fn word_is_kept(value: u64, mask: u64) {
  require word.is_mask(mask), value <= mask
  claim value & mask == value
}

// One pass of the machine's loop is one step of the trace.
proof fn step_follows_trace(it: Execution, count: Int) {
  require it.is_mirrored(), 0 <= count < it.instruction.code.size
  require execute.given(it.processor, it.call, it.registers, it.memory, it.bus).reaches(count)
  require execute.given(it.processor, it.call, it.registers, it.memory, it.bus).reaches(count + 1)

  spec effect =
    execute.given(it.processor, it.call, it.registers, it.memory, it.bus).after(count).effect
  spec values =
    execute.given(it.processor, it.call, it.registers, it.memory, it.bus).after(count).values
  spec next_effect =
    execute.given(it.processor, it.call, it.registers, it.memory, it.bus).after(count + 1).effect
  spec next_values =
    execute.given(it.processor, it.call, it.registers, it.memory, it.bus).after(count + 1).values

  require it.has_effect(effect, it.trace(count)), it.has_values(values, it.trace(count))

  claim it.has_effect(next_effect, it.trace(count + 1))
  claim it.has_values(next_values, it.trace(count + 1))

  op = it.instruction.code[count]
  before = it.trace(count)
  traced = it.trace(count + 1)
  prove traced == before.step(it.processor, it.world, it.host, op)
  prove it.instruction.sees_mapping() or not op.sees_mapping()
  prove word.is_mask(it.world.mask)
  match op {
    :load(space, address, when) | :store(space, address, _, when) => if before.value(when) != 0 {
      prove it.locates(space, before.value(address))
    }
    else => {}
  }

  prove not traced.traps by { cases op }
  prove traced.strays or next_effect.highest_cell_used <= it.guests_last_cell by { cases op }
  prove it.has_registers(next_effect.registers, traced.registers) by { cases op }
  prove it.has_stores(next_effect.stores, traced.stores) by { cases op }
  prove next_values.size == values.size + 1 and next_values == values + [next_values[values.size]]
  prove traced.values == values + [traced.value(values.size)]
  value = next_values[values.size]
  if op is :load(space, address, when) and before.value(when) != 0 {
    cell = trace.cell_at(it.world, it.host, space, before.value(address))
    found = cell +% it.world.first_cell
    prove found -% it.world.first_cell == cell
    prove effect.stores.get(found) == before.stores.get(cell)
    prove value == (effect.stores.get(found) else it.memory.get(found) else 0) & it.world.mask
    prove traced.value(values.size) == (before.stores.get(cell) else it.world.word_in(cell))
    word_is_kept(effect.stores.get(found) else 0, it.world.mask)
    prove value == traced.value(values.size) and value <= it.world.mask
  } else {
    prove value == traced.value(values.size) by { cases op }
    prove value <= it.world.mask by { cases op }
  }
}

proof fn loop_follows_trace(it: Execution, count: Int) {
  require it.is_mirrored(), 0 <= count <= it.instruction.code.size
  require execute.given(it.processor, it.call, it.registers, it.memory, it.bus).reaches(count)
  claim it.has_effect(
    execute.given(it.processor, it.call, it.registers, it.memory, it.bus).after(count).effect,
    it.trace(count),
  )
  claim it.has_values(
    execute.given(it.processor, it.call, it.registers, it.memory, it.bus).after(count).values,
    it.trace(count),
  )
  decreases count

  if count > 0 {
    loop_follows_trace(it, count - 1)
    step_follows_trace(it, count - 1)
  } else {
    prove it.has_registers(it.registers, it.trace(0).registers)
  }
}

// If the machine stops early, the trace has a trap.
proof fn trap_is_traced(it: Execution, count: Int) {
  require it.is_mirrored(), 0 <= count <= it.instruction.code.size
  require execute(it.processor, it.call, it.registers, it.memory, it.bus) returns _
  claim execute.given(it.processor, it.call, it.registers, it.memory, it.bus).reaches(count)
    or (it.trace(count).traps
      and execute(it.processor, it.call, it.registers, it.memory, it.bus) is none)
  decreases count

  if count > 0 {
    trap_is_traced(it, count - 1)
    op = it.instruction.code[count - 1]
    before = it.trace(count - 1)
    prove it.trace(count) == before.step(it.processor, it.world, it.host, op)
    if execute.given(it.processor, it.call, it.registers, it.memory, it.bus).reaches(count - 1)
        and not execute.given(it.processor, it.call, it.registers, it.memory, it.bus)
          .reaches(count) {
      loop_follows_trace(it, count - 1)
      prove it.instruction.sees_mapping() or not op.sees_mapping()
      if op is :load(space, address, _) | :store(space, address, _, _) {
        prove it.locates(space, before.value(address))
      }

      prove it.trace(count).traps by { cases op }
    } else if before.traps {
      prove it.trace(count).traps by { cases op }
    }
  }
}

spec fn Execution.ends_with(self, ending: Effect?) -> Bool {
  traced = @trace(@instruction.code.size)
  if ending is some(effect) { @has_effect(effect, traced) } else { traced.traps }
}

proof fn machine_follows_trace(it: Execution) {
  require it.is_mirrored()
  require execute(it.processor, it.call, it.registers, it.memory, it.bus) returns _
  claim it.ends_with(execute(it.processor, it.call, it.registers, it.memory, it.bus))

  trap_is_traced(it, it.instruction.code.size)
  if execute.given(it.processor, it.call, it.registers, it.memory, it.bus)
      .reaches(it.instruction.code.size) {
    loop_follows_trace(it, it.instruction.code.size)
  }
}

// A guest that's about to make a call.
spec data Situation {
  processor: Processor,
  instruction: Instruction,
  modes: Modes,
  layout: Layout,
  state: State,
  call: Call,
}

spec fn Situation.is_real(self) -> Bool {
  @processor.instructions.get(@call.instruction) == @instruction
    and @processor.can_run(@instruction)
    and is_possible(@processor, @layout, @state, @call)
    and @modes.include(@state.registers.get(supervisor) else 0)
}

spec fn Situation.whole_world(self) -> World {
  World {
    mask: @processor.mask(),
    origin: @layout.origin,
    registers: @state.registers,
    operands: @call.operands,
    memory: @state.memory,
    first_cell: 0,
  }
}

// An instruction that can't see the mapping gets one with base 0, which reaches the same words.
spec fn Situation.world(self) -> World {
  whole = @whole_world()
  if @instruction.sees_mapping() or whole.registers.size <= bound { return whole }
  World {
    ..whole,
    origin: 1,
    registers: whole.registers.with_item_at(base, 0).with_item_at(bound, trace.reach(whole)),
    first_cell: whole.register(base),
  }
}

spec fn Situation.execution(self, host: Host, registers: [u64]) -> Execution {
  Execution {
    processor: @processor,
    instruction: @instruction,
    call: @call,
    registers,
    memory: @state.memory,
    bus: if host is :native { @layout.native_bus() } else { @layout.host_bus() },
    guests_last_cell: @layout.last(),
    world: @world(),
    host,
  }
}

proof fn values_fit(at: Situation, registers: [u64]) {
  require at.is_real(), machine.is_well_formed(at.processor, at.call, registers)
  claim every value in registers { value <= at.processor.mask() }
  claim every value in at.call.operands { value <= at.processor.mask() }
  claim registers.size == at.processor.registers.size and registers.size > bound
}

proof fn world_is_covered(at: Situation) {
  require at.is_real()
  claim at.world().can_start(at.processor, at.instruction, at.modes)
  claim trace.last_cell(at.whole_world()) == at.layout.last()
  claim trace.reach(at.world()) == trace.reach(at.whole_world())

  word_is_kept(at.processor.mask() - 1, at.processor.mask())
}

proof fn address_is_located(
  at: Situation,
  host: Host,
  registers: [u64],
  space: Space,
  address: u64,
) {
  require at.is_real(),
    address <= at.processor.mask(),
    space is :mapped or at.instruction.sees_mapping()
  require registers.size > bound
  require registers[base] == trace.first_value(at.processor, at.whole_world(), host, base)
  require registers[bound] == trace.first_value(at.processor, at.whole_world(), host, bound)
  claim at.execution(host, registers).locates(space, address)

  values_fit(at, at.state.registers)
  world_is_covered(at)
  mask = at.processor.mask()
  start = at.state.registers[base]
  word_is_kept(address, mask)
  if space is :mapped and address < trace.reach(at.world()) {
    prove start + address <= at.layout.last()
    word_is_kept(start + address, mask)
    word_is_kept(start + at.layout.origin, mask)
    prove trace.cell_at(at.world(), host, space, address) +% at.world().first_cell
      == start + address
    prove find_cell(space, address, registers, at.execution(host, registers).bus, mask)
      == start + address
  }
}

proof fn native_is_mirrored(at: Situation) {
  require at.is_real()
  claim at.execution(:native, at.state.registers).is_mirrored()

  it = at.execution(:native, at.state.registers)
  prove every space: Space, address: u64 {
    if address <= it.world.mask and (space is :mapped or at.instruction.sees_mapping()) {
      it.locates(space, address)
    }
  } by {
    address_is_located(at, :native, at.state.registers, space, address)
  }
}

proof fn guest_is_mirrored(at: Situation) {
  require at.is_real(), real_registers(at.processor, at.layout, at.state.registers) returns _

  spec real = real_registers(at.processor, at.layout, at.state.registers)

  require machine.is_well_formed(at.processor, at.call, real)

  claim at.execution(:any_host, real).is_mirrored()

  values_fit(at, at.state.registers)
  values_fit(at, real)
  world_is_covered(at)
  word.results_wrap_once(at.state.registers[base], at.layout.origin, at.processor.mask())
  prove real[base] == trace.first_value(at.processor, at.whole_world(), :any_host, base)
  prove real[bound] == trace.reach(at.whole_world())
  it = at.execution(:any_host, real)
  prove every i, value in real {
    it.hides(i) or value == trace.first_value(at.processor, it.world, :any_host, i)
  }

  prove every space: Space, address: u64 {
    if address <= it.world.mask and (space is :mapped or at.instruction.sees_mapping()) {
      it.locates(space, address)
    }
  } by {
    address_is_located(at, :any_host, real, space, address)
  }
}

// The traces agree inside the guest's memory, and neither stores outside it.
proof fn memory_agrees(at: Situation, real: [u64], natively: Effect, raw: Effect) {
  spec native_trace = trace.at_end(at.processor, at.instruction.code, at.world(), :native)
  spec guest_trace = trace.at_end(at.processor, at.instruction.code, at.world(), :any_host)

  require at.is_real(),
    not guest_trace.strays,
    trace.agree(at.processor, at.world(), native_trace, guest_trace)
  require at.execution(:native, at.state.registers).has_effect(natively, native_trace)
  require at.execution(:any_host, real).has_effect(raw, guest_trace)

  claim every cell: u64 {
    natively.word_in(at.state.memory, cell) == raw.word_in(at.state.memory, cell)
  } by {
    trace.stores_stay_inside(
      at.processor,
      at.instruction.code,
      at.world(),
      :native,
      at.instruction.code.size,
    )
    trace.stores_stay_inside(
      at.processor,
      at.instruction.code,
      at.world(),
      :any_host,
      at.instruction.code.size,
    )
    traced_cell = cell -% at.world().first_cell
    word_is_kept(at.state.memory.get(cell) else 0, at.processor.mask())
    prove at.world().word_in(traced_cell) == (at.state.memory.get(cell) else 0)
  }
}

proof fn guest_acts_natively(at: Situation) {
  require at.is_real(), trace.is_harmless(at.processor, at.instruction.code, at.world())
  require native_step(at.processor, at.layout, at.state, at.call) returns _
  require guest_step(at.processor, at.layout, at.state, at.call) returns _

  spec natively = native_step(at.processor, at.layout, at.state, at.call)
  spec hosted = guest_step(at.processor, at.layout, at.state, at.call)
  claim hosted.route is not :escaped
  claim monitor.end_alike(at.state.memory, natively, hosted.effect)

  // Naming the step's route brings in what guest_step claims.
  prove monitor.is_executed(at.processor, at.layout, at.state, at.call) by { cases hosted.route }
  real = real_registers(at.processor, at.layout, at.state.registers)
  prove execute(at.processor, at.call, real, at.state.memory, at.layout.host_bus()) returns _
  if execute(at.processor, at.call, real, at.state.memory, at.layout.host_bus()) is some(raw) {
    native = at.execution(:native, at.state.registers)
    guest = at.execution(:any_host, real)
    native_trace = trace.at_end(at.processor, at.instruction.code, at.world(), :native)
    guest_trace = trace.at_end(at.processor, at.instruction.code, at.world(), :any_host)
    native_is_mirrored(at)
    guest_is_mirrored(at)
    machine_follows_trace(native)
    machine_follows_trace(guest)
    prove guest.has_effect(raw, guest_trace)

    // The guest didn't trap, so its trace is harmless in the other way.
    prove trace.spares_host(at.processor, at.world(), guest_trace)
    prove trace.agree(at.processor, at.world(), native_trace, guest_trace)

    prove natively is not none and hosted.effect is not none
    if natively is some(one) and hosted.effect is some(other) {
      prove native.has_effect(one, native_trace)
      memory_agrees(at, real, one, raw)
      prove one.registers.size == other.registers.size
      prove every i, register in at.processor.registers {
        one.registers[i]
          == if register.is_privileged() { at.state.registers[i] } else { raw.registers[i] }
      }

      prove one.registers == other.registers
    }
  }
}

// True if the trace is harmless in every world that the circuit's inputs can stand for.
pub spec fn is_always_harmless(
  processor: Processor,
  instruction: Instruction,
  modes: Modes,
) -> Bool {
  every world: World {
    if world.can_start(processor, instruction, modes) {
      trace.is_harmless(processor, instruction.code, world)
    }
  }
}

// True if a guest's trace escapes in none of those worlds.
pub spec fn always_spares_host(
  processor: Processor,
  instruction: Instruction,
  modes: Modes,
) -> Bool {
  every world: World {
    if world.can_start(processor, instruction, modes) {
      not trace.escapes(processor, instruction.code, world)
    }
  }
}

pub proof fn traces_cover_every_state(
  processor: Processor,
  position: Int,
  instruction: Instruction,
  modes: Modes,
) {
  require processor.instructions.get(position) == instruction, processor.can_run(instruction)
  require is_always_harmless(processor, instruction, modes)
  claim monitor.is_safe_to_try(processor, position, modes)

  prove every layout: Layout, state: State, call: Call {
    if call.instruction == position
        and modes.include(state.registers.get(supervisor) else 0)
        and is_possible(processor, layout, state, call)
        and native_step(processor, layout, state, call) returns natively
        and guest_step(processor, layout, state, call) returns hosted {
      hosted.route is not :escaped and monitor.end_alike(state.memory, natively, hosted.effect)
    }
  } by {
    at = Situation { processor, instruction, modes, layout, state, call }
    guest_acts_natively(at)
  }
}
