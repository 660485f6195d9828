// The terms in which pairs.stet says what its wires hold.
part of pairs

spec fn Builder.follows(self, run: Run) -> Bool { @circuit.follows(run) }

// True if all that was known of the earlier builder's wires is still true.
spec fn Builder.extends(self, earlier: Builder) -> Bool {
  @processor == earlier.processor and every run: Run {
    if @follows(run) { earlier.follows(run) }
  }
}

spec fn carries(run: Run, wires: [Wire], values: [u64]) -> Bool {
  wires.size == values.size and every i in 0..wires.size { run.on(wires[i]) == values[i] }
}

spec fn has_registers(run: Run, wires: [Wire], processor: Processor, host: Host) -> Bool {
  wires.size == processor.registers.size and every i in 0..wires.size {
    run.on(wires[i]) == trace.first_value(processor, run.world, host, i)
  }
}

spec fn Window.is_right(self, run: Run) -> Bool {
  run.on(@origin) == run.world.origin
    and run.on(@last) == trace.last_cell(run.world)
    and run.on(@start) == run.world.register(base)
    and run.on(@size) == trace.reach(run.world)
}

// What the last store to the cell wrote, among the first `count`.
spec fn stored(run: Run, stores: [Store], count: Int, cell: u64) -> u64? {
  claim result is none or any store in stores { run.on(store.cell) == cell }
  decreases count

  store = stores.get(count - 1) else return none
  if run.is_set(store.when) and run.on(store.cell) == cell {
    run.on(store.value)
  } else {
    stored(run, stores, count - 1, cell)
  }
}

spec fn word_after(run: Run, stores: [Store], cell: u64, may_be_blank: Bool) -> u64 {
  stored(run, stores, stores.size, cell) else trace.first_word(run.world, cell, may_be_blank)
}

spec fn has_stores(run: Run, stores: [Store], traced: SpecMap<u64, u64>) -> Bool {
  every cell: u64 { stored(run, stores, stores.size, cell) == traced.get(cell) }
}

spec fn Side.shows(self, run: Run, traced: Trace) -> Bool {
  carries(run, @registers, traced.registers)
    and has_stores(run, @stores, traced.stores)
    and run.is_set(@traps) == traced.traps
    and run.is_set(@strays) == traced.strays
    and (traced.traps or not run.is_set(@traps_by_rule))
}

// True if these wires carry what an execution on this host starts with.
spec fn is_ready(
  run: Run,
  operands: [Wire],
  registers: [Wire],
  window: Window,
  processor: Processor,
  host: Host,
) -> Bool {
  carries(run, operands, run.world.operands)
    and has_registers(run, registers, processor, host)
    and window.is_right(run)
}

spec fn Pair.is_clean_in(self, run: Run) -> Bool {
  not run.is_set(@passes_trap_rule) or not (run.is_set(@diverges) or run.is_set(@escapes))
}

// True if the wires miss no fault of the run's world, and both wires about escapes report one.
spec fn Pair.misses_nothing_in(self, run: Run, processor: Processor, code: [Op]) -> Bool {
  (not @is_clean_in(run) or trace.is_harmless(processor, code, run.world))
    and (not trace.escapes(processor, code, run.world)
      or (run.is_set(@escapes) and run.is_set(@may_escape)))
}

// True if a guest would see what the native machine has in this register.
spec fn registers_agree(
  run: Run,
  processor: Processor,
  native: Side,
  guest: Side,
  before: [Wire],
  position: Int,
) -> Bool {
  register = processor.registers.get(position) else return false
  believed = if register.is_privileged() {
    before.get(position)
  } else {
    guest.registers.get(position)
  }

  native.registers.get(position) is some(natively)
    and believed is some(hosted)
    and run.on(natively) == run.on(hosted)
}

spec fn words_agree(run: Run, native: Side, guest: Side, cell: u64) -> Bool {
  cell > trace.last_cell(run.world)
    or word_after(run, native.stores, cell, false) == word_after(run, guest.stores, cell, false)
}

proof fn window_arithmetic(mask: u64, origin: u64, start: u64) {
  require word.is_mask(mask), 1 <= origin <= mask, start <= mask
  claim (mask -% origin) & mask == mask - origin
  claim (0 -% origin) & mask == mask - origin + 1
  claim if start <= mask - origin {
    (((0 -% origin) & mask) -% start) & mask == mask - origin - start + 1
  }
}

// What the wires say in each run of the circuit holds for every world, since each world has a run.
proof fn answers_hold_in_every_world(
  pair: Pair,
  processor: Processor,
  instruction: Instruction,
  modes: Modes,
) {
  require pair.circuit.mask == processor.mask()
  require every run: Run {
    if pair.circuit.follows(run) and run.world.can_start(processor, instruction, modes) {
      pair.misses_nothing_in(run, processor, instruction.code)
    }
  }

  claim if pair.is_clean() { fidelity.is_always_harmless(processor, instruction, modes) }
  claim if pair.never_escapes() { fidelity.always_spares_host(processor, instruction, modes) }

  prove every world: World {
    if world.can_start(processor, instruction, modes) {
      (not pair.is_clean() or trace.is_harmless(processor, instruction.code, world))
        and not (pair.never_escapes() and trace.escapes(processor, instruction.code, world))
    }
  } by {
    circuit.every_world_has_a_run(pair.circuit, world)
  }
}
