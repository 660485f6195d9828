// The calculation that pairs.stet builds, done on one world's numbers. Only proofs use it. It's the
// halfway point between the circuit and machine.execute: like the circuit, it never stops early.
import ./processor { Op, Processor, Space, base, bound, supervisor }
import ./word
import ./world { World }

// Where an instruction is executed. On a blank host, the monitor's memory holds only zeros.
pub type Host = native | blank_host | any_host

// The guest's last cell.
pub spec fn last_cell(world: World) -> u64 { (world.mask -% world.origin) & world.mask }

// The number of addresses that the mapping allows.
pub spec fn reach(world: World) -> u64 {
  if world.register(base) > last_cell(world) { return 0 }
  min(world.register(bound), last_cell(world) -% world.register(base) +% 1)
}

pub spec fn first_value(processor: Processor, world: World, host: Host, register: Int) -> u64 {
  if host is :native { return world.register(register) }
  if register == supervisor { return 0 }
  if register == base { return (world.register(base) +% world.origin) & world.mask }
  if register == bound { return reach(world) }
  if processor.registers.get(register)?.role is some(:control(value)) {
    value
  } else {
    world.register(register)
  }
}

pub spec fn cell_at(world: World, host: Host, space: Space, address: u64) -> u64 {
  match space {
    :mapped => (world.register(base) +% address) & world.mask
    :physical => if host is :native { address } else { (address -% world.origin) & world.mask }
  }
}

pub spec fn is_outside(world: World, host: Host, space: Space, address: u64) -> Bool {
  match space {
    :mapped => address >= reach(world)
    :physical => cell_at(world, host, space, address) > last_cell(world)
  }
}

// True if an address outside leads to the monitor's memory, and false if it traps.
pub spec fn can_stray(host: Host, space: Space) -> Bool {
  host is not :native and space is :physical
}

pub spec fn first_word(world: World, cell: u64, may_be_blank: Bool) -> u64 {
  if may_be_blank and cell > last_cell(world) { 0 } else { world.word_in(cell) }
}

pub spec data Trace {
  values: List<u64>,
  registers: List<u64>,
  stores: SpecMap<u64, u64>,
  traps: Bool,
  strays: Bool,
}

pub spec fn Trace.value(self, position: Int) -> u64 { @values.get(position) else 0 }

// Notes whether an access traps or strays.
spec fn Trace.accessed(self, world: World, host: Host, space: Space, address: u64) -> Trace {
  goes_outside = is_outside(world, host, space, address)
  Trace {
    ..self,
    traps: @traps or (goes_outside and not can_stray(host, space)),
    strays: @strays or (goes_outside and can_stray(host, space)),
  }
}

pub spec fn Trace.step(self, processor: Processor, world: World, host: Host, op: Op) -> Trace {
  var next = self, value: u64 = 0
  match op {
    :number(number) => value = number
    :operand(position) => value = world.operand(position)
    :binary(operator, x, y) => value = operator.apply(@value(x), @value(y), world.mask)
    :read(register) => value = @registers.get(register) else 0
    :write(register, source, when) => if @value(when) != 0
        and register < min(@registers.size, processor.registers.size) {
      next.registers =
        @registers.with_item_at(register, @value(source) & processor.registers[register].mask())
    }
    :load(space, address, when) => if @value(when) != 0 {
      next = @accessed(world, host, space, @value(address))
      cell = cell_at(world, host, space, @value(address))
      value =
        @stores.get(cell) else first_word(world, cell, host is :blank_host and space is :physical)
    }
    :store(space, address, source, when) => if @value(when) != 0 {
      next = @accessed(world, host, space, @value(address))
      next.stores = @stores.with_entry(cell_at(world, host, space, @value(address)), @value(source))
    }
    :trap(when) => next.traps = @traps or @value(when) != 0
  }

  Trace { ..next, values: @values + [value] }
}

// Where things stand after the first `count` operations.
pub spec fn after(processor: Processor, code: [Op], world: World, host: Host, count: Int) -> Trace {
  decreases count

  if code.get(count - 1) is some(op) {
    return after(processor, code, world, host, count - 1).step(processor, world, host, op)
  }

  Trace {
    values: [],
    registers: range_list(0, processor.registers.size)
      .map(register => first_value(processor, world, host, register)),
    stores: SpecMap<u64, u64>(),
    traps: false,
    strays: false,
  }
}

pub spec fn at_end(processor: Processor, code: [Op], world: World, host: Host) -> Trace {
  after(processor, code, world, host, code.size)
}

pub spec fn Trace.register(self, position: Int) -> u64 { @registers.get(position) else 0 }

pub spec fn Trace.word_in(self, world: World, cell: u64) -> u64 {
  @stores.get(cell) else world.word_in(cell)
}

// True if a guest that didn't trap ends up as the native machine does.
pub spec fn agree(processor: Processor, world: World, native: Trace, guest: Trace) -> Bool {
  not native.traps
    and (every i, register in processor.registers {
      native.register(i)
        == if register.is_privileged() { world.register(i) } else { guest.register(i) }
    })
    and (every cell: u64 {
      if cell <= last_cell(world) { native.word_in(world, cell) == guest.word_in(world, cell) }
    })
}

pub spec fn spares_host(processor: Processor, world: World, guest: Trace) -> Bool {
  not guest.strays and every i, register in processor.registers {
    if register.is_privileged() {
      guest.register(i) == first_value(processor, world, :any_host, i)
    }
  }
}

pub spec fn escapes(processor: Processor, code: [Op], world: World) -> Bool {
  guest = at_end(processor, code, world, :any_host)
  not guest.traps and not spares_host(processor, world, guest)
}

pub spec fn is_harmless(processor: Processor, code: [Op], world: World) -> Bool {
  guest = at_end(processor, code, world, :any_host)
  guest.traps
    or (spares_host(processor, world, guest)
      and agree(processor, world, at_end(processor, code, world, :native), guest))
}

// What the monitor's memory holds only matters to an instruction that loads from it.
pub proof fn blank_host_is_typical(processor: Processor, code: [Op], world: World, count: Int) {
  require 0 <= count <= code.size

  spec traced = after(processor, code, world, :any_host, count)
  claim if not traced.strays or every op in code { op is not :load(:physical, _, _) } {
    after(processor, code, world, :blank_host, count) == traced
  }

  decreases count

  if count > 0 { blank_host_is_typical(processor, code, world, count - 1) }
}

pub proof fn stores_stay_inside(
  processor: Processor,
  code: [Op],
  world: World,
  host: Host,
  count: Int,
) {
  require 0 <= count <= code.size, word.is_mask(world.mask), 1 <= world.origin <= world.mask

  spec traced = after(processor, code, world, host, count)
  claim traced.traps
    or traced.strays
    or every cell: u64 { cell <= last_cell(world) or not traced.stores.has(cell) }
  claim if host is :native { not traced.strays }

  decreases count

  if count > 0 { stores_stay_inside(processor, code, world, host, count - 1) }
}
