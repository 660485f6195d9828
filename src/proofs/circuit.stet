// Why the claims in circuit.stet hold.
part of circuit

// `kept` has, for each of the cut's wires, the one in `whole` that it came from.
spec fn is_cut_of(cut: Circuit, whole: Circuit, kept: [Wire]) -> Bool {
  cut.mask == whole.mask
    and kept.size == cut.gates.size
    and every wire, gate in cut.gates { whole.gates.get(kept[wire]) == gate.rewired(kept) }
}

spec fn Gate.rewired(self, to: [Wire]) -> Gate {
  match self {
    :binary(operator, x, y) => :binary(operator, to.get(x) else 0, to.get(y) else 0)
    :select(when, yes, no) => :select(to.get(when) else 0, to.get(yes) else 0, to.get(no) else 0)
    :constant(_) | :input(_, _) => self
  }
}

// The width of the needed inputs among the first `count` wires.
spec fn needed_bits(circuit: Circuit, is_needed: [Bool], count: Int) -> Int {
  decreases count

  gate = circuit.gates.get(count - 1) else return 0
  earlier = needed_bits(circuit, is_needed, count - 1)
  if is_needed.get(count - 1) == true { earlier + gate.input_bits() } else { earlier }
}

proof fn cut_keeps_every_case(cut: Circuit, whole: Circuit, kept: [Wire]) {
  require is_cut_of(cut, whole, kept), kept.size > 0
  claim if cut.is_always_zero(kept.size - 1) { whole.is_always_zero(kept[kept.size - 1]) }

  prove every signals: Signals {
    if whole.allows(signals) and cut.is_always_zero(kept.size - 1) {
      signals.on(kept[kept.size - 1]) == 0
    }
  } by {
    picked = Signals { values: kept.map(wire => signals.on(wire)) }
    prove every i in 0..kept.size { picked.on(i) == signals.on(kept[i]) }
    prove cut.allows(picked)
  }
}

// True if none of the first wires sets a bit that its mask in `possible` lacks.
spec fn Signals.are_within(self, possible: [u64]) -> Bool {
  every wire, bits in possible { word.is_within(@on(wire), bits) }
}

// A constant can move from the root of a sum to its offset.
proof fn offsets_add_up(operator: Operator, root: u64, step: u64, offset: u64, mask: u64) {
  require is_mask(mask), operator is :add | :subtract
  require root <= mask, step <= mask, offset <= mask
  claim (operator.apply(root, step, mask) +% offset) & mask
    == (root +% operator.apply(offset, step, mask)) & mask

  word.results_wrap_once(root, step, mask)
  word.results_wrap_once(offset, step, mask)
  word.results_wrap_once(operator.apply(root, step, mask), offset, mask)
  word.results_wrap_once(root, operator.apply(offset, step, mask), mask)
}

// The signals on the first `count` wires, worked out in order.
spec fn first_signals(circuit: Circuit, world: World, count: Int) -> Signals {
  decreases count

  gate = circuit.gates.get(count - 1) else return Signals { values: [] }
  earlier = first_signals(circuit, world, count - 1)
  value = match gate {
    :constant(value) => value
    :input(_, bits) => circuit.input_in(Run { world, signals: earlier }, Wire(count - 1), bits)
    :binary(operator, x, y) => operator.apply(earlier.on(x), earlier.on(y), circuit.mask)
    :select(when, yes, no) => earlier.on(if earlier.on(when) != 0 { yes } else { no })
  }

  Signals { values: earlier.values + [value] }
}

pub spec fn Circuit.run_in(self, world: World) -> Run {
  Run { world, signals: first_signals(self, world, @gates.size) }
}

spec fn is_right_at(circuit: Circuit, run: Run, wire: Wire) -> Bool {
  gate = circuit.gates.get(wire) else return false
  gate.gives(run.on(wire), run.signals, circuit.mask)
    and if gate is :input(_, bits) {
      run.on(wire) == circuit.input_in(run, wire, bits)
    } else {
      true
    }
}

proof fn first_signals_are_right(circuit: Circuit, world: World, count: Int) {
  require 0 <= count <= circuit.gates.size

  spec signals = first_signals(circuit, world, count)
  claim signals.values.size == count
  claim every value in signals.values { value <= circuit.mask }
  claim every wire in 0..count { is_right_at(circuit, Run { world, signals }, Wire(wire)) }

  decreases count

  if count > 0 {
    first_signals_are_right(circuit, world, count - 1)
    earlier = first_signals(circuit, world, count - 1)
    prove every wire in 0..count - 1 { signals.on(wire) == earlier.on(wire) }
  }
}

// Whatever a world holds, some case of the circuit stands for it.
pub proof fn every_world_has_a_run(circuit: Circuit, world: World) {
  require world.mask == circuit.mask
  claim circuit.follows(circuit.run_in(world))

  first_signals_are_right(circuit, world, circuit.gates.size)
}
