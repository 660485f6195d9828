// Why a complete search misses nothing: every case has a number, and every number is tried.
part of sweep

// The bits of the inputs from this wire on.
spec fn bits_from(circuit: Circuit, wire: Int) -> Int {
  claim result >= 0

  if 0 <= wire <= circuit.gates.size {
    circuit.gates[wire..].sum(gate => gate.input_bits())
  } else {
    0
  }
}

proof fn bits_step(circuit: Circuit, wire: Int) {
  require 0 <= wire < circuit.gates.size
  claim bits_from(circuit, wire) == circuit.gates[wire].input_bits() + bits_from(circuit, wire + 1)
  claim bits_from(circuit, wire) <= bits_from(circuit, 0)
}

// Where an input's field begins in a case's number.
spec fn shift_of(circuit: Circuit, wire: Int) -> Int {
  claim 0 <= result < 64

  min(bits_from(circuit, wire + 1), 63)
}

// A wire's value in the case with this number.
spec fn value_in(circuit: Circuit, number: u64, wire: Int) -> u64 {
  decreases wire

  gate = circuit.gates.get(wire) else return 0
  if not gate.fits(Size(wire), circuit.mask) { return 0 }
  match gate {
    :constant(value) => value
    :input(_, bits) => (number >> shift_of(circuit, wire)) & largest(bits)
    :binary(operator, x, y) =>
      operator.apply(value_in(circuit, number, x), value_in(circuit, number, y), circuit.mask)
    :select(when, yes, no) => if value_in(circuit, number, when) != 0 {
      value_in(circuit, number, yes)
    } else {
      value_in(circuit, number, no)
    }
  }
}

spec fn misses(circuit: Circuit, number: Int) -> Bool {
  0 <= number <= u64.max_value() and value_in(circuit, u64(number), circuit.gates.size - 1) == 0
}

// True if `values` are the wire's in the block of cases that begins with `first`.
spec fn is_block(circuit: Circuit, wire: Int, first: u64, values: Lanes) -> Bool {
  every lane in 0..lane_count { values[lane] == value_in(circuit, first +% u64(lane), wire) }
}

// True if the wire is moved by just its own field, or by whatever moves the wires that it reads.
spec fn has_dependencies(circuit: Circuit, moved_by: [u64], wire: Int) -> Bool {
  gate = circuit.gates.get(wire) else return false
  wire < moved_by.size
    and gate.fits(Size(wire), circuit.mask)
    and moved_by[wire] == match gate {
      :constant(_) => 0
      :input(_, bits) => largest(bits) <<% shift_of(circuit, wire)
      :binary(_, x, y) => moved_by[x] | moved_by[y]
      :select(when, yes, no) => moved_by[when] | moved_by[yes] | moved_by[no]
    }
}

proof fn field_is_unchanged(one: u64, other: u64, mask: u64, shift: Int) {
  require 0 <= shift < 64, (mask <<% shift) & (one ^ other) == 0
  claim (one >> shift) & mask == (other >> shift) & mask by bits
}

proof fn parts_are_clear(one: u64, other: u64, changed: u64) {
  require (one | other) & changed == 0
  claim one & changed == 0 and other & changed == 0
}

proof fn value_is_unchanged(numbering: Numbering, wire: Int, one: u64, other: u64) {
  require 0 <= wire < numbering.moved_by.size, numbering.moved_by[wire] & (one ^ other) == 0
  claim value_in(numbering.circuit, one, wire) == value_in(numbering.circuit, other, wire)
  decreases wire

  match numbering.circuit.gates[wire] {
    :constant(_) => {}
    :input(_, bits) =>
      field_is_unchanged(one, other, largest(bits), shift_of(numbering.circuit, wire))
    :binary(_, x, y) => {
      value_is_unchanged(numbering, x, one, other)
      value_is_unchanged(numbering, y, one, other)
    }
    :select(when, yes, no) => {
      moved_by = numbering.moved_by
      parts_are_clear(moved_by[when] | moved_by[yes], moved_by[no], one ^ other)
      value_is_unchanged(numbering, when, one, other)
      value_is_unchanged(numbering, yes, one, other)
      value_is_unchanged(numbering, no, one, other)
    }
  }
}

proof fn block_is_unchanged(numbering: Numbering, wire: Int, first: u64, values: Lanes) {
  require 0 <= wire < numbering.moved_by.size, first % lane_count == 0
  require numbering.moved_by[wire] & (first ^ (first -% lane_count)) == 0
  require is_block(numbering.circuit, wire, first -% lane_count, values)
  claim is_block(numbering.circuit, wire, first, values)

  prove every lane in 0..lane_count {
    values[lane] == value_in(numbering.circuit, first +% u64(lane), wire)
  } by {
    value_is_unchanged(numbering, wire, first +% u64(lane), first -% lane_count +% u64(lane))
  }
}

// The number whose fields hold the inputs before `wire`.
spec fn number_of(circuit: Circuit, signals: Signals, wire: Int) -> u64 {
  decreases wire

  gate = circuit.gates.get(wire - 1) else return 0
  higher = number_of(circuit, signals, wire - 1)
  :input(_, bits) = gate else return higher
  if bits < 64 { (higher <<% bits) | signals.on(wire - 1) } else { 0 }
}

proof fn field_is_added(higher: u64, higher_bits: Int, value: u64, bits: Bits) {
  require 0 <= higher_bits,
    higher_bits + bits <= 62,
    higher >> higher_bits == 0,
    value <= largest(bits)
  claim ((higher <<% bits) | value) >> (higher_bits + bits) == 0 by bits
  claim ((higher <<% bits) | value) >> bits == higher by bits
  claim ((higher <<% bits) | value) & largest(bits) == value by bits
}

proof fn shifts_add_up(number: u64, first: Int, second: Int) {
  require 0 <= first, 0 <= second, first + second < 64
  claim (number >> first) >> second == number >> (first + second) by bits
}

proof fn number_fits(circuit: Circuit, signals: Signals, wire: Int) {
  require circuit.allows(signals), bits_from(circuit, 0) <= 62, 0 <= wire <= circuit.gates.size
  claim bits_from(circuit, wire) <= bits_from(circuit, 0)
  claim number_of(circuit, signals, wire) >> (bits_from(circuit, 0) - bits_from(circuit, wire)) == 0
  decreases wire

  if wire > 0 {
    number_fits(circuit, signals, wire - 1)
    if circuit.gates[wire - 1] is :input(_, bits) {
      field_is_added(
        number_of(circuit, signals, wire - 1),
        bits_from(circuit, 0) - bits_from(circuit, wire - 1),
        signals.on(wire - 1),
        bits,
      )
    }
  }
}

proof fn number_has_fields(circuit: Circuit, signals: Signals, wire: Int) {
  require circuit.allows(signals), bits_from(circuit, 0) <= 62, 0 <= wire <= circuit.gates.size
  claim bits_from(circuit, wire) <= 62
  claim number_of(circuit, signals, circuit.gates.size) >> bits_from(circuit, wire)
    == number_of(circuit, signals, wire)
  claim if circuit.gates.get(wire) is some(:input(_, _)) {
    value_in(circuit, number_of(circuit, signals, circuit.gates.size), wire) == signals.on(wire)
  }

  decreases circuit.gates.size - wire

  if wire < circuit.gates.size {
    number_has_fields(circuit, signals, wire + 1)
    number_fits(circuit, signals, wire)
    bits_step(circuit, wire)
    if circuit.gates[wire] is :input(_, bits) {
      field_is_added(
        number_of(circuit, signals, wire),
        bits_from(circuit, 0) - bits_from(circuit, wire),
        signals.on(wire),
        bits,
      )
      shifts_add_up(
        number_of(circuit, signals, circuit.gates.size),
        bits_from(circuit, wire + 1),
        bits,
      )
    }
  }
}

proof fn number_gives_signals(circuit: Circuit, signals: Signals, wire: Int) {
  require circuit.allows(signals), bits_from(circuit, 0) <= 62, 0 <= wire < circuit.gates.size
  claim value_in(circuit, number_of(circuit, signals, circuit.gates.size), wire) == signals.on(wire)
  decreases wire

  match circuit.gates[wire] {
    :constant(_) => {}
    :input(_, _) => number_has_fields(circuit, signals, wire)
    :binary(_, x, y) => {
      number_gives_signals(circuit, signals, x)
      number_gives_signals(circuit, signals, y)
    }
    :select(when, yes, no) => {
      number_gives_signals(circuit, signals, when)
      number_gives_signals(circuit, signals, yes)
      number_gives_signals(circuit, signals, no)
    }
  }
}

proof fn every_case_has_a_number(circuit: Circuit) {
  require bits_from(circuit, 0) <= 62
  claim if every number in 0..1 << bits_from(circuit, 0) { misses(circuit, number) } {
    circuit.is_always_zero(circuit.gates.size - 1)
  }

  if circuit.gates.size > 0
      and every number in 0..1 << bits_from(circuit, 0) { misses(circuit, number) } {
    prove every signals: Signals {
      if circuit.allows(signals) { signals.on(circuit.gates.size - 1) == 0 }
    } by {
      number_fits(circuit, signals, circuit.gates.size)
      number_gives_signals(circuit, signals, circuit.gates.size - 1)
    }
  }
}
