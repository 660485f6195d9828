// A calculation on words with no branches, so that it can be run on many states side by side.
import ./word { Bits, Operator }

// A gate's result, by the gate's position. A gate only reads earlier gates.
pub type Wire = Size

pub type Gate =
  | constant(u64)
  | input(id: Size, bits: Bits)
  | binary(Operator, Wire, Wire)
  | select(when: Wire, yes: Wire, no: Wire)

pub type Circuit {
  pub readonly mask: u64,
  pub readonly gates: List<Gate> = [],
  pub readonly input_count: Size = 0,
  wires: Map<Gate, Wire> = Map(),  // Asking for the same gate twice gives the same wire.
}

pub fn Circuit.new(mask: u64) -> Circuit { Circuit { mask } }

fn Circuit.add(edit self, gate: Gate) -> Wire {
  if @wires.get(gate) is some(wire) { return wire }
  wire = @gates.size
  @gates.push(gate)
  @wires[gate] = wire
  wire
}

pub fn Circuit.constant(edit self, value: u64) -> Wire { @add(:constant(value)) }

pub fn Circuit.input(edit self, bits: Bits) -> Wire {
  id = @input_count
  @input_count += 1
  @add(:input(id, bits))
}

pub fn Circuit.known_value(self, wire: Wire) -> u64? {
  if @gates[wire] is :constant(value) { value } else { none }
}

pub fn Circuit.binary(edit self, operator: Operator, x: Wire, y: Wire) -> Wire {
  match (@known_value(x), @known_value(y)) {
    (some(left), some(right)) => return @constant(operator.apply(left, right, @mask))
    (some(known), none) => if @shortcut(operator, known, y) is some(wire) { return wire }
    (none, some(known)) => if @shortcut(operator, known, x) is some(wire) { return wire }
    (none, none) => {}
  }

  @add(:binary(operator, x, y))
}

// Simplifies an operator that has one known operand, on either side.
fn Circuit.shortcut(edit self, operator: Operator, known: u64, other: Wire) -> Wire? {
  is_test = @gates[other] is :binary(inner, _, _) and inner.is_test
  match operator {
    :both if known == 0 => @constant(0)
    :either if known != 0 => @constant(1)
    :both | :either if is_test => other
    :add if known == 0 => other
    :bit_and if known == @mask => other
    else => none
  }
}

pub fn Circuit.select(edit self, when: Wire, yes: Wire, no: Wire) -> Wire {
  if @known_value(when) is some(known) {
    return if known != 0 { yes } else { no }
  }

  @add(:select(when, yes, no))
}

pub fn Circuit.negate(edit self, x: Wire) -> Wire {
  zero = @constant(0)
  @binary(:equal, x, zero)
}

// Returns the part of the circuit that `goal` depends on. Its last gate is the goal, and its inputs
// keep their ids.
pub fn Circuit.cut_to(self, goal: Wire) -> Circuit {
  var is_needed = List.filled(goal + 1, false)
  is_needed[goal] = true
  for wire in reverse 0..=goal {
    if not is_needed[wire] { continue }
    for source in @gates[wire].sources() { is_needed[source] = true }
  }

  var cut = Circuit { mask: @mask, input_count: @input_count }, moved = Map<Wire, Wire>()
  for wire in 0..=goal {
    if not is_needed[wire] { continue }
    moved[wire] = cut.add(match @gates[wire] {
      :binary(operator, x, y) => :binary(operator, moved[x], moved[y])
      :select(when, yes, no) => :select(moved[when], moved[yes], moved[no])
      :constant(_) | :input(_, _) => @gates[wire]
    })
  }

  cut
}

pub fn Gate.sources(self) -> List<Wire> {
  match self {
    :constant(_) | :input(_, _) => []
    :binary(_, x, y) => [x, y]
    :select(when, yes, no) => [when, yes, no]
  }
}

// Returns the value on each wire, given a value for each input's id.
pub fn Circuit.evaluate(self, inputs: [u64]) -> List<u64> {
  var values = List<u64>()
  for gate in @gates {
    values.push(match gate {
      :constant(value) => value
      :input(id, _) => inputs[id]
      :binary(operator, x, y) => operator.apply(values[x], values[y], @mask)
      :select(when, yes, no) => if values[when] != 0 { values[yes] } else { values[no] }
    })
  }

  values
}
