// A calculation on words with no branches, so that it can be run on many states side by side.
part proofs/circuit

import ./word { Bits, Operator, is_mask, largest }
import ./world { Run, Source, World }

// A gate's result, by the gate's position. A gate only reads earlier gates.
pub type Wire = Size

pub type Gate =
  | constant(u64)
  | input(id: Size, bits: Bits)
  | binary(Operator, Wire, Wire)
  | select(when: Wire, yes: Wire, no: Wire)

pub type Circuit {
  pub readonly mask: u64,
  pub readonly gates: List<Gate> = [],
  pub readonly input_count: Size = 0,
  wires: Map<Gate, Wire> = Map(),  // Asking for the same gate twice gives the same wire.
  // What the input on each wire stands for.
  sources: ProofOnly<SpecMap<Wire, Source>> = proof_only(SpecMap<Wire, Source>()),
}
  claim is_mask(@mask)
  claim every wire, gate in @gates { gate.fits(wire, @mask) }
  claim every gate, wire in @wires { @gates.get(wire) == gate }
  claim every wire: Wire {
    if @sources.get(wire) is some(:cell(address)) { address < wire }
  }

// True if the gate only reads wires before `wire`, and brings in no more than a word.
pub fn Gate.fits(self, wire: Wire, mask: u64) -> Bool {
  match self {
    :constant(value) => value <= mask
    :input(_, bits) => largest(bits) <= mask
    :binary(_, x, y) => x < wire and y < wire
    :select(when, yes, no) => when < wire and yes < wire and no < wire
  }
}

// A value for each wire.
pub spec data Signals { values: List<u64> }

pub spec fn Signals.on(self, wire: Int) -> u64 { @values.get(wire) else 0 }

// True if the gate can give `value`. An input can give any number of its width.
pub spec fn Gate.gives(self, value: u64, signals: Signals, mask: u64) -> Bool {
  match self {
    :constant(known) => value == known
    :input(_, bits) => value <= largest(bits)
    :binary(operator, x, y) => value == operator.apply(signals.on(x), signals.on(y), mask)
    :select(when, yes, no) => value == signals.on(if signals.on(when) != 0 { yes } else { no })
  }
}

// True if these are the circuit's signals in some case.
pub spec fn Circuit.allows(self, signals: Signals) -> Bool {
  (every value in signals.values { value <= @mask })
    and (every wire, gate in @gates { gate.gives(signals.on(wire), signals, @mask) })
}

// True if no values of the inputs make the wire anything but 0.
pub spec fn Circuit.is_always_zero(self, wire: Int) -> Bool {
  every signals: Signals {
    if @allows(signals) { signals.on(wire) == 0 }
  }
}

// True if these are the circuit's signals when each input has its source's value, or as much of
// that as fits.
pub spec fn Circuit.follows(self, run: Run) -> Bool {
  opaque

  claim if result { @allows(run.signals) and run.world.mask == @mask }

  @allows(run.signals) and run.world.mask == @mask and every wire, gate in @gates {
    if gate is :input(_, bits) { run.on(wire) == @input_in(run, Wire(wire), bits) }
  }
}

// True if this circuit grew from `earlier`, so that what's known of its wires is still true.
pub spec fn Circuit.extends(self, earlier: Circuit) -> Bool {
  @mask == earlier.mask and every run: Run {
    if @follows(run) { earlier.follows(run) }
  }
}

spec fn Circuit.input_in(self, run: Run, wire: Wire, bits: Bits) -> u64 {
  min(run.value_of(@sources.get(wire) else :unnamed), largest(bits))
}

pub fn Circuit.new(mask: u64) -> Circuit {
  require is_mask(mask)

  Circuit { mask }
}

fn Circuit.add(edit self, gate: Gate) -> Wire {
  claim @extends(old self)
  claim every run: Run {
    if @follows(run) { gate.gives(run.on(result), run.signals, @mask) }
  }

  if @wires.get(gate) is some(wire) { wire } else { @append(gate) }
}

fn Circuit.append(edit self, gate: Gate) -> Wire {
  require gate.fits(@gates.size, @mask)

  wire = @gates.size
  @gates.push(gate)
  @wires[gate] = wire
  wire
}

pub fn Circuit.constant(edit self, value: u64) -> Wire {
  claim @extends(old self)
  claim every run: Run {
    if @follows(run) { run.on(result) == value }
  }

  @add(:constant(value))
}

pub fn Circuit.input(edit self, bits: Bits, source: Source = :unnamed) -> Wire {
  require if source is :cell(address) { address < @gates.size } else { true }
  claim @extends(old self)
  claim every run: Run {
    if @follows(run) { run.on(result) == min(run.value_of(source), largest(bits)) }
  }

  id = @input_count
  @input_count += 1
  @sources = proof_only(@sources.with_entry(@gates.size, source))
  @append(:input(id, bits))
}

pub fn Circuit.known_value(self, wire: Wire) -> u64? {
  claim every run: Run {
    if @follows(run) and result is some(value) { run.on(wire) == value }
  }

  if @gates[wire] is :constant(value) { value } else { none }
}

pub fn Circuit.binary(edit self, operator: Operator, x: Wire, y: Wire) -> Wire {
  claim @extends(old self)
  claim every run: Run {
    if @follows(run) {
      run.on(result) == operator.apply(run.on(x), run.on(y), @mask)
    }
  }

  match (@known_value(x), @known_value(y)) {
    (some(left), some(right)) => return @constant(operator.apply(left, right, @mask))
    (some(known), none) => if @shortcut(operator, known, y) is some(wire) { return wire }
    (none, some(known)) => if @shortcut(operator, known, x) is some(wire) { return wire }
    (none, none) => if operator is :equal and @are_apart(x, y) { return @constant(0) }
  }

  @add(:binary(operator, x, y))
}

// True if the wires are a fixed distance apart, as the addresses `a + 1` and `a + 2` are. Without
// this, an instruction that uses n such words would compare n² pairs of them in every case.
fn Circuit.are_apart(self, x: Wire, y: Wire) -> Bool {
  claim every run: Run {
    if @follows(run) and result { run.on(x) != run.on(y) }
  }

  (left, right) = (@as_sum(x), @as_sum(y))
  left.root == right.root and left.offset != right.offset
}

data Sum { root: Wire, offset: u64 }

// Splits a wire into an earlier one and the constants that were added to it.
fn Circuit.as_sum(self, wire: Wire) -> Sum {
  claim result.offset <= @mask
  claim every run: Run {
    if @follows(run) {
      run.on(wire) == (run.on(result.root) +% result.offset) & @mask
    }
  }

  var sum = Sum { root: wire, offset: 0 }

  // With no offset, the sum is the wire itself, which already fits in a word.
  prove every run: Run {
    if @follows(run) { (run.on(wire) +% 0) & @mask == run.on(wire) }
  } by {
    prove run.on(wire) <= @mask
  }

  while @gates[sum.root] is :binary(operator, x, y) {
    invariant sum.offset <= @mask
    invariant every run: Run {
      if @follows(run) { run.on(wire) == (run.on(sum.root) +% sum.offset) & @mask }
    }

    (root, step) = match (operator, @known_value(x), @known_value(y)) {
      (:add | :subtract, _, some(known)) => (x, known)
      (:add, some(known), _) => (y, known)
      else => break
    }

    prove every run: Run {
      if @follows(run) {
        run.on(wire) == (run.on(root) +% operator.apply(sum.offset, step, @mask)) & @mask
      }
    } by {
      prove run.on(sum.root) == operator.apply(run.on(root), step, @mask)
      offsets_add_up(operator, run.on(root), step, sum.offset, @mask)
    }

    sum = Sum { root, offset: operator.apply(sum.offset, step, @mask) }
  }

  sum
}

// Simplifies an operator that has one known operand, on either side.
fn Circuit.shortcut(edit self, operator: Operator, known: u64, other: Wire) -> Wire? {
  claim @extends(old self)
  claim every run: Run {
    if @follows(run) and result is some(wire) {
      run.on(wire) == operator.apply(known, run.on(other), @mask)
        and run.on(wire) == operator.apply(run.on(other), known, @mask)
    }
  }

  is_test = @gates[other] is :binary(inner, _, _) and inner.is_test
  match operator {
    :both if known == 0 => @constant(0)
    :either if known != 0 => @constant(1)
    :both | :either if is_test => other
    :add if known == 0 => other
    :bit_and if known == @mask => other
    else => none
  }
}

pub fn Circuit.select(edit self, when: Wire, yes: Wire, no: Wire) -> Wire {
  claim @extends(old self)
  claim every run: Run {
    if @follows(run) {
      run.on(result) == if run.is_set(when) { run.on(yes) } else { run.on(no) }
    }
  }

  if @known_value(when) is some(known) {
    return if known != 0 { yes } else { no }
  }

  @add(:select(when, yes, no))
}

pub fn Circuit.negate(edit self, x: Wire) -> Wire {
  claim @extends(old self)
  claim every run: Run {
    if @follows(run) { run.on(result) == u64(not run.is_set(x)) }
  }

  zero = @constant(0)
  @binary(:equal, x, zero)
}

// Returns the part of the circuit that `goal` depends on. Its last gate is the goal, and its inputs
// keep their ids.
pub fn Circuit.cut_to(self, goal: Wire) -> Circuit {
  claim if result.is_always_zero(result.gates.size - 1) { @is_always_zero(goal) }
  claim if @bits_read_by(goal) returns bits { result.gates.sum(gate => gate.input_bits()) == bits }

  is_needed = @needed_by(goal)

  // A cut is only searched, so its gates aren't entered in `wires`, which would take far longer.
  var cut = Circuit { mask: @mask, input_count: @input_count }, moved = Map<Wire, Wire>()
  spec var kept = List<Wire>()
  for wire in 0..goal + 1 {
    invariant is_cut_of(cut, self, kept)
    invariant every from, to in moved { kept.get(to) == from }
    invariant wire <= goal or kept.last() == goal
    invariant cut.gates.sum(gate => gate.input_bits()) == needed_bits(self, is_needed, wire)

    if not is_needed[wire] { continue }
    spec kept = kept + [wire]
    cut.gates.push(match @gates[wire] {
      :binary(operator, x, y) => :binary(operator, moved[x], moved[y])
      :select(when, yes, no) => :select(moved[when], moved[yes], moved[no])
      :constant(_) | :input(_, _) => @gates[wire]
    })

    moved[wire] = cut.gates.size - 1
  }

  proof cut_keeps_every_case(cut, self, kept)
  cut
}

// Returns the width of all the inputs that `goal` depends on. It's far quicker than making the cut.
pub fn Circuit.bits_read_by(self, goal: Wire) -> Int {
  claim result == needed_bits(self, @needed_by(goal), goal + 1)

  is_needed = @needed_by(goal)
  var bits = 0
  for wire in 0..goal + 1 {
    if is_needed[wire] { bits += @gates[wire].input_bits() }
  }

  bits
}

// Says for each wire, as far as `goal`, whether the goal depends on it.
fn Circuit.needed_by(self, goal: Wire) -> List<Bool> {
  claim result.get(goal) == true

  var is_needed = List.filled(goal + 1, false)
  is_needed[goal] = true
  for wire in reverse 0..=goal {
    if not is_needed[wire] { continue }
    for source in @gates[wire].sources() { is_needed[source] = true }
  }

  is_needed
}

// Returns a circuit with the same wires, which has all of this one's cases and maybe more, but
// often needs far fewer input bits once it's cut. A wire that can only be 0 becomes a constant, and
// one bit that's worked out from wider values, as `a == b` or `a >> 63` is, becomes an input.
pub fn Circuit.loosened(self) -> Circuit {
  claim every signals: Signals {
    if @allows(signals) { result.allows(signals) }
  }

  var loose = Circuit { mask: @mask, input_count: @input_count }, possible = List<u64>()
  for wire, gate in @gates {
    invariant loose.mask == @mask and loose.gates.size == wire and possible.size == wire
    invariant every signals: Signals {
      if @allows(signals) { loose.allows(signals) and signals.are_within(possible) }
    }

    bits = @possible_bits(gate, possible)
    reads_wider =
      gate.sources().any(source => possible[source] > 1 and @known_value(source) is none)
    _ = if bits == 0 {
      loose.append(:constant(0))
    } else if bits == 1 and reads_wider {
      loose.input(1)
    } else {
      loose.append(gate)
    }

    possible.push(bits)
  }

  loose
}

// Returns a circuit with the same wires, in which each of `freed` is an input that's a word wide.
// So it has all of this one's cases, and maybe more.
pub fn Circuit.with_inputs_at(self, freed: [Wire], word: Bits) -> Circuit {
  require largest(word) == @mask
  claim every signals: Signals {
    if @allows(signals) { result.allows(signals) }
  }

  var gates = copy @gates
  for position, wire in freed { gates[wire] = :input(@input_count + position, word) }
  Circuit { mask: @mask, gates, input_count: @input_count + freed.size }
}

// Returns a mask of the bits that a gate may set, given one for each earlier wire.
fn Circuit.possible_bits(self, gate: Gate, possible: [u64]) -> u64 {
  claim every signals: Signals, value: u64 {
    if @allows(signals) and signals.are_within(possible) and gate.gives(value, signals, @mask) {
      word.is_within(value, result)
    }
  }

  match gate {
    :constant(value) => value
    :input(_, bits) => largest(bits)
    :binary(operator, x, y) =>
      operator.possible_bits(possible[x], possible[y], @known_value(y), @mask)
    :select(_, yes, no) => possible[yes] | possible[no]
  }
}

pub fn Circuit.input_ids(self) -> Set<Size> {
  Set.of(@gates.filter_map(gate => if gate is :input(id, _) { id } else { none }))
}

pub fn Gate.input_bits(self) -> Int {
  if self is :input(_, bits) { bits } else { 0 }
}

pub fn Gate.sources(self) -> List<Wire> {
  match self {
    :constant(_) | :input(_, _) => []
    :binary(_, x, y) => [x, y]
    :select(when, yes, no) => [when, yes, no]
  }
}

// True if there's a value for each input's id, and it fits.
pub spec fn Circuit.is_case(self, inputs: [u64]) -> Bool {
  every gate in @gates {
    if gate is :input(id, bits) { id < inputs.size and inputs[id] <= largest(bits) }
  }
}

// Returns the value on each wire, given a value for each input's id.
pub fn Circuit.evaluate(self, inputs: [u64]) -> List<u64> {
  claim if @is_case(inputs) { @allows(Signals { values: result }) }

  var values = List<u64>()
  for gate in @gates {
    values.push(match gate {
      :constant(value) => value
      :input(id, _) => inputs[id]
      :binary(operator, x, y) => operator.apply(values[x], values[y], @mask)
      :select(when, yes, no) => if values[when] != 0 { values[yes] } else { values[no] }
    })
  }

  values
}
