// Runs a circuit on a block of cases at once, with a vector lane for each. Probing spends nearly
// all of its time here.
import ./circuit { Circuit, Gate }
import ./word { Operator }

pub const lane_bits = 8
pub const lane_count = 1 << lane_bits

// One wire's value in each case of a block.
pub type Lanes = [u64; lane_count]

pub fn blank(circuit: Circuit) -> List<Lanes> {
  List.filled(circuit.gates.size, [u64(0); lane_count])
}

// Lets wires take turns in a few blocks, since one for each wire of a large circuit would take
// gigabytes. A wire gives up its slot once the last gate that reads it has been computed, unless
// it's an input.
pub type Slots { pub readonly of_wire: List<Size>, count: Size }

// Taking turns costs a copy for each gate, which only pays once the blocks outgrow the cache. So
// the first `unshared` wires get new slots.
pub fn Slots.new(circuit: Circuit, unshared: Size = 256) -> Slots {
  var reads_left = List.filled(circuit.gates.size, 0)
  for gate in circuit.gates {
    for source in gate.sources() { reads_left[source] += 1 }
  }

  var slots = Slots { of_wire: [], count: 0 }, free = List<Size>()
  for gate in circuit.gates {
    for source in gate.sources() {
      reads_left[source] -= 1
      if reads_left[source] == 0 and circuit.gates[source] is not :input(_, _) {
        free.push(slots.of_wire[source])
      }
    }

    // The inputs are all filled in first, so theirs can't have been used before.
    reused = if gate is :input(_, _) or slots.count < unshared { none } else { free.pop() }
    slots.of_wire.push(reused else slots.count)
    if reused is none { slots.count += 1 }
  }

  slots
}

pub fn Slots.blank(self) -> List<Lanes> { List.filled(@count, [u64(0); lane_count]) }

// Computes every gate, given `blocks` whose slots for the inputs have been filled in.
pub fn Slots.compute_all(self, circuit: Circuit, edit blocks: [Lanes]) {
  // If no slot is shared, each wire's slot is its position, and a gate is computed in place.
  if @count == circuit.gates.size {
    for wire, gate in circuit.gates {
      compute(gate, circuit.mask, blocks[..wire], edit blocks[wire])
    }

    return
  }

  // Otherwise a gate reads its sources from their slots. Its own slot may be one of those, so it's
  // computed on the side and then copied in.
  var out = [u64(0); lane_count]
  for wire, gate in circuit.gates {
    in_slots: Gate = match gate {
      :input(_, _) => continue
      :constant(_) => gate
      :binary(operator, x, y) => :binary(operator, @of_wire[x], @of_wire[y])
      :select(when, yes, no) => :select(@of_wire[when], @of_wire[yes], @of_wire[no])
    }

    compute(in_slots, circuit.mask, blocks, edit out)
    blocks[@of_wire[wire]] = out
  }
}

// Computes one gate from the `earlier` wires. An input's lanes are left as they are.
pub simd fn compute(gate: Gate, mask: u64, earlier: [Lanes], edit out: Lanes) {
  claim every lane in 0..lane_count {
    match gate {
      :input(_, _) => out[lane] == (old out)[lane]
      :constant(value) => out[lane] == value
      :binary(operator, x, y) =>
        out[lane] == operator.apply(earlier[x][lane], earlier[y][lane], mask)
      :select(when, yes, no) =>
        out[lane] == earlier[if earlier[when][lane] != 0 { yes } else { no }][lane]
    }
  }

  match gate {
    :input(_, _) => {}
    :constant(value) => out.fill(value)
    :select(when, yes, no) => choose(earlier[when], earlier[yes], earlier[no], edit out)

    // Naming each operator gives it a loop of its own, which can be vectorized.
    :binary(operator, left, right) => {
      x = earlier[left]
      y = earlier[right]
      match operator {
        :add => combine(:add, x, y, mask, edit out)
        :subtract => combine(:subtract, x, y, mask, edit out)
        :multiply => combine(:multiply, x, y, mask, edit out)
        :divide => combine(:divide, x, y, mask, edit out)
        :remainder => combine(:remainder, x, y, mask, edit out)
        :bit_and => combine(:bit_and, x, y, mask, edit out)
        :bit_or => combine(:bit_or, x, y, mask, edit out)
        :bit_xor => combine(:bit_xor, x, y, mask, edit out)
        :shift_left => combine(:shift_left, x, y, mask, edit out)
        :shift_right => combine(:shift_right, x, y, mask, edit out)
        :equal => combine(:equal, x, y, mask, edit out)
        :unequal => combine(:unequal, x, y, mask, edit out)
        :below => combine(:below, x, y, mask, edit out)
        :at_most => combine(:at_most, x, y, mask, edit out)
        :both => combine(:both, x, y, mask, edit out)
        :either => combine(:either, x, y, mask, edit out)
      }
    }
  }
}

inline fn combine(operator: Operator, x: Lanes, y: Lanes, mask: u64, edit out: Lanes) {
  claim every lane in 0..lane_count { out[lane] == operator.apply(x[lane], y[lane], mask) }

  for lane in 0..lane_count { out[lane] = operator.apply(x[lane], y[lane], mask) }
}

inline fn choose(when: Lanes, yes: Lanes, no: Lanes, edit out: Lanes) {
  for lane in 0..lane_count {
    out[lane] = if when[lane] != 0 { yes[lane] } else { no[lane] }
  }
}

// Gives each lane a field of its case's number. The block's cases are numbered from `first`.
pub simd fn count_from(first: u64, shift: Int, mask: u64, edit out: Lanes) {
  require 0 <= shift < 64
  claim every lane in 0..lane_count { out[lane] == ((first +% u64(lane)) >> shift) & mask }

  for lane in 0..lane_count { out[lane] = ((first +% u64(lane)) >> shift) & mask }
}

pub simd fn first_nonzero(values: Lanes) -> Int? {
  claim result == values.find_where(value => value != 0)

  var merged: u64 = 0
  for lane in 0..lane_count {
    invariant if merged == 0 {
      every earlier in 0..lane { values[earlier] == 0 }
    }

    merged |= values[lane]
  }

  if merged == 0 { none } else { values.find_where(value => value != 0) }
}

test "each lane gets what the plain circuit gives" (x: u64, y: u64, bits: word.Bits) {
  mask = word.largest(bits)
  for operator in Operator.all {
    var circuit = Circuit(mask)
    (left, right) = (circuit.input(bits), circuit.input(bits))
    result = circuit.binary(operator, left, right)
    one = circuit.constant(1)
    _ = circuit.select(result, one, right)

    var wires = blank(circuit)
    count_from(x, 0, mask, edit wires[left])
    count_from(y, 2, mask, edit wires[right])
    for wire, gate in circuit.gates { compute(gate, mask, wires[..wire], edit wires[wire]) }
    for lane in 0..lane_count by 17 {
      expect wires.map(values => values[lane])
        == circuit.evaluate([wires[left][lane], wires[right][lane]])
    }
  }
}
