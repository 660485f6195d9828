// Searches a circuit's inputs for a case in which its last gate isn't 0.
import parallel
import ./circuit { Circuit, Wire }
import ./lanes { Lanes, lane_count }
import ./word { Bits, largest }

// The cases are numbered by an Int, so there can't be more bits than this.
pub type CountedBits = Int where 0 <= it <= 62

// A value for each input, by its id.
pub type Case = List<u64>

const batch_size = 64 * lane_count  // The cases that a core takes at a time.
const batches_in_round = 256

// An input's bits within the number of a case.
data Field { wire: Wire, shift: Int, bits: Bits }

// The first input gets the highest bits, and so is the last to change.
fn fields_of(circuit: Circuit) -> List<Field> {
  var fields = List<Field>(), shift = 0
  for wire, gate in reverse circuit.gates {
    :input(_, bits) = gate else continue
    fields.push(Field { wire, shift, bits })
    shift += bits
  }

  fields
}

pub fn input_bits(circuit: Circuit) -> Int { fields_of(circuit).sum(field => field.bits) }

// Tries every case, and returns the first that hits.
pub fn try_all(circuit: Circuit) -> Case? {
  fields = fields_of(circuit)
  moved_by = dependencies(circuit, fields)
  first_hit(1 << CountedBits(input_bits(circuit)), (start, end) => {
    var wires = lanes.blank(circuit)
    for first in start..end by lane_count {
      // From one block to the next, most of the number's bits stay the same, and so do most wires.
      changed = u64(first) ^ (u64(first) -% lane_count)
      for field in fields {
        if first > start and (moved_by[field.wire] & changed) == 0 { continue }
        lanes.count_from(u64(first), field.shift, largest(field.bits), edit wires[field.wire])
      }

      for wire, gate in circuit.gates {
        if first > start and (moved_by[wire] & changed) == 0 { continue }
        lanes.compute(gate, circuit.mask, wires[..wire], edit wires[wire])
      }

      if hit_among(circuit, wires, end - first) is some(case) { return case }
    }

    none
  })
}

// Returns, for each wire, the bits of a case's number that can affect it.
fn dependencies(circuit: Circuit, fields: [Field]) -> List<u64> {
  var moved_by = List.filled(circuit.gates.size, u64(0))
  for field in fields { moved_by[field.wire] = largest(field.bits) << field.shift }
  for wire, gate in circuit.gates {
    for source in gate.sources() { moved_by[wire] |= moved_by[source] }
  }

  moved_by
}

// Searches `count` cases in batches, on all cores. The answer doesn't depend on how many there are.
fn first_hit(count: Int, search: pure fn(Int, Int) -> Case?) -> Case? {
  var done = 0
  while done < count {
    // The first round is short, since most faults show in the first few cases.
    round_start = done
    done += min(count - done, if done == 0 { batch_size } else { batch_size * batches_in_round })
    hits = parallel.filled_by((done - round_start).ceil_div(batch_size), batch => {
      start = round_start + batch * batch_size
      search(start, start + min(batch_size, done - start))
    })

    for hit in hits {
      if hit is some(case) { return case }
    }
  }

  none
}

// Returns the first hit in a block, if it's among the first `count` lanes.
fn hit_among(circuit: Circuit, wires: [Lanes], count: Int) -> Case? {
  lane = try lanes.first_nonzero(wires[wires.size - 1])
  if lane >= count { return none }

  var case = List.filled(circuit.input_count, u64(0))
  for wire, gate in circuit.gates {
    if gate is :input(id, _) { case[id] = wires[wire][lane] }
  }

  case
}
