// Searches a circuit's inputs for a case in which its last gate isn't 0.
import parallel
import random
import ./circuit { Circuit, Wire }
import ./lanes { Lanes, lane_count }
import ./word { Bits, largest }

// The cases are numbered by an Int, so there can't be more bits than this.
pub type CountedBits = Int where 0 <= it <= 62

// A value for each input, by its id.
pub type Case = List<u64>

pub type SampleCount = Int where it >= 1

// Every case is tried if the inputs have at most `complete_bits` in all.
pub data Effort { complete_bits: CountedBits, samples: SampleCount, seed: Int }

// How much of the 2^bits cases a search covered.
pub type Coverage = complete(bits: Int) | sampled(samples: Int, bits: Int)

pub type Search = hit(Case) | clean(Coverage)

const batch_size = 64 * lane_count  // The cases that a core takes at a time.
const batches_in_round = 256

pub fn search(circuit: Circuit, effort: Effort) -> Search {
  claim if result is :clean(:complete(_)) { try_all(circuit) is none }

  bits = input_bits(circuit)
  if bits <= effort.complete_bits {
    if try_all(circuit) is some(case) { :hit(case) } else { :clean(:complete(bits)) }
  } else {
    if try_samples(circuit, effort) is some(case) {
      :hit(case)
    } else {
      :clean(:sampled(effort.samples, bits))
    }
  }
}

// An input's bits within the number of a case.
data Field { wire: Wire, shift: Int, bits: Bits }

// The first input gets the highest bits, and so is the last to change.
fn fields_of(circuit: Circuit) -> List<Field> {
  var fields = List<Field>(), shift = 0
  for wire, gate in reverse circuit.gates {
    :input(_, bits) = gate else continue
    fields.push(Field { wire, shift, bits })
    shift += bits
  }

  fields
}

fn input_bits(circuit: Circuit) -> Int { fields_of(circuit).sum(field => field.bits) }

// Tries every case, and returns the first that hits.
fn try_all(circuit: Circuit) -> Case? {
  fields = fields_of(circuit)
  moved_by = dependencies(circuit, fields)
  first_hit(1 << CountedBits(input_bits(circuit)), (start, end) => {
    var wires = lanes.blank(circuit)
    for first in start..end by lane_count {
      // From one block to the next, most of the number's bits stay the same, and so do most wires.
      changed = u64(first) ^ (u64(first) -% lane_count)
      for field in fields {
        if first > start and (moved_by[field.wire] & changed) == 0 { continue }
        lanes.count_from(u64(first), field.shift, largest(field.bits), edit wires[field.wire])
      }

      for wire, gate in circuit.gates {
        if first > start and (moved_by[wire] & changed) == 0 { continue }
        lanes.compute(gate, circuit.mask, wires[..wire], edit wires[wire])
      }

      if hit_among(circuit, wires, end - first) is some(case) { return case }
    }

    none
  })
}

// Returns, for each wire, the bits of a case's number that can affect it.
fn dependencies(circuit: Circuit, fields: [Field]) -> List<u64> {
  var moved_by = List.filled(circuit.gates.size, u64(0))
  for field in fields { moved_by[field.wire] = largest(field.bits) << field.shift }
  for wire, gate in circuit.gates {
    for source in gate.sources() { moved_by[wire] |= moved_by[source] }
  }

  moved_by
}

fn try_samples(circuit: Circuit, effort: Effort) -> Case? {
  fields = fields_of(circuit)
  landmarks = landmarks_of(circuit)
  first_hit(effort.samples, (start, end) => {
    var wires = lanes.blank(circuit), rng = random.stream(effort.seed, start)
    for first in start..end by lane_count {
      var previous = [u64(0); lane_count]
      for field in fields {
        mask = largest(field.bits)
        for edit value in previous { value = draw(edit rng, field.bits, landmarks, value) & mask }
        wires[field.wire] = previous
      }

      for wire, gate in circuit.gates {
        lanes.compute(gate, circuit.mask, wires[..wire], edit wires[wire])
      }

      if hit_among(circuit, wires, end - first) is some(case) { return case }
    }

    none
  })
}

// Returns the values at which behavior is likeliest to change: the circuit's own constants, the
// ends and the middle of a word, and their neighbors.
fn landmarks_of(circuit: Circuit) -> List<u64> {
  var centers: List<u64> = [0, circuit.mask / 2], landmarks = Set<u64>()
  for gate in circuit.gates {
    if gate is :constant(value) { centers.push(value) }
  }

  for center in centers {
    landmarks.extend([(center -% 1) & circuit.mask, center, (center +% 1) & circuit.mask])
  }

  landmarks.keys()
}

// Evenly drawn words would almost never be small, equal to each other or equal to a constant.
inline fn draw(edit rng: random.Rng, bits: Bits, landmarks: [u64], other_input: u64) -> u64 {
  (choice, number) = (rng.next(), rng.next())
  small = (number & largest(bits)) >> Int(choice.mul_high(u64(bits)))
  landmark = landmarks[Int(choice.mul_high(u64(landmarks.size)))]
  [number, number, number, landmark, landmark, landmark, small, other_input][Int(choice & 7)]
}

// Searches `count` cases in batches, on all cores. The answer doesn't depend on how many there are.
fn first_hit(count: Int, try_batch: pure fn(Int, Int) -> Case?) -> Case? {
  var done = 0
  while done < count {
    // The first round is short, since most faults show in the first few cases.
    round_start = done
    done += min(count - done, if done == 0 { batch_size } else { batch_size * batches_in_round })
    hits = parallel.filled_by((done - round_start).ceil_div(batch_size), batch => {
      start = round_start + batch * batch_size
      try_batch(start, start + min(batch_size, done - start))
    })

    for hit in hits {
      if hit is some(case) { return case }
    }
  }

  none
}

// Returns the first hit in a block, if it's among the first `count` lanes.
fn hit_among(circuit: Circuit, wires: [Lanes], count: Int) -> Case? {
  lane = try lanes.first_nonzero(wires[wires.size - 1])
  if lane >= count { return none }

  var case = List.filled(circuit.input_count, u64(0))
  for wire, gate in circuit.gates {
    if gate is :input(id, _) { case[id] = wires[wire][lane] }
  }

  case
}
