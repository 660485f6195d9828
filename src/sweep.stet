// Searches a circuit's inputs for a case in which its last gate isn't 0.
part proofs/sweep

import parallel
import random
import ./circuit { Circuit, Signals, Wire }
import ./lanes { Lanes, Slots, lane_count }
import ./word { Bits, largest }

// The cases are numbered by an Int, so there can't be more bits than this.
pub type CountedBits = Int where 0 <= it <= 62

// A value for each input, by its id.
pub type Case = List<u64>

pub type SampleCount = Int where it >= 1

// Every case is tried if the inputs have at most `complete_bits` in all.
pub data Effort { complete_bits: CountedBits, samples: SampleCount, seed: Int }

// True if a search of this circuit isn't left to samples.
pub fn Effort.covers(self, circuit: Circuit) -> Bool { input_bits(circuit) <= @complete_bits }

// How much of the 2^bits cases a search covered.
pub type Coverage = complete(bits: Int) | sampled(samples: Int, bits: Int)

pub type Search = hit(Case) | clean(Coverage)

const batch_size = 64 * lane_count  // The cases that a core takes at a time.
const batches_in_round = 256

pub fn search(circuit: Circuit, effort: Effort) -> Search {
  claim if result is :clean(:complete(_)) { circuit.is_always_zero(circuit.gates.size - 1) }
  claim if effort.covers(circuit) { result is not :clean(:sampled(_, _)) }

  bits = input_bits(circuit)
  if effort.covers(circuit) {
    if try_all(circuit) is some(case) { :hit(case) } else { :clean(:complete(bits)) }
  } else {
    if try_samples(circuit, effort, fixed: Map()) is some(case) {
      :hit(case)
    } else {
      :clean(:sampled(effort.samples, bits))
    }
  }
}

// Samples the cases of `circuit` that agree with a case that was found for `other`, on the inputs
// that both read. They have to be cut from the same circuit.
pub fn search_near(circuit: Circuit, other: Circuit, found: Case, effort: Effort) -> Case? {
  var fixed = Map<Size, u64>()
  for id in circuit.input_ids().intersection(other.input_ids()) { fixed[id] = found[id] }

  // With nothing fixed, these would be the samples that `search` draws.
  if fixed.is_empty() { none } else { try_samples(circuit, effort, fixed) }
}

pub fn input_bits(circuit: Circuit) -> Int {
  claim result == bits_from(circuit, 0)

  circuit.gates.sum(gate => gate.input_bits())
}

// Gives each case a number, in which each input has a field. The first input gets the highest bits,
// and so is the last to change.
type Numbering {
  circuit: read Circuit,
  shifts: List<Int>,    // For each input's wire, where its field begins.
  moved_by: List<u64>,  // For each wire, the bits of a case's number that can affect it.
}
  claim bits_from(@circuit, 0) <= 62
  claim @shifts.size == @circuit.gates.size and @moved_by.size == @circuit.gates.size
  claim every wire, shift in @shifts { shift == bits_from(@circuit, wire + 1) }
  claim every wire in 0..@moved_by.size { has_dependencies(@circuit, @moved_by, wire) }

fn Numbering.new(circuit: Circuit) -> Numbering {
  require input_bits(circuit) <= 62

  var shifts = List<Int>(), moved_by = List<u64>(), shift = input_bits(circuit)
  for wire, gate in circuit.gates {
    invariant shift == bits_from(circuit, wire) and shift <= 62
    invariant shifts.size == wire and moved_by.size == wire
    invariant every i in 0..wire { shifts[i] == bits_from(circuit, i + 1) }
    invariant every i in 0..wire { has_dependencies(circuit, moved_by, i) }

    shift -= gate.input_bits()
    shifts.push(shift)
    moved_by.push(match gate {
      :constant(_) => 0
      :input(_, bits) => largest(bits) <<% shift
      :binary(_, x, y) => moved_by[x] | moved_by[y]
      :select(when, yes, no) => moved_by[when] | moved_by[yes] | moved_by[no]
    })
  }

  Numbering { circuit, shifts, moved_by }
}

// Tries every case, and returns the first that hits.
fn try_all(circuit: Circuit) -> Case? {
  claim if result is none { circuit.is_always_zero(circuit.gates.size - 1) }

  numbering = Numbering(circuit)
  count = 1 << input_bits(circuit)
  hit = first_hit(count.ceil_div(batch_size), batch => numbering.try_batch(count, batch))
  prove every number in 0..count {
    if hit is none { misses(circuit, number) }
  } by {
    prove numbering.try_batch(count, number / batch_size) is none
  }

  proof every_case_has_a_number(circuit)
  hit
}

fn Numbering.try_batch(self, count: Int, batch: Int) -> Case? {
  require 0 <= batch * batch_size < count <= 1 << 62
  claim if result is none {
    every number in 0..count {
      if number / batch_size == batch { misses(@circuit, number) }
    }
  }

  (start, end) = batch_range(count, batch)
  var wires = lanes.blank(@circuit), first = start
  while first < end {
    @compute_block(u64(first), first > start, edit wires)
    if hit_among(wires[wires.size - 1], end - first) is some(lane) {
      return case_of(@circuit, wire => wires[wire][lane])
    }

    prove every number in first..min(first + lane_count, end) { misses(@circuit, number) } by {
      prove wires[wires.size - 1][number - first] == 0
    }

    first += lane_count
  }

  none
}

// Fills `wires` with the block of cases that begins with `first`.
inline fn Numbering.compute_block(self, first: u64, has_previous: Bool, edit wires: [Lanes]) {
  proved require first % lane_count == 0 and wires.size == @circuit.gates.size
  proved require not has_previous
    or every wire, values in wires { is_block(@circuit, wire, first -% lane_count, values) }
  claim every wire, values in wires { is_block(@circuit, wire, first, values) }

  // From one block to the next, most of the number's bits stay the same, and so do most wires.
  changed = first ^ (first -% lane_count)
  for wire, gate in @circuit.gates {
    invariant every i in 0..wire { is_block(@circuit, i, first, wires[i]) }

    if has_previous and (@moved_by[wire] & changed) == 0 {
      proof block_is_unchanged(self, wire, first, wires[wire])
      continue
    }

    if gate is :input(_, bits) {
      lanes.count_from(first, @shifts[wire], largest(bits), edit wires[wire])
    } else {
      lanes.compute(gate, @circuit.mask, wires[..wire], edit wires[wire])
    }

    prove is_block(@circuit, wire, first, wires[wire])
  }
}

// An input whose id is in `fixed` has that value in every sample.
fn try_samples(circuit: Circuit, effort: Effort, fixed: Map<Size, u64>) -> Case? {
  (landmarks, slots) = (landmarks_of(circuit), Slots(circuit))
  first_hit(effort.samples.ceil_div(batch_size), batch => {
    (start, end) = batch_range(effort.samples, batch)
    var blocks = slots.blank(), rng = random.stream(effort.seed, start)
    for first in start..end by lane_count {
      // `previous` carries over, so that `draw` can give an input the value of the one before it.
      // The mode is the first input and has one bit, so going in reverse keeps a word from copying
      // that. Another order would also change which samples a seed gives, and so the reports.
      var previous = [u64(0); lane_count]
      for wire, gate in reverse circuit.gates {
        :input(id, bits) = gate else continue
        if fixed.get(id) is some(known) {
          previous.fill(known)
        } else {
          mask = largest(bits)
          for edit value in previous { value = draw(edit rng, bits, landmarks, value) & mask }
        }

        blocks[slots.of_wire[wire]] = previous
      }

      slots.compute_all(circuit, edit blocks)
      goal = blocks[slots.of_wire[circuit.gates.size - 1]]
      if hit_among(goal, end - first) is some(lane) {
        return case_of(circuit, wire => blocks[slots.of_wire[wire]][lane])
      }
    }

    none
  })
}

// Returns the values at which behavior is likeliest to change: the circuit's own constants, the
// ends and the middle of a word, and their neighbors.
fn landmarks_of(circuit: Circuit) -> List<u64> {
  var centers: List<u64> = [0, circuit.mask / 2], landmarks = Set<u64>()
  for gate in circuit.gates {
    if gate is :constant(value) { centers.push(value) }
  }

  for center in centers {
    landmarks.extend([(center -% 1) & circuit.mask, center, (center +% 1) & circuit.mask])
  }

  landmarks.keys()
}

// Evenly drawn words would almost never be small, equal to each other or equal to a constant.
inline fn draw(edit rng: random.Rng, bits: Bits, landmarks: [u64], other_input: u64) -> u64 {
  (choice, number) = (rng.next(), rng.next())
  small = (number & largest(bits)) >> Int(choice.mul_high(u64(bits)))
  landmark = landmarks[Int(choice.mul_high(u64(landmarks.size)))]
  [number, number, number, landmark, landmark, landmark, small, other_input][Int(choice & 7)]
}

// Returns where a batch starts and ends, among `count` cases.
fn batch_range(count: Int, batch: Int) -> (Int, Int) {
  start = batch * batch_size
  (start, start + min(batch_size, count - start))
}

// Only claims use this. To a proof it's none if the batch doesn't return, so true means that it
// did.
fn finds_nothing(try_batch: pure fn(Int) -> Case?, batch: Int) -> Bool? { try_batch(batch) is none }

// Searches `count` batches, on all cores. The answer doesn't depend on how many cores there are.
fn first_hit(count: Int, try_batch: pure fn(Int) -> Case?) -> Case? {
  claim if result is none {
    every batch in 0..count { finds_nothing(try_batch, batch) == true }
  }

  var done = 0
  while done < count {
    // The first round is short, since most faults show in the first few cases.
    round_start = done
    done += min(count - done, if done == 0 { 1 } else { batches_in_round })
    hits = parallel.filled_by(done - round_start, batch => try_batch(round_start + batch))
    for hit in hits {
      if hit is some(case) { return case }
    }
  }

  none
}

// Returns the first lane that hits, if it's among the first `count`.
fn hit_among(goal: Lanes, count: Int) -> Int? {
  claim if result is none {
    every lane in 0..min(count, lane_count) { goal[lane] == 0 }
  }

  lane = try lanes.first_nonzero(goal)
  if lane < count { lane } else { none }
}

fn case_of(circuit: Circuit, value_on: fn(Wire) -> u64) -> Case {
  var case = List.filled(circuit.input_count, u64(0))
  for wire, gate in circuit.gates {
    if gate is :input(id, _) { case[id] = value_on(wire) }
  }

  case
}
