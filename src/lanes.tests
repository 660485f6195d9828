import arrays
import random

test "wires that share slots give what the plain circuit gives" (seed: Int) {
  var rng = random.new(seed), whole = Circuit(255)
  _ = whole.input(8)
  for _ in 0..60 {
    [x, y, z] = arrays.map([0; 3], _ => Size(rng.below(whole.gates.size)))
    _ = match rng.below(6) {
      0 => whole.input(8)
      1 => whole.constant(rng.next() & 255)
      2 => whole.select(x, y, z)
      else => whole.binary(Operator.all[rng.below(Operator.all.size)], x, y)
    }
  }

  inputs = List.filled_by(whole.input_count, _ => rng.next() & 255)
  for goal, expected in whole.evaluate(inputs) {
    circuit = whole.cut_to(goal)
    slots = Slots(circuit, unshared: rng.below(8))
    var blocks = slots.blank()
    for wire, gate in circuit.gates {
      if gate is :input(id, _) { blocks[slots.of_wire[wire]].fill(inputs[id]) }
    }

    // One block of samples follows another, in the same slots.
    for _ in 0..2 {
      slots.compute_all(circuit, edit blocks)
      expect blocks[slots.of_wire[circuit.gates.size - 1]] == [expected; lane_count]
    }
  }
}
