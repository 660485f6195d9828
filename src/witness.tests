import random
import ./description
import ./model
import ./processor { Modes, supervisor }
import ./word { Bits, largest }

test "the circuit and the machine agree on any case, at any word size" (
  seed: Int,
  bits: Bits,
  modes: Modes,
) {
  var rng = random.new(seed)
  source = model.random_row(edit rng).source("X")
  processor = description.parse("{model.heading.replace("word 2", "word {max(bits, 2)}")}{source}")
  pair = pairs.build(processor, processor.instructions[0], modes)
  for _ in 0..50 {
    var case = List<u64>()
    for gate in pair.circuit.gates {
      :input(_, width) = gate else continue
      near_zero = rng.next() % 4
      case.push([near_zero, near_zero, ~near_zero, rng.next()][rng.below(4)] & largest(width))
    }

    values = pair.circuit.evaluate(case)
    scene = scene_of(processor, 0, pair, case)

    // A scene leaves the monitor's memory blank, but the other two questions don't.
    var state = scene.state(processor)
    for content in pair.contents {
      state.set(:cell(values[content.cell]), values[content.value])
    }

    expect modes is :both or state.registers[supervisor] == 0
    step = monitor.guest_step(processor, scene.layout, state, scene.call)
    expect (values[pair.diverges] != 0) == (scene.symptom(processor, Policy {}) is not none)
    expect (values[pair.escapes] != 0) == (step.route is :escaped)
    if values[pair.passes_trap_rule] == 0 { expect step.route is :imitated }
  }
}
