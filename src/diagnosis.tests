import random
import ./description
import ./helpers { with_rows }
import ./machine { Call, Place }
import ./model
import ./monitor { Layout, Policy }
import ./witness { Setting }

// Diagnoses a row's instruction, called with b = 2 on a machine that has just booted.
fn summary(row: Str) -> (Offense, List<(Aspect, Seen, Seen)>) {
  processor = with_rows(row)
  scene = Scene {
    layout: Layout.usual(processor),
    settings: [Setting { place: Place.register(4), value: 2 }],
    call: Call { instruction: 0, operands: [] },
  }

  found =
    diagnose(processor, scene, scene.symptom(processor, Policy {}) else panic("the row misbehaves"))
  (
    found.offense,
    found.contrasts.map(contrast => (contrast.aspect, contrast.first.seen, contrast.second.seen)),
  )
}

const level = 6

test summary {
  "X | never | a = supervisor"                              => (:leaks, [(:mode, :value(1), :value(0))])
  "X | never | a = base + b"                                => (:leaks, [(:mapping, :value(2), :value(66))])
  "X | never | phys[0] = b"                                 => (:bypasses_mapping, [(:mapping, :value(2), :value(0))])
  `X | never | a = base; if not b { b = phys[0] }`          => (:leaks, [(:mapping, :value(0), :value(64))])
  `X | never | a = base; if user { let t = phys[0] }`       => (:bypasses_mapping, [(:mapping, :value(0), :value(64))])
  `X | never | a = base; if supervisor { let t = phys[0] }` => (:bypasses_mapping, [(:mapping, :value(0), :value(64))])
  "X | never and phys[0] | a = base"                        => (:bypasses_mapping, [(:mapping, :value(0), :value(64))])
  "X | never | a = phys[0] + base + user"                   => (:leaks, [(:mapping, :value(0), :value(64)), (:mode, :value(64), :value(65))])
  "X | never | a = level + user"                            => (:leaks, [(:control(level), :value(0), :value(1)), (:mode, :value(1), :value(2))])
  "X | base == 0 |"                                         => (:misses_trap, [(:mapping, :trap, :nothing)])
  "X | never | level = b"                                   => (:changes(level), [(:mode, :value(2), :value(2))])
  `X | never | if supervisor { level = b }`                 => (:is_ignored(level), [(:mode, :value(2), :value(0))])
  "X | never | supervisor = 0"                              => (:is_ignored(supervisor), [(:mode, :value(0), :value(0))])
}

fn Reading.changes(self, register: Size) -> Bool {
  @seen is :value(after) and after != @registers[register]
}

fn Reading.leaves(self, register: Size) -> Bool { @seen == :value(@registers[register]) }

// True if the charge fits what the guest did to the real processor, and the states that are shown
// bear it out.
fn Diagnosis.is_fair(self, processor: Processor, scene: Scene) -> Bool {
  state = scene.state(processor)
  real = monitor.real_registers(processor, scene.layout, state.registers)
  effect = machine.execute(processor, scene.call, real, state.memory, scene.layout.host_bus())
    else panic("an instruction that trapped has no symptom")
  readings = @contrasts.flat_map(contrast => [contrast.first, contrast.second])
  match @offense {
    :changes(register) =>
      readings.any(reading => reading.registers[supervisor] == 0 and reading.changes(register))
    :is_ignored(register) => effect.registers[register] == real[register]
      and readings.any(reading => reading.changes(register))
      and readings.any(reading => reading.leaves(register))
    :leaks | :bypasses_mapping | :misses_trap => not @contrasts.is_empty()
      and @contrasts.all(contrast => contrast.first.seen != contrast.second.seen)
  }
}

fn Contrast.differs_only_in_its_aspect(self) -> Bool {
  @first.registers != @second.registers and every i, value in @first.registers {
    @aspect.registers().has(i) or value == @second.registers[i]
  }
}

// The processor has 2-bit words, and any operands have one bit.
fn random_scene(processor: Processor, edit rng: random.Rng) -> Scene {
  Scene {
    layout: Layout { origin: u64(rng.between(1, 3)), mask: 3 },
    settings: List.filled_by(processor.registers.size, register => Setting {
      place: :register(register),
      value: rng.next() & processor.registers[register].mask(),
    }),
    call: Call {
      instruction: 0,
      operands: processor.instructions[0].operands.map(_ => rng.next() % 2),
    },
  }
}

test "an explanation fits what the guest did, and its states bear it out" (seed: Int) {
  var rng = random.new(seed)
  for _ in 0..20 {
    source = model.random_privileged_row(edit rng).source("X")
    processor = description.parse("{model.heading}{source}")
    for _ in 0..10 {
      scene = random_scene(processor, edit rng)
      found = diagnose(processor, scene, scene.symptom(processor, Policy {}) else continue)
      expect (source, found.is_fair(processor, scene)) == (source, true)
      expect found.contrasts.all(contrast => contrast.differs_only_in_its_aspect())
    }
  }
}

const controls = [3, 4, 5]  // The positions of `c`, `d` and `e`.

// A table whose row sets a privileged register, as three control registers decide.
fn random_control_table(edit rng: random.Rng) -> Text {
  names: List<Str> = ["c", "d", "e", "supervisor", "base"]
  [rule, first, second] =
    List.filled_by(3, _ => "{names[rng.below(4)]} == {rng.below(2)}") else panic("there are three")
  (joiner, target, value) = (["and", "or"][rng.below(2)], names[rng.below(5)], names[rng.below(5)])
  """
    processor P
    word 2
    control c:1 = {rng.below(2)}, d:1 = {rng.below(2)}, e = {rng.below(4)}
    X | user and {rule} and {rng.below(2)} | if {first} {joiner} {second} \{ {target} = ~{value} }
    """
}

test "each control register whose value for the monitor alters a change has one pair" (seed: Int) {
  var rng = random.new(seed)
  for _ in 0..100 {
    source = random_control_table(edit rng)
    processor = description.parse(source)
    scene = random_scene(processor, edit rng)
    found = diagnose(processor, scene, scene.symptom(processor, Policy {}) else continue)
    :changes(charged) | :is_ignored(charged) = found.offense else continue

    // The real registers, if the monitor had only loaded its control registers before `end`.
    believed = scene.state(processor).registers
    states = List.filled_by(7, end => {
      var real = monitor.real_registers(processor, scene.layout, believed)
      for later in controls.filter(other => other >= end and other != charged) {
        real[later] = believed[later]
      }

      effect = machine.execute(processor, scene.call, real, Map(), scene.layout.host_bus())
      seen: Seen = if effect is some(done) { :value(done.registers[charged]) } else { :trap }
      Reading { registers: real, seen }
    })

    // The pairs about the charge itself come first. Any of those for a control register has the
    // native mapping, whose base is never the real one.
    earlier = found.contrasts.filter(contrast => {
      contrast.aspect is not :control(_) or contrast.first.registers[base] == believed[base]
    })

    expected = controls
      .filter(control => states[control].seen != states[control + 1].seen)
      .filter(control => earlier.all(contrast => contrast.aspect != :control(Size(control))))
      .map(control => Contrast {
        aspect: :control(Size(control)),
        first: states[control],
        second: states[control + 1],
      })

    expect (source, found.contrasts) == (source, earlier + expected)
    expect found.is_fair(processor, scene)
  }
}
