// Turns a case in which an instruction misbehaves into a tiny program that shows it.
import ./machine { Call, Place, State }
import ./monitor { Layout, Policy }
import ./pairs { Pair }
import ./processor { Processor, bound }
import ./program { Program, Step }
import ./sweep { Case }

// One call, and how the state that it's made in differs from a machine that has just booted.
pub data Scene { layout: Layout, settings: List<Setting>, call: Call }

pub spec fn Scene.stays_in_guest(self) -> Bool {
  every setting in @settings { @layout.has(setting.place) }
}

pub data Setting { place: Place, value: u64 }

// How a guest can tell that it isn't native.
pub type Symptom = missed_trap | wrong_value(Place)

pub fn scene_of(processor: Processor, position: Size, pair: Pair, case: Case) -> Scene {
  claim result.call.instruction == position and result.stays_in_guest()

  values = pair.circuit.evaluate(case)
  layout = Layout { origin: values[pair.origin], mask: processor.mask() }
  var settings = List<Setting>()
  for register, wire in pair.registers {
    settings.push(Setting { place: :register(register), value: values[wire] })
  }

  for content in pair.contents {
    cell = values[content.cell]
    if cell <= layout.last() {
      settings.push_unique(Setting { place: :cell(cell), value: values[content.value] })
    }
  }

  Scene {
    layout,
    settings,
    call: Call { instruction: position, operands: pair.operands.map(wire => values[wire]) },
  }
}

pub fn Scene.state(self, processor: Processor) -> State {
  var state = monitor.boot(processor, @layout)
  for setting in @settings { state.set(setting.place, setting.value) }
  state
}

// Returns none if the native machine and the guest agree.
pub fn Scene.symptom(self, processor: Processor, policy: Policy) -> Symptom? {
  claim if result is some(:wrong_value(place)) { @layout.has(place) }

  var native = @state(processor), guest = @state(processor)
  hosted = try policy.step(processor, @layout, guest, @call).effect
  natively = monitor.native_step(processor, @layout, native, @call) else return :missed_trap
  native.apply(natively)
  guest.apply(hosted)

  var places = List.filled_by(processor.registers.size, register => Place.register(register))
  for cell in natively.stores.keys() + hosted.stores.keys() {
    if cell <= @layout.last() { places.push(:cell(cell)) }
  }

  :wrong_value(try places.first_where(place => native.get(place) != guest.get(place)))
}

// Returns the plainest scene that it can find that still has a symptom.
pub fn simplify(processor: Processor, policy: Policy, take scene: Scene) -> Scene {
  claim result.call.instruction == old scene.call.instruction
  claim if (old scene).stays_in_guest() { result.stays_in_guest() }

  booted = monitor.boot(processor, scene.layout)
  scene.settings.retain(setting => booted.get(setting.place) != setting.value)
  loop {
    scene = first_plainer(processor, policy, scene) else return scene
  }
}

// Returns a scene that still has a symptom, with fewer settings, the usual layout in place of
// another, or a smaller number. Each is a whole copy, so they're made and tried one at a time.
fn first_plainer(processor: Processor, policy: Policy, scene: Scene) -> Scene? {
  claim if result is some(other) { other.call.instruction == scene.call.instruction }
  claim if result is some(other) and scene.stays_in_guest() { other.stays_in_guest() }

  for position in 0..scene.settings.size {
    other = Scene { ..scene, settings: scene.settings[..position] + scene.settings[position + 1..] }
    if other.has_symptom(processor, policy) { return other }
  }

  usual = Layout.usual(processor)
  fits = scene.settings.all(setting => usual.has(setting.place))
  if scene.layout != usual and fits {
    moved = Scene { ..scene, layout: usual }
    if moved.has_symptom(processor, policy) { return moved }

    // The layout may only matter because the bound runs past the end of a small guest's memory.
    widest = Setting { place: :register(bound), value: processor.mask() }
    others = scene.settings.filter(setting => setting.place != widest.place)
    widened = Scene { ..moved, settings: others + [widest] }
    if widened.has_symptom(processor, policy) { return widened }
  }

  for position, setting in scene.settings {
    for value in smaller_than(setting.value) {
      var other = scene
      other.settings[position].value = value
      if other.has_symptom(processor, policy) { return other }
    }
  }

  for position, operand in scene.call.operands {
    for value in smaller_than(operand) {
      var other = scene
      other.call.operands[position] = value
      if other.has_symptom(processor, policy) { return other }
    }
  }

  none
}

fn Scene.has_symptom(self, processor: Processor, policy: Policy) -> Bool {
  @symptom(processor, policy) is not none
}

fn smaller_than(number: u64) -> List<u64> { [0, 1, number / 2].filter(other => other < number) }

pub fn Scene.program(self, symptom: Symptom) -> Program {
  claim every step in result.steps {
    if step is :call(call) { call == @call }
  }

  claim if @stays_in_guest() and not (symptom is :wrong_value(place) and not @layout.has(place)) {
    result.stays_in_guest()
  }

  var steps = @settings.map(setting => Step.set(setting.place, setting.value))
  steps.push(:call(@call))
  if symptom is :wrong_value(place) { steps.push(:show(place)) }
  Program { layout: @layout, steps }
}
