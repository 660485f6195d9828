// Explains a symptom by pairs of states that differ in just one thing.
//
// The native state becomes the guest's real one by changing each control register, then the mapping
// and then the mode. If the two ends disagree, so does at least one pair of neighbors on the way.
import ./machine { Bus, State }
import ./processor { Processor, base, bound, supervisor }
import ./trial { Seen }
import ./witness { Scene, Symptom }
import ./monitor

pub type Aspect = mode | mapping | control(register: Size)

// A state's registers, and what the symptom's place holds after the instruction has run there.
pub data Reading { registers: List<u64>, seen: Seen }

pub data Contrast { aspect: Aspect, first: Reading, second: Reading }

pub type Offense =
  | leaks             // An ordinary result depends on privileged state.
  | bypasses_mapping  // It depends on the mapping alone, and the call used a `phys` word.
  | misses_trap
  | is_ignored(register: Size)  // A change to a privileged register is silently dropped.
  | changes(register: Size)     // It changes a privileged register, even in user mode.

pub data Diagnosis { symptom: Symptom, offense: Offense, contrasts: List<Contrast> }

pub fn diagnose(processor: Processor, scene: Scene, symptom: Symptom) -> Diagnosis {
  if symptom is :wrong_value(:register(register))
      and processor.registers[register].is_privileged() {
    var found = diagnose_change(processor, scene, register)
    for pair in control_switches(processor, scene, register) {
      is_new = found.contrasts.all(earlier => earlier.aspect != pair.aspect)
      if is_new and pair.first.seen != pair.second.seen { found.contrasts.push(pair) }
    }

    return found
  }

  contrasts =
    neighbors(processor, scene, symptom).filter(pair => pair.first.seen != pair.second.seen)
  offense: Offense = if symptom is :missed_trap {
    :misses_trap
  } else if contrasts.all(pair => pair.aspect is :mapping) and uses_phys(processor, scene) {
    :bypasses_mapping
  } else {
    :leaks
  }

  Diagnosis { symptom, offense, contrasts }
}

// True if the call completes and reads or writes a `phys` word, natively or as a guest.
fn uses_phys(processor: Processor, scene: Scene) -> Bool {
  state = scene.state(processor)
  natively = monitor.native_step(processor, scene.layout, state, scene.call)
  hosted = monitor.guest_step(processor, scene.layout, state, scene.call).effect
  natively?.has_used_phys == true or hosted?.has_used_phys == true
}

// The monitor's mapping and control values can decide whether a user-mode write traps, or what it
// writes. So this looks at the guest's real state as well as the native one.
fn diagnose_change(processor: Processor, scene: Scene, register: Size) -> Diagnosis {
  symptom: Symptom = :wrong_value(:register(register))
  native = scene.state(processor)
  real = State {
    ..native,
    registers: monitor.real_registers(processor, scene.layout, native.registers),
  }

  natively = in_both_modes(processor, scene, symptom, native, scene.layout.native_bus())
  hosted = in_both_modes(processor, scene, symptom, real, scene.layout.host_bus())
  for pair in [natively, hosted] {
    if pair.second.fate_of(register) is :changed {
      return Diagnosis { symptom, offense: :changes(register), contrasts: [pair] }
    }
  }

  contrasts: List<Contrast> = if natively.second.fate_of(register) is :kept {
    [natively]
  } else {
    neighbors(processor, scene, symptom)
      .filter(pair => pair.first.fate_of(register) != pair.second.fate_of(register))
  }

  Diagnosis { symptom, offense: :is_ignored(register), contrasts }
}

type Fate = changed | kept | trapped

// `register` is the symptom's place.
fn Reading.fate_of(self, register: Size) -> Fate {
  :value(after) = @seen else return :trapped
  if after == @registers[register] { :kept } else { :changed }
}

// Observes a state in supervisor mode, and then in user mode.
fn in_both_modes(
  processor: Processor,
  scene: Scene,
  symptom: Symptom,
  take state: State,
  bus: Bus,
) -> Contrast {
  state.registers[supervisor] = 1
  first = observe(processor, scene, symptom, state, bus)
  state.registers[supervisor] = 0
  Contrast { aspect: :mode, first, second: observe(processor, scene, symptom, state, bus) }
}

// Returns each pair of neighbors on the way from the native state to the guest's real one.
fn neighbors(processor: Processor, scene: Scene, symptom: Symptom) -> List<Contrast> {
  aspects = control_aspects(processor) + [Aspect.mapping, :mode]
  switch_each(processor, scene, symptom, aspects, scene.state(processor), scene.layout.native_bus())
}

// Returns each pair of neighbors on the way to the guest's real state, from one that has the
// guest's own value in every control register but the `charged` one.
fn control_switches(processor: Processor, scene: Scene, charged: Size) -> List<Contrast> {
  aspects = control_aspects(processor).filter(aspect => aspect != :control(charged))
  native = scene.state(processor)
  var registers = monitor.real_registers(processor, scene.layout, native.registers)
  for register in aspects.flat_map(aspect => aspect.registers()) {
    registers[register] = native.registers[register]
  }

  symptom: Symptom = :wrong_value(:register(charged))
  switch_each(
    processor,
    scene,
    symptom,
    aspects,
    State { ..native, registers },
    scene.layout.host_bus(),
  )
}

fn control_aspects(processor: Processor) -> List<Aspect> {
  var aspects = List<Aspect>()
  for position, register in processor.registers {
    if register.role is :control(_) { aspects.push(:control(position)) }
  }

  aspects
}

// Gives a state the real values for one aspect after another, and observes it before and after
// each.
fn switch_each(
  processor: Processor,
  scene: Scene,
  symptom: Symptom,
  aspects: [Aspect],
  take state: State,
  first_bus: Bus,
) -> List<Contrast> {
  real = monitor.real_registers(processor, scene.layout, scene.state(processor).registers)
  var bus = first_bus, pairs = List<Contrast>()
  for aspect in aspects {
    first = observe(processor, scene, symptom, state, bus)
    for register in aspect.registers() { state.registers[register] = real[register] }
    if aspect is :mapping { bus = scene.layout.host_bus() }
    pairs.push(Contrast { aspect, first, second: observe(processor, scene, symptom, state, bus) })
  }

  pairs
}

pub fn Aspect.registers(self) -> List<Size> {
  match self {
    :mode => [supervisor]
    :mapping => [base, bound]
    :control(register) => [register]
  }
}

fn observe(
  processor: Processor,
  scene: Scene,
  symptom: Symptom,
  state: State,
  bus: Bus,
) -> Reading {
  effect = machine.execute(processor, scene.call, state.registers, state.memory, bus)
    else return Reading { registers: state.registers, seen: :trap }
  :wrong_value(place) = symptom else return Reading { registers: state.registers, seen: :nothing }

  var after = copy state
  after.apply(effect)
  Reading { registers: state.registers, seen: :value(after.get(place)) }
}
