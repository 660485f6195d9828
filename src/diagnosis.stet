// Explains a symptom by pairs of states that differ in just one thing.
//
// The native state becomes the guest's real one by changing each control register, then the mapping
// and then the mode. If the two ends disagree, so does at least one pair of neighbors on the way.
import ./machine { Bus, State }
import ./processor { Processor, base, bound, supervisor }
import ./trial { Seen }
import ./witness { Scene, Symptom }
import ./monitor

pub type Aspect = mode | mapping | control(register: Size)

// A state's registers, and what the symptom's place holds after the instruction has run there.
pub data Reading { registers: List<u64>, seen: Seen }

pub data Contrast { aspect: Aspect, first: Reading, second: Reading }

pub type Offense =
  | leaks  // An ordinary result depends on privileged state.
  | misses_trap
  | is_ignored(register: Size)  // A change to a privileged register is silently dropped.
  | changes(register: Size)     // It changes a privileged register, even in user mode.

pub data Diagnosis { symptom: Symptom, offense: Offense, contrasts: List<Contrast> }

pub fn diagnose(processor: Processor, scene: Scene, symptom: Symptom) -> Diagnosis {
  if symptom is :wrong_value(:register(register))
      and processor.registers[register].is_privileged() {
    return diagnose_change(processor, scene, register)
  }

  Diagnosis {
    symptom,
    offense: if symptom is :missed_trap { :misses_trap } else { :leaks },
    contrasts: neighbors(processor, scene, symptom)
      .filter(pair => pair.first.seen != pair.second.seen),
  }
}

fn diagnose_change(processor: Processor, scene: Scene, register: Size) -> Diagnosis {
  symptom: Symptom = :wrong_value(:register(register))
  var state = scene.state(processor)
  state.registers[supervisor] = 1
  as_supervisor = observe(processor, scene, symptom, state, scene.layout.native_bus())
  state.registers[supervisor] = 0
  as_user = observe(processor, scene, symptom, state, scene.layout.native_bus())

  is_changed = as_user.seen is :value(after) and after != state.registers[register]
  Diagnosis {
    symptom,
    offense: if is_changed { :changes(register) } else { :is_ignored(register) },
    contrasts: [Contrast { aspect: :mode, first: as_supervisor, second: as_user }],
  }
}

// Returns each pair of neighbors on the way from the native state to the guest's real one.
fn neighbors(processor: Processor, scene: Scene, symptom: Symptom) -> List<Contrast> {
  var aspects = List<Aspect>()
  for position, register in processor.registers {
    if register.role is :control(_) { aspects.push(:control(position)) }
  }

  aspects.extend([Aspect.mapping, :mode])

  var state = scene.state(processor), bus = scene.layout.native_bus(), pairs = List<Contrast>()
  real = monitor.real_registers(processor, scene.layout, state.registers)
  for aspect in aspects {
    first = observe(processor, scene, symptom, state, bus)
    for register in aspect.registers() { state.registers[register] = real[register] }
    if aspect is :mapping { bus = scene.layout.host_bus() }
    pairs.push(Contrast { aspect, first, second: observe(processor, scene, symptom, state, bus) })
  }

  pairs
}

pub fn Aspect.registers(self) -> List<Size> {
  match self {
    :mode => [supervisor]
    :mapping => [base, bound]
    :control(register) => [register]
  }
}

fn observe(
  processor: Processor,
  scene: Scene,
  symptom: Symptom,
  state: State,
  bus: Bus,
) -> Reading {
  effect = machine.execute(processor, scene.call, state.registers, state.memory, bus)
    else return Reading { registers: state.registers, seen: :trap }
  :wrong_value(place) = symptom else return Reading { registers: state.registers, seen: :nothing }

  var after = copy state
  after.apply(effect)
  Reading { registers: state.registers, seen: :value(after.get(place)) }
}
