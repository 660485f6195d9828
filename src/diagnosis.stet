// Explains a symptom by pairs of states that differ in just one thing. There are three ways to
// find them:
// - Walk from the native state to the guest's real one, by switching each control register, then
//   the mapping and then the mode. If the two ends disagree, so do some neighbors on the way. This
//   explains a wrong ordinary result and a missed trap.
// - For a wrong privileged register, try the native state and the real one in both modes. That
//   shows a change that user mode makes or drops. If it shows neither, take the walk above.
// - After that, walk to the real state by switching just the other control registers, to name each
//   one that alters the change.
import ./machine { Bus, State }
import ./monitor
import ./processor { Processor, base, bound, supervisor }
import ./trial { Seen }
import ./witness { Scene, Symptom }

pub type Aspect = mode | mapping | control(register: Size)

pub fn Aspect.registers(self) -> List<Size> {
  match self {
    :mode => [supervisor]
    :mapping => [base, bound]
    :control(register) => [register]
  }
}

// A state's registers, and what the symptom's place holds after the instruction has run there.
pub data Reading { registers: List<u64>, seen: Seen }

pub type Fate = changed | kept | trapped

// `register` is the symptom's place.
pub fn Reading.fate_of(self, register: Size) -> Fate {
  :value(after) = @seen else return :trapped
  if after == @registers[register] { :kept } else { :changed }
}

pub data Contrast { aspect: Aspect, first: Reading, second: Reading }

fn Contrast.differs(self) -> Bool { @first.seen != @second.seen }

pub type Offense =
  | leaks             // An ordinary result depends on privileged state.
  | bypasses_mapping  // It depends on the mapping alone, and the call used a `phys` word.
  | misses_trap
  | is_ignored(register: Size)  // A change to a privileged register is silently dropped.
  | changes(register: Size)     // It changes a privileged register, even in user mode.

pub data Diagnosis { symptom: Symptom, offense: Offense, contrasts: List<Contrast> }

// A scene's call and its symptom, with the two states that the call is made in.
type Inquiry {
  processor: read Processor,
  scene: read Scene,
  symptom: Symptom,
  native: State,
  real_registers: List<u64>,  // The guest's memory is the same as the native machine's.
}

pub fn diagnose(processor: Processor, scene: Scene, symptom: Symptom) -> Diagnosis {
  native = scene.state(processor)
  real_registers = monitor.real_registers(processor, scene.layout, native.registers)
  inquiry = Inquiry { processor, scene, symptom, native, real_registers }
  if symptom is :wrong_value(:register(register))
      and processor.registers[register].is_privileged() {
    inquiry.explain_change(register)
  } else {
    inquiry.explain_result()
  }
}

// Explains a wrong value in an ordinary register or in memory, or a missed trap.
fn Inquiry.explain_result(self) -> Diagnosis {
  contrasts = @walk_from_native().filter(contrast => contrast.differs())
  offense: Offense = if @symptom is :missed_trap {
    :misses_trap
  } else if contrasts.all(contrast => contrast.aspect is :mapping) and @uses_phys() {
    :bypasses_mapping
  } else {
    :leaks
  }

  Diagnosis { symptom: @symptom, offense, contrasts }
}

// True if the call completes and reads or writes a `phys` word, natively or as a guest.
fn Inquiry.uses_phys(self) -> Bool {
  natively = monitor.native_step(@processor, @scene.layout, @native, @scene.call)
  hosted = monitor.guest_step(@processor, @scene.layout, @native, @scene.call).effect
  natively?.has_used_phys == true or hosted?.has_used_phys == true
}

// Explains a wrong value in a privileged register. The monitor's mapping and control values can
// decide whether a user-mode write traps, or what it writes. So this looks at the guest's real
// state as well as the native one.
fn Inquiry.explain_change(self, register: Size) -> Diagnosis {
  natively = @in_both_modes(@native.registers, @scene.layout.native_bus())
  hosted = @in_both_modes(@real_registers, @scene.layout.host_bus())
  changing = [natively, hosted].filter(contrast => contrast.second.fate_of(register) is :changed)
  offense: Offense = if changing.is_empty() { :is_ignored(register) } else { :changes(register) }

  var contrasts: List<Contrast> = if changing.first() is some(contrast) {
    [contrast]
  } else if natively.second.fate_of(register) is :kept {
    [natively]
  } else {
    @walk_from_native()
      .filter(contrast => contrast.first.fate_of(register) != contrast.second.fate_of(register))
  }

  for contrast in @walk_other_controls(register) {
    is_new = contrasts.all(earlier => earlier.aspect != contrast.aspect)
    if is_new and contrast.differs() { contrasts.push(contrast) }
  }

  Diagnosis { symptom: @symptom, offense, contrasts }
}

// Observes the call in supervisor mode, and then in user mode.
fn Inquiry.in_both_modes(self, take registers: List<u64>, bus: Bus) -> Contrast {
  registers[supervisor] = 1
  first = @observe(registers, bus)
  registers[supervisor] = 0
  Contrast { aspect: :mode, first, second: @observe(registers, bus) }
}

fn Inquiry.walk_from_native(self) -> List<Contrast> {
  aspects = control_aspects(@processor) + [Aspect.mapping, :mode]
  @walk(aspects, @native.registers, @scene.layout.native_bus())
}

// Starts from the real state, but with the guest's own value in every control register except the
// `charged` one.
fn Inquiry.walk_other_controls(self, charged: Size) -> List<Contrast> {
  aspects = control_aspects(@processor).filter(aspect => aspect != :control(charged))
  var registers = copy @real_registers
  for register in aspects.flat_map(aspect => aspect.registers()) {
    registers[register] = @native.registers[register]
  }

  @walk(aspects, registers, @scene.layout.host_bus())
}

fn control_aspects(processor: Processor) -> List<Aspect> {
  var aspects = List<Aspect>()
  for position, register in processor.registers {
    if register.role is :control(_) { aspects.push(:control(position)) }
  }

  aspects
}

// Switches one aspect after another to its real values, and observes the call before and after
// each.
fn Inquiry.walk(
  self,
  aspects: [Aspect],
  take registers: List<u64>,
  first_bus: Bus,
) -> List<Contrast> {
  var bus = first_bus, contrasts = List<Contrast>()
  for aspect in aspects {
    first = @observe(registers, bus)
    for register in aspect.registers() { registers[register] = @real_registers[register] }
    if aspect is :mapping { bus = @scene.layout.host_bus() }
    contrasts.push(Contrast { aspect, first, second: @observe(registers, bus) })
  }

  contrasts
}

fn Inquiry.observe(self, registers: [u64], bus: Bus) -> Reading {
  effect = machine.execute(@processor, @scene.call, registers, @native.memory, bus)
    else return Reading { registers, seen: :trap }
  :wrong_value(place) = @symptom else return Reading { registers, seen: :nothing }

  var after = copy @native
  after.apply(effect)
  Reading { registers, seen: :value(after.get(place)) }
}
