// Runs a program twice, natively and as a guest, and records what each run shows.
import ./machine { Effect, State }
import ./monitor { Layout, Policy, Route }
import ./processor { Processor }
import ./program { Program, Step }

// The visible result of a step. After a trap, the program goes on with its next step.
pub type Seen = nothing | value(u64) | trap

// What one step showed in each run. `route` is none for the console's steps.
pub data Outcome { native: Seen, guest: Seen, route: Route? = none }

pub fn Outcome.differs(self) -> Bool { @native != @guest }

// True if a guest can never take this step without the monitor.
pub spec fn is_imitated(processor: Processor, step: Step) -> Bool {
  if step is :call(call) { monitor.traps_in_user_mode(processor, call.instruction) } else { true }
}

// Returns an outcome for each of the program's steps.
pub fn run_both(processor: Processor, policy: Policy, program: Program) -> List<Outcome> {
  claim if every step in program.steps { is_imitated(processor, step) } {
    every outcome in result { outcome.native == outcome.guest }
  }

  var native = monitor.boot(processor, program.layout)
  var guest = monitor.boot(processor, program.layout)
  var outcomes = List<Outcome>()
  for step in program.steps {
    outcomes.push(step_both(processor, policy, program.layout, step, edit native, edit guest))
  }

  outcomes
}

fn step_both(
  processor: Processor,
  policy: Policy,
  layout: Layout,
  step: Step,
  edit native: State,
  edit guest: State,
) -> Outcome {
  claim if is_imitated(processor, step) and identical(old native, old guest) {
    identical(native, guest) and result.native == result.guest
  }

  match step {
    :set(place, value) => {
      native.set(place, value)
      guest.set(place, value)
      Outcome { native: :nothing, guest: :nothing }
    }
    :show(place) => Outcome { native: :value(native.get(place)), guest: :value(guest.get(place)) }
    :call(call) => {
      natively = monitor.native_step(processor, layout, native, call)
      hosted = policy.step(processor, layout, guest, call)
      Outcome {
        native: finish(edit native, natively),
        guest: finish(edit guest, hosted.effect),
        route: hosted.route,
      }
    }
  }
}

fn finish(edit state: State, effect: Effect?) -> Seen {
  state.apply(effect else return :trap)
  :nothing
}
