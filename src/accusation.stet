// The only way to accuse an instruction is to run a program both ways and see the results differ.
import ./monitor { Policy }
import ./processor { Processor }
import ./program { Program }
import ./trial { Outcome }

pub type Accusation { pub readonly program: Program, pub readonly outcomes: List<Outcome> }
  claim any outcome in @outcomes { outcome.native != outcome.guest }

pub fn confirm(processor: Processor, policy: Policy, program: Program) -> Accusation? {
  claim if result is some(made) {
    made.program == program and made.outcomes == trial.run_both(processor, policy, program)
  }

  claim (result is none)
    == trial.run_both(processor, policy, program).all(outcome => outcome.native == outcome.guest)

  outcomes = trial.run_both(processor, policy, program)
  if outcomes.any(outcome => outcome.differs()) { Accusation { program, outcomes } } else { none }
}
