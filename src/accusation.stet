// The only way to accuse an instruction is to run a program both ways and see the results differ.
import ./monitor { Policy }
import ./processor { Processor }
import ./program { Program }
import ./trial { Row }

pub type Accusation { pub readonly program: Program, pub readonly rows: List<Row> }
  claim any row in @rows { row.native != row.guest }

pub fn confirm(processor: Processor, policy: Policy, program: Program) -> Accusation? {
  claim if result is some(made) {
    made.program == program and made.rows == trial.run_both(processor, policy, program)
  }

  claim (result is none)
    == trial.run_both(processor, policy, program).all(row => row.native == row.guest)

  rows = trial.run_both(processor, policy, program)
  if rows.any(row => row.differs()) { Accusation { program, rows } } else { none }
}
