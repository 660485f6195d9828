// The only way to accuse an instruction is to run a program both ways and see the results differ.
import ./processor { Processor }
import ./program { Program }
import ./trial { Row }

pub type Accusation { pub readonly program: Program, pub readonly rows: List<Row> }

pub fn confirm(processor: Processor, program: Program) -> Accusation? {
  rows = trial.run_both(processor, program)
  if rows.any(row => row.differs()) { Accusation { program, rows } } else { none }
}
