// canhost: can this processor host a guest? README.md describes the commands and their files.
import cli
import io
import system
import ./description
import ./line { Mistake }
import ./listing
import ./monitor { Policy }
import ./plan
import ./probe
import ./processor { Processor }
import ./program
import ./report
import ./sweep { CountedBits, Effort, SampleCount }
import ./trial

// Finds the instructions that keep a processor from hosting a virtual machine.
data Options { command: Command }

type Command =
  // test each instruction, and demonstrate those that fail
  | probe(table: cli.File, EffortOptions, MonitorOptions)
  // run a program natively and as a guest
  | run(table: cli.File, program: cli.File, MonitorOptions)
  // list the patches that a usual monitor and a hybrid one would need
  | plan(table: cli.File, EffortOptions)

data EffortOptions {
  complete_bits: CountedBits = 32,   // try every case if an instruction reads at most N bits
  samples: SampleCount = 1_000_000,  // otherwise, try N cases
  seed: Int = 0,                     // another seed draws other samples
}

data MonitorOptions {
  patch: List<Text>,  // make these instructions call the monitor
  hybrid: Bool,       // interpret what the guest runs in supervisor mode
}

Options is cli.Cli { command as "COMMAND" }
EffortOptions is cli.Cli
MonitorOptions is cli.Cli { patch as "--patch A,B" }

table Status | exit_code: u8 {
  sound      | 0
  broken     | 1
  unusable   | 2
  unsettled  | 3
}

data Answer { text: Text, status: Status }

// An input that can't be read or understood, or output that can't be written.
data Trouble { message: Text }

fn load<T: Owned>(file: cli.File, parse: fn(Str) -> T fails Mistake) -> T fails Trouble {
  text = io.read_text(file.path()) catch e { fail Trouble { message: "{e.unquoted()}" } }
  parse(text) catch e {
    fail Trouble { message: "{file.text()}:{e.line}: {e.message}" }
  }
}

fn load_processor(file: cli.File) -> Processor { load(file, text => description.parse(text)) }

fn EffortOptions.effort(self) -> Effort {
  Effort { complete_bits: @complete_bits, samples: @samples, seed: @seed }
}

fn MonitorOptions.policy(self, processor: Processor) -> Policy {
  var patched = Set<Size>()
  for list in @patch {
    for name in list.split(',') {
      patched.add(processor.find_instruction(name)
        else fail Trouble { message: "--patch: {processor.name} has no instruction `{name}`" })
    }
  }

  Policy { is_hybrid: @hybrid, patched }
}

fn probe_processor(table_file: cli.File, effort: Effort, options: MonitorOptions) -> Answer {
  processor = load_processor(table_file)
  examine(processor, options.policy(processor), effort)
}

fn examine(processor: Processor, policy: Policy, effort: Effort) -> Answer {
  // Exit code 0 means that no instruction misbehaves in any state, under this monitor.
  claim if result.status.exit_code == 0 {
    every position in 0..processor.instructions.size {
      monitor.never_misbehaves(processor, policy, position)
    }
  }

  // It's 0 whenever every verdict counts toward a yes, as they do under a plan.
  claim if every position in 0..processor.instructions.size {
    probe.judge(processor, policy, position, effort).allows_hosting()
  } {
    result.status.exit_code == 0
  }

  verdicts = List.filled_by(
    processor.instructions.size,
    position => probe.judge(processor, policy, position, effort),
  )
  status: Status = match report.conclude(verdicts) {
    :can_host => :sound
    :cannot_host => :broken
    :unsettled => :unsettled
  }

  Answer { text: report.write(processor, policy, verdicts), status }
}

fn run_program(table_file: cli.File, program_file: cli.File, options: MonitorOptions) -> Answer {
  processor = load_processor(table_file)
  policy = options.policy(processor)
  loaded = load(program_file, text => program.parse(processor, text))
  outcomes = trial.run_both(processor, policy, loaded)
  text = listing.side_by_side(processor, loaded, outcomes)
  cost = if policy.is_usual() { "" } else { "{listing.cost(outcomes)}\n" }
  if outcomes.any(outcome => outcome.differs()) {
    Answer { text: "{text}\nThe runs differ.\n{cost}", status: :broken }
  } else {
    Answer { text: "{text}\nThe runs show the same results.\n{cost}", status: :sound }
  }
}

fn plan_hosting(table_file: cli.File, effort: Effort) -> Answer {
  processor = load_processor(table_file)
  Answer { text: report.write_plan(processor, plan.make(processor, effort)), status: :sound }
}

fn perform(command: Command) -> Status {
  answer = match command {
    :probe(table_file, limits, options) => probe_processor(table_file, limits.effort(), options)
    :run(table_file, program_file, options) => run_program(table_file, program_file, options)
    :plan(table_file, limits) => plan_hosting(table_file, limits.effort())
  }

  io.write_stdout(answer.text) catch e { fail Trouble { message: "the output is incomplete: {e}" } }
  answer.status
}

fn main() -> u8 {
  options = cli.read<Options>("canhost") catch e { return cli.report(e) }
  status = perform(options.command) catch e {
    return io.report(Status.unusable.exit_code, "canhost: {system.unquoted_line(e.message)}")
  }

  status.exit_code
}
