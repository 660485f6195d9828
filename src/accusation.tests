// The program that's printed with an accusation can be run, and its results differ.
import random
import server/scenarios { CommandResult, run_command, write_file }
import ./description
import ./helpers { heading_with, judge_row }
import ./listing
import ./main { with_tool }
import ./model
import ./processor { supervisor }
import ./sweep { Effort }
import ./word { Bits }

test "each program in a report can be pasted into run, and gives the same listing" with scenarios {
  with_tool(() => {
    report = run_command("probe kestrel --complete-bits 16 --samples 5000").stdout
    listings = report.split_text("\n\n").filter(paragraph => paragraph.contains("#  native"))
    expect listings.size == 6
    for text in listings {
      write_file("p", text)
      expect run_command("run kestrel p")
        == CommandResult { exit_code: 1, stdout: "{text}\n\nThe runs differ.\n" }
    }
  })
}

// Prints an accusation as a report does, reads that text back as a program, and runs it.
fn expect_replay(heading: Str, rows: Str, policy: Policy, made: Accusation) {
  processor = description.parse("{heading}{rows}")
  printed = listing.side_by_side(processor, made.program, made.outcomes)
  reread = program.parse(processor, printed)
  expect reread == made.program
  expect trial.run_both(processor, policy, reread).any(outcome => outcome.native != outcome.guest)
}

test "the program that's printed for a random row can be run, and differs" (seed: Int, word: Bits) {
  var rng = random.new(seed)
  heading = model.heading.replace("word 2", "word {max(word, 2)}")
  for _ in 0..5 {
    source = model.random_row(edit rng).source("X")
    verdict = judge_row(heading, source, Effort { complete_bits: 10, samples: 500, seed })
    if verdict is :accused(made, _) { expect_replay(heading, source, Policy {}, made) }
  }
}

test "the program that's printed under a hybrid monitor enters user mode, can be run, and differs" (
  seed: Int,
  word: Bits,
) {
  var rng = random.new(seed)
  heading = model.heading.replace("word 2", "word {max(word, 2)}")
  policy = Policy { is_hybrid: true, patched: Set.of([Size(1)]) }
  for row in [
    model.random_row(edit rng),
    model.random_privileged_row(edit rng),
    model.random_mapping_row(edit rng),
  ] {
    rows = "{row.source("X")}NOP | never |"
    verdict = judge_row(heading, rows, Effort { complete_bits: 10, samples: 500, seed }, policy)
    :accused(made, _) = verdict else continue
    expect made.program.steps[0] == :set(:register(supervisor), 0)
    expect_replay(heading, rows, policy, made)
  }
}

test "a printed program can be run even if it needs an unusual origin or the far end of memory" {
  row = each(
    "X | base != 1000 | a = supervisor",
    "X | never | a = mem[65000] * supervisor",
    "X | never | mem[65533] = supervisor",
  )

  heading = heading_with(16, "register a")
  :accused(made, _) = judge_row(heading, row) else panic("it leaks the mode")
  expect made.program.layout.origin != 1 << 14  // The monitor usually has a quarter of memory.
  expect_replay(heading, row, Policy {}, made)
}
