// The memory that it takes to judge a row that uses many words.
import random
import tasks
import ./helpers { heading_with, judge_row }
import ./probe { Verdict }
import ./sweep { Effort }

// Judges a 32-bit row, and fails if that takes more memory than it's given.
fn judge_within(megabytes: Size, effect: Str, samples: sweep.SampleCount) -> Verdict {
  effort = Effort { complete_bits: 8, samples, seed: 0 }
  tasks.isolated(
    limits: tasks.Limits { memory: megabytes << 20 },
    () => judge_row(heading_with(32, "register a, b"), "X | never | {effect}", effort),
  )
}

// The memory grows with the square of the words, so this stands for 1,024 of them in 2 GB.
test "clearing 128 words through `phys` is accused in 32 MB" {
  effect = List.filled_by(128, i => "phys[a + {i}] = 0").join("; ")
  expect judge_within(32, effect, samples: 1000) is :accused(_, _)
}

test "a row of 96 accesses is judged in 32 MB, however its addresses are worked out" (seed: Int) {
  set_time_limit(120s)
  var rng = random.new(seed)
  spaces: List<Str> = ["phys", "mem"]
  addresses: List<Str> = ["a + #", "b - #", "a ^ #", "b + 4 * #", "#"]
  [to, from] = List.filled_by(
    2,
    _ => "{spaces[rng.below(2)]}[{addresses[rng.below(addresses.size)]}]",
  ) else panic("there are two")
  (count, statement) = match rng.below(3) {
    0 => (96, "{to} = b")
    1 => (96, "b = b + {from}")
    else => (48, "{to} = {from}")
  }

  work = List.filled_by(count, i => statement.replace("#", "{i}")).join("; ")
  expect not judge_within(32, "{work}; b = b + user", samples: 256).allows_hosting()
}

test "a case with 600 words of memory is made into a tiny program in 32 MB" {
  work = List.filled_by(600, i => "b = b + mem[{i}]").join("; ")
  :accused(made, _) = judge_within(32, "{work}; a = user", samples: 256) else panic("it leaks")
  expect made.program.steps.size == 2
}
