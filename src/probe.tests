import ./helpers { with_rows }

// Returns the verdict on a row, or the program that accuses it.
fn verdict_on(row: Str) -> Text {
  processor = with_rows(row)
  match judge(processor, 0, Effort { complete_bits: 16, samples: 5000, seed: 0 }) {
    :always_traps => "always traps"
    :passed(:complete(bits)) => "all of {bits} bits"
    :passed(:sampled(samples, bits)) => "{samples} of {bits} bits"
    :suspected => "suspected"
    :accused(accusation, _) => {
      program = accusation.program
      lines = program.steps.map(step => step.source(processor)).join("; ")
      if program.heading(processor) is some(heading) { "{heading}; {lines}" } else { lines }
    }
  }
}

test verdict_on {
  "X | user | a = base; b = phys[bound]; level = 0" => "always traps"
  "X | a < 9 or a > 8 or supervisor | a = base"     => "always traps"
  "X | never |"                                     => "all of 0 bits"
  "X | never | a = a + b"                           => "all of 16 bits"
  "X | never | a = a + b + flag"                    => "5000 of 17 bits"
  "X n | never | a = mem[n]"                        => "5000 of 24 bits"
  `X | never | a = mem[0]; if base == 255 { level = 0 }` => "suspected"
  "X | never | a = supervisor"                      => "X; .show a"
  "X | never | a = base"                            => "X; .show a"
  "X | never | a = bound"                           => ".set bound 255; X; .show a"
  "X | never | a = base & 1"                        => ".origin 1; X; .show a"
  "X | never | mem[7] = level"                      => "X; .show phys[7]"
  "X | never | phys[7] = 1"                         => "X; .show phys[7]"
  "X | supervisor |"                                => "X"
  "X n | user and n != 77 | a = base"               => "X 77; .show a"
  `X | never | if supervisor { level = a }`         => ".set level 1; X; .show level"
  `X | never | if user { supervisor = 1 }`          => ".set supervisor 0; X; .show supervisor"
  `X | never | if mem[3] == 200 { a = user }`       => ".set phys[3] 200; X; .show a"
}
