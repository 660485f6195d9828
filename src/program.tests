import ./description
import ./helpers { on_one_line, with_rows }
import ./word { Bits }

// Returns a program as it would be printed, or what's wrong with it.
pub fn reprinted(text: Str) -> Text {
  processor = with_rows("NOP | never |\nPAIR x, y:2 | never |")
  program = parse(processor, text) catch e { return "{e.line}: {e.message}" }
  on_one_line(processor, program)
}

test reprinted {
  ""                                        => ""
  "# A comment\n NOP # and another\n\nPAIR 0xff,3" => "NOP; PAIR 255, 3"
  ".origin 1\n.set phys[254] 9\n.show base" => ".origin 1; .set phys[254] 9; .show base"
  ".origin 64\n.set a 1"                    => ".set a 1"
  ".origin 0"                               => "1: the monitor needs at least one word below the guest"
  "NOP\n.origin 1"                          => "2: `.origin` has to come first"
  ".show phys[192]"                         => "1: the guest's memory ends at 191"
  ".set flag 2"                             => "1: 2 doesn't fit in 1 bit"
  ".show c"                                 => "1: no register is named `c`"
  ".stop"                                   => "1: expected `set`, `show` or `origin`, but found `stop`"
  "HALT"                                    => "1: P has no instruction `HALT`"
  "NOP 1"                                   => "1: expected the end of the line, but found `1`"
  "PAIR 1"                                  => "1: expected `,`, but found the end of the line"
  "PAIR 1, 4"                               => "1: 4 doesn't fit in 2 bits"
}

test "the guest's memory ends where its origin says, at any word size" (word: Bits, number: u64) {
  processor = description.parse("processor P\nword {word}\nNOP | never |")
  origin = max(number & processor.mask(), 1)
  last = processor.mask() - origin
  expect parse(processor, ".origin {origin}\n.show phys[{last}]").steps == [:show(:cell(last))]
  expect parse(processor, ".origin {origin}\n.show phys[{last + 1}]") fails Mistake { line: 2, .. }
}
