import random
import ./model
import ./monitor { Policy }
import ./probe
import ./processor { Op }
import ./sweep { Effort }

const heading = "processor P\nword 8\n"

// Returns what's wrong with a table, as "LINE: MESSAGE".
pub fn mistake_in(text: Str) -> Text {
  _ = parse(text) catch e { return "{e.line}: {e.message}" }
  "nothing"
}

test "registers have a width and a role" {
  parsed = parse(
    "# Hello\n\n{heading}register a, carry:1\r\ncontrol timer, level:3 = 5 # Bye\nNOP | never |"
  )
  expect parsed.name == "P" and parsed.word == 8
  expect parsed.registers[3..] == [
    Register { name: "a", bits: 8, role: :ordinary },
    Register { name: "carry", bits: 1, role: :ordinary },
    Register { name: "timer", bits: 8, role: :control(0) },
    Register { name: "level", bits: 3, role: :control(5) },
  ]
}

test mistake_in {
  ""                             => "1: a table needs `processor NAME`, `word BITS` and at least one instruction"
  "word 8"                       => "1: expected `processor`, but found `word`"
  "processor P\nword 65"         => "2: a width has to be from 1 to 64 bits"
  "{heading}register a:9"        => "3: a width has to be from 1 to 8 bits"
  "{heading}register a, a"       => "3: the name `a` is already taken"
  "{heading}register base"       => "3: the name `base` is already taken"
  "{heading}control user"        => "3: the name `user` is already taken"
  "{heading}register a = 1"      => "3: expected the end of the line, but found `=`"
  "{heading}control level:2 = 4" => "3: 4 doesn't fit in 2 bits"
}

test "a row is compiled to its trap rule and then its effect" {
  [row] =
    parse("{heading}register a\nLOAD n:4 | user | a = mem[n]").instructions else panic("one row")
  expected: List<Op> = [
    :number(1),
    :operand(0),
    :read(0),
    :number(0),
    :binary(:equal, 2, 3),
    :trap(4),
    :load(:mapped, 1, 0),
    :write(3, 6, 0),
  ]
  expect row
    == Instruction { name: "LOAD", operands: [Operand { name: "n", bits: 4 }], code: expected }
}

fn mistake_in_row(row: Str) -> Text { mistake_in("{heading}register a\n{row}") }

test mistake_in_row {
  "X | (a | 1) == 1 | a = a | 1;"          => "nothing"
  "X | never |\nX | never |"               => "5: `X` has two rows"
  "X a | never |"                          => "4: the name `a` is already taken"
  "X n, n | never |"                       => "4: the name `n` is already taken"
  "X n m | never |"                        => "4: expected `,` or `|`, but found `m`"
  "X | | a = 1"                            => "4: expected a value, but found `|`"
  "X | user"                               => "4: expected `|`, but found the end of the line"
  "X | never | a = b"                      => "4: nothing is named `b`"
  "X | never | a = 256"                    => "4: 256 doesn't fit in 8 bits"
  "X | never | a = 1 a = 2"                => "4: expected the end of the line, but found `a`"
  "X | never | a = 1 < a < 3"              => "4: comparisons don't chain, so join them with `and`"
  "X | never | user = 1"                   => "4: `user` isn't a register, so it can't be set"
  "X n | never | n = 1"                    => "4: `n` isn't a register, so it can't be set"
  "X n | never | let n = 1"                => "4: the name `n` is already taken"
  "X | never | if a \{ let t = 1 }; a = t" => "4: nothing is named `t`"
  "X | never | if a \{ a = 1"              => "4: expected `}`, but found the end of the line"
  "X | never | a = {"(".repeat(5000)}"     => "4: the row is nested too deeply"
  "X | never | {"if a \{".repeat(5000)}"   => "4: the row is nested too deeply"
}

const strays: List<Text> = [
  "",
  "(",
  ")",
  "[",
  "]",
  "\{",
  "}",
  "|",
  ";",
  "=",
  ",",
  ":",
  "4",
  "0x",
  "let",
  "if",
  "else",
  "mem",
  "not",
  "b",
  "n",
  "é",
]

test "a row with a slip is refused with its line, or else can be judged" (seed: Int) {
  var rng = random.new(seed)
  for _ in 0..10 {
    var words = model.random_row(edit rng).source("X").split(' ').map(word => Text(word))
    words[rng.below(words.size - 1)] = strays[rng.below(strays.size)]
    text = "{model.heading}{words.join(" ")}NOP | never |"
    parsed = parse(text) catch e {
      expect (text, e.line) == (text, 5)
      continue
    }

    expect parsed.instructions.size == 2 and parsed.can_run(parsed.instructions[0])
    _ = probe.judge(parsed, Policy {}, 0, Effort { complete_bits: 8, samples: 256, seed })
  }
}
