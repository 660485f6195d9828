// What the tests of several modules share.
import ./description
import ./monitor { Policy }
import ./probe { Verdict }
import ./processor { Processor }
import ./program { Program }
import ./sweep { Effort }

// Returns the lines of a table that come before its rows.
pub fn heading_with(word: Int, registers: Str) -> Text { "processor P\nword {word}\n{registers}\n" }

pub const byte_heading: Text = heading_with(8, "register a, b, flag:1\ncontrol level:2 = 1")

// An 8-bit processor with these rows. Its registers after the built-in ones are a, b, flag and
// level.
pub fn with_rows(rows: Str) -> Processor { description.parse("{byte_heading}{rows}") }

pub const quick_effort = Effort { complete_bits: 16, samples: 20_000, seed: 0 }

// Of the model's rows, only a rare one that uses memory many times reads more bits than this.
pub const tiny_effort = Effort { complete_bits: 22, samples: 1000, seed: 0 }

pub const hybrid_monitor = Policy { is_hybrid: true }

// Reads a table, and judges its first row.
pub fn judge_row(
  heading: Str,
  row: Str,
  effort: Effort = quick_effort,
  policy: Policy = Policy {},
) -> Verdict {
  probe.judge(description.parse("{heading}{row}"), policy, 0, effort)
}

pub fn on_one_line(processor: Processor, program: Program) -> Text {
  lines = program.steps.map(step => step.source(processor)).join("; ")
  if program.heading(processor) is some(heading) { "{heading}; {lines}" } else { lines }
}

pub const small = """
  processor Small
  word 4
  register a
  control level:2
  INC    | never | a = a + 1
  LOAD n | never | a = mem[n]
  LEVEL  | user  | level = a

  """

// These rows are harmless but aren't plain, so they're sampled if they can't be tested completely.
pub const small_not_plain: Text = small.replace("| never |", "| never and user |")

pub const tern = """
  processor Tern
  word 8
  register a, b, pc, carry:1
  control interrupts:1 = 1, vector = 16
  SET n    | never  | a = n
  DIV      | b == 0 | a = a / b
  SETVEC   | user   | vector = a
  GETMODE  | never  | a = supervisor
  GETVEC   | never  | a = vector
  POPFLAGS | never  | carry = a; if supervisor \{ interrupts = a >> 1 }
  RESUME n | never  | supervisor = 0; pc = n
  PEEK n   | never  | a = phys[n]
  """
