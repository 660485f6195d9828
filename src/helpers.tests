import ./description
import ./processor { Processor }

// An 8-bit processor with these rows. Its registers after the built-in ones are a, b, flag and
// level.
pub fn with_rows(rows: Str) -> Processor {
  description.parse("processor P\nword 8\nregister a, b, flag:1\ncontrol level:2 = 1\n{rows}")
}
