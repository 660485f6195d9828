fn value_of(text: Str, bits: Bits) -> u64 {
  var line = Line(7, text)
  line.value(bits)
}

test value_of {
  " 255 # the most", 8       => 255
  "0xfF", 8                  => 255
  "0o17", 8                  => 15
  "0b101", 3                 => 5
  "18446744073709551615", 64 => u64.max_value()
}

test "a bad number is refused with its line" {
  expect value_of("256", 8) fails Mistake { line: 7, message: "256 doesn't fit in 8 bits" }
  expect value_of("18446744073709551616", 64) fails Mistake { line: 7, .. }
  expect value_of("0x", 8) fails Mistake { message: "`0x` isn't a number", .. }
  expect value_of("12a", 8) fails Mistake { message: "`12a` isn't a number", .. }
  expect value_of("-1", 8) fails Mistake { message: "expected a number, but found `-`", .. }
  expect value_of("# 1", 8) fails Mistake {
    message: "expected a number, but found the end of the line",
    ..,
  }
}

test "a keyword is only taken as a whole word" {
  var line = Line(1, "iffy <= if")
  expect not line.eat("if")
  expect line.name("a name") == "iffy"
  expect line.eat("<=") and line.eat("if") and line.is_done()
}
