const heading = "processor P\nword 8\n"

// Returns what's wrong with a table, as "LINE: MESSAGE".
fn mistake_in(text: Str) -> Text {
  _ = parse(text) catch e { return "{e.line}: {e.message}" }
  "nothing"
}

test "registers have a width and a role" {
  parsed = parse("# Hello\n\n{heading}register a, carry:1\r\ncontrol timer, level:3 = 5 # Bye")
  expect parsed.name == "P" and parsed.word == 8
  expect parsed.registers[3..] == [
    Register { name: "a", bits: 8, role: :ordinary },
    Register { name: "carry", bits: 1, role: :ordinary },
    Register { name: "timer", bits: 8, role: :control(0) },
    Register { name: "level", bits: 3, role: :control(5) },
  ]
}

test mistake_in {
  ""                             => "1: a table begins with `processor NAME` and `word BITS`"
  "word 8"                       => "1: expected `processor`, but found `word`"
  "processor P\nword 65"         => "2: a width has to be from 1 to 64 bits"
  "{heading}register a:9"        => "3: a width has to be from 1 to 8 bits"
  "{heading}register a, a"       => "3: the name `a` is already taken"
  "{heading}register base"       => "3: the name `base` is already taken"
  "{heading}control user"        => "3: the name `user` is already taken"
  "{heading}register a = 1"      => "3: expected the end of the line, but found `=`"
  "{heading}control level:2 = 4" => "3: 4 doesn't fit in 2 bits"
}
