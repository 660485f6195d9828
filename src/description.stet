// Reads the table that describes a processor. README.md has the format.
import ./line { Line, Mistake }
import ./processor { Processor, Register, built_in_registers }
import ./word { Bits }

const keywords: List<Text> = [
  "always", "and", "else", "if", "let", "mem", "never", "not", "or", "phys", "user",
]

pub fn parse(text: Str) -> Processor fails Mistake {
  var name: Text? = none, parsed: Processor? = none
  lines = text.lines()
  for index, row in lines {
    var line = Line(index + 1, row)
    if line.is_done() { continue }

    if edit parsed is some(processor) {
      add_registers(edit processor, edit line)
    } else if name is some(known) {
      line.need("word")
      word = line.width(64)
      parsed = Processor { name: known, word, registers: built_in_registers(word) }
    } else {
      line.need("processor")
      name = line.name("the processor's name")
    }

    line.need_end()
  }

  parsed else fail Mistake {
    line: max(lines.size, 1),
    message: "a table begins with `processor NAME` and `word BITS`",
  }
}

fn add_registers(edit processor: Processor, edit line: Line) {
  is_control = line.eat("control")
  if not is_control and not line.eat("register") {
    fail line.expected("`register`, `control` or a row such as `NAME | TRAP RULE | EFFECT`")
  }

  loop {
    name = new_name(processor, edit line, "a register's name")
    bits = optional_width(processor, edit line)
    monitors_value = if is_control and line.eat("=") { line.value(bits) } else { 0 }
    processor.registers.push(Register {
      name,
      bits,
      role: if is_control { :control(monitors_value) } else { :ordinary },
    })

    if not line.eat(",") { return }
  }
}

fn new_name(processor: Processor, edit line: Line, what: Str) -> Text {
  name = line.name(what)
  if keywords.has(name) or processor.find_register(name) is not none {
    fail line.mistake("the name `{name}` is already taken")
  }

  name
}

fn optional_width(processor: Processor, edit line: Line) -> Bits {
  if line.eat(":") { line.width(processor.word) } else { processor.word }
}
