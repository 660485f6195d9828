// Reads the table that describes a processor. README.md has the format.
import ./effect
import ./line { Line, Mistake, split_lines }
import ./processor { Instruction, Operand, Processor, Register, built_in_registers }
import ./word { Bits }

pub fn parse(text: Str) -> Processor fails Mistake {
  var name: Text? = none, parsed: Processor? = none
  var mnemonics = Set<Text>()
  lines = split_lines(text)
  for index, source in lines {
    var line = Line(index + 1, source)
    if line.is_done() { continue }

    if edit parsed is some(processor) {
      if line.eat("register") {
        add_registers(edit processor, edit line, is_control: false)
      } else if line.eat("control") {
        add_registers(edit processor, edit line, is_control: true)
      } else {
        instruction = parse_row(processor, edit line)
        if mnemonics.has(instruction.name) {
          fail line.mistake("`{instruction.name}` has two rows")
        }

        mnemonics.add(instruction.name)
        processor.instructions.push(instruction)
        continue
      }
    } else if name is some(known) {
      line.need("word")
      word = line.width(64)
      parsed = Processor { name: known, word, registers: built_in_registers(word) }
    } else {
      line.need("processor")
      name = line.name("the processor's name")
    }

    line.need_end()
  }

  if parsed is some(processor) and not processor.instructions.is_empty() { return processor }

  fail Mistake {
    line: max(lines.size, 1),
    message: "a table needs `processor NAME`, `word BITS` and at least one instruction",
  }
}

fn add_registers(edit processor: Processor, edit line: Line, is_control: Bool) {
  loop {
    name = effect.new_name(processor, edit line, "a register's name")
    bits = optional_width(processor, edit line)
    monitors_value = if is_control and line.eat("=") { line.value(bits) } else { 0 }
    processor.registers.push(Register {
      name,
      bits,
      role: if is_control { :control(monitors_value) } else { :ordinary },
    })

    if not line.eat(",") { return }
  }
}

fn parse_row(processor: Processor, edit line: Line) -> Instruction {
  name = line.name("`register`, `control` or a row such as `NAME | TRAP RULE | EFFECT`")
  var operands = List<Operand>()
  while not line.eat("|") {
    if not operands.is_empty() and not line.eat(",") { fail line.expected("`,` or `|`") }
    operand = effect.new_name(processor, edit line, "an operand's name or `|`")
    if operands.any(earlier => earlier.name == operand) { fail effect.taken(line, operand) }
    operands.push(Operand { name: operand, bits: optional_width(processor, edit line) })
  }

  code = effect.compile(processor, operands, line)
  Instruction { name, operands, code }
}

fn optional_width(processor: Processor, edit line: Line) -> Bits {
  if line.eat(":") { line.width(processor.word) } else { processor.word }
}
