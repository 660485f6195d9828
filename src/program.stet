// Programs, and their text. A program is a straight list of steps.
import ./line { Line, Mistake, split_lines }
import ./machine { Call, Place }
import ./monitor { Layout }
import ./processor { Processor }

pub data Program { layout: Layout, steps: List<Step> }

// `set` and `show` stand for the operator's console, which a monitor always imitates correctly.
pub type Step = set(Place, u64) | show(Place) | call(Call)

// True if the program leaves the monitor's memory alone, as one that's read from a file has to.
pub spec fn Program.stays_in_guest(self) -> Bool {
  every step in @steps {
    if step is :set(place, _) | :show(place) { @layout.has(place) }
  }
}

pub fn parse(processor: Processor, text: Str) -> Program fails Mistake {
  var program = Program { layout: Layout.usual(processor), steps: [] }, is_first = true
  for index, source in split_lines(text) {
    var line = Line(index + 1, source)
    if line.is_done() { continue }

    if not line.eat(".") {
      program.steps.push(:call(parse_call(processor, edit line)))
    } else if line.eat("set") {
      place = parse_place(processor, program.layout, edit line)
      bits = if place is :register(register) {
        processor.registers[register].bits
      } else {
        processor.word
      }

      program.steps.push(:set(place, line.value(bits)))
    } else if line.eat("show") {
      program.steps.push(:show(parse_place(processor, program.layout, edit line)))
    } else if line.eat("origin") {
      if not is_first { fail line.mistake("`.origin` has to come first") }
      origin = line.value(processor.word)
      if origin == 0 {
        fail line.mistake("the monitor needs at least one word below the guest")
      }

      program.layout = Layout { origin, mask: processor.mask() }
    } else {
      fail line.expected("`set`, `show` or `origin`")
    }

    line.need_end()
    is_first = false
  }

  program
}

fn parse_call(processor: Processor, edit line: Line) -> Call {
  name = line.name("an instruction")
  instruction = processor.find_instruction(name)
    else fail line.mistake("{processor.name} has no instruction `{name}`")
  var operands = List<u64>()
  for operand in processor.instructions[instruction].operands {
    if not operands.is_empty() { line.need(",") }
    operands.push(line.value(operand.bits))
  }

  Call { instruction, operands }
}

fn parse_place(processor: Processor, layout: Layout, edit line: Line) -> Place {
  if not line.eat("phys") {
    name = line.name("a register or `phys[ADDRESS]`")
    return :register(
      processor.find_register(name) else fail line.mistake("no register is named `{name}`")
    )
  }

  line.need("[")
  cell = line.value(processor.word)
  line.need("]")
  if cell > layout.last() {
    fail line.mistake("the guest's memory ends at {layout.last()}")
  }

  :cell(cell)
}

// Returns the `.origin` line, if the program needs one.
pub fn Program.heading(self, processor: Processor) -> Text? {
  if @layout == Layout.usual(processor) { none } else { ".origin {@layout.origin}" }
}

pub fn Step.source(self, processor: Processor) -> Text {
  match self {
    :set(place, value) => ".set {place_name(processor, place)} {value}"
    :show(place) => ".show {place_name(processor, place)}"
    :call(call) => {
      name = processor.instructions[call.instruction].name
      if call.operands.is_empty() {
        name
      } else {
        "{name} {call.operands.map(n => "{n}").join(", ")}"
      }
    }
  }
}

pub fn place_name(processor: Processor, place: Place) -> Text {
  match place {
    :register(register) => processor.registers[register].name
    :cell(cell) => "phys[{cell}]"
  }
}
