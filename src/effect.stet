// Compiles the last two columns of a row, `TRAP RULE | EFFECT`, to code with no jumps.
import ./line { Line, Mistake }
import ./processor { Op, Operand, Processor, Space, Value, supervisor }
import ./word { Operator }

const keywords: List<Text> = [
  "always", "and", "else", "if", "let", "mem", "never", "not", "or", "phys", "user",
]

// A higher level binds tighter. A symbol has to come before any that's a prefix of it.
table Infix   | symbol: Str | level: Int | operator: Operator {
  logical_or  | "or"        | 1          | :either
  logical_and | "and"       | 2          | :both
  shift_left  | "<<"        | 7          | :shift_left
  shift_right | ">>"        | 7          | :shift_right
  equal       | "=="        | 3          | :equal
  unequal     | "!="        | 3          | :unequal
  at_most     | "<="        | 3          | :at_most
  at_least    | ">="        | 3          | :at_most
  below       | "<"         | 3          | :below
  above       | ">"         | 3          | :below
  bit_or      | "|"         | 4          | :bit_or
  bit_xor     | "^"         | 5          | :bit_xor
  bit_and     | "&"         | 6          | :bit_and
  add         | "+"         | 8          | :add
  subtract    | "-"         | 8          | :subtract
  multiply    | "*"         | 9          | :multiply
  divide      | "/"         | 9          | :divide
  remainder   | "%"         | 9          | :remainder
}

const comparison_level = 3
const prefix_level = 10

// Where an expression stands. In the trap rule, a bar ends the column unless it's in brackets.
data Context { when: Value, bar_ends_it: Bool = false }

type Compiler {
  processor: read Processor,
  line: Line,
  code: List<Op> = [],
  names: List<(Text, Value)> = [],  // The operands, and each `let` that's in scope.
}

// `line` has been read as far as the trap rule.
pub fn compile(processor: Processor, operands: [Operand], line: Line) -> List<Op> fails Mistake {
  var compiler = Compiler { processor, line }
  unconditional = compiler.emit(:number(1))
  for position, operand in operands {
    value = compiler.emit(:operand(position))
    compiler.names.push((operand.name, value))
  }

  {
    rule = compiler.expression(Context { when: unconditional, bar_ends_it: true })
    _ = compiler.emit(:trap(rule))
    compiler.line.need("|")
    compiler.statements(unconditional)
    compiler.line.need_end()
  } catch TooDeep(_) {
    fail line.mistake("the row is nested too deeply")
  }

  compiler.code
}

// Reads a name that's neither a keyword nor a register's.
pub fn new_name(processor: Processor, edit line: Line, what: Str) -> Text {
  name = line.name(what)
  if keywords.has(name) or processor.find_register(name) is not none { fail taken(line, name) }
  name
}

pub fn taken(line: Line, name: Str) -> Mistake {
  line.mistake("the name `{name}` is already taken")
}

fn Compiler.emit(edit self, op: Op) -> Value {
  position = @code.size
  @code.push(op)
  position
}

fn Compiler.with_number(edit self, operator: Operator, value: Value, number: u64) -> Value {
  constant = @emit(:number(number))
  @emit(:binary(operator, value, constant))
}

fn Compiler.statements(edit self, when: Value) {
  outer_names = @names.size
  while not @line.is_done() and not @line.is_at('}') {
    @statement(when)
    if not @line.eat(";") { break }
  }

  @names.truncate(outer_names)
}

fn Compiler.statement(edit self, when: Value) {
  if @line.eat("if") {
    @branches(when)
  } else if @line.eat("let") {
    name = new_name(@processor, edit @line, "a name")
    if @names.any(entry => entry.0 == name) { fail taken(@line, name) }
    value = @assigned(when)
    @names.push((name, value))
  } else if eat_space(edit @line) is some(space) {
    address = @bracketed("[", "]", when)
    value = @assigned(when)
    _ = @emit(:store(space, address, value, when))
  } else {
    name = @line.name("a statement")
    register = @processor.find_register(name)
      else fail @line.mistake("`{name}` isn't a register, so it can't be set")
    value = @assigned(when)
    _ = @emit(:write(register, value, when))
  }
}

// Compiles what follows `if`.
fn Compiler.branches(edit self, when: Value) {
  max_depth 256

  condition = @expression(Context { when })
  when_true = @emit(:binary(:both, when, condition))
  @block(when_true)
  if not @line.eat("else") { return }

  opposite = @with_number(:equal, condition, 0)
  when_false = @emit(:binary(:both, when, opposite))
  if @line.eat("if") { @branches(when_false) } else { @block(when_false) }
}

fn Compiler.block(edit self, when: Value) {
  @line.need("\{")
  @statements(when)
  @line.need("}")
}

fn Compiler.assigned(edit self, when: Value) -> Value {
  @line.need("=")
  @expression(Context { when })
}

fn Compiler.bracketed(edit self, open: Str, close: Str, when: Value) -> Value {
  @line.need(open)
  value = @expression(Context { when })
  @line.need(close)
  value
}

// Compiles an expression, as far as the first operator that's below `min_level`.
fn Compiler.expression(edit self, context: Context, min_level: Int = 1) -> Value {
  max_depth 256

  var left = @term(context), after_comparison = false
  loop {
    var ahead = copy @line
    infix = Infix.all.first_where(infix => ahead.eat(infix.symbol)) else return left
    if infix.level < min_level or (infix is :bit_or and context.bar_ends_it) { return left }
    if infix.level == comparison_level and after_comparison {
      fail @line.mistake("comparisons don't chain, so join them with `and`")
    }

    @line.need(infix.symbol)
    right = @expression(context, infix.level + 1)
    (x, y) = if infix is :above | :at_least { (right, left) } else { (left, right) }
    left = @emit(:binary(infix.operator, x, y))
    after_comparison = infix.level == comparison_level
  }
}

fn Compiler.term(edit self, context: Context) -> Value {
  if @line.is_at_number() { return @emit(:number(@line.value(@processor.word))) }
  if @line.is_at('(') { return @bracketed("(", ")", context.when) }
  if @line.eat("always") { return @emit(:number(1)) }
  if @line.eat("never") { return @emit(:number(0)) }

  if @line.eat("user") {
    mode = @emit(:read(supervisor))
    @with_number(:equal, mode, 0)
  } else if @line.eat("not") {
    value = @expression(context, comparison_level)
    @with_number(:equal, value, 0)
  } else if @line.eat("~") {
    value = @expression(context, prefix_level)
    @with_number(:bit_xor, value, @processor.mask())
  } else if @line.eat("-") {
    zero = @emit(:number(0))
    value = @expression(context, prefix_level)
    @emit(:binary(:subtract, zero, value))
  } else if eat_space(edit @line) is some(space) {
    address = @bracketed("[", "]", context.when)
    @emit(:load(space, address, context.when))
  } else {
    name = @line.name("a value")
    if @processor.find_register(name) is some(register) { return @emit(:read(register)) }
    entry = @names.first_where(entry => entry.0 == name)
      else fail @line.mistake("nothing is named `{name}`")
    entry.1
  }
}

fn eat_space(edit line: Line) -> Space? {
  if line.eat("mem") { :mapped } else if line.eat("phys") { :physical } else { none }
}
