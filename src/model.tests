// A slow, plain model of a 2-bit processor and its monitor. It uses none of the program's code,
// keeps real arrays of physical memory, and decides on an instruction by trying it in every state.
import random { Rng }

pub const heading: Str = "processor Tiny\nword 2\nregister a\ncontrol level:1 = 1\n"

type Name = supervisor | base | bound | a | level
type Space = mem | phys

table Symbol | text: Str {
  plus       | "+"
  minus      | "-"
  mask       | "&"
  shift      | ">>"
  same       | "=="
  more       | ">"
  both       | "and"
  any        | "or"
}

type Expr =
  | number(Int)
  | operand
  | user
  | name(Name)
  | fetch(Space, Expr)
  | apply(Symbol, Expr, Expr)

type Action = set(Name, Expr) | store(Space, Expr, Expr) | branch(Expr, List<Action>, List<Action>)

pub type Row { rule: Expr, actions: List<Action> }

// Privileged names are rare, so that many rows are harmless or only just harmful.
pub fn random_row(edit rng: Rng) -> Row {
  rule: Expr = match rng.below(6) {
    0 => :apply(:both, :user, random_expr(edit rng, 1))
    1 => random_expr(edit rng, 2)
    else => :number(0)
  }

  Row { rule, actions: random_actions(edit rng, 1 + rng.below(2), 1) }
}

fn random_actions(edit rng: Rng, count: Int, depth: Int) -> List<Action> {
  List.filled_by(count, _ => match rng.below(if depth > 0 { 4 } else { 3 }) {
    0 | 1 => Action.set(random_name(edit rng), random_expr(edit rng, 2))
    2 => Action.store(random_space(edit rng), random_expr(edit rng, 1), random_expr(edit rng, 1))
    else => Action.branch(
      random_expr(edit rng, 2),
      random_actions(edit rng, 1 + rng.below(2), depth - 1),
      random_actions(edit rng, rng.below(2), depth - 1),
    )
  })
}

fn random_expr(edit rng: Rng, depth: Int) -> Expr {
  match rng.below(if depth > 0 { 10 } else { 5 }) {
    0 | 1 => :number(rng.below(4))
    2 => if rng.chance(0.2) { :user } else { :operand }
    3 | 4 => :name(random_name(edit rng))
    5 => :fetch(random_space(edit rng), random_expr(edit rng, depth - 1))
    else => :apply(
      Symbol.all[rng.below(8)],
      random_expr(edit rng, depth - 1),
      random_expr(edit rng, depth - 1),
    )
  }
}

fn random_name(edit rng: Rng) -> Name {
  if rng.chance(0.7) { :a } else { Name.all[rng.below(5)] }
}

fn random_space(edit rng: Rng) -> Space {
  if rng.chance(0.85) { :mem } else { :phys }
}

pub fn Row.source(self, name: Str) -> Text {
  "{name} n:1 | {@rule.source()} | {actions_source(@actions)}\n"
}

fn actions_source(actions: [Action]) -> Text {
  actions
    .map(action => match action {
      :set(name, value) => "{name.name} = {value.source()}"
      :store(space, address, value) => "{space.name}[{address.source()}] = {value.source()}"
      :branch(condition, yes, no) =>
        "if {condition.source()} \{ {actions_source(yes)} } else \{ {actions_source(no)} }"
    })
    .join("; ")
}

fn Expr.source(self) -> Text {
  match self {
    :number(number) => "{number}"
    :operand => "n"
    :user => "user"
    :name(name) => name.name
    :fetch(space, address) => "{space.name}[{address.source()}]"
    :apply(symbol, x, y) => "({x.source()} {symbol.text} {y.source()})"
  }
}

data Computer {
  registers: [Int; 5],  // In the order of Name.
  base: Int,            // The mapping that the instruction began with.
  bound: Int,
  operand: Int,
  memory: [Int; 4],
  installed: Int,
  lowest_address: Int = 4,
  has_trapped: Bool = false,
}

fn Computer.after(self, row: Row) -> Computer {
  var next = self
  if next.value(row.rule) != 0 { next.has_trapped = true }
  next.perform(row.actions)
  next
}

fn Computer.perform(edit self, actions: [Action]) {
  for action in actions {
    match action {
      :set(name, value) => {
        number = @value(value)
        @registers[Int(name)] = if name is :supervisor | :level { number % 2 } else { number }
      }
      :store(space, address, value) => {
        (physical, number) = (@locate(space, address), @value(value))
        @memory[physical] = number
      }
      :branch(condition, yes, no) => if @value(condition) != 0 {
        @perform(yes)
      } else {
        @perform(no)
      }
    }
  }
}

fn Computer.locate(edit self, space: Space, address: Expr) -> Int {
  number = @value(address)
  physical = if space is :mem { @base + number } else { number }
  if physical >= @installed or (space is :mem and number >= @bound) {
    @has_trapped = true
    return 0
  }

  @lowest_address = min(@lowest_address, physical)
  physical
}

fn Computer.value(edit self, expr: Expr) -> Int {
  match expr {
    :number(number) => number
    :operand => @operand
    :user => 1 - @registers[0]
    :name(name) => @registers[Int(name)]
    :fetch(space, address) => {
      physical = @locate(space, address)
      @memory[physical]
    }
    :apply(symbol, left, right) => {
      (x, y) = (@value(left), @value(right))
      match symbol {
        :plus => (x + y) % 4
        :minus => (x + 4 - y) % 4
        :mask => x & y
        :shift => x >> y
        :same => Int(x == y)
        :more => Int(x > y)
        :both => Int(x > 0 and y > 0)
        :any => Int(x > 0 or y > 0)
      }
    }
  }
}

pub type Truth = harmless | only_harms_host | visibly_breaks

pub fn Row.truth(self) -> Truth {
  var truth: Truth = :harmless
  for installed in 1..4 {
    // The words after the guest's are the monitor's, which only `phys` can reach.
    words = if @source("X").contains("phys") { 4 } else { installed }
    for contents in 0..1 << (2 * words) {
      is_monitor_blank = contents >> (2 * installed) == 0
      for n in 0..512 {
        registers = [n & 1, (n >> 1) & 3, (n >> 3) & 3, (n >> 5) & 3, (n >> 7) & 1]
        memory = [contents & 3, (contents >> 2) & 3, (contents >> 4) & 3, contents >> 6]
        native = Computer {
          registers,
          base: registers[1],
          bound: registers[2],
          operand: n >> 8,
          memory,
          installed,
        }

        match compare(self, native) {
          // A program starts with zeros in the monitor's memory, so it can't show any other fault.
          :visibly_breaks if is_monitor_blank => return :visibly_breaks
          :visibly_breaks | :only_harms_host => truth = :only_harms_host
          :harmless => {}
        }
      }
    }
  }

  truth
}

fn compare(row: Row, native: Computer) -> Truth {
  origin = 4 - native.installed
  base = (native.base + origin) % 4
  bound = min(native.bound, max(native.installed - native.base, 0))
  var host = Computer {
    ..native,
    registers: [0, base, bound, native.registers[3], 1],
    base,
    bound,
    installed: 4,
  }

  for address in 0..4 {
    host.memory[address] = native.memory[(address + 4 - origin) % 4]
  }

  hosted = host.after(row)
  if hosted.has_trapped { return :harmless }

  // The guest's `a` and memory are the real ones, and its other registers are as it last knew them.
  natively = native.after(row)
  var believed = native.registers
  believed[3] = hosted.registers[3]
  if natively.has_trapped
      or natively.registers != believed
      or natively.memory[..native.installed] != hosted.memory[origin..] {
    return :visibly_breaks
  }

  host.registers[3] = hosted.registers[3]
  if hosted.registers != host.registers or hosted.lowest_address < origin {
    :only_harms_host
  } else {
    :harmless
  }
}
