// A slow, plain model of a 2-bit processor and its monitor. It uses none of the program's code,
// keeps real arrays of physical memory, and decides on an instruction by trying it in every state.
// It can also run an instruction in one state with wider words.
import random { Rng }

pub const heading: Str = "processor Tiny\nword 2\nregister a\ncontrol level:1 = 1\n"

type Name = supervisor | base | bound | a | level
type Space = mem | phys

// The levels are README.md's, from loosest to tightest.
table Symbol | text: Str | level: Int {
  any        | "or"      | 1
  both       | "and"     | 2
  same       | "=="      | 4
  different  | "!="      | 4
  less       | "<"       | 4
  at_most    | "<="      | 4
  more       | ">"       | 4
  at_least   | ">="      | 4
  merge      | "|"       | 5
  flip       | "^"       | 6
  mask       | "&"       | 7
  shift_up   | "<<"      | 8
  shift      | ">>"      | 8
  plus       | "+"       | 9
  minus      | "-"       | 9
  times      | "*"       | 10
  over       | "/"       | 10
  modulo     | "%"       | 10
}

table Prefix | text: Str | level: Int {
  negation   | "not "    | 3
  negative   | "-"       | 11
  complement | "~"       | 11
}

type Expr =
  | number(Int)
  | operand
  | user
  | name(Name)
  | fetch(Space, Expr)
  | prefix(Prefix, Expr)
  | apply(Symbol, Expr, Expr)

type Action =
  | set(Name, Expr)
  | store(Space, Expr, Expr)
  | branch(Expr, List<Action>, List<Action>)
  // Names a value with `let`, takes the other actions, and then sets a register to that value.
  | set_later(id: Int, Name, Expr, List<Action>)

pub type Row { rule: Expr, actions: List<Action> }

// Privileged names are rare, so that many rows are harmless or only just harmful.
pub fn random_row(edit rng: Rng) -> Row {
  rule: Expr = match rng.below(6) {
    0 => :apply(:both, :user, random_expr(edit rng, 1))
    1 => random_expr(edit rng, 2)
    else => :number(0)
  }

  Row { rule, actions: random_actions(edit rng, 1 + rng.below(2), 1) }
}

// A row that's nested too deeply to try in every state.
pub fn random_deep_row(edit rng: Rng) -> Row {
  Row {
    rule: :number(0),
    actions: [Action.set(:a, random_expr(edit rng, 4))] + random_actions(edit rng, 1, 3),
  }
}

// A row whose trap rule, condition and target are mostly privileged.
pub fn random_privileged_row(edit rng: Rng) -> Row {
  rule: Expr = if rng.chance(0.3) { :number(0) } else { random_privilege_test(edit rng) }
  value = if rng.chance(0.3) { random_privilege_test(edit rng) } else { random_expr(edit rng, 1) }
  write = Action.set(Name.all[rng.below(5)], value)
  if rng.chance(0.5) { return Row { rule, actions: [write] } }
  Row { rule, actions: [:branch(random_privilege_test(edit rng), [write], [])] }
}

// A row that gives `base` away, and uses `phys` in some calls or states and not in others.
pub fn random_mapping_row(edit rng: Rng) -> Row {
  address = random_expr(edit rng, 0)
  access: Action = if rng.chance(0.5) {
    :set(:a, :fetch(:phys, address))
  } else {
    :store(:phys, address, random_expr(edit rng, 0))
  }

  leak = Action.set(:a, :apply(:plus, :name(:base), random_expr(edit rng, 1)))
  condition = if rng.chance(0.6) {
    random_privilege_test(edit rng)
  } else {
    random_expr(edit rng, 1)
  }

  Row {
    rule: if rng.chance(0.7) { :number(0) } else { random_expr(edit rng, 2) },
    actions: match rng.below(3) {
      0 => [:branch(condition, [access], [leak])]
      1 => [:branch(condition, [leak], [access])]
      else => [:branch(condition, [access], []), leak]
    },
  }
}

// A row that names no privileged state but the mode, and often sets it.
pub fn random_mode_row(edit rng: Rng) -> Row {
  loop {
    var row = random_row(edit rng)
    value = if rng.chance(0.3) { Expr.number(0) } else { random_expr(edit rng, 1) }
    write = Action.set(:supervisor, value)
    match rng.below(4) {
      0 => row.actions.push(write)
      1 => row.actions.push(:branch(random_privilege_test(edit rng), [write], []))
      2 => row.rule = :apply(:both, :user, row.rule)
      else => {
        row.rule = :apply(:both, :user, value)
        row.actions.insert(rng.below(2), write)
      }
    }

    if row.is_plain_but_for_mode() { return row }
  }
}

fn random_privilege_test(edit rng: Rng) -> Expr {
  name = Expr.name(Name.all[rng.below(5)])
  check = Expr.apply(if rng.chance(0.5) { :same } else { :different }, name, :number(rng.below(2)))
  if rng.chance(0.5) { :apply(:both, :user, check) } else { check }
}

fn random_actions(edit rng: Rng, count: Int, depth: Int) -> List<Action> {
  List.filled_by(count, _ => match rng.below(if depth > 0 { 5 } else { 3 }) {
    0 | 1 => Action.set(random_name(edit rng), random_expr(edit rng, 2))
    2 => Action.store(random_space(edit rng), random_expr(edit rng, 1), random_expr(edit rng, 1))
    3 => Action.set_later(
      rng.below(1 << 60),
      random_name(edit rng),
      random_expr(edit rng, 1),
      random_actions(edit rng, 1, depth - 1),
    )
    else => Action.branch(
      random_expr(edit rng, 2),
      random_actions(edit rng, 1 + rng.below(2), depth - 1),
      random_actions(edit rng, rng.below(2), depth - 1),
    )
  })
}

fn random_expr(edit rng: Rng, depth: Int) -> Expr {
  match rng.below(if depth > 0 { 11 } else { 5 }) {
    0 | 1 => :number(rng.below(4))
    2 => if rng.chance(0.2) { :user } else { :operand }
    3 | 4 => :name(random_name(edit rng))
    5 => :fetch(random_space(edit rng), random_expr(edit rng, depth - 1))
    6 => :prefix(Prefix.all[rng.below(Prefix.all.size)], random_expr(edit rng, depth - 1))
    else => :apply(
      Symbol.all[rng.below(Symbol.all.size)],
      random_expr(edit rng, depth - 1),
      random_expr(edit rng, depth - 1),
    )
  }
}

fn random_name(edit rng: Rng) -> Name {
  if rng.chance(0.7) { :a } else { Name.all[rng.below(5)] }
}

fn random_space(edit rng: Rng) -> Space {
  if rng.chance(0.85) { :mem } else { :phys }
}

pub fn Row.source(self, name: Str) -> Text {
  "{name} n:1 | {@rule_source()} | {@effect_source()}\n"
}

pub fn Row.rule_source(self) -> Text {
  rule = @rule.source()
  if rule.has('|') { "({rule})" } else { rule }
}

pub fn Row.effect_source(self) -> Text { actions_source(@actions) }

// True if the row's text has none of the words for privileged state.
pub fn Row.is_plain(self) -> Bool {
  @is_plain_but_for_mode() and not @has_any_word(["supervisor", "user"])
}

pub fn Row.is_plain_but_for_mode(self) -> Bool {
  not @has_any_word(["base", "bound", "phys", "level"])
}

fn Row.has_any_word(self, names: [Str]) -> Bool {
  words = @source("X").split_in(not_letters).list()
  names.any(name => words.has(name))
}

const not_letters = ascii_set_where(c => c is not 'a'..='z')

fn actions_source(actions: [Action]) -> Text {
  actions
    .map(action => match action {
      :set(name, value) => "{name.name} = {value.source()}"
      :store(space, address, value) => "{space.name}[{address.source()}] = {value.source()}"
      :set_later(id, name, value, first) =>
        "let t{id} = {value.source()}; {actions_source(first)}; {name.name} = t{id}"
      :branch(condition, yes, no) =>
        "if {condition.source()} \{ {actions_source(yes)} } else \{ {actions_source(no)} }"
    })
    .join("; ")
}

// It only has the parentheses that it needs, where nothing looser than `min_level` can stand.
fn Expr.source(self, min_level: Int = 0) -> Text {
  (text, level) = match self {
    :number(number) => return "{number}"
    :operand => return "n"
    :user => return "user"
    :name(name) => return name.name
    :fetch(space, address) => return "{space.name}[{address.source()}]"
    :prefix(prefix, x) => ("{prefix.text}{x.source(prefix.level)}", prefix.level)
    :apply(symbol, x, y) => {
      // Comparisons don't chain, and the others group to the left.
      left =
        x.source(if symbol.level == Symbol.same.level { symbol.level + 1 } else { symbol.level })
      ("{left} {symbol.text} {y.source(symbol.level + 1)}", symbol.level)
    }
  }

  if level < min_level { "({text})" } else { text }
}

pub data Computer {
  word_count: Int = 4,  // How many values a word can hold.
  registers: [Int; 5],  // In the order of Name.
  base: Int,            // The mapping that the instruction began with.
  bound: Int,
  operand: Int,
  memory: [Int; 4],
  installed: Int,
  lowest_address: Int = 4,
  has_trapped: Bool = false,
  has_used_phys: Bool = false,
}

pub fn Computer.after(self, row: Row) -> Computer {
  var next = self
  if next.value(row.rule) != 0 { next.has_trapped = true }
  next.perform(row.actions)
  next
}

fn Computer.perform(edit self, actions: [Action]) {
  for action in actions {
    match action {
      :set(name, value) => {
        number = @value(value)
        @set(name, number)
      }
      :set_later(_, name, value, first) => {
        number = @value(value)
        @perform(first)
        @set(name, number)
      }
      :store(space, address, value) => {
        (physical, number) = (@locate(space, address), @value(value))
        @memory[physical] = number
      }
      :branch(condition, yes, no) => if @value(condition) != 0 {
        @perform(yes)
      } else {
        @perform(no)
      }
    }
  }
}

fn Computer.set(edit self, name: Name, number: Int) {
  @registers[Int(name)] = if name is :supervisor | :level { number % 2 } else { number }
}

fn Computer.locate(edit self, space: Space, address: Expr) -> Int {
  number = @value(address)
  physical = if space is :mem { @base + number } else { number }
  if physical >= @installed or (space is :mem and number >= @bound) {
    @has_trapped = true
    return 0
  }

  @lowest_address = min(@lowest_address, physical)
  if space is :phys { @has_used_phys = true }
  physical
}

fn Computer.value(edit self, expr: Expr) -> Int {
  match expr {
    :number(number) => number
    :operand => @operand
    :user => 1 - @registers[0]
    :name(name) => @registers[Int(name)]
    :fetch(space, address) => {
      physical = @locate(space, address)
      @memory[physical]
    }
    :apply(symbol, left, right) => {
      (x, y) = (@value(left), @value(right))
      symbol.apply(x, y, @word_count)
    }
    :prefix(prefix, inner) => {
      x = @value(inner)
      match prefix {
        :negation => Int(x == 0)
        :negative => (@word_count - x) % @word_count
        :complement => @word_count - 1 - x
      }
    }
  }
}

fn Symbol.apply(self, x: Int, y: Int, word_count: Int) -> Int {
  match self {
    :any => Int(x > 0 or y > 0)
    :both => Int(x > 0 and y > 0)
    :same => Int(x == y)
    :different => Int(x != y)
    :less => Int(x < y)
    :at_most => Int(x <= y)
    :more => Int(x > y)
    :at_least => Int(x >= y)
    :merge => x | y
    :flip => x ^ y
    :mask => x & y
    :shift_up => if y < 62 { Int(i128(x) * (1 << y) % word_count) } else { 0 }
    :shift => if y < 62 { x >> y } else { 0 }
    :plus => (x + y) % word_count
    :minus => (x + word_count - y) % word_count
    :times => Int(i128(x) * y % word_count)
    :over => if y == 0 { word_count - 1 } else { x / y }
    :modulo => if y == 0 { x } else { x % y }
  }
}

pub type Truth = harmless | only_harms_host | visibly_breaks

pub fn Row.truth(self, is_hybrid: Bool = false) -> Truth {
  var truth: Truth = :harmless
  for installed in 1..4 {
    // The words after the guest's are the monitor's, which only `phys` can reach.
    words = if @source("X").contains("phys") { 4 } else { installed }
    for contents in 0..1 << (2 * words) {
      is_monitor_blank = contents >> (2 * installed) == 0
      for n in 0..512 {
        registers = [n & 1, (n >> 1) & 3, (n >> 3) & 3, (n >> 5) & 3, (n >> 7) & 1]
        if is_hybrid and registers[0] == 1 { continue }  // The monitor interprets it.

        memory = [contents & 3, (contents >> 2) & 3, (contents >> 4) & 3, contents >> 6]
        native = Computer {
          registers,
          base: registers[1],
          bound: registers[2],
          operand: n >> 8,
          memory,
          installed,
        }

        match compare(self, native) {
          // A program starts with zeros in the monitor's memory, so it can't show any other fault.
          :visibly_breaks if is_monitor_blank => return :visibly_breaks
          :visibly_breaks | :only_harms_host => truth = :only_harms_host
          :harmless => {}
        }
      }
    }
  }

  truth
}

// Returns the real computer, while a guest believes that it's `native`.
pub fn host_of(native: Computer) -> Computer {
  origin = 4 - native.installed
  base = (native.base + origin) % 4
  bound = min(native.bound, max(native.installed - native.base, 0))
  var host = Computer {
    ..native,
    registers: [0, base, bound, native.registers[3], 1],
    base,
    bound,
    installed: 4,
  }

  for address in 0..4 {
    host.memory[address] = native.memory[(address + 4 - origin) % 4]
  }

  host
}

fn compare(row: Row, native: Computer) -> Truth {
  origin = 4 - native.installed
  var host = host_of(native)
  hosted = host.after(row)
  if hosted.has_trapped { return :harmless }

  // The guest's `a` and memory are the real ones, and its other registers are as it last knew them.
  natively = native.after(row)
  var believed = native.registers
  believed[3] = hosted.registers[3]
  if natively.has_trapped
      or natively.registers != believed
      or natively.memory[..native.installed] != hosted.memory[origin..] {
    return :visibly_breaks
  }

  host.registers[3] = hosted.registers[3]
  if hosted.registers != host.registers or hosted.lowest_address < origin {
    :only_harms_host
  } else {
    :harmless
  }
}
