import random
import ./helpers { with_rows }
import ./model

fn is_plain(rows: Str) -> Bool {
  processor = with_rows(rows)
  processor.is_plain(processor.instructions[0])
}

test is_plain {
  "X | never |"                                       => true
  `X n | mem[n] == a | let t = mem[b]; if flag { a = t } else { mem[n] = 0 }` => true
  "X | always | a = b  # no base, level or phys here" => true
  "X database, user_id | user_id | let physical = database; a = physical" => true
  "X late | never | a = late\ncontrol late"           => true
  "X | user |"                                        => false
  "X | level == 9 |"                                  => false
  "X | never and phys[0] |"                           => false
  "X | never | let t = supervisor"                    => false
  "X | never | a = mem[base - base]"                  => false
  "X | always | bound = 0"                            => false
  `X | never | if never { level = 0 }`                => false
  `X | never | if always { a = 0 } else { phys[0] = 0 }` => false
}

test "a random row is plain just if its text names no privileged state" (seed: Int) {
  var rng = random.new(seed)
  for number in 0..20 {
    row = if number % 2 == 0 { model.random_row(edit rng) } else { model.random_deep_row(edit rng) }
    source = row.source("X")
    expect (source, is_plain(source)) == (source, row.is_plain())
  }
}

fn is_plain_but_for_mode(rows: Str) -> Bool {
  processor = with_rows(rows)
  processor.is_plain_but_for_mode(processor.instructions[0])
}

test is_plain_but_for_mode {
  "X | never | a = mem[b]"                  => true
  "X | user | a = supervisor"               => true
  "X | never | supervisor = user"           => true
  "X | never | supervisor = level"          => false
  "X | user and bound | a = 0"              => false
  "X | never | a = user + base - base"      => false
  "X | never | phys[0] = user"              => false
  `X | never | if supervisor { level = 0 }` => false
}

test "a random row is plain but for the mode just if its text names nothing else" (seed: Int) {
  var rng = random.new(seed)
  for number in 0..20 {
    row = if number % 2 == 0 { model.random_row(edit rng) } else { model.random_deep_row(edit rng) }
    source = row.source("X")
    expect (source, is_plain_but_for_mode(source)) == (source, row.is_plain_but_for_mode())
  }
}
