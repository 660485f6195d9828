import ./helpers { with_rows }

const layout = Layout { origin: 64, mask: 255 }

test "a guest's mapping is moved up, and cut off at the end of its memory" {
  expect layout.relocate(Mapping { base: 10, bound: 20 }) == Mapping { base: 74, bound: 20 }
  expect layout.relocate(Mapping { base: 190, bound: 20 }) == Mapping { base: 254, bound: 2 }
  expect layout.relocate(Mapping { base: 192, bound: 20 }).bound == 0
}

// Returns the route of a row's instruction in a guest that has just booted, and its registers
// after.
fn as_guest(row: Str) -> (Route, List<u64>?) {
  processor = with_rows(row)
  step =
    guest_step(processor, layout, boot(processor, layout), Call { instruction: 0, operands: [] })
  (step.route, step.effect?.registers)
}

// The registers are supervisor, base, bound, a, b, flag and level.
test as_guest {
  "X | never | a = 5"                            => (:direct, [1, 0, 192, 5, 0, 0, 0])
  "X | never | a = base; b = level; flag = user" => (:direct, [1, 0, 192, 64, 1, 1, 0])
  "X | user | a = base; b = level; flag = user"  => (:imitated, [1, 0, 192, 0, 0, 0, 0])
  "X | user | level = 3"                         => (:imitated, [1, 0, 192, 0, 0, 0, 3])
  "X | never | level = 3"                        => (:escaped, [1, 0, 192, 0, 0, 0, 0])
  "X | never | a = phys[63]"                     => (:escaped, [1, 0, 192, 0, 0, 0, 0])
  "X | never | a = phys[64]"                     => (:direct, [1, 0, 192, 0, 0, 0, 0])
  "X | never | a = mem[192]"                     => (:imitated, none)
  "X | always |"                                 => (:imitated, none)
}
