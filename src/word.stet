// Arithmetic on the processor's words, which are kept in the low bits of a u64.

pub type Bits = Int where 1 <= it <= 64

// Returns the largest number of that many bits, which is also their mask.
pub fn largest(bits: Bits) -> u64 {
  claim result == (1 << bits) - 1
  claim is_mask(result)

  u64.max_value() >> (64 - bits)
}

// True for 1, 3, 7, 15 and so on.
pub fn is_mask(number: u64) -> Bool { number != 0 and number & (number +% 1) == 0 }

// True if `value` has no bit that `bits` lacks.
pub spec fn is_within(value: u64, bits: u64) -> Bool { value & bits == value }

// A test gives 1 or 0. `both` and `either` count any number but 0 as true.
pub table Operator | is_test: Bool {
  add              | false
  subtract         | false
  multiply         | false
  divide           | false
  remainder        | false
  bit_and          | false
  bit_or           | false
  bit_xor          | false
  shift_left       | false
  shift_right      | false
  equal            | true
  unequal          | true
  below            | true
  at_most          | true
  both             | true
  either           | true
}

// `mask` is the largest word. Results wrap around, as they do in hardware.
pub inline fn Operator.apply(self, x: u64, y: u64, mask: u64) -> u64 {
  claim if is_mask(mask) and x <= mask and y <= mask { result <= mask }

  match self {
    :add => (x +% y) & mask
    :subtract => (x -% y) & mask
    :multiply => (x *% y) & mask
    :divide => if y == 0 { mask } else { x / y }
    :remainder => if y == 0 { x } else { x % y }
    :bit_and => x & y
    :bit_or => x | y
    :bit_xor => x ^ y
    :shift_left => if y < 64 { (x <<% Int(y)) & mask } else { 0 }
    :shift_right => if y < 64 { x >> Int(y) } else { 0 }
    :equal => u64(x == y)
    :unequal => u64(x != y)
    :below => u64(x < y)
    :at_most => u64(x <= y)
    :both => u64((x != 0) & (y != 0))
    :either => u64((x | y) != 0)
  }
}

// Returns a mask of the bits that the result may have, given one for each operand.
pub fn Operator.possible_bits(self, x: u64, y: u64, known_y: u64?, mask: u64) -> u64 {
  claim every left: u64, right: u64 {
    if is_mask(mask)
        and left <= mask
        and right <= mask
        and is_within(left, x)
        and is_within(right, y)
        and (known_y else right) == right {
      is_within(@apply(left, right, mask), result)
    }
  }

  match self {
    _ if x == 0 and y == 0 => @apply(0, 0, mask)
    :bit_and => x & y
    :bit_or | :bit_xor => x | y
    :multiply | :both if x == 0 or y == 0 => 0
    :shift_left | :shift_right | :remainder if x == 0 => 0
    :shift_left | :shift_right if known_y is some(distance) => @apply(x, distance, mask)
    else => if @is_test { 1 } else { mask }
  }
}

// The machine, the circuit and their claims all share `apply`, so this says what it has to give in
// plain arithmetic.
pub proof fn operators_are_exact(bits: Bits, x: u64, y: u64) {
  require x <= largest(bits), y <= largest(bits)

  spec mask = largest(bits)
  spec size = 1 << bits
  claim Operator.add.apply(x, y, mask) == if x + y < size { x + y } else { x + y - size }
  claim Operator.subtract.apply(x, y, mask) == if y <= x { x - y } else { size + x - y }
  claim Operator.multiply.apply(x, y, mask) == x * y % size
  claim Operator.divide.apply(x, y, mask) == if y == 0 { size - 1 } else { x / y }
  claim Operator.remainder.apply(x, y, mask) == if y == 0 { x } else { x % y }
  claim Operator.shift_left.apply(x, y, mask) == if y < bits { x * (1 << Int(y)) % size } else { 0 }
  claim Operator.shift_right.apply(x, y, mask) == if y < bits { x / (1 << Int(y)) } else { 0 }
}

pub proof fn results_wrap_once(x: u64, y: u64, mask: u64) {
  require is_mask(mask), x <= mask, y <= mask
  claim (x +% y) & mask == if x + y <= mask { x + y } else { x + y - mask - 1 }
  claim (x -% y) & mask == if y <= x { x - y } else { x - y + mask + 1 }
}

test largest {
  1  => 1
  12 => 4095
  64 => u64.max_value()
}

test "results wrap, and no operands are an error" {
  expect Operator.add.apply(200, 100, 255) == 44
  expect Operator.subtract.apply(0, 1, 255) == 255
  expect Operator.shift_left.apply(129, 1, 255) == 2
  expect Operator.shift_left.apply(1, 200, 255) == 0
  expect Operator.shift_right.apply(255, 64, 255) == 0
  expect Operator.divide.apply(7, 0, 255) == 255
  expect Operator.remainder.apply(7, 0, 255) == 7
}

test "a result is always a word" (operator: Operator, bits: Bits, x: u64, y: u64) {
  mask = largest(bits)
  expect operator.apply(x & mask, y & mask, mask) <= mask
}
