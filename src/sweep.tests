// Returns a circuit with an input of each width, which hits only when they have these values.
fn needle(word: Bits, inputs: [(Bits, u64)]) -> Circuit {
  var circuit = Circuit(largest(word))
  var goal = circuit.constant(1)
  for (bits, value) in inputs {
    (input, wanted) = (circuit.input(bits), circuit.constant(value))
    matches = circuit.binary(:equal, input, wanted)
    goal = circuit.binary(:both, goal, matches)
  }

  circuit.cut_to(goal)
}

test "trying every case finds the only one that hits" (x: u8, y: u8, z: Bool) {
  expect try_all(needle(8, [(1, u64(z)), (5, x / 8), (7, y / 2), (3, x % 8)]))
    == [u64(z), x / 8, y / 2, x % 8]
}

test "the cases at the edges of a block, a batch and a round are all tried" {
  set_time_limit(120s)
  round_end = batch_size + batch_size * batches_in_round
  for number in [0, 255, 256, batch_size - 1, batch_size, round_end - 1, round_end, (1 << 23) - 1] {
    (high, low) = (u64(number) >> 4, u64(number) & 15)
    expect try_all(needle(32, [(19, high), (4, low)])) == [high, low]
  }
}

test "there's no hit outside an input's width, and no input is needed for one" {
  expect try_all(needle(8, [(2, 4)])) is none
  expect try_all(needle(8, [])) == []
}
