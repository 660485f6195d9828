// Returns a circuit with an input of each width, which hits only when they have these values.
fn needle(word: Bits, inputs: [(Bits, u64)]) -> Circuit {
  var circuit = Circuit(largest(word))
  var goal = circuit.constant(1)
  for (bits, value) in inputs {
    (input, wanted) = (circuit.input(bits), circuit.constant(value))
    matches = circuit.binary(:equal, input, wanted)
    goal = circuit.binary(:both, goal, matches)
  }

  circuit.cut_to(goal)
}

test "trying every case finds the only one that hits" (x: u8, y: u8, z: Bool) {
  expect try_all(needle(8, [(1, u64(z)), (5, x / 8), (7, y / 2), (3, x % 8)]))
    == [u64(z), x / 8, y / 2, x % 8]
}

test "the cases at the edges of a block, a batch and a round are all tried" {
  set_time_limit(120s)
  round_end = batch_size + batch_size * batches_in_round
  for number in [0, 255, 256, batch_size - 1, batch_size, round_end - 1, round_end, (1 << 23) - 1] {
    (high, low) = (u64(number) >> 4, u64(number) & 15)
    expect try_all(needle(32, [(19, high), (4, low)])) == [high, low]
  }
}

test "there's no hit outside an input's width, and no input is needed for one" {
  expect try_all(needle(8, [(2, 4)])) is none
  expect try_all(needle(8, [])) == []
}

const effort = Effort { complete_bits: 10, samples: 20_000, seed: 1 }

test "a search is only complete if its inputs are within the limit" {
  expect search(needle(8, [(5, 32), (5, 0)]), effort) == :clean(:complete(10))
  expect search(needle(8, [(5, 32), (6, 0)]), effort) == :clean(:sampled(20_000, 11))
}

test "samples find values that the circuit names, however wide they are" (seed: Int) {
  expect search(needle(64, [(64, 0xdead_beef), (64, u64.max_value())]), Effort { ..effort, seed })
    == :hit([0xdead_beef, u64.max_value()])
}

test "no more samples count than were asked for" {
  circuit = needle(8, [(8, 77), (8, 78)])
  hits = List.filled_by(100, seed => search(circuit, Effort { ..effort, samples: 1, seed }))
  expect hits.count(outcome => outcome is :hit(_)) < 10
}
