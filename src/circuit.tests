test "sharing and shortcuts don't change a result" {
  for operator in Operator.all {
    for known in 0..4 {
      var circuit = Circuit(3)
      input = circuit.input(2)
      constant = circuit.constant(u64(known))
      for other in [input, constant, circuit.negate(input)] {
        on_left = circuit.binary(operator, constant, other)
        on_right = circuit.binary(operator, other, constant)
        for value in 0..4 {
          values = circuit.evaluate([u64(value)])
          expect values[on_left] == operator.apply(u64(known), values[other], 3)
          expect values[on_right] == operator.apply(values[other], u64(known), 3)
        }
      }
    }
  }
}

test "a cut keeps only what its goal needs" {
  var circuit = Circuit(255)
  (x, y, z) = (circuit.input(8), circuit.input(1), circuit.input(8))
  _ = circuit.binary(:multiply, x, z)
  doubled = circuit.binary(:add, z, z)
  expect circuit.binary(:add, z, z) == doubled

  goal = circuit.select(y, doubled, z)
  cut = circuit.cut_to(goal)
  expect cut.gates == [:input(1, 1), :input(2, 8), :binary(:add, 1, 1), :select(0, 2, 1)]
  expect cut.evaluate([0, 1, 21]).last() == 42
  expect circuit.bits_read_by(goal) == 9
}

test "a loosened circuit reads one bit for a test of wide values, and none for what's always 0" {
  var circuit = Circuit(255)
  (x, y, zero) = (circuit.input(8), circuit.input(8), circuit.constant(0))
  is_below = circuit.binary(:below, x, y)
  opposite = circuit.negate(is_below)
  masked = circuit.binary(:bit_and, x, zero)
  sum = circuit.binary(:add, x, y)

  loose = circuit.loosened()
  expect loose.cut_to(opposite).gates == [:constant(0), :input(2, 1), :binary(:equal, 1, 0)]
  expect loose.cut_to(masked).gates == [:constant(0)]
  expect loose.cut_to(sum).gates == circuit.cut_to(sum).gates
}
