// Why the claims in circuit.stet hold.
part of circuit

// `kept` has, for each of the cut's wires, the one in `whole` that it came from.
spec fn is_cut_of(cut: Circuit, whole: Circuit, kept: [Wire]) -> Bool {
  cut.mask == whole.mask
    and kept.size == cut.gates.size
    and every wire, gate in cut.gates { whole.gates.get(kept[wire]) == gate.rewired(kept) }
}

spec fn Gate.rewired(self, to: [Wire]) -> Gate {
  match self {
    :binary(operator, x, y) => :binary(operator, to.get(x) else 0, to.get(y) else 0)
    :select(when, yes, no) => :select(to.get(when) else 0, to.get(yes) else 0, to.get(no) else 0)
    :constant(_) | :input(_, _) => self
  }
}

proof fn cut_keeps_every_case(cut: Circuit, whole: Circuit, kept: [Wire]) {
  require is_cut_of(cut, whole, kept), kept.size > 0
  claim if cut.is_always_zero(kept.size - 1) { whole.is_always_zero(kept[kept.size - 1]) }

  prove every signals: Signals {
    if whole.allows(signals) and cut.is_always_zero(kept.size - 1) {
      signals.on(kept[kept.size - 1]) == 0
    }
  } by {
    picked = Signals { values: kept.map(wire => signals.on(wire)) }
    prove every i in 0..kept.size { picked.on(i) == signals.on(kept[i]) }
    prove cut.allows(picked)
  }
}
