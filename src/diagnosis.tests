import ./helpers { with_rows }
import ./machine { Call, Place }
import ./monitor { Layout }
import ./witness { Setting }

// Diagnoses a row's instruction, called with b = 2 on a machine that has just booted.
fn summary(row: Str) -> (Offense, List<(Aspect, Seen, Seen)>) {
  processor = with_rows(row)
  scene = Scene {
    layout: Layout.usual(processor),
    settings: [Setting { place: Place.register(4), value: 2 }],
    call: Call { instruction: 0, operands: [] },
  }

  found = diagnose(processor, scene, scene.symptom(processor) else panic("the row misbehaves"))
  (found.offense, found.contrasts.map(pair => (pair.aspect, pair.first.seen, pair.second.seen)))
}

const level = 6

test summary {
  "X | never | a = supervisor"              => (:leaks, [(:mode, :value(1), :value(0))])
  "X | never | a = base + b"                => (:leaks, [(:mapping, :value(2), :value(66))])
  "X | never | phys[0] = b"                 => (:leaks, [(:mapping, :value(2), :value(0))])
  "X | never | a = level + user"            => (:leaks, [(:control(level), :value(0), :value(1)), (:mode, :value(1), :value(2))])
  "X | base == 0 |"                         => (:misses_trap, [(:mapping, :trap, :nothing)])
  "X | never | level = b"                   => (:changes(level), [(:mode, :value(2), :value(2))])
  `X | never | if supervisor { level = b }` => (:is_ignored(level), [(:mode, :value(2), :value(0))])
  "X | never | supervisor = 0"              => (:is_ignored(supervisor), [(:mode, :value(0), :value(0))])
}
