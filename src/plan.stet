// Works out which instructions each kind of monitor has to patch.
import ./monitor { Policy }
import ./probe { Verdicts }
import ./processor { Processor }
import ./sweep { Effort }

pub data Plan {
  verdicts: List<Verdicts>,  // For each instruction, when nothing is patched.
  usual: Policy,
  hybrid: Policy,
}

pub fn make(processor: Processor, effort: Effort) -> Plan {
  verdicts = List.filled_by(
    processor.instructions.size,
    row => probe.judge_both_ways(processor, row, effort),
  )
  var usual = Set<Size>(), hybrid = Set<Size>()
  for row, verdict in verdicts {
    if not verdict.usual.allows_hosting() { usual.add(row) }
    if not verdict.hybrid.allows_hosting() { hybrid.add(row) }
  }

  Plan {
    verdicts,
    usual: Policy { patched: usual },
    hybrid: Policy { is_hybrid: true, patched: hybrid },
  }
}
