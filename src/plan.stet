// Works out which instructions each kind of monitor has to patch.
import ./monitor { Policy }
import ./pairs
import ./probe { Verdicts }
import ./processor { Processor }
import ./sweep { Effort }

pub data Plan {
  verdicts: List<Verdicts>,  // For each instruction, when nothing is patched.
  usual: Policy,
  hybrid: Policy,
}

pub fn make(processor: Processor, effort: Effort) -> Plan {
  // Each plan works: with the same effort, every instruction counts toward a yes.
  claim every row in 0..processor.instructions.size {
    probe.judge(processor, result.usual, row, effort).allows_hosting()
      and probe.judge(processor, result.hybrid, row, effort).allows_hosting()
  }

  // It patches just the instructions that its monitor leaves uncleared.
  claim not result.usual.is_hybrid and result.hybrid.is_hybrid
  claim result.verdicts.size == processor.instructions.size
  claim every row, verdict in result.verdicts {
    verdict.usual == probe.judge(processor, Policy {}, row, effort)
      and verdict.hybrid == probe.judge(processor, Policy { is_hybrid: true }, row, effort)
  }

  claim every row, verdict in result.verdicts {
    result.usual.patched.has(row) != verdict.usual.allows_hosting()
      and result.hybrid.patched.has(row) != verdict.hybrid.allows_hosting()
  }

  // It never lists a plain row, so it does no work on one.
  claim before pairs.build(_, instruction, _) { not processor.is_plain(instruction) }

  verdicts = List.filled_by(
    processor.instructions.size,
    row => probe.judge_both_ways(processor, row, effort),
  )
  var usual = Set<Size>(), hybrid = Set<Size>()
  for row, verdict in verdicts {
    invariant every i: Size {
      usual.has(i) == (i < row and not verdicts[i].usual.allows_hosting())
        and hybrid.has(i) == (i < row and not verdicts[i].hybrid.allows_hosting())
    }

    if not verdict.usual.allows_hosting() { usual.add(row) }
    if not verdict.hybrid.allows_hosting() { hybrid.add(row) }
  }

  Plan {
    verdicts,
    usual: Policy { patched: usual },
    hybrid: Policy { is_hybrid: true, patched: hybrid },
  }
}
