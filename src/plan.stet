// Works out which instructions each kind of monitor has to patch.
import ./monitor { Policy }
import ./pairs
import ./probe { Verdicts }
import ./processor { Processor }
import ./sweep { Effort }

pub data Plan {
  // For each instruction, when nothing is patched. A plain one has none, since it's always cleared.
  verdicts: List<Verdicts?>,
  usual: Policy,
  hybrid: Policy,
}

pub fn make(processor: Processor, effort: Effort) -> Plan {
  // Each plan works: with the same effort, every instruction counts toward a yes.
  claim every row in 0..processor.instructions.size {
    probe.judge(processor, result.usual, row, effort).allows_hosting()
      and probe.judge(processor, result.hybrid, row, effort).allows_hosting()
  }

  // It patches just the instructions that its monitor leaves uncleared.
  claim not result.usual.is_hybrid and result.hybrid.is_hybrid
  claim every row in 0..processor.instructions.size {
    result.usual.patched.has(row) != probe.judge(processor, Policy {}, row, effort).allows_hosting()
      and result.hybrid.patched.has(row)
        != probe.judge(processor, Policy { is_hybrid: true }, row, effort).allows_hosting()
  }

  claim result.verdicts.size == processor.instructions.size
  claim every row, judged in result.verdicts {
    if judged is some(verdict) {
      verdict.usual == probe.judge(processor, Policy {}, row, effort)
        and verdict.hybrid == probe.judge(processor, Policy { is_hybrid: true }, row, effort)
    } else {
      processor.is_plain(processor.instructions[row])
    }
  }

  // It never lists a plain row, so it does no work on one.
  claim before pairs.build(_, instruction, _) { not processor.is_plain(instruction) }

  verdicts =
    List.filled_by(processor.instructions.size, row => judge_unless_plain(processor, row, effort))
  var usual = Set<Size>(), hybrid = Set<Size>()
  for row, judged in verdicts {
    invariant every i: Size {
      usual.has(i) == (i < row and verdicts[i] is some(done) and not done.usual.allows_hosting())
        and hybrid.has(i)
          == (i < row and verdicts[i] is some(done) and not done.hybrid.allows_hosting())
    }

    verdict = judged else continue
    if not verdict.usual.allows_hosting() { usual.add(row) }
    if not verdict.hybrid.allows_hosting() { hybrid.add(row) }
  }

  Plan {
    verdicts,
    usual: Policy { patched: usual },
    hybrid: Policy { is_hybrid: true, patched: hybrid },
  }
}

fn judge_unless_plain(processor: Processor, row: Size, effort: Effort) -> Verdicts? {
  require processor.can_run(processor.instructions[row])

  // Under any monitor, `probe` clears what this leaves out.
  claim every policy: Policy {
    if result is none and probe.judge(processor, policy, row, effort) returns verdict {
      verdict.allows_hosting()
    }
  }

  if processor.is_plain(processor.instructions[row]) { return none }
  probe.judge_both_ways(processor, row, effort)
}
