// Works out which instructions each kind of monitor has to patch.
import ./monitor { Policy }
import ./pairs
import ./probe { Verdicts }
import ./processor { Processor }
import ./sweep { Effort }

pub data Plan {
  // For each instruction, when nothing is patched. A plain one has none, since it's always cleared.
  verdicts: List<Verdicts?>,
  usual: Policy,
  hybrid: Policy,
}

pub fn make(processor: Processor, effort: Effort) -> Plan {
  // Each plan works: with the same effort, every instruction counts toward a yes.
  claim every position in 0..processor.instructions.size {
    probe.judge(processor, result.usual, position, effort).allows_hosting()
      and probe.judge(processor, result.hybrid, position, effort).allows_hosting()
  }

  // It patches just the instructions that its monitor leaves uncleared.
  claim not result.usual.is_hybrid and result.hybrid.is_hybrid
  claim every position in 0..processor.instructions.size {
    result.usual.patched.has(position)
        != probe.judge(processor, Policy {}, position, effort).allows_hosting()
      and result.hybrid.patched.has(position)
        != probe.judge(processor, Policy { is_hybrid: true }, position, effort).allows_hosting()
  }

  claim result.verdicts.size == processor.instructions.size
  claim every position, judged in result.verdicts {
    if judged is some(verdict) {
      verdict.usual == probe.judge(processor, Policy {}, position, effort)
        and verdict.hybrid == probe.judge(processor, Policy { is_hybrid: true }, position, effort)
    } else {
      processor.is_plain(processor.instructions[position])
    }
  }

  // It never lists a plain row, so it does no work on one.
  claim before pairs.build(_, instruction, _) { not processor.is_plain(instruction) }

  verdicts = List.filled_by(
    processor.instructions.size,
    position => judge_unless_plain(processor, position, effort),
  )
  var usual = Set<Size>(), hybrid = Set<Size>()
  for position, judged in verdicts {
    invariant every i: Size {
      usual.has(i)
          == (i < position and verdicts[i] is some(done) and not done.usual.allows_hosting())
        and hybrid.has(i)
          == (i < position and verdicts[i] is some(done) and not done.hybrid.allows_hosting())
    }

    verdict = judged else continue
    if not verdict.usual.allows_hosting() { usual.add(position) }
    if not verdict.hybrid.allows_hosting() { hybrid.add(position) }
  }

  Plan {
    verdicts,
    usual: Policy { patched: usual },
    hybrid: Policy { is_hybrid: true, patched: hybrid },
  }
}

fn judge_unless_plain(processor: Processor, position: Size, effort: Effort) -> Verdicts? {
  require processor.can_run(processor.instructions[position])

  // Under any monitor, `probe` clears what this leaves out.
  claim every policy: Policy {
    if result is none and probe.judge(processor, policy, position, effort) returns verdict {
      verdict.allows_hosting()
    }
  }

  if processor.is_plain(processor.instructions[position]) { return none }
  probe.judge_both_ways(processor, position, effort)
}
