// Reaches a verdict on an instruction.
import ./accusation { Accusation }
import ./circuit { Circuit, Wire }
import ./diagnosis { Diagnosis }
import ./fidelity
import ./monitor { Policy }
import ./pairs { Pair }
import ./processor { Instruction, Modes, Processor }
import ./reasoning
import ./sweep { Case, Coverage, Effort, Search }
import ./trial
import ./witness { Scene }
import ./word { Bits }

pub type Verdict =
  | always_traps  // No guest can run it, which was tested completely.
  | passed(Coverage, Modes)
  | safe_by_reasoning(Reason)  // It has too many cases to try.
  | patched                    // The monitor imitates it, so it wasn't tested.
  // It can reach the host's own state, but no program was found that shows a difference.
  | suspected
  | accused(Accusation, Diagnosis)

pub type Reason =
  | plain               // It names no privileged state.
  | plain_but_for_mode  // It names none but the mode, and stays in user mode if it starts there.

// True if it counts toward a yes: it was tested completely, is safe by reasoning or is patched.
pub fn Verdict.allows_hosting(self) -> Bool {
  self is :always_traps | :passed(:complete(_), _) | :safe_by_reasoning(_) | :patched
}

// `position` is the instruction's place in the table.
pub fn judge(processor: Processor, policy: Policy, position: Size, effort: Effort) -> Verdict {
  require processor.can_run(processor.instructions[position])

  // It's only "tested completely", "safe by reasoning" or "patched" if no state at all makes it
  // misbehave under this monitor.
  claim if result is :always_traps | :passed(:complete(_), _) | :safe_by_reasoning(_) | :patched {
    monitor.never_misbehaves(processor, policy, position)
  }

  claim (result is :patched) == policy.patched.has(position)

  // User mode alone is only enough if the monitor interprets the rest.
  claim if result is :passed(_, :user_only) | :safe_by_reasoning(:plain_but_for_mode) {
    policy.is_hybrid
  }

  // A plain instruction is always cleared, with reasoning in place of samples. That's used for no
  // other, except in user mode for one that names the mode alone.
  claim if processor.is_plain(processor.instructions[position]) {
    result.allows_hosting() and result is not :safe_by_reasoning(:plain_but_for_mode)
  } else {
    result is not :safe_by_reasoning(:plain)
  }

  claim if result is :safe_by_reasoning(:plain_but_for_mode) {
    processor.is_plain_but_for_mode(processor.instructions[position])
  }

  // An accusation's program calls this instruction and no other, and its two runs really differ.
  claim if result is :accused(made, _) {
    made.outcomes == trial.run_both(processor, policy, made.program)
      and (any outcome in made.outcomes { outcome.native != outcome.guest })
      and (every step in made.program.steps {
        if step is :call(call) { call.instruction == position }
      })
  }

  // It doesn't get that difference by setting or showing the monitor's memory.
  claim if result is :accused(made, _) { made.program.stays_in_guest() }

  claim if monitor.traps_in_user_mode(processor, position) { result is not :accused(_, _) }

  if policy.patched.has(position) { return :patched }

  decide(processor, policy, position, effort, investigate(processor, position, :both, effort))
}

// An instruction's verdict under each kind of monitor, if it isn't patched.
pub data Verdicts { usual: Verdict, hybrid: Verdict }

// This is quicker than judging it twice, since both verdicts begin with the same searches.
pub fn judge_both_ways(processor: Processor, position: Size, effort: Effort) -> Verdicts {
  claim result.usual == judge(processor, Policy {}, position, effort)
  claim result.hybrid == judge(processor, Policy { is_hybrid: true }, position, effort)

  // Patching other instructions makes no difference to whether this one is cleared.
  claim every policy: Policy {
    if judge(processor, policy, position, effort) returns verdict {
      unpatched = if policy.is_hybrid { result.hybrid } else { result.usual }
      verdict.allows_hosting() == (policy.patched.has(position) or unpatched.allows_hosting())
    }
  }

  finding = investigate(processor, position, :both, effort)
  Verdicts {
    usual: decide(processor, Policy {}, position, effort, finding),
    hybrid: decide(processor, Policy { is_hybrid: true }, position, effort, finding),
  }
}

// `usual` is what was found in both modes.
fn decide(
  processor: Processor,
  policy: Policy,
  position: Size,
  effort: Effort,
  usual: Finding,
) -> Verdict {
  // A plan doesn't judge a plain row at all, so it counts on this. That a search only finds real
  // faults is tested and not proved. Panicking on any other finding would hide it from the proofs.
  if processor.is_plain(processor.instructions[position]) and usual.is_fault() {
    panic("a plain row is harmless, so no search finds a fault in one")
  }

  // A hybrid monitor leaves only user mode to the real processor.
  finding = if policy.is_hybrid and not usual.is_cleared() {
    investigate(processor, position, :user_only, effort)
  } else {
    usual
  }

  match finding {
    :settled(verdict) => verdict
    :diverges(scene) => accuse(processor, policy, scene)
  }
}

// What the searches found. They leave the instruction to the real processor, whatever the monitor.
type Finding = settled(Verdict) | diverges(Scene)

fn Finding.is_cleared(self) -> Bool { self is :settled(verdict) and verdict.allows_hosting() }

fn Finding.is_fault(self) -> Bool { self is :diverges(_) | :settled(:suspected) }

// A complete test is the best evidence, then reasoning, and then samples.
fn investigate(processor: Processor, position: Size, modes: Modes, effort: Effort) -> Finding {
  require processor.can_run(processor.instructions[position])
  claim if result.is_cleared() { monitor.is_safe_to_try(processor, position, modes) }

  // A plain instruction is never only sampled.
  claim if processor.is_plain(processor.instructions[position]) {
    result is not :settled(:passed(:sampled(_, _), _))
  }

  instruction = processor.instructions[position]
  pair = pairs.build(processor, instruction, modes)

  // A complete test and reasoning both show that the traces are harmless, which is enough.
  prove if fidelity.is_always_harmless(processor, instruction, modes) {
    monitor.is_safe_to_try(processor, position, modes)
  } by {
    fidelity.traces_cover_every_state(processor, position, instruction, modes)
  }

  // A trap rule usually reads far less than its effect does, so this is quick and settles much.
  passing = if is_testable(pair, pair.passes_trap_rule, effort) {
    ask(pair, pair.passes_trap_rule, effort)
  } else {
    none
  }

  if passing is some(answer) and answer.found is :clean(:complete(bits)) {
    return :settled(if modes is :both { :always_traps } else { :passed(:complete(bits), modes) })
  }

  needs_samples = passing is none
    or not is_testable(pair, pair.diverges, effort)
    or not is_testable(pair, pair.escapes, effort)
  if needs_samples and reason(processor, instruction, modes, pair, effort) is some(why) {
    return :settled(:safe_by_reasoning(why))
  }

  match search_effect(pair, passing, effort) {
    :diverges(case) => :diverges(witness.scene_of(processor, position, pair, case))
    :escapes => :settled(:suspected)
    :clean(coverage) => :settled(:passed(coverage, modes))
  }
}

// True if there are few enough cases of this question to try them all.
fn is_testable(pair: Pair, question: Wire, effort: Effort) -> Bool {
  pair.circuit.bits_read_by(question) <= effort.complete_bits
}

// The part of the circuit that one question depends on, and what a search of it found.
data Answer { circuit: Circuit, found: Search }

fn ask(pair: Pair, question: Wire, effort: Effort) -> Answer {
  claim if result.found is :clean(:complete(_)) { pair.circuit.is_always_zero(question) }
  claim if is_testable(pair, question, effort) { result.found is not :clean(:sampled(_, _)) }

  circuit = pair.circuit.cut_to(question)
  found = sweep.search(circuit, effort)
  Answer { circuit, found }
}

type EffectSearch = diverges(Case) | escapes | clean(Coverage)

// Looks for a case that diverges, or else for one that escapes. `passing` is the answer about the
// trap rule, if that question has been asked.
fn search_effect(pair: Pair, take passing: Answer?, effort: Effort) -> EffectSearch {
  claim if result is :clean(:complete(_)) { pair.is_clean() }
  claim if is_testable(pair, pair.diverges, effort) and is_testable(pair, pair.escapes, effort) {
    result is not :clean(:sampled(_, _))
  }

  diverging = ask(pair, pair.diverges, effort)
  coverage = match diverging.found {
    :hit(case) => return :diverges(case)
    :clean(covered) => covered
  }

  escaping = ask(pair, pair.escapes, effort)
  so_far: EffectSearch = match escaping.found {
    :hit(_) => :escapes
    :clean(escape_coverage) => :clean(weaker(coverage, escape_coverage))
  }

  if coverage is :complete(_) { return so_far }

  // The other two questions often read fewer bits, and may have found a value that samples missed.
  for other in [escaping, passing else ask(pair, pair.passes_trap_rule, effort)] {
    :hit(lead) = other.found else continue
    case = sweep.search_near(diverging.circuit, other.circuit, lead, effort) else continue
    return :diverges(case)
  }

  so_far
}

// Returns none if reasoning can't clear the instruction. `pair` is the one for these modes.
fn reason(
  processor: Processor,
  instruction: Instruction,
  modes: Modes,
  pair: Pair,
  effort: Effort,
) -> Reason? {
  proved require processor.can_run(instruction)
  proved require if pair.never_escapes() {
    fidelity.always_spares_host(processor, instruction, modes)
  }

  claim if result is not none { fidelity.is_always_harmless(processor, instruction, modes) }

  if processor.is_plain(instruction) {
    proof reasoning.plain_is_harmless(processor, instruction, modes)
    return :plain
  }

  // A guest in user mode reads the true mode. But if it sets the mode, it sets the real one.
  if modes is :user_only
      and processor.is_plain_but_for_mode(instruction)
      and rules_out_escapes(pair, processor.word, effort) {
    // The mode was all that could tell the two runs apart.
    proof reasoning.mode_is_no_secret(processor, instruction)
    return :plain_but_for_mode
  }

  none
}

// False if a case escapes, or if it would take too much effort to rule that out.
fn rules_out_escapes(pair: Pair, word: Bits, effort: Effort) -> Bool {
  claim if result { pair.never_escapes() }

  // Any address can trap, and a word that's read can be one that was used before. So the exact
  // question reads much that has no bearing on the mode.
  exact = pair.circuit.cut_to(pair.escapes)

  // These suppose that no address is bad, and then also that each load may give any word at all.
  // They say yes whenever the exact question does, so a no from any of the three is enough.
  with_good_addresses = pair.circuit.cut_to(pair.may_escape)
  with_any_loads = pair.circuit.with_inputs_at(pair.words_read, word).cut_to(pair.may_escape)

  var questions = List<Circuit>()
  for form in [with_any_loads, with_good_addresses, exact] {
    for question in [form, form.loosened().cut_to(form.gates.size - 1)] {
      if effort.covers(question) and not questions.any(other => other.gates == question.gates) {
        questions.push(question)
      }
    }
  }

  // The quickest go first.
  questions.sort_by(question => sweep.input_bits(question))
  questions.any(question => sweep.search(question, effort) is :clean(:complete(_)))
}

// The guest and the native machine diverge in `found`.
fn accuse(processor: Processor, policy: Policy, found: Scene) -> Verdict {
  scene = witness.simplify(processor, policy, found)
  symptom = scene.symptom(processor, policy) else panic("the circuit agrees with the machine")
  confirmed =
    accusation.confirm(processor, policy, scene.program(symptom)) else panic("a symptom is visible")
  :accused(confirmed, diagnosis.diagnose(processor, scene, symptom))
}

// Of two searches' coverage, returns a sampled one if there is one, or else the wider.
fn weaker(first: Coverage, second: Coverage) -> Coverage {
  match (first, second) {
    (:complete(bits), :complete(other_bits)) => :complete(max(bits, other_bits))
    (:sampled(_, _), _) => first
    (:complete(_), :sampled(_, _)) => second
  }
}
