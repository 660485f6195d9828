// Puts the verdicts into words.
import ./diagnosis { Aspect, Contrast, Diagnosis, Reading }
import ./listing
import ./monitor { Policy }
import ./plan { Plan }
import ./probe { Verdict }
import ./processor { Processor, base, bound, supervisor }
import ./program
import ./witness { Symptom }

pub type Conclusion = can_host | cannot_host | unsettled

pub fn conclude(verdicts: [Verdict]) -> Conclusion {
  // It's only a yes if every instruction was tested completely, is safe by reasoning or is patched.
  claim (result is :can_host) == every verdict in verdicts {
    verdict is :always_traps | :passed(:complete(_), _) | :safe_by_reasoning(_) | :patched
  }

  claim (result is :cannot_host) == any verdict in verdicts { verdict is :accused(_, _) }

  if verdicts.any(verdict => verdict is :accused(_, _)) { return :cannot_host }
  if verdicts.all(verdict => verdict.allows_hosting()) { :can_host } else { :unsettled }
}

// There's a verdict for each instruction, in order.
pub fn write(processor: Processor, policy: Policy, verdicts: [Verdict]) -> Text {
  require verdicts.size == processor.instructions.size

  var cells = List<List<Text>>(), cases = ""
  for position, verdict in verdicts {
    instruction = processor.instructions[position]
    grounds = grounds_for(processor, verdict)
    cells.push([instruction.name, label_of(verdict).text, grounds])

    :accused(accusation, diagnosis) = verdict else continue
    cases.add("\n== {instruction.name} {grounds}\n\n")
    for contrast in diagnosis.contrasts {
      cases.add(show_contrast(processor, contrast, diagnosis.symptom))
    }

    cases.add(listing.side_by_side(processor, accusation.program, accusation.outcomes))
  }

  kind = if policy.is_hybrid { ", hybrid monitor" } else { "" }
  "{heading(processor)}{kind}\n\n{listing.columns(cells)}{cases}\n{closing(processor, verdicts)}\n"
}

pub fn write_plan(processor: Processor, plan: Plan) -> Text {
  if plan.usual.patched.is_empty() {
    return "{heading(processor)}\n\n{processor.name} can host a guest as it is.\n"
  }

  var cells: List<List<Text>> = [["", "usual monitor", "hybrid monitor"]]
  for position, judged in plan.verdicts {
    verdict = judged else continue
    if verdict.usual.allows_hosting() { continue }
    cells.push([
      processor.instructions[position].name,
      label_of(verdict.usual).text,
      label_of(verdict.hybrid).text,
    ])
  }

  """
    {heading(processor)}

    {listing.columns(cells)}
    Usual monitor: {options(processor, plan.usual)}
    Hybrid monitor: {options(processor, plan.hybrid)}

    """
}

// Returns the options that ask for this monitor.
fn options(processor: Processor, policy: Policy) -> Text {
  var words = List<Text>()
  if policy.is_hybrid { words.push("--hybrid") }
  names = policy.patched.keys().sorted().map(position => processor.instructions[position].name)
  if not names.is_empty() { words.push("--patch {names.join(",")}") }
  words.join(" ")
}

fn heading(processor: Processor) -> Text {
  size = processor.instructions.size.with_noun("instruction", "instructions")
  "{processor.name}: {processor.word}-bit words, {size}"
}

// What the report calls a verdict. The closing line counts them in this order.
table Label         | text: Str {
  accused           | "ACCUSED"
  suspected         | "suspected"
  only_sampled      | "only sampled"
  patched           | "patched"
  safe_by_reasoning | "safe by reasoning"
  tested_completely | "tested completely"
}

fn label_of(verdict: Verdict) -> Label {
  claim (result.text == "tested completely")
    == (verdict is :always_traps | :passed(:complete(_), _))
  claim (result.text == "safe by reasoning") == (verdict is :safe_by_reasoning(_))
  claim (result.text == "patched") == (verdict is :patched)
  claim (result.text == "only sampled") == (verdict is :passed(:sampled(_, _), _))
  claim (result.text == "ACCUSED") == (verdict is :accused(_, _))

  match verdict {
    :always_traps | :passed(:complete(_), _) => :tested_completely
    :passed(:sampled(_, _), _) => :only_sampled
    :safe_by_reasoning(_) => :safe_by_reasoning
    :patched => :patched
    :suspected => :suspected
    :accused(_, _) => :accused
  }
}

// Returns the words that follow a verdict's label.
fn grounds_for(processor: Processor, verdict: Verdict) -> Text {
  match verdict {
    :always_traps => "always traps when a guest runs it"
    :passed(:complete(_), :user_only) => "passed every case in user mode"
    :passed(:complete(0), :both) => "passed its only case"
    :passed(:complete(bits), :both) => "passed all {case_count(bits)} cases"
    :passed(:sampled(samples, bits), modes) => {
      scope = if modes is :user_only { " in user mode" } else { "" }
      "passed {samples.with_noun("sample")} from {case_count(bits)} cases{scope}"
    }
    :safe_by_reasoning(:plain) => "names no privileged state"
    :safe_by_reasoning(:plain_but_for_mode) => "names no privileged state but the mode"
    :patched => "the monitor imitates it"
    :suspected => "can reach the host's own state, but no program was found that shows it"
    :accused(_, diagnosis) => charge(processor, diagnosis)
  }
}

fn case_count(bits: Int) -> Text {
  if 0 <= bits < 30 { (1 << bits).with_commas() } else { "2^{bits}" }
}

fn charge(processor: Processor, diagnosis: Diagnosis) -> Text {
  causes =
    diagnosis.contrasts.map(contrast => aspect_name(processor, contrast.aspect)).join(" and ")
  match diagnosis.offense {
    :leaks => "leaks {causes}"
    :bypasses_mapping => "bypasses the memory mapping"
    :misses_trap => "misses a trap, because of {causes}"
    :is_ignored(register) => "silently fails to change `{processor.registers[register].name}`"
    :changes(register) => "changes `{processor.registers[register].name}` without trapping"
  }
}

fn aspect_name(processor: Processor, aspect: Aspect) -> Text {
  match aspect {
    :mode => "the mode"
    :mapping => "the memory mapping"
    :control(register) => "`{processor.registers[register].name}`"
  }
}

fn show_contrast(processor: Processor, contrast: Contrast, symptom: Symptom) -> Text {
  cells = [contrast.first, contrast.second].map(reading => {
    line: List<Text> = [
      "",
      state_name(processor, contrast.aspect, reading),
      what_happens(processor, symptom, reading),
    ]
    line
  })

  "  In two states that differ only in {aspect_name(processor, contrast.aspect)}:\n{listing.columns(cells)}\n"
}

fn state_name(processor: Processor, aspect: Aspect, reading: Reading) -> Text {
  match aspect {
    :mode => if reading.registers[supervisor] == 0 { "user mode" } else { "supervisor mode" }
    :mapping => "base {reading.registers[base]}, bound {reading.registers[bound]}"
    :control(register) => "{processor.registers[register].name} = {reading.registers[register]}"
  }
}

fn what_happens(processor: Processor, symptom: Symptom, reading: Reading) -> Text {
  if reading.seen is :trap { return "traps" }
  (:wrong_value(place), :value(value)) = (symptom, reading.seen) else return "doesn't trap"

  name = program.place_name(processor, place)
  match place {
    :register(register) if processor.registers[register].is_privileged() => {
      is_kept = reading.fate_of(register) is :kept
      if is_kept { "leaves {name} at {value}" } else { "changes {name} to {value}" }
    }
    :register(_) => "gives {name} = {value}"
    :cell(cell) => "gives {value} in word {cell} of the program's memory"
  }
}

fn closing(processor: Processor, verdicts: [Verdict]) -> Text {
  answer = match conclude(verdicts) {
    :can_host => "Yes, {processor.name} can host a guest."
    :cannot_host => "No, {processor.name} can't host a guest."
    :unsettled => "Maybe. Nothing is accused, but {processor.name} isn't cleared."
  }

  counts = Label.all.filter_map(label => {
    count = verdicts.count(verdict => label_of(verdict) == label)
    if count > 0 { "{count} {label.text.lower_ascii()}" } else { none }
  })

  "{answer} Instructions: {counts.join(", ")}."
}
