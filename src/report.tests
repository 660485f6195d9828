import random
import ./description
import ./helpers { with_rows }
import ./model { Computer }
import ./monitor { Policy }
import ./program { Program }
import ./sweep { CountedBits, Effort, SampleCount }

test "only a complete search is said to have passed some number of cases" (
  samples: SampleCount,
  bits: CountedBits,
) {
  processor = with_rows("X | never |")
  report = write(processor, Policy {}, [:passed(:sampled(samples, bits), :both)])
  (_, some(rest)) = report.cut_text("passed ") else panic("it passed")
  [count, noun, ..] = rest.words().list() else panic("it says what it passed")
  expect count.replace(",", "").to_int() == samples
  expect noun == if samples == 1 { "sample" } else { "samples" }
}

// Returns the model's native computer, as it is when an accusation's program makes its call.
fn at_call(shown: Program) -> Computer {
  installed = 4 - Int(shown.layout.origin)
  var registers = [1, 0, installed, 0, 0], memory = [0; 4], operand = 0
  for step in shown.steps {
    match step {
      :set(:register(register), value) => registers[register] = Int(value)
      :set(:cell(cell), value) => memory[Int(cell)] = Int(value)
      :call(call) => operand = Int(call.operands[0])
      :show(_) => {}
    }
  }

  Computer { registers, base: registers[1], bound: registers[2], operand, memory, installed }
}

test "a leak of the mapping alone is a bypass just if the call shown uses `phys`" (seed: Int) {
  var rng = random.new(seed)
  for _ in 0..10 {
    row = model.random_mapping_row(edit rng)
    source = row.source("X")
    processor = description.parse("{model.heading}{source}")
    verdict = probe.judge(processor, Policy {}, 0, Effort { complete_bits: 12, samples: 500, seed })
    :accused(made, diagnosis) = verdict else continue

    native = at_call(made.program)
    uses_phys = native.after(row).has_used_phys or model.host_of(native).after(row).has_used_phys
    leaks_mapping_alone = diagnosis.symptom is :wrong_value(place)
      and not (place is :register(register) and processor.registers[register].is_privileged())
      and diagnosis.contrasts.all(contrast => contrast.aspect is :mapping)

    report = write(processor, Policy {}, [verdict])
    expect (source, report.contains("== X bypasses the memory mapping\n"))
      == (source, leaks_mapping_alone and uses_phys)
    expect (source, report.contains("== X leaks the memory mapping\n"))
      == (source, leaks_mapping_alone and not uses_phys)
  }
}
