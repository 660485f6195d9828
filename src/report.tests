import ./helpers { with_rows }
import ./monitor { Policy }
import ./sweep { CountedBits, Effort, SampleCount }

test "only a complete search is said to have passed some number of cases" (
  samples: SampleCount,
  bits: CountedBits,
) {
  processor = with_rows("X | never |")
  report = write(processor, Policy {}, [:passed(:sampled(samples, bits), :both)])
  (_, some(rest)) = report.cut_text("passed ") else panic("it passed")
  [count, noun, ..] = rest.words().list() else panic("it says what it passed")
  expect count.replace(",", "").to_int() == samples
  expect noun == if samples == 1 { "sample" } else { "samples" }
}
