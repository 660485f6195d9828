// How the report counts cases and samples. Charges are in diagnosis.tests.
import server/scenarios { CommandResult, run_command, write_file }
import ./helpers { small_not_plain, with_rows }
import ./main { with_tool }
import ./monitor { Policy }
import ./sweep { CountedBits, Effort, SampleCount }

test "only a complete search is said to have passed some number of cases" (
  samples: SampleCount,
  bits: CountedBits,
) {
  processor = with_rows("X | never |")
  report = write(processor, Policy {}, [:passed(:sampled(samples, bits), :both)])
  (_, some(rest)) = report.cut_text("passed ") else panic("it passed")
  [count, noun, ..] = rest.words().list() else panic("it says what it passed")
  expect count.replace(",", "").to_int() == samples
  expect noun == if samples == 1 { "sample" } else { "samples" }
}

test "the report says how many cases there were, however few or many" with scenarios {
  with_tool(() => {
    write_file(
      "t",
      "processor P\nword 30\nregister a, b:29\nNOP | never |\nA | never and user | a = a + 1\nB | never and user | b = b + 1",
    )
    stdout = """
      P: 30-bit words, 3 instructions

        NOP  tested completely  passed its only case
        A    only sampled       passed 10 samples from 2^30 cases
        B    only sampled       passed 10 samples from 536,870,912 cases

      Maybe. Nothing is accused, but P isn't cleared. Instructions: 2 only sampled, 1 tested completely.

      """
    expect run_command("probe t --complete-bits 0 --samples 10")
      == CommandResult { exit_code: 3, stdout }
  })
}

test "samples aren't reported as more cases than there are" with scenarios {
  with_tool(() => {
    write_file("t", small_not_plain)
    expect run_command("probe t --complete-bits 0 --samples 100").stdout
      .contains("INC    only sampled       passed 100 samples from 16 cases\n")
  })
}

test "one sample and one instruction are reported in the singular" with scenarios {
  with_tool(() => {
    rows = """
      processor Mite
      word 1
      register a
      FLIP | never and user | a = not a
      """
    write_file("mite.cpu", rows)
    stdout = """
      Mite: 1-bit words, 1 instruction

        FLIP  only sampled  passed 1 sample from 2 cases

      Maybe. Nothing is accused, but Mite isn't cleared. Instructions: 1 only sampled.

      """
    expect run_command("probe mite.cpu --complete-bits 0 --samples 1")
      == CommandResult { exit_code: 3, stdout }
  })
}
