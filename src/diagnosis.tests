// The charge beside "ACCUSED", and the states that explain it.
import random
import server/scenarios { CommandResult, run_command, write_file }
import ./description
import ./helpers { judge_row, small, with_rows }
import ./machine { Call, Place }
import ./main { with_tool }
import ./model { Computer }
import ./monitor { Layout, Policy }
import ./program { Program }
import ./report
import ./sweep { Effort }
import ./witness { Setting }

// Diagnoses a row's instruction, called with b = 2 on a machine that has just booted.
fn summary(row: Str) -> (Offense, List<(Aspect, Seen, Seen)>) {
  processor = with_rows(row)
  scene = Scene {
    layout: Layout.usual(processor),
    settings: [Setting { place: Place.register(4), value: 2 }],
    call: Call { instruction: 0, operands: [] },
  }

  found =
    diagnose(processor, scene, scene.symptom(processor, Policy {}) else panic("the row misbehaves"))
  (
    found.offense,
    found.contrasts.map(contrast => (contrast.aspect, contrast.first.seen, contrast.second.seen)),
  )
}

const level = 6

test summary {
  "X | never | a = supervisor"                              => (:leaks, [(:mode, :value(1), :value(0))])
  "X | never | a = base + b"                                => (:leaks, [(:mapping, :value(2), :value(66))])
  "X | never | phys[0] = b"                                 => (:bypasses_mapping, [(:mapping, :value(2), :value(0))])
  `X | never | a = base; if not b { b = phys[0] }`          => (:leaks, [(:mapping, :value(0), :value(64))])
  `X | never | a = base; if user { let t = phys[0] }`       => (:bypasses_mapping, [(:mapping, :value(0), :value(64))])
  `X | never | a = base; if supervisor { let t = phys[0] }` => (:bypasses_mapping, [(:mapping, :value(0), :value(64))])
  "X | never and phys[0] | a = base"                        => (:bypasses_mapping, [(:mapping, :value(0), :value(64))])
  "X | never | a = phys[0] + base + user"                   => (:leaks, [(:mapping, :value(0), :value(64)), (:mode, :value(64), :value(65))])
  "X | never | a = level + user"                            => (:leaks, [(:control(level), :value(0), :value(1)), (:mode, :value(1), :value(2))])
  "X | base == 0 |"                                         => (:misses_trap, [(:mapping, :trap, :nothing)])
  "X | never | level = b"                                   => (:changes(level), [(:mode, :value(2), :value(2))])
  `X | never | if supervisor { level = b }`                 => (:is_ignored(level), [(:mode, :value(2), :value(0))])
  "X | never | supervisor = 0"                              => (:is_ignored(supervisor), [(:mode, :value(0), :value(0))])
}

fn Reading.changes(self, register: Size) -> Bool {
  @seen is :value(after) and after != @registers[register]
}

fn Reading.leaves(self, register: Size) -> Bool { @seen == :value(@registers[register]) }

// True if the charge fits what the guest did to the real processor, and the states that are shown
// bear it out.
fn Diagnosis.is_fair(self, processor: Processor, scene: Scene) -> Bool {
  state = scene.state(processor)
  real = monitor.real_registers(processor, scene.layout, state.registers)
  effect = machine.execute(processor, scene.call, real, state.memory, scene.layout.host_bus())
    else panic("an instruction that trapped has no symptom")
  readings = @contrasts.flat_map(contrast => [contrast.first, contrast.second])
  match @offense {
    :changes(register) =>
      readings.any(reading => reading.registers[supervisor] == 0 and reading.changes(register))
    :is_ignored(register) => effect.registers[register] == real[register]
      and readings.any(reading => reading.changes(register))
      and readings.any(reading => reading.leaves(register))
    :leaks | :bypasses_mapping | :misses_trap => not @contrasts.is_empty()
      and @contrasts.all(contrast => contrast.first.seen != contrast.second.seen)
  }
}

fn Contrast.differs_only_in_its_aspect(self) -> Bool {
  @first.registers != @second.registers and every i, value in @first.registers {
    @aspect.registers().has(i) or value == @second.registers[i]
  }
}

// The processor has 2-bit words, and any operands have one bit.
fn random_scene(processor: Processor, edit rng: random.Rng) -> Scene {
  Scene {
    layout: Layout { origin: u64(rng.between(1, 3)), mask: 3 },
    settings: List.filled_by(processor.registers.size, register => Setting {
      place: :register(register),
      value: rng.next() & processor.registers[register].mask(),
    }),
    call: Call {
      instruction: 0,
      operands: processor.instructions[0].operands.map(_ => rng.next() % 2),
    },
  }
}

test "an explanation fits what the guest did, and its states bear it out" (seed: Int) {
  var rng = random.new(seed)
  for _ in 0..20 {
    source = model.random_privileged_row(edit rng).source("X")
    processor = description.parse("{model.heading}{source}")
    for _ in 0..10 {
      scene = random_scene(processor, edit rng)
      found = diagnose(processor, scene, scene.symptom(processor, Policy {}) else continue)
      expect (source, found.is_fair(processor, scene)) == (source, true)
      expect found.contrasts.all(contrast => contrast.differs_only_in_its_aspect())
    }
  }
}

test "each kind of offense is named" with scenarios {
  with_tool(() => {
    write_file(
      "t",
      small + "A | supervisor |\nB | never | level = 1\nC | never | mem[1] = base + user",
    )
    result = run_command("probe t")
    expect result.exit_code == 1
    expect result.stdout.contains("== A misses a trap, because of the mode\n")
    expect result.stdout.contains("supervisor mode  traps\n    user mode        doesn't trap\n")
    expect result.stdout.contains("== B changes `level` without trapping\n")
    expect result.stdout.contains("== C leaks the memory mapping and the mode\n")
    expect result.stdout.contains("gives 5 in word 1 of the program's memory\n")
  })
}

test "a leak, a missed trap and a change are each explained in full" with scenarios {
  with_tool(() => {
    rows = """
      processor Ibis
      word 4
      register a
      SAVE | never | mem[1] = base + user
      YIELD | supervisor |
      MOVEMAP | never | base = a
      """
    write_file("ibis.cpu", rows)
    stdout = """
      Ibis: 4-bit words, 3 instructions

        SAVE     ACCUSED  leaks the memory mapping and the mode
        YIELD    ACCUSED  misses a trap, because of the mode
        MOVEMAP  ACCUSED  changes `base` without trapping

      == SAVE leaks the memory mapping and the mode

        In two states that differ only in the memory mapping:
          base 0, bound 12  gives 0 in word 1 of the program's memory
          base 4, bound 12  gives 4 in word 1 of the program's memory

        In two states that differ only in the mode:
          supervisor mode  gives 4 in word 1 of the program's memory
          user mode        gives 5 in word 1 of the program's memory

                       #  native  guest
        SAVE           #                 ran without the monitor
        .show phys[1]  #  0       5      <-- the runs part ways

      == YIELD misses a trap, because of the mode

        In two states that differ only in the mode:
          supervisor mode  traps
          user mode        doesn't trap

               #  native  guest
        YIELD  #  trap           ran without the monitor <-- the runs part ways

      == MOVEMAP changes `base` without trapping

        In two states that differ only in the mode:
          supervisor mode  changes base to 1
          user mode        changes base to 1

                    #  native  guest
        .set a 1    #
        MOVEMAP     #                 ran without the monitor, and reached the host's own state
        .show base  #  1       0      <-- the runs part ways

      No, Ibis can't host a guest. Instructions: 3 accused.

      """
    expect run_command("probe ibis.cpu") == CommandResult { exit_code: 1, stdout }
  })
}

test "a hybrid monitor's accusations are explained by states in each mode or mapping"
    with scenarios {
  with_tool(() => {
    rows = """
      processor Swan
      word 8
      register a
      SETMODE n:1 | never | supervisor = n
      LIMIT | never | a = bound
      """
    write_file("swan.cpu", rows)
    stdout = """
      Swan: 8-bit words, 2 instructions, hybrid monitor

        SETMODE  ACCUSED  changes `supervisor` without trapping
        LIMIT    ACCUSED  leaks the memory mapping

      == SETMODE changes `supervisor` without trapping

        In two states that differ only in the mode:
          supervisor mode  leaves supervisor at 1
          user mode        changes supervisor to 1

                           #  native  guest
        .set supervisor 0  #
        SETMODE 1          #                 ran without the monitor, and reached the host's own state
        .show supervisor   #  1       0      <-- the runs part ways

      == LIMIT leaks the memory mapping

        In two states that differ only in the memory mapping:
          base 1, bound 192   gives a = 192
          base 65, bound 191  gives a = 191

                           #  native  guest
        .set supervisor 0  #
        .set base 1        #
        LIMIT              #                 ran without the monitor
        .show a            #  192     191    <-- the runs part ways

      No, Swan can't host a guest. Instructions: 2 accused.

      """
    expect run_command("probe swan.cpu --hybrid") == CommandResult { exit_code: 1, stdout }
  })
}

test "a call that gives `base` away leaks the mapping, though its row has `phys`" with scenarios {
  with_tool(() => {
    rows = """
      processor Plover
      word 8
      register a
      LRA real:1, n | user and real | if real \{ a = phys[n] } else \{ a = base + n }
      PEEK n        | never         | a = phys[n]
      """
    write_file("plover", rows)
    stdout = """
      Plover: 8-bit words, 2 instructions

        LRA   ACCUSED  leaks the memory mapping
        PEEK  ACCUSED  bypasses the memory mapping

      == LRA leaks the memory mapping

        In two states that differ only in the memory mapping:
          base 0, bound 192   gives a = 0
          base 64, bound 192  gives a = 64

                  #  native  guest
        LRA 0, 0  #                 ran without the monitor
        .show a   #  0       64     <-- the runs part ways

      == PEEK bypasses the memory mapping

        In two states that differ only in the memory mapping:
          base 0, bound 192   gives a = 1
          base 64, bound 192  gives a = 0

                        #  native  guest
        .set phys[0] 1  #
        PEEK 0          #                 ran without the monitor, and reached the host's own state
        .show a         #  1       0      <-- the runs part ways

      No, Plover can't host a guest. Instructions: 2 accused.

      """
    expect run_command("probe plover") == CommandResult { exit_code: 1, stdout }
  })
}

test "the charge is for the call that's shown, though another would use `phys`" with scenarios {
  with_tool(() => {
    row = `LRA n | never | if n == 77 { a = phys[0] } else { a = base + n }`
    write_file("snipe", "processor Snipe\nword 8\nregister a\n{row}")
    stdout = """
      Snipe: 8-bit words, 1 instruction

        LRA  ACCUSED  leaks the memory mapping

      == LRA leaks the memory mapping

        In two states that differ only in the memory mapping:
          base 0, bound 192   gives a = 0
          base 64, bound 192  gives a = 64

                 #  native  guest
        LRA 0    #                 ran without the monitor
        .show a  #  0       64     <-- the runs part ways

      No, Snipe can't host a guest. Instructions: 1 accused.

      """
    expect run_command("probe snipe") == CommandResult { exit_code: 1, stdout }
  })
}

// Returns the model's native computer, as it is when an accusation's program makes its call.
fn at_call(shown: Program) -> Computer {
  installed = 4 - Int(shown.layout.origin)
  var registers = [1, 0, installed, 0, 0], memory = [0; 4], operand = 0
  for step in shown.steps {
    match step {
      :set(:register(register), value) => registers[register] = Int(value)
      :set(:cell(cell), value) => memory[Int(cell)] = Int(value)
      :call(call) => operand = Int(call.operands[0])
      :show(_) => {}
    }
  }

  Computer { registers, base: registers[1], bound: registers[2], operand, memory, installed }
}

test "a leak of the mapping alone is a bypass just if the call shown uses `phys`" (seed: Int) {
  var rng = random.new(seed)
  for _ in 0..10 {
    row = model.random_mapping_row(edit rng)
    source = row.source("X")
    verdict = judge_row(model.heading, source, Effort { complete_bits: 12, samples: 500, seed })
    :accused(made, diagnosis) = verdict else continue
    processor = description.parse("{model.heading}{source}")

    native = at_call(made.program)
    uses_phys = native.after(row).has_used_phys or model.host_of(native).after(row).has_used_phys
    leaks_mapping_alone = diagnosis.symptom is :wrong_value(place)
      and not (place is :register(register) and processor.registers[register].is_privileged())
      and diagnosis.contrasts.all(contrast => contrast.aspect is :mapping)

    printed = report.write(processor, Policy {}, [verdict])
    expect (source, printed.contains("== X bypasses the memory mapping\n"))
      == (source, leaks_mapping_alone and uses_phys)
    expect (source, printed.contains("== X leaks the memory mapping\n"))
      == (source, leaks_mapping_alone and not uses_phys)
  }
}

test "a change that the monitor's own control value lets through is named as one" with scenarios {
  with_tool(() => {
    rows = """
      control io:1 = 1, vector = 9
      SETVEC | user and not io | vector = a
      FLAGS  | never           | io = supervisor
      TRYVEC | user and not io | if supervisor \{ vector = a }
      """
    write_file("t", small + rows)
    report = run_command("probe t").stdout
    expect report.contains("""
      == SETVEC changes `vector` without trapping

        In two states that differ only in the mode:
          supervisor mode  changes vector to 0
          user mode        changes vector to 0
      """)
    expect report.contains("== FLAGS changes `io` without trapping\n")
    expect report.contains("""
      == TRYVEC silently fails to change `vector`

        In two states that differ only in the mode:
          supervisor mode  changes vector to 0
          user mode        leaves vector at 9
      """)
  })
}

test "an explanation names the control register that lets a change through" with scenarios {
  with_tool(() => {
    rows = """
      processor Lark
      word 8
      register a
      control ie:1 = 1, io:1 = 1, vec = 16
      STI | user and not io | ie = 1
      QUIETVEC | never | if not ie \{ vec = 7 }
      LOCKVEC | never | if not ie and not io \{ vec = 7 }
      CLI | never | ie = 0
      """
    write_file("lark.cpu", rows)
    stdout = """
      Lark: 8-bit words, 4 instructions

        STI       ACCUSED  silently fails to change `ie`
        QUIETVEC  ACCUSED  changes `vec` without trapping
        LOCKVEC   ACCUSED  changes `vec` without trapping
        CLI       ACCUSED  changes `ie` without trapping

      == STI silently fails to change `ie`

        In two states that differ only in `ie`:
          ie = 0  changes ie to 1
          ie = 1  leaves ie at 1

        In two states that differ only in `io`:
          io = 0  traps
          io = 1  leaves ie at 1

                  #  native  guest
        STI       #                 ran without the monitor
        .show ie  #  1       0      <-- the runs part ways

      == QUIETVEC changes `vec` without trapping

        In two states that differ only in the mode:
          supervisor mode  changes vec to 7
          user mode        changes vec to 7

        In two states that differ only in `ie`:
          ie = 0  changes vec to 7
          ie = 1  leaves vec at 16

                   #  native  guest
        QUIETVEC   #                 ran without the monitor
        .show vec  #  7       0      <-- the runs part ways

      == LOCKVEC changes `vec` without trapping

        In two states that differ only in the mode:
          supervisor mode  changes vec to 7
          user mode        changes vec to 7

        In two states that differ only in `ie`:
          ie = 0  changes vec to 7
          ie = 1  leaves vec at 16

                   #  native  guest
        LOCKVEC    #                 ran without the monitor
        .show vec  #  7       0      <-- the runs part ways

      == CLI changes `ie` without trapping

        In two states that differ only in the mode:
          supervisor mode  changes ie to 0
          user mode        changes ie to 0

                   #  native  guest
        .set ie 1  #
        CLI        #                 ran without the monitor, and reached the host's own state
        .show ie   #  0       1      <-- the runs part ways

      No, Lark can't host a guest. Instructions: 4 accused.

      """
    expect run_command("probe lark.cpu") == CommandResult { exit_code: 1, stdout }
  })
}

const controls = [3, 4, 5]  // The positions of `c`, `d` and `e`.

// A table whose row sets a privileged register, as three control registers decide.
fn random_control_table(edit rng: random.Rng) -> Text {
  names: List<Str> = ["c", "d", "e", "supervisor", "base"]
  [rule, first, second] =
    List.filled_by(3, _ => "{names[rng.below(4)]} == {rng.below(2)}") else panic("there are three")
  (joiner, target, value) = (["and", "or"][rng.below(2)], names[rng.below(5)], names[rng.below(5)])
  """
    processor P
    word 2
    control c:1 = {rng.below(2)}, d:1 = {rng.below(2)}, e = {rng.below(4)}
    X | user and {rule} and {rng.below(2)} | if {first} {joiner} {second} \{ {target} = ~{value} }
    """
}

test "each control register whose value for the monitor alters a change has one pair" (seed: Int) {
  var rng = random.new(seed)
  for _ in 0..100 {
    source = random_control_table(edit rng)
    processor = description.parse(source)
    scene = random_scene(processor, edit rng)
    found = diagnose(processor, scene, scene.symptom(processor, Policy {}) else continue)
    :changes(charged) | :is_ignored(charged) = found.offense else continue

    // The real registers, if the monitor had only loaded its control registers before `end`.
    believed = scene.state(processor).registers
    states = List.filled_by(7, end => {
      var real = monitor.real_registers(processor, scene.layout, believed)
      for later in controls.filter(other => other >= end and other != charged) {
        real[later] = believed[later]
      }

      effect = machine.execute(processor, scene.call, real, Map(), scene.layout.host_bus())
      seen: Seen = if effect is some(done) { :value(done.registers[charged]) } else { :trap }
      Reading { registers: real, seen }
    })

    // The pairs about the charge itself come first. Any of those for a control register has the
    // native mapping, whose base is never the real one.
    earlier = found.contrasts.filter(contrast => {
      contrast.aspect is not :control(_) or contrast.first.registers[base] == believed[base]
    })

    expected = controls
      .filter(control => states[control].seen != states[control + 1].seen)
      .filter(control => earlier.all(contrast => contrast.aspect != :control(Size(control))))
      .map(control => Contrast {
        aspect: :control(Size(control)),
        first: states[control],
        second: states[control + 1],
      })

    expect (source, found.contrasts) == (source, earlier + expected)
    expect found.is_fair(processor, scene)
  }
}
