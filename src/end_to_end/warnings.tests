// The warnings of a long tremor, and of a record that's far off zero.
import random
import server/scenarios { CommandResult }
import /src/generators
import /src/main { expect_off_zero, level, run_on, single_and_scan, tiny_options, told, with_tool }
import /src/model
import /src/options { intake_options, rule_options }
import /src/record { Reading }

// Under `tiny_options`, it has a tremor that starts at 4 and lasts this long.
fn tremor_lasting(length: Size) -> List<Reading> {
  onset: List<Reading> = [10, -10, 10, -10, 100]
  onset + List.filled_by(length - 1, at => some(i32(if at % 2 == 0 { -16 } else { 16 })))
}

// How many samples the printed catalog covers.
fn covered_by(run: CommandResult, record_size: Size) -> Int {
  (_, some(rest)) = run.stdout.cut_text("covers only the first ") else return record_size
  rest.cut(' ').0.to_int() else panic("no number")
}

test "a tremor that the noise keeps open is listed, with a warning" with scenarios {
  with_tool(() => {
    run = run_on(
      "{each(single_and_scan("--chunk 50 --block 10"))} {tiny_options}",
      tremor_lasting(241),
    )
    expect run.exit_code == 0 and run.stdout.lines()[1..] == ["4,,4,100,unfinished"]
    expect told(run, "long tremor") == ["long tremor at 4: it may hide others"]
  })
}

test "just the listed tremors that are long get a warning, wherever a scan stops" (seed: Int)
    with scenarios {
  var rng = random.new(seed)
  (rule, record, intake) = generators.lasting_case(edit rng)
  min_length = if rng.chance(0.6) { 1 } else { 120 * rule.long + rng.between(0, 3) }
  options = "{rule_options(rule)} {intake_options(intake)} --min-length {min_length}"
  division = "--chunk 40 --block 7 --seed {seed}"
  cut_short = "scan - {division} --deadline {rng.between(0, 400)}"
  with_tool(() => {
    for command in single_and_scan("{division} --owners") + [cut_short] {
      run = run_on("{command} {options}", record)
      covered = covered_by(run, record.size)
      expect run.exit_code == if covered == record.size { 0 } else { 1 }

      long = model.listed(model.long_events(rule, record[..covered], intake), min_length)
      expect told(run, "long tremor")
        == long.map(row => "long tremor at {row.start}: it may hide others")
    }
  })
}

test "a tremor of any status is long only past 120 long windows, and its quiet spell doesn't count"
    with scenarios {
  with_tool(() => {
    length = each(240, 241)
    endings: List<(List<Reading>, Text)> = [
      ([1], "unfinished"),
      ([1, -1], "finished"),
      ([1, none], "interrupted"),
    ]
    (ending, status) = each(endings)
    run = run_on(
      "{each(single_and_scan("--chunk 50 --block 10"))} {tiny_options} --bridge 0",
      tremor_lasting(length) + ending,
    )
    expect run.exit_code == 0 and run.stdout.ends_with(",4,100,{status}\n")
    expect told(run, "long tremor at 4: it may hide others").size == length - 240
  })
}

test "a bridged gap can make a tremor long, and one that's left out gets no warning"
    with scenarios {
  with_tool(() => {
    record: List<Reading> = [none, 1, -1, 9] + level(none, 239) + [-9, 1, -1]
    command = "{each(single_and_scan())} {tiny_options}"
    expect told(run_on("{command} --min-length 241", record), "long tremor")
      == ["long tremor at 3: it may hide others"]
    expect told(run_on("{command} --min-length 242", record), "long tremor") == []
  })
}

test "an offset that empties the catalog gets a warning" with scenarios {
  with_tool(() => {
    record: List<Reading> = [-2010, -1990, none, -2010, -2500, -1990, -2010, -1990, 0, 1]
    run = run_on("{each(single_and_scan("--chunk 3 --block 1"))} {tiny_options}", record)
    expect run.exit_code == 0 and run.stdout == "start,end,peak_at,peak,status\n"
    expect_off_zero(run, true)
  })
}

test "just the records that are far off zero get a warning, wherever a scan stops" (seed: Int)
    with scenarios {
  var rng = random.new(seed)
  flat = rng.between(1, 6)
  record = generators.lopsided_record(edit rng)
  lines = if rng.chance(0.5) {
    record
  } else {
    generators.with_flat_stretches(record, flat, edit rng)
  }

  is_far_off = model.is_far_off_zero(model.without_flat(lines, flat))
  options = "{tiny_options} --flat {flat} --bridge {rng.below(3)}"
  with_tool(() => {
    for command in single_and_scan() + ["scan - --deadline 0"] {
      run = run_on("{command} {options}", lines)
      expect run.exit_code == if covered_by(run, lines.size) == lines.size { 0 } else { 1 }
      expect_off_zero(run, is_far_off)
      expect_off_zero(run_on("{command} {options} --center 3", lines), false)
    }
  })
}

test "far off zero is over three quarters of the samples that are there, and 0 is on no side"
    with scenarios {
  with_tool(() => {
    cases: List<(List<Reading>, Bool)> = [
      ([], false),
      ([none, none], false),
      ([0], false),
      ([-1], true),
      ([1, 2, 3, -1], false),
      ([1, 2, 3, 0], false),
      ([1, 2, 3, 4, 0], true),
      ([1, 2, none, none, none], true),
      ([5, 5, 5, -1, 1], false),
      ([0, 0, 0, 1], true),
    ]

    (record, is_said) = each(cases)
    command = "{each(single_and_scan())} --flat 2 --bridge 0"
    expect_off_zero(run_on(command, record), is_said)
  })
}
