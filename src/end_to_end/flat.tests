// Flat stretches, which `--flat` turns into gaps.
import random
import server/scenarios { CommandResult, run_command }
import /src/generators
import /src/main {
  eventful_options, eventful_record, expect_count, level, lossy_division, refusal, rows, run_on,
  single_and_scan, tiny_options, with_tool,
}
import /src/model
import /src/options { intake_options, rule_options }
import /src/record { Intake, Reading }

test "a dead sensor doesn't swallow the tremors after it" with scenarios {
  with_tool(() => {
    record: List<Reading> =
      [10, -10, 10] + level(0, 501) + [10, -10, 10, 100, -10, 10, -90, 10, -10]
    expect rows("{each(single_and_scan())} {tiny_options} --blind", record) == [
      "507,507,507,100,finished", "510,510,510,-90,finished", "# blind: 0..2", "# blind: 3..506",
    ]
  })
}

test "a flat stretch is as many NaN lines, however the record is divided" (seed: Int)
    with scenarios {
  (rule, record, drawn) = generators.random_case(seed)
  var rng = random.stream(seed, 2)
  flat = if rng.chance(0.3) { 500 } else { rng.between(1, 12) }
  intake = Intake { ..drawn, flat }
  lines = generators.with_flat_stretches(record, flat, edit rng)
  with_nans = model.without_flat(lines, flat)
  blind = model.blind_runs(rule, with_nans, intake).map(run => "# blind: {run.from}..{run.to}\n")
  expected = model.csv(model.events(rule, with_nans, intake)) + blind.join("")
  missing = with_nans.count(line => line is none)

  options = "{rule_options(rule)} {intake_options(intake)} --blind"
  division = "--chunk {rng.between(10, 600)} --block {rng.between(5, 50)} --seed {seed}"
  with_tool(() => {
    for command in single_and_scan(division) {
      run = run_on("{command} {options}", lines)
      expect run.exit_code == 0 and run.stdout == expected
      expect_count(run, "missing samples", missing)
      expect_count(run, "flat samples", missing - lines.count(line => line is none))
    }
  })
}

test "a flat stretch that's longer than --bridge is a break" with scenarios {
  with_tool(() => {
    options = "--short 1 --long 4 --quiet 2 --flat 3 --bridge 3 --blind"
    record: List<Reading> = [
      10, -10, 10, -10, 10, 0, 0, 0, 0, 10, -10, 10, -10, 10, 100, -10, 10, -10,
    ]
    run = run_on("{each(single_and_scan(lossy_division))} {options}", record)
    expect run.exit_code == 0
    expect run.stdout.lines()[1..] == ["14,14,14,100,finished", "# blind: 0..4", "# blind: 5..13"]
    expect run.stderr.starts_with("missing samples: 4\nflat samples: 4\n")
  })
}

test "by default 501 equal lines are flat, even at the record's end, and 500 aren't"
    with scenarios {
  with_tool(() => {
    run = run_on(
      "{each(single_and_scan())} --short 1 --long 2 --blind",
      level(5, 500) + level(-5, 501),
    )
    expect run.exit_code == 0 and run.stdout.lines()[1..] == ["# blind: 0..2", "# blind: 500..1001"]
    expect_count(run, "flat samples", 501)
  })
}

test "a NaN ends a run of equal lines, and so does a change of sign" with scenarios {
  with_tool(() => {
    record: List<Reading> = [7, 7, none, 7, 7, -7, -7, -90, -90, -90, 7, -7, 50, -7, 7]
    run = run_on("{each(single_and_scan(lossy_division))} {tiny_options} --flat 2 --blind", record)
    expect run.exit_code == 0
    expect run.stdout.lines()[1..] == ["12,12,12,50,finished", "# blind: 0..3", "# blind: 7..10"]
    expect run.stderr.starts_with("missing samples: 4\nflat samples: 3\n")
  })
}

test "a flat stretch is found before centering, and makes one gap with a NaN beside it"
    with scenarios {
  with_tool(() => {
    run = run_on(
      "scan - {tiny_options} --flat 2 --bridge 3 --center 2 --blind --chunk 2 --block 1",
      [5010, 4990, 5010, 4990, 5010, 5200, 5017, 5017, 5017, none, 5010, 4990, 5010, 4990, 5010],
    )
    expect run.exit_code == 0
    expect run.stdout.lines()[1..] == ["5,,5,200,interrupted", "# blind: 0..2", "# blind: 6..12"]
    expect_count(run, "flat samples", 3)
  })
}

test "a number is the same however it's written, and a refusal counts the lines of a run"
    with scenarios {
  with_tool(() => {
    expect_count(run_command("single - --flat 3", input: "7\n+7\n 07\r\n7"), "flat samples", 4)
    expect run_command("single - --flat {each(2, 3)}", input: "1\n7\n7\n7\nx\n")
      == refusal("line 5 isn't a 32-bit integer")
  })
}

test "a flat stretch is blind however its lines are spelled and ended" with scenarios {
  with_tool(() => {
    input = "1\r\n-1\r\n7\n+7\n07\n 7 \r\n-9"
    expect run_command("single - {tiny_options} --flat 3 --blind", input: input) == CommandResult {
      stdout: "start,end,peak_at,peak,status\n6,,6,-9,unfinished\n# blind: 0..6\n",
      stderr: "missing samples: 4\nflat samples: 4\n",
    }
  })
}

test "the log tells where a flat stretch interrupted a tremor" with scenarios {
  with_tool(() => {
    run = run_on("scan - {eventful_options} --chunk 3 --log", eventful_record)
    expect run.exit_code == 0 and run.stdout == """
      start,end,peak_at,peak,status
      2,2,2,9,finished
      6,7,7,-9,finished
      11,,11,7,interrupted
      18,,18,-20,unfinished

      """
    expect run.stderr.starts_with("missing samples: 4\nflat samples: 4\ntick ")
    expect run.stderr.contains("the post publishes the tremor from 11, interrupted at 13\n")
  })
}
