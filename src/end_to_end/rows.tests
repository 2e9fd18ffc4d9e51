// The catalog's rows: which tremors they have, their peaks, and the chunks that own them.
import server/scenarios { CommandResult, run_command, write_file }
import /src/generators
import /src/main {
  as_input, expect_count, expect_off_zero, level, lossy_division, rows, run_on, short_options,
  single_and_scan, tiny_options, two_tremors_catalog, with_tool,
}
import /src/model
import /src/options { intake_options, rule_options }
import /src/record { Reading }

test "scan prints the same catalog as single, and the same run for the same seed" with scenarios {
  with_tool(() => {
    command = "scan record {tiny_options} {lossy_division}"
    run = run_command(command)
    expect run.exit_code == 0 and run.stdout == two_tremors_catalog
    expect run.stderr.starts_with("finished at tick ")
    expect run_command(command) == run and run_command("{command} --seed 2").stderr != run.stderr
    expect run_command("scan -").stdout == run_command("single -").stdout
  })
}

test "single and scan print what the model finds, under any rule" (seed: Int) with scenarios {
  (rule, record, intake) = generators.random_case(seed)
  expected = model.csv(model.events(rule, record, intake))
  blind_lines = model.blind_runs(rule, record, intake).map(run => "# blind: {run.from}..{run.to}\n")
  options = "{rule_options(rule)} {intake_options(intake)}"
  with_tool(() => {
    for command in single_and_scan("--chunk 40 --block 7 --seed {seed}") {
      run = run_on("{command} {options}", record)
      expect run.exit_code == 0 and run.stdout == expected

      blind_run = run_on("{command} {options} --blind", record)
      expect blind_run.exit_code == 0 and blind_run.stdout == expected + blind_lines.join("")
    }
  })
}

test "--floor, --trigger and --release decide which shaking is a tremor" with scenarios {
  with_tool(() => {
    write_file("faint", as_input([0, 0, 10, 0, 0, -11, 6, -7, 6, 0]))
    expect run_command("single faint {tiny_options} --floor 5 --trigger 200 --release 120")
      == CommandResult { stdout: "start,end,peak_at,peak,status\n5,7,5,-11,finished\n" }
  })
}

test "a spike after the last loud sample isn't printed as the peak" with scenarios {
  with_tool(() => {
    command = "single - --short 2 --long 2 --trigger 400 --release 400 --quiet 3"
    record: List<Reading> = [1, 1, 4, 5, 0, 7, 0]
    expect run_on(command, record).stdout.ends_with("\n3,3,3,5,finished\n")
    expect run_on(command, record[..6]).stdout.ends_with("\n3,,3,5,unfinished\n")
  })
}

test "a sharp quake's peak is its first swing, which comes before the trigger" with scenarios {
  with_tool(() => {
    record = level(13, 4000) + [1000, -900, 800, -700] + level(13, 1000)
    command = each(single_and_scan())
    run = run_on("{command} --flat 4000", record)
    expect run.exit_code == 0 and run.stdout.lines()[1..] == ["4002,4102,4000,1000,finished"]
    expect_off_zero(run, true)

    // By default, ground that's as still as this is taken for a stuck sensor.
    by_default = run_on(command, record)
    expect by_default.exit_code == 0 and by_default.stdout.lines()[1..] == []
    expect_count(by_default, "flat samples", 5000)
  })
}

test "a swing before the trigger is the peak if a later one only equals it" with scenarios {
  with_tool(() => {
    record = level(10, 10) + [-50, 20, 50] + level(10, 10)
    expect rows("single - {short_options}", record) == ["12,15,10,-50,finished"]
  })
}

test "an unfinished tremor's peak may be the first sample of its short window" with scenarios {
  with_tool(() => {
    record = level(10, 14) + [-75, 5, 5, 40]
    expect rows("scan - {short_options} --chunk 3 --block 1", record) == ["17,,14,-75,unfinished"]
  })
}

test "two tremors may share a peak if --quiet is shorter than --short" with scenarios {
  with_tool(() => {
    record = level(10, 40) + [30, 20, -50, 30, 20, 35] + level(10, 6)
    expect rows("single - --short 4 --long 40 --release 300 --quiet 1", record)
      == ["43,43,42,-50,finished", "45,45,42,-50,finished"]
  })
}

test "a tremor belongs to the chunk where it starts, and not where it peaks or ends"
    with scenarios {
  with_tool(() => {
    expect run_command("scan record {tiny_options} --chunk 3 --owners").stdout.lines() == [
      "start,end,peak_at,peak,status,chunk",
      "2,4,3,-9,finished,0..3",
      "9,,10,-30,unfinished,9..11",
    ]
  })
}

test "an unfinished tremor belongs to the chunk where it starts too" with scenarios {
  with_tool(() => {
    run = run_on("scan - {tiny_options} --chunk 3 --owners", [1, 1, 7, 9, 8, 8, 8])
    expect run.stdout == "start,end,peak_at,peak,status,chunk\n2,,3,9,unfinished,0..3\n"
  })
}

test "a peak may be in an earlier chunk than the one that owns the tremor" with scenarios {
  with_tool(() => {
    record = level(10, 11) + [70, -60, 30] + level(10, 10)
    expect rows("scan - {short_options} --chunk 12 --block 12 --owners", record)
      == ["12,15,11,70,finished,12..24"]
  })
}
