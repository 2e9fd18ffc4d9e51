// The short tremors that `--min-length` leaves out.
import random
import server/scenarios
import /src/generators
import /src/main {
  eventful_options, eventful_record, expect_count, lossy_division, rows, run_on, single_and_scan,
  tiny_options, with_tool,
}
import /src/model
import /src/options { intake_options, rule_options }
import /src/record { Reading }

test "a tremor that's shorter than --min-length is left out, and one of just that length stays"
    with scenarios {
  with_tool(() => {
    record: List<Reading> = [1, 1, 1, 90, 1, 1, 1, 1, 8, -9, 1, 1, 1, 1, 7, -9, 8, 1, 1, 1]
    expect rows("{each(single_and_scan(lossy_division))} {tiny_options} --min-length 3", record)
      == ["14,16,15,-9,finished"]
  })
}

test "a lull or a bridged gap counts toward a tremor's length" with scenarios {
  with_tool(() => {
    command = "{each(single_and_scan("--chunk 3 --block 3"))} --short 1 --long 2"
    with_lulls: List<Reading> = [1, 1, 9, 1, 1, -8, 1, 1, 1, 1, 7, 1, 8, 1, 1, 1]
    expect rows("{command} --quiet 3 --min-length 4", with_lulls) == ["2,5,2,9,finished"]
    expect rows("{command} --quiet 2 --min-length 3", [1, 1, 9, none, -8, 1, 1, 1, 1, 7, 8, 1, 1])
      == ["2,4,2,9,finished"]
  })
}

test "an early peak doesn't count toward a tremor's length, nor a gap in its quiet spell"
    with scenarios {
  with_tool(() => {
    command = "{each(single_and_scan(lossy_division))} --long 2 --quiet 2 --min-length 2"
    record: List<Reading> = [1, 1, 1, 1, 5, 3, 0, 0, 1, 1, 1, 1, 5, 4, 4, 0, 0, 0, 1]
    expect rows("{command} --short 2 --release 200", record) == ["13,14,12,5,finished"]
    expect rows("{command} --short 1", [1, 1, 9, none, none, 1, none, 1]) == []
  })
}

test "a tremor's length is that of all its chunks, and the rows that stay keep their owners"
    with scenarios {
  with_tool(() => {
    command = "scan - {tiny_options} --min-length 6 --chunk 2 --block 2 --owners --loss 40 --dead 1"
    record: List<Reading> = [1, 1, 1, 5, 6, -9, 6, 5, 7, 1, 1, 1, 1, 8, 8, 8, 8, 8, 1, 1, 1, 1]
    expect rows("{command} --seed 7", record) == ["3,8,5,-9,finished,2..4"]
  })
}

test "a tremor that's left out is still in the background, and hides what it hid" with scenarios {
  with_tool(() => {
    command = "{each(single_and_scan(lossy_division))} --short 1 --long 4 --quiet 2 --min-length 2"
    expect rows(command, [1, 1, 1, 1, 40, 1, 1, 9, 9, 9, 1, 1, 1, 1, 1, 1, 9, 9, 9, 1, 1])
      == ["16,18,16,9,finished"]
  })
}

test "if every row is left out, the heading and the blind time are still printed" with scenarios {
  with_tool(() => {
    run = run_on(
      "{each(single_and_scan())} {tiny_options} --bridge 1 --min-length 1000000000 --blind",
      [1, 1, 9, 1, 1, none, none, 1, 1, -7, 7, 1, 1],
    )
    expect run.exit_code == 0
    expect run.stdout == "start,end,peak_at,peak,status\n# blind: 0..2\n# blind: 5..9\n"
    expect_count(run, "short tremors left out", 2)
  })
}

test "an interrupted or unfinished tremor stays, however little of it was seen" with scenarios {
  with_tool(() => {
    command = "{each(single_and_scan(lossy_division))} {tiny_options} --bridge 0"
    record: List<Reading> = [1, 1, 9, 1, none, 1, 1, 8, 1, 1, 1, 7, 1]
    expect rows("{command} --min-length {each(2, 1_000_000_000)}", record)
      == ["2,,2,9,interrupted", "11,,11,7,unfinished"]
  })
}

test "--min-length, --blind and --owners can be used together" with scenarios {
  with_tool(() => {
    run = run_on(
      "scan - {eventful_options} --min-length 2 --blind --owners --chunk 4 --block 4",
      eventful_record,
    )
    expect run.exit_code == 0 and run.stdout == """
      start,end,peak_at,peak,status,chunk
      6,7,7,-9,finished,4..8
      11,,11,7,interrupted,8..12
      18,,18,-20,unfinished,16..19
      # blind: 0..2
      # blind: 12..18

      """
    expect_count(run, "short tremors left out", 1)
  })
}

test "single and scan leave out what the model does, under any rule" (seed: Int) with scenarios {
  (rule, record, intake) = generators.random_case(seed)
  min_length = random.stream(seed, 1).between(1, 30)
  found = model.events(rule, record, intake)
  listed = model.listed(found, min_length)
  options = "{rule_options(rule)} {intake_options(intake)} --min-length {min_length}"
  with_tool(() => {
    for command in single_and_scan("--chunk 40 --block 7 --seed {seed}") {
      run = run_on("{command} {options}", record)
      expect run.exit_code == 0 and run.stdout == model.csv(listed)
      expect_count(run, "short tremors left out", found.size - listed.size)
    }
  })
}

test "the log doesn't publish a tremor that's left out, and the run is otherwise the same"
    with scenarios {
  record: List<Reading> = [1, 1, 9, 1, 1, 1, 7, -8, 7, 1, 1, 1, 9, none, none, 1]
  with_tool(() => {
    command = "scan - {tiny_options} --bridge 1 --chunk 3 --loss 40 --seed {each(1..=5)} --log"
    whole = run_on(command, record)
    run = run_on("{command} --min-length 3", record)
    expect run.stderr.lines().filter_map(line => line.cut_text("publishes the tremor ").1)
      == ["from 6 to 8", "from 12, interrupted at 14"]
    expect run.stderr.lines().filter(line => line != "short tremors left out: 1")
      == whole.stderr.lines().filter(line => not line.ends_with("publishes the tremor from 2 to 2"))
    expect_count(run, "short tremors left out", 1)
    expect_count(whole, "short tremors left out", 0)
  })
}
