// Missing samples, breaks and blind time.
import server/scenarios { run_command }
import /src/main {
  broken_record, expect_count, faultless, gap_options, level, refusal, rows, run_on,
  single_and_scan, tiny_options, two_tremors, with_tool,
}
import /src/record { Reading }

test "a tremor goes on across short gaps, which don't count toward its quiet spell" with scenarios {
  with_tool(() => {
    input = "2\n2\n2\n2\n2\n2\n9\nnan\n-8\n NAN \r\nNaN\n7\n2\n2\nNaN\nNaN\nNaN\n2\n6\n0\n2\n2\n"
    run = run_command("{each(single_and_scan("--chunk 2"))} {gap_options}", input: input)
    expect run.exit_code == 0 and run.stdout.lines()[1..] == ["8,18,6,9,finished"]
    expect run.stderr.starts_with("missing samples: 6\n")
  })
}

test "even one missing sample is reported, and nothing is if there's none" with scenarios {
  with_tool(() => {
    count = each(0, 1, 2)
    run = run_on(each(single_and_scan()), [1] + level(none, count) + [-1])
    expect run.exit_code == 0
    expect_count(run, "missing samples", count)
  })
}

test "the log, a chunk and a refusal all count the missing samples" with scenarios {
  with_tool(() => {
    run = run_on(
      "scan - {tiny_options} {faultless} --slow 0 --chunk 7 --owners --log",
      level(none, 10) + two_tremors,
    )
    expect run.stdout.lines()[1..] == ["12,14,13,-9,finished,7..14", "19,,20,-30,unfinished,14..21"]
    expect run.stderr.contains("the tremor from 12, still open at 14\n")
    expect run.stderr.contains("publishes the tremor from 12 to 14\n")
    expect run_command("single -", input: "NaN\n\n") == refusal("line 2 isn't a 32-bit integer")
  })
}

test "a gap that's longer than --bridge interrupts a tremor" with scenarios {
  with_tool(() => {
    command = "{each(single_and_scan("--chunk 2 --block 1"))} {gap_options}"
    expect rows("{command} --bridge 2", broken_record())
      == ["6,,6,20,interrupted", "17,17,16,30,finished"]
    expect rows("{command} --bridge 3", broken_record())
      == ["6,7,6,20,finished", "16,17,16,30,finished"]
  })
}

test "an interrupted tremor has a chunk, and the log tells where it broke off" with scenarios {
  with_tool(() => {
    run = run_on(
      "scan - {gap_options} --bridge 2 --chunk 4 --block 4 --owners --log",
      broken_record(),
    )
    expect run.stdout.lines()[1] == "6,,6,20,interrupted,4..8"
    expect run.stderr.contains("publishes the tremor from 6, interrupted at 11\n")
  })
}

test "--blind lists a gap, and after a break the time that the windows take to fill"
    with scenarios {
  with_tool(() => {
    command = "{each(single_and_scan("--chunk 2 --block 1"))} {gap_options} --blind"
    expect rows("{command} --bridge 2", broken_record())
      == ["6,,6,20,interrupted", "17,17,16,30,finished", "# blind: 0..5", "# blind: 9..17"]
    expect rows("{command} --bridge 3", broken_record())
      == ["6,7,6,20,finished", "16,17,16,30,finished", "# blind: 0..5", "# blind: 9..12"]
  })
}

test "a record that ends in a gap that's no break yet leaves its tremor unfinished" with scenarios {
  with_tool(() => {
    record: List<Reading> = [none, 2, 2, none, none, 2, 2, 2, 2, 2, -20, 25, none, none]
    expect rows("scan - {gap_options} --bridge 2 --blind --owners --chunk 5 --block 5", record)
      == ["10,,11,25,unfinished,10..14", "# blind: 0..8", "# blind: 12..14"]
  })
}

test "a record that's all one gap is scanned, and is all blind" with scenarios {
  with_tool(() => {
    command = "{each(single_and_scan("--chunk 3"))} --bridge {each(0, 5, 40)} --blind --center 10"
    run = run_on(command, level(none, 40))
    expect run.exit_code == 0 and run.stdout == "start,end,peak_at,peak,status\n# blind: 0..40\n"
    expect run.stderr.starts_with("missing samples: 40\n")
  })
}
