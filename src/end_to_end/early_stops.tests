// What a scan prints if it reaches its deadline or gives up.
import server/scenarios { run_command }
import /src/fixtures { plain_intake, tiny_rule }
import /src/main {
  broken_record, eventful_options, eventful_record, expect_count, faultless, gap_options, run_on,
  tiny_options, two_tremors, with_tool,
}
import /src/model
import /src/record { Reading }

const one_chunk_only = "--chunk 4 --workers 1 --slow 0 --loss 0 --delay 1 --deadline 12"

// Returns the options for a scan that stops when it has covered just this many samples. After nine
// ticks to get started, its catalog grows by a sample on every fourth.
fn stopping_after(covered: Size) -> Text {
  "--workers 1 --block 1 --slowdown 2 {faultless} --deadline {9 + 4 * covered}"
}

fn incomplete_line(covered: Size, record_size: Size) -> Text {
  "# incomplete: this covers only the first {covered} of {record_size} samples\n"
}

test "a scan that stops early says so in the catalog" with scenarios {
  with_tool(() => {
    run = run_command("scan record {tiny_options} {one_chunk_only}")
    expect run.exit_code == 1 and run.stderr.starts_with("reached the deadline at tick 12\n")
    expect run.stdout.lines() == [
      "start,end,peak_at,peak,status",
      "2,,3,-9,unfinished",
      "# incomplete: this covers only the first 4 of 11 samples",
    ]

    cut_off = run_command("scan record --loss 100 --give-up 50")
    expect cut_off.exit_code == 1 and cut_off.stderr.starts_with("gave up at tick 50\n")
  })
}

test "a scan that stops early says so with --owners too" with scenarios {
  with_tool(() => {
    run = run_command("scan record {tiny_options} {one_chunk_only} --owners")
    expect run.exit_code == 1
    expect run.stdout.lines() == [
      "start,end,peak_at,peak,status,chunk",
      "2,,3,-9,unfinished,0..4",
      "# incomplete: this covers only the first 4 of 11 samples",
    ]
  })
}

test "wherever a scan stops, it prints the catalog so far, and says how far that is"
    with scenarios {
  record = two_tremors
  with_tool(() => {
    covered = each(0..=record.size)
    run = run_on("scan - {tiny_options} {stopping_after(covered)}", record)
    so_far = model.csv(model.events(tiny_rule, record[..covered], plain_intake))
    if covered == record.size {
      expect run.exit_code == 0 and run.stdout == so_far
    } else {
      expect run.exit_code == 1 and run.stdout == so_far + incomplete_line(covered, 11)
    }
  })
}

test "a scan that stops, even in a gap, prints what single does for a record that ends there"
    with scenarios {
  record = broken_record()
  with_tool(() => {
    options = "{gap_options} --bridge 2 --blind"
    covered = each(0..record.size)
    run = run_on("scan - {options} {stopping_after(covered)}", record)
    so_far = run_on("single - {options}", record[..covered]).stdout
    expect run.exit_code == 1 and run.stdout == so_far + incomplete_line(covered, 21)
    expect run.stdout.contains("6,,6,20,interrupted") == (covered >= 12)
  })
}

test "wherever a scan stops, it has left out no tremor that single lists" with scenarios {
  record: List<Reading> = [1, 1, 9, 1, 1, 1, 7, -8, 7, 1, 1, 1]
  with_tool(() => {
    covered = each(0..record.size)
    run = run_on("scan - {tiny_options} --min-length 3 {stopping_after(covered)}", record)
    row = match covered {
      3 | 4 => "2,,2,9,unfinished\n"
      7 => "6,,6,7,unfinished\n"
      8..=10 => "6,,7,-8,unfinished\n"
      11 => "6,8,7,-8,finished\n"
      else => ""
    }

    expect run.exit_code == 1
      and run.stdout == "start,end,peak_at,peak,status\n{row}" + incomplete_line(covered, 12)
    expect_count(run, "short tremors left out", if covered < 5 { 0 } else { 1 })
  })
}

test "a scan that stops early prints its rows, then its blind time, and then how far it got"
    with scenarios {
  with_tool(() => {
    run = run_on(
      "scan - {eventful_options} --min-length 2 --blind --owners {stopping_after(14)}",
      eventful_record,
    )
    expect run.exit_code == 1 and run.stdout == """
      start,end,peak_at,peak,status,chunk
      6,7,7,-9,finished,0..19
      11,,11,7,interrupted,0..19
      # blind: 0..2
      # blind: 12..14
      # incomplete: this covers only the first 14 of 19 samples

      """
    expect run.stderr.lines()[..4] == [
      "missing samples: 4",
      "flat samples: 4",
      "short tremors left out: 1",
      "reached the deadline at tick 65",
    ]
  })
}

test "a scan that gets nowhere lists no blind time" with scenarios {
  with_tool(() => {
    run = run_on("scan - {tiny_options} --blind --loss 100 --give-up 50", eventful_record)
    expect run.exit_code == 1 and run.stderr.starts_with("gave up at tick 50\n")
    expect run.stdout == """
      start,end,peak_at,peak,status
      # incomplete: this covers only the first 0 of 19 samples

      """
  })
}

test "flat samples are counted in the whole record, even if the scan stops early" with scenarios {
  with_tool(() => {
    run = run_on("scan - --flat 1 --deadline 0", [1, 1, -2, 3, -4, -4, -4])
    expect run.exit_code == 1 and run.stderr.starts_with("missing samples: 5\nflat samples: 5\n")
  })
}
