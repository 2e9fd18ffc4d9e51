// Reading a record, what's refused, the exit codes and `make`.
import server/scenarios { CommandResult, run_command, start_command }
import /src/main {
  as_input, refusal, rows, run_on, single_and_scan, tiny_options, two_tremors, two_tremors_catalog,
  with_tool,
}
import /src/record { Reading }

fn expect_refused(command: Str, option: Str, value: Str) {
  run = run_on("{command} {option} {value}", [1])
  expect run.exit_code == 2 and run.stdout == "" and run.stderr.contains(option)
}

// The option takes both ends of its range, and nothing beyond them.
fn expect_range(command: Str, option: Str, low: Int, high: Int) {
  for value in ["-1", "{low - 1}", "{high + 1}", "x"] { expect_refused(command, option, value) }

  records: List<List<Reading>> = [[1], [1, 1], [1, 2], [1, none]]
  for record in records {
    for value in [low, high] { expect rows("{command} {option} {value}", record) == [] }
  }
}

test "single catalogs a file or standard input" with scenarios {
  with_tool(() => {
    expected = CommandResult { stdout: two_tremors_catalog }
    expect run_command("single record {tiny_options}") == expected
    with_cr_lf = as_input(two_tremors).replace("\n", "\r\n")
    expect run_command("single - {tiny_options}", input: with_cr_lf) == expected
    expect run_command("single -") == CommandResult { stdout: "start,end,peak_at,peak,status\n" }
  })
}

test "bad input is refused, with no catalog" with scenarios {
  with_tool(() => {
    expect run_command("single x") == refusal("\"x\": no such file or folder")
    expect run_command("single -", input: "1\n\n2\n") == refusal("line 2 isn't a 32-bit integer")
    expect run_command("single record --short 0").exit_code == 2
    expect run_command("scan record --dead 5").stderr.contains("--dead is above --workers")
    expect run_command("scan record --slow 5").stderr.contains("--slow is above --workers")

    backward = run_command("single record --release 301")
    expect backward.exit_code == 2 and backward.stderr.contains("--release is above --trigger")
  })
}

test "a NaN with a sign is refused, with no word of the flat stretch before it" with scenarios {
  with_tool(() => {
    expect run_command("scan - --flat 2", input: "1\n7\n7\n7\n-NaN\n1\n")
      == refusal("line 5 isn't a 32-bit integer")
  })
}

test "a scan has 1 to 1,000 workers" with scenarios {
  with_tool(() => {
    expect_range("scan -", "--workers", 1, 1000)
    expect_refused("scan -", "--workers", "1000000000")
  })
}

test "--bridge is 0 to 1,000,000,000, and --center, --min-length and --flat are 1 to that"
    with scenarios {
  with_tool(() => {
    (option, low) = each(("--bridge", 0), ("--center", 1), ("--min-length", 1), ("--flat", 1))
    expect_range(each(single_and_scan()), option, low, 1_000_000_000)
  })
}

test "a reader that goes away ends the tool with 141" with scenarios {
  with_tool(() => {
    process = start_command("single record")
    process.close_output()
    expect process.wait_for_exit(1m) == 141
  })
}

test "make prints a record that its seed decides, and that has tremors" with scenarios {
  with_tool(() => {
    made = run_command("make --samples 100000").stdout
    expect made.lines().size == 100_000
    expect made.starts_with(run_command("make --samples 50 --seed 1").stdout)
    expect not made.starts_with(run_command("make --samples 50 --seed 2").stdout)
    expect run_command("single -", input: made).stdout.contains("finished")
  })
}

test "make prints the same samples for a seed as it always has" with scenarios {
  with_tool(() => {
    expect run_command("make --samples 6 --seed 2")
      == CommandResult { stdout: as_input([18, -6, 16, -12, 36, -2]) }
  })
}
