// What the end-to-end tests share: ways to run the real main on a simulated machine, then options,
// records, and checks of standard error. The tests are in src/end_to_end/, a file for each subject.
import random
import server/scenarios { CommandResult, run_command }
import ./generators
import ./model
import ./options { intake_options, rule_options }
import ./record { Intake, Reading }

pub fn with_tool(scene: fn()) {
  scenarios.run(main, autostart: false, files: [("record", as_input(two_tremors))], scene)
}

pub fn as_input(record: [Reading]) -> Text {
  record.map(reading => if reading is some(sample) { "{sample}\n" } else { "NaN\n" }).join("")
}

// A record is a list of readings. A test only writes it as text if its spelling is the point.
pub fn run_on(command: Str, record: [Reading]) -> CommandResult {
  run_command(command, input: as_input(record))
}

// Returns the rows that the command prints for this record, after the heading.
pub fn rows(command: Str, record: [Reading]) -> List<Text> {
  run = run_on(command, record)
  expect run.exit_code == 0
  run.stdout.lines()[1..].map(row => "{row}")
}

// Returns both commands, reading standard input. `division` is options that only a scan takes.
pub fn single_and_scan(division: Str = "") -> List<Text> {
  ["single -", "scan - {division}".trim()]
}

pub const lossy_division = "--chunk 3 --block 2 --loss 40"
pub const faultless = "--loss 0 --duplicate 0 --delay 1 --crashes 0"

// With the other defaults, these ask for `tiny_rule`.
pub const tiny_options = "--short 1 --long 2 --quiet 2"
pub const short_options = "--short 4 --long 4 --quiet 3"
pub const gap_options = "--short 2 --long 4 --quiet 3"
pub const eventful_options = "{tiny_options} --bridge 1 --flat 3"

pub fn level(sample: Reading, count: Size) -> List<Reading> { List.filled(count, sample) }

pub const two_tremors: List<Reading> = [2, -2, 7, -9, 4, 3, 3, 1, 1, 20, -30]

pub const two_tremors_catalog = """
  start,end,peak_at,peak,status
  2,4,3,-9,finished
  9,,10,-30,unfinished

  """

pub fn broken_record() -> List<Reading> {
  level(2, 6) + [20, 2, 2] + level(none, 3) + level(2, 4) + [30] + level(2, 4)
}

// Under `eventful_options`, it has a flat stretch and every kind of row.
pub const eventful_record: List<Reading> = [
  1, -1, 9, 1, -1, 1, 8, -9, 1, -1, 1, 7, 0, 0, 0, 0, 1, -1, -20,
]

pub fn refusal(message: Str) -> CommandResult {
  CommandResult { exit_code: 2, stderr: "tremors: {message}\n" }
}

// Returns the lines of standard error that have these words.
pub fn told(run: CommandResult, words: Str) -> List<Text> {
  run.stderr.lines().filter(line => line.contains(words)).map(line => "{line}")
}

// A count is said once, unless it's 0.
pub fn expect_count(run: CommandResult, label: Str, count: Int) {
  expect told(run, label).join("\n") == if count == 0 { "" } else { "{label}: {count}" }
}

pub fn expect_off_zero(run: CommandResult, is_said: Bool) {
  expect told(run, "off zero").join("\n")
    == if is_said { "the record is far off zero: use --center" } else { "" }
}

test "a tremor that's shorter than --min-length is left out, and one of just that length stays"
    with scenarios {
  with_tool(() => {
    record: List<Reading> = [1, 1, 1, 90, 1, 1, 1, 1, 8, -9, 1, 1, 1, 1, 7, -9, 8, 1, 1, 1]
    expect rows("{each(single_and_scan(lossy_division))} {tiny_options} --min-length 3", record)
      == ["14,16,15,-9,finished"]
  })
}

test "a lull or a bridged gap counts toward a tremor's length" with scenarios {
  with_tool(() => {
    command = "{each(single_and_scan("--chunk 3 --block 3"))} --short 1 --long 2"
    with_lulls: List<Reading> = [1, 1, 9, 1, 1, -8, 1, 1, 1, 1, 7, 1, 8, 1, 1, 1]
    expect rows("{command} --quiet 3 --min-length 4", with_lulls) == ["2,5,2,9,finished"]
    expect rows("{command} --quiet 2 --min-length 3", [1, 1, 9, none, -8, 1, 1, 1, 1, 7, 8, 1, 1])
      == ["2,4,2,9,finished"]
  })
}

test "an early peak doesn't count toward a tremor's length, nor a gap in its quiet spell"
    with scenarios {
  with_tool(() => {
    command = "{each(single_and_scan(lossy_division))} --long 2 --quiet 2 --min-length 2"
    record: List<Reading> = [1, 1, 1, 1, 5, 3, 0, 0, 1, 1, 1, 1, 5, 4, 4, 0, 0, 0, 1]
    expect rows("{command} --short 2 --release 200", record) == ["13,14,12,5,finished"]
    expect rows("{command} --short 1", [1, 1, 9, none, none, 1, none, 1]) == []
  })
}

test "a tremor's length is that of all its chunks, and the rows that stay keep their owners"
    with scenarios {
  with_tool(() => {
    command = "scan - {tiny_options} --min-length 6 --chunk 2 --block 2 --owners --loss 40 --dead 1"
    record: List<Reading> = [1, 1, 1, 5, 6, -9, 6, 5, 7, 1, 1, 1, 1, 8, 8, 8, 8, 8, 1, 1, 1, 1]
    expect rows("{command} --seed 7", record) == ["3,8,5,-9,finished,2..4"]
  })
}

test "a tremor that's left out is still in the background, and hides what it hid" with scenarios {
  with_tool(() => {
    command = "{each(single_and_scan(lossy_division))} --short 1 --long 4 --quiet 2 --min-length 2"
    expect rows(command, [1, 1, 1, 1, 40, 1, 1, 9, 9, 9, 1, 1, 1, 1, 1, 1, 9, 9, 9, 1, 1])
      == ["16,18,16,9,finished"]
  })
}

test "if every row is left out, the heading and the blind time are still printed" with scenarios {
  with_tool(() => {
    run = run_on(
      "{each(single_and_scan())} {tiny_options} --bridge 1 --min-length 1000000000 --blind",
      [1, 1, 9, 1, 1, none, none, 1, 1, -7, 7, 1, 1],
    )
    expect run.exit_code == 0
    expect run.stdout == "start,end,peak_at,peak,status\n# blind: 0..2\n# blind: 5..9\n"
    expect_count(run, "short tremors left out", 2)
  })
}

test "an interrupted or unfinished tremor stays, however little of it was seen" with scenarios {
  with_tool(() => {
    command = "{each(single_and_scan(lossy_division))} {tiny_options} --bridge 0"
    record: List<Reading> = [1, 1, 9, 1, none, 1, 1, 8, 1, 1, 1, 7, 1]
    expect rows("{command} --min-length {each(2, 1_000_000_000)}", record)
      == ["2,,2,9,interrupted", "11,,11,7,unfinished"]
  })
}

test "single and scan leave out what the model does, under any rule" (seed: Int) with scenarios {
  (rule, record, intake) = generators.random_case(seed)
  min_length = random.stream(seed, 1).between(1, 30)
  found = model.events(rule, record, intake)
  listed = model.listed(found, min_length)
  options = "{rule_options(rule)} {intake_options(intake)} --min-length {min_length}"
  with_tool(() => {
    for command in single_and_scan("--chunk 40 --block 7 --seed {seed}") {
      run = run_on("{command} {options}", record)
      expect run.exit_code == 0 and run.stdout == model.csv(listed)
      expect_count(run, "short tremors left out", found.size - listed.size)
    }
  })
}

test "the log doesn't publish a tremor that's left out, and the run is otherwise the same"
    with scenarios {
  record: List<Reading> = [1, 1, 9, 1, 1, 1, 7, -8, 7, 1, 1, 1, 9, none, none, 1]
  with_tool(() => {
    command = "scan - {tiny_options} --bridge 1 --chunk 3 --loss 40 --seed {each(1..=5)} --log"
    whole = run_on(command, record)
    run = run_on("{command} --min-length 3", record)
    expect run.stderr.lines().filter_map(line => line.cut_text("publishes the tremor ").1)
      == ["from 6 to 8", "from 12, interrupted at 14"]
    expect run.stderr.lines().filter(line => line != "short tremors left out: 1")
      == whole.stderr.lines().filter(line => not line.ends_with("publishes the tremor from 2 to 2"))
    expect_count(run, "short tremors left out", 1)
    expect_count(whole, "short tremors left out", 0)
  })
}

test "a dead sensor doesn't swallow the tremors after it" with scenarios {
  with_tool(() => {
    record: List<Reading> =
      [10, -10, 10] + level(0, 501) + [10, -10, 10, 100, -10, 10, -90, 10, -10]
    expect rows("{each(single_and_scan())} {tiny_options} --blind", record) == [
      "507,507,507,100,finished", "510,510,510,-90,finished", "# blind: 0..2", "# blind: 3..506",
    ]
  })
}

test "a flat stretch is as many NaN lines, however the record is divided" (seed: Int)
    with scenarios {
  (rule, record, drawn) = generators.random_case(seed)
  var rng = random.stream(seed, 2)
  flat = if rng.chance(0.3) { 500 } else { rng.between(1, 12) }
  intake = Intake { ..drawn, flat }
  lines = generators.with_flat_stretches(record, flat, edit rng)
  with_nans = model.without_flat(lines, flat)
  blind = model.blind_runs(rule, with_nans, intake).map(run => "# blind: {run.from}..{run.to}\n")
  expected = model.csv(model.events(rule, with_nans, intake)) + blind.join("")
  missing = with_nans.count(line => line is none)

  options = "{rule_options(rule)} {intake_options(intake)} --blind"
  division = "--chunk {rng.between(10, 600)} --block {rng.between(5, 50)} --seed {seed}"
  with_tool(() => {
    for command in single_and_scan(division) {
      run = run_on("{command} {options}", lines)
      expect run.exit_code == 0 and run.stdout == expected
      expect_count(run, "missing samples", missing)
      expect_count(run, "flat samples", missing - lines.count(line => line is none))
    }
  })
}

test "a flat stretch that's longer than --bridge is a break" with scenarios {
  with_tool(() => {
    options = "--short 1 --long 4 --quiet 2 --flat 3 --bridge 3 --blind"
    record: List<Reading> = [
      10, -10, 10, -10, 10, 0, 0, 0, 0, 10, -10, 10, -10, 10, 100, -10, 10, -10,
    ]
    run = run_on("{each(single_and_scan(lossy_division))} {options}", record)
    expect run.exit_code == 0
    expect run.stdout.lines()[1..] == ["14,14,14,100,finished", "# blind: 0..4", "# blind: 5..13"]
    expect run.stderr.starts_with("missing samples: 4\nflat samples: 4\n")
  })
}

test "by default 501 equal lines are flat, even at the record's end, and 500 aren't"
    with scenarios {
  with_tool(() => {
    run = run_on(
      "{each(single_and_scan())} --short 1 --long 2 --blind",
      level(5, 500) + level(-5, 501),
    )
    expect run.exit_code == 0 and run.stdout.lines()[1..] == ["# blind: 0..2", "# blind: 500..1001"]
    expect_count(run, "flat samples", 501)
  })
}

test "a NaN ends a run of equal lines, and so does a change of sign" with scenarios {
  with_tool(() => {
    record: List<Reading> = [7, 7, none, 7, 7, -7, -7, -90, -90, -90, 7, -7, 50, -7, 7]
    run = run_on("{each(single_and_scan(lossy_division))} {tiny_options} --flat 2 --blind", record)
    expect run.exit_code == 0
    expect run.stdout.lines()[1..] == ["12,12,12,50,finished", "# blind: 0..3", "# blind: 7..10"]
    expect run.stderr.starts_with("missing samples: 4\nflat samples: 3\n")
  })
}

test "a flat stretch is found before centering, and makes one gap with a NaN beside it"
    with scenarios {
  with_tool(() => {
    run = run_on(
      "scan - {tiny_options} --flat 2 --bridge 3 --center 2 --blind --chunk 2 --block 1",
      [5010, 4990, 5010, 4990, 5010, 5200, 5017, 5017, 5017, none, 5010, 4990, 5010, 4990, 5010],
    )
    expect run.exit_code == 0
    expect run.stdout.lines()[1..] == ["5,,5,200,interrupted", "# blind: 0..2", "# blind: 6..12"]
    expect_count(run, "flat samples", 3)
  })
}

test "a number is the same however it's written, and a refusal counts the lines of a run"
    with scenarios {
  with_tool(() => {
    expect_count(run_command("single - --flat 3", input: "7\n+7\n 07\r\n7"), "flat samples", 4)
    expect run_command("single - --flat {each(2, 3)}", input: "1\n7\n7\n7\nx\n")
      == refusal("line 5 isn't a 32-bit integer")
  })
}

// Under `tiny_options`, it has a tremor that starts at 4 and lasts this long.
fn tremor_lasting(length: Size) -> List<Reading> {
  onset: List<Reading> = [10, -10, 10, -10, 100]
  onset + List.filled_by(length - 1, at => some(i32(if at % 2 == 0 { -16 } else { 16 })))
}

test "a tremor that the noise keeps open is listed, with a warning" with scenarios {
  with_tool(() => {
    run = run_on(
      "{each(single_and_scan("--chunk 50 --block 10"))} {tiny_options}",
      tremor_lasting(241),
    )
    expect run.exit_code == 0 and run.stdout.lines()[1..] == ["4,,4,100,unfinished"]
    expect told(run, "long tremor") == ["long tremor at 4: it may hide others"]
  })
}

// How many samples the printed catalog covers.
fn covered_by(run: CommandResult, record_size: Size) -> Int {
  (_, some(rest)) = run.stdout.cut_text("covers only the first ") else return record_size
  rest.cut(' ').0.to_int() else panic("no number")
}

test "just the listed tremors that are long get a warning, wherever a scan stops" (seed: Int)
    with scenarios {
  var rng = random.new(seed)
  (rule, record, intake) = generators.lasting_case(edit rng)
  min_length = if rng.chance(0.6) { 1 } else { 120 * rule.long + rng.between(0, 3) }
  options = "{rule_options(rule)} {intake_options(intake)} --min-length {min_length}"
  division = "--chunk 40 --block 7 --seed {seed}"
  cut_short = "scan - {division} --deadline {rng.between(0, 400)}"
  with_tool(() => {
    for command in single_and_scan("{division} --owners") + [cut_short] {
      run = run_on("{command} {options}", record)
      covered = covered_by(run, record.size)
      expect run.exit_code == if covered == record.size { 0 } else { 1 }

      long = model.listed(model.long_events(rule, record[..covered], intake), min_length)
      expect told(run, "long tremor")
        == long.map(row => "long tremor at {row.start}: it may hide others")
    }
  })
}

test "a tremor of any status is long only past 120 long windows, and its quiet spell doesn't count"
    with scenarios {
  with_tool(() => {
    length = each(240, 241)
    endings: List<(List<Reading>, Text)> = [
      ([1], "unfinished"),
      ([1, -1], "finished"),
      ([1, none], "interrupted"),
    ]
    (ending, status) = each(endings)
    run = run_on(
      "{each(single_and_scan("--chunk 50 --block 10"))} {tiny_options} --bridge 0",
      tremor_lasting(length) + ending,
    )
    expect run.exit_code == 0 and run.stdout.ends_with(",4,100,{status}\n")
    expect told(run, "long tremor at 4: it may hide others").size == length - 240
  })
}

test "a bridged gap can make a tremor long, and one that's left out gets no warning"
    with scenarios {
  with_tool(() => {
    record: List<Reading> = [none, 1, -1, 9] + level(none, 239) + [-9, 1, -1]
    command = "{each(single_and_scan())} {tiny_options}"
    expect told(run_on("{command} --min-length 241", record), "long tremor")
      == ["long tremor at 3: it may hide others"]
    expect told(run_on("{command} --min-length 242", record), "long tremor") == []
  })
}

test "an offset that empties the catalog gets a warning" with scenarios {
  with_tool(() => {
    record: List<Reading> = [-2010, -1990, none, -2010, -2500, -1990, -2010, -1990, 0, 1]
    run = run_on("{each(single_and_scan("--chunk 3 --block 1"))} {tiny_options}", record)
    expect run.exit_code == 0 and run.stdout == "start,end,peak_at,peak,status\n"
    expect_off_zero(run, true)
  })
}

test "just the records that are far off zero get a warning, wherever a scan stops" (seed: Int)
    with scenarios {
  var rng = random.new(seed)
  flat = rng.between(1, 6)
  record = generators.lopsided_record(edit rng)
  lines = if rng.chance(0.5) {
    record
  } else {
    generators.with_flat_stretches(record, flat, edit rng)
  }

  is_far_off = model.is_far_off_zero(model.without_flat(lines, flat))
  options = "{tiny_options} --flat {flat} --bridge {rng.below(3)}"
  with_tool(() => {
    for command in single_and_scan() + ["scan - --deadline 0"] {
      run = run_on("{command} {options}", lines)
      expect run.exit_code == if covered_by(run, lines.size) == lines.size { 0 } else { 1 }
      expect_off_zero(run, is_far_off)
      expect_off_zero(run_on("{command} {options} --center 3", lines), false)
    }
  })
}

test "far off zero is over three quarters of the samples that are there, and 0 is on no side"
    with scenarios {
  with_tool(() => {
    cases: List<(List<Reading>, Bool)> = [
      ([], false),
      ([none, none], false),
      ([0], false),
      ([-1], true),
      ([1, 2, 3, -1], false),
      ([1, 2, 3, 0], false),
      ([1, 2, 3, 4, 0], true),
      ([1, 2, none, none, none], true),
      ([5, 5, 5, -1, 1], false),
      ([0, 0, 0, 1], true),
    ]

    (record, is_said) = each(cases)
    command = "{each(single_and_scan())} --flat 2 --bridge 0"
    expect_off_zero(run_on(command, record), is_said)
  })
}

test "--min-length, --blind and --owners can be used together" with scenarios {
  with_tool(() => {
    run = run_on(
      "scan - {eventful_options} --min-length 2 --blind --owners --chunk 4 --block 4",
      eventful_record,
    )
    expect run.exit_code == 0 and run.stdout == """
      start,end,peak_at,peak,status,chunk
      6,7,7,-9,finished,4..8
      11,,11,7,interrupted,8..12
      18,,18,-20,unfinished,16..19
      # blind: 0..2
      # blind: 12..18

      """
    expect_count(run, "short tremors left out", 1)
  })
}

test "the log tells where a flat stretch interrupted a tremor" with scenarios {
  with_tool(() => {
    run = run_on("scan - {eventful_options} --chunk 3 --log", eventful_record)
    expect run.exit_code == 0 and run.stdout == """
      start,end,peak_at,peak,status
      2,2,2,9,finished
      6,7,7,-9,finished
      11,,11,7,interrupted
      18,,18,-20,unfinished

      """
    expect run.stderr.starts_with("missing samples: 4\nflat samples: 4\ntick ")
    expect run.stderr.contains("the post publishes the tremor from 11, interrupted at 13\n")
  })
}

test "a flat stretch is blind however its lines are spelled and ended" with scenarios {
  with_tool(() => {
    input = "1\r\n-1\r\n7\n+7\n07\n 7 \r\n-9"
    expect run_command("single - {tiny_options} --flat 3 --blind", input: input) == CommandResult {
      stdout: "start,end,peak_at,peak,status\n6,,6,-9,unfinished\n# blind: 0..6\n",
      stderr: "missing samples: 4\nflat samples: 4\n",
    }
  })
}
