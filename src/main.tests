// What the end-to-end tests share: ways to run the real main on a simulated machine, then options,
// records, and checks of standard error. The tests are in src/end_to_end/, a file for each subject.
import server/scenarios { CommandResult, run_command }
import ./record { Reading }

// The machine has `two_tremors` in a file named record.
pub fn with_tool(scene: fn()) {
  scenarios.run(main, autostart: false, files: [("record", as_input(two_tremors))], scene)
}

pub fn as_input(record: [Reading]) -> Text {
  record.map(reading => if reading is some(sample) { "{sample}\n" } else { "NaN\n" }).join("")
}

// A record is a list of readings. A test only writes it as text if its spelling is the point.
pub fn run_on(command: Str, record: [Reading]) -> CommandResult {
  run_command(command, input: as_input(record))
}

// Returns the rows that the command prints for this record, after the heading.
pub fn rows(command: Str, record: [Reading]) -> List<Text> {
  run = run_on(command, record)
  expect run.exit_code == 0
  run.stdout.lines()[1..].map(row => "{row}")
}

// Returns both commands, reading standard input. `division` is options that only a scan takes.
pub fn single_and_scan(division: Str = "") -> List<Text> {
  ["single -", "scan - {division}".trim()]
}

pub const lossy_division = "--chunk 3 --block 2 --loss 40"
pub const faultless = "--loss 0 --duplicate 0 --delay 1 --crashes 0"

// With the other defaults, these ask for `tiny_rule`.
pub const tiny_options = "--short 1 --long 2 --quiet 2"
pub const short_options = "--short 4 --long 4 --quiet 3"
pub const gap_options = "--short 2 --long 4 --quiet 3"
pub const eventful_options = "{tiny_options} --bridge 1 --flat 3"

pub fn level(sample: Reading, count: Size) -> List<Reading> { List.filled(count, sample) }

pub const two_tremors: List<Reading> = [2, -2, 7, -9, 4, 3, 3, 1, 1, 20, -30]

pub const two_tremors_catalog = """
  start,end,peak_at,peak,status
  2,4,3,-9,finished
  9,,10,-30,unfinished

  """

pub fn broken_record() -> List<Reading> {
  level(2, 6) + [20, 2, 2] + level(none, 3) + level(2, 4) + [30] + level(2, 4)
}

// Under `eventful_options`, it has a flat stretch and every kind of row.
pub const eventful_record: List<Reading> = [
  1, -1, 9, 1, -1, 1, 8, -9, 1, -1, 1, 7, 0, 0, 0, 0, 1, -1, -20,
]

pub fn refusal(message: Str) -> CommandResult {
  CommandResult { exit_code: 2, stderr: "tremors: {message}\n" }
}

// Returns the lines of standard error that have these words.
pub fn told(run: CommandResult, words: Str) -> List<Text> {
  run.stderr.lines().filter(line => line.contains(words)).map(line => "{line}")
}

// A count is said once, unless it's 0.
pub fn expect_count(run: CommandResult, label: Str, count: Int) {
  expect told(run, label).join("\n") == if count == 0 { "" } else { "{label}: {count}" }
}

pub fn expect_off_zero(run: CommandResult, is_said: Bool) {
  expect told(run, "off zero").join("\n")
    == if is_said { "the record is far off zero: use --center" } else { "" }
}
