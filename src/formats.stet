// The text that the command reads and writes. src/news.stet words the log's sentences, and
// src/main.stet words each failure beside its exit code.
import ./blind
import ./catalog { Catalog }
import ./detector { Count, Rule, Tremor }
import ./news { News }
import ./plan { Plan }
import ./printout { as_bytes, blind_listing, chunk_column, listing, printout, time_at, shortfall }
import ./record { Reading, Record, Sample, Span }
import ./selection { Selection, is_left_out, long_tremors }
import ./simulation { Outcome, Simulation }
import ./timeline { Timeline }

pub data NotASample {}

// A blank line is refused, since skipping what was meant for a gap would shift every later time.
pub fn parse_reading(line: [u8]) -> Reading {
  text = line.trim()
  if text.to_int() is some(number) and Sample.of(number) is some(sample) { return sample }
  if text.equals_no_case_ascii("NaN") { none } else { fail NotASample {} }
}

const header = "start,end,peak_at,peak,status"

fn finished_row(tremor: Tremor, timeline: Timeline) -> Text {
  start = timeline.time_of(tremor.start)
  peak_at = timeline.time_of(tremor.peak.at)
  "{start},{timeline.time_of(tremor.last_loud)},{peak_at},{tremor.peak.sample},finished"
}

fn endless_row(tremor: Tremor, status: Str, timeline: Timeline) -> Text {
  start = timeline.time_of(tremor.start)
  "{start},,{timeline.time_of(tremor.peak.at)},{tremor.peak.sample},{status}"
}

fn ended_row(tremor: Tremor, timeline: Timeline) -> Text {
  if tremor.break_at is none {
    finished_row(tremor, timeline)
  } else {
    endless_row(tremor, "interrupted", timeline)
  }
}

// Given a plan, adds the tremor's chunk, which alone depends on how the work was divided.
fn with_owner(take row: Text, tremor: Tremor, timeline: Timeline, owners: read Plan?) -> Text {
  claim result.bytes == row.bytes + chunk_column(time_at(timeline.times, tremor.start), owners)

  plan = owners else return row
  start = timeline.time_of(tremor.start)
  chunk = plan.owner(start) else panic("only chunks that were handed out get scanned")
  "{row},{chunk}"
}

fn csv_lines(catalog: Catalog, timeline: Timeline, selection: Selection) -> List<Text> {
  claim as_bytes(result) == listing(catalog.ended, catalog.frontier.open, timeline.times, selection)

  owners = selection.owners
  var lines: List<Text> = [if owners is none { header } else { "{header},chunk" }]
  for done, tremor in catalog.ended {
    invariant as_bytes(lines) == listing(catalog.ended[..done], none, timeline.times, selection)

    if is_left_out(tremor, timeline, selection.min_length) { continue }
    lines.push(with_owner(ended_row(tremor, timeline), tremor, timeline, owners))
  }

  if catalog.frontier.open is some(tremor) {
    lines.push(with_owner(endless_row(tremor, "unfinished", timeline), tremor, timeline, owners))
  }

  lines
}

fn blind_lines(runs: [Span]) -> List<Text> {
  claim as_bytes(result) == blind_listing(runs)

  runs.map(run => "# blind: {run}")
}

// Returns the last line of a catalog that doesn't cover the whole record.
fn shortfall_line(catalog: Catalog, record_size: Size) -> Text? {
  claim shortfall(catalog.frontier.at, record_size)
    == if result is some(line) { "{line}\n".bytes } else { [] }

  if catalog.frontier.at == record_size { return none }
  "# incomplete: this covers only the first {catalog.frontier.at} of {record_size} samples"
}

// Returns all that `single` or `scan` prints on standard output.
pub fn catalog_lines(
  rule: Rule,
  record: Record,
  catalog: Catalog,
  selection: Selection,
) -> List<Text> {
  proved require catalog.matches_single_pass(rule, record)
  claim as_bytes(result) == printout(rule, record, catalog.frontier.at, selection)

  var lines = csv_lines(catalog, record.timeline, selection)
  if selection.lists_blind {
    lines.append(blind_lines(blind.find_runs(rule, record, catalog.frontier.at)))
  }

  if shortfall_line(catalog, record.size()) is some(line) { lines.push(line) }
  lines
}

// Returns what standard error says of a record, once it has been read.
pub fn record_notices(record: Record) -> List<Text> {
  var notices = List<Text>()
  if record.missing > 0 { notices.push("missing samples: {record.missing}") }
  if record.flat_samples > 0 { notices.push("flat samples: {record.flat_samples}") }
  if record.is_far_off_zero() { notices.push("the record is far off zero: use --center") }
  notices
}

// Returns what standard error says of the tremors that a catalog leaves out or may hide.
pub fn catalog_notices(
  rule: Rule,
  timeline: Timeline,
  catalog: Catalog,
  min_length: Count,
) -> List<Text> {
  var notices = List<Text>()
  left_out = catalog.ended.count(tremor => is_left_out(tremor, timeline, min_length))
  if left_out > 0 { notices.push("short tremors left out: {left_out}") }

  for tremor in long_tremors(catalog, timeline, rule, min_length) {
    notices.push("long tremor at {timeline.time_of(tremor.start)}: it may hide others")
  }

  notices
}

// Returns none for publishing a tremor that's left out, which the log doesn't tell of.
pub fn log_line(now: Int, news: News, timeline: Timeline, min_length: Count) -> Text? {
  if news is :published(tremor) and is_left_out(tremor, timeline, min_length) { return none }
  "tick {now}: {news.describe(timeline)}"
}

table verdict(outcome: Outcome) -> Str {
  :complete    => "finished"
  :out_of_time => "reached the deadline"
  :stalled     => "gave up"
}

// Returns a few lines on how the run went.
pub fn summary(simulation: Simulation, outcome: Outcome) -> Text {
  network = simulation.network
  post = simulation.post
  """
    {verdict(outcome)} at tick {simulation.now}
    chunks: {post.plan.chunks.size} in all, {post.splits} split off, {post.reassigned} reassigned
    messages: {network.sent} sent, {network.lost} lost, {network.repeated} repeated
    restarts: {simulation.restarts()}
    """
}

test "a reading is one 32-bit integer, or NaN" {
  expect parse_reading(" -2147483648 ") == -2_147_483_648 and parse_reading("+7") == 7
  expect parse_reading(each("NaN", "nan", " NAN \r", "nAn")) is none
  expect parse_reading(each("", "2147483648", "1.5", "1 2", "x", "-nan", "na", "nan 1")) fails
}
