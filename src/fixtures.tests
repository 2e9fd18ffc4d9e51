// What the unit tests share: a rule and a record that are small enough to follow by hand, and ways
// into and out of the program's own types.
import ./detector { Leg, Rule, Tremor }
import ./excerpt { Excerpt, Piece }
import ./model { Event }
import ./protocol { Assignment, Config, WorkerId }
import ./record { Intake, Reading, Record, Span }
import ./recorder { Recorder }

// With this rule, a tremor begins at a sample that's over three times the mean of the two before.
pub const tiny_rule = Rule { short: 1, long: 2, floor: 1, trigger: 300, release: 150, quiet: 2 }

// It bridges short gaps, and takes every sample as it's written, however often that's repeated.
pub const plain_intake = Intake { flat: 1_000_000_000, bridge: 500, center: none }

// Under `tiny_rule`, it has a tremor from 3 to 5, which is known to have ended at 7, and one at 13.
pub const tiny_record: List<Reading> = [1, 1, 1, 9, -12, 8, 1, 1, 1, 1, 1, 1, 1, 7, 1, 1]

pub const tiny_config = Config {
  rule: tiny_rule,
  workers: 2,
  chunk_size: 4,
  block_size: 2,
  patience: 20,
}

pub fn recorded(lines: [Reading], intake: Intake = plain_intake) -> Frozen<Record> {
  var recorder = Recorder(intake)
  for line in lines { recorder.push(line) }
  Frozen.of(recorder.finish())
}

pub fn span(from: Size, to: Size) -> Span { Span { from, to } }

pub fn piece(wanted: Span) -> Piece { Piece(recorded(tiny_record), wanted) }

pub fn tiny_margin(time: Size) -> Size { tiny_rule.margin_start(recorded(tiny_record), time) }

pub fn assignment(chunk: Span, next: WorkerId? = none) -> Assignment {
  Assignment { chunk, margin_start: tiny_margin(chunk.from), next }
}

pub fn tiny_leg(from: Size, to: Size, open_before: Tremor?) -> Leg {
  tiny_rule.scan(Excerpt(piece(span(0, tiny_record.size))), span(from, to), open_before)
}

fn event(record: Record, tremor: Tremor, end: Size?) -> Event {
  Event {
    start: record.timeline.time_of(tremor.start),
    end: end.map(place => record.timeline.time_of(place)),
    peak_at: record.timeline.time_of(tremor.peak.at),
    peak: tremor.peak.sample,
    is_interrupted: tremor.break_at is not none,
  }
}

// Puts the program's answer in the model's terms.
pub fn as_events(record: Record, ended: [Tremor], open: Tremor?) -> List<Event> {
  var found = ended.map(
    tremor => event(record, tremor, if tremor.break_at is none { tremor.last_loud } else { none })
  )
  if open is some(tremor) { found.push(event(record, tremor, none)) }
  found
}
