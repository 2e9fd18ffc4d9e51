// A record that's small enough to follow by hand.
import ./detector { Leg, Tremor }
import ./excerpt { Excerpt, Piece }
import ./model { plain_intake, tiny_rule }
import ./protocol { Assignment, Config, WorkerId }
import ./record { Intake, Reading, Record, Span }
import ./recorder { Recorder }

// Under `tiny_rule`, it has a tremor from 3 to 5, which is known to have ended at 7, and one at 13.
pub const tiny_record: List<Reading> = [1, 1, 1, 9, -12, 8, 1, 1, 1, 1, 1, 1, 1, 7, 1, 1]

pub const tiny_config = Config {
  rule: tiny_rule,
  workers: 2,
  chunk_size: 4,
  block_size: 2,
  patience: 20,
}

pub fn recorded(lines: [Reading], intake: Intake = plain_intake) -> Frozen<Record> {
  var recorder = Recorder(intake)
  for line in lines { recorder.push(line) }
  Frozen.of(recorder.finish())
}

pub fn span(from: Size, to: Size) -> Span { Span { from, to } }

pub fn piece(wanted: Span) -> Piece { Piece(recorded(tiny_record), wanted) }

pub fn tiny_margin(time: Size) -> Size { tiny_rule.margin_start(recorded(tiny_record), time) }

pub fn assignment(chunk: Span, next: WorkerId? = none) -> Assignment {
  Assignment { chunk, margin_start: tiny_margin(chunk.from), next }
}

pub fn tiny_leg(from: Size, to: Size, open_before: Tremor?) -> Leg {
  tiny_rule.scan(Excerpt(piece(span(0, tiny_record.size))), span(from, to), open_before)
}
