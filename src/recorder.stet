// Makes a record from its lines. A sensor that gives one number for too long is dead or stuck, so
// such a flat stretch goes into the record as a gap, and only its count tells it from one.
import ./detector { Count }
import ./record { Intake, Reading, Record, Sample }

// The lines in `from..to` all have the same number.
pub spec fn is_run(lines: [Reading], from: Int, to: Int) -> Bool {
  0 <= from < to <= lines.size
    and lines[from] is not none
    and every at in from..to { lines[at] == lines[from] }
}

// The line is one of more than `flat` in a row that have the same number.
pub spec fn is_flat(lines: [Reading], flat: Count, at: Int) -> Bool {
  any from in at - flat..at + 1 { is_run(lines, from, from + flat + 1) }
}

// The readings are the first of these lines, with NaN for just those that are flat.
spec fn are_read_from(readings: [Reading], lines: [Reading], flat: Count) -> Bool {
  readings.size <= lines.size and every at in 0..readings.size {
    readings[at] == if is_flat(lines, flat, at) { none } else { lines[at] }
  }
}

pub spec fn is_record_of(record: Record, lines: [Reading]) -> Bool {
  record.size() == lines.size and are_read_from(record.readings, lines, record.intake.flat)
}

// The lines from `from` on are all this number, and the one before them isn't.
spec fn is_last_run(lines: [Reading], from: Int, number: Sample) -> Bool {
  0 <= from <= lines.size
    and (every at in from..lines.size { lines[at] == some(number) })
    and (from == 0
      or lines[from - 1] is none
      or (from < lines.size and lines[from - 1] != some(number)))
}

pub type Recorder {
  pub readonly lines: ProofOnly<List<Reading>>,
  pub readonly record: Record,
  number: Sample,  // The run at the end is held back until its length is known.
  repeats: Size,
}
  claim @record.size() + @repeats == @lines.size and is_last_run(@lines, @record.size(), @number)
  claim are_read_from(@record.readings, @lines, @record.intake.flat)
  claim @record.missing == @record.flat_samples + @lines.count(line => line is none)

pub fn Recorder.new(intake: Intake) -> Recorder {
  claim result.lines.is_empty() and result.record.intake == intake

  Recorder { lines: proof_only([]), record: Record(intake), number: 0, repeats: 0 }
}

// How many lines it has been given.
pub fn Recorder.size(self) -> Size { @record.size() + @repeats }

pub fn Recorder.push(edit self, line: Reading) {
  claim @lines == old @lines + [line] and @record.intake == old @record.intake

  proof earlier_runs_stay(@lines, @record.intake.flat, @record.size(), @number, line)
  proof last_run_is_judged_whole(@lines, @record.intake.flat, @record.size(), @number)
  @lines = proof_only(@lines + [line])
  if line is some(sample) and sample == @number {
    @repeats += 1
    return
  }

  @record.push_run(@number, @repeats)
  if line is some(sample) {
    @number = sample
    @repeats = 1
  } else {
    @record.push(none)
    @repeats = 0
  }
}

pub fn Recorder.finish(take self) -> Record {
  claim result.intake == @record.intake and is_record_of(result, @lines)
  claim result.missing == result.flat_samples + @lines.count(line => line is none)

  proof last_run_is_judged_whole(@lines, @record.intake.flat, @record.size(), @number)
  var record = take @record
  record.push_run(@number, @repeats)
  record
}

proof fn last_run_is_judged_whole(lines: [Reading], flat: Count, from: Int, number: Sample) {
  require is_last_run(lines, from, number)
  claim every at in from..lines.size { is_flat(lines, flat, at) == (lines.size - from > flat) }
}

// A line can only make the run that it continues flat.
proof fn earlier_runs_stay(
  lines: [Reading],
  flat: Count,
  from: Int,
  number: Sample,
  line: Reading,
) {
  require is_last_run(lines, from, number)

  spec settled = if line == some(number) { from } else { lines.size }
  claim every at in 0..settled {
    is_flat(lines + [line], flat, at) == is_flat(lines, flat, at)
  }
}
