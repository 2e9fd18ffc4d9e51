// Makes a record from its lines. A sensor that gives one number for too long is dead or stuck, so
// such a flat stretch goes into the record as a gap, and no later code can tell it from one.
import ./detector { Count }
import ./record { Intake, Reading, Record, Sample }

pub type Recorder {
  flat: Count,  // A run of one number that's longer than this is flat.
  record: Record,
  flat_samples: Size,
  number: Sample,  // The run at the end is held back until its length is known.
  repeats: Size,
}

pub data Recording { record: Record, flat_samples: Size }

pub fn Recorder.new(intake: Intake, flat: Count) -> Recorder {
  Recorder { flat, record: Record(intake), flat_samples: 0, number: 0, repeats: 0 }
}

// How many lines it has been given.
pub fn Recorder.size(self) -> Size { @record.size() + @repeats }

pub fn Recorder.push(edit self, line: Reading) {
  if line is some(sample) and sample == @number {
    @repeats += 1
    return
  }

  @flat_samples += record_run(edit @record, @number, @repeats, @flat)
  if line is some(sample) {
    @number = sample
    @repeats = 1
  } else {
    @record.push(none)
    @repeats = 0
  }
}

pub fn Recorder.finish(take self) -> Recording {
  var record = take @record
  flat_samples = @flat_samples + record_run(edit record, @number, @repeats, @flat)
  Recording { record, flat_samples }
}

// Adds a whole run of one number, and returns how many of its samples were flat.
fn record_run(edit record: Record, number: Sample, length: Size, flat: Count) -> Size {
  if length > flat {
    for _ in 0..length { record.push(none) }
    return length
  }

  for _ in 0..length { record.push(number) }
  0
}
