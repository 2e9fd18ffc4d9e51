// A ground-motion record is a list of readings, and a time is an index into it. The detector reads
// a series that's made from those, in which gaps are closed up, and a place is an index into that.
import ./series { series_of, times_of }
import ./timeline { Timeline }

pub type Sample = i32

// One line of a record, which is none if its sample is missing.
pub type Reading = Sample?

// The times or places from `from` up to, but not including, `to`.
pub data Span { from: Size, to: Size }

pub fn Span.has(self, at: Int) -> Bool { @from <= at < @to }

Span is Shown {
  fn text(self) -> Text { "{@from}..{@to}" }
}

// How hard the ground shook, in either direction.
pub fn strength(sample: Sample) -> Int { Int(sample).abs() }

pub type Record {
  pub readonly readings: ProofOnly<List<Reading>>,
  pub readonly timeline: Timeline,
  samples: List<Sample>,  // One for each place.
  pub readonly missing: Size,
}
  claim @timeline.size == @readings.size and @timeline.times == times_of(@readings)
  claim @samples == @series() and @samples.size == @timeline.places
  claim @missing == @readings.count(reading => reading is none)

Record is Equal {
  fn equals(self, other: Record) -> Bool {
    @timeline == other.timeline and @samples == other.samples
  }
}

pub spec fn Record.series(self) -> [Sample] { series_of(@readings) }

pub fn Record.new() -> Record {
  claim result.readings.is_empty()

  Record { readings: proof_only([]), timeline: Timeline(), samples: [], missing: 0 }
}

// How many samples it has, counting the missing ones.
pub fn Record.size(self) -> Size { @timeline.size }

pub fn Record.push(edit self, reading: Reading) {
  claim @readings == old @readings + [reading]

  @readings = proof_only(@readings + [reading])
  if reading is some(sample) {
    @samples.push(sample)
    @timeline.keep()
  } else {
    @missing += 1
    @timeline.skip()
  }
}

pub fn Record.sample(self, place: Size) -> Sample {
  claim result == @series()[place]

  @samples[place]
}
