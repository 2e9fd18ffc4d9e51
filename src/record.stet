// A ground-motion record is a list of readings, and a time is an index into it. The detector reads
// a series that's made from those, in which gaps are closed up, and a place is an index into that.
import ./series { gap_at_end, series_of, times_of }
import ./single_pass { is_break, sample_at }
import ./timeline { Timeline }

pub type Sample = i32

// One line of a record, which is none if its sample is missing.
pub type Reading = Sample?

// One place in the series, which is none if it stands for a break.
pub type Entry = Sample?

pub type Bridge = Int where 0 <= it <= 1_000_000_000

// How the series is made.
pub data Intake {
  bridge: Bridge,  // A gap that's longer than this is a break.
}

// The times or places from `from` up to, but not including, `to`.
pub data Span { from: Size, to: Size }

pub fn Span.has(self, at: Int) -> Bool { @from <= at < @to }

Span is Shown {
  fn text(self) -> Text { "{@from}..{@to}" }
}

// How hard the ground shook, in either direction.
pub fn strength(sample: Sample) -> Int { Int(sample).abs() }

pub type Record {
  pub readonly intake: Intake,
  pub readonly readings: ProofOnly<List<Reading>>,
  pub readonly timeline: Timeline,
  samples: List<Sample>,  // One for each place, which is 0 at a break.
  breaks: List<Size>,     // Their places, in order.
  gap: Size,
  pub readonly missing: Size,
}
  claim @timeline.size == @readings.size and @timeline.times == times_of(@readings, @intake)
  claim @samples.size == @series().size == @timeline.places
  claim every place, sample in @samples { sample == sample_at(@series(), place) }
  claim @gap == gap_at_end(@readings) and @missing == @readings.count(reading => reading is none)

Record is Equal {
  fn equals(self, other: Record) -> Bool {
    @timeline == other.timeline and @samples == other.samples and @breaks == other.breaks
  }
}

pub spec fn Record.series(self) -> [Entry] { series_of(@readings, @intake) }

pub fn Record.new(intake: Intake) -> Record {
  claim result.readings.is_empty() and result.intake == intake

  Record {
    intake,
    readings: proof_only([]),
    timeline: Timeline(),
    samples: [],
    breaks: [],
    gap: 0,
    missing: 0,
  }
}

// How many samples it has, counting the missing ones.
pub fn Record.size(self) -> Size { @timeline.size }

pub fn Record.push(edit self, reading: Reading) {
  claim @readings == old @readings + [reading] and @intake == old @intake

  @readings = proof_only(@readings + [reading])
  if reading is some(sample) {
    @gap = 0
    @samples.push(sample)
    @timeline.keep()
    return
  }

  @missing += 1
  @gap += 1
  if @gap == @intake.bridge + 1 {
    @breaks.push(@samples.size)
    @samples.push(0)
    @timeline.keep()
  } else {
    @timeline.skip()
  }
}

pub fn Record.sample(self, place: Size) -> Sample {
  claim result == sample_at(@series(), place)

  @samples[place]
}

// No break is in the span, which reaches each way to a break or to the end of `limits`.
pub spec fn is_stretch(span: Span, series: [Entry], limits: Span) -> Bool {
  (every at in span.from..span.to { not is_break(series, at) })
    and (span.from == limits.from or is_break(series, span.from - 1))
    and (span.to == limits.to or is_break(series, span.to))
}

// Returns the places after the last break before `place`, and up to the next from there on.
pub fn Record.stretch(self, place: Size, limits: Span) -> Span {
  require limits.from <= place <= limits.to
  claim limits.from <= result.from <= place <= result.to <= limits.to
  claim is_stretch(result, @series(), limits)

  next = @breaks.partition_point(at => at < place)
  Span {
    from: if next == 0 { limits.from } else { max(@breaks[next - 1] + 1, limits.from) },
    to: if next == @breaks.size { limits.to } else { min(@breaks[next], limits.to) },
  }
}
