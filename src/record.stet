// A ground-motion record is a list of readings, and a time is an index into it. The detector reads
// a series that's made from those, in which gaps are closed up, and a place is an index into that.
import ./detector { Count }
import ./series { gap_at_end, level_at, series_of, since_break, times_of }
import ./single_pass { is_break, sample_at }
import ./timeline { Timeline }

pub type Sample = i32

// One line of a record, which is none if its sample is missing.
pub type Reading = Sample?

// A sample, less the sensor's level if the record is being centered.
pub type Centered = Int where -(1 << 32) < it < 1 << 32

// One place in the series, which is none if it stands for a break.
pub type Entry = Centered?

pub type Bridge = Int where 0 <= it <= 1_000_000_000

// How a record's lines become its series.
pub data Intake {
  flat: Count,     // A run of one number that's longer than this is a gap.
  bridge: Bridge,  // A gap that's longer than this is a break.
  center: Count?,  // The sensor's level is the mean of this many samples.
}

// The times or places from `from` up to, but not including, `to`.
pub data Span { from: Size, to: Size }

pub fn Span.has(self, at: Int) -> Bool { @from <= at < @to }

Span is Shown {
  fn text(self) -> Text { "{@from}..{@to}" }
}

// How hard the ground shook, in either direction.
pub fn strength(sample: Centered) -> Int { sample.abs() }

pub type Record {
  pub readonly intake: Intake,
  pub readonly readings: ProofOnly<List<Reading>>,
  pub readonly timeline: Timeline,
  samples: List<Sample>,  // One for each place, as it was recorded, or 0 at a break.
  levels: List<Sample>,   // What to take from each, which is only kept if they're being centered.
  breaks: List<Size>,     // Their places, in order.
  gap: Size,              // How many samples in a row are missing at the end.
  window_total: Int,      // That of the samples whose mean is the next level.
  pub readonly missing: Size,
  pub readonly flat_samples: Size,  // These count as missing too.
}
  claim @timeline.size == @readings.size and @timeline.times == times_of(@readings, @intake)
  claim @samples.size == @series().size == @timeline.places
  claim every place, sample in @samples {
    sample - (@levels.get(place) else 0) == sample_at(@series(), place)
  }
  claim every at in 0..@samples.size { @breaks.has(at) == is_break(@series(), at) }
  claim every j, at in @breaks {
    at < @samples.size and every i in 0..j { @breaks[i] < at }
  }
  claim @samples[segment_start(@breaks)..] == since_break(@readings, @intake)
  claim if @intake.center is some(window_size) {
    @levels.size == @samples.size
      and @window_total == since_break(@readings, @intake).last_items(window_size).sum()
  } else {
    @levels.is_empty()
  }
  claim @gap == gap_at_end(@readings) and @missing == @readings.count(reading => reading is none)
  claim @samples.count(sample => sample > 0) == above_zero(@readings)
  claim @samples.count(sample => sample < 0) == below_zero(@readings)

spec fn above_zero(readings: [Reading]) -> Int {
  readings.count(reading => reading is some(sample) and sample > 0)
}

spec fn below_zero(readings: [Reading]) -> Int {
  readings.count(reading => reading is some(sample) and sample < 0)
}

// Tests compare whole workers and packets, which a proof-only field would otherwise rule out.
Record is Equal {
  fn equals(self, other: Record) -> Bool {
    @timeline == other.timeline
      and @samples == other.samples
      and @breaks == other.breaks
      and @intake == other.intake
      and @flat_samples == other.flat_samples
  }
}

pub spec fn Record.series(self) -> [Entry] { series_of(@readings, @intake) }

pub fn Record.new(intake: Intake) -> Record {
  claim result.readings.is_empty() and result.intake == intake and result.flat_samples == 0

  Record {
    intake,
    readings: proof_only([]),
    timeline: Timeline(),
    samples: [],
    levels: [],
    breaks: [],
    gap: 0,
    window_total: 0,
    missing: 0,
    flat_samples: 0,
  }
}

// How many samples it has, counting the missing ones.
pub fn Record.size(self) -> Size { @timeline.size }

// More than three quarters of the samples that are there lie on the same side of zero, and nothing
// centers them.
pub fn Record.is_far_off_zero(self) -> Bool {
  spec there = @readings.count(reading => reading is not none)
  claim result
    == (@intake.center is none
      and (above_zero(@readings) * 4 > there * 3 or below_zero(@readings) * 4 > there * 3))

  if @intake.center is not none { return false }

  // The 0 that stands for a break is on neither side.
  on_one_side = max(@samples.count(sample => sample > 0), @samples.count(sample => sample < 0))
  4 * on_one_side > 3 * (@size() - @missing)
}

// Adds a whole run of one number, which becomes a gap if it's flat. A Recorder finds the runs.
pub fn Record.push_run(edit self, number: Sample, length: Size) {
  claim @intake == old @intake and @size() == old @size() + length
  claim every at in 0..old @size() { @readings[at] == (old @readings)[at] }
  claim every at in old @size()..@size() {
    @readings[at] == if length > @intake.flat { none } else { some(number) }
  }

  claim @missing - @flat_samples == old @missing - old @flat_samples

  if length > @intake.flat {
    for _ in 0..length { @push(none) }
    @flat_samples += length
  } else {
    for _ in 0..length { @push(number) }
  }
}

// Adds one reading as it is, with no test of whether it's flat.
pub fn Record.push(edit self, reading: Reading) {
  claim @readings == old @readings + [reading] and @intake == old @intake
  claim @flat_samples == old @flat_samples

  @readings = proof_only(@readings + [reading])
  if reading is some(sample) {
    @gap = 0
    if @intake.center is some(window_size) {
      @levels.push(
        next_level(@samples[segment_start(@breaks)..], sample, window_size, edit @window_total)
      )
    }

    @samples.push(sample)
    @timeline.keep()
    return
  }

  @missing += 1
  @gap += 1
  if @gap == @intake.bridge + 1 {
    @breaks.push(@samples.size)
    @samples.push(0)
    if @intake.center is not none { @levels.push(0) }
    @window_total = 0
    @timeline.keep()
  } else {
    @timeline.skip()
  }
}

fn segment_start(breaks: [Size]) -> Int {
  if breaks.last() is some(at) { at + 1 } else { 0 }
}

// Returns the level at a sample that follows `earlier`, and moves the window on to take it in.
fn next_level(earlier: [Sample], sample: Sample, window_size: Count, edit total: Int) -> Sample {
  proved require total == earlier.last_items(window_size).sum()
  claim total == (earlier + [sample]).last_items(window_size).sum()
  claim result == level_at(sample, earlier.last_items(window_size))

  window = earlier.last_items(window_size)
  level = if window.is_empty() { sample } else { Sample(total.floor_div(window.size)) }

  total += sample
  if window.size == window_size { total -= window[0] }
  level
}

pub fn Record.sample(self, place: Size) -> Centered {
  claim result == sample_at(@series(), place)

  Int(@samples[place]) - (@levels.get(place) else 0)
}

// A segment is a span with no break in it, which reaches each way to a break or to the end of
// `limits`.
pub spec fn is_segment(span: Span, series: [Entry], limits: Span) -> Bool {
  (every at in span.from..span.to { not is_break(series, at) })
    and (span.from == limits.from or is_break(series, span.from - 1))
    and (span.to == limits.to or is_break(series, span.to))
}

// Returns the places after the last break before `place`, and up to the next from there on.
pub fn Record.segment(self, place: Size, limits: Span) -> Span {
  require limits.from <= place <= limits.to
  claim limits.from <= result.from <= place <= result.to <= limits.to
  claim is_segment(result, @series(), limits)

  next = @breaks.partition_point(at => at < place)
  Span {
    from: if next == 0 { limits.from } else { max(@breaks[next - 1] + 1, limits.from) },
    to: if next == @breaks.size { limits.to } else { min(@breaks[next], limits.to) },
  }
}
