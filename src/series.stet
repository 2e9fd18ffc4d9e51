// How a record's lines become the series that the detector reads. Claims are stated in these terms,
// and none of it runs.
import ./record { Centered, Entry, Intake, Reading, Sample }
import ./single_pass { is_break }

// How many samples in a row are missing at the end.
pub spec fn gap_at_end(readings: [Reading]) -> Int {
  latest = readings.last() else return 0
  if latest is none { gap_at_end(readings[..readings.size - 1]) + 1 } else { 0 }
}

// The last reading is the one that makes its gap too long to step over.
pub spec fn ends_in_break(readings: [Reading], intake: Intake) -> Bool {
  gap_at_end(readings) == intake.bridge + 1
}

// The samples that are there since the last break, as they were recorded.
pub spec fn since_break(readings: [Reading], intake: Intake) -> [Sample] {
  latest = readings.last() else return []
  earlier = since_break(readings[..readings.size - 1], intake)
  if latest is some(sample) { return earlier + [sample] }
  if ends_in_break(readings, intake) { [] } else { earlier }
}

// The window's mean, rounded down. A sample with none before it is its own level.
pub spec fn level_at(sample: Sample, window: [Sample]) -> Sample {
  if window.is_empty() { sample } else { Sample(window.sum().floor_div(window.size)) }
}

// What a sample becomes if it follows these readings.
pub spec fn centered(sample: Sample, before: [Reading], intake: Intake) -> Centered {
  window_size = intake.center else return sample
  sample - level_at(sample, since_break(before, intake).last_items(window_size))
}

// The samples that are there, so that a window or a quiet spell counts no others, and the breaks.
pub spec fn series_of(readings: [Reading], intake: Intake) -> [Entry] {
  latest = readings.last() else return []
  earlier = series_of(readings[..readings.size - 1], intake)
  if latest is some(sample) {
    return earlier + [some(centered(sample, readings[..readings.size - 1], intake))]
  }

  if ends_in_break(readings, intake) { earlier + [none] } else { earlier }
}

// The time of each place in that series.
pub spec fn times_of(readings: [Reading], intake: Intake) -> [Int] {
  latest = readings.last() else return []
  earlier = times_of(readings[..readings.size - 1], intake)
  if latest is not none or ends_in_break(readings, intake) {
    earlier + [readings.size - 1]
  } else {
    earlier
  }
}

// Every sample that's there has a place, and a missing one only has a place as a break.
pub proof fn missing_samples_are_skipped_or_breaks(readings: [Reading], intake: Intake) {
  spec series = series_of(readings, intake)
  spec times = times_of(readings, intake)
  claim times.size == series.size
  claim every place, time in times {
    0 <= time < readings.size and is_break(series, place) == (readings[time] is none)
  }

  claim every time, reading in readings { reading is none or times.has(time) }

  if readings.size > 0 {
    missing_samples_are_skipped_or_breaks(readings[..readings.size - 1], intake)
  }
}
