// How a record's lines become the series that the detector reads. Claims are stated in these terms,
// and none of it runs.
import ./record { Reading, Sample }

// The samples that are there, so that a window or a quiet spell counts no others.
pub spec fn series_of(readings: [Reading]) -> [Sample] {
  latest = readings.last() else return []
  earlier = series_of(readings[..readings.size - 1])
  if latest is some(sample) { earlier + [sample] } else { earlier }
}

// The time of each place in that series.
pub spec fn times_of(readings: [Reading]) -> [Int] {
  latest = readings.last() else return []
  earlier = times_of(readings[..readings.size - 1])
  if latest is none { earlier } else { earlier + [readings.size - 1] }
}
