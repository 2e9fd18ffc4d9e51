// A slow, plain account of what a tremor is, for tests to compare with. It looks ahead from each
// start and carries no state. It takes only plain types from the program, and calls none of its
// code.
import ./detector { Rule }
import ./record { Intake, Reading, Span }

// `end` is none if the record stops or breaks before the tremor's quiet spell is over.
pub data Event { start: Int, end: Int?, peak_at: Int, peak: Int, is_interrupted: Bool = false }

// An event with its last loud sample, which one that has no end has too.
data Sighting { row: Event, last_loud: Int }

fn total(samples: [Int]) -> i128 { i128(samples.sum(sample => sample.abs())) }

fn is_over(rule: Rule, record: [Int], at: Int, percent: Int, background: i128) -> Bool {
  shaking = total(record[at + 1 - rule.short..at + 1])
  shaking * rule.long * 100 > background * rule.short * percent
}

// Returns the lines with NaN for each run of more than `flat` that are the same.
pub fn without_flat(lines: [Reading], flat: Int) -> List<Reading> {
  var readings = List<Reading>()
  for run in lines.chunks_by(line => line) {
    readings.grow_by(run.size, if run.size > flat { none } else { run[0] })
  }

  readings
}

// Returns the times of the samples that are there, in a list for each segment between two breaks.
fn segments(readings: [Reading], intake: Intake) -> List<List<Int>> {
  var found: List<List<Int>> = [[]], gap_start = 0
  for time, reading in readings {
    if reading is not none {
      found[found.size - 1].push(time)
      gap_start = time + 1
    } else if time == gap_start + intake.bridge {
      found.push([])
    }
  }

  found
}

pub fn centered(samples: [Int], intake: Intake) -> List<Int> {
  List.filled_by(samples.size, at => {
    window_size = intake.center else return samples[at]
    before = samples[max(at - window_size, 0)..at]
    if at == 0 { 0 } else { samples[at] - before.sum().floor_div(before.size) }
  })
}

pub fn events(rule: Rule, lines: [Reading], intake: Intake) -> List<Event> {
  sightings(rule, lines, intake).map(seen => seen.row)
}

// The events that last more than 120 long windows.
pub fn long_events(rule: Rule, lines: [Reading], intake: Intake) -> List<Event> {
  sightings(rule, lines, intake)
    .filter(seen => seen.last_loud - seen.row.start >= 120 * rule.long)
    .map(seen => seen.row)
}

// Each segment is scanned as if it were a whole record.
fn sightings(rule: Rule, lines: [Reading], intake: Intake) -> List<Sighting> {
  readings = without_flat(lines, intake.flat)
  var found = List<Sighting>()
  all_segments = segments(readings, intake)
  for index, times in all_segments {
    samples = times.filter_map(time => readings[time]).map(sample => Int(sample))
    for Sighting { row, last_loud } in sightings_among(rule, centered(samples, intake)) {
      timed = Event {
        start: times[row.start],
        end: row.end.map(end => times[end]),
        peak_at: times[row.peak_at],
        peak: row.peak,
        is_interrupted: row.end is none and index < all_segments.size - 1,
      }

      found.push(Sighting { row: timed, last_loud: times[last_loud] })
    }
  }

  found
}

// The same for samples with no gaps between them.
fn sightings_among(rule: Rule, record: [Int]) -> List<Sighting> {
  var found = List<Sighting>(), start = rule.short + rule.long - 1
  while start < record.size {
    before = record[..start + 1 - rule.short].last_items(rule.long)
    background = max(total(before), i128(rule.floor * rule.long))
    if not is_over(rule, record, start, rule.trigger, background) {
      start += 1
      continue
    }

    var end = start
    for at in start..record.size {
      if at > end + rule.quiet { break }
      if is_over(rule, record, at, rule.release, background) { end = at }
    }

    onset = start - rule.short + 1
    offset = record[onset..end + 1].find_min_by(sample => -sample.abs()) else panic("empty")
    row = Event {
      start,
      end: if end + rule.quiet < record.size { end } else { none },
      peak_at: onset + offset,
      peak: record[onset + offset],
    }

    found.push(Sighting { row, last_loud: end })
    start = end + rule.quiet + 1
  }

  found
}

// A row with no end has no known length, so it's always listed.
pub fn listed(found: [Event], min_length: Int) -> List<Event> {
  found.filter(row => if row.end is some(end) { end - row.start + 1 >= min_length } else { true })
}

pub fn blind_runs(rule: Rule, lines: [Reading], intake: Intake) -> List<Span> {
  readings = without_flat(lines, intake.flat)
  var is_blind = List.filled(readings.size, true)
  for times in segments(readings, intake) {
    for index in rule.short + rule.long - 1..times.size { is_blind[times[index]] = false }
  }

  var runs = List<Span>(), from = 0
  for run in is_blind.chunks_by(each => each) {
    if run[0] { runs.push(Span { from, to: from + run.size }) }
    from += run.size
  }

  runs
}

pub fn is_far_off_zero(readings: [Reading]) -> Bool {
  signs = readings.filter_map(reading => reading).map(sample => Int(sample).sign())
  [-1, 1].any(side => signs.count(sign => sign == side) > 3 * signs.count(sign => sign != side))
}

// Returns what the command should print for these events.
pub fn csv(found: [Event]) -> Text {
  var text = "start,end,peak_at,peak,status\n"
  for row in found {
    text.add(match row.end {
      some(end) => "{row.start},{end},{row.peak_at},{row.peak},finished\n"
      none if row.is_interrupted => "{row.start},,{row.peak_at},{row.peak},interrupted\n"
      none => "{row.start},,{row.peak_at},{row.peak},unfinished\n"
    })
  }

  text
}
