// A slow, plain account of what a tremor is, for tests to compare with. It looks ahead from each
// start and carries no state, and it calls none of the program's code.
import random
import ./detector { Count, Rule, Tremor }
import ./record { Intake, Reading, Record, Span }

// `end` is none if the record stops or breaks before the tremor's quiet spell is over.
pub data Event { start: Int, end: Int?, peak_at: Int, peak: Int, is_interrupted: Bool = false }

// An event with its last loud sample, which one that has no end has too.
data Sighting { row: Event, last_loud: Int }

// It bridges short gaps, and takes every sample as it's written, however often that's repeated.
pub const plain_intake = Intake { flat: 1_000_000_000, bridge: 500, center: none }

fn total(samples: [Int]) -> i128 { i128(samples.sum(sample => sample.abs())) }

fn is_over(rule: Rule, record: [Int], at: Int, percent: Int, background: i128) -> Bool {
  shaking = total(record[at + 1 - rule.short..at + 1])
  shaking * rule.long * 100 > background * rule.short * percent
}

// Returns the lines with NaN for each run of more than `flat` that are the same.
pub fn without_flat(lines: [Reading], flat: Int) -> List<Reading> {
  var readings = List<Reading>()
  for run in lines.chunks_by(line => line) {
    readings.grow_by(run.size, if run.size > flat { none } else { run[0] })
  }

  readings
}

// Returns the times of the samples that are there, in a list for each segment between two breaks.
fn segments(readings: [Reading], intake: Intake) -> List<List<Int>> {
  var found: List<List<Int>> = [[]], gap_start = 0
  for time, reading in readings {
    if reading is not none {
      found[found.size - 1].push(time)
      gap_start = time + 1
    } else if time == gap_start + intake.bridge {
      found.push([])
    }
  }

  found
}

pub fn centered(samples: [Int], intake: Intake) -> List<Int> {
  List.filled_by(samples.size, at => {
    window_size = intake.center else return samples[at]
    before = samples[max(at - window_size, 0)..at]
    if at == 0 { 0 } else { samples[at] - before.sum().floor_div(before.size) }
  })
}

pub fn events(rule: Rule, lines: [Reading], intake: Intake = plain_intake) -> List<Event> {
  sightings(rule, lines, intake).map(seen => seen.row)
}

// The events that last more than 120 long windows.
pub fn long_events(rule: Rule, lines: [Reading], intake: Intake) -> List<Event> {
  sightings(rule, lines, intake)
    .filter(seen => seen.last_loud - seen.row.start >= 120 * rule.long)
    .map(seen => seen.row)
}

// Each segment is scanned as if it were a whole record.
fn sightings(rule: Rule, lines: [Reading], intake: Intake) -> List<Sighting> {
  readings = without_flat(lines, intake.flat)
  var found = List<Sighting>()
  all_segments = segments(readings, intake)
  for index, times in all_segments {
    samples = times.filter_map(time => readings[time]).map(sample => Int(sample))
    for Sighting { row, last_loud } in sightings_among(rule, centered(samples, intake)) {
      timed = Event {
        start: times[row.start],
        end: row.end.map(end => times[end]),
        peak_at: times[row.peak_at],
        peak: row.peak,
        is_interrupted: row.end is none and index < all_segments.size - 1,
      }

      found.push(Sighting { row: timed, last_loud: times[last_loud] })
    }
  }

  found
}

// The same for samples with no gaps between them.
fn sightings_among(rule: Rule, record: [Int]) -> List<Sighting> {
  var found = List<Sighting>(), start = rule.short + rule.long - 1
  while start < record.size {
    before = record[..start + 1 - rule.short].last_items(rule.long)
    background = max(total(before), i128(rule.floor * rule.long))
    if not is_over(rule, record, start, rule.trigger, background) {
      start += 1
      continue
    }

    var end = start
    for at in start..record.size {
      if at > end + rule.quiet { break }
      if is_over(rule, record, at, rule.release, background) { end = at }
    }

    onset = start - rule.short + 1
    offset = record[onset..end + 1].find_min_by(sample => -sample.abs()) else panic("empty")
    row = Event {
      start,
      end: if end + rule.quiet < record.size { end } else { none },
      peak_at: onset + offset,
      peak: record[onset + offset],
    }

    found.push(Sighting { row, last_loud: end })
    start = end + rule.quiet + 1
  }

  found
}

// A row with no end has no known length, so it's always listed.
pub fn listed(found: [Event], min_length: Int) -> List<Event> {
  found.filter(row => if row.end is some(end) { end - row.start + 1 >= min_length } else { true })
}

pub fn blind_runs(rule: Rule, lines: [Reading], intake: Intake) -> List<Span> {
  readings = without_flat(lines, intake.flat)
  var is_blind = List.filled(readings.size, true)
  for times in segments(readings, intake) {
    for index in rule.short + rule.long - 1..times.size { is_blind[times[index]] = false }
  }

  var runs = List<Span>(), from = 0
  for run in is_blind.chunks_by(each => each) {
    if run[0] { runs.push(Span { from, to: from + run.size }) }
    from += run.size
  }

  runs
}

pub fn is_far_off_zero(readings: [Reading]) -> Bool {
  signs = readings.filter_map(reading => reading).map(sample => Int(sample).sign())
  [-1, 1].any(side => signs.count(sign => sign == side) > 3 * signs.count(sign => sign != side))
}

fn event(record: Record, tremor: Tremor, end: Size?) -> Event {
  Event {
    start: record.timeline.time_of(tremor.start),
    end: end.map(place => record.timeline.time_of(place)),
    peak_at: record.timeline.time_of(tremor.peak.at),
    peak: tremor.peak.sample,
    is_interrupted: tremor.break_at is not none,
  }
}

// Puts the program's answer in the model's terms.
pub fn as_events(record: Record, ended: [Tremor], open: Tremor?) -> List<Event> {
  var found = ended.map(
    tremor => event(record, tremor, if tremor.break_at is none { tremor.last_loud } else { none })
  )
  if open is some(tremor) { found.push(event(record, tremor, none)) }
  found
}

// With this rule, a tremor begins at a sample that's over three times the mean of the two before.
pub const tiny_rule = Rule { short: 1, long: 2, floor: 1, trigger: 300, release: 150, quiet: 2 }

// Returns a rule with small windows, and a record that's crowded with tremors under that rule.
pub fn random_case(seed: Int) -> (Rule, List<Reading>, Intake) {
  var rng = random.new(seed)
  release = rng.between(100, 250)
  rule = Rule {
    short: rng.between(1, 4),
    long: rng.between(1, 12),
    floor: rng.between(1, 3),
    trigger: release + rng.between(0, 150),
    release,
    quiet: rng.between(1, 8),
  }

  center: Count? = if rng.chance(0.5) {
    none
  } else {
    rng.between(1, if rng.chance(0.7) { 20 } else { 500 })
  }

  offset = if center is none { 0 } else { rng.between(-5000, 5000) }

  var record = List<Reading>()
  for _ in 0..rng.below(16) {
    height = if rng.chance(0.6) { rng.below(4) } else { rng.below(60) }
    for _ in 0..rng.between(1, 40) { record.push(i32(offset + rng.between(-height, height))) }
  }

  intake = Intake { flat: 500, bridge: rng.below(if rng.chance(0.6) { 4 } else { 50 }), center }
  (rule, if rng.chance(0.3) { record } else { with_gaps(record, edit rng) }, intake)
}

// Most of the gaps are short, and some are longer than a chunk. They may be at either end.
fn with_gaps(unbroken: [Reading], edit rng: random.Rng) -> List<Reading> {
  var record = List<Reading>()
  spacing = rng.between(1, 60)
  for at in 0..=unbroken.size {
    if rng.below(spacing) == 0 {
      record.grow_by(rng.between(1, if rng.below(200) < spacing { 40 } else { 3 }), none)
    }

    if at < unbroken.size { record.push(unbroken[at]) }
  }

  record
}

// Holds the sensor still a few times, for about `flat` lines or half that. A stretch may be at
// either end, or beside a gap or another stretch.
pub fn with_flat_stretches(record: [Reading], flat: Int, edit rng: random.Rng) -> List<Reading> {
  var lines = copy record, at = rng.between(0, record.size)
  for _ in 0..rng.below(5) {
    if rng.chance(0.6) { at = rng.between(-20, lines.size + 20).clamp(0, lines.size) }
    number: Reading = if rng.chance(0.5) {
      i32(rng.between(-1, 1))
    } else {
      lines.get(at) else none
    }

    length = (if rng.chance(0.7) { flat } else { flat / 2 }) + rng.between(0, 2)
    lines = lines[..at] + List.filled(length, number) + lines[at..]
    if rng.chance(0.2) { lines.insert(at + rng.below(length + 1), none) }
  }

  lines
}

// Returns a rule, a record and a bridge, with tremors that last just about 120 long windows or
// much less. They have lulls and gaps in them, and are finished, interrupted or unfinished.
pub fn lasting_case(edit rng: random.Rng) -> (Rule, List<Reading>, Intake) {
  rule = Rule { ..tiny_rule, short: rng.between(1, 2), long: rng.between(1, 3), quiet: 4 }
  var record = List<Reading>()
  for _ in 0..rng.between(1, 4) {
    record.grow_by(rng.between(8, 12), 1)
    length = if rng.chance(0.8) { 120 * rule.long + rng.between(-1, 2) } else { rng.between(1, 60) }
    for at in 0..length {
      is_inside = 0 < at < length - 1
      record.push(
        if is_inside and at % 5 < 2 and rng.chance(0.3) {
          if rng.chance(0.5) { none } else { 0 }
        } else {
          i32(rng.between(20, 40))
        }
      )
    }

    record.grow_by(rng.below(4), 1)
    record.grow_by(rng.below(5), none)
  }

  (rule, record, Intake { flat: 500, bridge: 2, center: none })
}

// Returns a record with about three quarters of its samples on one side of zero. The rest are 0 or
// on the other side, and it may have gaps.
pub fn lopsided_record(edit rng: random.Rng) -> List<Reading> {
  side = if rng.chance(0.5) { 1 } else { -1 }
  others = rng.below(12)
  var record = List<Reading>()
  for _ in 0..3 * others + rng.between(0, 2) { record.push(i32(side * rng.between(1, 1000))) }
  for _ in 0..others { record.push(i32(-side * rng.below(3))) }
  rng.shuffle(edit record)
  if rng.chance(0.3) { record } else { with_gaps(record, edit rng) }
}

// Returns the options that ask for this rule.
pub fn options(rule: Rule) -> Text {
  windows = "--short {rule.short} --long {rule.long} --floor {rule.floor}"
  "{windows} --trigger {rule.trigger} --release {rule.release} --quiet {rule.quiet}"
}

pub fn intake_options(intake: Intake) -> Text {
  center = if intake.center is some(size) { " --center {size}" } else { "" }
  "--flat {intake.flat} --bridge {intake.bridge}{center}"
}

// Returns what the command should print for these events.
pub fn csv(found: [Event]) -> Text {
  var text = "start,end,peak_at,peak,status\n"
  for row in found {
    text.add(match row.end {
      some(end) => "{row.start},{end},{row.peak_at},{row.peak},finished\n"
      none if row.is_interrupted => "{row.start},,{row.peak_at},{row.peak},interrupted\n"
      none => "{row.start},,{row.peak_at},{row.peak},unfinished\n"
    })
  }

  text
}
