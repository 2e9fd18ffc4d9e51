// What a reader can count on when a record has gaps, flat stretches or an offset.
// src/guarantees.stet speaks of places in the series. These speak of the record's own lines, so
// they check how the series is made.
import ./blind { blind_runs, is_blind }
import ./detector { Count, Rule, Tremor }
import ./guarantees { ended_tremors_are_right, unfinished_tremor_is_right }
import ./printout { printout, time_at }
import ./record { Intake, Reading, Record, Sample, Span }
import ./recorder { is_flat, is_record_of, is_run }
import ./selection { Selection }
import ./series {
  centered, gap_at_end, level_at, missing_samples_are_skipped_or_breaks, series_of, since_break,
  times_of,
}
import ./single_pass { ended_by, is_break, open_at, windows_are_full }

spec fn is_missing(readings: [Reading], at: Int) -> Bool { readings.get(at) is some(none) }

spec fn is_there(readings: [Reading], at: Int) -> Bool { readings.get(at) is some(some(_)) }

// The sample at this time is the first of its gap that's more than can be bridged.
spec fn is_one_too_many(readings: [Reading], intake: Intake, at: Int) -> Bool {
  first = at - intake.bridge
  not is_missing(readings, first - 1) and every time in first..at + 1 { is_missing(readings, time) }
}

// The series has a break at each such sample, and at no other.
pub proof fn breaks_are_the_long_gaps(readings: [Reading], intake: Intake) {
  claim every at in 0..readings.size {
    is_one_too_many(readings, intake, at)
      == (is_missing(readings, at) and times_of(readings, intake).has(at))
  }

  gap_is_whole(readings)
  if readings.size > 0 {
    breaks_are_the_long_gaps(readings[..readings.size - 1], intake)
  }
}

proof fn gap_is_whole(readings: [Reading]) {
  spec first = readings.size - gap_at_end(readings)
  claim 0 <= first <= readings.size and not is_missing(readings, first - 1)
  claim every time in first..readings.size { is_missing(readings, time) }

  if readings.size > 0 { gap_is_whole(readings[..readings.size - 1]) }
}

// A gap never passes for quiet ground. A missing sample leaves the catalog as it was, unless it's
// one too many, and then all that it does is to interrupt the open tremor.
pub proof fn a_gap_gives_no_tremor_an_end(rule: Rule, record: Record, at: Size) {
  require is_missing(record.readings, at)

  spec ended = ended_by(rule, record, at)
  spec open = open_at(rule, record, at)
  claim if is_one_too_many(record.readings, record.intake, at) {
    place = record.timeline.places_before(at)
    interrupted = if open is some(tremor) { [Tremor { ..tremor, break_at: place }] } else { [] }
    ended_by(rule, record, at + 1) == ended + interrupted and open_at(rule, record, at + 1) is none
  } else {
    ended_by(rule, record, at + 1) == ended and open_at(rule, record, at + 1) == open
  }

  missing_samples_are_skipped_or_breaks(record.readings, record.intake)
  breaks_are_the_long_gaps(record.readings, record.intake)
}

spec fn is_on_real_samples(tremor: Tremor, record: Record) -> Bool {
  times = record.timeline.times
  is_there(record.readings, time_at(times, tremor.start))
    and is_there(record.readings, time_at(times, tremor.last_loud))
    and is_there(record.readings, time_at(times, tremor.peak.at))
}

pub proof fn no_missing_sample_is_a_start_an_end_or_a_peak(
  rule: Rule,
  record: Record,
  covered: Size,
) {
  claim every tremor in ended_by(rule, record, covered) { is_on_real_samples(tremor, record) }
  claim if open_at(rule, record, covered) is some(tremor) { is_on_real_samples(tremor, record) }

  missing_samples_are_skipped_or_breaks(record.readings, record.intake)
  ended_tremors_are_right(rule, record.series(), record.timeline.places_before(covered))
  unfinished_tremor_is_right(rule, record.series(), record.timeline.places_before(covered))
}

// `--blind` lists every blind sample that was covered and no other, in whole runs and in order.
pub proof fn blind_time_is_listed_exactly(rule: Rule, record: Record, covered: Size) {
  spec runs = blind_runs(rule, record, covered)
  claim every run in runs { run.from < run.to <= covered }
  claim every j in 0..runs.size {
    every i in 0..j { runs[i].to < runs[j].from }
  }

  claim every at in 0..covered {
    is_blind(rule, record, at) == any run in runs { run.has(at) }
  }

  if covered > 0 { blind_time_is_listed_exactly(rule, record, covered - 1) }
}

// A sample that's there is blind only if it's among the first `short + long - 1` since the record's
// beginning or a break, and all of those are.
pub proof fn blind_time_is_the_gaps_and_the_warm_ups(rule: Rule, record: Record, at: Size) {
  require at < record.size()

  spec earlier = since_break(record.readings[..at], record.intake).size
  claim is_blind(rule, record, at)
    == (is_missing(record.readings, at) or earlier < rule.short + rule.long - 1)

  missing_samples_are_skipped_or_breaks(record.readings, record.intake)
  last_break_before(record.readings, record.intake, at)
}

proof fn last_break_before(readings: [Reading], intake: Intake, at: Int) {
  require 0 <= at <= readings.size

  spec series = series_of(readings, intake)
  spec place = times_of(readings, intake).count(time => time < at)
  spec first = place - since_break(readings[..at], intake).size
  claim first == 0 or is_break(series, first - 1)
  claim every each in first..place { not is_break(series, each) }

  if readings.size > 0 {
    earlier = readings[..readings.size - 1]
    missing_samples_are_skipped_or_breaks(earlier, intake)
    last_break_before(earlier, intake, min(at, earlier.size))
  }
}

// A stuck sensor never passes for still ground.
pub proof fn no_record_has_a_flat_stretch(record: Record, lines: [Reading], from: Int) {
  require is_record_of(record, lines)

  spec flat = record.intake.flat
  claim not is_run(record.readings, from, from + flat + 1)
}

// `with_nans` is `lines` with NaN for one whole flat stretch.
spec fn has_nans_for(with_nans: [Reading], lines: [Reading], stretch: Span, flat: Count) -> Bool {
  is_run(lines, stretch.from, stretch.to)
    and stretch.to - stretch.from > flat
    and (stretch.from == 0 or lines[stretch.from - 1] != lines[stretch.from])
    and (stretch.to == lines.size or lines[stretch.to] != lines[stretch.from])
    and with_nans.size == lines.size
    and every at in 0..lines.size {
      with_nans[at] == if stretch.has(at) { none } else { lines[at] }
    }
}

// Writing NaN for a flat stretch changes nothing that's printed.
pub proof fn a_flat_stretch_is_as_many_nans(
  rule: Rule,
  a: Record,
  b: Record,
  lines: [Reading],
  with_nans: [Reading],
  stretch: Span,
  covered: Size,
  selection: Selection,
) {
  require is_record_of(a, lines) and is_record_of(b, with_nans) and a.intake == b.intake
  require has_nans_for(with_nans, lines, stretch, a.intake.flat)
  claim printout(rule, a, covered, selection) == printout(rule, b, covered, selection)

  spec flat = a.intake.flat
  prove every at in stretch.from..stretch.to { is_flat(lines, flat, at) }

  prove every first in -flat..lines.size {
    if first + flat < stretch.from or stretch.to <= first {
      is_run(lines, first, first + flat + 1) == is_run(with_nans, first, first + flat + 1)
    }
  }

  prove a.readings == b.readings
}

// The same samples are missing from both, and the rest of `b`'s are `offset` above `a`'s.
spec fn is_shifted(a: [Reading], b: [Reading], offset: Int) -> Bool {
  a.size == b.size and every at in 0..a.size {
    if a[at] is some(low) { b[at] is some(high) and high == low + offset } else { b[at] is none }
  }
}

// An offset leaves the same lines flat, so the next claim holds of the lines as they were written.
pub proof fn shifted_lines_give_shifted_records(
  a: Record,
  b: Record,
  low_lines: [Reading],
  high_lines: [Reading],
  offset: Int,
) {
  require is_shifted(low_lines, high_lines, offset) and a.intake.flat == b.intake.flat
  require is_record_of(a, low_lines) and is_record_of(b, high_lines)
  claim is_shifted(a.readings, b.readings, offset)

  spec flat = a.intake.flat
  prove every first in -flat..low_lines.size {
    is_run(low_lines, first, first + flat + 1) == is_run(high_lines, first, first + flat + 1)
  }
}

// With `--center`, adding the same number to every sample changes nothing that's printed.
pub proof fn an_offset_changes_nothing(
  rule: Rule,
  a: Record,
  b: Record,
  offset: Int,
  covered: Size,
  selection: Selection,
) {
  require a.intake == b.intake and a.intake.center is not none
  require is_shifted(a.readings, b.readings, offset)
  claim printout(rule, a, covered, selection) == printout(rule, b, covered, selection)

  shifted_series_agree(a.readings, b.readings, offset, a.intake)
  prove every at in 0..covered + 1 { blind_runs(rule, a, at) == blind_runs(rule, b, at) }
}

spec fn is_raised(a: [Sample], b: [Sample], offset: Int) -> Bool {
  a.size == b.size and every at in 0..a.size { b[at] == a[at] + offset }
}

proof fn shifted_series_agree(a: [Reading], b: [Reading], offset: Int, intake: Intake) {
  require is_shifted(a, b, offset) and intake.center is not none
  claim gap_at_end(a) == gap_at_end(b)
  claim is_raised(since_break(a, intake), since_break(b, intake), offset)
  claim series_of(a, intake) == series_of(b, intake) and times_of(a, intake) == times_of(b, intake)

  if a.size == 0 { return }

  last = a.size - 1
  shifted_series_agree(a[..last], b[..last], offset, intake)
  if intake.center is some(size) and a[last] is some(low) and b[last] is some(high) {
    low_window = since_break(a[..last], intake).last_items(size)
    high_window = since_break(b[..last], intake).last_items(size)
    raised_sum(low_window, high_window, offset)
    if low_window.size > 0 { raised_mean(low_window.sum(), low_window.size, offset) }
  }
}

proof fn raised_sum(a: [Sample], b: [Sample], offset: Int) {
  require is_raised(a, b, offset)
  claim b.sum() == a.sum() + offset * a.size

  if a.size > 0 { raised_sum(a[..a.size - 1], b[..b.size - 1], offset) }
}

proof fn raised_mean(total: Int, count: Int, offset: Int) {
  require count > 0
  claim (total + offset * count).floor_div(count) == total.floor_div(count) + offset
}
