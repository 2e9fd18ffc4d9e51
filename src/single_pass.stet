// What one pass over the whole record finds. It reads the series, so its positions are places
// unless they're said to be times. Claims are stated in these terms, and none of it runs.
import ./detector { Leg, Peak, Rule, Tremor }
import ./record { Centered, Entry, Record }

pub spec fn sample_at(series: [Entry], at: Int) -> Centered {
  if series.get(at) is some(some(sample)) { sample } else { 0 }
}

pub spec fn is_break(series: [Entry], at: Int) -> Bool { series.get(at) is some(none) }

pub spec fn magnitude(sample: Centered) -> Int { max(sample, -sample) }

// The total magnitude of the samples in `from..to`.
pub spec fn total(series: [Entry], from: Int, to: Int) -> Int {
  claim 0 <= result <= max(to - from, 0) * (1 << 32)
  decreases max(to - from, 0)

  if to <= from {
    0
  } else {
    total(series, from, to - 1) + magnitude(sample_at(series, to - 1))
  }
}

// Where the first of the strongest samples in `from..=last` is.
pub spec fn strongest(series: [Entry], from: Int, last: Size) -> Size {
  claim min(from, last) <= result <= last
  claim every at in max(from, 0)..last + 1 {
    magnitude(sample_at(series, at)) <= magnitude(sample_at(series, result))
  }

  claim every at in max(from, 0)..result {
    magnitude(sample_at(series, at)) < magnitude(sample_at(series, result))
  }

  if last <= max(from, 0) { return last }

  earlier = strongest(series, from, last - 1)
  if magnitude(sample_at(series, last)) > magnitude(sample_at(series, earlier)) {
    last
  } else {
    earlier
  }
}

// The total of the long window that comes before the short window that ends with `at`.
pub spec fn background_at(rule: Rule, series: [Entry], at: Int) -> Int {
  window_end = at + 1 - rule.short
  max(total(series, window_end - rule.long, window_end), rule.floor * rule.long)
}

// The mean of the short window that ends with `at` is over this percentage of the background's.
pub spec fn outgrows(rule: Rule, series: [Entry], at: Int, percent: Int, background: Int) -> Bool {
  total(series, at + 1 - rule.short, at + 1) * rule.long * 100 > background * rule.short * percent
}

// Both windows have filled since the record's beginning and the last break.
pub spec fn windows_are_full(rule: Rule, series: [Entry], at: Int) -> Bool {
  first = at + 1 - rule.short - rule.long
  first >= 0 and every place in first..at + 1 { not is_break(series, place) }
}

pub spec fn triggers(rule: Rule, series: [Entry], at: Int) -> Bool {
  windows_are_full(rule, series, at)
    and outgrows(rule, series, at, rule.trigger, background_at(rule, series, at))
}

// The tremor that the sample `at` is part of, or in the quiet spell of, given the one that was
// open.
pub spec fn tremor_at(rule: Rule, series: [Entry], at: Size, open: Tremor?) -> Tremor? {
  if open is some(tremor) {
    if is_break(series, at) { return Tremor { ..tremor, break_at: at } }

    here = Peak { at, sample: sample_at(series, at) }
    highest = if magnitude(here.sample) > magnitude(tremor.highest.sample) {
      here
    } else {
      tremor.highest
    }

    is_loud = outgrows(rule, series, at, rule.release, tremor.background)
    return Tremor {
      ..tremor,
      last_loud: if is_loud { at } else { tremor.last_loud },
      peak: if is_loud { highest } else { tremor.peak },
      highest,
    }
  }

  if not triggers(rule, series, at) { return none }

  peak_at = strongest(series, at + 1 - rule.short, at)
  peak = Peak { at: peak_at, sample: sample_at(series, peak_at) }
  Tremor {
    start: at,
    last_loud: at,
    background: background_at(rule, series, at),
    peak,
    highest: peak,
    break_at: none,
  }
}

// The place `at` is a break, or completes the tremor's quiet spell.
pub spec fn is_closed(tremor: Tremor, rule: Rule, series: [Entry], at: Int) -> Bool {
  is_break(series, at) or tremor.last_loud + rule.quiet <= at
}

// The tremor that's open after the samples in `from..to`, given the one that was open before them.
pub spec fn open_after(
  rule: Rule,
  series: [Entry],
  from: Size,
  to: Size,
  open: Tremor?,
) -> Tremor? {
  if to <= from { return open }

  latest = tremor_at(rule, series, to - 1, open_after(rule, series, from, to - 1, open))
  if latest is some(tremor) and is_closed(tremor, rule, series, to - 1) { none } else { latest }
}

// The tremors that are finished or interrupted in `from..to`.
pub spec fn ended_in(rule: Rule, series: [Entry], from: Size, to: Size, open: Tremor?) -> [Tremor] {
  if to <= from { return [] }

  earlier = ended_in(rule, series, from, to - 1, open)
  latest = tremor_at(rule, series, to - 1, open_after(rule, series, from, to - 1, open))
  if latest is some(tremor) and is_closed(tremor, rule, series, to - 1) {
    earlier + [tremor]
  } else {
    earlier
  }
}

// The tremors that have ended by the time `covered`, and the one that's open then.
pub spec fn ended_by(rule: Rule, record: Record, covered: Size) -> [Tremor] {
  ended_in(rule, record.series(), 0, record.timeline.places_before(covered), none)
}

pub spec fn open_at(rule: Rule, record: Record, covered: Size) -> Tremor? {
  open_after(rule, record.series(), 0, record.timeline.places_before(covered), none)
}

// The leg says what the pass would find in its span, if it came in with the leg's open tremor.
// That's true or false for good, so it doesn't matter who scanned it or how late it arrives.
pub spec fn is_faithful(leg: Leg, rule: Rule, record: Record) -> Bool {
  from = record.timeline.places_before(leg.span.from)
  to = record.timeline.places_before(leg.span.to)
  leg.span.from <= leg.span.to <= record.size()
    and leg.ended == ended_in(rule, record.series(), from, to, leg.open_before)
    and leg.open_after == open_after(rule, record.series(), from, to, leg.open_before)
}

// Scanning up to a cut, and then on from it with the open tremor, is the same as one scan.
pub proof fn scans_join(rule: Rule, series: [Entry], cut: Size, to: Size, carried: Tremor?) {
  about ended_in(rule, series, cut, to, carried)

  require cut <= to and carried == open_after(rule, series, 0, cut, none)

  claim open_after(rule, series, 0, to, none) == open_after(rule, series, cut, to, carried)
  claim ended_in(rule, series, 0, to, none)
    == ended_in(rule, series, 0, cut, none) + ended_in(rule, series, cut, to, carried)

  if cut < to { scans_join(rule, series, cut, to - 1, carried) }
}
