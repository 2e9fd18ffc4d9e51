// What one pass over the whole record finds. Claims are stated in these terms, and none of it runs.
import ./detector { Leg, Peak, Rule, Tremor }
import ./record { Sample }

pub spec fn sample_at(record: [Sample], at: Int) -> Sample { record.get(at) else 0 }

pub spec fn magnitude(sample: Sample) -> Int { max(Int(sample), -Int(sample)) }

// The total magnitude of the samples in `from..to`.
pub spec fn total(record: [Sample], from: Int, to: Int) -> Int {
  claim 0 <= result <= max(to - from, 0) * (1 << 31)
  decreases max(to - from, 0)

  if to <= from {
    0
  } else {
    total(record, from, to - 1) + magnitude(sample_at(record, to - 1))
  }
}

// Where the first of the strongest samples in `from..=last` is.
pub spec fn strongest(record: [Sample], from: Int, last: Size) -> Size {
  claim min(from, last) <= result <= last
  claim every at in max(from, 0)..last + 1 {
    magnitude(sample_at(record, at)) <= magnitude(sample_at(record, result))
  }

  claim every at in max(from, 0)..result {
    magnitude(sample_at(record, at)) < magnitude(sample_at(record, result))
  }

  if last <= max(from, 0) { return last }

  earlier = strongest(record, from, last - 1)
  if magnitude(sample_at(record, last)) > magnitude(sample_at(record, earlier)) {
    last
  } else {
    earlier
  }
}

// The total of the long window that comes before the short window that ends with `at`.
pub spec fn background_at(rule: Rule, record: [Sample], at: Int) -> Int {
  window_end = at + 1 - rule.short
  max(total(record, window_end - rule.long, window_end), rule.floor * rule.long)
}

// The mean of the short window that ends with `at` is over this percentage of the background's.
pub spec fn outgrows(rule: Rule, record: [Sample], at: Int, percent: Int, background: Int) -> Bool {
  total(record, at + 1 - rule.short, at + 1) * rule.long * 100 > background * rule.short * percent
}

pub spec fn triggers(rule: Rule, record: [Sample], at: Int) -> Bool {
  at + 1 >= rule.short + rule.long
    and outgrows(rule, record, at, rule.trigger, background_at(rule, record, at))
}

// The tremor that the sample `at` is part of, or in the quiet spell of, given the one that was
// open.
pub spec fn tremor_at(rule: Rule, record: [Sample], at: Size, open: Tremor?) -> Tremor? {
  if open is some(tremor) {
    here = Peak { at, sample: sample_at(record, at) }
    highest = if magnitude(here.sample) > magnitude(tremor.highest.sample) {
      here
    } else {
      tremor.highest
    }

    is_loud = outgrows(rule, record, at, rule.release, tremor.background)
    return Tremor {
      ..tremor,
      last_loud: if is_loud { at } else { tremor.last_loud },
      peak: if is_loud { highest } else { tremor.peak },
      highest,
    }
  }

  if not triggers(rule, record, at) { return none }

  peak_at = strongest(record, at + 1 - rule.short, at)
  peak = Peak { at: peak_at, sample: sample_at(record, peak_at) }
  Tremor {
    start: at,
    last_loud: at,
    background: background_at(rule, record, at),
    peak,
    highest: peak,
  }
}

// The tremor that's open after the samples in `from..to`, given the one that was open before them.
pub spec fn open_after(
  rule: Rule,
  record: [Sample],
  from: Size,
  to: Size,
  open: Tremor?,
) -> Tremor? {
  if to <= from { return open }

  latest = tremor_at(rule, record, to - 1, open_after(rule, record, from, to - 1, open))
  if latest is some(tremor) and tremor.last_loud + rule.quiet < to { none } else { latest }
}

// The tremors whose quiet spells are completed by those samples.
pub spec fn ended_in(
  rule: Rule,
  record: [Sample],
  from: Size,
  to: Size,
  open: Tremor?,
) -> [Tremor] {
  if to <= from { return [] }

  earlier = ended_in(rule, record, from, to - 1, open)
  latest = tremor_at(rule, record, to - 1, open_after(rule, record, from, to - 1, open))
  if latest is some(tremor) and tremor.last_loud + rule.quiet < to {
    earlier + [tremor]
  } else {
    earlier
  }
}

// The leg says what the pass would find in its span, if it came in with the leg's open tremor.
// That's true or false for good, so it doesn't matter who scanned it or how late it arrives.
pub spec fn is_faithful(leg: Leg, rule: Rule, record: [Sample]) -> Bool {
  leg.span.from <= leg.span.to <= record.size
    and leg.ended == ended_in(rule, record, leg.span.from, leg.span.to, leg.open_before)
    and leg.open_after == open_after(rule, record, leg.span.from, leg.span.to, leg.open_before)
}

// Scanning up to a cut, and then on from it with the open tremor, is the same as one scan.
pub proof fn scans_join(rule: Rule, record: [Sample], cut: Size, to: Size, carried: Tremor?) {
  about ended_in(rule, record, cut, to, carried)

  require cut <= to and carried == open_after(rule, record, 0, cut, none)

  claim open_after(rule, record, 0, to, none) == open_after(rule, record, cut, to, carried)
  claim ended_in(rule, record, 0, to, none)
    == ended_in(rule, record, 0, cut, none) + ended_in(rule, record, cut, to, carried)

  if cut < to { scans_join(rule, record, cut, to - 1, carried) }
}
