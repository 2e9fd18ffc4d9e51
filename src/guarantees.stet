// What a reader of the catalog can count on. The other proofs show that the catalog is the single
// pass. These show that the single pass itself does no harm, by looking only at its results.
import ./detector { Peak, Rule, Tremor }
import ./record { Entry }
import ./single_pass {
  background_at, ended_in, is_break, magnitude, open_after, outgrows, sample_at, total, triggers,
}

// The peak is a real sample in `from..to`, and the first of the strongest there.
spec fn is_peak_of(peak: Peak, series: [Entry], from: Int, to: Int) -> Bool {
  from <= peak.at < to
    and peak.sample == sample_at(series, peak.at)
    and (every at in from..to { magnitude(sample_at(series, at)) <= magnitude(peak.sample) })
    and (every at in from..peak.at { magnitude(sample_at(series, at)) < magnitude(peak.sample) })
}

// The first sample of the short window that set it off.
spec fn onset(tremor: Tremor, rule: Rule) -> Int { tremor.start - rule.short + 1 }

spec fn is_loud(tremor: Tremor, rule: Rule, series: [Entry], at: Int) -> Bool {
  outgrows(rule, series, at, rule.release, tremor.background)
}

// No whole quiet spell lies between its start and its end, so it isn't two tremors listed as one.
spec fn is_unbroken(tremor: Tremor, rule: Rule, series: [Entry]) -> Bool {
  every from in tremor.start..tremor.last_loud {
    any at in from + 1..tremor.last_loud + 1 {
      at <= from + rule.quiet and is_loud(tremor, rule, series, at)
    }
  }
}

// It starts at a trigger, is measured against the background there, goes on unbroken to a loud
// sample with no break on the way, and has the right peak.
spec fn is_genuine(tremor: Tremor, rule: Rule, series: [Entry]) -> Bool {
  triggers(rule, series, tremor.start)
    and tremor.background == background_at(rule, series, tremor.start)
    and tremor.start <= tremor.last_loud
    and is_loud(tremor, rule, series, tremor.last_loud)
    and is_unbroken(tremor, rule, series)
    and (every at in onset(tremor, rule)..tremor.last_loud + 1 { not is_break(series, at) })
    and is_peak_of(tremor.peak, series, onset(tremor, rule), tremor.last_loud + 1)
}

// The ground was seen to be quiet. A break is no part of a quiet spell.
pub spec fn is_quiet_until(tremor: Tremor, rule: Rule, series: [Entry], to: Int) -> Bool {
  every at in tremor.last_loud + 1..to {
    not is_break(series, at) and not is_loud(tremor, rule, series, at)
  }
}

// The first place after a finished tremor's quiet spell, or an interrupted one's break.
spec fn all_clear(tremor: Tremor, rule: Rule) -> Int {
  if tremor.break_at is some(at) { at + 1 } else { tremor.last_loud + rule.quiet + 1 }
}

// What comes after its last loud sample is quiet, up to a break that cuts its quiet spell short, or
// else to the end of that spell or of what was covered.
spec fn ends_rightly(tremor: Tremor, rule: Rule, series: [Entry], covered: Size) -> Bool {
  if tremor.break_at is some(at) {
    tremor.last_loud < at <= tremor.last_loud + rule.quiet
      and at < covered
      and is_break(series, at)
      and is_quiet_until(tremor, rule, series, at)
  } else {
    is_quiet_until(tremor, rule, series, min(all_clear(tremor, rule), covered))
  }
}

// A tremor is marked unfinished only if the samples ran out before its quiet spell did, and
// before any break.
pub proof fn unfinished_tremor_is_right(rule: Rule, series: [Entry], covered: Size) {
  claim if open_after(rule, series, 0, covered, none) is some(tremor) {
    is_genuine(tremor, rule, series)
      and tremor.break_at is none
      and tremor.last_loud < covered < all_clear(tremor, rule)
      and is_quiet_until(tremor, rule, series, covered)
      and is_peak_of(tremor.highest, series, onset(tremor, rule), covered)
  }

  if covered > 0 { unfinished_tremor_is_right(rule, series, covered - 1) }
}

// A tremor has an end only if its whole quiet spell is among the samples that were covered, and
// is marked interrupted only if a break came first.
pub proof fn ended_tremors_are_right(rule: Rule, series: [Entry], covered: Size) {
  claim every tremor in ended_in(rule, series, 0, covered, none) {
    is_genuine(tremor, rule, series)
      and all_clear(tremor, rule) <= covered
      and ends_rightly(tremor, rule, series, covered)
  }

  if covered > 0 {
    ended_tremors_are_right(rule, series, covered - 1)
    unfinished_tremor_is_right(rule, series, covered - 1)
  }
}

// No tremor is listed twice or in pieces: a whole quiet spell or a break lies between any two.
pub proof fn tremors_are_apart(rule: Rule, series: [Entry], covered: Size) {
  spec ended = ended_in(rule, series, 0, covered, none)
  claim every j in 0..ended.size {
    every i in 0..j { all_clear(ended[i], rule) <= ended[j].start }
  }

  claim if open_after(rule, series, 0, covered, none) is some(open) {
    every tremor in ended { all_clear(tremor, rule) <= open.start }
  }

  if covered > 0 {
    tremors_are_apart(rule, series, covered - 1)
    ended_tremors_are_right(rule, series, covered - 1)
  }
}

// Every sample that could begin a tremor is in a listed one, or in its quiet spell.
pub proof fn no_trigger_is_missed(rule: Rule, series: [Entry], covered: Size, at: Size) {
  require at < covered and triggers(rule, series, at)
  claim (open_after(rule, series, 0, covered, none) is some(open) and open.start <= at)
    or any tremor in ended_in(rule, series, 0, covered, none) {
      tremor.start <= at < all_clear(tremor, rule)
    }

  unfinished_tremor_is_right(rule, series, covered - 1)
  if at < covered - 1 { no_trigger_is_missed(rule, series, covered - 1, at) }
}

// No tremor is listed as weaker than the mean shaking that set it off.
pub proof fn no_tremor_is_undersized(rule: Rule, series: [Entry], covered: Size) {
  claim every row in rows_in(rule, series, covered) {
    magnitude(row.peak.sample) * rule.short >= total(series, onset(row, rule), row.start + 1)
  } by {
    single_pass_keeps_guarantees(rule, series, covered)
    total_is_at_most(magnitude(row.peak.sample), series, onset(row, rule), row.start + 1)
  }
}

proof fn total_is_at_most(limit: Int, series: [Entry], from: Int, to: Int) {
  require from <= to and every at in from..to { magnitude(sample_at(series, at)) <= limit }
  claim total(series, from, to) <= limit * (to - from)
  decreases to - from

  if from < to { total_is_at_most(limit, series, from, to - 1) }
}

// All of the above, said of a catalog's rows in order, whether or not the last is finished.
spec fn keeps_guarantees(rows: [Tremor], rule: Rule, series: [Entry], covered: Size) -> Bool {
  (every row in rows { is_right_so_far(row, rule, series, covered) })
    and (every j in 0..rows.size {
      every i in 0..j { all_clear(rows[i], rule) <= rows[j].start }
    })
    and (every at in 0..covered {
      if triggers(rule, series, at) {
        any row in rows { row.start <= at < all_clear(row, rule) }
      }
    })
}

spec fn is_right_so_far(tremor: Tremor, rule: Rule, series: [Entry], covered: Size) -> Bool {
  is_genuine(tremor, rule, series)
    and tremor.last_loud < covered
    and ends_rightly(tremor, rule, series, covered)
}

spec fn read_alike(a: Tremor, b: Tremor) -> Bool {
  a.start == b.start
    and a.last_loud == b.last_loud
    and a.peak == b.peak
    and a.break_at == b.break_at
}

// The guarantees leave nothing open: any catalog that keeps them has the single pass's starts,
// ends, peaks and breaks. So an edit that lets them allow a wrong catalog loses this proof.
pub proof fn guarantees_decide_the_catalog(
  rows: [Tremor],
  rule: Rule,
  series: [Entry],
  covered: Size,
) {
  require keeps_guarantees(rows, rule, series, covered)

  spec found = rows_in(rule, series, covered)
  claim keeps_guarantees(found, rule, series, covered)
  claim rows.size == found.size and every i in 0..rows.size { read_alike(rows[i], found[i]) }

  single_pass_keeps_guarantees(rule, series, covered)
  first_rows_agree(rows, found, rows.size, rule, series, covered)
  first_rows_agree(found, rows, found.size, rule, series, covered)
}

spec fn rows_in(rule: Rule, series: [Entry], covered: Size) -> [Tremor] {
  ended = ended_in(rule, series, 0, covered, none)
  if open_after(rule, series, 0, covered, none) is some(open) { ended + [open] } else { ended }
}

proof fn single_pass_keeps_guarantees(rule: Rule, series: [Entry], covered: Size) {
  claim keeps_guarantees(rows_in(rule, series, covered), rule, series, covered)

  unfinished_tremor_is_right(rule, series, covered)
  ended_tremors_are_right(rule, series, covered)
  tremors_are_apart(rule, series, covered)
  prove every at in 0..covered {
    if triggers(rule, series, at) {
      any row in rows_in(rule, series, covered) { row.start <= at < all_clear(row, rule) }
    }
  } by {
    no_trigger_is_missed(rule, series, covered, at)
  }
}

proof fn first_rows_agree(
  a: [Tremor],
  b: [Tremor],
  count: Int,
  rule: Rule,
  series: [Entry],
  covered: Size,
) {
  require keeps_guarantees(a, rule, series, covered) and keeps_guarantees(b, rule, series, covered)
  require 0 <= count <= a.size
  claim count <= b.size and every i in 0..count { read_alike(a[i], b[i]) }

  if count > 0 {
    last = count - 1
    first_rows_agree(a, b, last, rule, series, covered)
    next_row_is_not_late(a, b, last, rule, series, covered)

    // The same holds the other way around, so the two rows start together.
    next_row_is_not_late(b, a, last, rule, series, covered)
    start_decides_the_rest(a[last], b[last], rule, series, covered)
  }
}

// The next row of `a` starts at a trigger, which `b` can't have missed.
proof fn next_row_is_not_late(
  a: [Tremor],
  b: [Tremor],
  next: Int,
  rule: Rule,
  series: [Entry],
  covered: Size,
) {
  require keeps_guarantees(a, rule, series, covered) and keeps_guarantees(b, rule, series, covered)
  require 0 <= next < a.size and next <= b.size
  require every i in 0..next { read_alike(a[i], b[i]) }
  claim next < b.size and b[next].start <= a[next].start
}

proof fn start_decides_the_rest(a: Tremor, b: Tremor, rule: Rule, series: [Entry], covered: Size) {
  require is_right_so_far(a, rule, series, covered) and is_right_so_far(b, rule, series, covered)
  require a.start == b.start
  claim read_alike(a, b)
}
