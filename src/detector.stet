// Finds tremors in any span of a record. All that it needs from the past is a margin of earlier
// samples, and the tremor that was open when the span began.
import ./excerpt { Excerpt, Piece }
import ./record { Centered, Record, Span, is_segment, strength }
import ./single_pass { ended_in, is_break, is_faithful, open_after, tremor_at, windows_are_full }

// The upper limit keeps a window's total within 64 bits, and a comparison of two within 128.
pub type Count = Int where 1 <= it <= 1_000_000_000

// What counts as a tremor. Every node has the same rule.
pub data Rule {
  short: Count,    // The shaking is the mean strength of this many samples.
  long: Count,     // The background is that of this many samples before those,
  floor: Count,    // but no less than this.
  trigger: Count,  // A tremor begins when the shaking is over this percentage of the background.
  release: Count,  // It's loud while the shaking is over this percentage of that same background.
  quiet: Count,    // It has ended after this many samples in a row that aren't loud.
} where release <= trigger

// The positions in a peak and a tremor are places. They become times when they're printed.
pub data Peak { at: Size, sample: Centered }

pub data Tremor {
  start: Size,
  last_loud: Size,  // This is its end, once it has finished.
  background: Int,  // The long window's total when it began.
  peak: Peak,       // The first of the strongest from the trigger's short window to `last_loud`.
  highest: Peak,    // The same with the lull since then, which counts if the tremor resumes.
  break_at: Size?,  // The break that interrupted it, if one did.
}

// What a scan found in one span of time, given the tremor that was open on the way in.
pub data Leg { span: Span, open_before: Tremor?, ended: List<Tremor>, open_after: Tremor? }

// The first place that's needed to scan from this one.
fn Rule.windows_start(self, place: Size) -> Size { max(place + 1 - @short - @long, 0) }

// The first time that's needed to scan from this one, which may be many gaps earlier.
pub fn Rule.margin_start(self, record: Record, time: Size) -> Size {
  first = @windows_start(record.timeline.place_at(time))
  if first == 0 { 0 } else { record.timeline.time_of(first) }
}

// `segment` is the places around this one that have no break among them.
pub fn Rule.has_full_windows(self, segment: Span, place: Size) -> Bool {
  place + 1 - segment.from >= @short + @long
}

// Compares the means of two windows from their totals, with no rounding.
fn Rule.exceeds(self, shaking: Int, percent: Count, background: Int) -> Bool {
  i128(shaking) * @long * 100 > i128(background) * @short * percent
}

// Returns the tremor that begins at this sample, if one does. None can until both windows are full.
fn Rule.begin(self, excerpt: Excerpt, segment: Span, at: Size) -> Tremor? {
  claim every record: Record {
    if excerpt.is_from(record)
        and @has_full_windows(segment, at) == windows_are_full(self, record.series(), at) {
      result == tremor_at(self, record.series(), at, none)
    }
  }

  if not @has_full_windows(segment, at) { return none }

  short_start = at + 1 - @short
  background = max(excerpt.shaking(short_start - @long, short_start), @floor * @long)
  if not @exceeds(excerpt.shaking(short_start, at + 1), @trigger, background) { return none }

  // It can take several swings to set off the trigger, and the first is often the strongest.
  peak_at = excerpt.strongest(short_start, at)
  peak = Peak { at: peak_at, sample: excerpt.sample(peak_at) }
  Tremor { start: at, last_loud: at, background, peak, highest: peak, break_at: none }
}

// Returns an open tremor as it is after one more sample.
fn Rule.follow(self, excerpt: Excerpt, at: Size, tremor: Tremor) -> Tremor {
  claim every record: Record {
    if excerpt.is_from(record) and not is_break(record.series(), at) {
      tremor_at(self, record.series(), at, tremor) == result
    }
  }

  sample = excerpt.sample(at)
  is_higher = strength(sample) > strength(tremor.highest.sample)
  highest = if is_higher { Peak { at, sample } } else { tremor.highest }

  if @exceeds(excerpt.shaking(at + 1 - @short, at + 1), @release, tremor.background) {
    Tremor { ..tremor, last_loud: at, peak: highest, highest }
  } else {
    Tremor { ..tremor, highest }
  }
}

pub fn Rule.scan(self, excerpt: Excerpt, span: Span, open_before: Tremor?) -> Leg {
  require excerpt.span.from <= span.from <= span.to <= excerpt.span.to
  claim result.span == span and result.open_before == open_before
  claim every record: Record {
    if excerpt.is_from(record) { is_faithful(result, self, record) }
  }

  places = excerpt.places(span)
  if excerpt.from > @windows_start(places.from) { panic("the post gives a whole margin") }

  var open = open_before, ended = List<Tremor>(), segment = excerpt.segment(places.from)
  for at in places.from..places.to {
    invariant every record: Record {
      if excerpt.is_from(record) {
        open == open_after(self, record.series(), places.from, at, open_before)
          and ended == ended_in(self, record.series(), places.from, at, open_before)
      }
    }

    invariant excerpt.from <= segment.from <= at <= segment.to <= excerpt.to()
    invariant every record: Record {
      if excerpt.is_from(record) {
        is_segment(segment, record.series(), Span { from: excerpt.from, to: excerpt.to() })
      }
    }

    if at == segment.to {
      if open is some(tremor) { ended.push(Tremor { ..tremor, break_at: at }) }
      open = none
      segment = excerpt.segment(at + 1)
      continue
    }

    open = if open is some(tremor) {
      @follow(excerpt, at, tremor)
    } else {
      @begin(excerpt, segment, at)
    }

    if open is some(tremor) and at - tremor.last_loud >= @quiet {
      ended.push(tremor)
      open = none
    }
  }

  Leg { span, open_before, ended, open_after: open }
}

pub fn Rule.scan_whole(self, record: Frozen<Record>) -> Leg {
  claim result.span == Span { from: 0, to: record.size() } and result.open_before is none
  claim is_faithful(result, self, record)

  whole = Span { from: 0, to: record.size() }
  @scan(Excerpt(Piece(record, whole), @short), whole, none)
}
