// A ground-motion record is a list of integer samples, and a time is an index into it.
import ./single_pass { magnitude, sample_at, strongest, total }

pub type Sample = i32

// The samples from `from` up to, but not including, `to`.
pub data Span { from: Size, to: Size }

pub fn Span.has(self, at: Int) -> Bool { @from <= at < @to }

Span is Shown {
  fn text(self) -> Text { "{@from}..{@to}" }
}

// How hard the ground shook, in either direction.
pub fn strength(sample: Sample) -> Int { Int(sample).abs() }

// Tremors may begin a few samples apart, and each needs the strongest sample of a window that may
// be very long. If it is, each whole group of this many samples ends with a shortcut for that
// search.
const group_size = 64

// `best` is the first of the strongest samples in a span that begins at `from`.
data Search { from: Size, best: Size }

spec fn Search.is_right(self, record: [Sample], to: Int) -> Bool {
  @from <= @best < to
    and (every at in @from..to {
      magnitude(sample_at(record, at)) <= magnitude(sample_at(record, @best))
    })
    and (every at in @from..@best {
      magnitude(sample_at(record, at)) < magnitude(sample_at(record, @best))
    })
}

// A stretch of the record with no gaps, which is all that a worker has of it.
pub type Excerpt {
  pub readonly from: Size,
  samples: List<Sample>,
  totals: List<Int>,  // `totals[n]` is the strength of the first n samples.
  has_shortcuts: Bool,
  shortcuts: List<Search>,  // `shortcuts[n]` is for a span that ends where group n does.
}
  claim @totals.size == @samples.size + 1

pub spec fn Excerpt.is_from(self, record: [Sample]) -> Bool {
  (@samples.is_empty() or @from + @samples.size <= record.size)
    and (every n in 0..@samples.size { @samples[n] == sample_at(record, @from + n) })
    and (every n in 0..@totals.size { @totals[n] == total(record, @from, @from + n) })
    and (every n, shortcut in @shortcuts {
      shortcut.is_right(record, @from + (n + 1) * group_size)
    })
}

// These are the record's samples, starting at `from`.
pub spec fn are_from(samples: [Sample], from: Int, record: [Sample]) -> Bool {
  from + samples.size <= record.size
    and every n in 0..samples.size { samples[n] == sample_at(record, from + n) }
}

// `window` is the length of the spans in which the strongest sample will be sought.
pub fn Excerpt.empty_at(from: Size, window: Size = 1) -> Excerpt {
  claim every record: List<Sample> { result.is_from(record) }

  Excerpt { from, samples: [], totals: [0], has_shortcuts: window > 4 * group_size, shortcuts: [] }
}

pub fn Excerpt.to(self) -> Size { @from + @samples.size }

pub fn Excerpt.extend(edit self, samples: [Sample]) {
  claim @from == old @from and @samples.size == old @samples.size + samples.size
  claim every record: List<Sample> {
    if (old self).is_from(record) and are_from(samples, @from + old @samples.size, record) {
      @is_from(record)
    }
  }

  for sample in samples {
    @totals.push(@totals[@samples.size] + strength(sample))
    @samples.push(sample)
  }

  if not @has_shortcuts { return }
  for groups in @shortcuts.size + 1..@samples.size / group_size + 1 { @add_shortcut(groups) }
}

// Every second shortcut spans two groups, every fourth spans four, and so on, as in a Fenwick tree.
fn Excerpt.add_shortcut(edit self, groups: Size) {
  require groups == @shortcuts.size + 1

  from = @from + (groups & (groups - 1)) * group_size
  @shortcuts.push(Search { from, best: @strongest(from, @from + groups * group_size - 1) })
}

pub fn Excerpt.sample(self, at: Size) -> Sample {
  claim every record: List<Sample> {
    if @is_from(record) { result == sample_at(record, at) }
  }

  @samples[at - @from]
}

// The total strength of the samples in `from..to`.
pub fn Excerpt.shaking(self, from: Int, to: Int) -> Int {
  require @from <= from <= to <= @to()
  claim every record: List<Sample> {
    if @is_from(record) { result == total(record, from, to) }
  }

  @totals[to - @from] - @totals[from - @from]
}

// Returns where the first of the strongest samples in `from..=last` is.
pub fn Excerpt.strongest(self, from: Size, last: Size) -> Size {
  require @from <= from <= last < @to()
  claim every record: List<Sample> {
    if @is_from(record) { result == strongest(record, from, last) }
  }

  var searched = @search_back(last + 1, from)
  while searched.from > from {
    invariant every record: List<Sample> {
      if @is_from(record) { searched.is_right(record, last + 1) }
    }

    step = @search_back(searched.from, from)
    is_better = strength(@sample(step.best)) >= strength(@sample(searched.best))
    searched = Search { from: step.from, best: if is_better { step.best } else { searched.best } }
  }

  searched.best
}

// Searches some of `limit..to`, ending at `to`: by a shortcut, or else to the start of one group.
fn Excerpt.search_back(self, to: Size, limit: Size) -> Search {
  require @from <= limit < to <= @to()
  claim result.from >= limit
  claim every record: List<Sample> {
    if @is_from(record) { result.is_right(record, to) }
  }

  group = (to - 1 - @from) / group_size
  is_whole = to == @from + (group + 1) * group_size
  if is_whole and @shortcuts.get(group) is some(shortcut) and shortcut.from >= limit {
    return shortcut
  }

  from = max(@from + group * group_size, limit)
  offset = @samples[from - @from..to - @from].find_max_by(sample => strength(sample))
    else panic("it isn't empty")
  Search { from, best: from + offset }
}

test "an excerpt is indexed by the record's times" {
  var excerpt = Excerpt.empty_at(10)
  excerpt.extend([3, -4])
  excerpt.extend([-2_147_483_648])
  expect excerpt.to() == 13 and excerpt.sample(11) == -4
  expect excerpt.shaking(10, 12) == 7 and excerpt.shaking(11, 13) == 2_147_483_652
}
