// The part of a record that a worker has been sent, and what it has worked out from that.
import ./record { Centered, Entry, Record, Span, is_segment, strength }
import ./single_pass { magnitude, sample_at, strongest, total }

// Some of the record, which is all that its holder can read. A piece can be long, and many repeats
// of it can be on the way at once, so they all share the post's samples.
pub type Piece { record: Frozen<Record>, pub readonly span: Span }
  claim @span.from <= @span.to <= @record.size()

pub spec fn Piece.is_from(self, record: Record) -> Bool { identical(@record, record) }

pub fn Piece.new(record: Frozen<Record>, span: Span) -> Piece {
  require span.from <= span.to <= record.size()

  Piece { record, span }
}

// Tremors may begin a few samples apart, and each needs the strongest sample of a window that may
// be very long. If it is, each whole group of this many samples ends with a shortcut for that
// search.
const group_size = 64

// `best` is the first of the strongest samples in a span that begins at `from`.
data Search { from: Size, best: Size }

spec fn Search.is_right(self, series: [Entry], to: Int) -> Bool {
  @from <= @best < to
    and (every at in @from..to {
      magnitude(sample_at(series, at)) <= magnitude(sample_at(series, @best))
    })
    and (every at in @from..@best {
      magnitude(sample_at(series, at)) < magnitude(sample_at(series, @best))
    })
}

// Pieces that follow one another, which are all that a worker can read of the record. Its
// `span` is in times, and its other positions are places.
pub type Excerpt {
  record: Frozen<Record>,
  pub readonly span: Span,
  pub readonly from: Size,
  totals: List<Int>,  // `totals[n]` is the strength of the first n samples.
  has_shortcuts: Bool,
  shortcuts: List<Search>,  // `shortcuts[n]` is for a span that ends where group n does.
}
  claim @totals.size >= 1

pub spec fn Excerpt.is_from(self, record: Record) -> Bool {
  identical(@record, record)
    and @span.to <= record.size()
    and @from + @totals.size - 1 == record.timeline.places_before(@span.to)
    and (every n in 0..@totals.size { @totals[n] == total(record.series(), @from, @from + n) })
    and (every n, shortcut in @shortcuts {
      shortcut.is_right(record.series(), @from + (n + 1) * group_size)
    })
}

// `window` is the length of the spans in which the strongest sample will be sought.
pub fn Excerpt.new(piece: Piece, window: Size = 1) -> Excerpt {
  claim every record: Record {
    if piece.is_from(record) { result.is_from(record) }
  }

  var excerpt = Excerpt {
    record: piece.record,
    span: Span { from: piece.span.from, to: piece.span.from },
    from: piece.record.timeline.place_at(piece.span.from),
    totals: [0],
    has_shortcuts: window > 4 * group_size,
    shortcuts: [],
  }

  excerpt.extend(piece)
  excerpt
}

pub fn Excerpt.to(self) -> Size { @from + @totals.size - 1 }

pub fn Excerpt.extend(edit self, piece: Piece) {
  require piece.span.from == @span.to
  claim @from == old @from and @span.from == old @span.from and @span.to == piece.span.to
  claim every record: Record {
    if (old self).is_from(record) and piece.is_from(record) { @is_from(record) }
  }

  @span.to = piece.span.to
  for at in @to()..piece.record.timeline.place_at(piece.span.to) {
    @totals.push(@totals[at - @from] + strength(piece.record.sample(at)))
  }

  if not @has_shortcuts { return }
  for groups in @shortcuts.size + 1..(@totals.size - 1) / group_size + 1 { @add_shortcut(groups) }
}

// Every second shortcut spans two groups, every fourth spans four, and so on, as in a Fenwick tree.
fn Excerpt.add_shortcut(edit self, groups: Size) {
  require groups == @shortcuts.size + 1

  from = @from + (groups & (groups - 1)) * group_size
  @shortcuts.push(Search { from, best: @strongest(from, @from + groups * group_size - 1) })
}

// Returns the places that a span of time has.
pub fn Excerpt.places(self, span: Span) -> Span {
  require @span.from <= span.from <= span.to <= @span.to
  claim every record: Record {
    if @is_from(record) {
      result.from == record.timeline.places_before(span.from)
        and result.to == record.timeline.places_before(span.to)
    }
  }

  Span { from: @record.timeline.place_at(span.from), to: @record.timeline.place_at(span.to) }
}

// Returns the places around `at` that have no break among them. If `at` is one, they end there.
pub fn Excerpt.segment(self, at: Size) -> Span {
  claim @from <= result.from <= at <= result.to <= @to()
  claim every record: Record {
    if @is_from(record) {
      is_segment(result, record.series(), Span { from: @from, to: @to() })
    }
  }

  @record.segment(at, Span { from: @from, to: @to() })
}

pub fn Excerpt.sample(self, at: Size) -> Centered {
  require @from <= at < @to()
  claim every record: Record {
    if @is_from(record) { result == sample_at(record.series(), at) }
  }

  @record.sample(at)
}

// The total strength of the samples in `from..to`.
pub fn Excerpt.shaking(self, from: Int, to: Int) -> Int {
  require @from <= from <= to <= @to()
  claim every record: Record {
    if @is_from(record) { result == total(record.series(), from, to) }
  }

  @totals[to - @from] - @totals[from - @from]
}

fn Excerpt.strength_at(self, at: Size) -> Int { @shaking(at, at + 1) }

// Returns where the first of the strongest samples in `from..=last` is.
pub fn Excerpt.strongest(self, from: Size, last: Size) -> Size {
  require @from <= from <= last < @to()
  claim every record: Record {
    if @is_from(record) { result == strongest(record.series(), from, last) }
  }

  var searched = @search_back(last + 1, from)
  while searched.from > from {
    invariant every record: Record {
      if @is_from(record) { searched.is_right(record.series(), last + 1) }
    }

    step = @search_back(searched.from, from)
    is_better = @strength_at(step.best) >= @strength_at(searched.best)
    searched = Search { from: step.from, best: if is_better { step.best } else { searched.best } }
  }

  searched.best
}

// Searches some of `limit..to`, ending at `to`: by a shortcut, or else to the start of one group.
fn Excerpt.search_back(self, to: Size, limit: Size) -> Search {
  require @from <= limit < to <= @to()
  claim result.from >= limit
  claim every record: Record {
    if @is_from(record) { result.is_right(record.series(), to) }
  }

  group = (to - 1 - @from) / group_size
  is_whole = to == @from + (group + 1) * group_size
  if is_whole and @shortcuts.get(group) is some(shortcut) and shortcut.from >= limit {
    return shortcut
  }

  from = max(@from + group * group_size, limit)

  // The totals have each sample's strength already, whether or not it was centered.
  totals = @totals[from - @from..to - @from + 1]
  var best = from, highest = -1
  for n in 0..totals.size - 1 {
    invariant every record: Record {
      if @is_from(record) and n > 0 {
        Search { from, best }.is_right(record.series(), from + n)
          and highest == magnitude(sample_at(record.series(), best))
      }
    }

    invariant if n == 0 { best == from and highest == -1 }

    height = totals[n + 1] - totals[n]
    if height > highest {
      best = from + n
      highest = height
    }
  }

  Search { from, best }
}
