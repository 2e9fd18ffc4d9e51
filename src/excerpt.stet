// The part of a record that a worker has been sent, and what it has worked out from that.
import ./record { Sample, Span, strength }
import ./single_pass { magnitude, sample_at, strongest, total }

// Some of the record, which is all that its holder can read. A piece can be long, and many repeats
// of it can be on the way at once, so they all share the post's samples.
pub type Piece { record: Frozen<List<Sample>>, pub readonly span: Span }
  claim @span.from <= @span.to <= @record.size

pub spec fn Piece.is_from(self, record: [Sample]) -> Bool { @record == record }

pub fn Piece.new(record: Frozen<List<Sample>>, span: Span) -> Piece {
  require span.from <= span.to <= record.size

  Piece { record, span }
}

// Tremors may begin a few samples apart, and each needs the strongest sample of a window that may
// be very long. If it is, each whole group of this many samples ends with a shortcut for that
// search.
const group_size = 64

// `best` is the first of the strongest samples in a span that begins at `from`.
data Search { from: Size, best: Size }

spec fn Search.is_right(self, record: [Sample], to: Int) -> Bool {
  @from <= @best < to
    and (every at in @from..to {
      magnitude(sample_at(record, at)) <= magnitude(sample_at(record, @best))
    })
    and (every at in @from..@best {
      magnitude(sample_at(record, at)) < magnitude(sample_at(record, @best))
    })
}

// Pieces that follow one another, which are all that a worker can read of the record.
pub type Excerpt {
  record: Frozen<List<Sample>>,
  pub readonly from: Size,
  totals: List<Int>,  // `totals[n]` is the strength of the first n samples.
  has_shortcuts: Bool,
  shortcuts: List<Search>,  // `shortcuts[n]` is for a span that ends where group n does.
}
  claim @totals.size >= 1

pub spec fn Excerpt.is_from(self, record: [Sample]) -> Bool {
  @record == record
    and @from + @totals.size - 1 <= record.size
    and (every n in 0..@totals.size { @totals[n] == total(record, @from, @from + n) })
    and (every n, shortcut in @shortcuts {
      shortcut.is_right(record, @from + (n + 1) * group_size)
    })
}

// `window` is the length of the spans in which the strongest sample will be sought.
pub fn Excerpt.new(piece: Piece, window: Size = 1) -> Excerpt {
  claim every record: List<Sample> {
    if piece.is_from(record) { result.is_from(record) }
  }

  var excerpt = Excerpt {
    record: piece.record,
    from: piece.span.from,
    totals: [0],
    has_shortcuts: window > 4 * group_size,
    shortcuts: [],
  }

  excerpt.extend(piece)
  excerpt
}

pub fn Excerpt.to(self) -> Size { @from + @totals.size - 1 }

pub fn Excerpt.extend(edit self, piece: Piece) {
  require piece.span.from == @to()
  claim every record: List<Sample> {
    if (old self).is_from(record) and piece.is_from(record) { @is_from(record) }
  }

  for at in piece.span.from..piece.span.to {
    @totals.push(@totals[at - @from] + strength(piece.record[at]))
  }

  if not @has_shortcuts { return }
  for groups in @shortcuts.size + 1..(@totals.size - 1) / group_size + 1 { @add_shortcut(groups) }
}

// Every second shortcut spans two groups, every fourth spans four, and so on, as in a Fenwick tree.
fn Excerpt.add_shortcut(edit self, groups: Size) {
  require groups == @shortcuts.size + 1

  from = @from + (groups & (groups - 1)) * group_size
  @shortcuts.push(Search { from, best: @strongest(from, @from + groups * group_size - 1) })
}

pub fn Excerpt.sample(self, at: Size) -> Sample {
  require @from <= at < @to()
  claim every record: List<Sample> {
    if @is_from(record) { result == sample_at(record, at) }
  }

  @record[at]
}

// The total strength of the samples in `from..to`.
pub fn Excerpt.shaking(self, from: Int, to: Int) -> Int {
  require @from <= from <= to <= @to()
  claim every record: List<Sample> {
    if @is_from(record) { result == total(record, from, to) }
  }

  @totals[to - @from] - @totals[from - @from]
}

// Returns where the first of the strongest samples in `from..=last` is.
pub fn Excerpt.strongest(self, from: Size, last: Size) -> Size {
  require @from <= from <= last < @to()
  claim every record: List<Sample> {
    if @is_from(record) { result == strongest(record, from, last) }
  }

  var searched = @search_back(last + 1, from)
  while searched.from > from {
    invariant every record: List<Sample> {
      if @is_from(record) { searched.is_right(record, last + 1) }
    }

    step = @search_back(searched.from, from)
    is_better = strength(@sample(step.best)) >= strength(@sample(searched.best))
    searched = Search { from: step.from, best: if is_better { step.best } else { searched.best } }
  }

  searched.best
}

// Searches some of `limit..to`, ending at `to`: by a shortcut, or else to the start of one group.
fn Excerpt.search_back(self, to: Size, limit: Size) -> Search {
  require @from <= limit < to <= @to()
  claim result.from >= limit
  claim every record: List<Sample> {
    if @is_from(record) { result.is_right(record, to) }
  }

  group = (to - 1 - @from) / group_size
  is_whole = to == @from + (group + 1) * group_size
  if is_whole and @shortcuts.get(group) is some(shortcut) and shortcut.from >= limit {
    return shortcut
  }

  from = max(@from + group * group_size, limit)
  offset = @record[from..to].find_max_by(sample => strength(sample)) else panic("it isn't empty")
  Search { from, best: from + offset }
}

test "an excerpt is indexed by the record's times" {
  record = Frozen.of(List.filled(10, i32(9)) + [3, -4, -2_147_483_648, 9])
  var excerpt = Excerpt(Piece(record, Span { from: 10, to: 12 }))
  excerpt.extend(Piece(record, Span { from: 12, to: 13 }))
  expect excerpt.to() == 13 and excerpt.sample(11) == -4
  expect excerpt.shaking(10, 12) == 7 and excerpt.shaking(11, 13) == 2_147_483_652
}
