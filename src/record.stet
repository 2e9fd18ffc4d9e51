// A ground-motion record is a list of integer samples, and a time is an index into it.
import ./single_pass { sample_at, strongest, total }

pub type Sample = i32

// The samples from `from` up to, but not including, `to`.
pub data Span { from: Size, to: Size }

pub fn Span.has(self, at: Int) -> Bool { @from <= at < @to }

Span is Shown {
  fn text(self) -> Text { "{@from}..{@to}" }
}

// How hard the ground shook, in either direction.
pub fn strength(sample: Sample) -> Int { Int(sample).abs() }

// A stretch of the record with no gaps, which is all that a worker has of it.
pub type Excerpt {
  pub readonly from: Size,
  samples: List<Sample>,
  totals: List<Int>,  // `totals[n]` is the strength of the first n samples.
}
  claim @totals.size == @samples.size + 1

pub spec fn Excerpt.is_from(self, record: [Sample]) -> Bool {
  (@samples.is_empty() or @from + @samples.size <= record.size)
    and (every n in 0..@samples.size { @samples[n] == sample_at(record, @from + n) })
    and (every n in 0..@totals.size { @totals[n] == total(record, @from, @from + n) })
}

// These are the record's samples, starting at `from`.
pub spec fn are_from(samples: [Sample], from: Int, record: [Sample]) -> Bool {
  from + samples.size <= record.size
    and every n in 0..samples.size { samples[n] == sample_at(record, from + n) }
}

pub fn Excerpt.empty_at(from: Size) -> Excerpt {
  claim every record: List<Sample> { result.is_from(record) }

  Excerpt { from, samples: [], totals: [0] }
}

pub fn Excerpt.to(self) -> Size { @from + @samples.size }

pub fn Excerpt.extend(edit self, samples: [Sample]) {
  claim @from == old @from and @samples.size == old @samples.size + samples.size
  claim every record: List<Sample> {
    if (old self).is_from(record) and are_from(samples, @from + old @samples.size, record) {
      @is_from(record)
    }
  }

  for sample in samples {
    @totals.push(@totals[@samples.size] + strength(sample))
    @samples.push(sample)
  }
}

pub fn Excerpt.sample(self, at: Size) -> Sample {
  claim every record: List<Sample> {
    if @is_from(record) { result == sample_at(record, at) }
  }

  @samples[at - @from]
}

// The total strength of the samples in `from..to`.
pub fn Excerpt.shaking(self, from: Int, to: Int) -> Int {
  require @from <= from <= to <= @to()
  claim every record: List<Sample> {
    if @is_from(record) { result == total(record, from, to) }
  }

  @totals[to - @from] - @totals[from - @from]
}

// Returns where the first of the strongest samples in `from..=last` is.
pub fn Excerpt.strongest(self, from: Size, last: Size) -> Size {
  require @from <= from <= last < @to()
  claim every record: List<Sample> {
    if @is_from(record) { result == strongest(record, from, last) }
  }

  var best = from
  for at in from + 1..last + 1 {
    invariant every record: List<Sample> {
      if @is_from(record) { best == strongest(record, from, at - 1) }
    }

    if strength(@sample(at)) > strength(@sample(best)) { best = at }
  }

  best
}

test "an excerpt is indexed by the record's times" {
  var excerpt = Excerpt.empty_at(10)
  excerpt.extend([3, -4])
  excerpt.extend([-2_147_483_648])
  expect excerpt.to() == 13 and excerpt.sample(11) == -4
  expect excerpt.shaking(10, 12) == 7 and excerpt.shaking(11, 13) == 2_147_483_652
}
