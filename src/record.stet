// A ground-motion record is a list of integer samples, and a time is an index into it.

pub type Sample = i32

// The samples from `from` up to, but not including, `to`.
pub data Span { from: Size, to: Size }

pub fn Span.has(self, at: Int) -> Bool { @from <= at < @to }

Span is Shown {
  fn text(self) -> Text { "{@from}..{@to}" }
}

// How hard the ground shook, in either direction.
pub fn strength(sample: Sample) -> Int { Int(sample).abs() }

// A stretch of the record with no gaps, which is all that a worker has of it.
pub type Excerpt {
  pub readonly from: Size,
  samples: List<Sample>,
  totals: List<Int>,  // `totals[n]` is the strength of the first n samples.
}

pub fn Excerpt.empty_at(from: Size) -> Excerpt { Excerpt { from, samples: [], totals: [0] } }

pub fn Excerpt.to(self) -> Size { @from + @samples.size }

pub fn Excerpt.extend(edit self, samples: [Sample]) {
  for sample in samples {
    @totals.push(@totals[@samples.size] + strength(sample))
    @samples.push(sample)
  }
}

pub fn Excerpt.sample(self, at: Size) -> Sample { @samples[at - @from] }

// The total strength of the samples in `from..to`.
pub fn Excerpt.shaking(self, from: Int, to: Int) -> Int {
  @totals[to - @from] - @totals[from - @from]
}

test "an excerpt is indexed by the record's times" {
  var excerpt = Excerpt.empty_at(10)
  excerpt.extend([3, -4])
  excerpt.extend([-2_147_483_648])
  expect excerpt.to() == 13 and excerpt.sample(11) == -4
  expect excerpt.shaking(10, 12) == 7 and excerpt.shaking(11, 13) == 2_147_483_652
}
