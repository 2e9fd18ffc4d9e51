// A ground-motion record is a list of integer samples, and a time is an index into it.

pub type Sample = i32

// The samples from `from` up to, but not including, `to`.
pub data Span { from: Size, to: Size }

pub fn Span.has(self, at: Int) -> Bool { @from <= at < @to }

Span is Shown {
  fn text(self) -> Text { "{@from}..{@to}" }
}

// How hard the ground shook, in either direction.
pub fn strength(sample: Sample) -> Int { Int(sample).abs() }
