import random
import ./fixtures { as_events, plain_intake, recorded, tiny_rule }
import ./generators { random_case }
import ./model { Event }
import ./record { Bridge, Intake, Reading }

fn events(rule: Rule, readings: [Reading], intake: Intake = plain_intake) -> List<Event> {
  record = recorded(readings, intake)
  leg = rule.scan_whole(record)
  as_events(record, leg.ended, leg.open_after)
}

test "a tremor ends at its last loud sample, once the quiet spell is over" {
  expect events(tiny_rule, [2, -2, 7, -9, 4, 3, 3])
    == [Event { start: 2, end: 4, peak_at: 3, peak: -9 }]
  expect events(tiny_rule, [2, -2, 7, -9, 4, 3])
    == [Event { start: 2, end: none, peak_at: 3, peak: -9 }]
}

test "shaking that only equals the trigger isn't a tremor" {
  expect events(tiny_rule, [2, 2, 6, 0, 0]) == []
}

test "nothing begins until the windows are full" {
  expect events(tiny_rule, []) == [] and events(tiny_rule, [0, 900]) == []
}

test "a short lull doesn't end a tremor, and the first of two equal peaks counts" {
  expect events(tiny_rule, [1, 1, -8, 0, 8, 0, 0])
    == [Event { start: 2, end: 4, peak_at: 2, peak: -8 }]
}

test "a steady tremor doesn't become its own background" {
  expect events(tiny_rule, [1, 1, 9, 9, 9, 9, 9, 9, 1, 1])
    == [Event { start: 2, end: 7, peak_at: 2, peak: 9 }]
}

test "the floor keeps noise after a run of zeros from being a tremor" {
  record: List<Reading> = [0, 0, 5, -5, 5, -5]
  expect events(tiny_rule, record) == [Event { start: 2, end: none, peak_at: 2, peak: 5 }]
  expect events(Rule { ..tiny_rule, floor: 5 }, record) == []
}

test "a spike in a lull is the peak only if the tremor resumes" {
  rule = Rule { short: 2, long: 2, floor: 1, trigger: 400, release: 400, quiet: 4 }
  expect events(rule, [1, 1, 4, 5, 0, 7, 0, 0]) == [Event { start: 3, end: 3, peak_at: 3, peak: 5 }]
  expect events(rule, [1, 1, 4, 5, 0, 7, 2, 0, 0, 0, 0])
    == [Event { start: 3, end: 6, peak_at: 5, peak: 7 }]
}

test "the extreme samples don't overflow" {
  expect events(tiny_rule, [1, 1, 2_147_483_647, -2_147_483_648, 0, 0])
    == [Event { start: 2, end: 3, peak_at: 3, peak: -2_147_483_648 }]
}

test "one pass agrees with the model" (
  rule: Rule,
  record: List<Reading>,
  drawn: Intake,
  seed: Int,
) {
  for intake in [drawn, Intake { ..drawn, flat: plain_intake.flat }] {
    expect events(rule, record, intake) == model.events(rule, record, intake)
  }

  (small_rule, crowded, intake) = random_case(seed)
  expect events(small_rule, crowded, intake) == model.events(small_rule, crowded, intake)
}

// Returns the rest of the record from the margin of `cut`, put together from pieces of this size.
fn fetched(rule: Rule, record: Frozen<Record>, cut: Size, piece_size: Size) -> Excerpt {
  from = rule.margin_start(record, cut)
  var excerpt = Excerpt(Piece(record, Span { from, to: from }), rule.short)
  while excerpt.span.to < record.size() {
    to = min(excerpt.span.to + piece_size, record.size())
    excerpt.extend(Piece(record, Span { from: excerpt.span.to, to }))
  }

  excerpt
}

test "a scan can resume anywhere from its margin and the open tremor" (seed: Int) {
  (rule, readings, intake) = random_case(seed)
  record = recorded(readings, intake)
  expected = model.events(rule, readings, intake)
  for cut in 0..=readings.size {
    first = rule.scan_whole(recorded(readings[..cut], intake))
    excerpt = fetched(rule, record, cut, readings.size)
    second = rule.scan(excerpt, Span { from: cut, to: readings.size }, first.open_after)
    expect as_events(record, first.ended + second.ended, second.open_after) == expected
  }
}

fn bridging(bridge: Bridge) -> Intake { Intake { ..plain_intake, bridge } }

test "a break interrupts a tremor at the gap's first sample too many, even in its quiet spell" {
  record: List<Reading> = [1, 1, 9, 1, none, none, none, 1]
  open = Event { start: 2, end: none, peak_at: 2, peak: 9 }
  expect events(tiny_rule, record, bridging(3)) == [Event { ..open, end: 2 }]
  expect events(tiny_rule, record[..6], bridging(2)) == [open]
  expect events(tiny_rule, record[..each(7, 8)], bridging(2))
    == [Event { ..open, is_interrupted: true }]
}

test "both windows fill again after a break" {
  expect events(tiny_rule, [1, 1, none, 1, 9], bridging(0)) == []
  expect events(tiny_rule, [9, 9, none, 1, 1, 9], bridging(0))
    == [Event { start: 5, end: none, peak_at: 5, peak: 9 }]
}

test "a peak is found in a short window of any length, wherever the margin starts" (seed: Int) {
  var rng = random.new(seed)
  rule = Rule { ..tiny_rule, short: rng.between(1, 600), trigger: 100, release: 100, quiet: 1 }
  height = rng.between(2, 400)
  record = List.filled_by(rule.short + 200, _ => some(i32(rng.between(-height, height))))

  cut = rng.below(record.size)
  first = rule.scan_whole(recorded(record[..cut]))
  excerpt = fetched(rule, recorded(record), cut, rng.between(1, 200))
  second = rule.scan(excerpt, Span { from: cut, to: record.size }, first.open_after)
  expect as_events(recorded(record), first.ended + second.ended, second.open_after)
    == model.events(rule, record, plain_intake)
}

test "with centering, adding the same number to every sample changes nothing" (
  seed: Int,
  offset: i32,
) {
  (rule, record, drawn) = random_case(seed)
  intake = Intake { ..drawn, center: drawn.center else 7 }

  // The sums have to be samples too.
  shift = Int(offset).clamp(-2_147_478_000, 2_147_478_000)
  shifted = record.map(reading => reading.map(sample => i32(sample + shift)))
  expect events(rule, shifted, intake) == events(rule, record, intake)
}
