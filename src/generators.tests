// Random rules and records, which tests give to both the program and the model.
import random
import ./detector { Count, Rule }
import ./fixtures { tiny_rule }
import ./record { Intake, Reading }

// Returns a rule with small windows, and a record that's crowded with tremors under that rule.
pub fn random_case(seed: Int) -> (Rule, List<Reading>, Intake) {
  var rng = random.new(seed)
  release = rng.between(100, 250)
  rule = Rule {
    short: rng.between(1, 4),
    long: rng.between(1, 12),
    floor: rng.between(1, 3),
    trigger: release + rng.between(0, 150),
    release,
    quiet: rng.between(1, 8),
  }

  center: Count? = if rng.chance(0.5) {
    none
  } else {
    rng.between(1, if rng.chance(0.7) { 20 } else { 500 })
  }

  offset = if center is none { 0 } else { rng.between(-5000, 5000) }

  var record = List<Reading>()
  for _ in 0..rng.below(16) {
    height = if rng.chance(0.6) { rng.below(4) } else { rng.below(60) }
    for _ in 0..rng.between(1, 40) { record.push(i32(offset + rng.between(-height, height))) }
  }

  intake = Intake { flat: 500, bridge: rng.below(if rng.chance(0.6) { 4 } else { 50 }), center }
  (rule, if rng.chance(0.3) { record } else { with_gaps(record, edit rng) }, intake)
}

// Most of the gaps are short, and some are longer than a chunk. They may be at either end.
fn with_gaps(unbroken: [Reading], edit rng: random.Rng) -> List<Reading> {
  var record = List<Reading>()
  spacing = rng.between(1, 60)
  for at in 0..=unbroken.size {
    if rng.below(spacing) == 0 {
      record.grow_by(rng.between(1, if rng.below(200) < spacing { 40 } else { 3 }), none)
    }

    if at < unbroken.size { record.push(unbroken[at]) }
  }

  record
}

// Holds the sensor still a few times, for about `flat` lines or half that. A stretch may be at
// either end, or beside a gap or another stretch.
pub fn with_flat_stretches(record: [Reading], flat: Int, edit rng: random.Rng) -> List<Reading> {
  var lines = copy record, at = rng.between(0, record.size)
  for _ in 0..rng.below(5) {
    if rng.chance(0.6) { at = rng.between(-20, lines.size + 20).clamp(0, lines.size) }
    number: Reading = if rng.chance(0.5) {
      i32(rng.between(-1, 1))
    } else {
      lines.get(at) else none
    }

    length = (if rng.chance(0.7) { flat } else { flat / 2 }) + rng.between(0, 2)
    lines = lines[..at] + List.filled(length, number) + lines[at..]
    if rng.chance(0.2) { lines.insert(at + rng.below(length + 1), none) }
  }

  lines
}

// Returns a rule, a record and a bridge, with tremors that last just about 120 long windows or
// much less. They have lulls and gaps in them, and are finished, interrupted or unfinished.
pub fn lasting_case(edit rng: random.Rng) -> (Rule, List<Reading>, Intake) {
  rule = Rule { ..tiny_rule, short: rng.between(1, 2), long: rng.between(1, 3), quiet: 4 }
  var record = List<Reading>()
  for _ in 0..rng.between(1, 4) {
    record.grow_by(rng.between(8, 12), 1)
    length = if rng.chance(0.8) { 120 * rule.long + rng.between(-1, 2) } else { rng.between(1, 60) }
    for at in 0..length {
      is_inside = 0 < at < length - 1
      record.push(
        if is_inside and at % 5 < 2 and rng.chance(0.3) {
          if rng.chance(0.5) { none } else { 0 }
        } else {
          i32(rng.between(20, 40))
        }
      )
    }

    record.grow_by(rng.below(4), 1)
    record.grow_by(rng.below(5), none)
  }

  (rule, record, Intake { flat: 500, bridge: 2, center: none })
}

// Returns a record with about three quarters of its samples on one side of zero. The rest are 0 or
// on the other side, and it may have gaps.
pub fn lopsided_record(edit rng: random.Rng) -> List<Reading> {
  side = if rng.chance(0.5) { 1 } else { -1 }
  others = rng.below(12)
  var record = List<Reading>()
  for _ in 0..3 * others + rng.between(0, 2) { record.push(i32(side * rng.between(1, 1000))) }
  for _ in 0..others { record.push(i32(-side * rng.below(3))) }
  rng.shuffle(edit record)
  if rng.chance(0.3) { record } else { with_gaps(record, edit rng) }
}
