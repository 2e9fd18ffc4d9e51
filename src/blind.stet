// Finds the times at which the ground wasn't watched. That depends on the record and the rule, and
// not on any tremor, so the workers have no part in it.
import ./detector { Rule }
import ./record { Record, Span, is_segment }
import ./series { missing_samples_are_skipped_or_breaks }
import ./single_pass { windows_are_full }

pub spec fn is_blind(rule: Rule, record: Record, at: Size) -> Bool {
  record.readings.get(at) is some(none)
    or not windows_are_full(rule, record.series(), record.timeline.places_before(at))
}

// The whole runs of blind samples among the first `covered`.
pub spec fn blind_runs(rule: Rule, record: Record, covered: Size) -> [Span] {
  if covered == 0 { return [] }

  at = covered - 1
  earlier = blind_runs(rule, record, at)
  if not is_blind(rule, record, at) { return earlier }

  if earlier.last() is some(run) and run.to == at {
    earlier[..earlier.size - 1] + [Span { from: run.from, to: covered }]
  } else {
    earlier + [Span { from: at, to: covered }]
  }
}

pub fn find_runs(rule: Rule, record: Record, covered: Size) -> List<Span> {
  require covered <= record.size()
  claim result == blind_runs(rule, record, covered)

  places = Span { from: 0, to: record.timeline.places }
  var runs = List<Span>(), place: Size = 0, segment = record.segment(0, places)
  for at in 0..covered {
    invariant runs == blind_runs(rule, record, at)
    invariant place == record.timeline.places_before(at)
      and segment.from <= place <= segment.to <= places.to
    invariant is_segment(segment, record.series(), places)

    next_place = record.timeline.place_at(at + 1)
    is_watched = place < next_place <= segment.to and rule.has_full_windows(segment, place)
    prove is_watched == not is_blind(rule, record, at) by {
      missing_samples_are_skipped_or_breaks(record.readings, record.intake)
    }

    if next_place > segment.to { segment = record.segment(next_place, places) }
    place = next_place
    if is_watched { continue }

    if runs.last()?.to == at {
      runs[runs.size - 1].to = at + 1
    } else {
      runs.push(Span { from: at, to: at + 1 })
    }
  }

  runs
}
