// Chooses which tremors are listed, and which get a warning. That's only done as they're printed,
// so it has no part in finding them, and the post and the workers know nothing of it.
import ./catalog { Catalog }
import ./detector { Count, Rule, Tremor }
import ./plan { Plan }
import ./printout { is_too_short, time_at }
import ./timeline { Timeline }

// What to list in a printed catalog.
pub data Selection {
  min_length: Count,  // A finished tremor that's shorter than this is left out.
  lists_blind: Bool,
  owners: read Plan?,  // With a plan, each row names its chunk. It's borrowed, as it can be large.
}

// A tremor is long if it lasts more than this many background windows.
const long_after = 120

// The time from its start to its last loud sample, both counted.
fn length(tremor: Tremor, timeline: Timeline) -> Int {
  timeline.time_of(tremor.last_loud) - timeline.time_of(tremor.start) + 1
}

// Takes a tremor that has ended. One that was interrupted stays, since it may have gone on unseen.
pub fn is_left_out(tremor: Tremor, timeline: Timeline, min_length: Count) -> Bool {
  require tremor.start <= tremor.last_loud < timeline.places
  claim result == is_too_short(tremor, timeline.times, min_length)

  // With the default there's no need to look up times, which adds up in a crowded record.
  if min_length == 1 or tremor.break_at is not none { return false }
  length(tremor, timeline) < min_length
}

fn is_long(tremor: Tremor, timeline: Timeline, rule: Rule) -> Bool {
  length(tremor, timeline) > long_after * rule.long
}

// Returns the listed tremors that are long. One may only have stayed open because the noise rose.
pub fn long_tremors(
  catalog: Catalog,
  timeline: Timeline,
  rule: Rule,
  min_length: Count,
) -> List<Tremor> {
  claim every tremor: Tremor {
    times = timeline.times
    is_listed = catalog.frontier.open == tremor
      or (catalog.ended.has(tremor) and not is_too_short(tremor, times, min_length))
    long_from = time_at(times, tremor.start) + 120 * rule.long
    result.has(tremor) == (is_listed and long_from <= time_at(times, tremor.last_loud))
  }

  var found = catalog.ended.filter(
    tremor => is_long(tremor, timeline, rule) and not is_left_out(tremor, timeline, min_length)
  )
  if catalog.frontier.open is some(tremor) and is_long(tremor, timeline, rule) {
    found.push(tremor)
  }

  found
}
