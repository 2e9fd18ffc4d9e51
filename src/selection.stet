// Chooses which tremors are listed. That's only done as they're printed, so it has no part in
// finding them, and the post and the workers know nothing of it.
import ./detector { Count, Tremor }
import ./printout { is_too_short }
import ./timeline { Timeline }

// Takes a tremor that has ended. One that was interrupted stays, since it may have gone on unseen.
pub fn is_left_out(tremor: Tremor, timeline: Timeline, min_length: Count) -> Bool {
  require tremor.start <= tremor.last_loud < timeline.places
  claim result == is_too_short(tremor, timeline.times, min_length)

  // With the default there's no need to look up times, which adds up in a crowded record.
  if min_length == 1 or tremor.break_at is not none { return false }
  timeline.time_of(tremor.last_loud) - timeline.time_of(tremor.start) + 1 < min_length
}
