// The published catalog. It grows a leg at a time, and takes only the leg that continues it
// exactly, so one that is early, repeated or scanned on a wrong guess changes nothing.
import ./detector { Leg, Rule, Tremor }
import ./record { Record }
import ./single_pass { ended_in, is_faithful, open_after }

// The state of the single pass just before the time `at`.
pub data Checkpoint { at: Size, open: Tremor? }

pub fn Checkpoint.leads_into(self, leg: Leg) -> Bool {
  leg.span.from == @at and leg.open_before == @open
}

pub fn Checkpoint.after(leg: Leg) -> Checkpoint {
  Checkpoint { at: leg.span.to, open: leg.open_after }
}

pub type Catalog {
  pub readonly ended: List<Tremor>,
  pub readonly frontier: Checkpoint,  // The catalog covers the samples before this.
}
  // A finished or interrupted tremor is never changed or withdrawn.
  claim every method { (old @ended).is_prefix_of(@ended) }

// It's exactly what a single pass has found by the time it reaches the frontier.
pub spec fn Catalog.matches_single_pass(self, rule: Rule, record: Record) -> Bool {
  covered = record.timeline.places_before(@frontier.at)
  @frontier.at <= record.size()
    and @ended == ended_in(rule, record.series(), 0, covered, none)
    and @frontier.open == open_after(rule, record.series(), 0, covered, none)
}

pub fn Catalog.new() -> Catalog {
  claim every rule: Rule {
    every record: Record { result.matches_single_pass(rule, record) }
  }

  Catalog { ended: [], frontier: Checkpoint { at: 0, open: none } }
}

pub fn Catalog.consider(edit self, leg: Leg) {
  // The leg that continues the catalog is always taken, and no other changes it.
  claim if leg.span.from == old @frontier.at and leg.open_before == old @frontier.open {
    @frontier.at == leg.span.to
  } else {
    self == old self
  }

  claim every rule: Rule {
    every record: Record {
      if (old self).matches_single_pass(rule, record) and is_faithful(leg, rule, record) {
        @matches_single_pass(rule, record)
      }
    }
  }

  if not @frontier.leads_into(leg) { return }

  @ended.extend(leg.ended)
  @frontier = Checkpoint.after(leg)
}
