// The published catalog. It grows a leg at a time, and takes only the leg that continues it
// exactly, so one that is early, repeated or scanned on a wrong guess changes nothing.
import ./detector { Leg, Tremor }

// The state of the single pass just before it reads the sample `at`.
pub data Checkpoint { at: Size, open: Tremor? }

pub fn Checkpoint.leads_into(self, leg: Leg) -> Bool {
  leg.span.from == @at and leg.open_before == @open
}

pub fn Checkpoint.after(leg: Leg) -> Checkpoint {
  Checkpoint { at: leg.span.to, open: leg.open_after }
}

pub type Catalog {
  pub readonly ended: List<Tremor>,
  pub readonly frontier: Checkpoint,  // The catalog covers the samples before this.
}

pub fn Catalog.new() -> Catalog {
  Catalog { ended: [], frontier: Checkpoint { at: 0, open: none } }
}

pub fn Catalog.consider(edit self, leg: Leg) {
  if not @frontier.leads_into(leg) { return }

  @ended.extend(leg.ended)
  @frontier = Checkpoint.after(leg)
}
