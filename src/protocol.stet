// What the nodes say to each other. Any message may be lost, repeated or overtaken, so none is
// acknowledged. Each node just keeps saying how things stand, until it hears that they've moved on.
import ./catalog { Checkpoint }
import ./detector { Count, Leg, Rule }
import ./excerpt { Piece }
import ./record { Record, Span }
import ./single_pass { is_faithful }

pub type WorkerId = Size

// Memory is set aside for each worker before a run starts.
pub type WorkerCount = Int where 1 <= it <= 1000

// What every node is told when it starts.
pub data Config {
  rule: Rule,
  workers: WorkerCount,
  chunk_size: Count,  // The post hands out this many samples at a time.
  block_size: Count,  // A worker scans this many in one step.
  patience: Count,    // A worker offers to split a chunk that has taken it this many ticks.
}

// An offer to give up the part of a chunk from `cut` on. The worker carries on until it's taken up.
pub data Offer { chunk: Span, cut: Size }

pub data Status {
  started_at: Int,          // When the worker last started.
  revision: Int,            // The newest orders that the worker has seen since it started, or 0.
  is_idle: Bool,            // It has scanned all that it can.
  pace: Int,                // The most ticks that a block has taken it lately, fetching included.
  legs: List<Frozen<Leg>>,  // The ones it's sure of, and hasn't seen published. Repeats share them.
  offer: Offer?,
}

// `next` is the worker that has the following chunk, and so needs the tremor that this leaves open.
// Only the post can tell where a margin starts, since that depends on what's in the record.
pub data Assignment { chunk: Span, margin_start: Size, next: WorkerId? }

// These replace any orders with a lower revision.
pub data Orders {
  revision: Int,
  frontier: Checkpoint,           // How far the catalog has come.
  margin_start: Size,             // The first sample that's needed to scan from there.
  assignments: List<Assignment>,  // All of the worker's chunks that aren't yet published, in order.
}

pub type ToPost = fetch(Span) | status(Status)
pub type ToWorker = samples(Piece) | orders(Orders) | handoff(Checkpoint)

pub type Packet = to_post(sender: WorkerId, message: ToPost) | to_worker(WorkerId, ToWorker)

// The catalog is right as long as every message is truthful, which only asks something of samples
// and legs. Orders, offers and handoffs decide what gets scanned, so a wrong one could hold up the
// catalog, but not spoil it.
pub spec fn ToPost.is_truthful(self, rule: Rule, record: Record) -> Bool {
  match self {
    :status(status) => every leg in status.legs { is_faithful(leg, rule, record) }
    :fetch(_) => true
  }
}

pub spec fn ToWorker.is_truthful(self, record: Record) -> Bool {
  match self {
    :samples(piece) => piece.is_from(record)
    :orders(_) | :handoff(_) => true
  }
}

pub spec fn Packet.is_truthful(self, rule: Rule, record: Record) -> Bool {
  match self {
    :to_post(_, message) => message.is_truthful(rule, record)
    :to_worker(_, message) => message.is_truthful(record)
  }
}
