// The monitoring post's rules. It has the record, hands out chunks and keeps the catalog. It only
// speaks when it's spoken to, so all the retrying is left to the workers.
import ./catalog { Catalog }
import ./plan { Lease, Plan }
import ./protocol { Config, Orders, Piece, Status, ToPost, ToWorker, WorkerId }
import ./record { Sample }

// Workers hold a chunk's samples until it's published, so they mustn't run far ahead of the
// catalog.
const active_chunks_per_worker = 2

pub type Post {
  config: Config,
  pub readonly catalog: Catalog,
  pub readonly plan: Plan,
  revision: Int,  // That of the last orders that were sent.
}

pub fn Post.new(config: Config) -> Post {
  Post { config, catalog: Catalog(), plan: Plan(), revision: 0 }
}

// Returns the reply.
pub fn Post.receive(edit self, record: [Sample], sender: WorkerId, message: ToPost) -> ToWorker {
  match message {
    :fetch(span) => :samples(Piece { from: span.from, samples: record[span.from..span.to] })
    :status(status) => :orders(@answer_status(record.size, sender, status))
  }
}

fn Post.answer_status(edit self, record_size: Size, worker: WorkerId, status: Status) -> Orders {
  for leg in status.legs { @catalog.consider(leg) }
  @plan.retire_before(@catalog.frontier.at)

  @revision += 1
  if @needs_work(worker, status) {
    @find_work(record_size, Lease { worker, revision: @revision })
  }

  Orders {
    revision: @revision,
    frontier: @catalog.frontier,
    assignments: @plan.assignments(worker),
  }
}

// A worker that hasn't yet heard about one of its chunks only thinks that it's idle.
fn Post.needs_work(self, worker: WorkerId, status: Status) -> Bool {
  status.is_idle and not @plan.active().any(chunk => {
    chunk.lease.worker == worker and chunk.lease.revision > status.revision
  })
}

fn Post.find_work(edit self, record_size: Size, lease: Lease) {
  has_room = @plan.active().size < active_chunks_per_worker * @config.workers
  if has_room and @plan.end() < record_size {
    @plan.add_chunk(min(@plan.end() + @config.chunk_size, record_size), lease)
  }
}
