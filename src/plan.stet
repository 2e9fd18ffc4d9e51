// How the record has been divided so far, and which worker has each chunk.
import ./protocol { Assignment, WorkerId }
import ./record { Span }

// `revision` is that of the first orders that told the worker about the chunk.
pub data Lease { worker: WorkerId, revision: Int }

pub data Chunk { span: Span, lease: Lease }

pub type Plan {
  pub readonly chunks: List<Chunk>,
  first_active: Size,  // The chunks before this one are wholly in the catalog.
}
  // The chunks follow one another from the record's start, with no gap and no overlap.
  claim every chunk in @chunks { chunk.span.from < chunk.span.to }
  claim @chunks.is_empty() or @chunks[0].span.from == 0
  claim every i in 1..@chunks.size { @chunks[i - 1].span.to == @chunks[i].span.from }
  claim every j in 0..@chunks.size {
    every i in 0..j { @chunks[i].span.to <= @chunks[j].span.from }
  }

pub fn Plan.new() -> Plan { Plan { chunks: [], first_active: 0 } }

// The samples before this have been handed out.
pub fn Plan.end(self) -> Size { @chunks.last()?.span.to else 0 }

pub fn Plan.active(self) -> [Chunk] { @chunks[@first_active..] }

// Returns the chunk that has this sample. A tremor belongs to the one that has its first.
pub fn Plan.owner(self, at: Size) -> Span? {
  claim (result is not none) == (at < @end())
  claim if result is some(span) {
    span.has(at) and any chunk in @chunks { chunk.span == span }
  }

  claim every chunk in @chunks {
    if chunk.span.has(at) { result == chunk.span }
  }

  @chunks.get(@chunks.partition_point(chunk => chunk.span.to <= at))?.span
}

pub fn Plan.add_chunk(edit self, to: Size, lease: Lease) {
  require to > @end()

  @chunks.push(Chunk { span: Span { from: @end(), to }, lease })
}

// `index` counts from the first active chunk.
pub fn Plan.reassign(edit self, index: Size, lease: Lease) {
  @chunks[@first_active + index].lease = lease
}

// Makes the part of an active chunk from `cut` on into a new chunk.
pub fn Plan.split(edit self, index: Size, cut: Size, lease: Lease) {
  require index < @active().size and @active()[index].span.from < cut < @active()[index].span.to

  plan_index = @first_active + index
  later = Chunk { span: Span { from: cut, to: @chunks[plan_index].span.to }, lease }
  @chunks.insert(plan_index + 1, later)
  @chunks[plan_index].span.to = cut
}

pub fn Plan.retire_before(edit self, frontier: Size) {
  while @first_active < @chunks.size and @chunks[@first_active].span.to <= frontier {
    @first_active += 1
  }
}

// A backup has the first active chunk as well as its own.
pub fn Plan.assignments(
  self,
  worker: WorkerId,
  is_backup: Bool,
  margin_start: fn(Size) -> Size,
) -> List<Assignment> {
  var assignments = List<Assignment>()
  active = @active()
  for index, chunk in active {
    if chunk.lease.worker != worker and not (is_backup and index == 0) { continue }
    assignments.push(Assignment {
      chunk: chunk.span,
      margin_start: margin_start(chunk.span.from),
      next: active.get(index + 1)?.lease.worker,
    })
  }

  assignments
}

test "a sample on a boundary belongs to the later chunk, also after a split" {
  lease = Lease { worker: 0, revision: 1 }
  var plan = Plan()
  for to in [4, 8] { plan.add_chunk(to, lease) }
  plan.split(0, 2, lease)
  expect [0, 1, 2, 3, 4, 7, 8].map(at => plan.owner(at)?.from) == [0, 0, 2, 2, 4, 4, none]
}
