import ./detector { Leg }
import ./excerpt { Excerpt }
import ./fixtures { recorded, span, tiny_config, tiny_leg, tiny_record }
import ./protocol { Assignment }

fn shared_record() -> Frozen<Record> { recorded(tiny_record) }

fn Post.tell(edit self, worker: WorkerId, status: Status) -> Orders {
  :orders(orders) = @receive(shared_record(), worker, :status(status)).reply else panic("no orders")
  orders
}

// The status of an idle worker that has seen all of its orders.
fn Post.idle(self, legs: List<Leg> = []) -> Status {
  reported = legs.map(leg => Frozen.of(leg))
  Status { started_at: 0, revision: @revision, is_idle: true, pace: 0, legs: reported, offer: none }
}

// Asks for work, and returns all of the worker's chunks.
fn Post.ask(edit self, worker: WorkerId) -> List<Span> {
  @tell(worker, @idle()).assignments.map(assignment => assignment.chunk)
}

test "a fetch is answered from the record" {
  var post = Post(tiny_config)
  :samples(piece) =
    post.receive(shared_record(), 0, :fetch(span(3, 5))).reply else panic("no samples")
  expect piece.span == span(3, 5) and [3, 4].map(at => Excerpt(piece).sample(at)) == [9, -12]
}

test "chunks go out in order, and each worker learns who comes after it" {
  var post = Post(Config { ..tiny_config, chunk_size: 6 })
  expect post.ask(0) == [span(0, 6)] and post.ask(1) == [span(6, 12)]
  expect post.tell(0, post.idle()).assignments == [
    Assignment { chunk: span(0, 6), margin_start: 0, next: 1 },
    Assignment { chunk: span(12, 16), margin_start: 10, next: none },
  ]
  expect post.ask(1) == [span(6, 12)]
}

test "a repeated request doesn't earn a second chunk" {
  var post = Post(tiny_config)
  request = post.idle()
  first = post.tell(0, request)
  second = post.tell(0, request)
  expect second.assignments == first.assignments and second.revision > first.revision
}

test "workers can't run far ahead of the catalog" {
  var post = Post(Config { ..tiny_config, workers: 1 })
  for _ in 0..3 { _ = post.ask(0) }
  expect post.ask(0) == [span(0, 4), span(4, 8)]

  orders = post.tell(0, post.idle([tiny_leg(0, 4, none)]))
  expect orders.frontier.at == 4 and orders.frontier.open?.start == 3 and orders.margin_start == 2
  expect post.ask(0) == [span(4, 8), span(8, 12)]
}

test "a worker that restarts is told its chunks again" {
  var post = Post(tiny_config)
  _ = post.ask(0)
  expect post.tell(0, Status { ..post.idle(), revision: 0 }).assignments.map(each => each.chunk)
    == [span(0, 4)]
}

test "a silent worker's chunk goes to another, but its late report still counts, once" {
  var post = Post(tiny_config)
  _ = post.ask(0)
  for _ in 0..100 { post.tick() }
  expect post.ask(1) == [span(4, 8)]

  post.tick()
  expect post.ask(1) == [span(0, 4), span(4, 8)]

  late = Status { ..post.idle([tiny_leg(0, 2, none)]), is_idle: false }
  expect post.tell(0, late).assignments == [] and post.tell(1, late).frontier.at == 2
}

test "a busy worker takes over only the chunk that holds up the catalog" {
  var post = Post(tiny_config)
  for worker in [0, 0, 1] { _ = post.ask(worker) }
  for _ in 0..=max_silence { post.tick() }

  busy = Status { ..post.idle(), is_idle: false }
  _ = post.tell(1, busy)
  expect post.tell(1, busy).assignments.map(each => each.chunk) == [span(0, 4), span(8, 12)]
}

// The status of a busy worker that started at this time.
fn Post.busy_since(self, started_at: Int, legs: List<Leg> = []) -> Status {
  Status { ..@idle(legs), is_idle: false, started_at }
}

test "after three fruitless restarts, a chunk goes only to workers that have been up longer" {
  var post = Post(Config { ..tiny_config, workers: 3 })
  _ = post.ask(0)

  // Neither a repeated or overtaken status nor another worker's restart is a setback.
  for started_at in [10, 20, 20, 10, 20] { _ = post.tell(0, post.busy_since(started_at)) }
  expect post.tell(1, post.busy_since(15)).assignments == []

  _ = post.tell(0, post.busy_since(30))
  expect post.tell(1, post.busy_since(15)).assignments.map(each => each.chunk) == [span(0, 4)]
  expect post.tell(0, post.busy_since(10)).assignments == []
  expect post.tell(2, post.busy_since(0)).assignments.map(each => each.chunk) == [span(0, 4)]
  expect post.tell(1, post.busy_since(15)).assignments == [] and post.reassigned == 2
}

test "a worker that makes progress between restarts keeps its chunk" {
  var post = Post(tiny_config)
  _ = post.ask(0)
  for started_at in [10, 20] { _ = post.tell(0, post.busy_since(started_at)) }
  _ = post.tell(0, post.busy_since(20, [tiny_leg(0, 2, none)]))
  for started_at in [30, 40] { _ = post.tell(0, post.busy_since(started_at)) }
  expect post.tell(1, post.busy_since(0)).assignments == []
}

// Lets time pass, with every worker busy and in touch, and too slow to be a backup.
fn Post.stand_still(edit self, ticks: Int) {
  for _ in 0..ticks {
    @tick()
    for worker in 0..@config.workers { _ = @tell(worker, @busy_at(1_000_000)) }
  }
}

fn Post.busy_at(self, pace: Int, legs: List<Leg> = []) -> Status {
  Status { ..@idle(legs), is_idle: false, pace }
}

// Reports as a busy worker, and returns all of the worker's chunks.
fn Post.report(edit self, worker: WorkerId, pace: Int, legs: List<Leg> = []) -> List<Span> {
  @tell(worker, @busy_at(pace, legs)).assignments.map(assignment => assignment.chunk)
}

test "a chunk that stands still is shared, and goes to whichever worker adds to the catalog" {
  var post = Post(tiny_config)
  for worker in [0, 1] { _ = post.ask(worker) }
  post.stand_still(200)
  expect post.report(1, 2) == [span(4, 8)]

  post.stand_still(1)
  expect post.report(1, 2) == [span(0, 4), span(4, 8)] and post.report(0, 2) == [span(0, 4)]

  // Both scan the same block, and the second report changes nothing.
  winner = each(0, 1)
  for worker in [winner, 1 - winner] { _ = post.report(worker, 2, [tiny_leg(0, 2, none)]) }
  expect post.catalog.frontier.at == 2 and post.reassigned == winner
  expect post.report(winner, 2).has(span(0, 4)) and not post.report(1 - winner, 2).has(span(0, 4))
}

test "a backup has to be quick enough to have scanned two blocks, but then it stays one" {
  var post = Post(tiny_config)
  _ = post.ask(0)
  post.stand_still(300)
  expect post.report(1, 150) == [] and post.report(1, 149) == [span(0, 4)]
  expect post.report(1, 5000) == [span(0, 4)]
}

test "backups are called a few at a time" {
  var post = Post(Config { ..tiny_config, workers: 12 })
  _ = post.ask(0)
  for expected in [1, 4, 9, 11] {
    post.stand_still(201)
    for worker in 0..12 { _ = post.report(worker, 2) }
    expect post.backups.size == expected
  }
}

fn Post.offering(self, cut: Size, legs: List<Leg> = []) -> Status {
  Status { ..@idle(legs), is_idle: false, offer: Offer { chunk: span(0, 16), cut } }
}

test "an offer is taken up by an idle worker, once" {
  var post = Post(Config { ..tiny_config, workers: 3, chunk_size: 16 })
  expect post.ask(0) == [span(0, 16)] and post.ask(1) == []

  _ = post.tell(0, post.offering(8))
  expect post.ask(1) == [span(8, 16)]
  expect post.tell(0, post.offering(4)).assignments
    == [Assignment { chunk: span(0, 8), margin_start: 0, next: 1 }]
  expect post.ask(2) == []
}

test "a grant names the samples that were given" {
  var post = Post(Config { ..tiny_config, workers: 3, chunk_size: 16 })
  expect post.receive(shared_record(), 0, :status(post.idle())).grant == :fresh(span(0, 16))

  _ = post.tell(0, post.offering(8))
  expect post.receive(shared_record(), 1, :status(post.idle())).grant == :split_off(span(8, 16))

  for _ in 0..=max_silence { post.tick() }
  _ = post.tell(0, Status { ..post.idle(), is_idle: false })
  expect post.receive(shared_record(), 2, :status(post.idle())).grant == :taken_over(span(8, 16))
}

test "an offer that the catalog has overtaken is ignored" {
  var post = Post(Config { ..tiny_config, chunk_size: 16 })
  _ = post.ask(0)
  _ = post.tell(0, post.offering(8, [tiny_leg(0, 8, none)]))
  expect post.ask(1) == []
}

test "with no room, only the chunk that holds up the catalog is split" {
  var post = Post(tiny_config)
  for worker in [0, 0, 1, 1] { _ = post.ask(worker) }

  _ = post.tell(0, Status { ..post.offering(6), offer: Offer { chunk: span(4, 8), cut: 6 } })
  expect post.ask(1) == [span(8, 12), span(12, 16)]

  _ = post.tell(0, Status { ..post.offering(2), offer: Offer { chunk: span(0, 4), cut: 2 } })
  expect post.ask(1) == [span(2, 4), span(8, 12), span(12, 16)]
}
