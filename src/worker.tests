import ./fixtures { assignment, piece, span, tiny_config, tiny_leg }
import ./record { Span }

fn orders(revision: Int, chunks: [Span], next: WorkerId? = none) -> ToWorker {
  :orders(Orders {
    revision,
    frontier: Checkpoint { at: 0, open: none },
    margin_start: 0,
    assignments: chunks.map(chunk => assignment(chunk, next)),
  })
}

fn fetches(packets: [Packet]) -> List<Span> {
  packets.filter_map(packet => if packet is :to_post(_, :fetch(wanted)) { wanted } else { none })
}

fn Worker.scan_all(edit self) {
  while @current_job()?.wanted(tiny_config) is some(wanted) {
    @receive(:samples(piece(wanted)))
    while @work() {}
  }
}

test "a new worker keeps asking for work" {
  var worker = Worker(1, tiny_config)
  request: Packet = :to_post(1, :status(worker.status()))
  expect worker.status().is_idle
  expect worker.poll(0) == [request] and worker.poll(3) == [] and worker.poll(4) == [request]
}

test "a fetch is repeated until it's answered" {
  var worker = Worker(1, tiny_config)
  worker.receive(orders(1, [span(4, 8)]))
  expect fetches(worker.poll(0)) == [span(2, 8)] and fetches(worker.poll(7)) == []
  expect fetches(worker.poll(8)) == [span(2, 8)]

  worker.receive(:samples(piece(span(2, 8))))
  expect fetches(worker.poll(16)) == []
}

test "new orders keep the work that's done, and overtaken ones are ignored" {
  var worker = Worker(0, tiny_config)
  worker.receive(orders(2, [span(0, 4)]))
  worker.scan_all()
  worker.receive(orders(1, []))
  worker.receive(orders(3, [span(0, 4), span(8, 12)]))
  expect worker.status().legs.size == 2 and not worker.status().is_idle

  worker.receive(orders(4, []))
  expect worker.status().legs == []
}

test "an open tremor goes straight to the next worker, which finishes it" {
  var first = Worker(0, tiny_config), second = Worker(1, tiny_config)
  first.receive(orders(1, [span(0, 4)], next: 1))
  second.receive(orders(2, [span(4, 8)]))
  first.scan_all()
  second.scan_all()
  expect second.status().legs == []

  [:to_worker(1, handoff), ..] = first.poll(0) else panic("no handoff")
  second.receive(handoff)
  while second.work() {}
  expect second.status().legs.flat_map(leg => leg.ended) == tiny_leg(0, 8, none).ended
}

test "a worker that has both chunks needs no message" {
  var worker = Worker(0, tiny_config)
  worker.receive(orders(1, [span(0, 4), span(4, 8)], next: 0))
  worker.scan_all()
  expect worker.poll(0).size == 1

  while worker.work() {}
  expect worker.status().legs.size == 4
}

test "a worker with two chunks offers to split the one that it's slow on" {
  var worker = Worker(0, tiny_config)
  worker.receive(orders(1, [span(0, 8), span(8, 16)]))
  for now in 0..tiny_config.patience { _ = worker.poll(now) }
  expect worker.status().offer?.chunk == span(0, 8)
}

test "a worker's pace is its longest wait for a block, which fades as it scans more" {
  var worker = Worker(0, tiny_config)
  for now in 0..50 { _ = worker.poll(now) }
  expect worker.status().pace == 0

  worker.receive(orders(1, [span(0, 4)]))
  for now in 50..130 { _ = worker.poll(now) }
  expect worker.status().pace == 80

  worker.scan_all()
  expect worker.status().pace == 70
}
