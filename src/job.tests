import ./fixtures { assignment, piece, span, tiny_config, tiny_leg, tiny_margin }

fn job_for(from: Size, to: Size) -> Job { Job(assignment(span(from, to))) }

// Fetches and scans all that it can, and returns how many blocks it scanned.
fn Job.run(edit self) -> Int {
  while @wanted(tiny_config) is some(wanted) { @add_samples(tiny_config, piece(wanted)) }

  var blocks = 0
  while @scan_block(tiny_config) { blocks += 1 }
  blocks
}

fn truth_at(at: Size) -> Checkpoint { Checkpoint.after(tiny_leg(0, at, none)) }

test "a job borrows its margin, and ignores samples that it can't join on" {
  var job = job_for(4, 16)
  expect job.wanted(tiny_config) == span(2, 12) and not job.scan_block(tiny_config)

  for given in [span(12, 16), span(2, 12), span(2, 12)] {
    job.add_samples(tiny_config, piece(given))
  }

  expect job.wanted(tiny_config) == span(12, 16)
}

test "a guess isn't reported or passed on" {
  var job = job_for(8, 14)
  expect job.run() == 3 and not job.has_work()
  expect job.confirmed.is_empty() and job.handoff() is none
}

test "a right guess needs no second scan" {
  var job = job_for(8, 14)
  _ = job.run()
  job.learn_handoff(truth_at(8))
  expect job.run() == 0 and job.handoff() == truth_at(14)
}

test "a wrong guess is scanned again only as far as the open tremor reaches" {
  var job = job_for(4, 16)
  expect job.run() == 6
  job.learn_handoff(truth_at(4))
  expect job.run() == 2 and job.handoff() == truth_at(16)
  expect job.confirmed.flat_map(leg => leg.ended) == tiny_leg(0, 16, none).ended
}

test "a tremor that fills the chunk is passed on" {
  var job = job_for(4, 6)
  job.learn_handoff(truth_at(4))
  _ = job.run()
  expect job.handoff()?.open?.start == 3
}

test "only the post's frontier skips part of a chunk" {
  var job = job_for(4, 16)
  job.learn_handoff(truth_at(12))
  expect job.wanted(tiny_config) == span(2, 12)

  job.learn_frontier(truth_at(12), tiny_margin(12))
  expect job.wanted(tiny_config) == span(10, 16) and job.run() == 2

  job.learn_frontier(truth_at(14), tiny_margin(14))
  expect job.confirmed.map(leg => leg.span) == [span(14, 16)]
}

test "a slow job offers half of what's left, at the edge of a block" {
  var job = job_for(5, 15)
  for _ in 1..tiny_config.patience { job.spend_tick() }
  expect job.offer(tiny_config) is none

  job.spend_tick()
  expect job.offer(tiny_config) == Offer { chunk: span(5, 15), cut: 10 }

  job.learn_frontier(truth_at(12), tiny_margin(12))
  expect job.offer(tiny_config)?.cut == 14

  job.learn_frontier(truth_at(14), tiny_margin(14))
  expect job.offer(tiny_config) is none
}

test "a job that has scanned past a split hands over at the new end" {
  var job = job_for(8, 16)
  _ = job.run()
  job.update(assignment(span(8, 14), next: 1))
  job.learn_handoff(truth_at(8))
  expect job.handoff() == truth_at(14)
}

test "a late handoff or frontier doesn't send a job back over what it has scanned" {
  var job = job_for(4, 16)
  job.learn_handoff(truth_at(4))
  expect job.run() == 6

  job.learn_handoff(truth_at(4))
  expect job.run() == 0

  job.learn_frontier(truth_at(8), tiny_margin(8))
  expect job.run() == 0 and job.confirmed.size == 4 and job.handoff() == truth_at(16)
}
