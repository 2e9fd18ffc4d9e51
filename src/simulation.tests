import sim
import ./detector { Rule }
import ./fixtures { as_events, plain_intake, recorded, tiny_config, tiny_record, tiny_rule }
import ./generators { random_case }
import ./model { Event }
import ./record { Reading }

const calm = Conditions {
  seed: 1,
  link: Link { loss: 0, duplication: 0, max_delay: 1 },
  reliability: Reliability { crash_rate: 0, max_downtime: 1 },
  dead_workers: 0,
  slow_workers: 0,
  slowdown: 1,
  deadline: none,
  give_up: 100_000,
}

fn Simulation.events(self) -> List<Event> {
  as_events(@record, @post.catalog.ended, @post.catalog.frontier.open)
}

fn random_simulation(seed: Int) -> (Config, Simulation) {
  (rule, record, intake) = random_case(seed)
  var rng = random.stream(seed, 7)
  config = Config {
    rule,
    workers: rng.between(1, 6),
    chunk_size: rng.between(1, if rng.chance(0.5) { 10 } else { 150 }),
    block_size: rng.between(1, 12),
    patience: rng.between(1, 60),
  }

  link = Link { loss: rng.below(60), duplication: rng.below(60), max_delay: rng.between(1, 30) }
  conditions = Conditions {
    ..calm,
    seed,
    link,
    reliability: Reliability { crash_rate: rng.below(100), max_downtime: rng.between(1, 200) },
    dead_workers: rng.below(config.workers),
    slow_workers: rng.between(0, config.workers),
    slowdown: rng.between(1, 12),
  }

  (config, Simulation(recorded(record, intake), config, conditions))
}

// What the model finds in the first samples of that simulation's record.
fn expected_events(seed: Int, covered: Size) -> List<Event> {
  (rule, record, intake) = random_case(seed)
  model.events(rule, record[..covered], intake)
}

test "every division of a small record gives the same catalog" {
  config = Config {
    ..tiny_config,
    workers: each(1..=4),
    chunk_size: each(1..=17),
    block_size: each(1, 2, 3, 5, 20),
  }

  var simulation = Simulation(recorded(tiny_record), config, calm)
  expect simulation.run() == :complete
  expect simulation.events() == [
    Event { start: 3, end: 5, peak_at: 4, peak: -12 },
    Event { start: 13, end: 13, peak_at: 13, peak: 7 },
  ]
}

test "whatever fails, the catalog is always right so far, and gets finished" (seed: Int) {
  (_, fresh) = random_simulation(seed)
  var simulation = fresh, covered = 0, published = List<Event>()
  while simulation.outcome() is none {
    simulation.tick()
    frontier = simulation.post.catalog.frontier.at
    if frontier > covered {
      covered = frontier
      published = expected_events(seed, covered)
    }

    expect frontier == covered and simulation.events() == published
  }

  expect simulation.outcome() == :complete and covered == simulation.record.size()
  for event in published {
    owners = simulation.post.plan.chunks.filter(chunk => chunk.span.has(event.start))
    expect owners.size == 1 and simulation.post.plan.owner(event.start) == owners[0].span
  }
}

test "a tremor that crosses hundreds of chunks is cataloged whole" {
  var record = List.filled(1000, some(i32(1)))
  for at in 10..990 {
    record[at] = if at == 500 { -90 } else { 20 }
  }

  var simulation =
    Simulation(recorded(record), Config { ..tiny_config, workers: 5, chunk_size: 3 }, calm)
  expect simulation.run() == :complete
  expect simulation.events() == [Event { start: 10, end: 989, peak_at: 500, peak: -90 }]
}

test "four workers are over three times as quick as one" {
  ticks = [1, 4].map(workers => {
    config = Config { ..tiny_config, workers, chunk_size: 160 }
    var simulation = Simulation(recorded(List.filled(400, tiny_record).join([])), config, calm)
    expect simulation.run() == :complete
    simulation.now
  })

  expect ticks[0] > 3 * ticks[1]
}

test "splitting keeps a slow worker from holding up the rest" {
  record = List.filled(100, tiny_record).join([])
  ticks = [20, 1_000_000].map(patience => {
    config = Config { ..tiny_config, workers: 4, chunk_size: 200, patience }
    var simulation =
      Simulation(recorded(record), config, Conditions { ..calm, slow_workers: 1, slowdown: 30 })
    expect simulation.run() == :complete and (simulation.post.splits > 0) == (patience == 20)
    expect simulation.events() == model.events(tiny_rule, record, plain_intake)
    simulation.now
  })

  expect ticks[0] * 5 < ticks[1]
}

test "one chunk that outlasts many restarts is still finished" {
  record = List.filled(100, tiny_record).join([])
  config = Config { ..tiny_config, workers: 1, chunk_size: record.size }
  reliability = Reliability { crash_rate: 300, max_downtime: 20 }
  var simulation = Simulation(recorded(record), config, Conditions { ..calm, reliability })
  expect simulation.run() == :complete and simulation.restarts() > 50
  expect simulation.events() == model.events(tiny_rule, record, plain_intake)
}

test "the last worker takes over from the dead, even if the post keeps crashing" {
  record = List.filled(100, tiny_record).join([])
  config = Config { ..tiny_config, workers: 4, chunk_size: 400 }
  reliability = Reliability { crash_rate: each(0, 1000), max_downtime: 2 }
  var simulation =
    Simulation(recorded(record), config, Conditions { ..calm, reliability, dead_workers: 3 })
  expect simulation.run() == :complete and simulation.post.reassigned > 0
  expect simulation.events() == model.events(tiny_rule, record, plain_intake)
}

test "machines that seldom outlive a round trip are slow, but not stuck" {
  harsh = Conditions {
    ..calm,
    link: Link { loss: 75, duplication: 0, max_delay: 150 },
    reliability: Reliability { crash_rate: 100, max_downtime: 500 },
    give_up: 1_000_000_000,
  }

  var simulation = Simulation(recorded(tiny_record), tiny_config, harsh)
  expect simulation.run() == :complete and simulation.now > calm.give_up
  expect simulation.events() == model.events(tiny_rule, tiny_record, plain_intake)
}

test "a run stops at its deadline, or when nothing gets through" {
  var hurried = Simulation(recorded(tiny_record), tiny_config, Conditions { ..calm, deadline: 3 })
  expect hurried.run() == :out_of_time and hurried.now == 3

  link = Link { ..calm.link, loss: 100 }
  var cut_off =
    Simulation(recorded(tiny_record), tiny_config, Conditions { ..calm, link, give_up: 50 })
  expect cut_off.run() == :stalled and cut_off.now == 50
}

// Returns a run in which both workers have chunks, with fetches, samples or statuses on the way.
fn under_way() -> Simulation {
  var simulation = Simulation(recorded(tiny_record), tiny_config, calm)
  for _ in 0..each(3, 4, 5) { simulation.tick() }
  simulation
}

// It crashes on its next tick, and stays down for hundreds.
fn failing_machine() -> Machine {
  Machine(Reliability { crash_rate: 10_000, max_downtime: 1000 }, random.new(1), is_doomed: false)
}

// On a calm network, these are the ones that were sent in the last tick.
fn Simulation.packets_in_flight(self) -> List<Packet> {
  var network = copy @network, packets = List<Packet>()
  while network.deliver(Int.max_value()) is some(packet) { packets.push(packet) }
  packets
}

fn is_from_post(packet: Packet) -> Bool { packet is :to_worker(_, :orders(_) | :samples(_)) }

test "a post that's down hears nothing and says nothing, and keeps all that it knew" {
  var simulation = under_way()
  before = simulation.post
  simulation.post_machine = failing_machine()
  simulation.tick()
  while not simulation.news.has(:post_power(:restarted)) {
    expect simulation.post == before and not simulation.packets_in_flight().any(is_from_post)
    simulation.tick()
  }

  // It may have handed out more already, in the tick when it came back.
  expect simulation.post.plan.chunks.starts_with(before.plan.chunks)
}

test "a worker that's down hears nothing and says nothing" {
  var simulation = under_way()
  before = simulation.workers
  simulation.machines = [failing_machine(), failing_machine()]
  for _ in 0..50 {
    simulation.tick()
    expect simulation.workers == before and simulation.packets_in_flight().all(is_from_post)
  }
}

test "a worker comes back from a crash knowing nothing" {
  id = each(0, 1)
  var simulation = under_way()
  simulation.machines[id] = failing_machine()
  while not simulation.news.has(:worker_power(id, :restarted)) { simulation.tick() }

  var newcomer = Worker(id, tiny_config, simulation.now)
  _ = newcomer.poll(simulation.now)
  expect simulation.workers[id] == newcomer
}

test "a worker that does nothing but restart can't hold up one that keeps running" {
  restless = each(0, 1)
  var simulation = Simulation(recorded(tiny_record), tiny_config, calm)
  reliability = Reliability { crash_rate: 10_000, max_downtime: each(1, 50) }
  simulation.tick()
  simulation.machines[restless] = Machine(reliability, random.new(1), is_doomed: false)
  expect simulation.run() == :complete
  expect simulation.events() == model.events(tiny_rule, tiny_record, plain_intake)
}

test "one worker that keeps running is enough, however often the rest restart" (seed: Int) {
  (config, fresh) = random_simulation(seed)
  var simulation = fresh, rng = random.stream(seed, 100)
  steady = rng.below(config.workers)
  for id in 0..config.workers {
    crash_rate = if id == steady { 0 } else { min(rng.below(15_000), 10_000) }

    // Most are back too soon to be taken for silent.
    max_downtime = rng.between(1, if rng.chance(0.8) { 4 } else { 200 })
    reliability = Reliability { crash_rate, max_downtime }
    simulation.machines[id] = Machine(reliability, random.stream(seed, 2 + id), is_doomed: false)
  }

  expect simulation.run() == :complete
  expect simulation.events() == expected_events(seed, simulation.record.size())
}

// From now on, the simulation takes the worker's machine for dead, and delivers nothing to it.
fn Simulation.deafen(edit self, id: WorkerId) {
  @machines[id] = Machine(calm.reliability, random.new(1), is_doomed: true)
  for now in 1..=100 { _ = @machines[id].tick(now) }
}

// Each of these workers stops hearing at its tick, but goes on working and speaking.
fn Simulation.run_with_deaf(edit self, deaf_from: [(WorkerId, Int)]) -> Outcome {
  loop {
    if @outcome() is some(outcome) { return outcome }

    for (id, from) in deaf_from {
      if @now == from { @deafen(id) }
    }

    @tick()
    for (id, from) in deaf_from {
      if @now > from { @run_worker(id) }
    }
  }
}

test "a worker that's heard but never hears the post doesn't stop the scan" {
  var simulation = Simulation(recorded(tiny_record), tiny_config, calm)
  expect simulation.run_with_deaf([(each(0, 1), each(0, 3, 6))]) == :complete
  expect simulation.events() == model.events(tiny_rule, tiny_record, plain_intake)
}

test "one worker that makes headway is enough, however the rest fail to" (seed: Int) {
  (config, fresh) = random_simulation(seed)
  var simulation = fresh, rng = random.stream(seed, 100), deaf_from = List<(WorkerId, Int)>()

  // Each of the rest may be stuck, deaf, dead or restarting, or several of those.
  steady = rng.below(config.workers)
  simulation.conditions.slow_workers = rng.between(0, config.workers - 1 - steady)
  simulation.conditions.slowdown =
    rng.between(2500, if rng.chance(0.5) { 5000 } else { 1_000_000_000 })
  for id in 0..config.workers {
    if id == steady or rng.chance(0.5) {
      simulation.machines[id] = Machine(calm.reliability, random.new(1), is_doomed: false)
    }

    if id != steady and rng.chance(0.4) { deaf_from.push((id, rng.below(300))) }
  }

  // That's less than a slow worker takes over a block, so none can be waited for.
  simulation.conditions.give_up = 4000
  expect simulation.run_with_deaf(deaf_from) == :complete
  expect simulation.events() == expected_events(seed, simulation.record.size())
}

test "workers that are all slow never lose a block's work by passing it around" (seed: Int) {
  var rng = random.new(seed)
  config = Config {
    ..tiny_config,
    workers: rng.between(1, 6),
    chunk_size: rng.between(1, 16),
    patience: rng.between(1, 1000),
  }

  slowdown = rng.between(1, 1000)
  var simulation = Simulation(recorded(tiny_record), config, Conditions {
    ..calm,
    seed,
    link: Link { ..calm.link, max_delay: 3 },
    slow_workers: config.workers,
    slowdown,
    give_up: ticks_per_block * slowdown + 50,
  })

  expect simulation.run() == :complete
  expect simulation.events() == model.events(tiny_rule, tiny_record, plain_intake)
}

test "slow workers, and those on a slow link, still share the load" {
  record = List.filled(60, tiny_record).join([])
  (slowdown, max_delay) = each((150, 1), (1, 1000))
  ticks = [1, 4].map(workers => {
    link = Link { ..calm.link, max_delay }
    conditions = Conditions { ..calm, link, slow_workers: workers, slowdown }
    var simulation = Simulation(
      recorded(record),
      Config { ..tiny_config, workers, chunk_size: 80, patience: 1_000_000 },
      conditions,
    )
    expect simulation.run() == :complete
    simulation.now
  })

  expect ticks[0] > 3 * ticks[1]
}

test "the slow workers are the highest numbered, and as slow as they're asked to be" {
  // The record is one chunk of 8 blocks, which goes to worker 0 and is never split.
  config = Config { ..tiny_config, chunk_size: 16, patience: 1_000_000 }
  slowdown = each(10, 50)
  ticks = [0, 1, 2].map(slow_workers => {
    var simulation =
      Simulation(recorded(tiny_record), config, Conditions { ..calm, slow_workers, slowdown })
    expect simulation.run() == :complete
    simulation.now
  })

  expect ticks[0] == ticks[1] and 0 < ticks[2] - 8 * ticks_per_block * slowdown <= 5
}

// Returns the ticks at which the post and each of two workers crash.
fn crash_times(seed: Int) -> List<List<Int>> {
  reliability = Reliability { crash_rate: 500, max_downtime: 1 }
  var simulation =
    Simulation(recorded(tiny_record), tiny_config, Conditions { ..calm, seed, reliability })
  var times = List.filled(3, List<Int>())
  for _ in 0..200 {
    simulation.tick()
    for item in simulation.news {
      if item is :post_power(:crashed) { times[0].push(simulation.now) }
      if item is :worker_power(id, :crashed) { times[1 + id].push(simulation.now) }
    }
  }

  times
}

test "every machine crashes at times of its own, which the seed decides" {
  expect crash_times(1) == crash_times(1) and Set.of(crash_times(1) + crash_times(2)).size == 6
}

test "a run gives up when the catalog has stood still for that long, however much is said" {
  // The worker reports in every 4 ticks, and takes 100 over a block.
  config = Config { ..tiny_config, workers: 1, chunk_size: 16 }
  plodding = Conditions { ..calm, slow_workers: 1, slowdown: 50, give_up: 110 }
  var patient = Simulation(recorded(tiny_record), config, plodding)
  expect patient.run() == :complete

  var stopped = Simulation(recorded(tiny_record), config, plodding)
  while stopped.post.catalog.frontier.at < 6 { stopped.tick() }
  last_progress = stopped.now
  stopped.conditions.slowdown = 1000
  expect stopped.run() == :stalled and stopped.now == last_progress + 110
}

test "the news tells of each tremor once, and agrees with the summary's counts" {
  (_, fresh) = random_simulation(each(0..20))
  var simulation = fresh, story = List<News>()
  expect simulation.run_and_tell((_, item) => story.push(item)) == :complete

  post = simulation.post
  expect story.filter_map(item => if item is :published(tremor) { tremor } else { none })
    == post.catalog.ended
  expect story.count(item => item is :post_power(:restarted) | :worker_power(_, :restarted))
    == simulation.restarts()
  expect story.count(item => item is :granted(_, :taken_over(_) | :relieved(_) | :won(_)))
    == post.reassigned
  expect story.count(item => item is :granted(_, :split_off(_))) == post.splits
  expect story.count(item => item is :granted(_, :fresh(_))) + post.splits == post.plan.chunks.size
}

// Returns how many bytes the rest of the run allocates.
fn Simulation.cost_of_run(edit self) -> Int {
  sim.bytes_allocated(() => { expect @run() == :complete })
}

// Returns the cost of a run on a quick link, and on one that keeps nodes repeating themselves.
fn quick_and_slow_costs(record: [Reading], config: Config) -> List<Int> {
  [1, 300].map(max_delay => {
    link = Link { ..calm.link, max_delay }
    var simulation = Simulation(recorded(record), config, Conditions { ..calm, link })
    simulation.cost_of_run()
  })
}

test "a slow link doesn't multiply the cost of a long margin" {
  rule = Rule { ..tiny_rule, long: 100_000 }
  config = Config { ..tiny_config, rule, chunk_size: 50_000, block_size: 50_000 }
  costs = quick_and_slow_costs(List.filled(200_000, some(i32(1))), config)
  expect costs[1] < 2 * costs[0]
}

test "a slow link doesn't multiply the cost of reporting many tremors" {
  config = Config { ..tiny_config, chunk_size: 100_000, block_size: 50_000 }
  costs = quick_and_slow_costs(List.filled(12_500, tiny_record).join([]), config)
  expect costs[1] < 2 * costs[0]
}

// Nodes repeat themselves until they're heard, so a cost for each repeat that grew with the samples
// or tremors in it would be multiplied by the delay.
test "faults cost only the work that's redone, and a little for each message" (seed: Int) {
  var rng = random.new(seed)
  record =
    List.filled(2500, if rng.chance(0.5) { tiny_record } else { [some(i32(1)); 16] }).join([])
  chunk_size = rng.between(record.size / 4, record.size)
  config = Config {
    rule: Rule { ..tiny_rule, long: if rng.chance(0.5) { 2 } else { rng.between(1, record.size) } },
    workers: rng.between(1, 3),
    chunk_size,
    block_size: chunk_size / rng.between(1, 8),
    patience: rng.between(100, 1000),
  }

  var faultless = Simulation(recorded(record), config, calm)
  var faulty = Simulation(recorded(record), config, Conditions {
    ..calm,
    seed,
    link: Link { loss: rng.below(40), duplication: rng.below(100), max_delay: rng.between(1, 500) },
    reliability: Reliability { crash_rate: rng.below(3), max_downtime: 100 },
  })

  cost = faulty.cost_of_run()
  fresh_starts = 1 + faulty.restarts() + faulty.post.reassigned + faulty.post.splits

  // After each of those, a block may be scanned twice: on a guess, and then on the truth.
  expect cost <= 2 * fresh_starts * faultless.cost_of_run() + 2000 * faulty.network.sent
}
