// Runs the post and the workers on a simulated network, a tick at a time. The seed decides every
// fault, so a run can be repeated exactly.
import random
import ./detector { Count }
import ./machine { Machine, Reliability }
import ./network { Link, Network }
import ./news { News }
import ./post { Post }
import ./protocol { Config, Packet, ToPost, ToWorker, WorkerId }
import ./record { Record }
import ./worker { Worker }

const ticks_per_block = 2

pub data Conditions {
  seed: Int,
  link: Link,
  reliability: Reliability,
  dead_workers: Size,  // This many, counting from the first, stop for good early in the run.
  slow_workers: Size,  // This many, counting from the last,
  slowdown: Count,     // take this many times as long over a block.
  deadline: Size?,     // The run stops at this tick,
  give_up: Count,      // or when the catalog has stood still for this many.
}

pub type Outcome = complete | out_of_time | stalled

pub type Simulation {
  pub readonly record: Frozen<Record>,
  pub readonly config: Config,
  conditions: Conditions,
  pub readonly now: Int,
  pub readonly network: Network,
  pub readonly post: Post,
  post_machine: Machine,
  workers: List<Worker>,
  machines: List<Machine>,  // One for each worker.
  last_progress_at: Int,
  pub readonly news: List<News>,  // What happened in the last tick.
}
  claim @machines.size == @workers.size
  // After every tick, the catalog is what a single pass finds in the samples that it covers.
  claim @post.catalog.matches_single_pass(@config.rule, @record)
  claim @network.is_truthful(@config.rule, @record)
  claim every worker in @workers { worker.is_sound(@config.rule, @record) }
  // A finished or interrupted tremor is never changed or withdrawn.
  claim every method { (old @post.catalog.ended).is_prefix_of(@post.catalog.ended) }
  claim every method { identical(@record, old @record) and @config == old @config }

pub fn Simulation.new(
  record: Frozen<Record>,
  config: Config,
  conditions: Conditions,
) -> Simulation {
  claim identical(result.record, record) and result.config == config

  Simulation {
    record,
    config,
    conditions,
    now: 0,
    network: Network(conditions.link, random.stream(conditions.seed, 0)),
    post: Post(config),
    post_machine: Machine(
      conditions.reliability,
      random.stream(conditions.seed, 1),
      is_doomed: false,
    ),
    workers: List.filled_by(config.workers, id => Worker(id, config)),
    machines: List.filled_by(config.workers, id => {
      rng = random.stream(conditions.seed, 2 + id)
      Machine(conditions.reliability, rng, is_doomed: id < conditions.dead_workers)
    }),
    last_progress_at: 0,
    news: [],
  }
}

pub fn Simulation.restarts(self) -> Int {
  @post_machine.restarts + @machines.sum(machine => machine.restarts)
}

// Returns none while the run should go on.
pub fn Simulation.outcome(self) -> Outcome? {
  if @post.catalog.frontier.at == @record.size() { return :complete }
  if @conditions.deadline is some(deadline) and @now >= deadline { return :out_of_time }
  if @now - @last_progress_at >= @conditions.give_up { :stalled } else { none }
}

pub fn Simulation.run(edit self) -> Outcome {
  @run_and_tell((_, _) => {})
}

// Calls `tell` with each piece of news, and its tick.
pub fn Simulation.run_and_tell(edit self, tell: fn(Int, News)) -> Outcome {
  claim (result is :complete) == (@post.catalog.frontier.at == @record.size())

  loop {
    if @outcome() is some(outcome) { return outcome }
    @tick()
    for item in @news { tell(@now, item) }
  }
}

pub fn Simulation.tick(edit self) {
  // A node whose machine is down takes in nothing, and its work and its clock stand still.
  claim if not @post_machine.is_running() { identical(@post, old @post) }
  claim every id, machine in @machines {
    if not machine.is_running() { identical(@workers[id], (old @workers)[id]) }
  }

  @now += 1
  @news.clear()
  @crash_and_restart()
  if @post_machine.is_running() { @post.tick() }

  while @network.deliver(@now) is some(packet) {
    match packet {
      :to_worker(id, message) => if @machines[id].is_running() { @tell_worker(id, message) }
      :to_post(sender, message) => if @post_machine.is_running() { @tell_post(sender, message) }
    }
  }

  for id in 0..@workers.size {
    if @machines[id].is_running() { @run_worker(id) }
  }
}

// A worker has no disk, so it comes back knowing nothing.
fn Simulation.crash_and_restart(edit self) {
  claim every id, machine in @machines {
    is_back = machine.is_running() and not (old @machines)[id].is_running()
    identical(@workers[id], if is_back { Worker(id, @config, @now) } else { (old @workers)[id] })
  }

  if @post_machine.tick(@now) is some(change) { @news.push(:post_power(change)) }

  for id in 0..@machines.size {
    change = @machines[id].tick(@now) else continue
    @news.push(:worker_power(id, change))
    if change is :restarted { @workers[id] = Worker(id, @config, @now) }
  }
}

fn Simulation.tell_worker(edit self, id: WorkerId, message: ToWorker) {
  proved require message.is_truthful(@record)

  @workers[id].receive(message)
  if message is :handoff(handoff) and handoff.open is some(tremor) {
    @news.push(:handed_tremor(id, handoff.at, tremor))
  }
}

fn Simulation.tell_post(edit self, sender: WorkerId, message: ToPost) {
  proved require message.is_truthful(@config.rule, @record)

  covered = @post.catalog.frontier.at
  published = @post.catalog.ended.size
  answer = @post.receive(@record, sender, message)
  @network.send(:to_worker(sender, answer.reply), @now)

  if @post.catalog.frontier.at > covered { @last_progress_at = @now }
  for tremor in @post.catalog.ended[published..] { @news.push(:published(tremor)) }
  if answer.grant is some(grant) { @news.push(:granted(sender, grant)) }
}

fn Simulation.run_worker(edit self, id: Size) {
  is_slow = @workers.size - id <= @conditions.slow_workers
  step_ticks = if is_slow { ticks_per_block * @conditions.slowdown } else { ticks_per_block }
  if @now % step_ticks == 0 { _ = @workers[id].work() }
  for packet in @workers[id].poll(@now) { @network.send(packet, @now) }
}
