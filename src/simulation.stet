// Runs the post and the workers on a simulated network, a tick at a time. The seed decides every
// fault, so a run can be repeated exactly.
import random
import ./detector { Count }
import ./network { Link, Network }
import ./post { Post }
import ./protocol { Config, Packet }
import ./record { Sample }
import ./worker { Worker }

const ticks_per_block = 2

pub data Conditions {
  seed: Int,
  link: Link,
  deadline: Size?,  // The run stops at this tick,
  give_up: Count,   // or when the catalog has stood still for this many.
}

pub type Outcome = complete | out_of_time | stalled

pub type Simulation {
  pub readonly record: List<Sample>,
  conditions: Conditions,
  pub readonly now: Int,
  pub readonly network: Network,
  pub readonly post: Post,
  workers: List<Worker>,
  last_progress_at: Int,
}

pub fn Simulation.new(
  take record: List<Sample>,
  config: Config,
  conditions: Conditions,
) -> Simulation {
  Simulation {
    record,
    conditions,
    now: 0,
    network: Network(conditions.link, random.stream(conditions.seed, 0)),
    post: Post(config),
    workers: List.filled_by(config.workers, id => Worker(id, config)),
    last_progress_at: 0,
  }
}

// Returns none while the run should go on.
pub fn Simulation.outcome(self) -> Outcome? {
  if @post.catalog.frontier.at == @record.size { return :complete }
  if @conditions.deadline is some(deadline) and @now >= deadline { return :out_of_time }
  if @now - @last_progress_at >= @conditions.give_up { :stalled } else { none }
}

pub fn Simulation.run(edit self) -> Outcome {
  loop {
    if @outcome() is some(outcome) { return outcome }
    @tick()
  }
}

pub fn Simulation.tick(edit self) {
  @now += 1
  published = @post.catalog.frontier.at
  while @network.deliver(@now) is some(packet) { @hand_over(packet) }
  if @post.catalog.frontier.at > published { @last_progress_at = @now }

  for id in 0..@workers.size { @run_worker(id) }
}

fn Simulation.hand_over(edit self, packet: Packet) {
  match packet {
    :to_worker(id, message) => @workers[id].receive(message)
    :to_post(sender, message) => {
      reply = @post.receive(@record, sender, message)
      @network.send(:to_worker(sender, reply), @now)
    }
  }
}

fn Simulation.run_worker(edit self, id: Size) {
  if @now % ticks_per_block == 0 { _ = @workers[id].work() }
  for packet in @workers[id].poll(@now) { @network.send(packet, @now) }
}
