// Decides when a simulated computer crashes and comes back.
import random
import ./detector { Count }

pub type CrashRate = Int where 0 <= it <= 10_000  // Crashes in 10,000 ticks of running.

pub data Reliability { crash_rate: CrashRate, max_downtime: Count }

// A doomed machine dies by this tick, so that it leaves work undone even in a short run.
const last_death = 100

type State = running | down_until(Int) | dead

pub type Change = crashed | restarted | died

pub type Machine {
  reliability: Reliability,
  rng: random.Rng,
  dies_at: Int?,
  state: State,
  pub readonly restarts: Int,
}

pub fn Machine.new(reliability: Reliability, take rng: random.Rng, is_doomed: Bool) -> Machine {
  dies_at = if is_doomed { rng.between(1, last_death) } else { none }
  Machine { reliability, rng, dies_at, state: :running, restarts: 0 }
}

pub fn Machine.is_running(self) -> Bool { @state is :running }

pub fn Machine.tick(edit self, now: Int) -> Change? {
  if @dies_at == now {
    @state = :dead
    return :died
  }

  match @state {
    :running if @rng.below(10_000) < @reliability.crash_rate => {
      @state = :down_until(now + @rng.between(1, @reliability.max_downtime))
      :crashed
    }
    :down_until(time) if now >= time => {
      @state = :running
      @restarts += 1
      :restarted
    }
    :running | :down_until(_) | :dead => none
  }
}

fn history(crash_rate: CrashRate, is_doomed: Bool) -> List<Change> {
  var machine = Machine(Reliability { crash_rate, max_downtime: 1 }, random.new(1), is_doomed)
  var changes = List<Change>()
  for now in 1..=200 {
    if machine.tick(now) is some(change) { changes.push(change) }
  }

  changes
}

test "a crashed machine comes back, and a dead one doesn't" {
  expect history(0, false) == [] and history(0, true) == [:died]
  expect history(10_000, false)[..3] == [:crashed, :restarted, :crashed]
  expect history(10_000, true).last() == :died
}

test "a doomed machine dies by tick 100, even if it's down" {
  reliability = Reliability { crash_rate: each(0, 10_000), max_downtime: 1000 }
  var machine = Machine(reliability, random.new(each(0..100)), is_doomed: true)
  for now in 1..=100 { _ = machine.tick(now) }
  for now in 101..=1200 {
    expect not machine.is_running() and machine.tick(now) is none
  }
}

test "a machine crashes as often as it's asked to, and is down for no longer" {
  var machine = Machine(Reliability { crash_rate: 500, max_downtime: 3 }, random.new(1), false)
  var crashed_at = 0, downtimes = List<Int>()
  for now in 1..=20_000 {
    change = machine.tick(now) else continue
    expect machine.is_running() == (change == :restarted)
    if change == :crashed { crashed_at = now } else { downtimes.push(now - crashed_at) }
  }

  // It runs for 20 ticks on average and is then down for 2, so it restarts about 909 times.
  expect 820 < machine.restarts < 1000 and machine.restarts == downtimes.size
  expect Set.of(downtimes) == Set.of([1, 2, 3])
}

test "a rate of 0 means never" {
  var machine = Machine(Reliability { crash_rate: 0, max_downtime: 1 }, random.new(1), false)
  for now in 1..=100_000 { _ = machine.tick(now) }
  expect machine.restarts == 0
}
