// Decides when a simulated computer crashes and comes back.
import random
import ./detector { Count }

pub type CrashRate = Int where 0 <= it <= 10_000  // Crashes in 10,000 ticks of running.

pub data Reliability { crash_rate: CrashRate, max_downtime: Count }

// A doomed machine dies by this tick, so that it leaves work undone even in a short run.
const last_death = 100

type State = running | down_until(Int) | dead

pub type Change = crashed | restarted | died

pub type Machine {
  reliability: Reliability,
  rng: random.Rng,
  dies_at: Int?,
  state: State,
  pub readonly restarts: Int,
}

pub fn Machine.new(reliability: Reliability, take rng: random.Rng, is_doomed: Bool) -> Machine {
  dies_at = if is_doomed { rng.between(1, last_death) } else { none }
  Machine { reliability, rng, dies_at, state: :running, restarts: 0 }
}

pub fn Machine.is_running(self) -> Bool { @state is :running }

pub fn Machine.tick(edit self, now: Int) -> Change? {
  if @dies_at == now {
    @state = :dead
    return :died
  }

  match @state {
    :running if @rng.below(10_000) < @reliability.crash_rate => {
      @state = :down_until(now + @rng.between(1, @reliability.max_downtime))
      :crashed
    }
    :down_until(time) if now >= time => {
      @state = :running
      @restarts += 1
      :restarted
    }
    :running | :down_until(_) | :dead => none
  }
}

fn history(crash_rate: CrashRate, is_doomed: Bool) -> List<Change> {
  var machine = Machine(Reliability { crash_rate, max_downtime: 1 }, random.new(1), is_doomed)
  var changes = List<Change>()
  for now in 1..=200 {
    if machine.tick(now) is some(change) { changes.push(change) }
  }

  changes
}

test "a crashed machine comes back, and a dead one doesn't" {
  expect history(0, false) == [] and history(0, true) == [:died]
  expect history(10_000, false)[..3] == [:crashed, :restarted, :crashed]
  expect history(10_000, true).last() == :died
}
