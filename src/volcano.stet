// Makes up a record to try the workers on: steady noise, with quakes that die away within a minute
// and tremors that go on for up to half an hour, at 100 samples a second.
import random
import ./record { Sample }

const noise = 40

// A time whose shaking goes evenly from one height to another, on top of the noise.
type Phase { length: Int, first_height: Int, last_height: Int }

pub type Volcano { rng: random.Rng, phases: Deque<Phase>, elapsed: Int }

pub fn Volcano.new(seed: Int) -> Volcano {
  Volcano { rng: random.new(seed), phases: Deque(), elapsed: 0 }
}

// Returns a calm spell, and the rise, body and decay of the event after it.
fn next_episode(edit rng: random.Rng) -> List<Phase> {
  is_quake = rng.chance(0.7)
  height = rng.between(8 * noise, if is_quake { 200 * noise } else { 20 * noise })
  body = if is_quake { rng.between(50, 1000) } else { rng.between(20_000, 180_000) }
  [
    Phase { length: rng.between(10_000, 90_000), first_height: 0, last_height: 0 },
    Phase { length: rng.between(20, 200), first_height: 0, last_height: height },
    Phase { length: body, first_height: height, last_height: height / 3 },
    Phase { length: rng.between(500, 4000), first_height: height / 3, last_height: 0 },
  ]
}

pub fn Volcano.next_sample(edit self) -> Sample {
  if @phases.is_empty() { @phases = Deque.of(next_episode(edit @rng)) }

  phase = @phases[0]
  change = (phase.last_height - phase.first_height) * @elapsed / phase.length
  height = noise + phase.first_height + change

  @elapsed += 1
  if @elapsed == phase.length {
    @phases.pop_front()
    @elapsed = 0
  }

  Sample(@rng.between(0, height) - @rng.between(0, height))
}
