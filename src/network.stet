// A simulated network that loses, repeats, delays and so reorders packets, but never alters one.
import random
import ./detector { Count, Rule }
import ./protocol { Packet }
import ./record { Record }

pub type Percent = Int where 0 <= it <= 100

pub data Link { loss: Percent, duplication: Percent, max_delay: Count }

type Flight { due: Int, packet: Packet }

fn lands_first(a: Flight, b: Flight) -> Bool { a.due < b.due }

pub type Network {
  link: Link,
  rng: random.Rng,
  flights: Heap<Flight>,
  pub readonly sent: Int,
  pub readonly lost: Int,
  pub readonly repeated: Int,
}

pub spec fn Network.is_truthful(self, rule: Rule, record: Record) -> Bool {
  every flight in @flights.items() { flight.packet.is_truthful(rule, record) }
}

pub fn Network.new(link: Link, rng: random.Rng) -> Network {
  Network { link, rng, flights: Heap(), sent: 0, lost: 0, repeated: 0 }
}

pub fn Network.send(edit self, packet: Packet, now: Int) {
  claim every rule: Rule {
    every record: Record {
      if (old self).is_truthful(rule, record) and packet.is_truthful(rule, record) {
        @is_truthful(rule, record)
      }
    }
  }

  @sent += 1
  if @rng.below(100) < @link.loss {
    @lost += 1
    return
  }

  if @rng.below(100) < @link.duplication {
    @repeated += 1
    @launch(packet, now)
  }

  @launch(packet, now)
}

fn Network.launch(edit self, packet: Packet, now: Int) {
  @flights.push(Flight { due: now + @rng.between(1, @link.max_delay), packet }, lands_first)
}

// Returns the next packet that has arrived by now.
pub fn Network.deliver(edit self, now: Int) -> Packet? {
  claim every rule: Rule {
    every record: Record {
      if (old self).is_truthful(rule, record) {
        @is_truthful(rule, record)
          and if result is some(packet) { packet.is_truthful(rule, record) }
      }
    }
  }

  if (try @flights.peek()).due > now { return none }
  @flights.pop(lands_first)?.packet
}
