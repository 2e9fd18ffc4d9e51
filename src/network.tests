import ./record { Span }

// Sends 100 numbered packets, and returns the numbers that arrive, in order.
fn arrivals(link: Link) -> List<Int> {
  var network = Network(link, random.new(1)), numbers = List<Int>()
  for number in 0..100 {
    network.send(:to_post(number, :fetch(Span { from: 0, to: 0 })), number)
  }

  expect network.deliver(0) is none

  while network.deliver(99 + link.max_delay) is some(:to_post(number, _)) { numbers.push(number) }
  expect numbers.size == network.sent - network.lost + network.repeated
  numbers
}

test "each kind of fault happens only when it's asked for" {
  perfect = Link { loss: 0, duplication: 0, max_delay: 1 }
  all = List.filled_by(100, number => Int(number))
  expect arrivals(perfect) == all
  expect arrivals(Link { ..perfect, loss: 100 }) == []
  expect arrivals(Link { ..perfect, duplication: 100 }) == (all + all).sorted()

  delayed = arrivals(Link { ..perfect, max_delay: 9 })
  expect delayed != all and delayed.sorted() == all
}

test "faults are as common as they're asked to be, and delays no longer" {
  var network = Network(Link { loss: 20, duplication: 50, max_delay: 5 }, random.new(1))
  var delays = Set<Int>()
  for now in 0..10_000 {
    network.send(:to_post(now, :fetch(Span { from: 0, to: 0 })), now)
    while network.deliver(now) is some(:to_post(sent_at, _)) { delays.add(now - sent_at) }
  }

  expect 1850 < network.lost < 2150 and 3850 < network.repeated < 4150
  expect delays == Set.of([1, 2, 3, 4, 5])
}

test "a rate of 0 means never" {
  var network = Network(Link { loss: 0, duplication: 0, max_delay: 1 }, random.new(1))
  for now in 0..2000 {
    network.send(:to_post(0, :fetch(Span { from: 0, to: 0 })), now)
  }

  expect network.lost == 0 and network.repeated == 0
}
