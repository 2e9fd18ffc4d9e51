import ./fixtures { as_events, recorded, tiny_leg, tiny_record }
import ./model { Event }

test "legs are published in order, once, and only if they began in the right state" {
  first = tiny_leg(0, 4, none)
  second = tiny_leg(4, 8, first.open_after)
  wrong_guess = tiny_leg(4, 8, none)

  var catalog = Catalog()
  catalog.consider(second)
  expect catalog.frontier.at == 0

  for leg in [first, first, wrong_guess] { catalog.consider(leg) }
  expect catalog.frontier.at == 4
  expect as_events(recorded(tiny_record), catalog.ended, catalog.frontier.open)
    == [Event { start: 3, end: none, peak_at: 3, peak: 9 }]

  for leg in [second, second, first] { catalog.consider(leg) }
  expect catalog.frontier.at == 8
  expect as_events(recorded(tiny_record), catalog.ended, catalog.frontier.open)
    == [Event { start: 3, end: 5, peak_at: 4, peak: -12 }]
}
