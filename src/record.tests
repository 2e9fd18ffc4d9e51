import ./fixtures { plain_intake, recorded }

test "a missing sample has a time, but no place" {
  readings: List<Reading> = [none, 5, none, none, -7, 8, none]
  var record = Record(Intake { ..plain_intake, bridge: 2 })
  for reading in readings { record.push(reading) }

  expect record.size() == 7 and record.missing == 4 and record.timeline.places == 3
  expect [0, 1, 2].map(place => record.sample(place)) == [5, -7, 8]
  expect [0, 1, 2].map(place => record.timeline.time_of(place)) == [1, 4, 5]
}

fn centered_by(window_size: Count, readings: [Reading]) -> List<Int> {
  record = recorded(readings, Intake { ..plain_intake, bridge: 1, center: window_size })
  List.filled_by(record.timeline.places, place => Int(record.sample(place)))
}

test "centering takes off the mean of the recorded samples before, or of those that there are" {
  expect centered_by(2, [10, 20, 40, 40, 0]) == [0, 10, 25, 10, -40]
}

test "the mean is rounded down, also below zero" {
  expect centered_by(2, [1, 2, 0]) == [0, 1, -1] and centered_by(2, [-1, -2, 0]) == [0, -1, 2]
}

test "centering steps over a short gap, and doesn't reach back past a break" {
  expect centered_by(3, [10, none, 20, none, none, 500, 510]) == [0, 10, 0, 0, 10]
}
