test "a missing sample has a time, but no place" {
  readings: List<Reading> = [none, 5, none, none, -7, 8, none]
  var record = Record(Intake { bridge: 2 })
  for reading in readings { record.push(reading) }

  expect record.size() == 7 and record.missing == 4 and record.timeline.places == 3
  expect [0, 1, 2].map(place => record.sample(place)) == [5, -7, 8]
  expect [0, 1, 2].map(place => record.timeline.time_of(place)) == [1, 4, 5]
}
