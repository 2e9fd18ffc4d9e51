import ./fixtures { plain_intake, recorded, span, tiny_rule }
import ./generators { random_case }
import ./model
import ./record { Intake, Reading }

fn runs(readings: [Reading]) -> List<Span> {
  find_runs(tiny_rule, recorded(readings, Intake { ..plain_intake, bridge: 1 }), readings.size)
}

test "the samples before the windows are full are blind, however few there are" {
  expect runs([]) == [] and runs([1]) == [span(0, 1)] and runs([1, 1, 1, 1]) == [span(0, 2)]
}

test "a short gap is blind, and a break goes on being so until the windows are full again" {
  expect runs([1, 1, 1, none, 1, none, none, 1, none, 1, 1])
    == [span(0, 2), span(3, 4), span(5, 10)]
}

test "the blind runs are the model's, wherever a scan stops" (seed: Int) {
  (rule, readings, intake) = random_case(seed)
  record = recorded(readings, intake)
  for covered in 0..=readings.size {
    expect find_runs(rule, record, covered) == model.blind_runs(rule, readings[..covered], intake)
  }
}
