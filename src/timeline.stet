// Converts between times, which count all of a record's lines, and places, which count only those
// that the detector reads. A gap takes the same small room here however long it is.

// From this place to the next run's, each place is one time later than the one before.
data Run { place: Size, time: Size }

pub type Timeline {
  pub readonly size: Size,                    // How many times have passed,
  pub readonly places: Size,                  // how many of them have a place,
  pub readonly times: ProofOnly<List<Size>>,  // and which those are.
  runs: List<Run>,
}
  claim @times.size == @places <= @size and every time in @times { time < @size }
  claim every j in 0..@times.size {
    every i in 0..j { @times[i] < @times[j] }
  }
  claim @runs.size > 0 and @runs[0].place == 0
  claim every run in @runs { run.time <= @size }
  claim @size - @runs[@runs.size - 1].time == @places - @runs[@runs.size - 1].place
  claim every n, run in @runs { run.is_right(@runs.get(n + 1)?.place else @places, @times) }

spec fn Run.is_right(self, end: Int, times: [Size]) -> Bool {
  @place <= end <= times.size
    and (every place in @place..end { times[place] == @time + place - @place })
    and (every place, time in times { (place < @place) == (time < @time) })
}

Timeline is Equal {
  fn equals(self, other: Timeline) -> Bool { @size == other.size and @runs == other.runs }
}

pub spec fn Timeline.places_before(self, at: Int) -> Size {
  claim result <= @places
  claim every place, time in @times { (place < result) == (time < at) } by {
    earlier_times_come_first(@times, at)
  }

  @times.count(time => time < at)
}

proof fn earlier_times_come_first(times: [Size], at: Int) {
  require every j in 0..times.size {
    every i in 0..j { times[i] < times[j] }
  }

  claim every place, time in times { (place < times.count(each => each < at)) == (time < at) }

  if times.size > 0 { earlier_times_come_first(times[..times.size - 1], at) }
}

pub fn Timeline.new() -> Timeline {
  claim result.size == 0

  Timeline { size: 0, places: 0, times: proof_only([]), runs: [Run { place: 0, time: 0 }] }
}

// Gives the next time a place.
pub fn Timeline.keep(edit self) {
  claim @size == old @size + 1 and @times == old @times + [old @size]

  @times = proof_only(@times + [@size])
  @places += 1
  @size += 1
}

// Lets the next time pass without one.
pub fn Timeline.skip(edit self) {
  claim @size == old @size + 1 and @times == old @times

  @size += 1
  last = @runs.size - 1
  if @runs[last].place == @places {
    @runs[last].time = @size
  } else {
    @runs.push(Run { place: @places, time: @size })
  }
}

pub fn Timeline.time_of(self, place: Size) -> Size {
  require place < @places
  claim result == @times[place]

  run = @runs[@runs.partition_point(each => each.place <= place) - 1]
  run.time + place - run.place
}

// Returns the first place at this time or later, which is also how many come before it.
pub fn Timeline.place_at(self, at: Size) -> Size {
  claim result == @places_before(at)

  next = @runs.partition_point(run => run.time <= at)
  if next == 0 { return 0 }

  run = @runs[next - 1]
  min(run.place + at - run.time, @runs.get(next)?.place else @places)
}

test "times and places convert as a plain list of the kept times would have it" (
  are_kept: List<Bool>,
) {
  var timeline = Timeline(), times = List<Int>()
  for time, is_kept in are_kept {
    if is_kept {
      timeline.keep()
      times.push(time)
    } else {
      timeline.skip()
    }
  }

  expect timeline.size == are_kept.size and timeline.places == times.size
  for place, time in times { expect timeline.time_of(place) == time }
  for at in 0..=timeline.size {
    expect timeline.place_at(at) == times.count(time => time < at)
  }
}
