type Step = Int where 20 <= it <= 120
type Position = Int where 0 <= it < 25

fn sample_at(second: Int, volume: Volume) -> Sample {
  Sample { time: Moment.from_seconds(second), level: 0, volume }
}

fn steady(flow: Flow, count: Size) -> List<Sample> {
  List.filled_by(count, at => sample_at(5 * at, 9_000_000 + 5 * at * flow))
}

test "samples that span too little time give no rise" {
  expect rise([]) is none and rise(steady(100, 1)) is none and rise(steady(100, 4)) is none
  expect rise(steady(100, 5)) == 100
}

test "a steady flow is found exactly, however it's sampled" (flow: i32, first: Step, more: [Step]) {
  var samples: List<Sample> = [sample_at(0, 0), sample_at(first, first * flow)]
  var second: Int = first
  for step in more {
    second += step
    samples.push(sample_at(second, second * flow))
  }

  expect rise(samples) == Int(flow)
}

test "one stray echo doesn't change the rise" (at: Position, error: i32) {
  var samples = steady(-40_000, 25)
  samples[at].volume += error
  expect rise(samples) == -40_000
}

expect middle_mean([7]) == 7 and middle_mean([10, 20]) == 15
expect middle_mean([900, 1, 10]) == 10 and middle_mean([900, 10, 20, 1]) == 15
