// A filling with a sample at each step, whose volume is a function of the second.
fn filling(length: Duration, step: Duration, volume: fn(Int) -> Int) -> Spell {
  var spell = Spell.new([], Sample { time: Moment.epoch(), level: 0, volume: volume(0) })
  for count in 1..=length / step {
    time = Moment.epoch() + step * count
    spell.add(Sample { time, level: 0, volume: volume(time.seconds()) }, 30s)
  }

  spell
}

test "what happens while the flow settles is left out" {
  spell = filling(50s, 5s, second => 1000 * second + 50_000 * min(second, 30))
  expect spell.opening_rise() == 1000 and spell.recent_rise() == 1000
  expect filling(45s, 5s, second => 1000 * second).recent_rise() is none
}

test "the opening keeps the first rate, and the recent one follows a change" {
  spell = filling(10m, 5s, second => 1000 * second + 4000 * max(second - 300, 0))
  expect spell.opening_rise() == 1000 and spell.recent_rise() == 5000
}

test "a log that's slower than the window still has rates" {
  spell = filling(20m, 5m, second => 700 * second)
  expect spell.opening_rise() == 700 and spell.recent_rise() == 700
}

test "a fast log and a long spell take no more memory" {
  spell = filling(10m, 100ms, second => second)
  expect spell.opening.size == 121 and spell.recent.size == 121
}
