import ./kit/monitors { last_event, played }
import ./kit/rig { Rig }
import ./kit/stations { Setup, p1, p2, twin }
import ./kit/storms {
  climb_after_blockage, climb_with_start, easing_storm, fast_climb, slow_climb, steady_after_gap,
}

test "losing a pump means losing the strongest one that's running" {
  expect Forecast.of(6000, 100, Capacity.of([30, 50, 90], [100, 100], [0, 1], Set())) == Forecast {
    as_things_stand: :overflow_in(300),
    with_one_lost: :overflow_in(85),
    lost: 1,
    with_every_pump: :holding,
    left_out: [],
  }
}

test "pumps that just keep up are holding, until one is lost" {
  found = Forecast.of(6000, 60, Capacity.of([30, 30], [100], [0, 1], Set()))
  expect found.as_things_stand == :holding and found.with_one_lost == :overflow_in(200)
}

test "with every pump off there's none to lose" {
  found = Forecast.of(6000, 60, Capacity.of([30], [], [], Set()))
  expect found.lost is none and found.with_one_lost == :overflow_in(100)
}

test "each row counts its pumps at the share for their number" {
  found = Forecast.of(
    6000,
    400,
    Capacity.of([100, 200, 100, 100, 100], [90, 80, 70, 60], [0, 1, 2], Set.of([4])),
  )
  expect found.as_things_stand == :overflow_in(6000 / (400 - 320))
  expect found.with_one_lost == :overflow_in(6000 / (400 - 180))
  expect found.with_every_pump == :overflow_in(6000 / (400 - 350))
}

test "a struggling pump that's counted on is in the number that sets the share" {
  found = Forecast.of(6000, 200, Capacity.of([100, 100], [85], [0, 1], Set.of([1])))
  expect found.with_every_pump == :overflow_in(200)
}

test "with every pump left out, none is counted on" {
  found = Forecast.of(6000, 200, Capacity.of([100, 100], [85], [], Set.of([0, 1])))
  expect found.with_every_pump == :overflow_in(30)
}

test "losing a pump buys no time, even if the shares have fewer pumps move more" {
  // Three move 150, and two would move 200.
  growth = each(none, Growth { per_minute: 60, seconds: 600 })
  found = Forecast.of(6000, 180, Capacity.of([100, 100, 100], [100, 50], [0, 1, 2], Set()), growth)
  expect found.as_things_stand == :overflow_in(if growth is none { 200 } else { 83 })
  expect found.with_one_lost == found.as_things_stand
}

test "every pump on goes by its own share, even if that's less than is moved now" {
  found = Forecast.of(6000, 180, Capacity.of([100, 100, 100], [100, 50], [0, 1], Set()))
  expect found.as_things_stand == :holding and found.with_every_pump == :overflow_in(200)
}

test "the pit overflows when the countdown said that it would" {
  var rig = Rig.new()
  rig.run([p1, p2], 20, 5m)
  expect rig.monitor.forecast()?.as_things_stand == :overflow_in(2200)
  expect rig.monitor.forecast()?.with_one_lost == :overflow_in(440)

  rig.run([p1], 100, 435s)
  expect not rig.monitor.is_spilling()
    and rig.monitor.forecast()?.as_things_stand == :overflow_in(5)
  rig.run([p1], 100, 5s)
  expect rig.monitor.is_spilling() and last_event(rig.monitor) == :overflowed
}

test "a pump that trips shortens the countdown at the very next reading" {
  var rig = Rig.new()
  rig.run([p1, p2], 20, 5m)
  rig.run([p1], 100, 5s)
  expect rig.monitor.forecast()?.as_things_stand == :overflow_in(435)
}

test "the worst pump to lose goes by its rating and not its design" {
  var rig = Rig.new()
  rig.cycle(p2, 50)
  rig.run([p1, p2], 20, 2m)
  expect rig.monitor.forecast()?.lost == p1
}

// Whether the three countdowns are within 4% of these seconds, where none is "holding".
fn are_near(forecast: Forecast?, seconds: [Int?; 3]) -> Bool {
  found = forecast else return false
  rows = [found.as_things_stand, found.with_one_lost, found.with_every_pump]
  every row in 0..3 {
    match (rows[row], seconds[row]) {
      (:overflow_in(left), some(right)) => (left - right).abs() * 100 <= 4 * right
      (:holding, none) => true
      else => false
    }
  }
}

test "a storm that's building has its climbing countdowns" {
  expect are_near(played(fast_climb()).climbing_forecast(), [169, 100, 169])
  expect are_near(played(slow_climb()).climbing_forecast(), [400, 216, 892])
  expect are_near(played(climb_with_start(200s)).climbing_forecast(), [721, 338, 721])
}

test "climbing countdowns allow for the time that the inflow has been held" {
  expect are_near(played(climb_with_start(20s)).climbing_forecast(), [878, 394, 878])
}

test "climbing countdowns allow for the shorter lag of a spell's first rate" {
  // The inflow is 105 L/s, so the pumps keep up for 150 s, and there's room for 24,870 L.
  expect are_near(played(climb_with_start(50s)).climbing_forecast(), [855, 387, 855])
}

test "climbing countdowns allow for the lag when readings are missing" {
  (from, to) = each((285, 380), (305, 400))
  log = slow_climb().filter(reading => not from <= reading.time.seconds() < to)
  expect are_near(played(log).climbing_forecast(), [400, 216, 892])
}

test "the inflow stops growing after climb_seconds" {
  monitor = played(slow_climb(), Setup { ..twin, climb_seconds: 150 })
  expect are_near(monitor.climbing_forecast(), [456, 218, none])
}

test "a struggling pump that's off is left out of a climbing countdown too" {
  expect are_near(played(climb_after_blockage()).climbing_forecast(), [424, 232, 424])
}

test "there's no climbing countdown unless the inflow is climbing" {
  expect played(each(easing_storm(), steady_after_gap(560), steady_after_gap(900)))
      .climbing_forecast()
    is none
}
