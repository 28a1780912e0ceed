import ./rig { Rig, a, b }

test "losing a pump means losing the strongest one that's running" {
  expect Forecast.of(6000, 100, [30, 50, 90], [0, 1], Set()) == Forecast {
    as_things_stand: :overflow_in(300),
    with_one_lost: :overflow_in(85),
    lost: 1,
    with_every_pump: :holding,
    left_out: [],
  }
}

test "pumps that just keep up are holding, until one is lost" {
  found = Forecast.of(6000, 60, [30, 30], [0, 1], Set())
  expect found.as_things_stand == :holding and found.with_one_lost == :overflow_in(200)
}

test "with every pump off there's none to lose" {
  found = Forecast.of(6000, 60, [30], [], Set())
  expect found.lost is none and found.with_one_lost == :overflow_in(100)
}

test "the pit overflows when the countdown said that it would" {
  var rig = Rig.new()
  rig.run([a, b], 20, 5m)
  expect rig.monitor.forecast()?.as_things_stand == :overflow_in(2200)
  expect rig.monitor.forecast()?.with_one_lost == :overflow_in(440)

  rig.run([a], 100, 435s)
  expect not rig.monitor.is_spilling()
    and rig.monitor.forecast()?.as_things_stand == :overflow_in(5)
  rig.run([a], 100, 5s)
  expect rig.monitor.is_spilling() and rig.last_event() == :overflowed
}

test "a pump that trips shortens the countdown at the very next reading" {
  var rig = Rig.new()
  rig.run([a, b], 20, 5m)
  rig.run([a], 100, 5s)
  expect rig.monitor.forecast()?.as_things_stand == :overflow_in(435)
}

test "the worst pump to lose goes by its rating and not its design" {
  var rig = Rig.new()
  rig.cycle(b, 50)
  rig.run([a, b], 20, 2m)
  expect rig.monitor.forecast()?.lost == a
}

test "a storm begins with heavy inflow, and ends ten minutes after it" {
  var rig = Rig.new()
  rig.run([a], 38, 1m)
  expect not rig.monitor.is_storm()
  rig.run([a, b], -40, 1m)
  expect rig.monitor.is_storm() and rig.last_event() == :storm_began

  // The last heavy estimate is held for the first 50 seconds of this.
  rig.fill(10, 10m + 50s)
  expect rig.monitor.is_storm()
  rig.fill(10, 5s)
  expect not rig.monitor.is_storm() and rig.last_event() == :storm_ended
}

test "high water is a storm, even before there's any estimate" {
  var rig = Rig.new()
  rig.liters = 80_000
  rig.fill(0, 5s)
  expect rig.monitor.is_storm() and rig.monitor.forecast() is none
}

test "a storm with a time far in the future doesn't last until then" {
  var rig = Rig.new()
  (rig.time, rig.liters) = (Moment.from_seconds(9_000_000_000), 80_000)
  rig.fill(0, 5s)
  (rig.time, rig.liters) = (Moment.epoch(), 10_000)
  rig.fill(0, 50s)
  expect rig.monitor.is_storm()
  rig.fill(0, 5s)
  expect not rig.monitor.is_storm()
}

test "a cloudburst that starts one pump after another isn't said to be holding" {
  var rig = Rig.new()
  rig.fill(18)
  rig.run([a], 400 - 60, 20s)
  for _ in 0..10 {
    rig.run([a, b], 400 - 140, 5s)
    expect rig.monitor.forecast()?.as_things_stand != :holding
  }
}

test "a cloudburst between two slow readings isn't said to be holding" {
  var rig = Rig.new()
  rig.fill(18)
  rig.time += 55s
  rig.liters += 55 * each(60, 300)
  rig.run([a, b], 0, 5s)
  expect rig.monitor.forecast() is none
}

test "a countdown is held through a start while the water rises about as it said" {
  var rig = Rig.new()
  rig.run([a], 160 - 60, 2m)
  rise = each(20, 46, 48)
  rig.run([a, b], rise, 50s)
  expect (rig.monitor.forecast() is not none) == (rise < 48)
}

test "a storm isn't over just because the log was silent" {
  var rig = Rig.new()
  rig.run([a, b], -20, 2m)
  rig.time += 11m
  rig.run([a, b], -20, 5s)
  expect rig.monitor.is_storm() and rig.last_event() == :gap(11m + 5s)
}
