// How the inflow is estimated, and for how long an estimate is held.
import ./kit/logs { leg, log_of }
import ./kit/monitors { inflow_of, played }
import ./kit/rig { Rig }
import ./kit/stations { Setup, p1, p2, twin }
import ./monitor { Monitor }

test "inflow is measured while the pit fills" {
  var rig = Rig.new()
  rig.fill(12, 50s)
  expect inflow_of(rig.monitor) is none
  rig.fill(12, 5s)
  expect inflow_of(rig.monitor) == (12_000, :measured)
}

test "while pumps run, the inflow is the rise plus their ratings" {
  var rig = Rig.new()
  rig.run([p1], -40, 2m)
  expect inflow_of(rig.monitor) == (20_000, :from_ratings)
  rig.run([p1, p2], 10, 2m)
  expect inflow_of(rig.monitor) == (150_000, :from_ratings)
}

test "a pump that beats its rating doesn't make the inflow negative" {
  var rig = Rig.new()
  rig.run([p1], -70, 2m)
  expect inflow_of(rig.monitor) == (0, :from_ratings)
}

test "later inflow rests on the measured rating" {
  var rig = Rig.new()
  rig.cycle(p1, 44)
  rig.run([p1], -10, 1m)
  expect inflow_of(rig.monitor) == (34_000, :from_ratings)
}

test "the same inflow is found at every depth of a shaped pit" {
  station = Station.sample()
  var monitor = Monitor.new(station), level = 0
  for second in 0..=2400 by 5 {
    while station.pit.volume(level) < 20_000 * second { level += 1 }
    monitor.record(Reading { time: Moment.from_seconds(second), level, running: [] })
    if second >= 55 {
      expect monitor.gauge.inflow is some(found) and 19_700 < found.flow < 20_300
    }
  }

  expect level > 4000
}

test "an estimate keeps its basis while the flow settles" {
  var rig = Rig.new()
  rig.run([p1], -40, 2m)
  rig.fill(18, 50s)
  expect inflow_of(rig.monitor) == (20_000, :from_ratings)
  rig.fill(18, 5s)
  expect inflow_of(rig.monitor) == (18_000, :measured)
}

test "an estimate isn't held for long if the pumps keep switching" {
  var rig = Rig.new()
  rig.fill(12)
  for _ in 0..5 {
    rig.run([p1], -40, 30s)
    rig.fill(40, 30s)
  }

  expect inflow_of(rig.monitor) is none
}

test "no estimate is carried over a gap, or a clock that's set back" {
  var rig = Rig.new()
  rig.fill(12)
  rig.time += each(116s, -1h, -6s)
  rig.fill(30, 5s)
  expect inflow_of(rig.monitor) is none
  rig.fill(30, 1m)
  expect inflow_of(rig.monitor) == (30_000, :measured)
}

test "a level that stands at the overflow isn't taken for no inflow" {
  var rig = Rig.new()
  rig.liters = each(100_000, 130_000)
  rig.fill(0)
  expect inflow_of(rig.monitor) is none
}

test "a cloudburst that starts one pump after another isn't said to be holding" {
  var rig = Rig.new()
  rig.fill(18)
  rig.run([p1], 400 - 60, 20s)
  for _ in 0..10 {
    rig.run([p1, p2], 400 - 140, 5s)
    expect rig.monitor.forecast()?.as_things_stand != :holding
  }
}

test "a cloudburst between two slow readings isn't said to be holding" {
  var rig = Rig.new()
  rig.fill(18)
  rig.time += 55s
  rig.liters += 55 * each(60, 300)
  rig.run([p1, p2], 0, 5s)
  expect rig.monitor.forecast() is none
}

test "a countdown is held through a start while the water rises about as it said" {
  var rig = Rig.new()
  rig.run([p1], 160 - 60, 2m)
  rise = each(20, 46, 48)
  rig.run([p1, p2], rise, 50s)
  expect (rig.monitor.forecast() is not none) == (rise < 48)
}

test "on a shared main, a countdown is held while the water rises as the pumps' share explains" {
  // Against 160 L/s, two pumps at 85% explain a rise of 58 L/s.
  rise = each(60, 120, 130)
  log = log_of([leg([p1], 100, 120s), leg([p1, p2], rise, 45s)])
  monitor = played(log, Setup { ..twin, together_percent: [85] })
  expect (monitor.forecast() is not none) == (rise < 130)
}
