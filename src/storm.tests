// When a storm begins and ends.
import ./kit/logs { leg, log_of }
import ./kit/monitors { last_event, played }
import ./kit/rig { Rig }
import ./kit/screens { screen_of }
import ./kit/stations { Setup, p1, p2, twin }

test "a storm begins with heavy inflow, and ends ten minutes after it" {
  var rig = Rig.new()
  rig.run([p1], 38, 1m)
  expect not rig.monitor.is_storm()
  rig.run([p1, p2], -40, 1m)
  expect rig.monitor.is_storm() and last_event(rig.monitor) == :storm_began

  // The last heavy estimate is held for the first 50 seconds of this.
  rig.fill(10, 10m + 50s)
  expect rig.monitor.is_storm()
  rig.fill(10, 5s)
  expect not rig.monitor.is_storm() and last_event(rig.monitor) == :storm_ended
}

test "a storm begins by the inflow at the pumps' share" {
  // That's 42 L/s at 85%, and 54 L/s at 95%.
  (share, is_storm) = each((85, false), (95, true))
  log = log_of([leg([p1, p2], -60, 120s)], from: 2000)
  expect played(log, Setup { ..twin, together_percent: [share] }).is_storm() == is_storm
}

test "high water is a storm, even before there's any estimate" {
  var rig = Rig.new()
  rig.liters = 80_000
  rig.fill(0, 5s)
  expect rig.monitor.is_storm() and rig.monitor.forecast() is none
}

test "a storm with a time far in the future doesn't last until then" {
  var rig = Rig.new()
  (rig.time, rig.liters) = (Moment.from_seconds(9_000_000_000), 80_000)
  rig.fill(0, 5s)
  (rig.time, rig.liters) = (Moment.epoch(), 10_000)
  rig.fill(0, 50s)
  expect rig.monitor.is_storm()
  rig.fill(0, 5s)
  expect not rig.monitor.is_storm()
}

test "a storm isn't over just because the log was silent" {
  var rig = Rig.new()
  rig.run([p1, p2], -20, 2m)
  rig.time += 11m
  rig.run([p1, p2], -20, 5s)
  expect rig.monitor.is_storm() and last_event(rig.monitor) == :gap(11m + 5s)
}

test "there's no countdown in dry weather" {
  var rig = Rig.new()
  rig.fill(10, 100s)
  expect screen_of(rig.monitor).contains("No storm. Room for 49.0 m³ more.")
}

test "a storm isn't ruled out before the inflow is known" {
  var rig = Rig.new()
  rig.fill(200, 30s)
  expect not screen_of(rig.monitor).contains("No storm")
    and screen_of(rig.monitor).contains("Room for 44.0 m³")
}
