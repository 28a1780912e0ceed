// A level that has stopped moving never gives an all-clear.
import ./kit/logs { delayed, fill, leg, log_of }
import ./kit/monitors { new_monitor, played }
import ./kit/screens { countdown_rows, inflow_and_rows, not_moving, screen_of, tall, warning }
import ./kit/stations { Setup, p1, p2, p3, trio }
import ./kit/storms { stuck_until }
import ./reading { Reading }

type Readings = Int where 1 <= it <= 30
type RiseMm = Int where -20 <= it <= 20

// Readings five seconds apart, with the same pumps on.
data Part { is_on: [Bool; 2], readings: Readings, is_moving: Bool, rise: RiseMm }

// The water is high throughout, so the storm lasts.
test "in any storm, a level that isn't moving keeps the warning up and soon ends the countdown" (
  parts: [Part; 5],
) {
  var log = log_of([leg([p1, p2], 60, 300s)], from: 1600), monitor = played(log, trio)
  for part in parts {
    running = [p1, p2].filter(pump => part.is_on[pump])
    for _ in 0..part.readings {
      (last, was_up) = (log[log.size - 1], monitor.storm.warning == :up)
      level = (last.level + if part.is_moving { part.rise } else { 0 }).clamp(2600, 4199)
      reading = Reading { time: last.time + 5s, level, running }
      monitor.record(reading)
      if was_up and level == last.level { expect monitor.storm.warning == :up }

      // No figure may rest on a minute of such readings, even once they're over.
      log.push(reading)
      expect monitor.is_stuck() == is_still(log.last_items(13))
      if any age in 0..10 { is_still(log[..log.size - age].last_items(13)) } {
        expect monitor.gauge.inflow is none
          and monitor.climb() is none
          and monitor.forecast() is none
      }
    }
  }
}

fn is_still(readings: [Reading]) -> Bool {
  readings.all(reading => reading.level == readings[0].level and not reading.running.is_empty())
}

test "LEVEL NOT MOVING applies more than 30 mm above the floor, and below the overflow" {
  level = each(30, 31, 4199, 4200)
  monitor = played(log_of([leg([p1], 0, 60s)], from: level))
  expect monitor.is_storm() and monitor.is_stuck() == (level is 31 | 4199)
}

test "LEVEL NOT MOVING applies only in a storm, and from the very reading that begins one" {
  // The inflow is 40 L/s at first, and comes to 60 once the level has long been still.
  var monitor = new_monitor()
  for reading in log_of([leg([p1], -20, 200s), leg([p1], 0, 900s)]) {
    monitor.record(reading)
    expect monitor.is_stuck() == monitor.is_storm()
    if monitor.is_storm() { expect monitor.gauge.inflow is none }
  }

  expect monitor.is_stuck()
}

test "a storm doesn't end while the level isn't moving" {
  // The water stays below the high level, and the last figure is no storm.
  setup = Setup { ..trio, storm_inflow_lps: 70 }
  legs = [leg([p1], 20, 200s), leg([p1], -10, 500s), leg([p1], 0, 900s)]
  monitor = played(log_of(legs), setup)
  expect monitor.is_storm() and monitor.is_stuck()
}

test "neither a gap nor a clock that's set back frees the sensor" {
  still = log_of([leg([p1], 0, 60s)], from: 3000)
  expect played(still + delayed(still[..1], each(1h, 30s, -1h))).is_stuck()
}

// Its design flow begins a storm, though it moves only the 20 L/s that comes in.
test "a pump that's so blocked that it just holds the level is still flagged" {
  monitor = played(log_of([fill, leg([p2], 0, 200s)]))
  expect monitor.is_stuck() and monitor.judge.struggling.keys() == [p2]
}

test "an overflow takes the place of LEVEL NOT MOVING, and leaves the warning up" {
  stuck = screen_of(played(stuck_until(400), trio))
  expect stuck.contains(not_moving) and stuck.contains("The sensor may be stuck.")

  spill = Reading { time: Moment.from_seconds(405), level: 4200, running: [p1, p2, p3] }
  screen = screen_of(played(stuck_until(400) + [spill], trio), size: tall)
  expect screen.contains("OVERFLOWING") and not screen.contains(not_moving)
  expect screen.contains(warning) and screen.contains("The pit overflowed")
}

test "once the sensor comes free, the warning stays up until the trend is known" {
  log = stuck_until(395) + delayed(log_of([leg([p1, p2, p3], -20, 210s)], from: 2900), 400s)
  before = screen_of(played(log[..=605 / 5], trio))
  expect before.contains("│180.0 L/s") and before.contains("Inflow: trend not known")
  expect before.contains(warning)

  after = screen_of(played(log[..=610 / 5], trio))
  expect after.contains("Inflow: steady") and not after.contains(warning)
  expect countdown_rows(after) == ["holding", "4m 46s", "holding"]
}

test "a sensor that sticks in a storm leaves the warning up, and is called out after a minute" {
  second = 5 * each(300 / 5..=600 / 5)
  screen = screen_of(played(stuck_until(600)[..=second / 5], trio))
  expect screen.contains(warning) and screen.contains(not_moving) == (second >= 360)
  if second >= 360 {
    expect screen.contains("│Not known") and screen.contains("Inflow: trend not known")
    expect screen.contains("No countdown") and not screen.contains("holding")
  }
}

test "still water with every pump off is no inflow" {
  screen = screen_of(played(log_of([leg([], 0, 300s)], from: 3000), trio))
  expect screen.contains("│0.0 L/s") and screen.contains("Measured from the rise")
  expect not screen.contains(not_moving)
}

test "once the sensor comes free, the inflow starts afresh" {
  log = stuck_until(395) + delayed(log_of([leg([p1, p2, p3], 60, 80s)], from: 3600), 400s)
  freed = screen_of(played(log[..=400 / 5], trio))
  expect freed.contains(warning) and not freed.contains(not_moving) and freed.contains("│Not known")
  expect inflow_and_rows(log, trio) == "260.0: 20s not known, 8s not known, 20s not known"
}
