// A level that has stopped moving never gives an all-clear.
import ./legs { leg, log_of, p1, p2, played, trio_source }
import ./monitor { Reading }

type Readings = Int where 1 <= it <= 30
type RiseMm = Int where -20 <= it <= 20

// Readings five seconds apart, with the same pumps on.
data Part { is_on: [Bool; 2], readings: Readings, is_moving: Bool, rise: RiseMm }

// The water is high throughout, so the storm lasts.
test "in any storm, a level that isn't moving keeps the warning up and soon ends the countdown" (
  parts: [Part; 5],
) {
  var log = log_of([leg([p1, p2], 300, 6)], from: 1600), monitor = played(log, trio_source).monitor
  for part in parts {
    running = [p1, p2].filter(pump => part.is_on[pump])
    for _ in 0..part.readings {
      (last, was_up) = (log[log.size - 1], monitor.warning == :up)
      level = (last.level + if part.is_moving { part.rise } else { 0 }).clamp(2600, 4199)
      reading = Reading { time: last.time + 5s, level, running }
      monitor.record(reading)
      if was_up and level == last.level { expect monitor.warning == :up }

      // No figure may rest on a minute of such readings, even once they're over.
      log.push(reading)
      if any age in 0..10 { is_still(log[..log.size - age].last_items(13)) } {
        expect monitor.inflow is none and monitor.climb() is none and monitor.forecast() is none
      }
    }
  }
}

fn is_still(readings: [Reading]) -> Bool {
  readings.all(reading => reading.level == readings[0].level and not reading.running.is_empty())
}
