// Starting a pump that's flagged as struggling buys no time until the level shows it.
import ./kit/logs { blocked, fill, leg, log_of }
import ./kit/monitors { played }
import ./kit/stations { Setup, p1, p2, p3, trio }
import ./reading { Reading, Running }
import ./rising_main { Share }

type RiseMm = Int where -10 <= it <= 30

// A reading, five seconds after the last.
data Step { is_on: [Bool; 3], rise: RiseMm }

// Two stations see the same water, but at one of them nobody starts P2. P3 starts first at both, so
// the inflow is held for all of the steps.
test "whatever switches, the countdowns are those of a station that doesn't start it" (
  steps: [Step; 9],
  was_on: Bool,
  is_climbing: Bool,
  shares: [Share; 2],
) {
  before: Running = if was_on { [p1, p2] } else { [p1] }
  storm = leg(before, 50, 400s, climb: if is_climbing { 6 } else { 0 })
  log = log_of([fill, blocked, leg([p1], -40, 300s), storm])
  var started = played(log, Setup { ..trio, together_percent: [shares[0], shares[1]] })
  var idle = copy started
  expect started.judge.struggling.keys() == [p2] and started.is_storm()
  expect (started.climbing_forecast() is not none) == is_climbing

  var reading = log[log.size - 1], has_run_on = was_on
  for at, step in steps {
    running = [p1, p2, p3].filter(pump => step.is_on[pump] or (at == 0 and pump == p3))
    reading = Reading { time: reading.time + 5s, level: reading.level + step.rise, running }
    has_run_on = has_run_on and running.has(p2)
    started.record(reading)
    idle.record(Reading { ..reading, running: running.filter(pump => pump != p2 or has_run_on) })

    // Outrunning the inflow is judged from the last switch, which isn't the same at both.
    if started.gauge.inflow is none or idle.gauge.inflow is none { return }
    expect started.forecast() == idle.forecast() and started.storm.warning == idle.storm.warning
    expect started.climbing_forecast() == idle.climbing_forecast()
  }
}

// With P1 alone, that's 100 L/s. In 25 seconds, twice that and a ripple come to 5,300 L.
test "the held inflow is dropped by the rise that's explained without it" {
  rise = each(100, 210, 220)
  legs = [fill, blocked, leg([p1], -40, 300s), leg([p1], 100, 200s), leg([p1, p2], rise, 25s)]
  share = each(100, 1)
  monitor = played(log_of(legs), Setup { ..trio, together_percent: [share, share] })
  expect (monitor.forecast() is not none) == (rise < 220)
}
