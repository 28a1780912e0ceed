// Starting a pump that's flagged as struggling buys no time until the level shows it.
import ./kit/logs { Leg, blocked, fill, leg, log_of }
import ./kit/monitors { played }
import ./kit/screens { countdown_text, has_line, inflow_and_rows, screen_of, warning }
import ./kit/stations { Setup, p1, p2, p3, trio, twin }
import ./reading { Reading, Running }
import ./rising_main { Share }

type RiseMm = Int where -10 <= it <= 30

// A reading, five seconds after the last.
data Step { is_on: [Bool; 3], rise: RiseMm }

// Two stations see the same water, but at one of them nobody starts P2. P3 starts first at both, so
// the inflow is held for all of the steps.
test "whatever switches, the countdowns are those of a station that leaves a struggling pump off" (
  steps: [Step; 9],
  was_on: Bool,
  is_climbing: Bool,
  shares: [Share; 2],
) {
  before: Running = if was_on { [p1, p2] } else { [p1] }
  storm = leg(before, 50, 400s, climb: if is_climbing { 6 } else { 0 })
  log = log_of([fill, blocked, leg([p1], -40, 300s), storm])
  var started = played(log, Setup { ..trio, together_percent: [shares[0], shares[1]] })
  var idle = copy started
  expect started.judge.struggling.keys() == [p2] and started.is_storm()
  expect (started.climbing_forecast() is not none) == is_climbing

  var reading = log[log.size - 1], has_run_on = was_on
  for at, step in steps {
    running = [p1, p2, p3].filter(pump => step.is_on[pump] or (at == 0 and pump == p3))
    reading = Reading { time: reading.time + 5s, level: reading.level + step.rise, running }
    has_run_on = has_run_on and running.has(p2)
    started.record(reading)
    idle.record(Reading { ..reading, running: running.filter(pump => pump != p2 or has_run_on) })

    // Outrunning the inflow is judged from the last switch, which isn't the same at both.
    if started.gauge.inflow is none or idle.gauge.inflow is none { return }
    expect started.forecast() == idle.forecast() and started.storm.warning == idle.storm.warning
    expect started.climbing_forecast() == idle.climbing_forecast()
  }
}

// With P1 alone, that's 100 L/s. In 25 seconds, twice that and a ripple come to 5,300 L.
test "the held inflow is dropped by the rise that's explained without a struggling pump" {
  rise = each(100, 210, 220)
  legs = [fill, blocked, leg([p1], -40, 300s), leg([p1], 100, 200s), leg([p1, p2], rise, 25s)]
  share = each(100, 1)
  monitor = played(log_of(legs), Setup { ..trio, together_percent: [share, share] })
  expect (monitor.forecast() is not none) == (rise < 220)
}

test "every pump on leaves out a struggling pump that's off, and says so" {
  screen = screen_of(played(log_of([fill, blocked, leg([p1], -40, 300s), leg([p1], 30, 300s)])))
  expect has_line(screen, ["P2", "off", "STRUGGLING"]) and screen.contains("90.0 L/s")
  expect has_line(screen, ["As things stand", "13m 53s"])
  expect has_line(screen, ["With one pump lost", "4m 37s"])
  expect has_line(screen, ["With every pump on (P2 left out)", "13m 53s"])
}

test "a struggling pump that's running still counts" {
  legs = [fill, blocked, leg([p1, p2], -40, 300s), leg([p1, p2], 30, 300s)]
  screen = screen_of(played(log_of(legs)))
  expect has_line(screen, ["P2", "ON", "STRUGGLING"]) and screen.contains("150.0 L/s")
  expect has_line(screen, ["With every pump on", "13m 53s"]) and not screen.contains("left out")
}

// P2 is flagged, and then joins P1 at second 1005, which changes nothing in the water.
fn futile_start() -> List<Reading> {
  flagged = [leg([], 20, 200s), blocked, leg([p1], -40, 275s)]
  log_of(flagged + [leg([p1], 100, 330s), leg([p1, p2], 100, 55s)], from: 400)
}

test "starting a struggling pump leaves the warning up" {
  log = futile_start()[..=each(1000 / 5..=1060 / 5)]
  expect screen_of(played(log, trio)).contains(warning)
}

test "a struggling pump that starts is left out of every row until the inflow has a new figure" {
  (second, rows) = each(
    (1005, "160.0: 1m 20s, 50s, 6m 40s"),
    (1020, "160.0: 1m 05s, 40s, 5m 25s"),
    (1050, "160.0: 35s, 21s, 2m 55s"),
    (1060, "220.0: 25s, 15s, 2m 05s"),
  )

  log = futile_start()[..=second / 5]
  expect inflow_and_rows(log, trio) == rows
  expect screen_of(played(log, trio)).contains("(P2 left out)") == (second < 1060)
}

test "if a struggling pump that has just started is the only one on, there's none to lose" {
  log = log_of([fill, blocked, leg([p1], -40, 300s), leg([], 60, 300s), leg([p2], 60, 5s)])
  expect inflow_and_rows(log, twin) == "60.0: 4m 21s, 4m 21s, holding"
  expect screen_of(played(log)).contains("With one pump lost (none counts)")
}

// Each start alone is by P1 or by P2, and is blocked or not.
test "every pump on counts just the pumps that are on or whose last start was good" (
  starts: [(Bool, Bool); 4],
  is_on: [Bool; 2],
) {
  var legs: List<Leg> = [fill], is_blocked = [false, false]
  for (is_second, fails_to_pump) in starts {
    pump = if is_second { p2 } else { p1 }
    is_blocked[pump] = fails_to_pump
    legs.extend(
      if fails_to_pump {
        [leg([pump], 20, 200s), leg([p1, p2], -40, 300s), fill]
      } else {
        [leg([pump], -40, 100s), leg([pump], -40, 100s), fill]
      }
    )
  }

  // It ends with an inflow of 180 L/s, at 3.400 m, where there's room for 8,000 L.
  running = [p1, p2].filter(pump => is_on[pump])
  rise = 180 - 60 * running.size
  legs.extend([leg([p1, p2], 360 - 3 * rise, 50s), leg(running, rise, 150s)])
  screen = screen_of(played(log_of(legs)))

  idle = [p1, p2].filter(pump => is_blocked[pump] and not is_on[pump])
  names = idle.map(pump => "P{pump + 1}").join(", ")
  title = if idle.is_empty() { "With every pump on  " } else { "pump on ({names} left out)" }
  expect has_line(screen, [title, countdown_text(8000 / (60 + 60 * idle.size))])
}

test "a pump that's left out is named if there's room, and is always counted" (extra: u8) {
  name = "泵".repeat(extra % 16) + "2"
  columns = each(52, 76, 80, 120)
  log = log_of([fill, blocked, leg([p1], -40, 300s), leg([p1], 30, 300s)])
  screen = screen_of(played(log, twin.with_name(p2, name)), size: (columns, 24))

  // The panel's border and the countdown take 13 columns, and the rest of the title takes 30.
  width = if columns == 120 { 72 } else { 52 }
  shown = if 2 * (extra % 16) + 1 <= width - 43 { name } else { "1 pump" }
  expect has_line(screen, ["With every pump on ({shown} left out)", "13m 53s"])
}
