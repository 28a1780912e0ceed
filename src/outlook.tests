// What the screen says about the inflow and the countdowns.
import ./kit/logs { blocked, delayed, fill, leg, log_of, run }
import ./kit/monitors { played }
import ./kit/rig { Rig }
import ./kit/screens {
  countdown_rows, countdown_text, has_line, inflow_and_rows, screen_of, smallest, tall,
}
import ./kit/stations { Setup, p1, p2, trio, twin }
import ./kit/storms {
  climb_after_blockage, climb_with_start, easing_storm, fast_climb, in_storm, slow_climb,
  steady_after_gap,
}

test "the screen says what the inflow rests on at each stage of a cycle" {
  var rig = Rig.new()
  expect screen_of(rig.monitor).contains("NO READINGS YET")
    and screen_of(rig.monitor).contains("Not known")
  rig.fill(12)
  expect screen_of(rig.monitor).contains("12.0 L/s")
    and screen_of(rig.monitor).contains("with every pump off")
  expect not screen_of(rig.monitor).contains("earlier pump ratings")

  rig.run([p1], -40, 10s)
  expect has_line(screen_of(rig.monitor), ["12.0 L/s", "held for 10s"])
  expect screen_of(rig.monitor).contains("earlier pump ratings")
  rig.run([p1], -40, 2m)
  expect has_line(screen_of(rig.monitor), ["20.0 L/s", "design flow used for P1"])
  expect screen_of(rig.monitor).contains("so it rests on earlier pump ratings")

  rig.fill(12, 10s)
  expect screen_of(rig.monitor).contains("20.0 L/s")
    and screen_of(rig.monitor).contains("earlier pump ratings")
  rig.fill(12, 1m)
  expect not screen_of(rig.monitor).contains("earlier pump ratings")
}

test "a countdown that counts on a design flow says so while the inflow is held" {
  var rig = Rig.new()
  rig.fill(120, 1m)
  rig.run([p1], 60, 10s)
  expect has_line(screen_of(rig.monitor), ["120.0 L/s", "held for 10s", "design flow used for P1"])
}

type Steps = Int where 1 <= it <= 30

test "the screen says just when a running pump is unrated" (spells: [(Bool, Bool, Steps); 8]) {
  var rig = Rig.new()
  for (p1_is_on, p2_is_on, steps) in spells {
    running = [p1, p2].filter(pump => if pump == p1 { p1_is_on } else { p2_is_on })
    rig.run(running, 40 - running.sum(pump => 60 + 20 * pump) / 2, 5s * steps)
    is_unrated = running.any(pump => not rig.monitor.judge.ratings[pump].is_measured())
    expect screen_of(rig.monitor).contains("design flow")
      == (is_unrated and rig.monitor.gauge.inflow is not none)
  }
}

test "runback doesn't drop the inflow that's held" {
  screen = screen_of(played(log_of([fill, run, leg([], 70, 20s)])))
  expect screen.contains("Pit 0.94 m") and has_line(screen, ["20.0 L/s", "held for 25s"])
  expect screen.contains("rests on earlier pump ratings") and not screen.contains("Not known")
}

test "the inflow is shown with its climb" {
  (log, inflow, climb) = each(
    (fast_climb(), "168.0 L/s", "climbing 12.0 L/s a minute"),
    (slow_climb(), "94.0 L/s", "climbing 6.0 L/s a minute"),
    (climb_with_start(20s), "93.5 L/s  held", "climbing 6.0 L/s a minute"),
    (climb_with_start(200s), "114.0 L/s", "climbing 6.0 L/s a minute"),
    (log_of([fill, leg([p2], 20, 100s)]), "80.0 L/s", "steady"),
    (easing_storm(), "156.0 L/s", "easing 6.0 L/s a minute"),
    (steady_after_gap(500), "Not known", "trend not known"),
    (steady_after_gap(560), "110.0 L/s", "trend not known"),
    (steady_after_gap(900), "110.0 L/s", "steady"),
  )

  screen = screen_of(played(log))
  expect screen.contains("│{inflow}") and screen.contains("Inflow: {climb} ")
}

test "after a day's silence the inflow isn't known, and what was noticed before has a date" {
  late = Reading { time: Moment.from_seconds(1000) + 25h, level: 1000, running: [] }
  screen = screen_of(played(log_of([fill, run, fill]) + [late], trio), size: tall)
  expect screen.contains("│Not known") and screen.contains("Waiting for a run of steady readings.")
  expect screen.contains("01:16:40 There was no reading for 25h 00m")
  expect screen.contains("1970-01-01 P1 ran alone and moved 60.0 L/s")
}

type Rise = Int where 1 <= it <= 40

type Age = Int where 0 <= it <= 600

test "each row has its own countdown, rounded down" (half_rise: Rise, age: Age) {
  var rig = Rig.new()
  rise = 2 * half_rise + 80
  rig.run([p1], rise, 2m)
  room = 100_000 - rig.liters
  screen = screen_of(rig.monitor, 1s * age)
  expect has_line(screen, ["As things stand", countdown_text(room / rise - age)])
  expect has_line(screen, ["With one pump lost (P1)", countdown_text(room / (rise + 60) - age)])
  expect has_line(screen, ["With every pump on", countdown_text(room / (rise - 80) - age)])
}

// Rounding the levels leaves a few of these a second under the true times, which forecast.tests
// has.
test "each row has a second countdown while the inflow climbs" {
  (log, rows) = each(
    (fast_climb(), ["4m 30s 2m 49s", "2m 00s 1m 39s", "4m 30s 2m 49s"]),
    (slow_climb(), ["11m 45s 6m 40s", "4m 15s 3m 36s", "holding 14m 52s"]),
    (climb_with_start(200s), ["holding 12m 00s", "8m 01s 5m 37s", "holding 12m 00s"]),
    (climb_after_blockage(), ["12m 44s 7m 04s", "4m 36s 3m 52s", "12m 44s 7m 04s"]),
  )

  screen = screen_of(played(log), size: each((80, 24), smallest, (120, 40)))
  expect countdown_rows(screen).join(", ") == rows.join(", ")
}

test "the second column is empty while the inflow is steady or easing" {
  expect countdown_rows(screen_of(played(easing_storm()))) == ["8m 33s", "3m 12s", "8m 33s"]
  expect countdown_rows(screen_of(played(steady_after_gap(900))))
    == ["holding", "5m 20s", "holding"]
  blocked_start = screen_of(played(log_of([fill, leg([p2], 20, 100s)])))
  expect countdown_rows(blocked_start) == ["20m 00s", "5m 00s", "holding"]
}

test "the second column says so while the trend isn't known" {
  expect countdown_rows(screen_of(played(steady_after_gap(560))))
    == ["holding not known", "4m 12s not known", "holding not known"]
}

test "the second column runs on between readings, and old ones don't show that it's holding" {
  monitor = played(slow_climb(), Setup { ..twin, climb_seconds: 150 })
  expect countdown_rows(screen_of(monitor))
    == ["11m 45s 7m 36s", "4m 15s 3m 38s", "holding holding"]
  expect screen_of(monitor, 180s).contains("NOT CURRENT")
  expect countdown_rows(screen_of(monitor, 180s))
    == ["8m 45s 4m 36s", "1m 15s 38s", "not known not known"]
}

test "the rows' titles are shortened to make room for both columns" {
  // After a gap, the trend isn't known.
  later = delayed(log_of([leg(each([], [p1]), 0, 55s)], from: 3000), 1h)
  monitor = played(log_of([fill, blocked]) + later)
  screen = screen_of(monitor, 3m, smallest)
  lost = if monitor.is_on(p1) { "With one pump lost (P1) " } else { "One pump lost (none is on) " }

  expect screen.contains(lost)
    and screen.contains("Every pump on (P2 left out) not known    not known")
}

test "a storm has its countdowns, which run on between readings" {
  screen = screen_of(in_storm(), 3s)
  expect has_line(screen, ["As things stand", "36m 37s"])
  expect has_line(screen, ["With one pump lost (P2)", "7m 17s"])
}

test "a countdown of more than a day says just that" {
  log = List.filled_by(6, at => {
    Reading { time: Moment.from_seconds(120 * at), level: 3000 + at, running: [] }
  })

  expect inflow_and_rows(log, trio) == "0.1: over a day, over a day, holding"
}

test "old readings are called old, and their countdowns run out" {
  expect not screen_of(in_storm(), 2m).contains("NOT CURRENT")
  screen = screen_of(in_storm(), 10m)
  expect screen.contains("NOT CURRENT: the last reading is 10m 00s old")
  expect has_line(screen, ["As things stand", "26m 40s"]) and has_line(screen, ["lost", "due now"])
}

test "old readings don't show that the pumps are holding" {
  var rig = Rig.new()
  rig.run([p1, p2], -10, 5m)
  expect has_line(screen_of(rig.monitor), ["As things stand", "holding"])
  expect has_line(screen_of(rig.monitor, 3m), ["As things stand", "not known"])
}

test "readings from the future add no time" {
  screen = screen_of(in_storm(), -2h)
  expect screen.contains("readings are 2h 00m ahead") and screen.contains("36m 40s")
}

test "an overflow is announced" {
  var rig = Rig.new()
  rig.run([p1, p2], 200, 5m)
  expect screen_of(rig.monitor).contains("OVERFLOWING")
    and screen_of(rig.monitor).contains("can't be seen")
}
