import ./kit/logs { Leg, blocked, delayed, fill, leg, log_of, run, storm_on_p1 }
import ./kit/monitors { new_monitor, played }
import ./kit/rig { Rig }
import ./kit/screens {
  countdown_rows, countdown_text, has_line, inflow_and_rows, not_moving, render, screen_of, tall,
  warning,
}
import ./kit/stations { PumpSetup, Setup, deep, p1, p2, p3, pumps_of, tank, trio, twin }
import ./kit/storms {
  climb_after_blockage, climb_with_start, easing_storm, fast_climb, slow_climb, steady_after_gap,
}
import ./pit { Surveyed }
import ./reading { Reading }
import ./station { Station }
import ./units { Level, max_level }

// The inflow is 160 L/s, against both pumps.
fn in_storm() -> Monitor {
  var rig = Rig.new()
  rig.run([p1, p2], 20, 5m)
  rig.monitor
}

test "the screen says what the inflow rests on at each stage of a cycle" {
  var rig = Rig.new()
  expect screen_of(rig.monitor).contains("NO READINGS YET")
    and screen_of(rig.monitor).contains("Not known")
  rig.fill(12)
  expect screen_of(rig.monitor).contains("12.0 L/s")
    and screen_of(rig.monitor).contains("with every pump off")
  expect not screen_of(rig.monitor).contains("earlier pump ratings")

  rig.run([p1], -40, 10s)
  expect has_line(screen_of(rig.monitor), ["12.0 L/s", "held for 10s"])
  expect screen_of(rig.monitor).contains("earlier pump ratings")
  rig.run([p1], -40, 2m)
  expect has_line(screen_of(rig.monitor), ["20.0 L/s", "design flow used for P1"])
  expect screen_of(rig.monitor).contains("so it rests on earlier pump ratings")

  rig.fill(12, 10s)
  expect screen_of(rig.monitor).contains("20.0 L/s")
    and screen_of(rig.monitor).contains("earlier pump ratings")
  rig.fill(12, 1m)
  expect not screen_of(rig.monitor).contains("earlier pump ratings")
}

test "a countdown that counts on a design flow says so while the inflow is held" {
  var rig = Rig.new()
  rig.fill(120, 1m)
  rig.run([p1], 60, 10s)
  expect has_line(screen_of(rig.monitor), ["120.0 L/s", "held for 10s", "design flow used for P1"])
}

test "runback doesn't drop the inflow that's held" {
  screen = screen_of(played(log_of([fill, run, leg([], 70, 20s)])))
  expect screen.contains("Pit 0.94 m") and has_line(screen, ["20.0 L/s", "held for 25s"])
  expect screen.contains("rests on earlier pump ratings") and not screen.contains("Not known")
}

test "the inflow is shown with its climb" {
  (log, inflow, climb) = each(
    (fast_climb(), "168.0 L/s", "climbing 12.0 L/s a minute"),
    (slow_climb(), "94.0 L/s", "climbing 6.0 L/s a minute"),
    (climb_with_start(20s), "93.5 L/s  held", "climbing 6.0 L/s a minute"),
    (climb_with_start(200s), "114.0 L/s", "climbing 6.0 L/s a minute"),
    (log_of([fill, leg([p2], 20, 100s)]), "80.0 L/s", "steady"),
    (easing_storm(), "156.0 L/s", "easing 6.0 L/s a minute"),
    (steady_after_gap(500), "Not known", "trend not known"),
    (steady_after_gap(560), "110.0 L/s", "trend not known"),
    (steady_after_gap(900), "110.0 L/s", "steady"),
  )

  screen = screen_of(played(log))
  expect screen.contains("│{inflow}") and screen.contains("Inflow: {climb} ")
}

test "no size of window shows the inflow without its basis" (columns: u8, rows: u8) {
  screen = screen_of(in_storm(), 1h, (Int(columns), Int(rows)))
  expect screen.contains("160.0") == screen.contains("rests on earlier pump ratings")
  expect screen.contains("160.0") == (columns >= 52 and rows >= 21)
}

test "no size of window shows old figures without saying so" (columns: u8, rows: u8) {
  screen = screen_of(in_storm(), 3m, (Int(columns), Int(rows)))
  is_shown = screen.contains("160.0")
  expect screen.contains("NOT CURRENT") == is_shown
  expect has_line(screen, ["As things stand", "33m 40s"]) == is_shown
  expect has_line(screen, ["With one pump lost", "4m 20s"]) == is_shown
}

type Rise = Int where 1 <= it <= 40
type Age = Int where 0 <= it <= 600

test "each row has its own countdown, rounded down" (half_rise: Rise, age: Age) {
  var rig = Rig.new()
  rise = 2 * half_rise + 80
  rig.run([p1], rise, 2m)
  room = 100_000 - rig.liters
  screen = screen_of(rig.monitor, 1s * age)
  expect has_line(screen, ["As things stand", countdown_text(room / rise - age)])
  expect has_line(screen, ["With one pump lost (P1)", countdown_text(room / (rise + 60) - age)])
  expect has_line(screen, ["With every pump on", countdown_text(room / (rise - 80) - age)])
}

// Rounding the levels leaves a few of these a second under the true times, which forecast.tests
// has.
test "each row has a second countdown while the inflow climbs" {
  (log, rows) = each(
    (fast_climb(), ["4m 30s 2m 49s", "2m 00s 1m 39s", "4m 30s 2m 49s"]),
    (slow_climb(), ["11m 45s 6m 40s", "4m 15s 3m 36s", "holding 14m 52s"]),
    (climb_with_start(200s), ["holding 12m 00s", "8m 01s 5m 37s", "holding 12m 00s"]),
    (climb_after_blockage(), ["12m 44s 7m 04s", "4m 36s 3m 52s", "12m 44s 7m 04s"]),
  )

  screen = screen_of(played(log), size: each((80, 24), (min_columns, min_rows), (120, 40)))
  expect countdown_rows(screen).join(", ") == rows.join(", ")
}

test "the second column is empty while the inflow is steady or easing" {
  expect countdown_rows(screen_of(played(easing_storm()))) == ["8m 33s", "3m 12s", "8m 33s"]
  expect countdown_rows(screen_of(played(steady_after_gap(900))))
    == ["holding", "5m 20s", "holding"]
  blocked_start = screen_of(played(log_of([fill, leg([p2], 20, 100s)])))
  expect countdown_rows(blocked_start) == ["20m 00s", "5m 00s", "holding"]
}

test "it says so while the trend isn't known" {
  expect countdown_rows(screen_of(played(steady_after_gap(560))))
    == ["holding not known", "4m 12s not known", "holding not known"]
}

test "it runs on between readings, and old ones don't show that it's holding" {
  monitor = played(slow_climb(), Setup { ..twin, climb_seconds: 150 })
  expect countdown_rows(screen_of(monitor))
    == ["11m 45s 7m 36s", "4m 15s 3m 38s", "holding holding"]
  expect screen_of(monitor, 180s).contains("NOT CURRENT")
  expect countdown_rows(screen_of(monitor, 180s))
    == ["8m 45s 4m 36s", "1m 15s 38s", "not known not known"]
}

test "the rows' titles are shortened to make room for both columns" {
  // After a gap, the trend isn't known.
  later = delayed(log_of([leg(each([], [p1]), 0, 55s)], from: 3000), 1h)
  monitor = played(log_of([fill, blocked]) + later)
  screen = screen_of(monitor, 3m, (min_columns, min_rows))
  lost = if monitor.is_on(p1) { "With one pump lost (P1) " } else { "One pump lost (none is on) " }

  expect screen.contains(lost)
    and screen.contains("Every pump on (P2 left out) not known    not known")
}

test "the warning is at the top just while it's up" {
  (log, is_up) = each(
    (fast_climb(), true),
    (slow_climb(), false),
    (steady_after_gap(560), true),
    (steady_after_gap(900), false),
  )
  screen = screen_of(played(log), each(0s, 1h))
  expect screen.contains(warning) == is_up and screen.lines()[1].contains(warning) == is_up
}

// In a storm, the sensor sticks at second 300. If it's freed, that's at second 400.
fn sticking(is_freed: Bool = false) -> List<Reading> {
  all: List<Size> = [p1, p2, p3]
  log = log_of([leg(all, 60, 300s), leg(all, 0, 300s)], from: 1200)
  if not is_freed { return log }
  log[..400 / 5] + delayed(log_of([leg(all, 60, 80s)], from: 3600), 400s)
}

test "a sensor that sticks in a storm leaves the warning up, and is called out after a minute" {
  second = 5 * each(300 / 5..=600 / 5)
  screen = screen_of(played(sticking()[..=second / 5], trio))
  expect screen.contains(warning) and screen.contains(not_moving) == (second >= 360)
  if second >= 360 {
    expect screen.contains("│Not known") and screen.contains("Inflow: trend not known")
    expect screen.contains("No countdown") and not screen.contains("holding")
  }
}

test "still water with every pump off is no inflow" {
  screen = screen_of(played(log_of([leg([], 0, 300s)], from: 3000), trio))
  expect screen.contains("│0.0 L/s") and screen.contains("Measured from the rise")
  expect not screen.contains(not_moving)
}

test "once the sensor comes free, the inflow starts afresh" {
  log = sticking(is_freed: true)
  freed = screen_of(played(log[..=400 / 5], trio))
  expect freed.contains(warning) and not freed.contains(not_moving) and freed.contains("│Not known")
  expect inflow_and_rows(log, trio) == "260.0: 20s not known, 8s not known, 20s not known"
}

test "no size of window leaves out that the level isn't moving" (columns: u8, rows: u8) {
  size = each((Int(columns), Int(rows)), (min_columns + columns % 32, min_rows + rows % 4))
  screen = screen_of(played(sticking(), trio), each(0s, 1h), size)
  expect screen.contains(not_moving) == (size.0 >= min_columns and size.1 >= min_rows)
}

// The owner's cases for a shared main, where two pumps move 85% of their sum and three move 70%.
const shared_main = Setup { ..trio, together_percent: [85, 70] }

test "three pumps move their share, and the two that are left move theirs" {
  log = log_of([leg([p1, p2, p3], 20, 300s)], from: 2000)
  expect inflow_and_rows(log, shared_main) == "160.0: 13m 20s, 4m 35s, 13m 20s"
  expect inflow_and_rows(log, each(trio, Setup { ..trio, together_percent: [100, 100] }))
    == "220.0: 13m 20s, 2m 40s, 13m 20s"
}

test "a third pump that wouldn't be enough on a shared main is warned of" {
  log = log_of([leg([p1, p2], 60, 300s)], from: 1200)
  expect inflow_and_rows(log, shared_main) == "162.0: 3m 20s, 1m 57s, 9m 05s"
  expect screen_of(played(log, shared_main)).contains(warning)
  expect inflow_and_rows(log, trio) == "180.0: 3m 20s, 1m 40s, holding"
  expect not screen_of(played(log, trio)).contains(warning)
}

test "a pump alone on a shared main moves its whole rating" {
  log = log_of([leg([p3], 70, 300s)], from: 500)
  expect inflow_and_rows(log, shared_main) == "150.0: 3m 48s, 1m 46s, 26m 40s"
}

test "the second column goes by the shares too" {
  log = log_of([leg([p1, p2, p3], 0, 300s, climb: 12)], from: 2000)
  expect inflow_and_rows(log, shared_main) == "188.0: 4m 30s 2m 49s, 2m 31s 1m 58s, 4m 30s 2m 49s"
  expect screen_of(played(log, shared_main)).contains("climbing 12.0 L/s a minute")
}

test "a pump that's left out isn't in the number that sets the share" {
  log = log_of([fill, blocked, leg([p1], -40, 300s), leg([p1], 70, 300s)])
  expect inflow_and_rows(log, shared_main) == "130.0: 3m 05s, 1m 40s, 19m 41s"
  screen = screen_of(played(log, shared_main))
  expect has_line(screen, ["P2", "STRUGGLING"]) and screen.contains("(P2 left out)")
}

test "the share is of the ratings as they were measured" {
  log = log_of([fill, leg([p1], -20, 400s), fill, leg([p1, p3], 30, 300s)])
  expect inflow_and_rows(log, shared_main) == "132.0: 9m 26s, 3m 04s, 47m 13s"
  expect has_line(screen_of(played(log, shared_main)), ["P1", "40.0", "WEAK "])
}

test "all of it shows at 80 by 24, with old readings and three pumps" {
  three = Setup { pumps: pumps_of([60, 60, 1]) }
  screen = screen_of(played(fast_climb(), three), 121s)
  expect screen.contains(warning) and screen.contains("NOT CURRENT: the last reading is 2m 01s old")
  expect screen.contains("climbing 12.0 L/s a minute") and screen.contains("earlier pump ratings")
  expect countdown_rows(screen) == ["2m 29s 48s", "due now due now", "2m 35s 49s"]
  expect ["P1", "P2", "P3"].all(name => has_line(screen, [name, "not rated"]))
  expect screen.contains("Every pump may not be enough")
}

test "no size of window leaves out the climb, a column or a warning" (columns: u8, rows: u8) {
  size = each((Int(columns), Int(rows)), (min_columns + columns % 32, min_rows + rows % 4))
  (age, silence) = each((121s, "is 2m 01s old"), (-3599s, "are 59m 59s ahead"))
  screen = screen_of(played(climb_after_blockage()), age, size)
  if not screen.contains("94.0 L/s") { return }
  expect screen.contains(warning) and screen.contains(silence)
  expect screen.contains("climbing 6.0 L/s a minute") and screen.contains("(P2 left out)")
  expect countdown_rows(screen)[2] == if age > 0s { "10m 43s 5m 03s" } else { "12m 44s 7m 04s" }
}

test "every pump on leaves out a struggling pump that's off, and says so" {
  screen = screen_of(played(log_of([fill, blocked, leg([p1], -40, 300s), leg([p1], 30, 300s)])))
  expect has_line(screen, ["P2", "off", "STRUGGLING"]) and screen.contains("90.0 L/s")
  expect has_line(screen, ["As things stand", "13m 53s"])
  expect has_line(screen, ["With one pump lost", "4m 37s"])
  expect has_line(screen, ["With every pump on (P2 left out)", "13m 53s"])
}

test "a struggling pump that's running still counts" {
  legs = [fill, blocked, leg([p1, p2], -40, 300s), leg([p1, p2], 30, 300s)]
  screen = screen_of(played(log_of(legs)))
  expect has_line(screen, ["P2", "ON", "STRUGGLING"]) and screen.contains("150.0 L/s")
  expect has_line(screen, ["With every pump on", "13m 53s"]) and not screen.contains("left out")
}

// P2 is flagged, and then joins P1 at second 1005, which changes nothing in the water.
fn futile_start() -> List<Reading> {
  flagged = [leg([], 20, 200s), blocked, leg([p1], -40, 275s)]
  log_of(flagged + [leg([p1], 100, 330s), leg([p1, p2], 100, 55s)], from: 400)
}

test "starting a struggling pump leaves the warning up" {
  log = futile_start()[..=each(1000 / 5..=1060 / 5)]
  expect screen_of(played(log, trio)).contains(warning)
}

test "it's left out of every row until the inflow has a new figure" {
  (second, rows) = each(
    (1005, "160.0: 1m 20s, 50s, 6m 40s"),
    (1020, "160.0: 1m 05s, 40s, 5m 25s"),
    (1050, "160.0: 35s, 21s, 2m 55s"),
    (1060, "220.0: 25s, 15s, 2m 05s"),
  )

  log = futile_start()[..=second / 5]
  expect inflow_and_rows(log, trio) == rows
  expect screen_of(played(log, trio)).contains("(P2 left out)") == (second < 1060)
}

test "if it's the only pump that's on, there's none to lose" {
  log = log_of([fill, blocked, leg([p1], -40, 300s), leg([], 60, 300s), leg([p2], 60, 5s)])
  expect inflow_and_rows(log, twin) == "60.0: 4m 21s, 4m 21s, holding"
  expect screen_of(played(log)).contains("With one pump lost (none counts)")
}

test "old lines that are sent again don't clear a blocked pump's flag" {
  log = log_of([fill, leg([p2], -40, 200s), fill, blocked] + storm_on_p1)
  resent = log[..=1395 / 5] + log[..=1000 / 5] + log[1400 / 5..]
  screen = screen_of(played(resent, trio))
  expect has_line(screen, ["P2", "60.0", "STRUGGLING"]) and screen.contains(warning)
  expect inflow_and_rows(resent, trio) == "160.0: 40s, 25s, 3m 20s"
}

test "one line that's dated far ahead doesn't stop later flags" {
  var log = log_of([fill, blocked] + storm_on_p1)
  log[100 / 5].time = time.parse("2099-01-01T00:00:00Z") else panic("it's a time")
  screen = screen_of(played(log, trio))
  expect has_line(screen, ["P2", "STRUGGLING"]) and screen.contains(warning)
}

// Each start alone is by P1 or by P2, and is blocked or not.
test "every pump on counts just the pumps that are on or whose last start was good" (
  starts: [(Bool, Bool); 4],
  is_on: [Bool; 2],
) {
  var legs: List<Leg> = [fill], is_blocked = [false, false]
  for (is_second, fails_to_pump) in starts {
    pump = if is_second { p2 } else { p1 }
    is_blocked[pump] = fails_to_pump
    legs.extend(
      if fails_to_pump {
        [leg([pump], 20, 200s), leg([p1, p2], -40, 300s), fill]
      } else {
        [leg([pump], -40, 100s), leg([pump], -40, 100s), fill]
      }
    )
  }

  // It ends with an inflow of 180 L/s, at 3.400 m, where there's room for 8,000 L.
  running = [p1, p2].filter(pump => is_on[pump])
  rise = 180 - 60 * running.size
  legs.extend([leg([p1, p2], 360 - 3 * rise, 50s), leg(running, rise, 150s)])
  screen = screen_of(played(log_of(legs)))

  idle = [p1, p2].filter(pump => is_blocked[pump] and not is_on[pump])
  names = idle.map(pump => "P{pump + 1}").join(", ")
  title = if idle.is_empty() { "With every pump on  " } else { "pump on ({names} left out)" }
  expect has_line(screen, [title, countdown_text(8000 / (60 + 60 * idle.size))])
}

test "a pump that's left out is named if there's room, and is always counted" (extra: u8) {
  name = "泵".repeat(extra % 16) + "2"
  columns = each(52, 76, 80, 120)
  log = log_of([fill, blocked, leg([p1], -40, 300s), leg([p1], 30, 300s)])
  screen = screen_of(played(log, twin.with_name(p2, name)), size: (columns, 24))

  // The panel's border and the countdown take 13 columns, and the rest of the title takes 30.
  width = if columns == 120 { 72 } else { 52 }
  shown = if 2 * (extra % 16) + 1 <= width - 43 { name } else { "1 pump" }
  expect has_line(screen, ["With every pump on ({shown} left out)", "13m 53s"])
}

test "the picture stops when the readings do" {
  monitor = in_storm()
  time = monitor.last?.time else panic("it has had a reading")
  age = each(2m, 3m)
  plant = Simulation.new(Station.sample(), time + 1h, 0)  // It has no reading for an hour.
  var state = App { monitor, source: :demo(plant), now: time + age }
  state.tick(0s, state.now)
  expect state.beat == if age == 2m { 1 } else { 0 }
}

test "there's no countdown in dry weather" {
  var rig = Rig.new()
  rig.fill(10, 100s)
  expect screen_of(rig.monitor).contains("No storm. Room for 49.0 m³ more.")
}

test "a storm isn't ruled out before the inflow is known" {
  var rig = Rig.new()
  rig.fill(200, 30s)
  expect not screen_of(rig.monitor).contains("No storm")
    and screen_of(rig.monitor).contains("Room for 44.0 m³")
}

test "a storm has its countdowns, which run on between readings" {
  screen = screen_of(in_storm(), 3s)
  expect has_line(screen, ["As things stand", "36m 37s"])
  expect has_line(screen, ["With one pump lost (P2)", "7m 17s"])
}

test "old readings are called old, and their countdowns run out" {
  expect not screen_of(in_storm(), 2m).contains("NOT CURRENT")
  screen = screen_of(in_storm(), 10m)
  expect screen.contains("NOT CURRENT: the last reading is 10m 00s old")
  expect has_line(screen, ["As things stand", "26m 40s"]) and has_line(screen, ["lost", "due now"])
}

test "old readings don't show that the pumps are holding" {
  var rig = Rig.new()
  rig.run([p1, p2], -10, 5m)
  expect has_line(screen_of(rig.monitor), ["As things stand", "holding"])
  expect has_line(screen_of(rig.monitor, 3m), ["As things stand", "not known"])
}

test "readings from the future add no time" {
  screen = screen_of(in_storm(), -2h)
  expect screen.contains("readings are 2h 00m ahead") and screen.contains("36m 40s")
}

test "an overflow is announced" {
  var rig = Rig.new()
  rig.run([p1, p2], 200, 5m)
  expect screen_of(rig.monitor).contains("OVERFLOWING")
    and screen_of(rig.monitor).contains("can't be seen")
}

test "a pump shows no figure until it has been rated" {
  var rig = Rig.new()
  rig.cycle(p1, 57)
  rig.run([p2], -60, 5s)
  expect has_line(screen_of(rig.monitor), ["P1 ", "off", "57.0  95", "good"])
  expect has_line(screen_of(rig.monitor), ["P2 ", "ON", "-   -", "not rated"])
  expect screen_of(rig.monitor).contains("P1 ran alone and moved 57.0 L/s")
}

test "a sound pump that empties the pit in a short trial isn't rated or flagged" {
  narrow = Setup { ..trio, pit: tank(2, 2, height_m: 5) }
  rise = leg([], 10, 200s)
  emptied = [rise, leg([p1], -140, 40s), leg([p1], -100, 5s), leg([p1], 0, 15s), rise]
  screen = screen_of(played(log_of(emptied, from: 410), narrow))
  expect has_line(screen, ["P1", "-   -", "not rated"]) and not screen.contains("flagged")
  expect screen.contains("P1 not rated: the pit was empty")

  deeper = screen_of(played(log_of([rise, leg([p1], -140, 60s), rise]), narrow))
  expect has_line(deeper, ["P1", "60.0 100", "good"])
}

test "a pump that loses strength is flagged on the screen" {
  var rig = Rig.new()
  for output in [60, 60, 60, 52, 52] { rig.cycle(p1, output) }
  expect has_line(screen_of(rig.monitor), ["P1 ", "WEAKENING"])
    and screen_of(rig.monitor).contains("P1 is weakening")
  for output in [44, 44] { rig.cycle(p1, output) }
  expect has_line(screen_of(rig.monitor), ["P1 ", "WEAK "])
    and screen_of(rig.monitor).contains("1 flagged")
}

test "runback and a struggling start are shown together" {
  var rig = Rig.new()
  rig.fill(20)
  rig.run([p2], 10, 3m)
  rig.fill(60, 25s)
  rig.fill(20)
  expect has_line(screen_of(rig.monitor), ["P2 ", "STRUGGLING, RUNBACK"])
  expect screen_of(rig.monitor).contains("800 L ran back after P2 stopped")
}

test "each kind of flag is counted, in case its pump is scrolled out of sight" {
  var rig = Rig.new()
  rig.fill(20)
  expect not screen_of(rig.monitor).contains("flagged")
  match each(0..3) {
    0 => for output in [60, 60, 60, 52, 52] { rig.cycle(p1, output) }
    1 => rig.run([p1], 20, 3m)
    else => {
      rig.run([p1], -40, 3m)
      rig.fill(60, 25s)
      rig.fill(20)
    }
  }

  expect screen_of(rig.monitor).contains("1 flagged")
}

test "the volume on the screen follows the pit's shape" {
  // The cone holds 6.3 m³, the cylinder 20.4 m³, and the box above them 20 m³ a meter.
  (level, text) = each((1000, "1.00 m, 6.3 m³"), (3000, "26.7 m³"), (3500, "36.7 m³"))
  var monitor = Monitor.new(Station.sample())
  monitor.record(Reading { time: Moment.epoch(), level, running: [] })
  expect has_line(screen_of(monitor), ["Pit", text])
}

data Demo { state: App, session: ui.Session }

fn Demo.new() -> Demo {
  Demo { state: App.demo(Moment.from_seconds(1_800_000_000)), session: ui.Session.new((80, 24)) }
}

// Types the keys, lets some real time pass, and returns the screen.
fn Demo.press(edit self, keys: Str, wait: Duration = 0s) -> Text {
  @session.send_keys(keys)
  var screen = render(edit @session, edit @state)
  for _ in 0..wait / tick {
    @session.advance(tick)
    screen = render(edit @session, edit @state)
  }

  screen
}

test "the demo opens with a worn pump and a bad valve already found" {
  var demo = Demo.new()
  screen = demo.press("")
  expect has_line(screen, ["P2", "WEAKENING"]) and has_line(screen, ["P3", "good, RUNBACK"])
}

test "Tab lets the arrows scroll what has been noticed" {
  var demo = Demo.new()
  expect not demo.press("").contains("P2 is weakening")
  var is_found = false
  _ = demo.press("\t")
  for _ in 0..20 {
    if demo.press("\x1b[B").contains("P2 is weakening") { is_found = true }
  }

  expect is_found and demo.state.selected == 0
}

test "the demo can be paused and sped up" {
  var demo = Demo.new()
  expect demo.press("", 1s).contains("08:00:30 UTC  DEMO 30×")
  expect demo.press(" ", 1s).contains("08:00:30 UTC  DEMO paused")
  expect demo.press(" +", 1s).contains("08:02:10 UTC  DEMO 100×")
}

test "wear and a repair are found in the cycles that follow" {
  var demo = Demo.new()
  expect demo.press("ww").contains("P1 moves 42.0 L/s")
  screen = demo.press("\x1b[B\x1b[Bv++++", 2s)
  expect has_line(screen, ["P1", "WEAK "]) and not screen.contains("RUNBACK")
}

test "the demo's storm overflows only if a pump trips" {
  var demo = Demo.new()
  keys = each("s++", "st++")
  expect demo.press(keys, 3s).contains("STORM")
  _ = demo.press("", 9s)
  overflowed = demo.state.monitor.journal.entries.any(entry => entry.event is :overflowed)
  expect overflowed == keys.contains("t")
}

test "the demo's storm climbs, and is warned of before a tripped pump lets it overflow" {
  var demo = Demo.new(), screen = demo.press("st+")
  while not screen.contains(warning) {
    expect not screen.contains("OVERFLOWING")
    screen = demo.press("", tick)
  }

  expect screen.contains("Inflow: climbing") and screen.contains("if it keeps climbing")
}

test "no keys or clicks lose the selected pump" (choices: [u8; 12]) {
  var demo = Demo.new()
  _ = demo.press("")
  for choice in choices {
    events = demo.session.active_events()
    demo.session.send_event(events[choice % events.size])
    _ = demo.press("", tick)
    expect demo.state.selected < 3
  }
}

// The largest pit, flows and times that a station's file allows.
const huge = Setup {
  pit: [:surveyed(Surveyed { height_m: 100, area_m2: 100_000 })],
  overflow_m: 100,
  high_level_m: 50,
  storm_inflow_lps: 0.001,
  pumps: pumps_of([0.001, 1_000_000]),
  settle_seconds: 3600,
  max_gap_seconds: 3600,
}

type Spacing = Int where -1 <= it <= 3601
type Slope = Int where -100_000 <= it <= 100_000

// Eight readings with the same pumps on.
data Stretch { p1_is_on: Bool, p2_is_on: Bool, spacing: Spacing, level: Level, slope: Slope }

test "any readings can be judged and shown" (stretches: [Stretch; 8], is_huge: Bool) {
  var monitor = new_monitor(if is_huge { huge } else { deep }), time = Moment.epoch()
  for stretch in stretches {
    running = [p1, p2].filter(pump => if pump == p1 { stretch.p1_is_on } else { stretch.p2_is_on })
    for step in 0..8 {
      time += 1s * stretch.spacing
      level = (stretch.level + stretch.slope * step).floor_mod(max_level + 1)
      monitor.record(Reading { time, level, running })
    }

    screen = screen_of(monitor)
    if not running.is_empty() and monitor.gauge.inflow is not none {
      expect screen.contains("rests on earlier pump ratings")
    }
  }
}

type Steps = Int where 1 <= it <= 30

test "the screen says just when a running pump is unrated" (spells: [(Bool, Bool, Steps); 8]) {
  var rig = Rig.new()
  for (p1_is_on, p2_is_on, steps) in spells {
    running = [p1, p2].filter(pump => if pump == p1 { p1_is_on } else { p2_is_on })
    rig.run(running, 40 - running.sum(pump => 60 + 20 * pump) / 2, 5s * steps)
    is_unrated = running.any(pump => not rig.monitor.judge.ratings[pump].is_measured())
    expect screen_of(rig.monitor).contains("design flow")
      == (is_unrated and rig.monitor.gauge.inflow is not none)
  }
}

test "the widest swings in the largest pit stay in range" {
  var monitor = new_monitor(huge), time = Moment.epoch()
  for spell in 0..9 {
    running: List<Size> = if spell % 2 == 0 { [] } else { [p1] }
    levels = if spell % 2 == 0 { [0, 0, max_level - 1] } else { [0, max_level - 1, 31] }
    for at, level in levels {
      time += [1s, 1h, 20s][at]
      monitor.record(Reading { time, level, running })
    }
  }

  expect monitor.judge.ratings[p1].is_measured() and screen_of(monitor).contains("STORM")
}

type Pause = Int where 1 <= it <= 300

// Four readings in a line or a curve, after a switch.
data Swing { is_on: Bool, spacing: Pause, is_even: Bool, level: Level, slope: Slope, bend: Slope }

test "any climb in the largest pit stays in range" (swings: [Swing; 12]) {
  setup = Setup { ..huge, settle_seconds: 1, climb_seconds: 7200 }
  var monitor = new_monitor(setup), time = Moment.epoch()
  for swing in swings {
    running: List<Size> = if swing.is_on { [p1, p2] } else { [] }
    for step in 0..4 {
      time += if swing.is_even or step == 3 { 1s * swing.spacing } else { 1s }
      level = (swing.level + (swing.slope + swing.bend * step) * step).clamp(0, max_level - 1)
      monitor.record(Reading { time, level, running })
    }

    expect screen_of(monitor).contains("trend not known") == (monitor.climb() is none)
  }
}

test "a station with more pumps than fit scrolls to the last" {
  many = List.filled_by(200, number => PumpSetup { name: "No. {number}", design_lps: 1 })
  crowded = Setup { ..deep, pumps: many + deep.pumps }.station()
  plant = Simulation.new(crowded, Moment.epoch(), 0)
  var demo = Demo {
    state: App.new(crowded, :demo(plant), plant.time),
    session: ui.Session.new((80, 24)),
  }

  expect demo.press("").contains("No. 0")
  expect demo.press("\x1b[F").contains("No. 199")
}

test "a countdown of more than a day says just that" {
  log = List.filled_by(6, at => {
    Reading { time: Moment.from_seconds(120 * at), level: 3000 + at, running: [] }
  })

  expect inflow_and_rows(log, trio) == "0.1: over a day, over a day, holding"
}

test "after a day's silence the inflow isn't known, and what was noticed before has a date" {
  late = Reading { time: Moment.from_seconds(1000) + 25h, level: 1000, running: [] }
  screen = screen_of(played(log_of([fill, run, fill]) + [late], trio), size: tall)
  expect screen.contains("│Not known") and screen.contains("Waiting for a run of steady readings.")
  expect screen.contains("01:16:40 There was no reading for 25h 00m")
  expect screen.contains("1970-01-01 P1 ran alone and moved 60.0 L/s")
}

test "each press of w wears the demo's pump further, until it's renewed" {
  var demo = Demo.new()
  for output in ["51.0", "42.0", "33.0", "24.0", "15.0", "60.0"] {
    expect demo.press("w").contains("P1 moves {output} L/s")
  }
}
