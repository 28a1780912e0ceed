import ./kit/logs { blocked, delayed, fill, leg, log_of, run, storm_on_p1 }
import ./kit/monitors { new_monitor, played }
import ./kit/rig { Rig }
import ./kit/screens {
  countdown_rows, countdown_text, has_line, inflow_and_rows, not_moving, render, screen_of, tall,
  warning,
}
import ./kit/stations { PumpSetup, Setup, deep, p1, p2, pumps_of, tank, trio, twin }
import ./kit/storms {
  climb_after_blockage, climb_with_start, easing_storm, fast_climb, slow_climb, steady_after_gap,
  stuck_until,
}
import ./pit { Surveyed }
import ./reading { Reading }
import ./station { Station }
import ./units { Level, max_level }

// The inflow is 160 L/s, against both pumps.
fn in_storm() -> Monitor {
  var rig = Rig.new()
  rig.run([p1, p2], 20, 5m)
  rig.monitor
}

test "the screen says what the inflow rests on at each stage of a cycle" {
  var rig = Rig.new()
  expect screen_of(rig.monitor).contains("NO READINGS YET")
    and screen_of(rig.monitor).contains("Not known")
  rig.fill(12)
  expect screen_of(rig.monitor).contains("12.0 L/s")
    and screen_of(rig.monitor).contains("with every pump off")
  expect not screen_of(rig.monitor).contains("earlier pump ratings")

  rig.run([p1], -40, 10s)
  expect has_line(screen_of(rig.monitor), ["12.0 L/s", "held for 10s"])
  expect screen_of(rig.monitor).contains("earlier pump ratings")
  rig.run([p1], -40, 2m)
  expect has_line(screen_of(rig.monitor), ["20.0 L/s", "design flow used for P1"])
  expect screen_of(rig.monitor).contains("so it rests on earlier pump ratings")

  rig.fill(12, 10s)
  expect screen_of(rig.monitor).contains("20.0 L/s")
    and screen_of(rig.monitor).contains("earlier pump ratings")
  rig.fill(12, 1m)
  expect not screen_of(rig.monitor).contains("earlier pump ratings")
}

test "a countdown that counts on a design flow says so while the inflow is held" {
  var rig = Rig.new()
  rig.fill(120, 1m)
  rig.run([p1], 60, 10s)
  expect has_line(screen_of(rig.monitor), ["120.0 L/s", "held for 10s", "design flow used for P1"])
}

test "runback doesn't drop the inflow that's held" {
  screen = screen_of(played(log_of([fill, run, leg([], 70, 20s)])))
  expect screen.contains("Pit 0.94 m") and has_line(screen, ["20.0 L/s", "held for 25s"])
  expect screen.contains("rests on earlier pump ratings") and not screen.contains("Not known")
}

test "the inflow is shown with its climb" {
  (log, inflow, climb) = each(
    (fast_climb(), "168.0 L/s", "climbing 12.0 L/s a minute"),
    (slow_climb(), "94.0 L/s", "climbing 6.0 L/s a minute"),
    (climb_with_start(20s), "93.5 L/s  held", "climbing 6.0 L/s a minute"),
    (climb_with_start(200s), "114.0 L/s", "climbing 6.0 L/s a minute"),
    (log_of([fill, leg([p2], 20, 100s)]), "80.0 L/s", "steady"),
    (easing_storm(), "156.0 L/s", "easing 6.0 L/s a minute"),
    (steady_after_gap(500), "Not known", "trend not known"),
    (steady_after_gap(560), "110.0 L/s", "trend not known"),
    (steady_after_gap(900), "110.0 L/s", "steady"),
  )

  screen = screen_of(played(log))
  expect screen.contains("│{inflow}") and screen.contains("Inflow: {climb} ")
}

test "no size of window shows the inflow without its basis" (columns: u8, rows: u8) {
  screen = screen_of(in_storm(), 1h, (Int(columns), Int(rows)))
  expect screen.contains("160.0") == screen.contains("rests on earlier pump ratings")
  expect screen.contains("160.0") == (columns >= 52 and rows >= 21)
}

test "no size of window shows old figures without saying so" (columns: u8, rows: u8) {
  screen = screen_of(in_storm(), 3m, (Int(columns), Int(rows)))
  is_shown = screen.contains("160.0")
  expect screen.contains("NOT CURRENT") == is_shown
  expect has_line(screen, ["As things stand", "33m 40s"]) == is_shown
  expect has_line(screen, ["With one pump lost", "4m 20s"]) == is_shown
}

type Rise = Int where 1 <= it <= 40
type Age = Int where 0 <= it <= 600

test "each row has its own countdown, rounded down" (half_rise: Rise, age: Age) {
  var rig = Rig.new()
  rise = 2 * half_rise + 80
  rig.run([p1], rise, 2m)
  room = 100_000 - rig.liters
  screen = screen_of(rig.monitor, 1s * age)
  expect has_line(screen, ["As things stand", countdown_text(room / rise - age)])
  expect has_line(screen, ["With one pump lost (P1)", countdown_text(room / (rise + 60) - age)])
  expect has_line(screen, ["With every pump on", countdown_text(room / (rise - 80) - age)])
}

// Rounding the levels leaves a few of these a second under the true times, which forecast.tests
// has.
test "each row has a second countdown while the inflow climbs" {
  (log, rows) = each(
    (fast_climb(), ["4m 30s 2m 49s", "2m 00s 1m 39s", "4m 30s 2m 49s"]),
    (slow_climb(), ["11m 45s 6m 40s", "4m 15s 3m 36s", "holding 14m 52s"]),
    (climb_with_start(200s), ["holding 12m 00s", "8m 01s 5m 37s", "holding 12m 00s"]),
    (climb_after_blockage(), ["12m 44s 7m 04s", "4m 36s 3m 52s", "12m 44s 7m 04s"]),
  )

  screen = screen_of(played(log), size: each((80, 24), (min_columns, min_rows), (120, 40)))
  expect countdown_rows(screen).join(", ") == rows.join(", ")
}

test "the second column is empty while the inflow is steady or easing" {
  expect countdown_rows(screen_of(played(easing_storm()))) == ["8m 33s", "3m 12s", "8m 33s"]
  expect countdown_rows(screen_of(played(steady_after_gap(900))))
    == ["holding", "5m 20s", "holding"]
  blocked_start = screen_of(played(log_of([fill, leg([p2], 20, 100s)])))
  expect countdown_rows(blocked_start) == ["20m 00s", "5m 00s", "holding"]
}

test "it says so while the trend isn't known" {
  expect countdown_rows(screen_of(played(steady_after_gap(560))))
    == ["holding not known", "4m 12s not known", "holding not known"]
}

test "it runs on between readings, and old ones don't show that it's holding" {
  monitor = played(slow_climb(), Setup { ..twin, climb_seconds: 150 })
  expect countdown_rows(screen_of(monitor))
    == ["11m 45s 7m 36s", "4m 15s 3m 38s", "holding holding"]
  expect screen_of(monitor, 180s).contains("NOT CURRENT")
  expect countdown_rows(screen_of(monitor, 180s))
    == ["8m 45s 4m 36s", "1m 15s 38s", "not known not known"]
}

test "the rows' titles are shortened to make room for both columns" {
  // After a gap, the trend isn't known.
  later = delayed(log_of([leg(each([], [p1]), 0, 55s)], from: 3000), 1h)
  monitor = played(log_of([fill, blocked]) + later)
  screen = screen_of(monitor, 3m, (min_columns, min_rows))
  lost = if monitor.is_on(p1) { "With one pump lost (P1) " } else { "One pump lost (none is on) " }

  expect screen.contains(lost)
    and screen.contains("Every pump on (P2 left out) not known    not known")
}

test "no size of window leaves out that the level isn't moving" (columns: u8, rows: u8) {
  size = each((Int(columns), Int(rows)), (min_columns + columns % 32, min_rows + rows % 4))
  screen = screen_of(played(stuck_until(600), trio), each(0s, 1h), size)
  expect screen.contains(not_moving) == (size.0 >= min_columns and size.1 >= min_rows)
}

test "all of it shows at 80 by 24, with old readings and three pumps" {
  three = Setup { pumps: pumps_of([60, 60, 1]) }
  screen = screen_of(played(fast_climb(), three), 121s)
  expect screen.contains(warning) and screen.contains("NOT CURRENT: the last reading is 2m 01s old")
  expect screen.contains("climbing 12.0 L/s a minute") and screen.contains("earlier pump ratings")
  expect countdown_rows(screen) == ["2m 29s 48s", "due now due now", "2m 35s 49s"]
  expect ["P1", "P2", "P3"].all(name => has_line(screen, [name, "not rated"]))
  expect screen.contains("Every pump may not be enough")
}

test "no size of window leaves out the climb, a column or a warning" (columns: u8, rows: u8) {
  size = each((Int(columns), Int(rows)), (min_columns + columns % 32, min_rows + rows % 4))
  (age, silence) = each((121s, "is 2m 01s old"), (-3599s, "are 59m 59s ahead"))
  screen = screen_of(played(climb_after_blockage()), age, size)
  if not screen.contains("94.0 L/s") { return }
  expect screen.contains(warning) and screen.contains(silence)
  expect screen.contains("climbing 6.0 L/s a minute") and screen.contains("(P2 left out)")
  expect countdown_rows(screen)[2] == if age > 0s { "10m 43s 5m 03s" } else { "12m 44s 7m 04s" }
}

test "old lines that are sent again don't clear a blocked pump's flag" {
  log = log_of([fill, leg([p2], -40, 200s), fill, blocked] + storm_on_p1)
  resent = log[..=1395 / 5] + log[..=1000 / 5] + log[1400 / 5..]
  screen = screen_of(played(resent, trio))
  expect has_line(screen, ["P2", "60.0", "STRUGGLING"]) and screen.contains(warning)
  expect inflow_and_rows(resent, trio) == "160.0: 40s, 25s, 3m 20s"
}

test "one line that's dated far ahead doesn't stop later flags" {
  var log = log_of([fill, blocked] + storm_on_p1)
  log[100 / 5].time = time.parse("2099-01-01T00:00:00Z") else panic("it's a time")
  screen = screen_of(played(log, trio))
  expect has_line(screen, ["P2", "STRUGGLING"]) and screen.contains(warning)
}

test "the picture stops when the readings do" {
  monitor = in_storm()
  time = monitor.last?.time else panic("it has had a reading")
  age = each(2m, 3m)
  plant = Simulation.new(Station.sample(), time + 1h, 0)  // It has no reading for an hour.
  var state = App { monitor, source: :demo(plant), now: time + age }
  state.tick(0s, state.now)
  expect state.beat == if age == 2m { 1 } else { 0 }
}

test "there's no countdown in dry weather" {
  var rig = Rig.new()
  rig.fill(10, 100s)
  expect screen_of(rig.monitor).contains("No storm. Room for 49.0 m³ more.")
}

test "a storm isn't ruled out before the inflow is known" {
  var rig = Rig.new()
  rig.fill(200, 30s)
  expect not screen_of(rig.monitor).contains("No storm")
    and screen_of(rig.monitor).contains("Room for 44.0 m³")
}

test "a storm has its countdowns, which run on between readings" {
  screen = screen_of(in_storm(), 3s)
  expect has_line(screen, ["As things stand", "36m 37s"])
  expect has_line(screen, ["With one pump lost (P2)", "7m 17s"])
}

test "old readings are called old, and their countdowns run out" {
  expect not screen_of(in_storm(), 2m).contains("NOT CURRENT")
  screen = screen_of(in_storm(), 10m)
  expect screen.contains("NOT CURRENT: the last reading is 10m 00s old")
  expect has_line(screen, ["As things stand", "26m 40s"]) and has_line(screen, ["lost", "due now"])
}

test "old readings don't show that the pumps are holding" {
  var rig = Rig.new()
  rig.run([p1, p2], -10, 5m)
  expect has_line(screen_of(rig.monitor), ["As things stand", "holding"])
  expect has_line(screen_of(rig.monitor, 3m), ["As things stand", "not known"])
}

test "readings from the future add no time" {
  screen = screen_of(in_storm(), -2h)
  expect screen.contains("readings are 2h 00m ahead") and screen.contains("36m 40s")
}

test "an overflow is announced" {
  var rig = Rig.new()
  rig.run([p1, p2], 200, 5m)
  expect screen_of(rig.monitor).contains("OVERFLOWING")
    and screen_of(rig.monitor).contains("can't be seen")
}

test "a pump shows no figure until it has been rated" {
  var rig = Rig.new()
  rig.cycle(p1, 57)
  rig.run([p2], -60, 5s)
  expect has_line(screen_of(rig.monitor), ["P1 ", "off", "57.0  95", "good"])
  expect has_line(screen_of(rig.monitor), ["P2 ", "ON", "-   -", "not rated"])
  expect screen_of(rig.monitor).contains("P1 ran alone and moved 57.0 L/s")
}

test "a sound pump that empties the pit in a short trial isn't rated or flagged" {
  narrow = Setup { ..trio, pit: tank(2, 2, height_m: 5) }
  rise = leg([], 10, 200s)
  emptied = [rise, leg([p1], -140, 40s), leg([p1], -100, 5s), leg([p1], 0, 15s), rise]
  screen = screen_of(played(log_of(emptied, from: 410), narrow))
  expect has_line(screen, ["P1", "-   -", "not rated"]) and not screen.contains("flagged")
  expect screen.contains("P1 not rated: the pit was empty")

  deeper = screen_of(played(log_of([rise, leg([p1], -140, 60s), rise]), narrow))
  expect has_line(deeper, ["P1", "60.0 100", "good"])
}

test "a pump that loses strength is flagged on the screen" {
  var rig = Rig.new()
  for output in [60, 60, 60, 52, 52] { rig.cycle(p1, output) }
  expect has_line(screen_of(rig.monitor), ["P1 ", "WEAKENING"])
    and screen_of(rig.monitor).contains("P1 is weakening")
  for output in [44, 44] { rig.cycle(p1, output) }
  expect has_line(screen_of(rig.monitor), ["P1 ", "WEAK "])
    and screen_of(rig.monitor).contains("1 flagged")
}

test "runback and a struggling start are shown together" {
  var rig = Rig.new()
  rig.fill(20)
  rig.run([p2], 10, 3m)
  rig.fill(60, 25s)
  rig.fill(20)
  expect has_line(screen_of(rig.monitor), ["P2 ", "STRUGGLING, RUNBACK"])
  expect screen_of(rig.monitor).contains("800 L ran back after P2 stopped")
}

test "each kind of flag is counted, in case its pump is scrolled out of sight" {
  var rig = Rig.new()
  rig.fill(20)
  expect not screen_of(rig.monitor).contains("flagged")
  match each(0..3) {
    0 => for output in [60, 60, 60, 52, 52] { rig.cycle(p1, output) }
    1 => rig.run([p1], 20, 3m)
    else => {
      rig.run([p1], -40, 3m)
      rig.fill(60, 25s)
      rig.fill(20)
    }
  }

  expect screen_of(rig.monitor).contains("1 flagged")
}

test "the volume on the screen follows the pit's shape" {
  // The cone holds 6.3 m³, the cylinder 20.4 m³, and the box above them 20 m³ a meter.
  (level, text) = each((1000, "1.00 m, 6.3 m³"), (3000, "26.7 m³"), (3500, "36.7 m³"))
  var monitor = Monitor.new(Station.sample())
  monitor.record(Reading { time: Moment.epoch(), level, running: [] })
  expect has_line(screen_of(monitor), ["Pit", text])
}

data Demo { state: App, session: ui.Session }

fn Demo.new() -> Demo {
  Demo { state: App.demo(Moment.from_seconds(1_800_000_000)), session: ui.Session.new((80, 24)) }
}

// Types the keys, lets some real time pass, and returns the screen.
fn Demo.press(edit self, keys: Str, wait: Duration = 0s) -> Text {
  @session.send_keys(keys)
  var screen = render(edit @session, edit @state)
  for _ in 0..wait / tick {
    @session.advance(tick)
    screen = render(edit @session, edit @state)
  }

  screen
}

test "the demo opens with a worn pump and a bad valve already found" {
  var demo = Demo.new()
  screen = demo.press("")
  expect has_line(screen, ["P2", "WEAKENING"]) and has_line(screen, ["P3", "good, RUNBACK"])
}

test "Tab lets the arrows scroll what has been noticed" {
  var demo = Demo.new()
  expect not demo.press("").contains("P2 is weakening")
  var is_found = false
  _ = demo.press("\t")
  for _ in 0..20 {
    if demo.press("\x1b[B").contains("P2 is weakening") { is_found = true }
  }

  expect is_found and demo.state.selected == 0
}

test "the demo can be paused and sped up" {
  var demo = Demo.new()
  expect demo.press("", 1s).contains("08:00:30 UTC  DEMO 30×")
  expect demo.press(" ", 1s).contains("08:00:30 UTC  DEMO paused")
  expect demo.press(" +", 1s).contains("08:02:10 UTC  DEMO 100×")
}

test "wear and a repair are found in the cycles that follow" {
  var demo = Demo.new()
  expect demo.press("ww").contains("P1 moves 42.0 L/s")
  screen = demo.press("\x1b[B\x1b[Bv++++", 2s)
  expect has_line(screen, ["P1", "WEAK "]) and not screen.contains("RUNBACK")
}

test "the demo's storm overflows only if a pump trips" {
  var demo = Demo.new()
  keys = each("s++", "st++")
  expect demo.press(keys, 3s).contains("STORM")
  _ = demo.press("", 9s)
  overflowed = demo.state.monitor.journal.entries.any(entry => entry.event is :overflowed)
  expect overflowed == keys.contains("t")
}

test "the demo's storm climbs, and is warned of before a tripped pump lets it overflow" {
  var demo = Demo.new(), screen = demo.press("st+")
  while not screen.contains(warning) {
    expect not screen.contains("OVERFLOWING")
    screen = demo.press("", tick)
  }

  expect screen.contains("Inflow: climbing") and screen.contains("if it keeps climbing")
}

test "no keys or clicks lose the selected pump" (choices: [u8; 12]) {
  var demo = Demo.new()
  _ = demo.press("")
  for choice in choices {
    events = demo.session.active_events()
    demo.session.send_event(events[choice % events.size])
    _ = demo.press("", tick)
    expect demo.state.selected < 3
  }
}

// The largest pit, flows and times that a station's file allows.
const huge = Setup {
  pit: [:surveyed(Surveyed { height_m: 100, area_m2: 100_000 })],
  overflow_m: 100,
  high_level_m: 50,
  storm_inflow_lps: 0.001,
  pumps: pumps_of([0.001, 1_000_000]),
  settle_seconds: 3600,
  max_gap_seconds: 3600,
}

type Spacing = Int where -1 <= it <= 3601
type Slope = Int where -100_000 <= it <= 100_000

// Eight readings with the same pumps on.
data Stretch { p1_is_on: Bool, p2_is_on: Bool, spacing: Spacing, level: Level, slope: Slope }

test "any readings can be judged and shown" (stretches: [Stretch; 8], is_huge: Bool) {
  var monitor = new_monitor(if is_huge { huge } else { deep }), time = Moment.epoch()
  for stretch in stretches {
    running = [p1, p2].filter(pump => if pump == p1 { stretch.p1_is_on } else { stretch.p2_is_on })
    for step in 0..8 {
      time += 1s * stretch.spacing
      level = (stretch.level + stretch.slope * step).floor_mod(max_level + 1)
      monitor.record(Reading { time, level, running })
    }

    screen = screen_of(monitor)
    if not running.is_empty() and monitor.gauge.inflow is not none {
      expect screen.contains("rests on earlier pump ratings")
    }
  }
}

type Steps = Int where 1 <= it <= 30

test "the screen says just when a running pump is unrated" (spells: [(Bool, Bool, Steps); 8]) {
  var rig = Rig.new()
  for (p1_is_on, p2_is_on, steps) in spells {
    running = [p1, p2].filter(pump => if pump == p1 { p1_is_on } else { p2_is_on })
    rig.run(running, 40 - running.sum(pump => 60 + 20 * pump) / 2, 5s * steps)
    is_unrated = running.any(pump => not rig.monitor.judge.ratings[pump].is_measured())
    expect screen_of(rig.monitor).contains("design flow")
      == (is_unrated and rig.monitor.gauge.inflow is not none)
  }
}

test "the widest swings in the largest pit stay in range" {
  var monitor = new_monitor(huge), time = Moment.epoch()
  for spell in 0..9 {
    running: List<Size> = if spell % 2 == 0 { [] } else { [p1] }
    levels = if spell % 2 == 0 { [0, 0, max_level - 1] } else { [0, max_level - 1, 31] }
    for at, level in levels {
      time += [1s, 1h, 20s][at]
      monitor.record(Reading { time, level, running })
    }
  }

  expect monitor.judge.ratings[p1].is_measured() and screen_of(monitor).contains("STORM")
}

type Pause = Int where 1 <= it <= 300

// Four readings in a line or a curve, after a switch.
data Swing { is_on: Bool, spacing: Pause, is_even: Bool, level: Level, slope: Slope, bend: Slope }

test "any climb in the largest pit stays in range" (swings: [Swing; 12]) {
  setup = Setup { ..huge, settle_seconds: 1, climb_seconds: 7200 }
  var monitor = new_monitor(setup), time = Moment.epoch()
  for swing in swings {
    running: List<Size> = if swing.is_on { [p1, p2] } else { [] }
    for step in 0..4 {
      time += if swing.is_even or step == 3 { 1s * swing.spacing } else { 1s }
      level = (swing.level + (swing.slope + swing.bend * step) * step).clamp(0, max_level - 1)
      monitor.record(Reading { time, level, running })
    }

    expect screen_of(monitor).contains("trend not known") == (monitor.climb() is none)
  }
}

test "a station with more pumps than fit scrolls to the last" {
  many = List.filled_by(200, number => PumpSetup { name: "No. {number}", design_lps: 1 })
  crowded = Setup { ..deep, pumps: many + deep.pumps }.station()
  plant = Simulation.new(crowded, Moment.epoch(), 0)
  var demo = Demo {
    state: App.new(crowded, :demo(plant), plant.time),
    session: ui.Session.new((80, 24)),
  }

  expect demo.press("").contains("No. 0")
  expect demo.press("\x1b[F").contains("No. 199")
}

test "a countdown of more than a day says just that" {
  log = List.filled_by(6, at => {
    Reading { time: Moment.from_seconds(120 * at), level: 3000 + at, running: [] }
  })

  expect inflow_and_rows(log, trio) == "0.1: over a day, over a day, holding"
}

test "after a day's silence the inflow isn't known, and what was noticed before has a date" {
  late = Reading { time: Moment.from_seconds(1000) + 25h, level: 1000, running: [] }
  screen = screen_of(played(log_of([fill, run, fill]) + [late], trio), size: tall)
  expect screen.contains("│Not known") and screen.contains("Waiting for a run of steady readings.")
  expect screen.contains("01:16:40 There was no reading for 25h 00m")
  expect screen.contains("1970-01-01 P1 ran alone and moved 60.0 L/s")
}

test "each press of w wears the demo's pump further, until it's renewed" {
  var demo = Demo.new()
  for output in ["51.0", "42.0", "33.0", "24.0", "15.0", "60.0"] {
    expect demo.press("w").contains("P1 moves {output} L/s")
  }
}
