import ./kit/logs { blocked, fill, leg, log_of, storm_on_p1 }
import ./kit/monitors { new_monitor, played }
import ./kit/rig { Rig }
import ./kit/screens {
  countdown_rows, has_line, inflow_and_rows, not_moving, render, screen_of, warning,
}
import ./kit/stations { PumpSetup, Setup, deep, p1, p2, pumps_of, tank, trio }
import ./kit/storms { climb_after_blockage, fast_climb, in_storm, stuck_until }
import ./pit { Surveyed }
import ./reading { Reading }
import ./station { Station }
import ./units { Level, max_level }

test "no size of window shows the inflow without its basis" (columns: u8, rows: u8) {
  screen = screen_of(in_storm(), 1h, (Int(columns), Int(rows)))
  expect screen.contains("160.0") == screen.contains("rests on earlier pump ratings")
  expect screen.contains("160.0") == (columns >= 52 and rows >= 21)
}

test "no size of window shows old figures without saying so" (columns: u8, rows: u8) {
  screen = screen_of(in_storm(), 3m, (Int(columns), Int(rows)))
  is_shown = screen.contains("160.0")
  expect screen.contains("NOT CURRENT") == is_shown
  expect has_line(screen, ["As things stand", "33m 40s"]) == is_shown
  expect has_line(screen, ["With one pump lost", "4m 20s"]) == is_shown
}

test "no size of window leaves out that the level isn't moving" (columns: u8, rows: u8) {
  size = each((Int(columns), Int(rows)), (min_columns + columns % 32, min_rows + rows % 4))
  screen = screen_of(played(stuck_until(600), trio), each(0s, 1h), size)
  expect screen.contains(not_moving) == (size.0 >= min_columns and size.1 >= min_rows)
}

test "all of it shows at 80 by 24, with old readings and three pumps" {
  three = Setup { pumps: pumps_of([60, 60, 1]) }
  screen = screen_of(played(fast_climb(), three), 121s)
  expect screen.contains(warning) and screen.contains("NOT CURRENT: the last reading is 2m 01s old")
  expect screen.contains("climbing 12.0 L/s a minute") and screen.contains("earlier pump ratings")
  expect countdown_rows(screen) == ["2m 29s 48s", "due now due now", "2m 35s 49s"]
  expect ["P1", "P2", "P3"].all(name => has_line(screen, [name, "not rated"]))
  expect screen.contains("Every pump may not be enough")
}

test "no size of window leaves out the climb, a column or a warning" (columns: u8, rows: u8) {
  size = each((Int(columns), Int(rows)), (min_columns + columns % 32, min_rows + rows % 4))
  (age, silence) = each((121s, "is 2m 01s old"), (-3599s, "are 59m 59s ahead"))
  screen = screen_of(played(climb_after_blockage()), age, size)
  if not screen.contains("94.0 L/s") { return }
  expect screen.contains(warning) and screen.contains(silence)
  expect screen.contains("climbing 6.0 L/s a minute") and screen.contains("(P2 left out)")
  expect countdown_rows(screen)[2] == if age > 0s { "10m 43s 5m 03s" } else { "12m 44s 7m 04s" }
}

test "old lines that are sent again don't clear a blocked pump's flag" {
  log = log_of([fill, leg([p2], -40, 200s), fill, blocked] + storm_on_p1)
  resent = log[..=1395 / 5] + log[..=1000 / 5] + log[1400 / 5..]
  screen = screen_of(played(resent, trio))
  expect has_line(screen, ["P2", "60.0", "STRUGGLING"]) and screen.contains(warning)
  expect inflow_and_rows(resent, trio) == "160.0: 40s, 25s, 3m 20s"
}

test "one line that's dated far ahead doesn't stop later flags" {
  var log = log_of([fill, blocked] + storm_on_p1)
  log[100 / 5].time = time.parse("2099-01-01T00:00:00Z") else panic("it's a time")
  screen = screen_of(played(log, trio))
  expect has_line(screen, ["P2", "STRUGGLING"]) and screen.contains(warning)
}

test "the picture stops when the readings do" {
  monitor = in_storm()
  time = monitor.last?.time else panic("it has had a reading")
  age = each(2m, 3m)
  plant = Simulation.new(Station.sample(), time + 1h, 0)  // It has no reading for an hour.
  var state = App { monitor, source: :demo(plant), now: time + age }
  state.tick(0s, state.now)
  expect state.beat == if age == 2m { 1 } else { 0 }
}

test "there's no countdown in dry weather" {
  var rig = Rig.new()
  rig.fill(10, 100s)
  expect screen_of(rig.monitor).contains("No storm. Room for 49.0 m³ more.")
}

test "a storm isn't ruled out before the inflow is known" {
  var rig = Rig.new()
  rig.fill(200, 30s)
  expect not screen_of(rig.monitor).contains("No storm")
    and screen_of(rig.monitor).contains("Room for 44.0 m³")
}

test "a sound pump that empties the pit in a short trial isn't rated or flagged" {
  narrow = Setup { ..trio, pit: tank(2, 2, height_m: 5) }
  rise = leg([], 10, 200s)
  emptied = [rise, leg([p1], -140, 40s), leg([p1], -100, 5s), leg([p1], 0, 15s), rise]
  screen = screen_of(played(log_of(emptied, from: 410), narrow))
  expect has_line(screen, ["P1", "-   -", "not rated"]) and not screen.contains("flagged")
  expect screen.contains("P1 not rated: the pit was empty")

  deeper = screen_of(played(log_of([rise, leg([p1], -140, 60s), rise]), narrow))
  expect has_line(deeper, ["P1", "60.0 100", "good"])
}

test "the volume on the screen follows the pit's shape" {
  // The cone holds 6.3 m³, the cylinder 20.4 m³, and the box above them 20 m³ a meter.
  (level, text) = each((1000, "1.00 m, 6.3 m³"), (3000, "26.7 m³"), (3500, "36.7 m³"))
  var monitor = Monitor.new(Station.sample())
  monitor.record(Reading { time: Moment.epoch(), level, running: [] })
  expect has_line(screen_of(monitor), ["Pit", text])
}

data Demo { state: App, session: ui.Session }

fn Demo.new() -> Demo {
  Demo { state: App.demo(Moment.from_seconds(1_800_000_000)), session: ui.Session.new((80, 24)) }
}

// Types the keys, lets some real time pass, and returns the screen.
fn Demo.press(edit self, keys: Str, wait: Duration = 0s) -> Text {
  @session.send_keys(keys)
  var screen = render(edit @session, edit @state)
  for _ in 0..wait / tick {
    @session.advance(tick)
    screen = render(edit @session, edit @state)
  }

  screen
}

test "the demo opens with a worn pump and a bad valve already found" {
  var demo = Demo.new()
  screen = demo.press("")
  expect has_line(screen, ["P2", "WEAKENING"]) and has_line(screen, ["P3", "good, RUNBACK"])
}

test "Tab lets the arrows scroll what has been noticed" {
  var demo = Demo.new()
  expect not demo.press("").contains("P2 is weakening")
  var is_found = false
  _ = demo.press("\t")
  for _ in 0..20 {
    if demo.press("\x1b[B").contains("P2 is weakening") { is_found = true }
  }

  expect is_found and demo.state.selected == 0
}

test "the demo can be paused and sped up" {
  var demo = Demo.new()
  expect demo.press("", 1s).contains("08:00:30 UTC  DEMO 30×")
  expect demo.press(" ", 1s).contains("08:00:30 UTC  DEMO paused")
  expect demo.press(" +", 1s).contains("08:02:10 UTC  DEMO 100×")
}

test "wear and a repair are found in the cycles that follow" {
  var demo = Demo.new()
  expect demo.press("ww").contains("P1 moves 42.0 L/s")
  screen = demo.press("\x1b[B\x1b[Bv++++", 2s)
  expect has_line(screen, ["P1", "WEAK "]) and not screen.contains("RUNBACK")
}

test "the demo's storm overflows only if a pump trips" {
  var demo = Demo.new()
  keys = each("s++", "st++")
  expect demo.press(keys, 3s).contains("STORM")
  _ = demo.press("", 9s)
  overflowed = demo.state.monitor.journal.entries.any(entry => entry.event is :overflowed)
  expect overflowed == keys.contains("t")
}

test "the demo's storm climbs, and is warned of before a tripped pump lets it overflow" {
  var demo = Demo.new(), screen = demo.press("st+")
  while not screen.contains(warning) {
    expect not screen.contains("OVERFLOWING")
    screen = demo.press("", tick)
  }

  expect screen.contains("Inflow: climbing") and screen.contains("if it keeps climbing")
}

test "no keys or clicks lose the selected pump" (choices: [u8; 12]) {
  var demo = Demo.new()
  _ = demo.press("")
  for choice in choices {
    events = demo.session.active_events()
    demo.session.send_event(events[choice % events.size])
    _ = demo.press("", tick)
    expect demo.state.selected < 3
  }
}

// The largest pit, flows and times that a station's file allows.
const huge = Setup {
  pit: [:surveyed(Surveyed { height_m: 100, area_m2: 100_000 })],
  overflow_m: 100,
  high_level_m: 50,
  storm_inflow_lps: 0.001,
  pumps: pumps_of([0.001, 1_000_000]),
  settle_seconds: 3600,
  max_gap_seconds: 3600,
}

type Spacing = Int where -1 <= it <= 3601
type Slope = Int where -100_000 <= it <= 100_000

// Eight readings with the same pumps on.
data Stretch { p1_is_on: Bool, p2_is_on: Bool, spacing: Spacing, level: Level, slope: Slope }

test "any readings can be judged and shown" (stretches: [Stretch; 8], is_huge: Bool) {
  var monitor = new_monitor(if is_huge { huge } else { deep }), time = Moment.epoch()
  for stretch in stretches {
    running = [p1, p2].filter(pump => if pump == p1 { stretch.p1_is_on } else { stretch.p2_is_on })
    for step in 0..8 {
      time += 1s * stretch.spacing
      level = (stretch.level + stretch.slope * step).floor_mod(max_level + 1)
      monitor.record(Reading { time, level, running })
    }

    screen = screen_of(monitor)
    if not running.is_empty() and monitor.gauge.inflow is not none {
      expect screen.contains("rests on earlier pump ratings")
    }
  }
}

test "the widest swings in the largest pit stay in range" {
  var monitor = new_monitor(huge), time = Moment.epoch()
  for spell in 0..9 {
    running: List<Size> = if spell % 2 == 0 { [] } else { [p1] }
    levels = if spell % 2 == 0 { [0, 0, max_level - 1] } else { [0, max_level - 1, 31] }
    for at, level in levels {
      time += [1s, 1h, 20s][at]
      monitor.record(Reading { time, level, running })
    }
  }

  expect monitor.judge.ratings[p1].is_measured() and screen_of(monitor).contains("STORM")
}

type Pause = Int where 1 <= it <= 300

// Four readings in a line or a curve, after a switch.
data Swing { is_on: Bool, spacing: Pause, is_even: Bool, level: Level, slope: Slope, bend: Slope }

test "any climb in the largest pit stays in range" (swings: [Swing; 12]) {
  setup = Setup { ..huge, settle_seconds: 1, climb_seconds: 7200 }
  var monitor = new_monitor(setup), time = Moment.epoch()
  for swing in swings {
    running: List<Size> = if swing.is_on { [p1, p2] } else { [] }
    for step in 0..4 {
      time += if swing.is_even or step == 3 { 1s * swing.spacing } else { 1s }
      level = (swing.level + (swing.slope + swing.bend * step) * step).clamp(0, max_level - 1)
      monitor.record(Reading { time, level, running })
    }

    expect screen_of(monitor).contains("trend not known") == (monitor.climb() is none)
  }
}

test "a station with more pumps than fit scrolls to the last" {
  many = List.filled_by(200, number => PumpSetup { name: "No. {number}", design_lps: 1 })
  crowded = Setup { ..deep, pumps: many + deep.pumps }.station()
  plant = Simulation.new(crowded, Moment.epoch(), 0)
  var demo = Demo {
    state: App.new(crowded, :demo(plant), plant.time),
    session: ui.Session.new((80, 24)),
  }

  expect demo.press("").contains("No. 0")
  expect demo.press("\x1b[F").contains("No. 199")
}

test "each press of w wears the demo's pump further, until it's renewed" {
  var demo = Demo.new()
  for output in ["51.0", "42.0", "33.0", "24.0", "15.0", "60.0"] {
    expect demo.press("w").contains("P1 moves {output} L/s")
  }
}
