// The layout of the screen, and what no size of window may leave out.
import ./kit/monitors { played }
import ./kit/screens { countdown_rows, has_line, not_moving, screen_of, warning }
import ./kit/stations { Setup, pumps_of, trio }
import ./kit/storms { climb_after_blockage, fast_climb, in_storm, stuck_until }
import ./reading { Reading }
import ./station { Station }

test "no size of window shows the inflow without its basis" (columns: u8, rows: u8) {
  screen = screen_of(in_storm(), 1h, (Int(columns), Int(rows)))
  expect screen.contains("160.0") == screen.contains("rests on earlier pump ratings")
  expect screen.contains("160.0") == (columns >= 52 and rows >= 21)
}

test "no size of window shows old figures without saying so" (columns: u8, rows: u8) {
  screen = screen_of(in_storm(), 3m, (Int(columns), Int(rows)))
  is_shown = screen.contains("160.0")
  expect screen.contains("NOT CURRENT") == is_shown
  expect has_line(screen, ["As things stand", "33m 40s"]) == is_shown
  expect has_line(screen, ["With one pump lost", "4m 20s"]) == is_shown
}

test "no size of window leaves out that the level isn't moving" (columns: u8, rows: u8) {
  size = each((Int(columns), Int(rows)), (min_columns + columns % 32, min_rows + rows % 4))
  screen = screen_of(played(stuck_until(600), trio), each(0s, 1h), size)
  expect screen.contains(not_moving) == (size.0 >= min_columns and size.1 >= min_rows)
}

test "a climbing storm shows in full at 80 by 24, with old readings and three pumps" {
  three = Setup { pumps: pumps_of([60, 60, 1]) }
  screen = screen_of(played(fast_climb(), three), 121s)
  expect screen.contains(warning) and screen.contains("NOT CURRENT: the last reading is 2m 01s old")
  expect screen.contains("climbing 12.0 L/s a minute") and screen.contains("earlier pump ratings")
  expect countdown_rows(screen) == ["2m 29s 48s", "due now due now", "2m 35s 49s"]
  expect ["P1", "P2", "P3"].all(name => has_line(screen, [name, "not rated"]))
  expect screen.contains("Every pump may not be enough")
}

test "no size of window leaves out the climb, a column or a warning" (columns: u8, rows: u8) {
  size = each((Int(columns), Int(rows)), (min_columns + columns % 32, min_rows + rows % 4))
  (age, silence) = each((121s, "is 2m 01s old"), (-3599s, "are 59m 59s ahead"))
  screen = screen_of(played(climb_after_blockage()), age, size)
  if not screen.contains("94.0 L/s") { return }
  expect screen.contains(warning) and screen.contains(silence)
  expect screen.contains("climbing 6.0 L/s a minute") and screen.contains("(P2 left out)")
  expect countdown_rows(screen)[2] == if age > 0s { "10m 43s 5m 03s" } else { "12m 44s 7m 04s" }
}

test "the picture stops when the readings do" {
  monitor = in_storm()
  time = monitor.last?.time else panic("it has had a reading")
  age = each(2m, 3m)
  plant = Simulation.new(Station.sample(), time + 1h, 0)  // It has no reading for an hour.
  var state = App { monitor, source: :demo(plant), now: time + age }
  state.tick(0s, state.now)
  expect state.beat == if age == 2m { 1 } else { 0 }
}

test "the volume on the screen follows the pit's shape" {
  // The cone holds 6.3 m³, the cylinder 20.4 m³, and the box above them 20 m³ a meter.
  (level, text) = each((1000, "1.00 m, 6.3 m³"), (3000, "26.7 m³"), (3500, "36.7 m³"))
  var monitor = Monitor.new(Station.sample())
  monitor.record(Reading { time: Moment.epoch(), level, running: [] })
  expect has_line(screen_of(monitor), ["Pit", text])
}
