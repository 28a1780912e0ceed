// The warning that every pump may not be enough.
import ./kit/logs { delayed, leg, log_of }
import ./kit/monitors { played }
import ./kit/screens { screen_of, warning }
import ./kit/stations { Setup, p1, p2, twin }
import ./kit/storms { climb_after_blockage, easing_storm, fast_climb, slow_climb, steady_after_gap }
import ./monitor { Monitor }
import ./reading { Reading }

fn times_listed(monitor: Monitor) -> Int {
  monitor.journal.entries.count(entry => entry.event is :may_not_be_enough)
}

test "either countdown raises the warning, which is listed once" {
  monitor = played(each(fast_climb(), climb_after_blockage(), easing_storm()))
  expect monitor.storm.warning == :up and times_listed(monitor) == 1
}

test "the warning goes by warn_seconds" {
  calm = played(slow_climb())
  expect calm.storm.warning == :not_raised and times_listed(calm) == 0
  expect played(slow_climb(), Setup { ..twin, warn_seconds: 1200 }).storm.warning == :up
}

test "a countdown of just warn_seconds doesn't raise the warning, and the trend needn't be known" {
  // At 3.000 m, there are 600 seconds left.
  log = log_of([leg([p1, p2], 20, 105s)], from: 2800)
  expect played(log[..=100 / 5]).storm.warning == :not_raised
  expect played(log).storm.warning == :up and played(log).climb() is none
}

test "there's no warning without a storm" {
  setup = Setup { ..twin, warn_seconds: 7200, storm_inflow_lps: 100 }
  monitor = played(slow_climb(), setup)
  expect monitor.climbing_forecast()?.with_every_pump is some(:overflow_in(0..7200))
  expect monitor.storm.warning == :not_raised
}

test "the warning stays up through a gap, until the trend is known" {
  expect played(steady_after_gap(each(500, 560, 705))).storm.warning == :up
  monitor = played(steady_after_gap(each(710, 900)))
  expect monitor.storm.warning == :lifted and monitor.is_storm() and times_listed(monitor) == 1
}

test "the warning stays up through an overflow and a damaged line" {
  var monitor = played(fast_climb())
  monitor.record(Reading { time: Moment.from_seconds(305), level: 4200, running: [p1, p2] })
  monitor.miss_reading()
  expect monitor.is_spilling() and monitor.storm.warning == :up
}

test "the warning can come back in the same storm, but isn't listed again" {
  monitor =
    played(steady_after_gap(900) + delayed(log_of([leg([p1, p2], 40, 200s)], from: 2600), 905s))
  expect monitor.storm.warning == :up and times_listed(monitor) == 1
}

test "the warning goes when the storm ends, even with no trend, and the next storm lists it" {
  dry = fast_climb() + delayed(log_of([leg([], 10, 60s)]), 1h)
  after = played(dry)
  expect not after.is_storm() and after.climb() is none and after.storm.warning == :not_raised
  expect times_listed(played(dry + delayed(fast_climb(), 2h))) == 2
}

test "the warning is at the top just while it's up" {
  (log, is_up) = each(
    (fast_climb(), true),
    (slow_climb(), false),
    (steady_after_gap(560), true),
    (steady_after_gap(900), false),
  )
  screen = screen_of(played(log), each(0s, 1h))
  expect screen.contains(warning) == is_up and screen.lines()[1].contains(warning) == is_up
}
