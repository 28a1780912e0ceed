// Arithmetic stays in range at the limits of a station's file and a log.
import ./kit/monitors { new_monitor }
import ./kit/screens { screen_of }
import ./kit/stations { Setup, deep, p1, p2, pumps_of }
import ./pit { Surveyed }
import ./reading { Reading }
import ./units { Level, max_level }

// The largest pit, flows and times that a station's file allows.
const huge = Setup {
  pit: [:surveyed(Surveyed { height_m: 100, area_m2: 100_000 })],
  overflow_m: 100,
  high_level_m: 50,
  storm_inflow_lps: 0.001,
  pumps: pumps_of([0.001, 1_000_000]),
  settle_seconds: 3600,
  max_gap_seconds: 3600,
}

type Spacing = Int where -1 <= it <= 3601

type Slope = Int where -100_000 <= it <= 100_000

// Eight readings with the same pumps on.
data Stretch { p1_is_on: Bool, p2_is_on: Bool, spacing: Spacing, level: Level, slope: Slope }

test "any readings can be judged and shown" (stretches: [Stretch; 8], is_huge: Bool) {
  var monitor = new_monitor(if is_huge { huge } else { deep }), time = Moment.epoch()
  for stretch in stretches {
    running = [p1, p2].filter(pump => if pump == p1 { stretch.p1_is_on } else { stretch.p2_is_on })
    for step in 0..8 {
      time += 1s * stretch.spacing
      level = (stretch.level + stretch.slope * step).floor_mod(max_level + 1)
      monitor.record(Reading { time, level, running })
    }

    screen = screen_of(monitor)
    if not running.is_empty() and monitor.gauge.inflow is not none {
      expect screen.contains("rests on earlier pump ratings")
    }
  }
}

test "the widest swings in the largest pit stay in range" {
  var monitor = new_monitor(huge), time = Moment.epoch()
  for spell in 0..9 {
    running: List<Size> = if spell % 2 == 0 { [] } else { [p1] }
    levels = if spell % 2 == 0 { [0, 0, max_level - 1] } else { [0, max_level - 1, 31] }
    for at, level in levels {
      time += [1s, 1h, 20s][at]
      monitor.record(Reading { time, level, running })
    }
  }

  expect monitor.judge.ratings[p1].is_measured() and screen_of(monitor).contains("STORM")
}

type Pause = Int where 1 <= it <= 300

// Four readings in a line or a curve, after a switch.
data Swing { is_on: Bool, spacing: Pause, is_even: Bool, level: Level, slope: Slope, bend: Slope }

test "any climb in the largest pit stays in range" (swings: [Swing; 12]) {
  setup = Setup { ..huge, settle_seconds: 1, climb_seconds: 7200 }
  var monitor = new_monitor(setup), time = Moment.epoch()
  for swing in swings {
    running: List<Size> = if swing.is_on { [p1, p2] } else { [] }
    for step in 0..4 {
      time += if swing.is_even or step == 3 { 1s * swing.spacing } else { 1s }
      level = (swing.level + (swing.slope + swing.bend * step) * step).clamp(0, max_level - 1)
      monitor.record(Reading { time, level, running })
    }

    expect screen_of(monitor).contains("trend not known") == (monitor.climb() is none)
  }
}
