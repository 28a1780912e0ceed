import ./kit/logs { Leg, delayed, fill, leg, log_of, run, with_echo }
import ./kit/monitors { new_monitor, played }
import ./kit/stations { p1, p2 }
import ./kit/storms {
  climb_after_blockage, climb_with_start, easing_storm, fast_climb, slow_climb, steady_after_gap,
}
import ./reading { Reading }

test Climb.of {
  2499, 50_000  => :steady
  -2499, 50_000 => :steady
  2500, 50_000  => :climbing(2500)
  -2500, 50_000 => :easing(2500)
  0, 1          => :steady
}

// The climb after each reading.
fn climbs(log: [Reading]) -> List<Climb?> {
  var monitor = new_monitor(), found = List<Climb?>()
  for reading in log {
    monitor.record(reading)
    found.push(monitor.climb())
  }

  found
}

fn last_climb(log: [Reading]) -> Climb? { played(log).climb() }

// Whether it's within 0.3 L/s a minute of this.
fn is_near(climb: Climb?, liters: Int) -> Bool {
  change = match climb else return false {
    :climbing(gain) => Int(gain)
    :easing(loss) => -loss
    :steady => 0
  }

  (change - 1000 * liters).abs() <= 300
}

fn is_always_steady(log: [Reading]) -> Bool {
  climbs(log).all(climb => climb is none | some(:steady)) and last_climb(log) == :steady
}

test "an inflow that changes evenly is found" {
  expect is_near(last_climb(fast_climb()), 12) and is_near(last_climb(slow_climb()), 6)
  expect is_near(last_climb(climb_after_blockage()), 6) and is_near(last_climb(easing_storm()), -6)
}

test "the trend takes three minutes of settled readings" {
  expect climbs(slow_climb()).find_where(climb => climb is not none) == 210 / 5
  stopped = log_of([leg([p1], -40, 125s), fill])
  expect climbs(stopped).find_where(climb => climb is not none) == (125 + 30 + 90) / 5
}

test "the climb carries on through a start, and while the inflow is held" {
  expect climbs(climb_with_start(200s))[210 / 5..].all(climb => is_near(climb, 6))
}

// A spell of under 55 seconds has no rate, so the inflow wouldn't be known.
test "the climb carries on while a weak pump starts and stops again and again" {
  spell_seconds = 5 * each(11..40)
  var monitor = new_monitor(), milliliters = 10_000_000
  for second in 0..=900 {
    running: List<Size> = if second / spell_seconds % 2 == 1 { [p1] } else { [] }
    if second % 5 == 0 {
      level = milliliters / 10_000
      monitor.record(Reading { time: Moment.from_seconds(second), level, running })

      // The water can outrun a held inflow, since the pump counts at its design flow.
      if second >= 600 {
        expect is_near(monitor.climb(), 3) == (monitor.gauge.inflow is not none)
      }
    }

    // The inflow grows from 5 L/s by 3 L/s a minute, and the pump moves 30 L/s.
    milliliters += 5025 + 50 * second - 30_000 * running.size
  }
}

test "the climb goes by the last five minutes" {
  log = log_of([leg([p1, p2], -20, 400s, climb: 6), leg([p1, p2], 20, 300s)])
  expect last_climb(log[..=(400 + 60) / 5]) is some(:climbing(_))
  expect is_near(last_climb(log), 0)
}

test "a blocked pump's start and runback are no climb" {
  expect is_always_steady(log_of([fill, leg([p2], 20, 100s)]))
  expect is_always_steady(log_of([fill, run, leg([], 70, 20s), leg([], 20, 100s)]))
}

type OutputMm = Int where 0 <= it <= 6
type Seconds = Int where 60 <= it <= 200

test "no start or stop is a climb, whatever the pump delivers each time" (
  cycles: [(Bool, OutputMm, Seconds, Seconds); 3],
) {
  var legs: List<Leg> = [leg([], 10, 200s)]
  for (is_second, output_mm, on, off) in cycles {
    legs.extend([
      leg([if is_second { p2 } else { p1 }], 10 - 10 * output_mm, 1s * on),
      leg([], 10, 1s * off),
    ])
  }

  // A pump that just holds the level passes for a stuck sensor, and the climb then starts afresh.
  log = log_of(legs, from: 2790)
  expect climbs(log).all(climb => climb is none | some(:steady))
  expect last_climb(log) == :steady or legs.any(part => part.rise == 0)
}

test "a pump that empties the pit is no climb" {
  log = log_of([fill, leg([p1], -40, 400s), leg([p1], 0, each(200s, 900s)), fill])
  expect is_always_steady(log)
}

type EchoMm = Int where 100 <= it <= 1500

test "a stray echo of 200 mm is no climb, wherever it falls" {
  expect is_always_steady(with_echo(log_of([fill, run, fill]), each(0..=200), each(-200, 200)))
}

test "a stray echo of any size is no climb" (size: EchoMm, at: u8) {
  expect is_always_steady(with_echo(log_of([fill, run, fill]), at % 201, each(-size, size)))
}

test "a stray echo doesn't hide a climb" {
  log = climb_with_start(200s)
  expect is_near(last_climb(with_echo(log, each(50..log.size), each(-200, 200))), 6)
}

test "the trend isn't known while the inflow isn't, and then carries on" {
  log = log_of([fill, leg([p1], 100, 60s)])
  outrun = played(log[..=420 / 5])
  expect outrun.gauge.inflow is none and outrun.climb() is none and last_climb(log) is not none
}

test "the climb starts afresh after a gap" {
  expect last_climb(steady_after_gap(each(500, 560, 705))) is none
  expect last_climb(steady_after_gap(each(710, 900))) == :steady
}

test "the climb starts afresh after an overflow, or a clock that's set back" {
  spill = Reading { time: Moment.from_seconds(305), level: 4200, running: [p1, p2] }
  (before, resumed) = each((fast_climb() + [spill], 310s), (fast_climb(), 295s))
  after = delayed(log_of([leg([p1, p2], -10, 210s)], from: 3000), resumed)
  expect climbs(before + after)[before.size..] == List<Climb?>.filled(42, none) + [:steady]
}

test "a slow log has a climb too" {
  log = log_of([leg([p1], 0, 600s, climb: 6)], each(1s, 10s, 30s, 1m, 2m))
  expect is_near(last_climb(log), 6)
}

test "a climb isn't kept for long once the pumps switch too often to settle" {
  flicker = List.filled_by(30, at => leg(if at % 2 == 0 { [p1] } else { [p1, p2] }, 10, 20s))
  log = log_of([leg([p1], 0, 400s, climb: 6)] + flicker + [leg([p1], 10, 60s)])
  expect played(log).gauge.inflow is not none and last_climb(log) is none
}
