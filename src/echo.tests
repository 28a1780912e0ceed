// One wrong reading in a quick log, in steady dry weather, is neither runback nor a storm.
import ./journal { Event }
import ./kit/logs { Leg, fill, leaky_stop, leg, log_of, run, with_echo }
import ./kit/monitors { events_of, new_monitor, played }
import ./kit/stations { p1 }
import ./reading { Reading }
import ./site { Site, Trial }

type EchoMm = Int where 200 <= it <= 4000
type Quick = Int where 1 <= it <= 5

// Whether there's no runback, and an alarm only if the echo itself was at the high level.
fn is_borne(events: [Event], echo: Reading, high_level: Int) -> Bool {
  not events.any(event => event is :ran_back(_, _) | :struggled(_) | :flagged(_, _))
    and events.has(:storm_began) == (echo.level >= high_level)
}

type FillingSeconds = Int where 1 <= it <= 90

test "no echo raises a false alarm, wherever it falls and however short the filling is" (
  size: EchoMm,
  length: FillingSeconds,
  interval: Quick,
) {
  echo_mm = each(-200, 200, -size, size)
  log = log_of(
    [
      leg([], 20, 200s),
      leg([p1], -40, 80s),
      leg([], 20, 1s * length),
      leg([p1], -40, 80s),
      leg([], 20, 160s),
    ],
    1s * interval,
  )
  var so_far = new_monitor()
  for at, reading in log {
    echoed = with_echo(log, at, echo_mm)
    var monitor = copy so_far
    for later in echoed[at..] { monitor.record(later) }
    expect is_borne(events_of(monitor), echoed[at], 2600)
    so_far.record(reading)
  }
}

test "no echo near a start or a stop raises a false alarm at any station" (
  drawn: Site,
  interval: Quick,
  size: EchoMm,
) {
  // In a wide pit, noise by itself can make a storm of a rate over 20 seconds.
  is_wide = drawn.area(1.6) * F64(drawn.noise_mm) > 2.0 * F64(drawn.design_lps) / 3.0
  site = Site { ..drawn, interval, noise_mm: if is_wide { 0 } else { drawn.noise_mm } }
  var trial = Trial.new(site)
  for is_on in [true, false] {
    switch = trial.plant.next_switch(is_on)
    trial.run(switch - 3 * interval - trial.plant.second)
    while trial.plant.second < switch + 65 {
      for echo_mm in [-200, 200, size * (2 * trial.rng.below(2) - 1)] {
        var echoed = copy trial
        echoed.step(echo_mm)
        echo = echoed.monitor.last else panic("there's a reading")
        echoed.run(170)
        expect is_borne(echoed.events, echo, 3000)
      }

      trial.step()
    }
  }
}

test "an echo that's read as the floor is still an echo" {
  // The pump stops at 0.100 m, where a reading that's 200 mm too low shows as only 100 mm.
  log = log_of([fill, leg([p1], -40, 375s), fill])
  expect events_of(played(with_echo(log, 155, -200))) == [:rated(p1, 60_000)]
}

test "real runback is still found beside an echo" (size: EchoMm) {
  log = log_of([fill, run] + leaky_stop)
  echoed = with_echo(log, each(115..135), each(-200, 200, -size, size.ceil_div(3) + 200))
  expect played(echoed).judge.valves.runbacks.keys() == [p1]
}

type GushMm = Int where 7 <= it <= 200

test "runback that's over by the next reading isn't taken for an echo" (gush_mm: GushMm) {
  log = log_of([fill, run, leg([], 20 + 10 * gush_mm, 5s), fill])
  expect events_of(played(log)).has(:ran_back([p1], 50_000 * gush_mm))
}

test "an echo doesn't pass off a bad stop as a clean one" (size: EchoMm) {
  leak: List<Leg> = [run, leg([], 20 + 120, each(5s, 20s)), leg([], 20, 300s)]
  log = log_of([fill] + leak + leak)
  stop = log.find_last_where(reading => not reading.running.is_empty()) else panic("P1 ran")
  expect played(with_echo(log, stop + each(0..3), size)).judge.valves.runbacks.keys() == [p1]
}
