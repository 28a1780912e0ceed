// For the flags and the runback that's listed, a damaged line counts as if it weren't there.
import ./kit/logs { Cycle, Leg, fill, leg, legs_of, log_of, run }
import ./kit/monitors { last_event, new_monitor, played }
import ./kit/screens { has_line, screen_of, tall }
import ./kit/stations { Setup, p1, p3, trio, twin }
import ./monitor { Monitor }

// A monitor that has read a log in which the line for one second is damaged.
fn played_with_damage(legs: [Leg], second: Int, setup: Setup = trio) -> Monitor {
  var monitor = new_monitor(setup)
  for reading in log_of(legs) {
    if reading.time.seconds() == second { monitor.miss_reading() } else { monitor.record(reading) }
  }

  monitor
}

type Every = Int where 2 <= it <= 400

test "whichever lines are damaged, the flags are those of the log without them" (
  cycles: [Cycle; 4],
  every_so_many: Every,
  offset: u8,
  is_extra: Bool,
) {
  var damaged = new_monitor(trio), without = copy damaged
  for at, reading in log_of(legs_of(cycles), from: 2400) {
    is_damaged = (at + offset) % every_so_many == 0
    if is_damaged { damaged.miss_reading() }

    // The damaged line is a reading, or else something that's logged between two.
    if is_damaged and not is_extra { continue }
    damaged.record(reading)
    without.record(reading)
    expect damaged.judge.struggling == without.judge.struggling
      and damaged.judge.valves.runbacks == without.judge.valves.runbacks
  }

  (listed, expected) = (damaged.journal.entries, without.journal.entries)
  expect listed.filter(entry => entry.event is :struggled(_) | :ran_back(_, _))
    == expected.filter(entry => entry.event is :struggled(_) | :ran_back(_, _))
}

test "a damaged line doesn't put one pump's runback on another" {
  legs = [leg([], 20, 600s), leg([p1, p3], -120, 120s), leg([p1], 10, 10s), leg([], 70, 10s), fill]
  monitor = played_with_damage(legs, each(715, 720))
  expect monitor.judge.valves.runbacks.is_empty()
  expect last_event(monitor) == :ran_back([p1, p3], 500_000)
}

// It takes a rating to show that the shower was still on at the second stop.
test "nor does the rating that it costs make a shower pass for runback" {
  shower = [leg([p1], -40, 100s), leg([p1], -10, 200s), leg([], 50, 25s)]
  monitor = played_with_damage([fill, run, fill] + shower + [fill], 500, twin)
  expect not monitor.judge.ratings[p1].is_measured() and monitor.judge.valves.runbacks.is_empty()
}

test "a quick restart's runback is measured the same if a damaged line cost the rating" {
  weak_run = leg([p1], -20, 300s)
  legs = [fill, weak_run, fill, leg([p1], -20, 120s), leg([], 80, 40s), leg([p1], -20, 200s)]
  whole = screen_of(played(log_of(legs), trio), size: tall)
  expect has_line(whole, ["P1", "40.0", "WEAK, RUNBACK"])
  expect whole.contains("2.4 m³ ran back after P1 stopped")

  damaged = screen_of(played_with_damage(legs, 500), size: tall)
  expect has_line(damaged, ["P1", "not rated, RUNBACK"])
  expect damaged.contains("2.4 m³ ran back after P1 stopped")
}

test "a cycle that's both damaged and too short is listed for both reasons" {
  screen = screen_of(played_with_damage([fill, leg([p1], -40, 40s), fill], 420), size: tall)
  expect screen.contains("P1 not rated: the log had a damaged line")
  expect screen.contains("P1 not rated: the cycle was too short")
}
