// For the flags and the runback that's listed, a damaged line counts as if it weren't there.
import ./kit/screens { has_line, screen_of, tall }
import ./kit/stations { p1, p3, trio }
import ./legs { Cycle, Leg, fill, leg, legs_of, log_of, played, run }

type Every = Int where 2 <= it <= 400

test "whichever lines are damaged, the flags are those of the log without them" (
  cycles: [Cycle; 4],
  every_so_many: Every,
  offset: u8,
  is_extra: Bool,
) {
  var damaged = played([], trio).monitor, without = copy damaged
  for at, reading in log_of(legs_of(cycles), from: 2400) {
    is_damaged = (at + offset) % every_so_many == 0
    if is_damaged { damaged.miss_reading() }

    // The damaged line is a reading, or else something that's logged between two.
    if is_damaged and not is_extra { continue }
    damaged.record(reading)
    without.record(reading)
    expect damaged.judge.struggling == without.judge.struggling
      and damaged.judge.valves.runbacks == without.judge.valves.runbacks
  }

  (listed, expected) = (damaged.journal.entries, without.journal.entries)
  expect listed.filter(entry => entry.event is :struggled(_) | :ran_back(_, _))
    == expected.filter(entry => entry.event is :struggled(_) | :ran_back(_, _))
}

test "a damaged line doesn't put one pump's runback on another" {
  legs = [leg([], 600, 2), leg([p1, p3], 120, -12), leg([p1], 10, 1), leg([], 10, 7), fill]
  var monitor = played([], trio).monitor
  second = each(715, 720)
  for reading in log_of(legs) {
    if reading.time.seconds() == second { monitor.miss_reading() } else { monitor.record(reading) }
  }

  expect monitor.judge.valves.runbacks.is_empty()
  expect monitor.journal.entries.last()?.event == :ran_back([p1, p3], 500_000)
}

// It takes a rating to show that the shower was still on at the second stop.
test "nor does the rating that it costs make a shower pass for runback" {
  shower = [leg([p1], 100, -4), leg([p1], 200, -1), leg([], 25, 5)]
  var monitor = played([]).monitor
  for reading in log_of([fill, run, fill] + shower + [fill]) {
    if reading.time.seconds() == 500 { monitor.miss_reading() } else { monitor.record(reading) }
  }

  expect not monitor.judge.ratings[p1].is_measured() and monitor.judge.valves.runbacks.is_empty()
}

// The screen after a log in which the line for one second has an empty level.
fn screen_with_damage(legs: [Leg], second: Int) -> Text {
  var rig = played([], trio)
  for reading in log_of(legs) {
    rig.time = reading.time
    if rig.time.seconds() == second {
      rig.monitor.miss_reading()
    } else {
      rig.monitor.record(reading)
    }
  }

  screen_of(rig, size: tall)
}

test "a quick restart's runback is measured the same if a damaged line cost the rating" {
  weak_run = leg([p1], 300, -2)
  legs = [fill, weak_run, fill, leg([p1], 120, -2), leg([], 40, 8), leg([p1], 200, -2)]
  whole = screen_of(played(log_of(legs), trio), size: tall)
  expect has_line(whole, ["P1", "40.0", "WEAK, RUNBACK"])
  expect whole.contains("2.4 m³ ran back after P1 stopped")

  damaged = screen_with_damage(legs, 500)
  expect has_line(damaged, ["P1", "not rated, RUNBACK"])
  expect damaged.contains("2.4 m³ ran back after P1 stopped")
}

test "a cycle that's both damaged and too short is listed for both reasons" {
  screen = screen_with_damage([fill, leg([p1], 40, -4), fill], 420)
  expect screen.contains("P1 not rated: the log had a damaged line")
  expect screen.contains("P1 not rated: the cycle was too short")
}
