// Readings in a stretch of time that the log has already covered neither raise nor clear a flag.
import system { FakeDisk }
import time
import ./kit/files { Cut, Player, cycle_log, header, varied_lines, varied_outputs }
import ./kit/logs {
  Cycle, blocked, delayed, fill, leaky_stop, leg, legs_of, log_of, run, storm_on_p1,
}
import ./kit/monitors { last_event, new_monitor, played }
import ./kit/screens { has_line, inflow_and_rows, screen_of, tall, warning }
import ./kit/stations { Setup, p1, p2, trio, twin }
import ./kit/storms { fast_climb }
import ./monitor { Monitor }
import ./reading { Reading }

with Fs, Disk, FileInfo, FileControl = FakeDisk.new()

test "a clean stop from before a valve failed doesn't clear its flag" {
  log = log_of([fill, run, fill, run] + leaky_stop)
  expect played(log + log[..=1000 / 5]).judge.valves.runbacks.keys() == [p1]
}

test "a clean stop that's sent twice counts once" {
  log = log_of([fill, run] + leaky_stop + [run, fill], 10s)
  expect played(log + log[800 / 10..]).judge.valves.runbacks.get(p1) == 1
}

test "a fault from before a repair isn't flagged again" {
  log = log_of(
    [fill, blocked, leg([p1], -40, 300s)] + leaky_stop + [run, fill, leg([p2], -40, 200s)]
  )
  monitor = played(log + log[..=1300 / 5])
  expect monitor.judge.struggling.is_empty() and monitor.judge.valves.runbacks.is_empty()
}

fn have_same_flags(one: Monitor, other: Monitor) -> Bool {
  one.judge.struggling == other.judge.struggling
    and one.judge.valves.runbacks == other.judge.valves.runbacks
    and one.judge.ratings.map(pump => pump.outputs) == other.judge.ratings.map(pump => pump.outputs)
}

// After one line, so many are sent again, which end so far back.
data Resend { after: u8, count: u8, back: u8 }

test "whatever is sent again, and whenever, the flags and ratings are those of the plain log" (
  cycles: [Cycle; 4],
  resends: [Resend; 3],
  is_doubled: Bool,
) {
  log = log_of(legs_of(cycles), from: 2400)
  var resent = new_monitor(trio), plain = copy resent
  for at, reading in log {
    plain.record(reading)
    resent.record(reading)
    if is_doubled { resent.record(reading) }
    for resend in resends {
      if resend.after % log.size != at { continue }
      for again in log[..=at - resend.back % (at + 1)].last_items(resend.count) {
        resent.record(again)
        expect have_same_flags(resent, plain)
      }
    }

    expect have_same_flags(resent, plain)
  }
}

test "after the clock is set back, no flag changes until it has caught up" (
  before: [Cycle; 4],
  after: [Cycle; 4],
  back: u16,
) {
  log = log_of(legs_of(before), from: 2400)
  end = log[log.size - 1].time
  settled = played(log, trio)
  var monitor = copy settled
  for reading in delayed(log_of(legs_of(after), from: 2400), 1s * (back % end.seconds())) {
    if reading.time > end { break }
    monitor.record(reading)
    expect have_same_flags(monitor, settled)
  }
}

test "once a clock that was set back has caught up, the water before and after isn't joined into runback" {
  // The clock is set back five minutes just after a stop, and the water is 600 mm higher by then.
  before = log_of([fill, run, leg([], 20, 10s)])
  after = delayed(log_of([leg([], 20, 700s), blocked], from: 830), 315s)
  monitor = played(before + after)
  expect monitor.judge.valves.runbacks.is_empty() and monitor.judge.struggling.keys() == [p2]
}

test "a gap isn't covered, so readings that fill it later are judged" {
  calm = log_of([fill])
  log = calm + delayed(calm, 1h) + delayed(log_of([fill, blocked]), 30m)
  expect played(log).judge.struggling.keys() == [p2]
}

test "a line that's dated ahead doesn't cost a flag when its time comes" {
  var log = log_of([fill, blocked])
  log[100 / 5].time = Moment.from_seconds(each(400, 450, 555))
  expect played(log).judge.struggling.keys() == [p2]
}

test "readings that share a timestamp are all new" {
  log = log_of([fill, blocked], 1s)
    .map(reading => Reading { ..reading, time: reading.time.round_down(3s) })
  expect played(log).judge.struggling.keys() == [p2]
}

test "an old line that happens to have the next one's level doesn't interrupt a cycle" {
  log = log_of([fill, run, fill, run, fill], from: 2400)
  monitor = played(log[..1100 / 5] + [log[500 / 5]] + log[1100 / 5..])
  expect log[500 / 5].level == log[1100 / 5].level and monitor.is_storm()
  expect monitor.judge.ratings[p1].outputs == [60_000, 60_000]
}

test "after the clock is set back, the inflow follows the readings and the rating doesn't" {
  before = log_of([fill, run, fill])
  again = log_of([fill, leg([p1], -20, 200s), leg([], 20, 300s)])
  expect screen_of(played(before + again[..=595 / 5], trio)).contains("│40.0 L/s")

  screen = screen_of(played(before + again, trio), size: tall)
  expect has_line(screen, ["P1", "60.0 100", "good"])
  expect screen.contains("The log's clock went back 16m 40s")
  expect screen.contains("P1 not rated: the log repeats this time")
}

// The readings of the second run are all new, since none of them is in the first cycle's time.
test "a run isn't rated if its readings step over a run that has been" {
  first = delayed(log_of([fill, run, fill]), 1h)
  second = delayed(log_of([fill, leg([p1], -10, 1400s), fill], from: 1500), 3000s)
    .filter(reading => not 3600 <= reading.time.seconds() <= 4600)
  patient = Setup { ..twin, max_gap_seconds: 3600 }
  expect played(second, patient).judge.ratings[p1].outputs == [30_000]

  monitor = played(first + second, patient)
  expect monitor.judge.ratings[p1].outputs == [60_000]
  expect screen_of(monitor, size: tall).contains("P1 not rated: the log repeats this time")
}

test "old lines that are sent again don't clear a blocked pump's flag" {
  log = log_of([fill, leg([p2], -40, 200s), fill, blocked] + storm_on_p1)
  resent = log[..=1395 / 5] + log[..=1000 / 5] + log[1400 / 5..]
  screen = screen_of(played(resent, trio))
  expect has_line(screen, ["P2", "60.0", "STRUGGLING"]) and screen.contains(warning)
  expect inflow_and_rows(resent, trio) == "160.0: 40s, 25s, 3m 20s"
}

test "one line that's dated far ahead doesn't stop later flags" {
  var log = log_of([fill, blocked] + storm_on_p1)
  log[100 / 5].time = time.parse("2099-01-01T00:00:00Z") else panic("it's a time")
  screen = screen_of(played(log, trio))
  expect has_line(screen, ["P2", "STRUGGLING"]) and screen.contains(warning)
}

test "a reading that's logged twice counts once" {
  twice = fast_climb().flat_map(reading => [reading, reading])
  expect played(twice).climb() == played(fast_climb()).climb()
}

test "a cycle that the log repeats isn't counted twice" {
  run_as_written()
  var player = Player.of(cycle_log(0s) + cycle_log(0s))
  player.play()
  expect player.monitor.judge.ratings[p1].outputs == [50_000]
}

test "a repeat that lacks the reading at the stop is still the same cycle" {
  run_as_written()
  var lines = cycle_log(0s).lines().map(line => "{line}\n")
  _ = lines.remove(37)
  var player = Player.of(cycle_log(0s) + lines.join(""))
  player.play()
  expect player.monitor.judge.ratings[p1].outputs == [50_000]
  expect last_event(player.monitor) == :repeated(p1)
}

test "a new cycle is still rated after the clock is set back" {
  run_as_written()
  var player = Player.of(cycle_log(60m) + cycle_log(0s) + cycle_log(30m) + cycle_log(0s))
  player.play()
  expect player.monitor.judge.ratings[p1].outputs == [50_000, 50_000, 50_000]
}

test "whatever lines are sent again, each cycle counts once" (repeats: [(Cut, Cut); 3]) {
  run_as_written()
  lines = varied_lines()
  var text = header + lines.join("")
  for (one, other) in repeats { text.add(lines[min(one, other)..max(one, other)].join("")) }
  var player = Player.of(text)
  player.play()
  expect player.monitor.judge.ratings[p1].outputs == varied_outputs
}
