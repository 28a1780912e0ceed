// For the flags and the runback that's listed, a damaged line counts as if it weren't there. It
// costs its cycle's rating, though. main.tests follows two such lines through the whole program.
import io
import system { FakeDisk }
import ./kit/files { Player, cycle_lines, cycle_log, header }
import ./kit/logs { Cycle, Leg, fill, leg, legs_of, log_of, run }
import ./kit/monitors { events_of, inflow_of, last_event, new_monitor, played, ratings_of }
import ./kit/rig { Rig }
import ./kit/screens { has_line, screen_of, tall }
import ./kit/stations { Setup, p1, p3, trio, twin }
import ./monitor { Monitor }
import ./playback { Skipped }

with Fs, Disk, FileInfo, FileControl = FakeDisk.new()

// A monitor that has read a log in which the line for one second is damaged.
fn played_with_damage(legs: [Leg], second: Int, setup: Setup = trio) -> Monitor {
  var monitor = new_monitor(setup)
  for reading in log_of(legs) {
    if reading.time.seconds() == second { monitor.miss_reading() } else { monitor.record(reading) }
  }

  monitor
}

type Every = Int where 2 <= it <= 400

test "whichever lines are damaged, the flags are those of the log without them" (
  cycles: [Cycle; 4],
  every_so_many: Every,
  offset: u8,
  is_extra: Bool,
) {
  var damaged = new_monitor(trio), without = copy damaged
  for at, reading in log_of(legs_of(cycles), from: 2400) {
    is_damaged = (at + offset) % every_so_many == 0
    if is_damaged { damaged.miss_reading() }

    // The damaged line is a reading, or else something that's logged between two.
    if is_damaged and not is_extra { continue }
    damaged.record(reading)
    without.record(reading)
    expect damaged.judge.struggling == without.judge.struggling
      and damaged.judge.valves.runbacks == without.judge.valves.runbacks
  }

  (listed, expected) = (damaged.journal.entries, without.journal.entries)
  expect listed.filter(entry => entry.event is :struggled(_) | :ran_back(_, _))
    == expected.filter(entry => entry.event is :struggled(_) | :ran_back(_, _))
}

test "a damaged line doesn't put one pump's runback on another" {
  legs = [leg([], 20, 600s), leg([p1, p3], -120, 120s), leg([p1], 10, 10s), leg([], 70, 10s), fill]
  monitor = played_with_damage(legs, each(715, 720))
  expect monitor.judge.valves.runbacks.is_empty()
  expect last_event(monitor) == :ran_back([p1, p3], 500_000)
}

// It takes a rating to show that the shower was still on at the second stop.
test "the rating that a damaged line costs doesn't make a shower pass for runback" {
  shower = [leg([p1], -40, 100s), leg([p1], -10, 200s), leg([], 50, 25s)]
  monitor = played_with_damage([fill, run, fill] + shower + [fill], 500, twin)
  expect not monitor.judge.ratings[p1].is_measured() and monitor.judge.valves.runbacks.is_empty()
}

test "a quick restart's runback is measured the same if a damaged line cost the rating" {
  weak_run = leg([p1], -20, 300s)
  legs = [fill, weak_run, fill, leg([p1], -20, 120s), leg([], 80, 40s), leg([p1], -20, 200s)]
  whole = screen_of(played(log_of(legs), trio), size: tall)
  expect has_line(whole, ["P1", "40.0", "WEAK, RUNBACK"])
  expect whole.contains("2.4 m³ ran back after P1 stopped")

  damaged = screen_of(played_with_damage(legs, 500), size: tall)
  expect has_line(damaged, ["P1", "not rated, RUNBACK"])
  expect damaged.contains("2.4 m³ ran back after P1 stopped")
}

test "a cycle that's both damaged and too short is listed for both reasons" {
  screen = screen_of(played_with_damage([fill, leg([p1], -40, 40s), fill], 420), size: tall)
  expect screen.contains("P1 not rated: the log had a damaged line")
  expect screen.contains("P1 not rated: the cycle was too short")
}

test "a reading that's lost in or beside a run spoils the cycle" {
  var rig = Rig.new()
  position = each(0..3)
  rig.fill(20)
  for part in 0..3 {
    if part == position { rig.monitor.miss_reading() }
    if part < 2 { rig.run([p1], -30, 3m) }
  }

  rig.fill(20)
  expect ratings_of(rig.monitor) == [60_000, 80_000]
  rig.cycle(p1, 50)
  expect ratings_of(rig.monitor) == [50_000, 80_000]
}

test "lost readings don't stop the inflow from being measured" {
  var rig = Rig.new()
  for _ in 0..10 {
    rig.fill(12, 10s)
    rig.monitor.miss_reading()
  }

  expect inflow_of(rig.monitor) == (12_000, :measured)
}

test "a bad line that hides a second pump rates nothing" {
  run_as_written()
  var lines = cycle_lines([50])
  lines[19] = "{Moment.from_seconds(190)},,1,1\n"
  var player = Player.of(header + lines.join(""))
  player.play()
  expect player.playback.skipped == Skipped { count: 1, last_line: 21, why: :bad_cell("level_m") }
  expect not player.monitor.judge.ratings[p1].is_measured()
}

test "a damaged line spoils a cycle from just before its start until it has been judged" {
  run_as_written()
  var lines = cycle_log(0s).lines().map(line => "{line}\n")
  step = each(0..54)
  lines[step + 1] = "#{lines[step + 1]}"
  var player = Player.of(lines.join(""))
  player.play()
  expect player.monitor.judge.ratings[p1].outputs == if 17 <= step <= 52 { [] } else { [50_000] }
  expect events_of(player.monitor)
    == if 17 <= step <= 52 { [:damaged(p1)] } else { [:rated(p1, 50_000)] }
}

test "a start is judged across any damaged line, but not a wrong header or a change of file" {
  run_as_written()
  lines = cycle_log(0s, output: 10).lines().map(line => "{line}\n")
  (between, is_damage) = each(
    ("# modem ok\n", true),
    ("\"\n", true),
    ("never,5.3,1,0\n", true),
    ("time,level_m,P1,P3\n" + header, false),
    ("time,level_m,P1,P1\n" + header, false),
    ("", false),
  )

  at = each(19, 25)
  var player = Player.of(lines[..at].join("") + between)
  player.play()
  if between.is_empty() { io.save("log.csv", "") }
  io.append_lines("log.csv", lines[at..].join(""))
  player.play()
  expect player.playback.readings == 54 and player.monitor.judge.struggling.has(p1) == is_damage
}
