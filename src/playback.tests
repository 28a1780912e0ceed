import io
import system { FakeDisk }
import ./kit/files { Cut, Player, cycle_log, header, varied_lines, varied_outputs }
import ./kit/stations { p1 }

with Fs, Disk, FileInfo, FileControl = FakeDisk.new()

test "a log is played in batches, to its end" {
  run_as_written()
  var player = Player.of(cycle_log(0s))
  player.playback.play(edit player.monitor, 11)
  expect player.playback.readings == 10 and not player.playback.is_at_end
  player.play()
  expect player.playback.is_at_end and player.monitor.judge.ratings[p1].outputs == [50_000]
}

test "a log that's rotated in the middle of a run doesn't rate it" {
  run_as_written()
  lines = cycle_log(0s).lines().map(line => "{line}\n")
  var player = Player.of(lines[..28].join(""))
  player.play()
  io.save("log.csv", lines[28..].join(""))
  player.play()
  expect player.playback.readings == 54 and not player.monitor.judge.ratings[p1].is_measured()
}

test "ratings outlast a rotation, and a fresh copy isn't counted twice" {
  run_as_written()
  var player = Player.of(cycle_log(0s))
  player.play()
  is_copy = each(false, true)
  io.save("log.csv", if is_copy { cycle_log(0s) + cycle_log(20m) } else { cycle_log(20m) })
  player.play()
  expect player.monitor.judge.ratings[p1].outputs == [50_000, 50_000]
    and player.playback.readings == 108
}

test "ratings outlast the trimming of the log's old lines" {
  run_as_written()
  lines = varied_lines()
  var player = Player.of(header + lines.join(""))
  player.play()
  io.save("log.csv", header + lines.last_items(3).join(""))
  player.play()
  expect player.monitor.judge.ratings[p1].outputs == varied_outputs
}

test "a copy that's read while it's half written changes no rating" (written: Cut) {
  run_as_written()
  lines = varied_lines()
  var player = Player.of(header + lines.join(""))
  player.play()
  io.save("log.csv", header + lines[..written].join(""))
  player.play()
  io.append_lines("log.csv", lines[written..].join(""))
  player.play()
  expect player.monitor.judge.ratings[p1].outputs == varied_outputs
}

type Kept = Int where 1 <= it <= 216
type Added = Int where 1 <= it <= 60

test "a log that's replaced again and again by its latest lines is judged as if it only grew" (
  kept: Kept,
  added: Added,
) {
  run_as_written()
  lines = varied_lines()
  var player = Player.of(header)
  for end in 0..lines.size by added {
    io.save("log.csv", header + lines[max(end - kept, 0)..min(end + added, lines.size)].join(""))
    player.play()
  }

  expect player.monitor.judge.ratings[p1].outputs == varied_outputs
    and player.playback.readings == 216
  expect player.monitor.journal.entries.all(entry => entry.event is :rated(_, _))
}

test "a failure to read the log is kept only while it lasts" {
  run_as_written()
  var player = Player.of(cycle_log(0s))
  io.rename("log.csv", "away.csv")
  player.play()
  expect player.playback.failure is some(text) and text.contains("no such file")
  io.rename("away.csv", "log.csv")
  player.play()
  expect player.playback.failure is none and player.playback.readings == 54
}

// Replays up to a second, and returns the second that was reached.
fn Player.play_until(edit self, second: Int) -> Int {
  @playback.play_until(edit @monitor, Moment.from_seconds(second)).seconds()
}

test "a replay keeps to its clock, jumps a gap, and stops at the end" {
  run_as_written()
  var player = Player.of(cycle_log(10m) + cycle_log(60m))
  expect player.play_until(each(0, 99_999)) == 600 and player.playback.readings == 1
  expect player.play_until(625) == 625 and player.playback.readings == 3
  expect player.play_until(630) == 630 and player.playback.readings == 4
  expect player.play_until(1200) == 3600 and player.playback.readings == 55
  expect player.play_until(99_999) == 4130 and player.playback.is_at_end
  expect player.monitor.judge.ratings[p1].outputs == [50_000, 50_000]
}
