// These tests run the real main on a fake terminal. Time is simulated, so waiting takes no time.
import sockets { FakeSignals }
import system { FakeDisk, FakeEnv, FakeLog, FakeStdin, FakeStdout }
import tasks
import unix { FakeTerminal }
import extra/tui
import ./kit/files { csv_header, csv_lines, header, without_level }
import ./kit/logs { Leg, blocked, delayed, fill, leaky_stop, log_of, run, storm_on_p1 }
import ./kit/screens { has_line }
import ./kit/stations { Setup, deep, tank, trio, twin }
import ./kit/storms { fast_climb }

with Env = FakeEnv.new(),
  Fs, Disk, FileInfo, FileControl = FakeDisk.new(),
  Log = FakeLog.new(),
  Signals = FakeSignals.new(),
  Stdin = FakeStdin { input: [], stays_open: true },
  Stdout, Console = FakeStdout.new(),
  Terminal = FakeTerminal.new()

test "q quits, and the terminal is put back" {
  // If the q were lost, the program would rightly keep running.
  run_as_written()
  Stdin.after(2s, "q")
  expect main() == 0 and Terminal.mode is :normal
  expect Stdout.out.contains("Mill Lane")
}

test "Ctrl-C isn't a success" {
  run_as_written()
  Stdin.after(1s, "\x03")
  expect main() == 130
}

test "the terminal is put back after SIGTERM" {
  run_as_written()  // If the signal were lost, the program would rightly keep running.
  Signals.after(1s, :term)
  _ = main()
  expect Terminal.mode is :normal and Signals.exit_signal == :term
}

test "the program says so if there's no terminal" {
  Terminal.attached = false
  expect main() == 1 and Log.lines.any(line => line.contains("can't use the terminal"))
}

fn set_up(command: Str, log: Str, setup: Setup = deep) {
  run_as_written()
  io.save("station.json", setup.source())
  io.save("log.csv", log)
  Env.arguments = [command, "station.json", "log.csv"]
}

// What the terminal is showing.
fn screen() -> Text {
  var pane = tui.Pane.new(80, 24, 0)
  _ = pane.push(Stdout.out)
  pane.frame(0).text()
}

// Runs the program beside a script, and then quits it.
fn run_during(length: Duration, script: concurrent fn()) {
  Stdin.after(length, "q")
  (code, _) = tasks.all(() => main(), () => script())
  expect code == 0
}

fn wait(length: Duration) { _ = tasks.sleep(length) }

test "a log is watched as it's written, and its silence is noticed" {
  set_up("watch", header)
  run_during(5m, () => {
    wait(1s)
    expect screen().contains("NO READINGS YET")
    for step in 0..8 {
      wait(10s)
      io.append_lines("log.csv", "{Clock.now()},1.{(15 * step).zero_pad(3)},0,0\n")
    }

    wait(1s)
    expect screen().contains("LIVE") and screen().contains("15.0 L/s")
    expect screen().contains("8 readings") and not screen().contains("NOT CURRENT")

    io.append_lines("log.csv", "{Clock.now()},error,0,0\n")
    wait(2m)
    expect screen().contains("Skipped 1 line. Line 10: its level_m isn't valid")
    expect screen().contains("NOT CURRENT")

    io.remove("log.csv")
    wait(1s)
    expect screen().contains("Can't read the log")
  })
}

test "a dry pit whose sensor reads just under zero is still watched" {
  start = Clock.now() - 900s
  lines = List.filled_by(181, step => {
    "{start + 5s * step},{if step <= 60 { "0.000" } else { "-0.002" }},0,0\n"
  })

  set_up("watch", header + lines.join(""))
  run_during(20s, () => {
    wait(1s)
    expect screen().contains("181 readings") and not screen().contains("NOT CURRENT")
    expect screen().contains("Pit 0.00 m") and screen().contains("│0.0 L/s")
    expect screen().contains("Measured from the rise")

    io.append_lines("log.csv", "{start + 905s},-0.100,0,0\n")
    wait(5s)
    expect screen().contains("182 readings") and screen().contains("Pit 0.00 m")
    io.append_lines("log.csv", "{start + 910s},-0.101,0,0\n")
    wait(5s)
    expect screen().contains("Skipped 1 line. Line 184")
  })
}

// Watches a log that ends now, and in which the line for one second has an empty level.
fn set_up_damaged(legs: [Leg], second: Int) {
  log = log_of(legs)
  var lines = csv_lines(delayed(log, Clock.now() - log[log.size - 1].time), trio)
  lines[second / 5] = without_level(lines[second / 5])
  set_up("watch", csv_header(trio) + lines.join(""), trio)
}

test "a damaged line doesn't hide a blockage" {
  set_up_damaged([fill, blocked] + storm_on_p1, 545)
  run_during(1s, () => {
    wait(500ms)
    expect has_line(screen(), ["P2", "STRUGGLING"])
      and screen().contains("EVERY PUMP MAY NOT BE ENOUGH")
    expect has_line(screen(), ["As things stand", " 39s"])
      and has_line(screen(), ["one pump lost", " 24s"])
    expect has_line(screen(), ["(P2 left out)", "3m 19s"]) and screen().contains("Skipped 1 line.")
  })
}

test "a damaged line doesn't hide runback, and the list says why its cycle rates nothing" {
  set_up_damaged([fill, run] + leaky_stop, 700)
  run_during(1s, () => {
    wait(500ms)
    expect has_line(screen(), ["P1", "not rated, RUNBACK"])
    expect screen().contains("1.0 m³ ran back after P1 stopped")
    expect screen().contains("P1 not rated: the log had a damaged line")
  })
}

test "a log for another station is refused" {
  set_up("watch", "time,level_m,P1,P3\n")
  expect main() == 2
  expect Log.lines == ["pumpwatch: the log isn't valid: the header has no column named P2"]
}

test "a station that's invalid or missing is refused" {
  set_up("watch", header)
  io.save("station.json", Setup { ..deep, pit: tank(2, 5, height_m: 9) }.source())
  expect main() == 2 and Log.lines[0].contains("have to reach up to overflow_m")
  io.remove("station.json")
  expect main() == 2 and Log.lines[1].contains("station.json")
}

test "a time to look ahead that's out of range is refused by name" {
  (field, value) =
    each(("climb_seconds", "59"), ("climb_seconds", "90.5"), ("warn_seconds", "7201"))
  set_up("watch", header)
  io.save("station.json", twin.source_with(field, value))
  expect main() == 2 and Log.lines[0].contains(field)
}

test "a list of shares of the wrong length, or with a bad entry, is refused by name" {
  shares = each("[85]", "[85, 70, 60]", "[85, 0]", "[101, 70]", "[85.5, 70]")
  set_up(each("watch", "replay"), csv_header(trio))
  io.save("station.json", trio.source_with("together_percent", shares))
  expect main() == 2 and Log.lines[0].contains("together_percent")
}

test "a replay shows a storm that's building" {
  set_up("replay", header + csv_lines(fast_climb()).join(""), twin)
  run_during(20s, () => {
    wait(15s)
    expect screen().contains("REPLAY ended") and screen().contains("EVERY PUMP MAY NOT BE ENOUGH")
    expect screen().contains("climbing 12.0 L/s a minute") and screen().contains("2m 49s")
  })
}

test "an old log is replayed on its own clock" {
  lines = List.filled_by(13, step => "{Moment.from_seconds(10 * step)},9.{10 + 2 * step},1,1\n")
  set_up("replay", header + lines.join(""))
  Stdin.after(2150ms, " ")
  Stdin.after(4s, " ")
  run_during(10s, () => {
    wait(3s)
    expect screen().contains("1970-01-01 00:01:00 UTC  REPLAY paused")
    expect screen().contains("STORM") and screen().contains("6m 30s")
    wait(5s)
    expect screen().contains("00:02:00 UTC  REPLAY ended") and not screen().contains("NOT CURRENT")
  })
}
